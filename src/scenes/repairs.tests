// Repairs that are saved. checksums.tests has those that leave a sound block alone.
import json
import server/scenarios { power_loss, start }
import ../main { with_server }
import ./helpers { expect_conflict, file, hire, repair, save, spans_at, upload }
import ./shops { save_three_boards, three_boards }

test "a repair keeps the customer's own bytes, and takes the rest from the donor" with scenarios {
  with_server(() => {
    ann = hire("ann")
    healthy = save_three_boards(ann)
    damaged = save(ann, "damaged", "??97C?z.")
    made = repair(ann, damaged)
    expect made.status() == 201
    expect made.text_at("donor") == healthy[2] and made.int_at("boards") == 3
    expect spans_at(made, "unit") == "2..4 6..7"
    expect spans_at(made, "changed") == "0..2 5..6"
    expect spans_at(made, "unjudged") == ""
    expect made.json_at("checksums") == "[]"

    power_loss()
    start([])
    expect ann.get(made.text_at("file")).body == "AB97CDz."
    expect ann.get("/dumps/{made.text_at("id")}").text_at("sha256")
      == "ea6a2537ac7ad205e5f61573efbd4a35bb652d31e1a3faedc8f253688524721a"
    expect ann.get("/repairs/{made.text_at("id")}").body == made.body
    expect ann.get("/repairs/{damaged}").status() == 404
    expect file(ann, damaged) == "??97C?z.".bytes and file(ann, healthy[2]) == "AB31CDy.".bytes
    expect repair(ann, damaged, healthy[0]).text_at("donor") == healthy[0]
  })
}

test "with too little evidence, a repair lists what it left alone" with scenarios {
  with_server(() => {
    ann = hire("ann")
    for bytes in three_boards[..2] { _ = save(ann, "healthy", bytes) }
    made = repair(ann, save(ann, "damaged", "??97C?z."))
    expect spans_at(made, "unjudged") == "0..2 4..8" and spans_at(made, "changed") == ""
    expect ann.get(made.text_at("file")).body == "??97C?z."
  })
}

// Keeping repair files out of the evidence

test "a repair file isn't evidence, even if it's uploaded again" with scenarios {
  with_server(() => {
    ann = hire("ann")
    _ = save_three_boards(ann)
    before = ann.get("/maps/wm-100/8").body
    repaired = file(ann, repair(ann, save(ann, "damaged", "??97C?z!")).text_at("id"))
    for model in ["wm-100", "dw-7"] {
      expect_conflict(upload(ann, "model={model}&condition=healthy", repaired), "repaired")
    }

    _ = [save(ann, "repaired", repaired), save(ann, "damaged", repaired)]
    expect ann.get("/maps/wm-100/8").body == before
  })
}

test "a repair file isn't evidence, even if it was first uploaded as healthy" with scenarios {
  with_server(() => {
    ann = hire("ann")
    healthy = ["C1", "C2"].map(bytes => save(ann, "healthy", bytes))
    (mislabeled, _) = (save(ann, "healthy", "C3"), save(ann, "repaired", "C3"))

    damaged = save(ann, "damaged", "K9")
    expect ann.get(repair(ann, damaged).text_at("file")).body == "K9"
    expect ann.get("/maps/wm-100/2").json_at("evidence") == json.encode(healthy)
    expect_conflict(repair(ann, damaged, mislabeled), "donor_not_healthy")
  })
}

test "a repaired board isn't evidence, even after it has run" with scenarios {
  with_server(() => {
    ann = hire("ann")
    _ = save_three_boards(ann)
    damaged = save(ann, "damaged", "??97C?z.", serial: "s1")
    expect repair(ann, damaged).status() == 201
    expect_conflict(upload(ann, "model=wm-100&condition=healthy&serial=S1", "AB97CDq."), "repaired")
    expect upload(ann, "model=wm-100&condition=healthy&serial=s2", "AB97CDq.").status() == 201
    expect upload(ann, "model=dw-7&condition=healthy&serial=s1", "AB97CDq.").status() == 201
  })
}

test "an original stays evidence when a repair turns out the same as it" with scenarios {
  with_server(() => {
    ann = hire("ann")
    healthy = save_three_boards(ann)
    expect file(ann, repair(ann, save(ann, "damaged", "??11CDx.")).text_at("id"))
      == file(ann, healthy[0])
    _ = save(ann, "repaired", file(ann, healthy[0]))  // It's read back from the board.
    expect ann.get("/maps/wm-100/8").json_at("evidence") == json.encode(healthy)
  })
}
