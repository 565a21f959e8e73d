// Taking a healthy dump out of the evidence, and putting it back.
import json
import server/scenarios
import ../main { with_server }
import ./helpers {
  expect_boards, expect_conflict, file, hire, log_in, map_of, reinstate, repair, save, withdraw,
}
import ./shops { save_three_boards }

test "a withdrawn dump is kept, but is neither evidence nor a donor" with scenarios {
  with_server(() => {
    (ann, sam) = (hire("ann"), hire("sam", "senior"))
    healthy = save_three_boards(ann)
    (mislabeled, damaged) = (save(ann, "healthy", "????????"), save(ann, "damaged", "??97C?z."))
    path = "/dumps/{mislabeled}/withdrawal"
    expect ann.put(path, `{}`).status() == 403
    expect sam.put(path, `{"reason":"it was dead"}`).status() == 204
    expect_conflict(sam.put("/dumps/{damaged}/withdrawal", `{}`), "not_healthy")

    expect map_of(ann, 8) == "fixed [0..2 4..6 7..8] unit [2..4 6..7] unknown []"
    expect repair(ann, damaged).text_at("donor") == healthy[2]
    expect_conflict(repair(ann, damaged, mislabeled), "donor_not_healthy")
    expect ann.get("/dumps/{mislabeled}").text_at("withdrawal.reason") == "it was dead"
    expect file(ann, mislabeled) == "????????".bytes

    expect [ann, sam, sam].map(client => client.delete(path).status()) == [403, 204, 404]
    expect map_of(ann, 8) == "fixed [] unit [0..8] unknown []"
  })
}

test "a senior can reinstate an original that was copied onto a board by hand" with scenarios {
  with_server(() => {
    (ann, sam) = (hire("ann"), hire("sam", "senior"))
    (original, twice) = (save(ann, "healthy", "C1"), save(ann, "healthy", "C1"))
    expect sam.put("/dumps/{twice}/withdrawal", `{"reason":"saved twice"}`).status() == 204
    _ = save(ann, "repaired", "C1")
    expect ann.get("/dumps/{original}").text_at("withdrawal.saved_by") == "ann"
    expect ann.get("/dumps/{twice}").text_at("withdrawal.reason") == "saved twice"

    reinstate(sam, original)
    _ = save(ann, "repaired", "C1")
    expect ann.get("/maps/wm-100/2").json_at("evidence") == json.encode([original])
  })
}

test "a withdrawal's reason can have 2,000 bytes, and a second one replaces it" with scenarios {
  with_server(() => {
    (owner, longest) = (log_in("owner"), "é".repeat(1_000))
    id = save(owner, "healthy", "r1", model: "R")
    path = "/dumps/{id}/withdrawal"
    refusal = owner.put(path, json.object().put("reason", "{longest}x").finish())
    expect refusal.status() == 400 and refusal.text_at("field") == "reason"
    expect owner.get("/dumps/{id}").json_at("withdrawal") == "null"
    expect owner.put(path, json.object().put("reason", longest).finish()).status() == 204
    expect owner.get("/dumps/{id}").text_at("withdrawal.reason") == longest

    withdraw(hire("sam", "senior"), id)
    shown = owner.get("/dumps/{id}")
    expect shown.text_at("withdrawal.reason") == ""
      and shown.text_at("withdrawal.saved_by") == "sam"
  })
}

test "withdrawing a dump that links two boards raises the count" with scenarios {
  with_server(() => {
    owner = log_in("owner")
    reads = [("x.", "A"), ("y.", "B"), ("z.", "C"), ("y.", "A")].map(
      ((bytes, serial)) => save(owner, "healthy", bytes, serial)
    )
    expect_boards(owner.get("/maps/wm-100/2"), reads, boards: 2)
    expect map_of(owner, 2) == "fixed [] unit [0..1] unknown [1..2]"

    withdraw(owner, reads[3])
    expect_boards(owner.get("/maps/wm-100/2"), reads[..3], boards: 3)
    expect map_of(owner, 2) == "fixed [1..2] unit [0..1] unknown []"
  })
}
