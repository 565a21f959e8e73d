// Learning a map from its evidence, and correcting it.
import json
import server/scenarios
import ../dump
import ../main { with_server }
import ./helpers {
  correct, expect_conflict, file, hire, log_in, map_of, repair, save, spans_at, upload,
}
import ./shops { save_three_boards, three_boards }

test "a map is learned as healthy dumps arrive" with scenarios {
  with_server(() => {
    ann = hire("ann")
    expect map_of(ann, 8) == "fixed [] unit [] unknown [0..8]"
    _ = save(ann, "healthy", three_boards[0])
    expect map_of(ann, 8) == "fixed [] unit [] unknown [0..8]"
    _ = save(ann, "healthy", three_boards[1])
    expect map_of(ann, 8) == "fixed [] unit [2..4] unknown [0..2 4..8]"
    _ = save(ann, "healthy", three_boards[1])
    expect map_of(ann, 8) == "fixed [] unit [2..4] unknown [0..2 4..8]"
    _ = save(ann, "healthy", three_boards[2])
    expect map_of(ann, 8) == "fixed [0..2 4..6 7..8] unit [2..4 6..7] unknown []"
    expect ann.get("/maps/wm-100/8").int_at("boards") == 3
  })
}

test "only healthy dumps of the same model and length are evidence" with scenarios {
  with_server(() => {
    ann = hire("ann")
    id = save(ann, "healthy", "abc")
    _ = [save(ann, "damaged", "xyz"), save(ann, "repaired", "uvw"), save(ann, "healthy", "wxyz")]
    other = save(ann, "healthy", "rst", model: "wm-100/01")
    expect map_of(ann, 3) == "fixed [] unit [] unknown [0..3]"
    expect ann.get("/maps/wm-100/3").json_at("evidence") == json.encode([id])
    expect ann.get("/maps/wm-100%2F01/3").json_at("evidence") == json.encode([other])
    expect ann.get("/maps/wm-100/{each(-1, 0, dump.max_length + 1)}").status() == 404
  })
}

test "reads of one board don't pass for three, even if a later dump links them" with scenarios {
  with_server(() => {
    ann = hire("ann")
    for (serial, bytes) in [("a", "C1"), ("b", "C2"), ("c", "C3"), ("a", "C2"), ("b", "C3")] {
      expect upload(ann, "model=wm-100&condition=healthy&serial={serial}", bytes).status() == 201
    }

    made = repair(ann, save(ann, "damaged", "K9"))
    expect made.int_at("boards") == 1 and spans_at(made, "unjudged") == "0..1"
    expect file(ann, made.text_at("id")) == "K9".bytes
  })
}

test "a correction wins over the evidence, until it's removed" with scenarios {
  with_server(() => {
    (ann, sam) = (hire("ann"), hire("sam", "senior"))
    _ = save_three_boards(ann)
    damaged = save(ann, "damaged", "??97C?z!")
    first = correct(sam, 1, 2, "unit").text_at("id")
    _ = [correct(sam, 6, 8, "fixed"), correct(sam, 7, 8, "unknown")]
    _ = save(ann, "healthy", "AB44CDw.")
    expect map_of(ann, 8) == "fixed [0..1 4..7] unit [1..4] unknown [7..8]"
    expect ann.get("/maps/wm-100/8").text_at("corrections.0.saved_by") == "sam"
    made = repair(ann, damaged)
    expect file(ann, made.text_at("id")) == "A?97CDw!".bytes
      and spans_at(made, "unjudged") == "7..8"

    path = "/maps/wm-100/8/corrections/{first}"
    expect [ann, sam, sam].map(client => client.delete(path).status()) == [403, 204, 404]
    expect map_of(ann, 8) == "fixed [0..2 4..7] unit [2..4] unknown [7..8]"
    expect ann.get("/repairs/{made.text_at("id")}").body == made.body
  })
}

test "a correction needs a senior, and a stretch of a map that has evidence" with scenarios {
  with_server(() => {
    (ann, sam) = (hire("ann"), hire("sam", "senior"))
    _ = save(ann, "healthy", "AB11CDx.")
    expect correct(ann, 0, 8, "fixed").status() == 403
    for (start, end) in [(-1, 2), (2, 2), (3, 2), (0, 9)] {
      expect correct(sam, start, end, "fixed").status() == 400
    }

    for map in ["wm-10/8", "wm-100/9"] { expect correct(sam, 0, 8, "fixed", map).status() == 404 }
    expect map_of(ann, 8) == "fixed [] unit [] unknown [0..8]"
  })
}

test "a map has at most 1,000 corrections" with scenarios {
  with_server(() => {
    sam = hire("sam", "senior")
    _ = save(sam, "healthy", "AB11CDx.")
    for _ in 0..1_000 { expect correct(sam, 0, 8, "unit").status() == 201 }
    expect_conflict(correct(sam, 0, 8, "unit"), "too_many")
  })
}

test "a correction's reason can have 2,000 bytes" with scenarios {
  with_server(() => {
    (owner, longest) = (log_in("owner"), "é".repeat(1_000))
    _ = save(owner, "healthy", "r1", model: "R")
    refusal = correct(owner, 0, 1, "unit", "R/2", reason: "{longest}x")
    expect refusal.status() == 400 and refusal.text_at("field") == "reason"
    made = correct(owner, 0, 1, "unit", "R/2", reason: longest)
    expect made.status() == 201 and made.text_at("reason") == longest
  })
}
