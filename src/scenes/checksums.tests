// Declaring checksums, and what they do to a map and to a repair. repair_refusals.tests has
// `bad_checksum`.
import json
import tasks
import server/scenarios { Reply, TestClient, power_loss, start }
import ../main { with_server }
import ./helpers {
  correct, declare, expect_conflict, expect_drops_evidence, expect_repair, expect_still_evidence,
  from_hex, hire, log_in, readings_in, reinstate, repair, save, spans_at, upload, withdraw,
}
import ./shops {
  SummedShop, blank, declare_each_method, declare_first, declare_second, half_sound, summed_boards,
}

// Declaring

fn json_list(replies: [Reply]) -> Text { "[{replies.map(reply => reply.body).join(",")}]" }

test "a senior declares a checksum by each method, and can take one back" with scenarios {
  with_server(() => {
    (ann, sam, map) = (hire("ann"), hire("sam", "senior"), "t/22")
    replies = declare_each_method(sam, "t")
    for at, reply in replies {
      expect reply.status() == 201
      expect reply.text_at("order") == if at == 5 { "little" } else { "big" }
    }

    expect replies[1].body.replace(replies[1].text_at("id"), "K")
      == `{"id":"K","method":"neg8","start":0,"end":9,"at":10,"order":"big"}`
    expect_conflict(declare(sam, "crc16_modbus", 0, 9, at: 16, map: map), "checksum_disagrees")
    expect declare(sam, "sum8", 0, 9, at: 9, map: "u/22").status() == 404
    expect declare(ann, "sum8", 0, 9, at: 9, map: map).status() == 403
    expect declare(sam, "md5", 0, 9, at: 9, map: map).status() == 400
    expect declare(sam, "sum8", 0, 9, at: 9, order: "middle", map: map).status() == 400
    expect ann.get("/maps/{map}").json_at("checksums") == json_list(replies)
    expect ann.get("/maps/t/23").json_at("checksums") == "[]"

    path = "checksums/{replies[0].text_at("id")}"
    expect sam.delete("/maps/u/22/{path}").status() == 404
    expect [ann, sam, sam].map(it => it.delete("/maps/{map}/{path}").status()) == [403, 204, 404]
    expect ann.get("/maps/{map}").json_at("checksums") == json_list(replies[1..])
  })
}

test "a checksum that doesn't fit is refused, before its map is looked for" with scenarios {
  with_server(() => {
    owner = log_in("owner")
    for (method, start, end, at) in [
      ("crc32", 0, 9, 19),
      ("sum16", 0, 9, 8),
      ("sum16", 1, 9, 0),
      ("sum8", 3, 3, 9),
      ("sum8", 4, 3, 9),
      ("sum8", 1, 23, 0),
      ("sum8", -1, 3, 9),
      ("sum8", 0, 3, -1),
      ("crc32", 0, 3, Int.max_value()),
    ] {
      refusal = declare(owner, method, start, end, at, map: "t/22")
      expect refusal.status() == 400 and refusal.text_at("error") == "bad_stretch"
    }
  })
}

test "a map has at most 32 checksums, even if two come at once" with scenarios {
  with_server(() => {
    owner = log_in("owner")
    id = save(owner, "healthy", summed_boards[0])
    for _ in 0..31 { expect declare_first(owner).status() == 201 }
    replies = simulate(only: [], () => tasks.map_index(2, _ => declare_first(owner)))
    expect replies.map(reply => reply.status()).sorted() == [201, 409]
    expect_conflict(declare(owner, "neg8", 0, 3, at: 3), "too_many")
    withdraw(owner, id)
    expect declare_first(owner).status() == 404
  })
}

test "a checksum that some of the evidence fails is declared only on request" with scenarios {
  with_server(() => {
    (sam, map) = (hire("sam", "senior"), "M/4")
    boards = [
      ("S1", "01 10 00 10"),
      ("S2", "02 10 00 10"),
      ("S3", "03 10 00 10"),
      ("S4", "04 10 05 15"),
      ("S5", "05 10 07 17"),
    ].map(((serial, hex)) => save(sam, "healthy", from_hex(hex), serial, model: "M"))

    // The true checksum is over 1..3.
    unallowed: List<Bool?> = [none, false]
    for allow_failing in unallowed {
      refusal = declare(sam, "sum8", 1, 2, at: 3, map: map, allow_failing: allow_failing)
      expect_drops_evidence(refusal, count: 2, newest: boards[4])
    }

    for allow_failing in unallowed + [true] {
      refusal = declare(sam, "sum8", 0, 1, at: 3, map: map, allow_failing: allow_failing)
      expect_conflict(refusal, "checksum_disagrees")
    }

    learned = sam.get("/maps/{map}")
    expect learned.json_at("checksums") == "[]" and spans_at(learned, "unit") == "0..1 2..4"
    made = repair(sam, save(sam, "damaged", from_hex("09 10 06 16"), model: "M"))
    expect_repair(sam, made, "09 10 06 16", unjudged: "", changed: "")

    expect declare(sam, "sum8", 1, 3, at: 3, map: map).status() == 201
    erased = save(sam, "healthy", from_hex("ff ff ff ff"), serial: "B", model: "M")
    expect sam.get("/maps/{map}").json_at("failing") == json.encode([erased])
    expect declare(sam, "sum8", 1, 3, at: 3, map: map).status() == 201

    expect declare(sam, "sum8", 1, 2, at: 3, map: map, allow_failing: true).status() == 201
    narrowed = sam.get("/maps/{map}")
    expect narrowed.json_at("evidence") == json.encode(boards[..3])
    expect narrowed.json_at("failing") == json.encode([boards[3], boards[4], erased])
  })
}

test "a checksum is judged by every dump that was saved before it" with scenarios {
  with_server(() => {
    (ann, sam) = (hire("ann"), hire("sam", "senior"))
    _ = save(ann, "healthy", summed_boards[0])
    arriving = each(blank, summed_boards[1])
    replies = simulate(only: [], () => tasks.map_index(2, task => {
      if task == 0 {
        declare_first(sam)
      } else {
        upload(ann, "model=wm-100&condition=healthy", arriving)
      }
    }))

    (declared, saved) = (replies[0], replies[1])
    if arriving != blank {
      expect declared.status() == 201
    } else if declared.status() == 201 {
      expect declared.text_at("id") < saved.text_at("id")
    } else {
      expect_conflict(declared, "checksum_disagrees")
    }
  })
}

test "a declaration doesn't drop a dump that came while it was worked out" with scenarios {
  with_server(() => {
    (ann, sam) = (hire("ann"), hire("sam", "senior"))
    for bytes in summed_boards { _ = save(ann, "healthy", bytes) }
    withdrawn = save(ann, "healthy", blank)
    withdraw(sam, withdrawn)
    is_upload = each(true, false)
    replies = simulate(only: [], () => tasks.map_index(2, task => {
      if task == 0 { return declare_first(sam) }
      if is_upload { _ = save(ann, "healthy", blank) } else { reinstate(sam, withdrawn) }

      ann.get("/maps/wm-100/10")
    }))

    // The map that the blank read arrived in is still the map.
    (declared, seen) = (replies[0], replies[1])
    expect ann.get("/maps/wm-100/10").body == seen.body
    if declared.status() == 201 {
      expect seen.json_at("checksums") == json_list([declared])
    } else {
      expect_drops_evidence(declared, count: 1, newest: seen.text_at("evidence.3"))
    }
  })
}

// Failing dumps

fn expect_evidence(client: TestClient, passing: [Text], failing: [Text]) {
  map = client.get("/maps/wm-100/10")
  expect map.json_at("evidence") == json.encode(passing)
  expect map.json_at("failing") == json.encode(failing)
}

test "a blank read stops shaping a map once most of the evidence passes a checksum" with scenarios {
  with_server(() => {
    owner = log_in("owner")
    (first, bad) = (save(owner, "healthy", summed_boards[0]), save(owner, "healthy", blank))
    expect_conflict(declare_first(owner), "checksum_disagrees")
    healthy = [first] + summed_boards[1..].map(bytes => save(owner, "healthy", bytes))
    before = owner.get("/maps/wm-100/10")
    expect before.int_at("boards") == 4 and spans_at(before, "unit") == "0..10"

    expect_drops_evidence(declare_first(owner), count: 1, newest: bad)
    expect declare_first(owner, allow_failing: true).status() == 201
    expect declare_second(owner).status() == 201
    expect_evidence(owner, healthy, failing: [bad])
    after = owner.get("/maps/wm-100/10")
    expect after.int_at("boards") == 3 and spans_at(after, "unit") == "4..5 6..8"
    expect owner.get("/dumps/{bad}").json_at("withdrawal") == "null"
  })
}

test "a failing dump is neither evidence nor a donor, until its checksum is removed"
    with scenarios {
  with_server(() => {
    owner = log_in("owner")
    shop = SummedShop(owner)
    expect_conflict(repair(owner, shop.damaged, shop.blank), "donor_not_healthy")
    twin = save(owner, "healthy", half_sound)
    expect_evidence(owner, shop.healthy, failing: [shop.blank, twin])
    expect_half_sound_repair(owner, shop)
    withdraw(owner, shop.blank)
    expect_evidence(owner, shop.healthy, failing: [twin])

    expect owner.delete("/maps/wm-100/10/checksums/{shop.first}").status() == 204
    expect_evidence(owner, shop.healthy + [twin], failing: [])
    expect_still_evidence(repair(owner, shop.damaged), twin)

    power_loss()
    start([])
    map = owner.get("/maps/wm-100/10")
    expect map.int_at("checksums.size") == 1 and map.text_at("checksums.0.id") == shop.second
  })
}

test "failing dumps have no say in a new checksum, and don't give a map evidence" with scenarios {
  with_server(() => {
    owner = log_in("owner")
    only = save(owner, "healthy", summed_boards[0])
    expect declare_first(owner).status() == 201
    for _ in 0..2 { _ = save(owner, "healthy", blank) }
    expect_conflict(declare(owner, "xor8", 0, 1, at: 1), "checksum_disagrees")
    expect declare_second(owner).status() == 201

    withdraw(owner, only)
    expect declare(owner, "xor8", 0, 1, at: 1).status() == 404
    expect correct(owner, 0, 1, "unit", "wm-100/10").status() == 404
    expect_conflict(repair(owner, save(owner, "damaged", half_sound)), "no_donor")
  })
}

test "removing a checksum doesn't bring back a copy of a repair file" with scenarios {
  with_server(() => {
    owner = log_in("owner")
    shop = SummedShop(owner)
    _ = [save(owner, "healthy", half_sound), save(owner, "repaired", half_sound)]
    expect owner.delete("/maps/wm-100/10/checksums/{shop.first}").status() == 204
    expect_evidence(owner, shop.healthy, failing: [shop.blank])
  })
}

// Sound blocks

fn expect_half_sound_repair(client: TestClient, shop: SummedShop) {
  made = repair(client, shop.damaged)
  expect made.text_at("donor") == shop.healthy[2]
  expect readings_in(made) == [(shop.first, 96, 96, true), (shop.second, 259, 259, true)]
  expect_repair(
    client,
    made,
    "10 20 30 60 09 02 f8 03 01 7e",
    unjudged: "5..6 8..9",
    changed: "1..3 9..10",
  )
}

test "a repair leaves a sound block alone, and lists what it would have changed" with scenarios {
  with_server(() => {
    owner = log_in("owner")
    expect_half_sound_repair(owner, SummedShop(owner))
    made = repair(owner, save(owner, "damaged", from_hex("11 20 30 61 08 01 44 4d 00 00")))
    expect_repair(
      owner,
      made,
      "11 20 30 61 08 01 44 4d 00 7e",
      unjudged: "0..1 3..4",
      changed: "9..10",
    )
  })
}

test "an erased block is repaired, though it passes" with scenarios {
  with_server(() => {
    owner = log_in("owner")
    _ = SummedShop(owner)
    erased = each("00 00 00 00", "ff ff ff fd")
    made = repair(owner, save(owner, "damaged", from_hex("{erased} 08 01 44 4d 00 7e")))
    expect_repair(owner, made, "10 20 30 60 08 01 44 4d 00 7e", unjudged: "", changed: "0..4")
  })
}

test "a correction wins over a sound block, and nothing is recalculated" with scenarios {
  with_server(() => {
    owner = log_in("owner")
    shop = SummedShop(owner)
    correction = correct(owner, 5, 6, "fixed", "wm-100/10").text_at("id")
    expect_conflict(repair(owner, shop.damaged), "bad_checksum", naming: shop.second)
    made = repair(owner, shop.damaged, allow_bad_checksum: true)
    expect_repair(
      owner,
      made,
      "10 20 30 60 09 01 f8 03 01 7e",
      unjudged: "8..9",
      changed: "1..3 5..6 9..10",
    )
    expect readings_in(made)[1] == (shop.second, 259, 258, false)

    expect owner.delete("/maps/wm-100/10/corrections/{correction}").status() == 204
    expect_half_sound_repair(owner, shop)
  })
}

// What a checksum can't show

// The customer's 11 1f may be its own, but the donor's 10 20 has the same sum.
test "a file passes a sum if the bytes that were replaced differ by amounts that cancel"
    with scenarios {
  with_server(() => {
    owner = log_in("owner")
    for hex in ["01 10 20 40 71", "02 10 20 40 72", "03 10 20 40 73"] {
      _ = save(owner, "healthy", from_hex(hex), model: "S")
    }

    checksum = declare(owner, "sum8", 0, 4, at: 4, map: "S/5").text_at("id")
    made = repair(owner, save(owner, "damaged", from_hex("09 11 1f ff 79"), model: "S"))
    expect_repair(owner, made, "09 10 20 40 79", unjudged: "", changed: "1..4")
    expect readings_in(made) == [(checksum, 121, 121, true)]
  })
}
