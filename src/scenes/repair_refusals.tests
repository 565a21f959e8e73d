// Repairs that are refused, in the order of the refusals. relabeling.tests has `relabeled`.
import tasks
import server/scenarios { power_loss, start }
import ../main { with_server }
import ./helpers {
  correct, expect_conflict, expect_repair, expect_still_evidence, file, from_hex, hire, ids_in,
  log_in, readings_in, reinstate, repair, save, spans_at, upload, withdraw,
}
import ./shops {
  SummedShop, blank, declare_second, save_three_boards, save_two_models, summed_boards,
}

test "a repair needs a damaged dump, and a healthy donor of its model and length" with scenarios {
  with_server(() => {
    ann = hire("ann")
    (damaged, longer) = (save(ann, "damaged", "abc"), save(ann, "healthy", "abcd"))
    other_model = save(ann, "healthy", "abd", model: "dw-7")
    expect_conflict(repair(ann, damaged), "no_donor")

    healthy = save(ann, "healthy", "abe")
    repaired = repair(ann, damaged).text_at("id")
    for donor in [longer, other_model] {
      expect_conflict(repair(ann, damaged, donor), "donor_mismatch")
    }

    for donor in [damaged, repaired] {
      expect_conflict(repair(ann, damaged, donor), "donor_not_healthy")
    }

    for id in [healthy, repaired] { expect_conflict(repair(ann, id), "not_damaged") }
    expect repair(ann, "nothing").status() == 404
      and repair(ann, damaged, "nothing").status() == 404
    expect ids_in(ann.get("/dumps?condition=repaired")) == [repaired]
  })
}

// map_changed

// Ids are in the order of saving, so they show which of the two came first.
test "a repair never misses a correction or a dump that was saved before it" with scenarios {
  with_server(() => {
    (ann, sam) = (hire("ann"), hire("sam", "senior"))
    _ = save_three_boards(ann)
    damaged = save(ann, "damaged", "??97C?z.")
    is_correction = each(true, false)
    replies = simulate(only: [], () => tasks.map_index(2, task => {
      if task == 0 { return repair(ann, damaged) }
      if is_correction {
        correct(sam, 0, 1, "unit")
      } else {
        upload(sam, "model=wm-100&condition=healthy", "ZB11CDx.")
      }
    }))

    (made, other) = (replies[0], replies[1])
    expect other.status() == 201
    if made.status() != 201 { return expect_conflict(made, "map_changed") }
    expected = if made.text_at("id") < other.text_at("id") { "AB97CDz." } else { "?B97CDz." }
    expect file(ann, made.text_at("id")) == expected.bytes
  })
}

test "a repair never misses a checksum that was saved before it" with scenarios {
  with_server(() => {
    (ann, sam) = (hire("ann"), hire("sam", "senior"))
    for bytes in summed_boards { _ = save(ann, "healthy", bytes) }
    damaged = save(ann, "damaged", blank)
    replies = simulate(only: [], () => tasks.map_index(2, task => {
      if task == 0 { repair(ann, damaged) } else { declare_second(sam) }
    }))

    (made, checksum) = (replies[0], replies[1].text_at("id"))
    if made.status() == 201 {
      expect made.text_at("id") < checksum and readings_in(made) == []
    } else {
      expect made.status() == 409 and made.text_at("error") is "map_changed" | "bad_checksum"
      expect ids_in(ann.get("/dumps?condition=repaired")) == []
    }
  })
}

// still_evidence

test "a dump isn't repaired until its healthy copies are withdrawn" with scenarios {
  with_server(() => {
    (ann, sam) = (hire("ann"), hire("sam", "senior"))
    own = "??97C?z!"
    healthy = save_three_boards(ann, has_serials: true)
    (first, damaged) = (save(ann, "healthy", own, serial: "C1"), save(ann, "damaged", own))
    expect ann.get("/dumps/{first}").json_at("withdrawal") == "null"
    expect_still_evidence(repair(ann, damaged), first)
    expect_still_evidence(repair(ann, damaged, healthy[0]), first)
    expect_conflict(repair(ann, damaged, damaged), "donor_not_healthy")
    expect ids_in(ann.get("/dumps?condition=repaired")) == []

    second = save(ann, "healthy", own, serial: "C2")
    for newest in [second, first] {
      expect_still_evidence(repair(ann, damaged), newest)
      withdraw(sam, newest)
    }

    expect upload(ann, "model=WM-200&condition=healthy", own).status() == 201
    retrying = ann.with_header("idempotency-key", "1")
    made = repair(retrying, damaged)
    expect made.status() == 201
    expect made.text_at("donor") == healthy[2] and made.int_at("boards") == 3
    expect spans_at(made, "unjudged") == "" and spans_at(made, "changed") == "0..2 5..6 7..8"
    expect ann.get(made.text_at("file")).body == "AB97CDz."

    reinstate(sam, first)
    expect_still_evidence(repair(ann, damaged), first)
    again = repair(retrying, damaged)
    expect again.status() == 201 and again.body == made.body

    power_loss()
    start([])
    expect_still_evidence(repair(ann, damaged), first)
    expect ann.get("/repairs/{made.text_at("id")}").body == made.body
    expect ann.get(made.text_at("file")).body == "AB97CDz."
  })
}

test "neither copies outside the evidence nor allowed reads of its board stop a repair"
    with scenarios {
  with_server(() => {
    ann = hire("ann")
    _ = [save(ann, "healthy", "C1", serial: "S1"), save(ann, "healthy", "K9.")]
    _ = [save(ann, "damaged", "K9"), save(ann, "repaired", "K9")]
    expect repair(ann, save(ann, "damaged", "K9", serial: "S1"), allow_same_board: true).status()
      == 201
  })
}

test "a repair isn't saved after a copy that came while it was worked out" with scenarios {
  with_server(() => {
    (ann, sam) = (hire("ann"), hire("sam", "senior"))
    _ = save_three_boards(ann)
    (withdrawn, damaged) = (save(ann, "healthy", "??97C?z!"), save(ann, "damaged", "??97C?z!"))
    withdraw(sam, withdrawn)
    is_upload = each(true, false)
    replies = simulate(only: [], () => tasks.map_index(2, task => {
      if task == 0 { return repair(ann, damaged) }
      if is_upload { _ = save(sam, "healthy", "??97C?z!") } else { reinstate(sam, withdrawn) }

      sam.get("/dumps?condition=repaired")
    }))

    (made, saved_by_then) = (replies[0], ids_in(replies[1]))
    expect ids_in(ann.get("/dumps?condition=repaired")) == saved_by_then
    if made.status() == 201 {
      expect saved_by_then == [made.text_at("id")]
    } else {
      expect made.status() == 409 and made.text_at("error") is "map_changed" | "still_evidence"
      expect saved_by_then == []
    }
  })
}

// bad_checksum

test "a file that fails a checksum is saved only on request, and its report stays" with scenarios {
  with_server(() => {
    (ann, sam) = (hire("ann"), hire("sam", "senior"))
    shop = SummedShop(sam)
    damaged = save(ann, "damaged", from_hex("10 20 ff ff ff 01 55 5e 00 7e"))
    expect_conflict(repair(ann, damaged), "bad_checksum", naming: shop.second)
    expect_conflict(
      repair(ann, damaged, allow_bad_checksum: false),
      "bad_checksum",
      naming: shop.second,
    )
    expect ids_in(ann.get("/dumps?condition=repaired")) == []

    made = repair(ann, damaged, allow_bad_checksum: true)
    expect_repair(ann, made, "10 20 30 60 ff 01 55 5e 00 7e", unjudged: "", changed: "2..4")
    expect readings_in(made) == [(shop.first, 96, 96, true), (shop.second, 94, 341, false)]
    expect made.json_at("checksums.1")
      .contains(`"method":"sum16","start":4,"end":7,"at":7,"order":"little"`)

    reports = [made, repair(ann, shop.damaged)]
    expect sam.delete("/maps/wm-100/10/checksums/{shop.first}").status() == 204
    power_loss()
    start([])
    for report in reports {
      expect ann.get("/repairs/{report.text_at("id")}").body == report.body
    }
  })
}

// same_board

test "a board that's in its own evidence is repaired only on request" with scenarios {
  with_server(() => {
    (ann, sam) = (hire("ann"), hire("sam", "senior"))
    healthy = save_two_models(ann)
    x = save(ann, "healthy", "??47C?z!", serial: "C4", model: "WM-9")
    e = save(ann, "damaged", "??48C?z!", serial: "c4", model: "WM-9")
    expect_conflict(repair(ann, e), "same_board", naming: x)
    expect_conflict(repair(ann, e, donor: healthy[0]), "same_board", naming: x)
    expect ids_in(ann.get("/dumps?condition=repaired")) == []
    withdraw(sam, x)
    made = repair(ann, e)
    expect made.status() == 201 and made.text_at("donor") == healthy[2]
    expect ann.get(made.text_at("file")).body == "AB48CDz."

    f = save(ann, "damaged", "??13C?x!", serial: "A1", model: "WM-9")
    expect_conflict(repair(ann, f), "same_board", naming: healthy[0])
    expect_conflict(repair(ann, f, allow_same_board: false), "same_board", naming: healthy[0])
    allowed = repair(ann, f, allow_same_board: true)
    expect allowed.status() == 201 and allowed.text_at("donor") == healthy[2]
    expect ann.get(allowed.text_at("file")).body == "AB13CDx."

    twin = save(ann, "damaged", "AB22CDx.", serial: "A2", model: "WM-9")
    expect_still_evidence(repair(ann, twin), healthy[1])
    expect_still_evidence(repair(ann, twin, allow_same_board: true), healthy[1])

    other_model = repair(ann, save(ann, "damaged", "??13Z?x!", serial: "A1", model: "WM-90"))
    expect other_model.status() == 201 and ann.get(other_model.text_at("file")).body == "XY13ZZx."
  })
}

test "same_board names the newest read in the evidence, and comes after bad_checksum"
    with scenarios {
  with_server(() => {
    owner = log_in("owner")
    shop = SummedShop(owner)
    reads = ["10 20 30 60 08 01 44 4d 00 7e", "10 20 30 60 08 01 45 4e 00 7e"].map(
      hex => save(owner, "healthy", from_hex(hex), serial: "S1")
    )

    // One of these fails a checksum, and the other has another length.
    for bytes in [blank, from_hex("10")] { _ = save(owner, "healthy", bytes, serial: "S1") }
    unsound = save(owner, "damaged", from_hex("10 20 ff ff ff 01 55 5e 00 7e"), serial: "S1")
    expect_conflict(repair(owner, unsound), "bad_checksum", naming: shop.second)
    expect_conflict(
      repair(owner, unsound, allow_same_board: true),
      "bad_checksum",
      naming: shop.second,
    )
    for newest in reads.reversed() {
      expect_conflict(
        repair(owner, unsound, allow_bad_checksum: true),
        "same_board",
        naming: newest,
      )
      withdraw(owner, newest)
    }

    retrying = owner.with_header("idempotency-key", "1")
    made = repair(retrying, unsound, allow_bad_checksum: true)
    expect made.status() == 201
    reinstate(owner, reads[0])
    expect_conflict(
      repair(owner, unsound, allow_bad_checksum: true),
      "same_board",
      naming: reads[0],
    )
    expect repair(retrying, unsound, allow_bad_checksum: true).body == made.body
  })
}

test "a repair isn't saved after a read of its board that came meanwhile" with scenarios {
  with_server(() => {
    (ann, sam) = (hire("ann"), hire("sam", "senior"))
    _ = save_three_boards(ann)
    withdrawn = save(ann, "healthy", "??47C?z!", serial: "C4")
    withdraw(sam, withdrawn)
    damaged = save(ann, "damaged", "??48C?z!", serial: "C4")
    replies = simulate(only: [], () => tasks.map_index(2, task => {
      if task == 0 { return repair(ann, damaged) }
      reinstate(sam, withdrawn)
      sam.get("/dumps?condition=repaired")
    }))

    (made, saved_by_then) = (replies[0], ids_in(replies[1]))
    expect ids_in(ann.get("/dumps?condition=repaired")) == saved_by_then
    if made.status() == 201 {
      expect saved_by_then == [made.text_at("id")]
      expect ann.get(made.text_at("file")).body == "AB48CDz."
    } else {
      expect made.status() == 409 and made.text_at("error") is "map_changed" | "same_board"
      expect saved_by_then == []
    }
  })
}
