// Saving a dump again with other labels.
import json
import tasks
import server/scenarios { Reply, TestClient, power_loss, start }
import ../main { with_server }
import ./helpers {
  declare, expect_boards, expect_conflict, expect_repair, file, from_hex, hire, ids_in, labels_in,
  log_in, reinstate, relabel, repair, save, spans_at, upload, withdraw,
}
import ./shops { save_three_boards, save_two_models }

// Has sam relabel a dump, checks what holds of every relabeling, and returns the new dump's id.
fn expect_relabeled(sam: TestClient, id: Str, labels: Str, expected: Str) -> Text {
  before = sam.get("/dumps/{id}")
  made = relabel(sam, id, labels)
  expect made.status() == 201 and labels_in(made) == expected
  expect made.text_at("saved_by") == "sam" and made.json_at("withdrawal") == "null"
  expect made.json_at("relabeled_as") == "null" and before.json_at("relabeled_as") == "null"
  new_id = made.text_at("id")
  expect sam.get("/dumps/{new_id}").body == made.body and ids_in(sam.get("/dumps"))[0] == new_id
  expect file(sam, new_id) == file(sam, id) and made.text_at("sha256") == before.text_at("sha256")

  after = sam.get("/dumps/{id}")
  expect after.text_at("relabeled_as") == new_id and sam.get("/dumps").body.contains(after.body)
  if before.text_at("condition") == "healthy" and before.json_at("withdrawal") == "null" {
    expect labels_in(after) == labels_in(before) and after.text_at("withdrawal.saved_by") == "sam"
    expect after.text_at("withdrawal.reason") == "relabeled as {new_id}"
  } else {
    expect after.body.replace(json.quote(new_id), "null") == before.body
  }

  new_id
}

test "a senior mends a model, a serial or a condition, and the maps follow" with scenarios {
  with_server(() => {
    (ann, sam, map) = (hire("ann"), hire("sam", "senior"), "/maps/WM-9/4")
    a = save(ann, "healthy", from_hex("01 10 30 40"), serial: "A1", model: "WM-9")
    b = save(ann, "healthy", from_hex("02 10 30 40"), serial: "A2", model: "WM-9")
    c = save(ann, "healthy", from_hex("03 10 30 40"), serial: "A3", model: "WM-90")
    expect_boards(ann.get(map), [a, b], boards: 2)
    c2 = expect_relabeled(sam, c, `{"model": " wm-9 "}`, `WM-9 healthy "A3"`)
    expect_boards(ann.get(map), [a, b, c2], boards: 3)
    expect spans_at(ann.get(map), "fixed") == "1..4"
    expect_boards(ann.get("/maps/WM-90/4"), [], boards: 0)

    d = save(ann, "healthy", from_hex("04 ff 30 40"), serial: "A4", model: "WM-9")
    expect spans_at(ann.get(map), "unit") == "0..2"
    d2 = expect_relabeled(sam, d, `{"condition": "damaged", "serial": null}`, `WM-9 damaged "A4"`)
    expect spans_at(ann.get(map), "unit") == "0..1"
    report = repair(sam, d2)
    expect_repair(ann, report, "04 10 30 40", unjudged: "", changed: "1..2")
    expect report.text_at("donor") == c2

    b2 = expect_relabeled(sam, b, `{"serial": "a1"}`, `WM-9 healthy "A1"`)
    expect_boards(ann.get(map), [a, c2, b2], boards: 2)
    b3 = expect_relabeled(sam, b2, `{"serial": ""}`, "WM-9 healthy null")
    expect_boards(ann.get(map), [a, c2, b3], boards: 3)

    e = save(ann, "damaged", from_hex("05 10 31 41"), serial: "A5", model: "WM-9")
    e2 = expect_relabeled(sam, e, `{"condition": "healthy"}`, `WM-9 healthy "A5"`)
    expect_boards(ann.get(map), [a, c2, b3, e2], boards: 4)
    expect spans_at(ann.get(map), "unit") == "0..1 2..4"

    expect sam.put("/dumps/{e2}/withdrawal", `{"reason": "another model"}`).status() == 204
    e3 = expect_relabeled(sam, e2, `{"model": "WM-8", "serial": "z5"}`, `WM-8 healthy "Z5"`)
    expect_boards(ann.get("/maps/WM-8/4"), [e3], boards: 1)
    expect ann.get("/dumps/{e2}").text_at("withdrawal.reason") == "another model"

    expect declare(sam, "sum8", 1, 3, at: 3, map: "WM-9/4").status() == 201
    f = save(ann, "healthy", from_hex("06 10 30 00"), serial: "A6", model: "WM-8")
    retrying = sam.with_header("idempotency-key", "1")
    f2 = expect_relabeled(retrying, f, `{"model": "WM-9"}`, `WM-9 healthy "A6"`)
    again = relabel(retrying, f, `{"model": "WM-9"}`)
    expect again.status() == 201 and again.text_at("id") == f2
    expect_boards(ann.get(map), [a, c2, b3], boards: 3)
    expect ann.get(map).json_at("failing") == json.encode([f2])

    c3 = expect_relabeled(sam, c2, `{"serial": "A33"}`, `WM-9 healthy "A33"`)
    power_loss()
    start([])
    expect_boards(ann.get(map), [a, b3, c3], boards: 3)
    expect ann.get("/dumps/{c2}").text_at("withdrawal.reason") == "relabeled as {c3}"
    expect ann.get("/repairs/{report.text_at("id")}").body == report.body
  })
}

table BadLabels     | sent: Str                              | field: Str {
  empty_model       | `{"model": ""}`                        | "model"
  dotted_model      | `{"model": "WM-9/.."}`                 | "model"
  accented_model    | `{"model": "é"}`                       | "model"
  number_as_model   | `{"model": 8}`                         | "model"
  blank_serial      | `{"serial": " "}`                      | "serial"
  second_label      | `{"model": "WM-8", "serial": "a\tb"}`  | "serial"
  unknown_condition | `{"condition": "good"}`                | "condition"
  empty_condition   | `{"condition": ""}`                    | "condition"
  misspelled        | `{"model": "WM-8", "seriel": "A7"}`    | "seriel"
  misspelled_null   | `{"model": "WM-8", "seriel": null}`    | "seriel"
  capital           | `{"Model": "WM-8"}`                    | "Model"
  spaced            | `{"model": "WM-8", "serial no": "A7"}` | "serial no"
  not_a_label       | `{"model": "WM-8", "saved_by": "ann"}` | "saved_by"
  sent_twice        | `{"model": "WM-8", "model": "WM-7"}`   | "model"
}

test "a relabeling that's refused saves and withdraws nothing" with scenarios {
  with_server(() => {
    (ann, sam) = (hire("ann"), hire("sam", "senior"))
    a = save(ann, "healthy", from_hex("01 10 30 40"), serial: "A1", model: "WM-9")
    before = ann.get("/dumps").body
    for same in [`{}`, `{"model": "wm-9", "serial": " a1", "condition": "healthy"}`] {
      expect_conflict(relabel(sam, a, same), "same_labels")
    }

    for bad in BadLabels.all {
      for id in [a, "nothing"] {
        refusal = relabel(sam, id, bad.sent)
        expect refusal.status() == 400 and refusal.text_at("field") == bad.field
      }
    }

    for field in ["model", "serial"] {
      too_long = json.object().put(field, "x".repeat(101)).finish()
      expect relabel(sam, a, too_long).text_at("field") == field
    }

    expect relabel(ann, a, `{"model": "WM-8"}`).status() == 403
    expect relabel(sam, "nothing", `{"model": "WM-8"}`).status() == 404
    expect ann.get("/dumps").body == before
  })
}

// The old dump

test "a dump is relabeled once, and then only its new dump can be" with scenarios {
  with_server(() => {
    sam = hire("sam", "senior")
    h = save(sam, "healthy", "QQ00QQq!", model: "T1")
    h2 = expect_relabeled(sam, h, `{"model": "T2"}`, "T2 healthy null")
    for labels in [`{"model": "T3"}`, `{"model": "T1"}`] {
      expect_conflict(relabel(sam, h, labels), "relabeled", naming: h2)
    }

    expect ids_in(sam.get("/dumps")) == [h2, h]
    expect relabel(sam, h, `{"model": ""}`).status() == 400
    h3 = expect_relabeled(sam, h2, `{"model": "T3"}`, "T3 healthy null")
    expect_boards(sam.get("/maps/T2/8"), [], boards: 0)
    expect_boards(sam.get("/maps/T3/8"), [h3], boards: 1)

    withdraw(sam, h)
    power_loss()
    start([])
    expect [h, h2, h3].map(id => sam.get("/dumps/{id}").json_at("relabeled_as"))
      == [json.quote(h2), json.quote(h3), "null"]
    expect_conflict(repair(sam, h), "relabeled", naming: h2)

    reinstate(sam, h)
    expect_conflict(relabel(sam, h, `{"model": "T3"}`), "relabeled", naming: h2)
  })
}

test "a relabeling leaves an identical upload alone, and the old dump can be reinstated"
    with scenarios {
  with_server(() => {
    sam = hire("sam", "senior")
    t1 = save(sam, "healthy", "t1", serial: "S", model: "T")
    t2 = save(sam, "healthy", "t1", serial: "S", model: "T")
    u1 = expect_relabeled(sam, t1, `{"model": "U"}`, `U healthy "S"`)
    expect_boards(sam.get("/maps/T/2"), [t2], boards: 1)
    twin = sam.get("/dumps/{t2}")
    expect twin.json_at("withdrawal") == "null" and twin.json_at("relabeled_as") == "null"

    reinstate(sam, t1)
    expect_boards(sam.get("/maps/T/2"), [t1, t2], boards: 1)
    expect_boards(sam.get("/maps/U/2"), [u1], boards: 1)
    expect sam.get("/dumps/{t1}").text_at("relabeled_as") == u1
  })
}

test "a relabeled dump is repaired only under its new id, and its saved repair stays"
    with scenarios {
  with_server(() => {
    (ann, sam) = (hire("ann"), hire("sam", "senior"))
    _ = save_two_models(ann)
    d = save(ann, "damaged", "??97C?z!", model: "WM-90")
    retrying = ann.with_header("idempotency-key", "1")
    first = repair(retrying, d)
    expect first.status() == 201 and ann.get(first.text_at("file")).body == "XY97ZZz."

    d2 = expect_relabeled(sam, d, `{"model": "WM-9"}`, "WM-9 damaged null")
    expect_conflict(repair(ann, d), "relabeled", naming: d2)
    expect_conflict(repair(ann, d, donor: "nothing"), "relabeled", naming: d2)
    again = repair(retrying, d)
    expect again.status() == 201 and again.body == first.body
    expect ids_in(ann.get("/dumps?condition=repaired")) == [first.text_at("id")]
    made = repair(ann, d2)
    expect made.status() == 201 and ann.get(made.text_at("file")).body == "AB97CDz."

    power_loss()
    start([])
    expect_conflict(repair(ann, d), "relabeled", naming: d2)
    expect ann.get("/repairs/{first.text_at("id")}").body == first.body
    expect ann.get(first.text_at("file")).body == "XY97ZZz."
  })
}

// Repair files and repaired boards

test "a relabeling doesn't turn a repair file or a repaired board into evidence" with scenarios {
  with_server(() => {
    sam = hire("sam", "senior")
    healthy = save_three_boards(sam)
    damaged = save(sam, "damaged", "??11CDx.", serial: "S1")
    made = repair(sam, damaged).text_at("id")
    expect file(sam, made) == file(sam, healthy[0])
    second = repair(sam, damaged).text_at("id")
    detour =
      expect_relabeled(sam, second, `{"condition":"damaged","serial":""}`, "WM-100 damaged null")
    expect sam.get("/repairs/{detour}").status() == 404

    before = sam.get("/dumps").body
    for (id, labels) in [
      (made, `{"condition":"healthy"}`),
      (made, `{"condition":"healthy","model":"DW-7","serial":""}`),
      (detour, `{"condition":"healthy"}`),
      (damaged, `{"condition":"healthy"}`),
      (healthy[1], `{"serial":"s1"}`),
      (healthy[0], `{"serial":"s2"}`),
    ] {
      expect_conflict(relabel(sam, id, labels), "repaired")
    }

    expect_conflict(relabel(sam, healthy[0], `{"serial":""}`), "same_labels")
    expect sam.get("/dumps").body == before
  })
}

test "a relabeling as repaired withdraws the copies too, and marks the board" with scenarios {
  with_server(() => {
    sam = hire("sam", "senior")
    (other, twin) = (save(sam, "healthy", "C1"), save(sam, "healthy", "C2"))
    mislabeled = save(sam, each("healthy", "damaged"), "C2", serial: "S1")
    made = expect_relabeled(sam, mislabeled, `{"condition":"repaired"}`, `WM-100 repaired "S1"`)
    expect_boards(sam.get("/maps/wm-100/2"), [other], boards: 1)
    expect sam.get("/dumps/{twin}").text_at("withdrawal.reason")
      == "the same bytes were uploaded as repaired"

    reinstate(sam, twin)
    _ = expect_relabeled(sam, made, `{"serial":"S2"}`, `WM-100 repaired "S2"`)
    expect_boards(sam.get("/maps/wm-100/2"), [other, twin], boards: 2)
    for serial in ["S1", "S2"] {
      expect_conflict(
        upload(sam, "model=wm-100&condition=healthy&serial={serial}", "C3"),
        "repaired",
      )
    }
  })
}

test "mending a repair file's serial marks both boards, but not a read with a third serial"
    with scenarios {
  with_server(() => {
    sam = hire("sam", "senior")
    healthy = save_three_boards(sam, has_serials: true, model: "WM-9")
    report = repair(sam, save(sam, "damaged", "??97C?z!", serial: "C7X", model: "WM-9"))
    made = report.text_at("id")
    mended = expect_relabeled(sam, made, `{"serial": "C7"}`, `WM-9 repaired "C7"`)
    expect file(sam, mended) == "AB97CDz.".bytes
    expect sam.get("/repairs/{mended}").status() == 404
    expect sam.get("/repairs/{made}").body == report.body

    for serial in ["C7", "C7X"] {
      refusal = upload(sam, "model=WM-9&condition=healthy&serial={serial}", "AB98CDz.")
      expect_conflict(refusal, "repaired")
    }

    mistyped = save(sam, "healthy", "AB98CDz.", serial: "CT", model: "WM-9")
    expect_conflict(relabel(sam, mistyped, `{"serial": "C7"}`), "repaired")
    expect_boards(sam.get("/maps/WM-9/8"), healthy + [mistyped], boards: 4)
  })
}

// Faults and races

// Each dump of a page, as its serial and the reason for any withdrawal.
fn withdrawals_in(page: Reply) -> List<(Text, Text?)> {
  List.filled_by(page.int_at("dumps.size"), at => {
    is_withdrawn = page.json_at("dumps.{at}.withdrawal") != "null"
    reason: Text? = if is_withdrawn { page.text_at("dumps.{at}.withdrawal.reason") } else { none }
    (page.text_at("dumps.{at}.serial"), reason)
  })
}

fn expect_whole_or_not_at_all(page: Reply) {
  if ids_in(page) is [newest, _] {
    expect withdrawals_in(page) == [("S2", none), ("S1", "relabeled as {newest}")]
    expect page.text_at("dumps.1.relabeled_as") == newest
  } else {
    expect withdrawals_in(page) == [("S1", none)] and page.json_at("dumps.0.relabeled_as") == "null"
  }
}

test "whatever fails, nobody sees half a relabeling, and a retry doesn't do it twice"
    with scenarios {
  with_server(() => {
    (ann, sam) = (hire("ann"), hire("sam", "senior").with_header("idempotency-key", "1"))
    id = save(ann, "healthy", "C1", serial: "S1")
    replies = simulate(() => tasks.map_index(2, task => {
      if task == 0 { relabel(sam, id, `{"serial":"S2"}`) } else { ann.get("/dumps") }
    }))

    (made, seen, after) = (replies[0], replies[1], ann.get("/dumps"))
    if seen.end is :status(200) { expect_whole_or_not_at_all(seen) }
    expect_whole_or_not_at_all(after)
    if made.end is :status(201) { expect ids_in(after) == [made.text_at("id"), id] }

    new_id = relabel(sam, id, `{"serial":"S2"}`).text_at("id")
    expect ids_in(ann.get("/dumps")) == [new_id, id] and file(ann, new_id) == "C1".bytes
  })
}

test "when two seniors relabel a dump at once, only one of them does" with scenarios {
  with_server(() => {
    (seniors, serials) = ([hire("sam", "senior"), log_in("owner")], ["S2", "S3"])
    id = save(seniors[0], "healthy", "C1", serial: "S1")
    replies = simulate(only: [], () => tasks.map_index(2, at => {
      relabel(seniors[at], id, json.object().put("serial", serials[at]).finish())
    }))

    first = if replies[0].status() == 201 { 0 } else { 1 }
    new_id = replies[first].text_at("id")
    expect_conflict(replies[1 - first], "relabeled", naming: new_id)
    expect seniors[0].get("/dumps/{id}").text_at("relabeled_as") == new_id
    expect withdrawals_in(seniors[0].get("/dumps"))
      == [(serials[first], none), ("S1", "relabeled as {new_id}")]
  })
}

test "a repair never misses a relabeling that was saved before it" with scenarios {
  with_server(() => {
    (ann, sam) = (hire("ann"), hire("sam", "senior"))
    (donor, damaged) = (save_three_boards(ann)[2], save(ann, "damaged", "??97C?z."))
    (id, labels) = each(
      (donor, `{"model":"DW-7"}`),
      (damaged, `{"model":"DW-7"}`),
      (damaged, `{"condition":"healthy"}`),
    )
    replies = simulate(only: [], () => tasks.map_index(2, task => {
      if task == 0 { repair(ann, damaged, donor) } else { relabel(sam, id, labels) }
    }))

    (made, relabeled) = (replies[0], replies[1])
    expect relabeled.status() == 201
    if made.status() == 201 {
      expect made.text_at("id") < relabeled.text_at("id")
    } else if id == damaged {
      expect_conflict(made, "relabeled", naming: relabeled.text_at("id"))
    } else if made.text_at("error") != "map_changed" {
      expect_conflict(made, "donor_not_healthy")
    }
  })
}
