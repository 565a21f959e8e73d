// These tests run the real server on a simulated network, disk and clock.
import json
import tasks
import server/access_test { Customer }
import server/request_search
import server/scenarios { Reply, TestClient, power_loss, start }
import ./dump { Condition }
import ./plain { Check, Mark, Read, Serial }
import ./spans { Span }
import ./scenes/helpers {
  change_password, correct, declare, expect_boards, expect_conflict, expect_drops_evidence,
  expect_repair, expect_still_evidence, file, from_hex, hire, id_of, ids_in, labels_in, log_in,
  readings_in, reinstate, relabel, repair, save, spans_at, upload, withdraw,
}
import ./scenes/shops { declare_each_method, save_three_boards, save_two_models }

pub fn with_server(scene: fn()) {
  scenarios.run(main, settings: ["OWNER_NAME=owner", "OWNER_PASSWORD=owner password"], scene)
}

// Has sam relabel a dump, checks what holds of every relabeling, and returns the new dump's id.
fn expect_relabeled(sam: TestClient, id: Str, labels: Str, expected: Str) -> Text {
  before = sam.get("/dumps/{id}")
  made = relabel(sam, id, labels)
  expect made.status() == 201 and labels_in(made) == expected
  expect made.text_at("saved_by") == "sam" and made.json_at("withdrawal") == "null"
  expect made.json_at("relabeled_as") == "null" and before.json_at("relabeled_as") == "null"
  new_id = made.text_at("id")
  expect sam.get("/dumps/{new_id}").body == made.body and ids_in(sam.get("/dumps"))[0] == new_id
  expect file(sam, new_id) == file(sam, id) and made.text_at("sha256") == before.text_at("sha256")

  after = sam.get("/dumps/{id}")
  expect after.text_at("relabeled_as") == new_id and sam.get("/dumps").body.contains(after.body)
  if before.text_at("condition") == "healthy" and before.json_at("withdrawal") == "null" {
    expect labels_in(after) == labels_in(before) and after.text_at("withdrawal.saved_by") == "sam"
    expect after.text_at("withdrawal.reason") == "relabeled as {new_id}"
  } else {
    expect after.body.replace(json.quote(new_id), "null") == before.body
  }

  new_id
}

test "a senior mends a model, a serial or a condition, and the maps follow" with scenarios {
  with_server(() => {
    (ann, sam, map) = (hire("ann"), hire("sam", "senior"), "/maps/WM-9/4")
    a = save(ann, "healthy", from_hex("01 10 30 40"), serial: "A1", model: "WM-9")
    b = save(ann, "healthy", from_hex("02 10 30 40"), serial: "A2", model: "WM-9")
    c = save(ann, "healthy", from_hex("03 10 30 40"), serial: "A3", model: "WM-90")
    expect_boards(ann.get(map), [a, b], boards: 2)
    c2 = expect_relabeled(sam, c, `{"model": " wm-9 "}`, `WM-9 healthy "A3"`)
    expect_boards(ann.get(map), [a, b, c2], boards: 3)
    expect spans_at(ann.get(map), "fixed") == "1..4"
    expect_boards(ann.get("/maps/WM-90/4"), [], boards: 0)

    d = save(ann, "healthy", from_hex("04 ff 30 40"), serial: "A4", model: "WM-9")
    expect spans_at(ann.get(map), "unit") == "0..2"
    d2 = expect_relabeled(sam, d, `{"condition": "damaged", "serial": null}`, `WM-9 damaged "A4"`)
    expect spans_at(ann.get(map), "unit") == "0..1"
    report = repair(sam, d2)
    expect_repair(ann, report, "04 10 30 40", unjudged: "", changed: "1..2")
    expect report.text_at("donor") == c2

    b2 = expect_relabeled(sam, b, `{"serial": "a1"}`, `WM-9 healthy "A1"`)
    expect_boards(ann.get(map), [a, c2, b2], boards: 2)
    b3 = expect_relabeled(sam, b2, `{"serial": ""}`, "WM-9 healthy null")
    expect_boards(ann.get(map), [a, c2, b3], boards: 3)

    e = save(ann, "damaged", from_hex("05 10 31 41"), serial: "A5", model: "WM-9")
    e2 = expect_relabeled(sam, e, `{"condition": "healthy"}`, `WM-9 healthy "A5"`)
    expect_boards(ann.get(map), [a, c2, b3, e2], boards: 4)
    expect spans_at(ann.get(map), "unit") == "0..1 2..4"

    expect sam.put("/dumps/{e2}/withdrawal", `{"reason": "another model"}`).status() == 204
    e3 = expect_relabeled(sam, e2, `{"model": "WM-8", "serial": "z5"}`, `WM-8 healthy "Z5"`)
    expect_boards(ann.get("/maps/WM-8/4"), [e3], boards: 1)
    expect ann.get("/dumps/{e2}").text_at("withdrawal.reason") == "another model"

    expect declare(sam, "sum8", 1, 3, at: 3, map: "WM-9/4").status() == 201
    f = save(ann, "healthy", from_hex("06 10 30 00"), serial: "A6", model: "WM-8")
    retrying = sam.with_header("idempotency-key", "1")
    f2 = expect_relabeled(retrying, f, `{"model": "WM-9"}`, `WM-9 healthy "A6"`)
    again = relabel(retrying, f, `{"model": "WM-9"}`)
    expect again.status() == 201 and again.text_at("id") == f2
    expect_boards(ann.get(map), [a, c2, b3], boards: 3)
    expect ann.get(map).json_at("failing") == json.encode([f2])

    c3 = expect_relabeled(sam, c2, `{"serial": "A33"}`, `WM-9 healthy "A33"`)
    power_loss()
    start([])
    expect_boards(ann.get(map), [a, b3, c3], boards: 3)
    expect ann.get("/dumps/{c2}").text_at("withdrawal.reason") == "relabeled as {c3}"
    expect ann.get("/repairs/{report.text_at("id")}").body == report.body
  })
}

table BadLabels     | sent: Str                              | field: Str {
  empty_model       | `{"model": ""}`                        | "model"
  dotted_model      | `{"model": "WM-9/.."}`                 | "model"
  accented_model    | `{"model": "é"}`                       | "model"
  number_as_model   | `{"model": 8}`                         | "model"
  blank_serial      | `{"serial": " "}`                      | "serial"
  second_label      | `{"model": "WM-8", "serial": "a\tb"}`  | "serial"
  unknown_condition | `{"condition": "good"}`                | "condition"
  empty_condition   | `{"condition": ""}`                    | "condition"
  misspelled        | `{"model": "WM-8", "seriel": "A7"}`    | "seriel"
  misspelled_null   | `{"model": "WM-8", "seriel": null}`    | "seriel"
  capital           | `{"Model": "WM-8"}`                    | "Model"
  spaced            | `{"model": "WM-8", "serial no": "A7"}` | "serial no"
  not_a_label       | `{"model": "WM-8", "saved_by": "ann"}` | "saved_by"
  sent_twice        | `{"model": "WM-8", "model": "WM-7"}`   | "model"
}

test "a relabeling that's refused saves and withdraws nothing" with scenarios {
  with_server(() => {
    (ann, sam) = (hire("ann"), hire("sam", "senior"))
    a = save(ann, "healthy", from_hex("01 10 30 40"), serial: "A1", model: "WM-9")
    before = ann.get("/dumps").body
    for same in [`{}`, `{"model": "wm-9", "serial": " a1", "condition": "healthy"}`] {
      expect_conflict(relabel(sam, a, same), "same_labels")
    }

    for bad in BadLabels.all {
      for id in [a, "nothing"] {
        refusal = relabel(sam, id, bad.sent)
        expect refusal.status() == 400 and refusal.text_at("field") == bad.field
      }
    }

    for field in ["model", "serial"] {
      too_long = json.object().put(field, "x".repeat(101)).finish()
      expect relabel(sam, a, too_long).text_at("field") == field
    }

    expect relabel(ann, a, `{"model": "WM-8"}`).status() == 403
    expect relabel(sam, "nothing", `{"model": "WM-8"}`).status() == 404
    expect ann.get("/dumps").body == before
  })
}

test "a relabeling doesn't turn a repair file or a repaired board into evidence" with scenarios {
  with_server(() => {
    sam = hire("sam", "senior")
    healthy = save_three_boards(sam)
    damaged = save(sam, "damaged", "??11CDx.", serial: "S1")
    made = repair(sam, damaged).text_at("id")
    expect file(sam, made) == file(sam, healthy[0])
    second = repair(sam, damaged).text_at("id")
    detour =
      expect_relabeled(sam, second, `{"condition":"damaged","serial":""}`, "WM-100 damaged null")
    expect sam.get("/repairs/{detour}").status() == 404

    before = sam.get("/dumps").body
    for (id, labels) in [
      (made, `{"condition":"healthy"}`),
      (made, `{"condition":"healthy","model":"DW-7","serial":""}`),
      (detour, `{"condition":"healthy"}`),
      (damaged, `{"condition":"healthy"}`),
      (healthy[1], `{"serial":"s1"}`),
      (healthy[0], `{"serial":"s2"}`),
    ] {
      expect_conflict(relabel(sam, id, labels), "repaired")
    }

    expect_conflict(relabel(sam, healthy[0], `{"serial":""}`), "same_labels")
    expect sam.get("/dumps").body == before
  })
}

test "a relabeling as repaired withdraws the copies too, and marks the board" with scenarios {
  with_server(() => {
    sam = hire("sam", "senior")
    (other, twin) = (save(sam, "healthy", "C1"), save(sam, "healthy", "C2"))
    mislabeled = save(sam, each("healthy", "damaged"), "C2", serial: "S1")
    made = expect_relabeled(sam, mislabeled, `{"condition":"repaired"}`, `WM-100 repaired "S1"`)
    expect_boards(sam.get("/maps/wm-100/2"), [other], boards: 1)
    expect sam.get("/dumps/{twin}").text_at("withdrawal.reason")
      == "the same bytes were uploaded as repaired"

    reinstate(sam, twin)
    _ = expect_relabeled(sam, made, `{"serial":"S2"}`, `WM-100 repaired "S2"`)
    expect_boards(sam.get("/maps/wm-100/2"), [other, twin], boards: 2)
    for serial in ["S1", "S2"] {
      expect_conflict(
        upload(sam, "model=wm-100&condition=healthy&serial={serial}", "C3"),
        "repaired",
      )
    }
  })
}

// Each dump of a page, as its serial and the reason for any withdrawal.
fn withdrawals_in(page: Reply) -> List<(Text, Text?)> {
  List.filled_by(page.int_at("dumps.size"), at => {
    is_withdrawn = page.json_at("dumps.{at}.withdrawal") != "null"
    reason: Text? = if is_withdrawn { page.text_at("dumps.{at}.withdrawal.reason") } else { none }
    (page.text_at("dumps.{at}.serial"), reason)
  })
}

fn expect_whole_or_not_at_all(page: Reply) {
  if ids_in(page) is [newest, _] {
    expect withdrawals_in(page) == [("S2", none), ("S1", "relabeled as {newest}")]
    expect page.text_at("dumps.1.relabeled_as") == newest
  } else {
    expect withdrawals_in(page) == [("S1", none)] and page.json_at("dumps.0.relabeled_as") == "null"
  }
}

test "whatever fails, nobody sees half a relabeling, and a retry doesn't do it twice"
    with scenarios {
  with_server(() => {
    (ann, sam) = (hire("ann"), hire("sam", "senior").with_header("idempotency-key", "1"))
    id = save(ann, "healthy", "C1", serial: "S1")
    replies = simulate(() => tasks.map_index(2, task => {
      if task == 0 { relabel(sam, id, `{"serial":"S2"}`) } else { ann.get("/dumps") }
    }))

    (made, seen, after) = (replies[0], replies[1], ann.get("/dumps"))
    if seen.end is :status(200) { expect_whole_or_not_at_all(seen) }
    expect_whole_or_not_at_all(after)
    if made.end is :status(201) { expect ids_in(after) == [made.text_at("id"), id] }

    new_id = relabel(sam, id, `{"serial":"S2"}`).text_at("id")
    expect ids_in(ann.get("/dumps")) == [new_id, id] and file(ann, new_id) == "C1".bytes
  })
}

test "when two seniors relabel a dump at once, only one of them does" with scenarios {
  with_server(() => {
    (seniors, serials) = ([hire("sam", "senior"), log_in("owner")], ["S2", "S3"])
    id = save(seniors[0], "healthy", "C1", serial: "S1")
    replies = simulate(only: [], () => tasks.map_index(2, at => {
      relabel(seniors[at], id, json.object().put("serial", serials[at]).finish())
    }))

    first = if replies[0].status() == 201 { 0 } else { 1 }
    new_id = replies[first].text_at("id")
    expect_conflict(replies[1 - first], "relabeled", naming: new_id)
    expect seniors[0].get("/dumps/{id}").text_at("relabeled_as") == new_id
    expect withdrawals_in(seniors[0].get("/dumps"))
      == [(serials[first], none), ("S1", "relabeled as {new_id}")]
  })
}

test "a repair never misses a relabeling that was saved before it" with scenarios {
  with_server(() => {
    (ann, sam) = (hire("ann"), hire("sam", "senior"))
    (donor, damaged) = (save_three_boards(ann)[2], save(ann, "damaged", "??97C?z."))
    (id, labels) = each(
      (donor, `{"model":"DW-7"}`),
      (damaged, `{"model":"DW-7"}`),
      (damaged, `{"condition":"healthy"}`),
    )
    replies = simulate(only: [], () => tasks.map_index(2, task => {
      if task == 0 { repair(ann, damaged, donor) } else { relabel(sam, id, labels) }
    }))

    (made, relabeled) = (replies[0], replies[1])
    expect relabeled.status() == 201
    if made.status() == 201 {
      expect made.text_at("id") < relabeled.text_at("id")
    } else if id == damaged {
      expect_conflict(made, "relabeled", naming: relabeled.text_at("id"))
    } else if made.text_at("error") != "map_changed" {
      expect_conflict(made, "donor_not_healthy")
    }
  })
}

test "a relabeled dump is repaired only under its new id, and its saved repair stays"
    with scenarios {
  with_server(() => {
    (ann, sam) = (hire("ann"), hire("sam", "senior"))
    _ = save_two_models(ann)
    d = save(ann, "damaged", "??97C?z!", model: "WM-90")
    retrying = ann.with_header("idempotency-key", "1")
    first = repair(retrying, d)
    expect first.status() == 201 and ann.get(first.text_at("file")).body == "XY97ZZz."

    d2 = expect_relabeled(sam, d, `{"model": "WM-9"}`, "WM-9 damaged null")
    expect_conflict(repair(ann, d), "relabeled", naming: d2)
    expect_conflict(repair(ann, d, donor: "nothing"), "relabeled", naming: d2)
    again = repair(retrying, d)
    expect again.status() == 201 and again.body == first.body
    expect ids_in(ann.get("/dumps?condition=repaired")) == [first.text_at("id")]
    made = repair(ann, d2)
    expect made.status() == 201 and ann.get(made.text_at("file")).body == "AB97CDz."

    power_loss()
    start([])
    expect_conflict(repair(ann, d), "relabeled", naming: d2)
    expect ann.get("/repairs/{first.text_at("id")}").body == first.body
    expect ann.get(first.text_at("file")).body == "XY97ZZz."
  })
}

test "a dump is relabeled once, and then only its new dump can be" with scenarios {
  with_server(() => {
    sam = hire("sam", "senior")
    h = save(sam, "healthy", "QQ00QQq!", model: "T1")
    h2 = expect_relabeled(sam, h, `{"model": "T2"}`, "T2 healthy null")
    for labels in [`{"model": "T3"}`, `{"model": "T1"}`] {
      expect_conflict(relabel(sam, h, labels), "relabeled", naming: h2)
    }

    expect ids_in(sam.get("/dumps")) == [h2, h]
    expect relabel(sam, h, `{"model": ""}`).status() == 400
    h3 = expect_relabeled(sam, h2, `{"model": "T3"}`, "T3 healthy null")
    expect_boards(sam.get("/maps/T2/8"), [], boards: 0)
    expect_boards(sam.get("/maps/T3/8"), [h3], boards: 1)

    withdraw(sam, h)
    power_loss()
    start([])
    expect [h, h2, h3].map(id => sam.get("/dumps/{id}").json_at("relabeled_as"))
      == [json.quote(h2), json.quote(h3), "null"]
    expect_conflict(repair(sam, h), "relabeled", naming: h2)

    reinstate(sam, h)
    expect_conflict(relabel(sam, h, `{"model": "T3"}`), "relabeled", naming: h2)
  })
}

type Appliance = washer | dryer

data PlainDump {
  id: Text,
  appliance: Appliance,
  read: Read,
  condition: Condition,
  is_withdrawn: Bool = false,
  relabeled_as: Text? = none,
}

data PlainMark { id: Text, appliance: Appliance, mark: Mark }
data PlainCheck { id: Text, appliance: Appliance, rule: Check }

// What the server should hold. Each method that takes a client makes a call and checks its reply.
data PlainShop {
  dumps: List<PlainDump> = [],
  marks: List<PlainMark> = [],
  checks: List<PlainCheck> = [],
}

fn PlainShop.rules(self, appliance: Appliance) -> List<Check> {
  @checks.filter(it => it.appliance == appliance).map(it => it.rule)
}

fn PlainShop.evidence(self, appliance: Appliance) -> List<PlainDump> {
  @dumps.filter(
    it => it.appliance == appliance
      and it.condition is :healthy
      and not it.is_withdrawn
      and it.read.passes_all(@rules(appliance))
  )
}

fn PlainShop.upload(
  edit self,
  client: TestClient,
  appliance: Appliance,
  read: Read,
  condition: Condition,
) {
  serial = if read.serial is some(given) { "&serial={given.name}" } else { "" }
  labels = "model={appliance.name}&condition={condition.name}{serial}"
  @expect_saved(upload(client, labels, plain.bytes_for(read.bits)), appliance, read, condition)
}

// Checks the reply to an upload or a relabeling that asked for this dump.
fn PlainShop.expect_saved(
  edit self,
  reply: Reply,
  appliance: Appliance,
  read: Read,
  condition: Condition,
) {
  is_repaired = @dumps.any(it => {
    is_same_board =
      it.appliance == appliance and read.serial is not none and it.read.serial == read.serial
    it.condition is :repaired and (is_same_board or it.read.bits == read.bits)
  })

  if condition is :healthy and is_repaired { return expect_conflict(reply, "repaired") }
  was_known = @dumps.any(it => it.condition is :repaired and it.read.bits == read.bits)
  if condition is :repaired and not was_known {
    for edit saved in @dumps {
      if saved.condition is :healthy and saved.read.bits == read.bits { saved.is_withdrawn = true }
    }
  }

  @dumps.push(PlainDump { id: reply.text_at("id"), appliance, read, condition })
}

fn PlainShop.upload_again(edit self, client: TestClient, pick: u8, condition: Condition) {
  if @dumps.is_empty() { return }
  again = @dumps[Int(pick) % @dumps.size]
  @upload(client, again.appliance, again.read, condition)
}

type SentSerial = left_out | null | empty | given(Serial)

data SentLabels { appliance: Appliance?, serial: SentSerial, condition: Condition? }

fn SentLabels.body(self) -> Text {
  var body = json.object()
  if @appliance is some(appliance) { body = body.put("model", appliance.name) }
  if @condition is some(condition) { body = body.put("condition", condition.name) }
  match @serial {
    :left_out => body.finish()
    :null => body.raw("serial", "null").finish()
    :empty => body.put("serial", "").finish()
    :given(serial) => body.put("serial", serial.name).finish()
  }
}

fn PlainShop.relabel(edit self, client: TestClient, pick: u8, sent: SentLabels) {
  if @dumps.is_empty() { return }
  at = Int(pick) % @dumps.size
  earlier = @dumps[at]
  reply = relabel(client, earlier.id, sent.body())
  if earlier.relabeled_as is some(new_id) {
    return expect_conflict(reply, "relabeled", naming: new_id)
  }

  var wanted = copy earlier
  if sent.appliance is some(appliance) { wanted.appliance = appliance }
  if sent.condition is some(condition) { wanted.condition = condition }
  if sent.serial is :given(serial) { wanted.read.serial = serial }
  if sent.serial is :empty { wanted.read.serial = none }
  if wanted == earlier { return expect_conflict(reply, "same_labels") }

  @expect_saved(reply, wanted.appliance, wanted.read, wanted.condition)
  if reply.status() != 201 { return }
  if earlier.condition is :healthy { @dumps[at].is_withdrawn = true }
  @dumps[at].relabeled_as = reply.text_at("id")
}

fn PlainShop.correct(edit self, client: TestClient, appliance: Appliance, mark: Mark) {
  reply = correct(client, mark.span().start, mark.span().end, mark.kind.name, "{appliance.name}/4")
  expect reply.status() == if @evidence(appliance).is_empty() { 404 } else { 201 }
  if reply.status() == 201 {
    @marks.push(PlainMark { id: reply.text_at("id"), appliance, mark })
  }
}

fn declare_check(client: TestClient, appliance: Appliance, rule: Check, allowed: Bool?) -> Reply {
  map = "{appliance.name}/4"
  declare(client, rule.method.name, rule.start, rule.end, rule.at, rule.order.name, map, allowed)
}

fn PlainShop.declare(edit self, client: TestClient, appliance: Appliance, rule: Check) {
  var reply = declare_check(client, appliance, rule, allowed: none)
  healthy = @evidence(appliance)
  failing = healthy.filter(it => not it.read.passes_all([rule]))
  if healthy.is_empty() {
    expect reply.status() == 404
  } else if healthy.size - failing.size > healthy.size / 2 {
    if failing.last() is some(newest) {
      expect_drops_evidence(reply, failing.size, newest.id)
      reply = declare_check(client, appliance, rule, allowed: true)
    }

    @checks.push(PlainCheck { id: reply.text_at("id"), appliance, rule })
  } else {
    expect_conflict(reply, "checksum_disagrees")
  }
}

fn is_listed(reply: Reply, field: Str, at: Int) -> Bool {
  json.decode<List<Span>>(reply.json_at(field)).any(span => span.start <= at < span.end)
}

fn PlainShop.repair(edit self, client: TestClient, appliance: Appliance, customer: Read) {
  @upload(client, appliance, customer, :damaged)
  @repair_saved(client, @dumps[@dumps.size - 1])
}

fn PlainShop.repair_saved(edit self, client: TestClient, saved: PlainDump) {
  PlainDump { id: damaged, appliance, read: customer, .. } = saved
  var reply = repair(client, damaged)
  if saved.relabeled_as is some(new_id) {
    return expect_conflict(reply, "relabeled", naming: new_id)
  }

  if saved.condition is not :damaged { return expect_conflict(reply, "not_damaged") }

  healthy = @evidence(appliance).map(it => it.read)
  donor = healthy.last() else return expect_conflict(reply, "no_donor")
  if @evidence(appliance).last_where(it => it.read.bits == customer.bits) is some(twin) {
    return expect_still_evidence(reply, twin.id)
  }

  marks = @marks.filter(it => it.appliance == appliance).map(it => it.mark)
  own = plain.bytes_for(customer.bits)
  kinds = List.filled_by(
    plain.length,
    at => plain.kind_in_repair(healthy, marks, @rules(appliance), own, at),
  )
  var read = customer
  for at, kind in kinds {
    if kind is :fixed { read.bits[at] = donor.bits[at] }
  }

  (bytes, checks) = (plain.bytes_for(read.bits), @checks.filter(it => it.appliance == appliance))
  var allow_bad_checksum: Bool? = none
  if checks.first_where(it => not it.rule.passes(bytes)) is some(oldest) {
    expect_conflict(reply, "bad_checksum", naming: oldest.id)
    expect_conflict(
      repair(client, damaged, allow_same_board: true),
      "bad_checksum",
      naming: oldest.id,
    )
    allow_bad_checksum = true
    reply = repair(client, damaged, allow_bad_checksum: allow_bad_checksum)
  }

  if customer.serial is not none
      and @evidence(appliance).last_where(it => it.read.serial == customer.serial) is some(newest) {
    expect_conflict(reply, "same_board", naming: newest.id)
    reply = repair(client, damaged, allow_bad_checksum: allow_bad_checksum, allow_same_board: true)
  }

  expect reply.int_at("boards") == plain.boards_among(healthy)
  expect readings_in(reply) == checks.map(
    it => (it.id, it.rule.stored(bytes), it.rule.computed(bytes), it.rule.passes(bytes))
  )
  for at, kind in kinds {
    expect is_listed(reply, "unit", at) == (kind is :unit)
    expect is_listed(reply, "unjudged", at) == (kind is :unknown)
    expect is_listed(reply, "changed", at) == (read.bits[at] != customer.bits[at])
  }

  id = reply.text_at("id")
  expect client.get(reply.text_at("file")).bytes() == bytes
  expect client.get("/repairs/{id}").body == reply.body
  @dumps.push(PlainDump { id, appliance, read, condition: :repaired })
}

fn PlainShop.repair_copy(edit self, client: TestClient, pick: u8, serial: Serial?) {
  if @dumps.is_empty() { return }
  copied = @dumps[Int(pick) % @dumps.size]
  @repair(client, copied.appliance, Read { ..copied.read, serial })
}

// A number picks one of the dumps, corrections or checksums so far.
type Action =
  | upload(Appliance, Read, Condition)
  | upload_as_healthy(u8)
  | upload_as_repaired(u8)
  | relabel(u8, SentLabels)
  | withdraw_or_reinstate(u8)
  | correct(Appliance, Mark)
  | remove_correction(u8)
  | declare(Appliance, Check)
  | remove_checksum(u8)
  | repair(Appliance, Read)
  | repair_copy(u8, Serial?)
  | repair_saved(u8)
  | lose_power

fn PlainShop.act(edit self, client: TestClient, action: Action) {
  match action {
    :upload(appliance, read, condition) => @upload(client, appliance, read, condition)
    :upload_as_healthy(pick) => @upload_again(client, pick, :healthy)
    :upload_as_repaired(pick) => @upload_again(client, pick, :repaired)
    :relabel(pick, sent) => @relabel(client, pick, sent)
    :withdraw_or_reinstate(pick) => if not @dumps.is_empty() {
      edit picked = @dumps[Int(pick) % @dumps.size]
      path = "/dumps/{picked.id}/withdrawal"
      reply = if picked.is_withdrawn { client.delete(path) } else { client.put(path, `{}`) }
      expect reply.status() == if picked.condition is :healthy { 204 } else { 409 }
      if picked.condition is :healthy { picked.is_withdrawn = not picked.is_withdrawn }
    }
    :correct(appliance, mark) => @correct(client, appliance, mark)
    :remove_correction(pick) => if not @marks.is_empty() {
      gone = @marks.remove(Int(pick) % @marks.size)
      expect client.delete("/maps/{gone.appliance.name}/4/corrections/{gone.id}").status() == 204
    }
    :declare(appliance, rule) => @declare(client, appliance, rule)
    :remove_checksum(pick) => if not @checks.is_empty() {
      gone = @checks.remove(Int(pick) % @checks.size)
      expect client.delete("/maps/{gone.appliance.name}/4/checksums/{gone.id}").status() == 204
    }
    :repair(appliance, customer) => @repair(client, appliance, customer)
    :repair_copy(pick, serial) => @repair_copy(client, pick, serial)
    :repair_saved(pick) => if not @dumps.is_empty() {
      @repair_saved(client, @dumps[Int(pick) % @dumps.size])
    }
    :lose_power => {
      power_loss()
      start([])
    }
  }
}

type Stock = List<Read> where it.size <= 5
type Checks = List<Check> where it.size <= 3
type Actions = List<Action> where it.size <= 16

test "the server saves and sends what a plain model does" (
  stock: Stock,
  checks: Checks,
  actions: Actions,
  last: Read,
) with scenarios {
  with_server(() => {
    owner = log_in("owner")
    var shop = PlainShop {}
    for read in stock { shop.upload(owner, :washer, read, :healthy) }
    for rule in checks { shop.declare(owner, :washer, rule) }
    for action in actions { shop.act(owner, action) }
    for appliance in Appliance.all { shop.repair(owner, appliance, last) }
    for saved in shop.dumps.filter(it => it.relabeled_as is not none) {
      shop.repair_saved(owner, saved)
    }

    expect ids_in(owner.get("/dumps")) == shop.dumps.map(it => it.id).reversed()
    for saved in shop.dumps {
      expect file(owner, saved.id) == plain.bytes_for(saved.read.bits)
      shown = owner.get("/dumps/{saved.id}")
      serial = json.encode(saved.read.serial.map(it => it.name.upper_ascii()))
      expect labels_in(shown)
        == "{saved.appliance.name.upper_ascii()} {saved.condition.name} {serial}"
      expect (shown.json_at("withdrawal") != "null") == saved.is_withdrawn
      expect shown.json_at("relabeled_as") == json.encode(saved.relabeled_as)
    }
  })
}

fn set_up_shop(name: Str) -> Customer {
  (owner, senior, technician) =
    (hire("{name}-owner", "owner"), hire("{name}-senior", "senior"), hire(name))
  (leaver, leaver_id) = (hire("{name}-leaver"), id_of("{name}-leaver"))
  _ = owner.put("/technicians/{leaver_id}/role", `{"role":"senior"}`)
  _ = owner.delete("/technicians/{leaver_id}")
  _ = change_password(hire("{name}-new"), "{name}-new password", "another password")
  donor = save(technician, "healthy", "abc", model: name)
  damaged = save(technician, "damaged", "abd", serial: name, model: name)
  _ = repair(technician, damaged, donor)
  _ = repair(technician, damaged, allow_bad_checksum: false)
  _ = repair(technician, damaged, allow_same_board: true)
  _ = correct(senior, 0, 2, "unit", "{name}/3")
  checksum = declare_each_method(senior, name)[0].text_at("id")
  _ = senior.delete("/maps/{name}/22/checksums/{checksum}")
  unsound = save(technician, "damaged", "?".repeat(22), model: name)
  _ = repair(technician, unsound, allow_bad_checksum: true)
  mislabeled = save(technician, "healthy", "xyz", model: name)
  _ = senior.put("/dumps/{mislabeled}/withdrawal", `{}`)
  _ = relabel(senior, mislabeled, `{"model":"other","serial":"s1","condition":"healthy"}`)
  Customer {
    people: [owner, senior, technician],
    refused: [
      (technician, "/technicians/*"),
      (technician, "POST DELETE /maps/*"),
      (technician, "/dumps/:id/relabel"),
      (technician, "/dumps/:id/withdrawal"),
      (leaver, "/* except /login /healthz"),
    ],
  }
}

// The shop's people share everything, so this tests strangers and roles.
test "no route is open to a stranger, nor a senior's route to a technician" with scenarios {
  set_time_limit(5m)
  access_test.run(with_server, set_up_shop, [:shared("/*")])
}

// This sends thousands of generated requests, and fails if one breaks a rule in state.stet, causes
// a panic or gets a 500.
test "no sequence of requests breaks a rule" (seed: request_search.Seed) with scenarios {
  set_time_limit(120s)
  request_search.run(with_server, seed, set_up_shop)
}
