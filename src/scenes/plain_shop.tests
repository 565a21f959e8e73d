// Generated requests, each made of both the server and a plain model of it.
import json
import server/scenarios { Reply, TestClient, power_loss, start }
import ../dump { Condition }
import ../main { with_server }
import ../plain { Check, Mark, Read, Serial }
import ../spans { Span }
import ./helpers {
  correct, declare, expect_conflict, expect_drops_evidence, expect_still_evidence, file, ids_in,
  labels_in, log_in, readings_in, relabel, repair, upload,
}

type Appliance = washer | dryer

data PlainDump {
  id: Text,
  appliance: Appliance,
  read: Read,
  condition: Condition,
  is_withdrawn: Bool = false,
  relabeled_as: Text? = none,
}

data PlainMark { id: Text, appliance: Appliance, mark: Mark }
data PlainCheck { id: Text, appliance: Appliance, rule: Check }

// What the server should hold. Each method that takes a client makes a call and checks its reply.
data PlainShop {
  dumps: List<PlainDump> = [],
  marks: List<PlainMark> = [],
  checks: List<PlainCheck> = [],
}

fn PlainShop.rules(self, appliance: Appliance) -> List<Check> {
  @checks.filter(it => it.appliance == appliance).map(it => it.rule)
}

fn PlainShop.evidence(self, appliance: Appliance) -> List<PlainDump> {
  @dumps.filter(
    it => it.appliance == appliance
      and it.condition is :healthy
      and not it.is_withdrawn
      and it.read.passes_all(@rules(appliance))
  )
}

fn PlainShop.upload(
  edit self,
  client: TestClient,
  appliance: Appliance,
  read: Read,
  condition: Condition,
) {
  serial = if read.serial is some(given) { "&serial={given.name}" } else { "" }
  labels = "model={appliance.name}&condition={condition.name}{serial}"
  @expect_saved(upload(client, labels, plain.bytes_for(read.bits)), appliance, read, condition)
}

// Checks the reply to an upload or a relabeling that asked for this dump.
fn PlainShop.expect_saved(
  edit self,
  reply: Reply,
  appliance: Appliance,
  read: Read,
  condition: Condition,
) {
  is_repaired = @dumps.any(it => {
    is_same_board =
      it.appliance == appliance and read.serial is not none and it.read.serial == read.serial
    it.condition is :repaired and (is_same_board or it.read.bits == read.bits)
  })

  if condition is :healthy and is_repaired { return expect_conflict(reply, "repaired") }
  was_known = @dumps.any(it => it.condition is :repaired and it.read.bits == read.bits)
  if condition is :repaired and not was_known {
    for edit saved in @dumps {
      if saved.condition is :healthy and saved.read.bits == read.bits { saved.is_withdrawn = true }
    }
  }

  @dumps.push(PlainDump { id: reply.text_at("id"), appliance, read, condition })
}

fn PlainShop.upload_again(edit self, client: TestClient, pick: u8, condition: Condition) {
  if @dumps.is_empty() { return }
  again = @dumps[Int(pick) % @dumps.size]
  @upload(client, again.appliance, again.read, condition)
}

type SentSerial = left_out | null | empty | given(Serial)

data SentLabels { appliance: Appliance?, serial: SentSerial, condition: Condition? }

fn SentLabels.body(self) -> Text {
  var body = json.object()
  if @appliance is some(appliance) { body = body.put("model", appliance.name) }
  if @condition is some(condition) { body = body.put("condition", condition.name) }
  match @serial {
    :left_out => body.finish()
    :null => body.raw("serial", "null").finish()
    :empty => body.put("serial", "").finish()
    :given(serial) => body.put("serial", serial.name).finish()
  }
}

fn PlainShop.relabel(edit self, client: TestClient, pick: u8, sent: SentLabels) {
  if @dumps.is_empty() { return }
  at = Int(pick) % @dumps.size
  earlier = @dumps[at]
  reply = relabel(client, earlier.id, sent.body())
  if earlier.relabeled_as is some(new_id) {
    return expect_conflict(reply, "relabeled", naming: new_id)
  }

  var wanted = copy earlier
  if sent.appliance is some(appliance) { wanted.appliance = appliance }
  if sent.condition is some(condition) { wanted.condition = condition }
  if sent.serial is :given(serial) { wanted.read.serial = serial }
  if sent.serial is :empty { wanted.read.serial = none }
  if wanted == earlier { return expect_conflict(reply, "same_labels") }

  @expect_saved(reply, wanted.appliance, wanted.read, wanted.condition)
  if reply.status() != 201 { return }
  if earlier.condition is :healthy { @dumps[at].is_withdrawn = true }
  @dumps[at].relabeled_as = reply.text_at("id")
}

fn PlainShop.correct(edit self, client: TestClient, appliance: Appliance, mark: Mark) {
  reply = correct(client, mark.span().start, mark.span().end, mark.kind.name, "{appliance.name}/4")
  expect reply.status() == if @evidence(appliance).is_empty() { 404 } else { 201 }
  if reply.status() == 201 {
    @marks.push(PlainMark { id: reply.text_at("id"), appliance, mark })
  }
}

fn declare_check(client: TestClient, appliance: Appliance, rule: Check, allowed: Bool?) -> Reply {
  map = "{appliance.name}/4"
  declare(client, rule.method.name, rule.start, rule.end, rule.at, rule.order.name, map, allowed)
}

fn PlainShop.declare(edit self, client: TestClient, appliance: Appliance, rule: Check) {
  var reply = declare_check(client, appliance, rule, allowed: none)
  healthy = @evidence(appliance)
  failing = healthy.filter(it => not it.read.passes_all([rule]))
  if healthy.is_empty() {
    expect reply.status() == 404
  } else if healthy.size - failing.size > healthy.size / 2 {
    if failing.last() is some(newest) {
      expect_drops_evidence(reply, failing.size, newest.id)
      reply = declare_check(client, appliance, rule, allowed: true)
    }

    @checks.push(PlainCheck { id: reply.text_at("id"), appliance, rule })
  } else {
    expect_conflict(reply, "checksum_disagrees")
  }
}

fn is_listed(reply: Reply, field: Str, at: Int) -> Bool {
  json.decode<List<Span>>(reply.json_at(field)).any(span => span.start <= at < span.end)
}

fn PlainShop.repair(edit self, client: TestClient, appliance: Appliance, customer: Read) {
  @upload(client, appliance, customer, :damaged)
  @repair_saved(client, @dumps[@dumps.size - 1])
}

fn PlainShop.repair_saved(edit self, client: TestClient, saved: PlainDump) {
  PlainDump { id: damaged, appliance, read: customer, .. } = saved
  var reply = repair(client, damaged)
  if saved.relabeled_as is some(new_id) {
    return expect_conflict(reply, "relabeled", naming: new_id)
  }

  if saved.condition is not :damaged { return expect_conflict(reply, "not_damaged") }

  healthy = @evidence(appliance).map(it => it.read)
  donor = healthy.last() else return expect_conflict(reply, "no_donor")
  if @evidence(appliance).last_where(it => it.read.bits == customer.bits) is some(twin) {
    return expect_still_evidence(reply, twin.id)
  }

  marks = @marks.filter(it => it.appliance == appliance).map(it => it.mark)
  own = plain.bytes_for(customer.bits)
  kinds = List.filled_by(
    plain.length,
    at => plain.kind_in_repair(healthy, marks, @rules(appliance), own, at),
  )
  var read = customer
  for at, kind in kinds {
    if kind is :fixed { read.bits[at] = donor.bits[at] }
  }

  (bytes, checks) = (plain.bytes_for(read.bits), @checks.filter(it => it.appliance == appliance))
  var allow_bad_checksum: Bool? = none
  if checks.first_where(it => not it.rule.passes(bytes)) is some(oldest) {
    expect_conflict(reply, "bad_checksum", naming: oldest.id)
    expect_conflict(
      repair(client, damaged, allow_same_board: true),
      "bad_checksum",
      naming: oldest.id,
    )
    allow_bad_checksum = true
    reply = repair(client, damaged, allow_bad_checksum: allow_bad_checksum)
  }

  if customer.serial is not none
      and @evidence(appliance).last_where(it => it.read.serial == customer.serial) is some(newest) {
    expect_conflict(reply, "same_board", naming: newest.id)
    reply = repair(client, damaged, allow_bad_checksum: allow_bad_checksum, allow_same_board: true)
  }

  expect reply.int_at("boards") == plain.boards_among(healthy)
  expect readings_in(reply) == checks.map(
    it => (it.id, it.rule.stored(bytes), it.rule.computed(bytes), it.rule.passes(bytes))
  )
  for at, kind in kinds {
    expect is_listed(reply, "unit", at) == (kind is :unit)
    expect is_listed(reply, "unjudged", at) == (kind is :unknown)
    expect is_listed(reply, "changed", at) == (read.bits[at] != customer.bits[at])
  }

  id = reply.text_at("id")
  expect client.get(reply.text_at("file")).bytes() == bytes
  expect client.get("/repairs/{id}").body == reply.body
  @dumps.push(PlainDump { id, appliance, read, condition: :repaired })
}

fn PlainShop.repair_copy(edit self, client: TestClient, pick: u8, serial: Serial?) {
  if @dumps.is_empty() { return }
  copied = @dumps[Int(pick) % @dumps.size]
  @repair(client, copied.appliance, Read { ..copied.read, serial })
}

// A number picks one of the dumps, corrections or checksums so far.
type Action =
  | upload(Appliance, Read, Condition)
  | upload_as_healthy(u8)
  | upload_as_repaired(u8)
  | relabel(u8, SentLabels)
  | withdraw_or_reinstate(u8)
  | correct(Appliance, Mark)
  | remove_correction(u8)
  | declare(Appliance, Check)
  | remove_checksum(u8)
  | repair(Appliance, Read)
  | repair_copy(u8, Serial?)
  | repair_saved(u8)
  | lose_power

fn PlainShop.act(edit self, client: TestClient, action: Action) {
  match action {
    :upload(appliance, read, condition) => @upload(client, appliance, read, condition)
    :upload_as_healthy(pick) => @upload_again(client, pick, :healthy)
    :upload_as_repaired(pick) => @upload_again(client, pick, :repaired)
    :relabel(pick, sent) => @relabel(client, pick, sent)
    :withdraw_or_reinstate(pick) => if not @dumps.is_empty() {
      edit picked = @dumps[Int(pick) % @dumps.size]
      path = "/dumps/{picked.id}/withdrawal"
      reply = if picked.is_withdrawn { client.delete(path) } else { client.put(path, `{}`) }
      expect reply.status() == if picked.condition is :healthy { 204 } else { 409 }
      if picked.condition is :healthy { picked.is_withdrawn = not picked.is_withdrawn }
    }
    :correct(appliance, mark) => @correct(client, appliance, mark)
    :remove_correction(pick) => if not @marks.is_empty() {
      gone = @marks.remove(Int(pick) % @marks.size)
      expect client.delete("/maps/{gone.appliance.name}/4/corrections/{gone.id}").status() == 204
    }
    :declare(appliance, rule) => @declare(client, appliance, rule)
    :remove_checksum(pick) => if not @checks.is_empty() {
      gone = @checks.remove(Int(pick) % @checks.size)
      expect client.delete("/maps/{gone.appliance.name}/4/checksums/{gone.id}").status() == 204
    }
    :repair(appliance, customer) => @repair(client, appliance, customer)
    :repair_copy(pick, serial) => @repair_copy(client, pick, serial)
    :repair_saved(pick) => if not @dumps.is_empty() {
      @repair_saved(client, @dumps[Int(pick) % @dumps.size])
    }
    :lose_power => {
      power_loss()
      start([])
    }
  }
}

type Stock = List<Read> where it.size <= 5
type Checks = List<Check> where it.size <= 3
type Actions = List<Action> where it.size <= 16

test "the server saves and sends what a plain model does" (
  stock: Stock,
  checks: Checks,
  actions: Actions,
  last: Read,
) with scenarios {
  with_server(() => {
    owner = log_in("owner")
    var shop = PlainShop {}
    for read in stock { shop.upload(owner, :washer, read, :healthy) }
    for rule in checks { shop.declare(owner, :washer, rule) }
    for action in actions { shop.act(owner, action) }
    for appliance in Appliance.all { shop.repair(owner, appliance, last) }
    for saved in shop.dumps.filter(it => it.relabeled_as is not none) {
      shop.repair_saved(owner, saved)
    }

    expect ids_in(owner.get("/dumps")) == shop.dumps.map(it => it.id).reversed()
    for saved in shop.dumps {
      expect file(owner, saved.id) == plain.bytes_for(saved.read.bits)
      shown = owner.get("/dumps/{saved.id}")
      serial = json.encode(saved.read.serial.map(it => it.name.upper_ascii()))
      expect labels_in(shown)
        == "{saved.appliance.name.upper_ascii()} {saved.condition.name} {serial}"
      expect (shown.json_at("withdrawal") != "null") == saved.is_withdrawn
      expect shown.json_at("relabeled_as") == json.encode(saved.relabeled_as)
    }
  })
}
