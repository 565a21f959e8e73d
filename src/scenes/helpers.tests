// What the scenes share. A helper that returns a Reply leaves it for the scene to check, and any
// other expects its request to succeed. An argument that's none is left out of the request.
import codec
import json { Json }
import server/scenarios { Reply, TestClient, anonymous, as_user }

// People

pub fn try_login(name: Str, password: Str) -> Reply {
  anonymous().post("/login", json.object().put("name", name).put("password", password).finish())
}

pub fn log_in(name: Str) -> TestClient {
  as_user(name).with_login(try_login(name, "{name} password"))
}

pub fn id_of(name: Str) -> Text { try_login(name, "{name} password").text_at("id") }

pub fn add_account(client: TestClient, name: Str, role: Str) -> Reply {
  account = json.object().put("name", name).put("password", "{name} password").put("role", role)
  client.post("/technicians", account.finish())
}

pub fn hire(name: Str, role: Str = "technician") -> TestClient {
  expect add_account(log_in("owner"), name, role).status() == 201
  log_in(name)
}

pub fn change_password(client: TestClient, current: Str, next: Str) -> Reply {
  client.put(
    "/me/password",
    json.object().put("old_password", current).put("password", next).finish(),
  )
}

// Dumps

pub fn from_hex(hex: Str) -> List<u8> {
  codec.from_hex(hex.replace(" ", "")) else panic("a test's dump is in hex")
}

pub fn upload(client: TestClient, labels: Str, bytes: [u8]) -> Reply {
  client.call_with_bytes("POST", "/dumps?{labels}", bytes)
}

// Uploads a dump that has to be accepted, and returns its id.
pub fn save(
  client: TestClient,
  condition: Str,
  bytes: [u8],
  serial: Str? = none,
  model: Str = "wm-100",
) -> Text {
  var labels = "model={model}&condition={condition}"
  if serial is some(given) { labels += "&serial={given}" }
  saved = upload(client, labels, bytes)
  expect saved.status() == 201
  saved.text_at("id")
}

pub fn file(client: TestClient, id: Str) -> List<u8> {
  reply = client.get("/dumps/{id}/file")
  expect reply.status() == 200
  reply.bytes()
}

pub fn relabel(client: TestClient, id: Str, labels: Str) -> Reply {
  client.post("/dumps/{id}/relabel", labels)
}

pub fn withdraw(senior: TestClient, id: Str) {
  expect senior.put("/dumps/{id}/withdrawal", `{}`).status() == 204
}

pub fn reinstate(senior: TestClient, id: Str) {
  expect senior.delete("/dumps/{id}/withdrawal").status() == 204
}

// Maps and repairs

pub fn correct(
  client: TestClient,
  start: Int,
  end: Int,
  kind: Str,
  map: Str = "wm-100/8",
  reason: Str? = none,
) -> Reply {
  var body = json.object().put("start", start).put("end", end).put("kind", kind)
  if reason is some(given) { body = body.put("reason", given) }
  client.post("/maps/{map}/corrections", body.finish())
}

pub fn declare(
  client: TestClient,
  method: Str,
  start: Int,
  end: Int,
  at: Int,
  order: Str? = none,
  map: Str = "wm-100/10",
  allow_failing: Bool? = none,
) -> Reply {
  var body = json.object().put("method", method).put("start", start).put("end", end).put("at", at)
  if order is some(given) { body = body.put("order", given) }
  if allow_failing is some(given) { body = body.put("allow_failing", given) }
  client.post("/maps/{map}/checksums", body.finish())
}

pub fn repair(
  client: TestClient,
  damaged: Str,
  donor: Str? = none,
  allow_bad_checksum: Bool? = none,
  allow_same_board: Bool? = none,
) -> Reply {
  var body = json.object().put("damaged", damaged)
  if donor is some(id) { body = body.put("donor", id) }
  if allow_bad_checksum is some(given) { body = body.put("allow_bad_checksum", given) }
  if allow_same_board is some(given) { body = body.put("allow_same_board", given) }
  client.post("/repairs", body.finish())
}

// Reading replies

pub fn ids_in(page: Reply) -> List<Text> {
  List.filled_by(page.int_at("dumps.size"), at => page.text_at("dumps.{at}.id"))
}

// Writes a dump's labels as `WM-9 healthy "A1"`.
pub fn labels_in(shown: Reply) -> Text {
  "{shown.text_at("model")} {shown.text_at("condition")} {shown.json_at("serial")}"
}

// Writes a reply's list of spans as "0..2 5..6".
pub fn spans_at(reply: Reply, field: Str) -> Text {
  List
    .filled_by(reply.int_at("{field}.size"), at => {
      "{reply.int_at("{field}.{at}.start")}..{reply.int_at("{field}.{at}.end")}"
    })
    .join(" ")
}

pub fn map_of(client: TestClient, length: Int) -> Text {
  map = client.get("/maps/wm-100/{length}")
  ["fixed", "unit", "unknown"].map(kind => "{kind} [{spans_at(map, kind)}]").join(" ")
}

data ShownReading is Json { id: Text, stored: Int, computed: Int, passes: Bool }

pub fn readings_in(report: Reply) -> List<(Text, Int, Int, Bool)> {
  readings = json.decode<List<ShownReading>>(report.json_at("checksums"))
  readings.map(it => (it.id, it.stored, it.computed, it.passes))
}

// Checking replies

pub fn expect_boards(map: Reply, evidence: [Text], boards: Int) {
  expect map.json_at("evidence") == json.encode(evidence) and map.int_at("boards") == boards
}

pub fn expect_repair(client: TestClient, made: Reply, hex: Str, unjudged: Str, changed: Str) {
  expect made.status() == 201 and file(client, made.text_at("id")) == from_hex(hex)
  expect spans_at(made, "unjudged") == unjudged and spans_at(made, "changed") == changed
}

// `naming` is an id that the message has to give.
pub fn expect_conflict(reply: Reply, code: Str, naming: Str? = none) {
  expect reply.status() == 409 and reply.text_at("error") == code
  if naming is some(id) { expect reply.text_at("message").contains(id) }
}

pub fn expect_still_evidence(reply: Reply, id: Str) {
  expect_conflict(reply, "still_evidence", naming: id)
  expect reply.text_at("message").contains("a senior can withdraw it")
}

pub fn expect_drops_evidence(reply: Reply, count: Int, newest: Str) {
  expect_conflict(reply, "drops_evidence", naming: newest)
  expect reply.text_at("message").words().has("{count}")
}
