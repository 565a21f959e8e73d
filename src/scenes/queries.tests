// Reading a query. Nothing that's sent in that of /dumps is lost without a refusal.
import json
import server/scenarios { Reply, TestClient }
import ../main { with_server }
import ./helpers { file, hire, ids_in, labels_in, log_in, repair, save, spans_at, upload }
import ./shops { save_three_boards }

// Unknown names

fn expect_unknown_name(reply: Reply, name: Str) {
  expect reply.status() == 400 and reply.text_at("error") == "unknown_name"
  if name == "" {
    expect not reply.body.contains(`"field"`)
  } else {
    expect reply.text_at("field") == name
  }
}

test "a misspelled label is refused, so one board's reads don't pass for three" with scenarios {
  with_server(() => {
    ann = hire("ann")
    healthy = "model=DW-5&condition=healthy"
    expect_unknown_name(upload(ann, "{healthy}&seriel=D1", "AB1C"), "seriel")
    expect_unknown_name(upload(ann, "{healthy}&Serial=D1", "AB1C"), "Serial")
    expect_unknown_name(upload(ann, "{healthy}&seriel=", "AB1C"), "seriel")
    expect_unknown_name(upload(ann, "model=B&D-7&condition=healthy&note=x", "AB1C"), "D-7")
    for model in ["DW-5", "B"] { expect ids_in(ann.get("/dumps?model={model}")) == [] }

    reads = [("serial=D1", "AB1C"), ("%73erial=D1", "AB2C"), ("serial=D1&", "AB3C")].map(
      ((serial, bytes)) => upload(ann, "{healthy}&{serial}", bytes)
    )
    for read in reads {
      expect read.status() == 201 and read.text_at("serial") == "D1"
    }

    damaged = upload(ann, "model=DW-5&condition=damaged&serial=", "?B9K")
    expect damaged.status() == 201 and damaged.json_at("serial") == "null"
    made = repair(ann, damaged.text_at("id"))
    expect made.int_at("boards") == 1 and spans_at(made, "unjudged") == "0..2 3..4"
    expect ann.get(made.text_at("file")).body == "?B9K"

    expect_unknown_name(ann.get("/dumps?modle=DW-5"), "modle")
    page = ann.get("/dumps?{healthy}&limit=2&from=")
    expect page.status() == 200 and ids_in(page) == [2, 1].map(at => reads[at].text_at("id"))
  })
}

// Parts of a query, each with the name that it has once it's decoded.
table QueryPart  | sent: Str          | key: Str? {
  stray          | ""                 | none
  serial         | "serial=D%261"     | "serial"
  escaped_serial | "%73eria%6C=D%261" | "serial"
  limit          | "limit=5"          | "limit"
  from           | "from"             | "from"
  misspelled     | "seriel=D1"        | "seriel"
  capital        | "Model=M"          | "Model"
  empty_value    | "note="            | "note"
  no_value       | "D-7"              | "D-7"
  no_name        | "=D1"              | ""
  spaced         | "+serial=D1"       | " serial"
  escaped_twice  | "%2573erial=D1"    | "%73erial"
  escaped_equals | "serial%3DD1"      | "serial=D1"
  second_query   | "?serial=D1"       | "?serial"
  bracketed      | "serial%5B%5D=D1"  | "serial[]"
  accented       | "s%C3%A9rie=D1"    | "série"
  two_lines      | "serial%0A=D1"     | "serial\n"
  bad_escape     | "serial%=D1"       | "serial%"
  not_utf8       | "%FF=D1"           | "\u{FFFD}"
}

// Sends one query to both routes, with these parts on either side of a model and a condition.
fn expect_nothing_dropped(client: TestClient, first: QueryPart, last: QueryPart) {
  query = "{first.sent}&model=m&condition=healthy&{last.sent}"
  names = [first, last].filter_map(part => part.key)
  has_repeat = names.any(name => names.count(other => other == name) > 1)

  var ids = ids_in(client.get("/dumps"))
  saved = upload(client, query, "abc")
  if names.first_where(name => name != "serial") is some(unknown) {
    expect_unknown_name(saved, unknown)
  } else if has_repeat {
    expect saved.status() == 400
  } else {
    expect saved.json_at("serial") == if names.is_empty() { "null" } else { `"D&1"` }
    ids.insert(0, saved.text_at("id"))
  }

  expect ids_in(client.get("/dumps")) == ids
  listed = client.get("/dumps?{query}")
  if names.first_where(name => name is not ("limit" | "from")) is some(unknown) {
    expect_unknown_name(listed, unknown)
  } else {
    expect listed.status() == if has_repeat { 400 } else { 200 }
  }
}

test "each name in a query is taken, or the first that isn't is refused" with scenarios {
  with_server(() => {
    owner = log_in("owner")
    for one in QueryPart.all {
      for other in QueryPart.all { expect_nothing_dropped(owner, one, other) }
    }
  })
}

// Pluses

fn expect_ambiguous_plus(reply: Reply, field: Str) {
  expect reply.status() == 400 and reply.text_at("error") == "ambiguous_plus"
  expect reply.text_at("field") == field and reply.text_at("message").contains("%2B")
}

test "a model isn't saved as another for want of its plus" with scenarios {
  with_server(() => {
    ann = hire("ann")
    for model in ["WM-9+", "WM-9+%20"] {
      expect_ambiguous_plus(upload(ann, "model={model}&condition=damaged", "abc"), "model")
    }

    expect_ambiguous_plus(ann.get("/dumps?model=WM-9+"), "model")
    expect_ambiguous_plus(upload(ann, "model=WM-9&condition=damaged&serial=+7", "abc"), "serial")
    expect ids_in(ann.get("/dumps")) == []

    for (sent, model) in [("WM-9%2B", "WM-9+"), ("WM+9", "WM 9"), ("WM-9%20", "WM-9")] {
      saved = upload(ann, "model={sent}&condition=damaged", "abc")
      expect saved.status() == 201 and saved.text_at("model") == model
    }
  })
}

// Pieces of a label in a query, each with what it's read as.
table Piece    | sent: Str | read: Str {
  letter       | "z"       | "Z"
  bare_plus    | "+"       | " "
  escaped_plus | "%2B"     | "+"
  space        | "%20"     | " "
  tab          | "%09"     | "\t"
  bad_escape   | "%"       | "%"
}

// Checks the reply to a label that was sent in these pieces, and returns the label if it's taken.
fn expect_label_read(reply: Reply, field: Str, pieces: [Piece]) -> Text? {
  if pieces.has(:bad_escape) {
    expect reply.status() == 400 and reply.text_at("field") == field
    expect reply.text_at("message").contains("malformed percent escape")
    return none
  }

  var kept = copy pieces
  while kept.first()?.read is some(" " | "\t") { _ = kept.remove(0) }
  while kept.last()?.read is some(" " | "\t") { _ = kept.pop() }

  if kept.count(it => it is :bare_plus) < pieces.count(it => it is :bare_plus) {
    expect_ambiguous_plus(reply, field)
    return none
  }

  if kept.is_empty() or kept.has(:tab) {
    expect reply.status() == 400 and reply.text_at("field") == field
    expect reply.text_at("error") != "ambiguous_plus"
    return none
  }

  kept.map(it => it.read).join("")
}

test "a label in a query loses nothing but the blanks at its ends, or is refused" with scenarios {
  set_time_limit(120s)
  with_server(() => {
    owner = log_in("owner")
    var labels: List<List<Piece>> = [[]]
    for _ in 0..4 {
      labels = labels.flat_map(start => Piece.all.map(next => start + [next]))
      for pieces in labels {
        sent = pieces.map(it => it.sent).join("")
        as_serial = upload(owner, "model=m&condition=damaged&%73erial={sent}", "abc")
        if expect_label_read(as_serial, "serial", pieces) is some(serial) {
          expect as_serial.text_at("serial") == serial
        }

        as_model = upload(owner, "model={sent}&condition=damaged", "abc")
        listed = owner.get("/dumps?limit=1&model={sent}")
        _ = expect_label_read(listed, "model", pieces)
        if expect_label_read(as_model, "model", pieces) is some(model) {
          expect as_model.text_at("model") == model and ids_in(listed) == [as_model.text_at("id")]
        }
      }
    }
  })
}

// Other routes

test "a route that takes JSON ignores its query" with scenarios {
  with_server(() => {
    owner = log_in("owner")
    healthy = save_three_boards(owner, has_serials: true, model: "WM-9")
    damaged = save(owner, "damaged", "??97C?z!", serial: "C7X", model: "WM-9")
    made = owner.post("/repairs?donor={healthy[0]}", json.object().put("damaged", damaged).finish())
    expect made.status() == 201 and made.text_at("donor") == healthy[2]
    expect file(owner, made.text_at("id")) == "AB97CDz.".bytes

    mislabeled = save(owner, "damaged", "abc", serial: "S", model: "Z")
    mended = owner.post("/dumps/{mislabeled}/relabel?serial=Q", `{"model": "Y"}`)
    expect mended.status() == 201 and labels_in(mended) == `Y damaged "S"`
  })
}
