// Saving dumps, listing them and getting them back.
import server/scenarios { anonymous, power_loss, start }
import ../dump { Condition }
import ../main { with_server }
import ./helpers { file, hire, ids_in, log_in, save, upload }

test "a dump is saved with its labels, in one spelling" with scenarios {
  with_server(() => {
    saved = upload(hire("ann"), "model=%20wm-100&condition=healthy&serial=a1", "abc")
    expect saved.status() == 201
    expect saved.text_at("model") == "WM-100" and saved.text_at("serial") == "A1"
    expect saved.text_at("condition") == "healthy" and saved.int_at("length") == 3
    expect saved.text_at("saved_by") == "ann"
    expect saved.text_at("sha256")
      == "ba7816bf8f01cfea414140de5dae2223b00361a396177a9cb410ff61f20015ad"
  })
}

test "a dump needs a model, a condition and some bytes" with scenarios {
  with_server(() => {
    ann = hire("ann")
    expect upload(ann, "condition=healthy", "abc").text_at("field") == "model"
    expect upload(ann, "model=+&condition=healthy", "abc").text_at("field") == "model"
    expect upload(ann, "model=m", "abc").text_at("field") == "condition"
    expect upload(ann, "model=m&condition=fine", "abc").text_at("field") == "condition"
    expect upload(ann, "model=m&condition=healthy&serial=%00", "abc").text_at("field") == "serial"
    expect upload(ann, "model=m&condition=healthy", "").status() == 400
    expect upload(anonymous(), "model=m&condition=healthy", "abc").status() == 401
  })
}

test "a model is refused if no path could name its map" with scenarios {
  with_server(() => {
    owner = log_in("owner")
    expect owner.get("/maps/wm-100%2F../3").text_at("error") == "odd_path"
    refusal = upload(owner, "model=wm-100/..&condition=healthy", "abc")
    expect refusal.status() == 400 and refusal.text_at("field") == "model"
  })
}

// Most of these mean something in a path.
const name_parts: List<Text> = [".", "..", "/", "\\", ";", "%", "%2E", "%2F", "?", "#", " ", "a"]

test "a model can be saved just if its map can be reached" with scenarios {
  set_time_limit(120s)
  with_server(() => {
    owner = log_in("owner")
    pairs = name_parts.flat_map(first => name_parts.map(second => first + second))
    for name in pairs.flat_map(pair => name_parts.map(third => pair + third)) {
      saved = upload(owner, "model={name.percent_encode()}&condition=healthy", "abc")
      map = owner.get("/maps/{name.trim().percent_encode()}/3")
      expect saved.status() == if map.status() == 200 { 201 } else { 400 }
      if saved.status() == 201 { expect map.json_at("evidence").contains(saved.text_at("id")) }
    }
  })
}

table Sending  | header: Str        | value: Str                          | is_raw: Bool {
  unlabeled    | "content-type"     | ""                                  | true
  binary       | "content-type"     | "application/octet-stream"          | true
  curl_binary  | "content-type"     | "application/x-www-form-urlencoded" | true
  browser_bin  | "content-type"     | "application/macbinary"             | true
  uncompressed | "content-encoding" | "Identity"                          | true
  form         | "content-type"     | "Multipart/Form-Data; boundary=x"   | false
  attachment   | "content-type"     | "multipart/mixed; boundary=x"       | false
  gzip         | "content-encoding" | "gzip"                              | false
  several      | "content-encoding" | "identity, br"                      | false
  piece        | "content-range"    | "bytes 0-3/8"                       | false
}

test "an upload saves the board's own bytes or nothing, however it's sent" with scenarios {
  with_server(() => {
    (owner, way, condition) = (log_in("owner"), each(Sending.all), each(Condition.all))
    reply =
      upload(owner.with_header(way.header, way.value), "model=m&condition={condition.name}", "a=%1")
    if way.is_raw {
      expect file(owner, reply.text_at("id")) == "a=%1".bytes
    } else {
      expect reply.status() == 415 and reply.text_at("error") == "not_raw"
      expect ids_in(owner.get("/dumps")) == []
    }
  })
}

test "a dump comes back byte for byte after a power loss" with scenarios {
  with_server(() => {
    ann = hire("ann")
    every_byte = List.filled_by(256, at => u8(at))
    id = save(ann, "damaged", every_byte)

    power_loss()
    start([])
    expect file(ann, id) == every_byte
    expect ann.get("/dumps/{id}").text_at("condition") == "damaged"
    expect ann.call(each("PUT", "PATCH", "DELETE"), "/dumps/{id}", "").status() == 405
    expect ann.get("/dumps/nothing").status() == 404
    expect ann.get("/dumps/nothing/file").status() == 404
  })
}

test "dumps are listed newest first, by model and condition" with scenarios {
  with_server(() => {
    ann = hire("ann")
    (first, second) = (save(ann, "healthy", "a"), save(ann, "damaged", "b"))
    other = save(ann, "healthy", "c", model: "dw-7")
    expect ids_in(ann.get("/dumps")) == [other, second, first]
    expect ids_in(ann.get("/dumps?condition=healthy")) == [other, first]
    expect ids_in(ann.get("/dumps?model=Wm-100&condition=healthy")) == [first]

    page = ann.get("/dumps?model=wm-100&limit=1")
    expect ids_in(page) == [second]
    expect ids_in(ann.get("/dumps?model=wm-100&from={page.text_at("next")}")) == [first]
  })
}

test "a page has 50 dumps, unless it's asked for 1 to 200" with scenarios {
  with_server(() => {
    owner = log_in("owner")
    newest_first = List.filled_by(51, at => save(owner, "damaged", "{at}", model: "P")).reversed()
    page = owner.get("/dumps?model=P")
    expect ids_in(page) == newest_first[..50]
    rest = owner.get("/dumps?model=P&from={page.text_at("next")}")
    expect ids_in(rest) == newest_first[50..] and rest.json_at("next") == "null"

    whole = owner.get("/dumps?model=P&limit=200")
    expect ids_in(whole) == newest_first and whole.json_at("next") == "null"
    for limit in [0, 201] {
      refusal = owner.get("/dumps?model=P&limit={limit}")
      expect refusal.status() == 400 and refusal.text_at("field") == "limit"
    }
  })
}
