// These tests run the real server on a simulated network, disk and clock.
import server/access_test { Customer }
import server/request_search
import server/scenarios { Reply, TestClient, anonymous, as_user }

fn with_server(scene: fn()) { scenarios.run(main, scene) }

fn hire(name: Str) -> TestClient {
  as_user(name).with_login(anonymous().post("/join", "name={name}&password={name}+password", :form))
}

fn upload(client: TestClient, labels: Str, bytes: [u8]) -> Reply {
  client.call_with_bytes("POST", "/dumps?{labels}", bytes)
}

test "a dump is saved with its labels, in one spelling" with scenarios {
  with_server(() => {
    saved = upload(hire("ann"), "model=+wm-100&condition=healthy&serial=a1", "abc")
    expect saved.status() == 201
    expect saved.text_at("model") == "WM-100" and saved.text_at("serial") == "A1"
    expect saved.text_at("condition") == "healthy" and saved.int_at("length") == 3
    expect saved.text_at("saved_by") == "ann"
    expect saved.text_at("sha256")
      == "ba7816bf8f01cfea414140de5dae2223b00361a396177a9cb410ff61f20015ad"
  })
}

test "a dump needs a model, a condition and some bytes" with scenarios {
  with_server(() => {
    ann = hire("ann")
    expect upload(ann, "condition=healthy", "abc").text_at("field") == "model"
    expect upload(ann, "model=+&condition=healthy", "abc").text_at("field") == "model"
    expect upload(ann, "model=m", "abc").text_at("field") == "condition"
    expect upload(ann, "model=m&condition=fine", "abc").text_at("field") == "condition"
    expect upload(ann, "model=m&condition=healthy&serial=%00", "abc").text_at("field") == "serial"
    expect upload(ann, "model=m&condition=healthy", "").status() == 400
    expect upload(anonymous(), "model=m&condition=healthy", "abc").status() == 401
  })
}

fn set_up_shop(name: Str) -> Customer {
  technician = hire(name)
  _ = upload(technician, "model={name}&condition=healthy", "abc")
  Customer { people: [technician] }
}

// The shop's people share everything, so this tests what a stranger can do.
test "no route is open to a stranger" with scenarios {
  set_time_limit(5m)
  access_test.run(with_server, set_up_shop, [:shared("/*")])
}

// This sends thousands of generated requests, and fails if one breaks a rule in state.stet, causes
// a panic or gets a 500.
test "no sequence of requests breaks a rule" (seed: request_search.Seed) with scenarios {
  request_search.run(with_server, seed, set_up_shop)
}
