// Writes that are sent again under the same idempotency key.
import json
import tasks
import server/scenarios { Reply, TestClient }
import ../main { with_server }
import ./helpers { correct, declare, file, hire, log_in, repair, save, upload, withdraw }

fn upload_with_key(client: TestClient, key: Int) -> Reply {
  upload(client.with_header("idempotency-key", "{key}"), "model=m&condition=healthy", "dump {key}")
}

test "whatever fails, an acknowledged dump is kept and a retry doesn't save it twice"
    with scenarios {
  with_server(() => {
    ann = hire("ann")
    replies = simulate(() => tasks.map_index(2, key => upload_with_key(ann, key)))
    for key, reply in replies {
      if reply.end is :status(201) { expect file(ann, reply.text_at("id")) == "dump {key}".bytes }
    }

    for key in 0..2 {
      expect file(ann, upload_with_key(ann, key).text_at("id")) == "dump {key}".bytes
    }

    expect ann.get("/dumps").int_at("dumps.size") == 2
  })
}

test "a retried repair gets its report, though its donor has been withdrawn" with scenarios {
  with_server(() => {
    owner = log_in("owner")
    (donor, damaged) = (save(owner, "healthy", "C1"), save(owner, "damaged", "K9"))
    retrying = owner.with_header("idempotency-key", "1")
    made = repair(retrying, damaged, donor)
    withdraw(owner, donor)
    expect repair(retrying, damaged, donor).body == made.body
  })
}

test "each write's retry gets its first reply and saves nothing, whatever came between"
    with scenarios {
  with_server(() => {
    owner = log_in("owner")
    (donor, damaged) = (save(owner, "healthy", "C1"), save(owner, "damaged", "K9"))
    (withdrawn, correction) =
      (save(owner, "healthy", "C2"), correct(owner, 0, 1, "unit", "wm-100/2").text_at("id"))
    withdraw(owner, withdrawn)
    _ = ["CC", "DD"].map(bytes => upload(owner, "model=wm-7&condition=healthy", bytes))
    checksum = declare(owner, "sum8", 0, 1, at: 1, map: "wm-7/2").text_at("id")
    writes: List<(Text, Text, Text)> = [
      ("POST", "/dumps?model=wm-100&condition=healthy", "K9"),
      ("POST", "/dumps?model=wm-100&condition=repaired", "C1"),
      ("POST", "/repairs", json.object().put("damaged", damaged).finish()),
      ("POST", "/maps/wm-100/2/corrections", `{"start":0,"end":2,"kind":"fixed"}`),
      ("DELETE", "/maps/wm-100/2/corrections/{correction}", ""),
      ("POST", "/maps/wm-7/2/checksums", `{"method":"xor8","start":0,"end":1,"at":1}`),
      ("DELETE", "/maps/wm-7/2/checksums/{checksum}", ""),
      ("PUT", "/dumps/{donor}/withdrawal", `{}`),
      ("DELETE", "/dumps/{withdrawn}/withdrawal", ""),
      ("POST", "/dumps/{donor}/relabel", `{"serial":"S1"}`),
    ]

    (method, path, body) = writes[each(0..writes.size)]
    retrying = owner.with_header("idempotency-key", "1")
    first = retrying.call(method, path, body)
    expect first.status() is 201 | 204

    (other_method, other_path, other_body) = writes[each(0..writes.size)]
    _ = owner.call(other_method, other_path, other_body)
    pages = ["/dumps", "/maps/wm-100/2", "/maps/wm-7/2"]
    shown = pages.map(page => owner.get(page).body)

    again = retrying.call(method, path, body)
    expect again.status() == first.status() and again.body == first.body
    expect pages.map(page => owner.get(page).body) == shown
  })
}
