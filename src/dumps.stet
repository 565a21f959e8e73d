// The routes that save dumps and show them.
import error
import json { Json }
import server/http { Created, Reply, Request, Response, SignedIn }
import server/verbs { Verbs }
import ./accounts
import ./dump { Condition, Dump, Label, Length }
import ./state { database }

pub fn add_routes(edit router: http.Router<Text>) {
  router.with(http.Options { max_body: dump.max_length }, group => {
    group.write("POST /dumps", upload)
  })
}

data DumpView {
  id: Text,
  model: Text,
  length: Int,
  condition: Condition,
  serial: Text?,
  sha256: Text,
  saved_by: Text,
  saved_at: Moment,
}

DumpView is Json { writes_null = true }

fn view(id: Str, saved: Dump) -> DumpView {
  Dump { model, length, condition, serial, sha256, saved_by, saved_at } = saved
  DumpView { id, model, length, condition, serial, sha256, saved_by, saved_at }
}

pub fn label_in(field: Str, typed: Str) -> Label {
  error.check_field(field, dump.read_label(typed), "must be 1 to 100 printable ASCII characters")
}

data Labels is http.Query { model: Text, condition: Condition, serial: Text? }

fn upload(caller: SignedIn<Text>, request: Request, labels: Labels, body: http.Body) -> Response {
  model = label_in("model", labels.model)
  serial: Label? = if labels.serial is some(typed) { label_in("serial", typed) } else { none }
  length = Length.of(body.bytes.size) else fail error.bad_request("the dump is empty")
  sha256 = dump.checksum(body.bytes)

  database.write(request, caller, (state, tx) => {
    id = tx.new_id()
    new = Dump {
      model,
      length,
      condition: labels.condition,
      serial,
      sha256,
      saved_by: accounts.name_of_caller(tx),
      saved_at: tx.now,
    }

    state.dumps.insert(id, new)
    Created(view(id, new)).respond()
  })
}
