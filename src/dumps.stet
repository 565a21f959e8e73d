// The routes that save dumps, show them, relabel them, and withdraw them from the evidence.
import error
import json { Json }
import server/http { Created, Reply, Request, Response, SignedIn, Staff }
import server/verbs { Verbs }
import ./accounts
import ./dump { Condition, Dump, Length }
import ./dump_changes { save_labeled, save_relabeled }
import ./query
import ./retries
import ./sent_labels { NewLabels }
import ./state { database, Reason, State, Withdrawal }

pub fn add_routes(edit router: http.Router<Text>) {
  router.with(http.Options { max_body: dump.max_length }, group => {
    group.write("POST /dumps", upload)
  })

  router.read("GET /dumps", list)
  router.read("GET /dumps/:id", show)
  router.read("GET /dumps/:id/file", download)
  router.write("POST /dumps/:id/relabel", relabel)
  router.write("PUT /dumps/:id/withdrawal", withdraw)
  router.write("DELETE /dumps/:id/withdrawal", reinstate)
}

data WithdrawalView is Json { reason: Text, saved_by: Text, saved_at: Moment }

data DumpView {
  id: Text,
  model: Text,
  length: Int,
  condition: Condition,
  serial: Text?,
  sha256: Text,
  saved_by: Text,
  saved_at: Moment,
  withdrawal: WithdrawalView?,
  relabeled_as: Text?,
}

DumpView is Json { writes_null = true }

fn view(state: State, id: Str, saved: Dump) -> DumpView {
  Dump { model, length, condition, serial, sha256, saved_by, saved_at } = saved
  withdrawal = state.withdrawals.get(id).map(row => WithdrawalView {
    reason: row.reason,
    saved_by: row.saved_by,
    saved_at: row.saved_at,
  })

  relabeled_as = state.relabelings.get(id)
  DumpView {
    id,
    model,
    length,
    condition,
    serial,
    sha256,
    saved_by,
    saved_at,
    withdrawal,
    relabeled_as,
  }
}

// Returns whether the body is a file as it is, and not a form around it, a compressed copy or a
// piece of it.
fn has_raw_body(request: Request) -> Bool {
  not (request.media_type() else "").starts_with("multipart/")
    and (request.header("content-encoding") else "identity").equals_no_case_ascii("identity")
    and request.header("content-range") is none
}

data Labels is http.Query { model: Text, condition: Condition, serial: Text? }

fn upload(caller: SignedIn<Text>, request: Request, labels: Labels, body: http.Body) -> Response {
  claim before State.add_dump(_, _, saved, bytes) {
    bytes == body.bytes
      and saved.condition == labels.condition
      and dump.read_label(labels.model) == saved.model
      and if labels.serial is some(typed) {
        saved.serial == dump.read_label(typed)
      } else {
        saved.serial is none
      }
  }

  // Nothing else was sent, so no label is dropped.
  claim before State.add_dump(_, _, _, _) {
    every sent in query.params_of(request) { sent.name is "model" | "condition" | "serial" }
  }

  query.refuse_unknown_names(request, known: ["model", "condition", "serial"])
  if not has_raw_body(request) {
    fail error.new(
      415,
      "send the whole dump as the body, with no form or compression",
      code: "not_raw",
    )
  }

  query.refuse_trimmed_plus(request) catch e {
    // A version from before this check may have saved the upload.
    return retries.first_reply_or_fail(request, caller, e)
  }

  model = sent_labels.new_model_in(labels.model)
  serial = sent_labels.optional_label_in("serial", labels.serial)
  length = Length.of(body.bytes.size) else fail error.bad_request("the dump is empty")
  sha256 = dump.sha256_of(body.bytes)

  database.write(request, caller, (state, tx) => {
    id = tx.new_id()
    new = Dump {
      model,
      length,
      condition: labels.condition,
      serial,
      sha256,
      saved_by: accounts.name_of_caller(tx),
      saved_at: tx.now,
    }

    save_labeled(edit state, id, new, body.bytes)
    Created(view(state, id, new)).respond()
  })
}

type PageSize = Int where 1 <= it <= 200

data Wanted is http.Query {
  model: Text?,
  condition: Condition?,
  from: Text = "",
  limit: PageSize = 50,
}

data DumpPage { dumps: List<DumpView>, next: Text? }
DumpPage is Json { writes_null = true }

fn list(_: SignedIn<Text>, request: Request, wanted: Wanted) -> DumpPage {
  query.refuse_unknown_names(request, known: ["model", "condition", "from", "limit"])
  query.refuse_trimmed_plus(request)
  model = sent_labels.optional_label_in("model", wanted.model)
  database.read(request, state => {
    page = if model is some(name) {
      rows = state.dumps.all_with_key(it => it.model, name).reversed()
      rows.page(wanted.from, wanted.limit, (id, saved) => wanted.view_if_match(state, id, saved))
    } else {
      rows = state.dumps.all().reversed()
      rows.page(wanted.from, wanted.limit, (id, saved) => wanted.view_if_match(state, id, saved))
    }

    DumpPage { dumps: page.items, next: page.next }
  })
}

fn Wanted.view_if_match(self, state: State, id: Str, saved: Dump) -> DumpView? {
  if @condition is none or @condition == saved.condition { view(state, id, saved) } else { none }
}

fn show(_: SignedIn<Text>, request: Request, id: Str) -> DumpView {
  database.read(request, state => view(state, id, error.found(state.dumps.get(id))))
}

fn download(_: SignedIn<Text>, request: Request, id: Str) -> Response {
  claim if succeeds {
    any find_file(state, _) returned _ {
      state.contents.row(id) is some(saved) and result.bytes() is some(sent) and sent == saved
    }
  }

  bytes = database.read(request, state => find_file(state, id))
  http.user_file_download("application/octet-stream", "{id}.bin", bytes)
}

fn find_file(state: State, id: Str) -> List<u8> {
  claim if state.contents.row(id) is some(saved) { succeeds and result == saved } else { fails }

  error.found(state.contents.get(id))
}

fn relabel(caller: Staff<Text>, request: Request, id: Str, sent: NewLabels) -> Response {
  // What's saved is the relabeling that was asked for, and the reply shows the new dump.
  claim before save_relabeled(_, old_id, labels, _, _, _) { old_id == id and labels == sent }
  claim before view(_, shown, _) {
    any save_relabeled(_, _, _, saved, _, _) returned _ { saved == shown }
  }

  database.write(request, caller, (state, tx) => {
    new_id = tx.new_id()
    save_relabeled(edit state, id, sent, new_id, accounts.name_of_caller(tx), tx.now)
    Created(view(state, new_id, state.labels_of(new_id))).respond()
  })
}

data NewWithdrawal is Json { reason: Reason = "" }

fn withdraw(caller: Staff<Text>, request: Request, id: Str, new: NewWithdrawal) -> Response {
  database.write(request, caller, (state, tx) => {
    saved_by = accounts.name_of_caller(tx)
    withdrawal = Withdrawal { reason: new.reason, saved_by, saved_at: tx.now }
    dump_changes.withdraw(edit state, id, withdrawal)
    http.empty(204)
  })
}

fn reinstate(caller: Staff<Text>, request: Request, id: Str) -> Response {
  database.write(request, caller, (state, _) => {
    dump_changes.reinstate(edit state, id)
    http.empty(204)
  })
}
