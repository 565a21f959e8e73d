// The routes that make a repair and show its report.
import error
import format
import json { Json }
import server/http { Created, Reply, Request, Response, SignedIn }
import server/verbs { Verbs }
import ./accounts
import ./checksums { Reading }
import ./graft { Findings }
import ./maps { ChecksumView }
import ./repair
import ./retries
import ./spans { Span }
import ./state { database, Report }

pub fn add_routes(edit router: http.Router<Text>) {
  router.write("POST /repairs", create)
  router.read("GET /repairs/:id", show)
}

data ReadingView is Json {
  declared: format.Flat<ChecksumView>,
  stored: Int,
  computed: Int,
  passes: Bool,
}

fn reading_view(reading: Reading) -> ReadingView {
  ReadingView {
    declared: format.Flat(maps.checksum_view(reading.declared)),
    stored: reading.stored,
    computed: reading.computed,
    passes: reading.passes(),
  }
}

data RepairView is Json {
  id: Text,
  file: Text,
  damaged: Text,
  donor: Text,
  boards: Int,
  unit: List<Span>,
  unjudged: List<Span>,
  changed: List<Span>,
  checksums: List<ReadingView>,
}

fn view(id: Str, report: Report) -> RepairView {
  claim result.id == id and result.file == "/dumps/{id}/file"
  claim result.unit == report.findings.unit
    and result.unjudged == report.findings.unjudged
    and result.changed == report.findings.changed

  Report { damaged, donor, boards, findings: Findings { unit, unjudged, changed }, checksums } =
    report
  RepairView {
    id,
    file: "/dumps/{id}/file",
    damaged,
    donor,
    boards,
    unit,
    unjudged,
    changed,
    checksums: checksums.map(reading_view),
  }
}

data NewRepair is Json {
  damaged: Text,
  donor: Text?,
  allow_bad_checksum: Bool = false,
  allow_same_board: Bool = false,
}

fn create(caller: SignedIn<Text>, request: Request, new: NewRepair) -> Response {
  // What's saved is the repair that was asked for, and the reply is made from what was saved.
  claim before repair.save(_, _, made, _, _, allow_bad_checksum, allow_same_board) {
    made.report.damaged == new.damaged
      and (new.donor is none or new.donor == made.report.donor)
      and allow_bad_checksum == new.allow_bad_checksum
      and allow_same_board == new.allow_same_board
  }

  claim before view(shown, report) {
    any repair.save(_, saved, made, _, _, _, _) returned _ {
      saved == shown and made.report == report
    }
  }

  // Learning a map reads all of its evidence, so it's done before the change, which others wait
  // for.
  draft = database.read(request, state => repair.draft(state, new.damaged, new.donor)) catch e {
    // The repair may have been saved before whatever now stands in its way.
    return retries.first_reply_or_fail(request, caller, e)
  }

  prove draft.report.damaged == new.damaged
  prove new.donor is none or new.donor == draft.report.donor

  database.write(request, caller, (state, tx) => {
    id = tx.new_id()
    repair.save(
      edit state,
      id,
      draft,
      accounts.name_of_caller(tx),
      tx.now,
      new.allow_bad_checksum,
      new.allow_same_board,
    )
    Created(view(id, draft.report)).respond()
  })
}

fn show(_: SignedIn<Text>, request: Request, id: Str) -> RepairView {
  database.read(request, state => view(id, error.found(state.reports.get(id))))
}
