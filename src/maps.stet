// The routes that show a model's map, correct it, and declare its checksums.
import error
import json { Json }
import server/http { Created, Reply, Request, Response, SignedIn, Staff, WithSlashes }
import server/verbs { Verbs }
import ./accounts
import ./byte_map { Correction, Kind }
import ./checksums { ByteOrder, Checksum, Declared, Method }
import ./dump { Layout, Length }
import ./evidence
import ./spans { Span }
import ./state { database, Reason, SavedCorrection, State }
import ./verdicts { Verdicts }

// A model's name may have a slash, which is sent as %2F.
pub fn add_routes(edit router: http.Router<Text>) {
  router.read("GET /maps/:model*/:length", show)
  router.write("POST /maps/:model*/:length/corrections", add_correction)
  router.write("DELETE /maps/:model*/:length/corrections/:id", remove_correction)
  router.write("POST /maps/:model*/:length/checksums", add_checksum)
  router.write("DELETE /maps/:model*/:length/checksums/:id", remove_checksum)
}

fn layout_in(model: WithSlashes, length: Length) -> Layout {
  Layout { model: error.found(dump.read_label(model.text)), length }
}

data CorrectionView is Json {
  id: Text,
  start: Int,
  end: Int,
  kind: Kind,
  reason: Text,
  saved_by: Text,
  saved_at: Moment,
}

fn correction_view(id: Str, saved: SavedCorrection) -> CorrectionView {
  SavedCorrection { correction: Correction { span, kind }, reason, saved_by, saved_at } = saved
  CorrectionView { id, start: span.start, end: span.end, kind, reason, saved_by, saved_at }
}

pub data ChecksumView is Json {
  id: Text,
  method: Method,
  start: Int,
  end: Int,
  at: Int,
  order: ByteOrder,
}

pub fn checksum_view(declared: Declared) -> ChecksumView {
  Declared { id, checksum: Checksum { method, stretch, at, order } } = declared
  ChecksumView { id, method, start: stretch.start, end: stretch.end, at, order }
}

data MapView is Json {
  model: Text,
  length: Int,
  evidence: List<Text>,
  failing: List<Text>,
  boards: Int,
  fixed: List<Span>,
  unit: List<Span>,
  unknown: List<Span>,
  corrections: List<CorrectionView>,
  checksums: List<ChecksumView>,
}

fn show(_: SignedIn<Text>, request: Request, model: WithSlashes, length: Length) -> MapView {
  layout = layout_in(model, length)
  database.read(request, state => {
    known = evidence.try_checksums(state, layout)
    map = evidence.learn(state, layout, known)
    MapView {
      model: layout.model,
      length,
      evidence: map.evidence,
      failing: evidence.failing_ids(state, layout, known),
      boards: map.boards,
      fixed: byte_map.spans_of(map.kinds, :fixed),
      unit: byte_map.spans_of(map.kinds, :unit),
      unknown: byte_map.spans_of(map.kinds, :unknown),
      corrections: state.corrections_for(layout).map(((id, saved)) => correction_view(id, saved)),
      checksums: state.checksums_for(layout).map(checksum_view),
    }
  })
}

fn no_evidence() -> error.Error {
  error.not_found("there's no healthy dump of this model and length")
}

// Every read of a map applies all of its corrections.
const max_corrections = 1_000

data NewCorrection is Json { start: Size, end: Size, kind: Kind, reason: Reason = "" }

fn add_correction(
  caller: Staff<Text>,
  request: Request,
  model: WithSlashes,
  length: Length,
  new: NewCorrection,
) -> Response {
  layout = layout_in(model, length)
  if not (new.start < new.end <= length) {
    fail error.bad_request("the stretch needs start < end <= length", code: "bad_stretch")
  }

  correction = Correction { span: Span { start: new.start, end: new.end }, kind: new.kind }
  known = database.read(request, state => evidence.try_checksums(state, layout))
  database.write(request, caller, (state, tx) => {
    // Otherwise a mistyped model would be corrected, and the real one left as it was.
    if evidence.ids_for(state, layout, known).is_empty() { fail no_evidence() }

    if state.corrections.count_under(layout) >= max_corrections {
      fail error.conflict("a map can have {max_corrections} corrections", code: "too_many")
    }

    id = tx.new_id()
    saved = SavedCorrection {
      correction,
      reason: new.reason,
      saved_by: accounts.name_of_caller(tx),
      saved_at: tx.now,
    }

    state.corrections.insert((layout, id), saved)
    Created(correction_view(id, saved)).respond()
  })
}

fn remove_correction(
  caller: Staff<Text>,
  request: Request,
  model: WithSlashes,
  length: Length,
  id: Str,
) -> Response {
  layout = layout_in(model, length)
  database.write(request, caller, (state, _) => {
    if not state.corrections.has((layout, id)) { fail error.not_found() }
    state.corrections.remove((layout, id))
    http.empty(204)
  })
}

const max_checksums = 32

data NewChecksum is Json {
  method: Method,
  start: Int,
  end: Int,
  at: Int,
  order: ByteOrder = :big,
  allow_failing: Bool = false,
}

fn NewChecksum.fitted_to(self, length: Length) -> Checksum? {
  stretch = Span { start: try Size.of(@start), end: try Size.of(@end) }
  checksum = Checksum { method: @method, stretch, at: try Size.of(@at), order: @order }
  if checksum.fits(length) { checksum } else { none }
}

fn checksum_in(new: NewChecksum, layout: Layout) -> Checksum {
  claim if succeeds { result.fits(layout.length) }

  new.fitted_to(layout.length) else fail error.bad_request(
    "the stretch needs start < end <= length, and the stored bytes have to fit outside it",
    code: "bad_stretch",
  )
}

fn add_checksum(
  caller: Staff<Text>,
  request: Request,
  model: WithSlashes,
  length: Length,
  new: NewChecksum,
) -> Response {
  claim before save_checksum(_, _, _, _, _, is_allowed) { is_allowed == new.allow_failing }

  layout = layout_in(model, length)
  checksum = checksum_in(new, layout)
  known = database.read(request, state => evidence.try_checksums(state, layout, [checksum]))
  database.write(request, caller, (state, tx) => {
    id = tx.new_id()
    save_checksum(edit state, layout, id, checksum, known, new.allow_failing)
    Created(checksum_view(Declared { id, checksum })).respond()
  })
}

// The evidence is checked here, inside the change, where no upload or reinstatement can come
// between.
fn save_checksum(
  edit state: State,
  layout: Layout,
  id: Str,
  checksum: Checksum,
  known: Verdicts,
  allow_failing: Bool,
) {
  // The proof of `State.rules` can't see what the route checked before its change.
  require checksum.fits(layout.length)

  // The harm: a dump that leaves the evidence may be the one that showed a byte to be the unit's.
  claim if not allow_failing and (old state).keeps_dumps_of(known.read_from) {
    every map: Layout {
      every other: Text {
        if evidence.is_evidence(old state, map, other) { evidence.is_evidence(state, map, other) }
      }
    }
  }

  ids = evidence.ids_for(state, layout, known)
  if ids.is_empty() { fail no_evidence() }
  if state.checksums.count_under(layout) >= max_checksums {
    fail error.conflict("a map can have {max_checksums} checksums", code: "too_many")
  }

  passing = Set.of(known.passing(state, ids, [checksum]))
  failing = ids.filter(other => not passing.has(other))
  if 2 * failing.size >= ids.size {
    fail error.conflict("more than half of the evidence has to pass", code: "checksum_disagrees")
  }

  if not allow_failing and failing.last() is some(newest) {
    // The store made this id, so it's safe to log and to send.
    fail error.conflict(
      error.any_text(
        "it would drop {failing.size} of the evidence (newest: {newest}), so it needs allow_failing"
      ),
      code: "drops_evidence",
    )
  }

  state.checksums.insert((layout, id), checksum)
}

fn remove_checksum(
  caller: Staff<Text>,
  request: Request,
  model: WithSlashes,
  length: Length,
  id: Str,
) -> Response {
  layout = layout_in(model, length)
  database.write(request, caller, (state, _) => {
    if not state.checksums.has((layout, id)) { fail error.not_found() }
    state.checksums.remove((layout, id))
    http.empty(204)
  })
}
