// The routes that show a model's map, and correct it.
import error
import json { Json }
import server/http { Created, Reply, Request, Response, SignedIn, Staff, WithSlashes }
import server/verbs { Verbs }
import ./accounts
import ./byte_map { Correction, Kind }
import ./dump { Layout, Length }
import ./evidence
import ./spans { Span }
import ./state { database, Reason, SavedCorrection }

// A model's name may have a slash, which is sent as %2F.
pub fn add_routes(edit router: http.Router<Text>) {
  router.read("GET /maps/:model*/:length", show)
  router.write("POST /maps/:model*/:length/corrections", add_correction)
  router.write("DELETE /maps/:model*/:length/corrections/:id", remove_correction)
}

fn layout_in(model: WithSlashes, length: Length) -> Layout {
  Layout { model: error.found(dump.read_label(model.text)), length }
}

data CorrectionView is Json {
  id: Text,
  start: Int,
  end: Int,
  kind: Kind,
  reason: Text,
  saved_by: Text,
  saved_at: Moment,
}

fn correction_view(id: Str, saved: SavedCorrection) -> CorrectionView {
  SavedCorrection { correction: Correction { span, kind }, reason, saved_by, saved_at } = saved
  CorrectionView { id, start: span.start, end: span.end, kind, reason, saved_by, saved_at }
}

data MapView is Json {
  model: Text,
  length: Int,
  evidence: List<Text>,
  boards: Int,
  fixed: List<Span>,
  unit: List<Span>,
  unknown: List<Span>,
  corrections: List<CorrectionView>,
}

fn show(_: SignedIn<Text>, request: Request, model: WithSlashes, length: Length) -> MapView {
  layout = layout_in(model, length)
  database.read(request, state => {
    map = evidence.learn(state, layout)
    MapView {
      model: layout.model,
      length,
      evidence: map.evidence,
      boards: map.boards,
      fixed: byte_map.spans_of(map.kinds, :fixed),
      unit: byte_map.spans_of(map.kinds, :unit),
      unknown: byte_map.spans_of(map.kinds, :unknown),
      corrections: evidence.saved_corrections(state, layout)
        .map(((id, saved)) => correction_view(id, saved)),
    }
  })
}

// Every read of a map applies all of its corrections.
const max_corrections = 1_000

data NewCorrection is Json { start: Size, end: Size, kind: Kind, reason: Reason = "" }

fn add_correction(
  caller: Staff<Text>,
  request: Request,
  model: WithSlashes,
  length: Length,
  new: NewCorrection,
) -> Response {
  layout = layout_in(model, length)
  if not (new.start < new.end <= length) {
    fail error.bad_request("the stretch needs start < end <= length", code: "bad_stretch")
  }

  correction = Correction { span: Span { start: new.start, end: new.end }, kind: new.kind }
  database.write(request, caller, (state, tx) => {
    // Otherwise a mistyped model would be corrected, and the real one left as it was.
    if evidence.ids_for(state, layout).is_empty() {
      fail error.not_found("there's no healthy dump of this model and length")
    }

    if state.corrections.count_under(layout) >= max_corrections {
      fail error.conflict("a map can have {max_corrections} corrections", code: "too_many")
    }

    id = tx.new_id()
    saved = SavedCorrection {
      correction,
      reason: new.reason,
      saved_by: accounts.name_of_caller(tx),
      saved_at: tx.now,
    }

    state.corrections.insert((layout, id), saved)
    Created(correction_view(id, saved)).respond()
  })
}

fn remove_correction(
  caller: Staff<Text>,
  request: Request,
  model: WithSlashes,
  length: Length,
  id: Str,
) -> Response {
  layout = layout_in(model, length)
  database.write(request, caller, (state, _) => {
    if not state.corrections.has((layout, id)) { fail error.not_found() }
    state.corrections.remove((layout, id))
    http.empty(204)
  })
}
