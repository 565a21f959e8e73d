// The routes that show a model's map.
import error
import json { Json }
import server/http { Request, SignedIn, WithSlashes }
import server/verbs { Verbs }
import ./byte_map
import ./dump { Layout, Length }
import ./evidence
import ./spans { Span }
import ./state { database }

// A model's name may have a slash, which is sent as %2F.
pub fn add_routes(edit router: http.Router<Text>) { router.read("GET /maps/:model*/:length", show) }

fn layout_in(model: WithSlashes, length: Length) -> Layout {
  Layout { model: error.found(dump.read_label(model.text)), length }
}

data MapView is Json {
  model: Text,
  length: Int,
  evidence: List<Text>,
  boards: Int,
  fixed: List<Span>,
  unit: List<Span>,
  unknown: List<Span>,
}

fn show(_: SignedIn<Text>, request: Request, model: WithSlashes, length: Length) -> MapView {
  layout = layout_in(model, length)
  database.read(request, state => {
    map = evidence.learn(state, layout)
    MapView {
      model: layout.model,
      length,
      evidence: map.evidence,
      boards: map.boards,
      fixed: byte_map.spans_of(map.kinds, :fixed),
      unit: byte_map.spans_of(map.kinds, :unit),
      unknown: byte_map.spans_of(map.kinds, :unknown),
    }
  })
}
