// Remembers which dumps pass which checksums. Finding that out reads each dump, which can take too
// long for a change, since others wait for it. So a route does it first, and its change reads only
// what it has no verdict on. A dump never changes, so a verdict can't go out of date.
import ./checksums { Checksum }
import ./state { State }

pub spec fn all_pass(state: State, id: Text, wanted: [Checksum]) -> Bool {
  opaque
  every checksum in wanted { state.dump_passes(id, checksum) }
}

pub type Verdicts { known: Map<(Text, Checksum), Bool>, pub readonly read_from: ProofOnly<State> }
  claim every (id, checksum), verdict in @known {
    @read_from.contents.row(id) is not none and verdict == @read_from.dump_passes(id, checksum)
  }

pub fn Verdicts.empty(state: State) -> Verdicts {
  Verdicts { known: Map(), read_from: proof_only(state) }
}

pub fn Verdicts.on(state: State, ids: [Text], wanted: [Checksum]) -> Verdicts {
  claim identical(result.read_from, state)

  if wanted.is_empty() { return Verdicts.empty(state) }
  var known = Map<(Text, Checksum), Bool>()
  for id in ids {
    bytes = state.bytes_of(id)
    for checksum in wanted { known[(id, checksum)] = checksum.passes(bytes) }
  }

  Verdicts { known, read_from: proof_only(state) }
}

fn Verdicts.passes(self, state: State, id: Text, wanted: [Checksum]) -> Bool {
  claim if state.keeps_dumps_of(@read_from) { result == all_pass(state, id, wanted) }

  if wanted.all(checksum => @known.has((id, checksum))) {
    return wanted.all(checksum => @known.get((id, checksum)) == true)
  }

  bytes = state.bytes_of(id)
  wanted.all(checksum => @known.get((id, checksum)) else checksum.passes(bytes))
}

// Returns the dumps that pass all of these checksums, in the same order.
pub fn Verdicts.passing(self, state: State, ids: [Text], wanted: [Checksum]) -> List<Text> {
  claim every id in result { ids.has(id) }
  claim if state.keeps_dumps_of(@read_from) {
    every id: Text {
      result.has(id) == (ids.has(id) and all_pass(state, id, wanted))
    }
  }

  ids.filter(id => @passes(state, id, wanted))
}
