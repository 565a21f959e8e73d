// Which dumps count as evidence, and what they show.
import ./boards
import ./byte_map { Correction, Kind }
import ./checksums { Checksum, Declared }
import ./dump { Dump, Layout }
import ./state { State }
import ./verdicts { Verdicts }

// It would be evidence if its map had no checksums.
pub spec fn is_candidate(state: State, layout: Layout, id: Text) -> Bool {
  state.dumps.row(id) is some(labels)
    and labels.condition is :healthy
    and labels.model == layout.model
    and labels.length == layout.length
    and state.withdrawals.row(id) is none
}

pub spec fn is_evidence(state: State, layout: Layout, id: Text) -> Bool {
  is_candidate(state, layout, id) and state.accepts(layout, id)
}

pub spec fn byte_at(state: State, id: Text, at: Int) -> u8? {
  bytes = try state.contents.row(id)
  bytes.get(at)
}

pub spec fn all_agree(state: State, ids: [Text], at: Int) -> Bool {
  every i in 0..ids.size { byte_at(state, ids[i], at) == byte_at(state, ids[0], at) }
}

pub spec fn labels_in(state: State, ids: [Text]) -> [Dump] {
  claim if every id in ids { state.dumps.row(id) is not none } {
    result.size == ids.size and every i in 0..ids.size { state.dumps.row(ids[i]) == result[i] }
  }

  ids.filter_map(id => state.dumps.row(id))
}

fn candidates_for(state: State, layout: Layout) -> List<Text> {
  claim every id: Text { result.has(id) == is_candidate(state, layout, id) }

  state.dumps
    .all_with_key(it => it.healthy, layout)
    .keys()
    .filter(id => not state.withdrawals.has(id))
}

fn checksums_to_pass(state: State, layout: Layout) -> List<Checksum> {
  claim every id: Text {
    verdicts.all_pass(state, id, result) == state.accepts(layout, id)
  }

  state.checksums_for(layout).map(declared => declared.checksum)
}

// Tries a map's checksums, and any that are proposed, on each dump that could be its evidence.
pub fn try_checksums(state: State, layout: Layout, proposed: [Checksum] = []) -> Verdicts {
  claim identical(result.read_from, state)

  wanted = checksums_to_pass(state, layout) + proposed
  Verdicts.on(state, candidates_for(state, layout), wanted)
}

// Returns the ids of the dumps that a map is learned from, oldest first. `known` only saves time.
pub fn ids_for(state: State, layout: Layout, known: Verdicts) -> List<Text> {
  claim every id in result { is_candidate(state, layout, id) }
  claim if state.keeps_dumps_of(known.read_from) {
    every id: Text { result.has(id) == is_evidence(state, layout, id) }
  }

  wanted = checksums_to_pass(state, layout)
  known.passing(state, candidates_for(state, layout), wanted)
}

// Returns the ids of the dumps that only a checksum keeps out of the evidence, oldest first.
pub fn failing_ids(state: State, layout: Layout, known: Verdicts) -> List<Text> {
  claim if state.keeps_dumps_of(known.read_from) {
    every id: Text {
      result.has(id) == (is_candidate(state, layout, id) and not is_evidence(state, layout, id))
    }
  }

  passing = Set.of(ids_for(state, layout, known))
  candidates_for(state, layout).filter(id => not passing.has(id))
}

// Returns whether the dumps differ at each offset. It holds only two of them in memory at a time.
fn find_variation(state: State, ids: [Text], length: Size) -> List<Bool> {
  claim result.size == length
  claim every id in ids { state.contents.row(id) is not none }
  claim every at in 0..length { result[at] == not all_agree(state, ids, at) }

  var varies = List.filled(length, false)
  first = state.bytes_of(ids.first() else return varies)
  for next in 1..ids.size {
    byte_map.mark_differences(edit varies, first, state.bytes_of(ids[next]))
  }

  varies
}

// What the correction that's saved under this id says of an offset, if it covers it.
pub spec fn saved_word(state: State, layout: Layout, id: Text, at: Int) -> Kind? {
  Correction { span, kind } = (try state.corrections.row((layout, id))).correction
  if span.start <= at < span.end { kind } else { none }
}

// `word` is what the newest of this map's saved corrections to cover an offset says of it. It's
// none only if none of them covers it.
pub spec fn is_newest_word(word: Kind?, state: State, layout: Layout, at: Int) -> Bool {
  if word is none {
    return every id: Text { saved_word(state, layout, id, at) is none }
  }

  any id: Text {
    saved_word(state, layout, id, at) == word and every later: Text {
      if id < later { saved_word(state, layout, later, at) is none }
    }
  }
}

fn corrections_to_apply(state: State, layout: Layout) -> List<Correction> {
  claim every at in 0..layout.length {
    is_newest_word(byte_map.last_word(result, at), state, layout, at)
  }

  state.corrections_for(layout).map(((_, saved)) => saved.correction)
}

pub data LearnedMap {
  evidence: List<Text>,
  corrections: List<Correction>,
  checksums: List<Declared>,
  boards: Int,
  kinds: List<Kind>,
}

pub spec fn LearnedMap.is_corrected(self) -> Bool {
  every at in 0..@kinds.size {
    if byte_map.last_word(@corrections, at) is some(kind) { @kinds[at] == kind }
  }
}

pub spec fn LearnedMap.is_learned_from(self, state: State, layout: Layout) -> Bool {
  @kinds.size == layout.length
    and state.has_checksums(layout, @checksums)
    and @boards <= @evidence.size
    and (every id in @evidence { state.contents.row(id) is not none })
    and boards.is_count(@boards, labels_in(state, @evidence))
    and (every id: Text { @evidence.has(id) == is_evidence(state, layout, id) })
    and (every at in 0..layout.length {
      is_newest_word(byte_map.last_word(@corrections, at), state, layout, at)
    })
    and every at in 0..layout.length {
      if byte_map.last_word(@corrections, at) is some(kind) {
        @kinds[at] == kind
      } else if not all_agree(state, @evidence, at) {
        @kinds[at] is :unit
      } else {
        if @boards >= 3 { @kinds[at] is :fixed } else { @kinds[at] is :unknown }
      }
    }
}

// A map isn't saved. It's worked out each time, so it can't fall behind the dumps.
pub fn learn(state: State, layout: Layout, known: Verdicts) -> LearnedMap {
  claim if state.keeps_dumps_of(known.read_from) { result.is_learned_from(state, layout) }

  evidence = ids_for(state, layout, known)
  labels = evidence.map(id => state.labels_of(id))
  board_count = boards.count(labels)
  var kinds = find_variation(state, evidence, layout.length)
    .map(varies => byte_map.judge(varies, board_count))

  corrections = corrections_to_apply(state, layout)
  byte_map.correct(edit kinds, corrections)
  LearnedMap {
    evidence,
    corrections,
    checksums: state.checksums_for(layout),
    boards: board_count,
    kinds,
  }
}

// Returns whether nothing that this map came from has changed.
pub fn LearnedMap.is_current(self, state: State, layout: Layout, known: Verdicts) -> Bool {
  claim if result
      and @is_learned_from(known.read_from, layout)
      and state.keeps_dumps_of(known.read_from) {
    @is_learned_from(state, layout)
  }

  // The checksums come first, since every dump would have to be read for a new one.
  @checksums == state.checksums_for(layout)
    and @evidence == ids_for(state, layout, known)
    and @corrections == corrections_to_apply(state, layout)
}

// Returns the id of the newest dump in a map's evidence that has this dump's serial.
pub fn newest_with_serial_of(state: State, map: LearnedMap, original: Str) -> Text? {
  claim if result is none and state.dumps.row(original)?.serial is some(serial) {
    every id in map.evidence { state.dumps.row(id) is some(read) and read.serial != serial }
  }

  serial = try state.labels_of(original).serial
  map.evidence.last_where(id => state.labels_of(id).serial == serial)
}

// Returns the id of the newest dump in its map's evidence that has this dump's bytes.
//
// Searching a LearnedMap would give the same answer. But that rests on verdicts from before the
// change, and the proof that no route repairs a dump against itself sees only the change. So this
// finds the copies afresh. They pass the checksums just if the original does, so only it is read.
pub fn newest_with_bytes_of(state: State, original: Str) -> Text? {
  newest = try newest_copy(state, state.labels_of(original))
  if state.passes_checksums(original) { newest } else { none }
}

spec fn is_candidate_copy(state: State, original: Dump, id: Text) -> Bool {
  is_candidate(state, original.layout(), id) and state.dumps.row(id)?.sha256 == original.sha256
}

fn newest_copy(state: State, original: Dump) -> Text? {
  claim if result is some(id) { is_candidate_copy(state, original, id) }
  claim every id: Text {
    if is_candidate_copy(state, original, id) { result is some(newest) and id <= newest }
  }

  candidates_for(state, original.layout())
    .last_where(id => state.labels_of(id).sha256 == original.sha256)
}
