// Which dumps count as evidence, and what they show.
import ./byte_map { Correction, Kind }
import ./dump { Dump, Layout }
import ./state { State }

// Returns the ids of the dumps that a map is learned from, oldest first.
pub fn ids_for(state: State, layout: Layout) -> List<Text> {
  state.dumps
    .all_with_key(it => it.healthy, layout)
    .keys()
    .filter(id => not state.withdrawals.has(id))
}

// Counts the boards that these dumps came from. Two reads of one board agree on its calibration, so
// dumps that share a serial or have the same bytes count once.
fn count_boards(dumps: [Dump]) -> Int {
  var serials = Set<Text>(), checksums = Set<Text>(), boards = 0

  // Those with serials go first, since they can show that the others are all of one board.
  for read in dumps.sorted_by(read => read.serial is none) {
    is_known = checksums.has(read.sha256) or (read.serial is some(serial) and serials.has(serial))
    if not is_known { boards += 1 }
    checksums.add(read.sha256)
    if read.serial is some(serial) { serials.add(serial) }
  }

  boards
}

// Returns whether the dumps differ at each offset. It holds only two of them in memory at a time.
fn find_variation(state: State, ids: [Text], length: Size) -> List<Bool> {
  var varies = List.filled(length, false)
  first = state.bytes_of(ids.first() else return varies)
  for id in ids[1..] {
    byte_map.mark_differences(edit varies, first, state.bytes_of(id))
  }

  varies
}

// Returns a map's corrections, oldest first.
pub fn corrections_for(state: State, layout: Layout) -> List<Correction> {
  state.corrections.all().under(layout).values().map(saved => saved.correction)
}

pub data LearnedMap {
  evidence: List<Text>,
  corrections: List<Correction>,
  boards: Int,
  kinds: List<Kind>,
}

// A map isn't saved. It's worked out each time, so it can't fall behind the dumps.
pub fn learn(state: State, layout: Layout) -> LearnedMap {
  evidence = ids_for(state, layout)
  boards = count_boards(evidence.map(id => state.labels_of(id)))
  var kinds =
    find_variation(state, evidence, layout.length).map(varies => byte_map.judge(varies, boards))

  corrections = corrections_for(state, layout)
  byte_map.correct(edit kinds, corrections)
  LearnedMap { evidence, corrections, boards, kinds }
}

// Returns whether nothing that this map came from has changed.
pub fn LearnedMap.is_current(self, state: State, layout: Layout) -> Bool {
  @evidence == ids_for(state, layout) and @corrections == corrections_for(state, layout)
}
