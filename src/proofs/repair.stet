// Lemmas about repairs.
part of repair

proof fn three_boards_are_apart(state: State, ids: [Text], count: Int) {
  require every id in ids { state.dumps.row(id) is not none }
  require boards.is_count(count, evidence.labels_in(state, ids))
  claim if count >= 3 { has_three_apart(state, ids) }

  dumps = evidence.labels_in(state, ids)
  prove every picked: List<Dump> {
    if boards.has_each_board_once(picked, dumps) and picked.size >= 3 {
      has_three_apart(state, ids)
    }
  } by {
    prove dumps.has(picked[0]) and dumps.has(picked[1]) and dumps.has(picked[2])
    a = ids[dumps.find(picked[0]) else 0]
    b = ids[dumps.find(picked[1]) else 0]
    c = ids[dumps.find(picked[2]) else 0]

    // Any two that shared a serial or a SHA-256 would be of one board.
    prove not boards.are_one_board(dumps, picked[0], picked[1])
    prove not boards.are_one_board(dumps, picked[0], picked[2])
    prove not boards.are_one_board(dumps, picked[1], picked[2])
    prove are_apart(state, a, b) and are_apart(state, a, c) and are_apart(state, b, c)
  }
}
