// Lemmas about the count of boards.
part of boards

// If alike dumps always have the same mark, then so do all of a board's.
proof fn marks_follow_chains(dumps: [Dump], marks: [Size], at: Int) {
  require marks.size == dumps.size <= 1 << 48, 0 <= at < dumps.size
  require every i in 0..dumps.size {
    every j in 0..dumps.size {
      if are_alike(dumps[i], dumps[j]) { marks[i] == marks[j] }
    }
  }

  claim every j in 0..dumps.size {
    if are_one_board(dumps, dumps[at], dumps[j]) { marks[at] == marks[j] }
  }

  pile = dumps.filter(read => marks.get(dumps.find(read) else -1) == marks.get(at))

  // The pile has just the dumps with that one's mark.
  prove every i in 0..dumps.size { pile.has(dumps[i]) == (marks[i] == marks[at]) }

  // So this pile separates that dump from each one that has another mark.
  prove stands_apart(pile, dumps)
}

// The count depends only on which dumps there are, and not on their order.
pub proof fn order_is_ignored(dumps: [Dump], shuffled: [Dump]) {
  require is_permutation(dumps, shuffled)
  claim if count(dumps) returns one and count(shuffled) returns other { one == other }

  prove every a: List<Dump> {
    every b: List<Dump> {
      if has_each_board_once(a, dumps) and has_each_board_once(b, shuffled) { a.size == b.size }
    }
  } by {
    no_more_boards(a, dumps, b, shuffled)
    no_more_boards(b, shuffled, a, dumps)
  }
}

// Each of `picked` is of the same board as a different one of `others`.
proof fn no_more_boards(picked: [Dump], dumps: [Dump], others: [Dump], shuffled: [Dump]) {
  require is_permutation(dumps, shuffled)
  require has_each_board_once(picked, dumps), has_each_board_once(others, shuffled)
  claim picked.size <= others.size

  prove every pick in picked {
    any other in others { are_one_board(dumps, pick, other) }
  }

  pigeonhole_in_range(
    picked,
    pick => others.find_where(other => are_one_board(dumps, pick, other)) else -1,
    0,
    others.size,
  )
}
