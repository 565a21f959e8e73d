// Counts the boards that some dumps came from. Two reads of one board agree on its calibration, so
// they mustn't pass for two boards.
part proofs/boards

import graph
import ./dump { Dump }

pub spec fn are_alike(one: Dump, other: Dump) -> Bool {
  one.sha256 == other.sha256 or (one.serial is not none and one.serial == other.serial)
}

// No dump in the pile is like one outside it.
pub spec fn stands_apart(pile: [Dump], dumps: [Dump]) -> Bool {
  every one in dumps {
    every other in dumps {
      if are_alike(one, other) { pile.has(one) == pile.has(other) }
    }
  }
}

// No such pile separates these two, which is to say that a chain of alike dumps links them.
pub spec fn are_one_board(dumps: [Dump], one: Dump, other: Dump) -> Bool {
  every pile: List<Dump> {
    if stands_apart(pile, dumps) { pile.has(one) == pile.has(other) }
  }
}

pub spec fn has_each_board_once(picked: [Dump], dumps: [Dump]) -> Bool {
  (every pick in picked { dumps.has(pick) })
    and (every read in dumps {
      any pick in picked { are_one_board(dumps, read, pick) }
    })
    and every j in 0..picked.size {
      every i in 0..j { not are_one_board(dumps, picked[i], picked[j]) }
    }
}

pub spec fn is_count(boards: Int, dumps: [Dump]) -> Bool {
  any picked: List<Dump> { has_each_board_once(picked, dumps) and picked.size == boards }
}

// Dumps that share a serial or their bytes count once, and so do those that other dumps link.
pub fn count(dumps: [Dump]) -> Int {
  claim is_count(result, dumps)
  claim result <= dumps.size

  first_reads = first_read_of_each(dumps)
  var boards = 0

  // For the proof: each board's first dump, and where it is.
  spec var starts = List<Size>()
  spec var picked = List<Dump>()
  for at, first in first_reads {
    invariant boards == picked.size and boards == starts.size and boards <= at
    invariant every i in 0..boards {
      starts[i] < at and first_reads[starts[i]] == starts[i] and picked[i] == dumps[starts[i]]
    }

    invariant every j in 0..boards {
      every i in 0..j { starts[i] < starts[j] }
    }

    invariant every i in 0..at {
      if first_reads[i] == i { picked.has(dumps[i]) }
    }

    if first == at {
      boards += 1
      spec starts = starts + [at]
      spec picked = picked + [dumps[at]]
    }
  }

  boards
}

// Returns, for each dump, the position of the first dump of its board.
fn first_read_of_each(dumps: [Dump]) -> List<Size> {
  claim result.size == dumps.size
  claim every first in result { first < dumps.size and result[first] == first }
  claim every i in 0..dumps.size {
    every j in 0..dumps.size {
      (result[i] == result[j]) == are_one_board(dumps, dumps[i], dumps[j])
    }
  }

  var boards = graph.UnionFind(), by_sha256 = Map<Text, Size>(), by_serial = Map<Text, Size>()
  for at, read in dumps {
    invariant every i in 0..dumps.size {
      0 <= boards.smallest_in_set(i) < dumps.size
        and boards.smallest_in_set(boards.smallest_in_set(i)) == boards.smallest_in_set(i)
        and are_one_board(dumps, dumps[i], dumps[boards.smallest_in_set(i)])
    }

    invariant every sha256, i in by_sha256 { i < at and dumps[i].sha256 == sha256 }
    invariant every serial, i in by_serial { i < at and dumps[i].serial == serial }
    invariant every i in 0..at {
      by_sha256.get(dumps[i].sha256) is some(j)
        and boards.smallest_in_set(i) == boards.smallest_in_set(j)
    }

    invariant every i in 0..at {
      if dumps[i].serial is some(serial) {
        by_serial.get(serial) is some(j) and boards.smallest_in_set(i) == boards.smallest_in_set(j)
      }
    }

    if by_sha256.put(read.sha256, at) is some(earlier) { _ = boards.union(earlier, at) }
    serial = read.serial else continue
    if by_serial.put(serial, at) is some(earlier) { _ = boards.union(earlier, at) }
  }

  first_reads = boards.labels(dumps.size)
  prove every i in 0..dumps.size {
    every j in 0..dumps.size {
      if are_one_board(dumps, dumps[i], dumps[j]) { first_reads[i] == first_reads[j] }
    }
  } by {
    marks_follow_chains(dumps, first_reads, i)
  }

  first_reads
}
