import random
import ./dump { Label }
import ./samples

fn read_of(serial: Label?, bytes: Str) -> Dump { samples.labels(:healthy, bytes, serial) }

test "dumps that share a serial or their bytes count as one board" {
  expect count([]) == 0
  expect count([read_of(none, "x"), read_of("A", "y"), read_of("B", "z")]) == 3
  expect count([read_of(none, "x"), read_of(none, "y"), read_of(none, "x")]) == 2
  expect count([read_of("A", "x"), read_of("A", "y"), read_of("A", "z")]) == 1
  expect count([read_of("A", "x"), read_of("B", "x"), read_of("C", "x")]) == 1
}

test "dumps that were saved again with their serial count as one board" {
  unnamed = [read_of(none, "x"), read_of(none, "y"), read_of(none, "z")]
  expect count(unnamed + [read_of("A", "x"), read_of("A", "y"), read_of("A", "z")]) == 1
}

test "a later dump can show that earlier ones were of one board" {
  apart: List<Dump> = [read_of("A", "x"), read_of("B", "y"), read_of("C", "z")]
  links: List<Dump> = [read_of("A", "y"), read_of("B", "z")]
  expect count(links + apart) == 1
  expect count(apart + links) == 1
}

// There are few values, so that dumps often share one.
type Name = Int where 0 <= it < 6
data Read { serial: Name?, bytes: Name }

fn Read.labels(self) -> Dump {
  read_of(if @serial is some(serial) { Label.of("{serial}") } else { none }, "{@bytes}")
}

// Sorts the reads into piles, and merges every pile that a new read shares something with.
fn count_piles(reads: [Read]) -> Int {
  var piles = List<List<Read>>()
  for new in reads {
    var merged: List<Read> = [new], others = List<List<Read>>()
    for pile in piles {
      shares = pile.any(other => {
        other.bytes == new.bytes or (new.serial is not none and other.serial == new.serial)
      })

      if shares { merged.extend(pile) } else { others.push(pile) }
    }

    piles = others + [merged]
  }

  piles.size
}

test "the count matches a plain model, in any order of upload" (reads: [Read], seed: u64) {
  var dumps = reads.map(read => read.labels()), rng = random.new(seed)
  expect count(dumps) == count_piles(reads)
  rng.shuffle(edit dumps)
  expect count(dumps) == count_piles(reads)
}
