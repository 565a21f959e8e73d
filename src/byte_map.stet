// A map says what each byte of a model's dumps is. This module works one out from plain values.
import ./spans { Span }

// - `fixed`: it's the same on every board, so a donor can supply it.
// - `unit`: it belongs to one board, as a calibration value does.
// - `unknown`: there's too little evidence to say.
pub type Kind = fixed | unit | unknown

// One difference shows that a byte varies, but it takes this many boards to show that it doesn't.
pub const enough_boards = 3

// Marks each offset at which two dumps differ, and keeps the earlier marks.
pub fn mark_differences(edit varies: [Bool], one: [u8], other: [u8]) {
  require one.size == varies.size and other.size == varies.size
  claim every at in 0..varies.size { varies[at] == ((old varies)[at] or one[at] != other[at]) }

  for at in 0..varies.size { varies[at] = varies[at] or one[at] != other[at] }
}

pub fn judge(varies: Bool, boards: Int) -> Kind {
  if varies { :unit } else if boards >= enough_boards { :fixed } else { :unknown }
}

// A senior's word on what a stretch is.
pub data Correction { span: Span, kind: Kind }

// What the latest correction that covers an offset says of it, if there is one.
pub spec fn last_word(corrections: [Correction], at: Int) -> Kind? {
  claim match corrections.find_last_where(
    correction => correction.span.start <= at < correction.span.end
  ) {
    some(last) => result == corrections[last].kind
    none => result is none
  }

  last = corrections.last() else return none
  if last.span.start <= at < last.span.end { return last.kind }
  last_word(corrections[..corrections.size - 1], at)
}

// Applies corrections in order, so where two overlap, the later one wins.
pub fn correct(edit kinds: [Kind], corrections: [Correction]) {
  require every correction in corrections { correction.span.end <= kinds.size }
  claim every at in 0..kinds.size {
    kinds[at] == (last_word(corrections, at) else (old kinds)[at])
  }

  for Correction { span, kind } in corrections {
    for at in span.start..span.end { kinds[at] = kind }
  }
}

pub fn spans_of(kinds: [Kind], wanted: Kind) -> List<Span> {
  claim every at in 0..kinds.size { spans.covers(result, at) == (kinds[at] == wanted) }

  spans.of_marked(kinds.map(kind => kind == wanted))
}

expect judge(true, each(1, 2, 3)) == :unit
expect judge(false, each(0, 1, 2)) == :unknown
expect judge(false, each(3, 1000)) == :fixed

test "a difference stays marked when a later dump agrees" {
  var varies = List.filled(3, false)
  mark_differences(edit varies, "abc", "xbc")
  mark_differences(edit varies, "abc", "abx")
  expect varies == [true, false, true]
}

test "the later of two corrections wins" {
  var kinds = List.filled(4, Kind.unknown)
  correct(edit kinds, [
    Correction { span: Span { start: 0, end: 3 }, kind: :fixed },
    Correction { span: Span { start: 1, end: 2 }, kind: :unit },
  ])
  expect kinds == [:fixed, :unit, :fixed, :unknown]
}
