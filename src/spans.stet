// Stretches of a dump.
import json { Json }

// The offsets from `start` up to `end`, not including `end`.
pub data Span is Json { start: Size, end: Size }

pub spec fn covers(spans: [Span], at: Int) -> Bool {
  any span in spans { span.start <= at < span.end }
}

// Returns the marked offsets, as spans that are in order and as long as they can be.
pub fn of_marked(marks: [Bool]) -> List<Span> {
  claim every at in 0..marks.size { marks[at] == covers(result, at) }

  claim every span in result { span.start < span.end <= marks.size }
  claim every i in 1..result.size { result[i - 1].end < result[i].start }

  var spans = List<Span>(), at = 0
  while at < marks.size {
    invariant every i in 0..marks.size { covers(spans, i) == (i < at and marks[i]) }

    start = at
    while at < marks.size and marks[at] { at += 1 }

    if at > start { spans.push(Span { start, end: at }) }
    at += 1
  }

  spans
}

expect of_marked([]) == []
expect of_marked([false, false]) == []

expect of_marked([true, true, false, true])
  == [Span { start: 0, end: 2 }, Span { start: 3, end: 4 }]
