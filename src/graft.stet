// Makes a repair file from a map and two dumps.
import ./byte_map { Kind }
import ./spans { Span }

// - `unit`: what was kept from the customer's dump because it belongs to their board.
// - `unjudged`: what was kept from it for lack of evidence, and so may still be damaged.
// - `changed`: where the repair file differs from it.
pub data Findings { unit: List<Span>, unjudged: List<Span>, changed: List<Span> }

// Returns whether a file is the donor's, with the customer's bytes in each stretch that was kept.
// This checks what `graft` made, so it shares no code with it.
pub fn Findings.account_for(self, file: [u8], customer: [u8], donor: [u8]) -> Bool {
  claim result
    == (file.size == customer.size
      and file.size == donor.size
      and (every span in @unit { span.end <= file.size })
      and (every span in @unjudged { span.end <= file.size })
      and every at in 0..file.size {
        is_kept = spans.covers(@unit, at) or spans.covers(@unjudged, at)
        file[at] == if is_kept { customer[at] } else { donor[at] }
      })

  var expected = copy donor
  customer.size == donor.size
    and copy_stretches(edit expected, customer, @unit)
    and copy_stretches(edit expected, customer, @unjudged)
    and expected == file
}

// Returns false if a stretch runs past the end.
fn copy_stretches(edit to: [u8], from: [u8], stretches: [Span]) -> Bool {
  require to.size == from.size
  claim result == every span in stretches { span.end <= from.size }
  claim if result {
    every at in 0..to.size {
      to[at] == if spans.covers(stretches, at) { from[at] } else { (old to)[at] }
    }
  }

  for span in stretches {
    if span.end > from.size { return false }
    for at in span.start..span.end { to[at] = from[at] }
  }

  true
}

pub data Grafted { bytes: List<u8>, findings: Findings }

pub spec fn is_graft(
  bytes: [u8],
  findings: Findings,
  kinds: [Kind],
  customer: [u8],
  donor: [u8],
) -> Bool {
  bytes.size == kinds.size
    and customer.size == kinds.size
    and donor.size == kinds.size
    and every at in 0..kinds.size {
      bytes[at] == (if kinds[at] is :fixed { donor[at] } else { customer[at] })
        and spans.covers(findings.unit, at) == (kinds[at] is :unit)
        and spans.covers(findings.unjudged, at) == (kinds[at] is :unknown)
        and spans.covers(findings.changed, at) == (bytes[at] != customer[at])
    }
}

pub fn graft(kinds: [Kind], customer: [u8], donor: [u8]) -> Grafted {
  require customer.size == kinds.size and donor.size == kinds.size
  claim is_graft(result.bytes, result.findings, kinds, customer, donor)

  bytes = List.filled_by(kinds.size, at => match kinds[at] {
    :fixed => donor[at]
    :unit | :unknown => customer[at]
  })

  findings = Findings {
    unit: byte_map.spans_of(kinds, :unit),
    unjudged: byte_map.spans_of(kinds, :unknown),
    changed: spans.of_marked(List.filled_by(kinds.size, at => bytes[at] != customer[at])),
  }

  Grafted { bytes, findings }
}

test "only fixed bytes come from the donor" {
  grafted = graft([:fixed, :fixed, :unit, :unknown], customer: "Abcd", donor: "ABCD")
  expect grafted.bytes == "ABcd".bytes
  expect grafted.findings == Findings {
    unit: [Span { start: 2, end: 3 }],
    unjudged: [Span { start: 3, end: 4 }],
    changed: [Span { start: 1, end: 2 }],
  }
}
