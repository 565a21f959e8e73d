// Makes a repair file from a map and two dumps.
import ./byte_map { Kind }
import ./spans { Span }

// - `unit`: what was kept from the customer's dump because it belongs to their board.
// - `unjudged`: what was kept from it for lack of evidence, and so may still be damaged.
// - `changed`: where the repair file differs from it.
pub data Findings { unit: List<Span>, unjudged: List<Span>, changed: List<Span> }

pub data Grafted { bytes: List<u8>, findings: Findings }

pub spec fn is_graft(
  bytes: [u8],
  findings: Findings,
  kinds: [Kind],
  customer: [u8],
  donor: [u8],
) -> Bool {
  bytes.size == kinds.size
    and customer.size == kinds.size
    and donor.size == kinds.size
    and every at in 0..kinds.size {
      bytes[at] == (if kinds[at] is :fixed { donor[at] } else { customer[at] })
        and spans.covers(findings.unit, at) == (kinds[at] is :unit)
        and spans.covers(findings.unjudged, at) == (kinds[at] is :unknown)
        and spans.covers(findings.changed, at) == (bytes[at] != customer[at])
    }
}

pub fn graft(kinds: [Kind], customer: [u8], donor: [u8]) -> Grafted {
  require customer.size == kinds.size and donor.size == kinds.size
  claim is_graft(result.bytes, result.findings, kinds, customer, donor)

  bytes = List.filled_by(kinds.size, at => match kinds[at] {
    :fixed => donor[at]
    :unit | :unknown => customer[at]
  })

  findings = Findings {
    unit: byte_map.spans_of(kinds, :unit),
    unjudged: byte_map.spans_of(kinds, :unknown),
    changed: spans.of_marked(List.filled_by(kinds.size, at => bytes[at] != customer[at])),
  }

  Grafted { bytes, findings }
}

test "only fixed bytes come from the donor" {
  grafted = graft([:fixed, :fixed, :unit, :unknown], customer: "Abcd", donor: "ABCD")
  expect grafted.bytes == "ABcd".bytes
  expect grafted.findings == Findings {
    unit: [Span { start: 2, end: 3 }],
    unjudged: [Span { start: 3, end: 4 }],
    changed: [Span { start: 1, end: 2 }],
  }
}
