// Chooses a donor for a damaged dump, and works out its repair.
part proofs/repair

import error
import ./boards
import ./byte_map
import ./dump { Dump, Layout }
import ./evidence { LearnedMap }
import ./graft
import ./state { Report, State }

// A repair that hasn't been saved yet.
pub data Draft { customer: Dump, bytes: List<u8>, report: Report, map: LearnedMap }

// Without a `wanted` donor, this takes the newest dump that's evidence.
fn choose_donor(state: State, customer: Dump, wanted: Text?) -> Text {
  claim if succeeds { evidence.is_evidence(state, customer.layout(), result) }

  candidates = evidence.ids_for(state, customer.layout())
  id = wanted else {
    return candidates.last()
      else fail error.conflict("there's no healthy dump of this model and length", code: "no_donor")
  }

  donor = state.dumps.get(id) else fail error.not_found("there's no such donor")
  if donor.layout() != customer.layout() {
    fail error.conflict("the donor has to match in model and length", code: "donor_mismatch")
  }

  if not candidates.has(id) {
    fail error.conflict(
      "the donor has to be a healthy dump that isn't withdrawn",
      code: "donor_not_healthy",
    )
  }

  id
}

spec fn are_apart(state: State, one: Text, other: Text) -> Bool {
  state.dumps.row(one) is some(a)
    and state.dumps.row(other) is some(b)
    and a.sha256 != b.sha256
    and (a.serial is none or b.serial is none or a.serial != b.serial)
}

// Three of these dumps have neither a serial nor a checksum in common.
spec fn has_three_apart(state: State, ids: [Text]) -> Bool {
  any a in ids {
    any b in ids {
      any c in ids {
        are_apart(state, a, b) and are_apart(state, a, c) and are_apart(state, b, c)
      }
    }
  }
}

spec fn is_protected(state: State, layout: Layout, at: Int) -> Bool {
  any id: Text {
    evidence.saved_word(state, layout, id, at) is some(:unit | :unknown) and every later: Text {
      if id < later { evidence.saved_word(state, layout, later, at) != :fixed }
    }
  }
}

pub fn draft(state: State, damaged: Str, wanted_donor: Text?) -> Draft {
  claim if succeeds {
    state.dumps.row(damaged) == result.customer
      and result.map.is_learned_from(state, result.customer.layout())
      and evidence.is_evidence(state, result.customer.layout(), result.report.donor)
      and state.contents.row(damaged) is some(own)
      and state.contents.row(result.report.donor) is some(donated)
      and graft.is_graft(result.bytes, result.report.findings, result.map.kinds, own, donated)
  }

  // The harm: a customer's byte is lost only on a senior's word, or if all the healthy dumps have
  // the byte that replaces it, and three of them are of different boards.
  claim if succeeds and state.contents.row(damaged) is some(own) {
    every at in 0..own.size {
      if result.bytes[at] != own[at] and byte_map.last_word(result.map.corrections, at) != :fixed {
        result.map.evidence.size >= 3
          and has_three_apart(state, result.map.evidence)
          and every id in result.map.evidence {
            evidence.byte_at(state, id, at) == result.bytes[at]
          }
      }
    }
  }

  // Nor is one lost that a saved correction protects, unless a newer one calls it fixed.
  claim if succeeds and state.contents.row(damaged) is some(own) {
    every at in 0..own.size {
      if is_protected(state, result.customer.layout(), at) { result.bytes[at] == own[at] }
    }
  }

  customer = state.dumps.get(damaged) else fail error.not_found("there's no such dump")
  if customer.condition is not :damaged {
    fail error.conflict("only a damaged dump can be repaired", code: "not_damaged")
  }

  donor = choose_donor(state, customer, wanted_donor)
  map = evidence.learn(state, customer.layout())
  proof three_boards_are_apart(state, map.evidence, map.boards)
  grafted = graft.graft(map.kinds, customer: state.bytes_of(damaged), donor: state.bytes_of(donor))
  report = Report { damaged, donor, boards: map.boards, findings: grafted.findings }
  Draft { customer, bytes: grafted.bytes, report, map }
}
