// Chooses a donor for a damaged dump, and works out its repair.
import error
import ./dump { Dump }
import ./evidence { LearnedMap }
import ./graft
import ./state { Report, State }

// A repair that hasn't been saved yet.
pub data Draft { customer: Dump, bytes: List<u8>, report: Report, map: LearnedMap }

// Without a `wanted` donor, this takes the newest dump that's evidence.
fn choose_donor(state: State, customer: Dump, wanted: Text?) -> Text {
  candidates = evidence.ids_for(state, customer.layout())
  id = wanted else {
    return candidates.last()
      else fail error.conflict("there's no healthy dump of this model and length", code: "no_donor")
  }

  donor = state.dumps.get(id) else fail error.not_found("there's no such donor")
  if donor.layout() != customer.layout() {
    fail error.conflict("the donor has to match in model and length", code: "donor_mismatch")
  }

  if not candidates.has(id) {
    fail error.conflict(
      "the donor has to be a healthy dump that isn't withdrawn",
      code: "donor_not_healthy",
    )
  }

  id
}

pub fn draft(state: State, damaged: Str, wanted_donor: Text?) -> Draft {
  customer = state.dumps.get(damaged) else fail error.not_found("there's no such dump")
  if customer.condition is not :damaged {
    fail error.conflict("only a damaged dump can be repaired", code: "not_damaged")
  }

  donor = choose_donor(state, customer, wanted_donor)
  map = evidence.learn(state, customer.layout())
  grafted = graft.graft(map.kinds, customer: state.bytes_of(damaged), donor: state.bytes_of(donor))
  report = Report { damaged, donor, boards: map.boards, findings: grafted.findings }
  Draft { customer, bytes: grafted.bytes, report, map }
}
