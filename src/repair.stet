// Chooses a donor for a damaged dump, works out its repair, and saves that.
part proofs/repair

import error
import ./boards
import ./byte_map { Kind }
import ./checksums
import ./dump { Dump, Layout }
import ./evidence { LearnedMap }
import ./graft { Findings }
import ./state { Report, State }
import ./verdicts { Verdicts }

// These are the map's kinds, except that a byte of a sound block is unknown if the evidence alone
// would have had it changed.
pub spec fn spares_sound_blocks(kinds: [Kind], map: LearnedMap, own: [u8], donated: [u8]) -> Bool {
  kinds.size == map.kinds.size and every at in 0..kinds.size {
    is_spared = map.kinds[at] is :fixed
      and own.get(at) != donated.get(at)
      and checksums.is_in_sound_block(map.checksums, own, at)
      and byte_map.last_word(map.corrections, at) != :fixed
    kinds[at] == if is_spared { :unknown } else { map.kinds[at] }
  }
}

fn spare_sound_blocks(map: LearnedMap, own: [u8], donated: [u8]) -> List<Kind> {
  require own.size == map.kinds.size and donated.size == map.kinds.size
  proved require map.is_corrected()
  claim spares_sound_blocks(result, map, own, donated)

  if map.checksums.is_empty() { return map.kinds }
  is_sound = checksums.find_sound(map.checksums, own)
  var kinds = List.filled_by(own.size, at => {
    would_change = map.kinds[at] is :fixed and own[at] != donated[at]
    if would_change and is_sound[at] { Kind.unknown } else { map.kinds[at] }
  })

  // A senior's word wins over a checksum too.
  byte_map.correct(edit kinds, map.corrections)
  kinds
}

spec fn follows_map(
  bytes: [u8],
  findings: Findings,
  map: LearnedMap,
  own: [u8],
  donated: [u8],
) -> Bool {
  opaque
  any kinds: List<Kind> {
    spares_sound_blocks(kinds, map, own, donated)
      and graft.is_graft(bytes, findings, kinds, own, donated)
  }
}

fn follow_map(map: LearnedMap, own: [u8], donated: [u8]) -> graft.Grafted {
  proved require map.is_corrected()
  claim follows_map(result.bytes, result.findings, map, own, donated)
  claim result.bytes.size == own.size and donated.size == own.size and map.kinds.size == own.size
  claim every at in 0..own.size {
    if result.bytes[at] != own[at] {
      map.kinds[at] is :fixed
        and result.bytes[at] == donated[at]
        and (byte_map.last_word(map.corrections, at) == :fixed
          or not checksums.is_in_sound_block(map.checksums, own, at))
    }
  }

  graft.graft(spare_sound_blocks(map, own, donated), customer: own, donor: donated)
}

// This file and report are right for the dumps, corrections and checksums that are in this state.
pub spec fn is_repair(state: State, bytes: [u8], report: Report, map: LearnedMap) -> Bool {
  state.dumps.row(report.damaged) is some(customer)
    and customer.condition is :damaged
    and map.is_learned_from(state, customer.layout())
    and report.boards == map.boards
    and checksums.are_readings(report.checksums, map.checksums, bytes)
    and evidence.is_evidence(state, customer.layout(), report.donor)
    and state.contents.row(report.damaged) is some(own)
    and state.contents.row(report.donor) is some(donated)
    and follows_map(bytes, report.findings, map, own, donated)
}

// A repair that hasn't been saved yet. No other module can make one, or alter it on its way to
// `save`.
pub type Draft {
  pub readonly bytes: List<u8>,
  pub readonly report: Report,
  sha256: Text,
  map: LearnedMap,
  known: Verdicts,
  read_from: ProofOnly<State>,
}
  claim is_repair(@read_from, @bytes, @report, @map)
  claim dump.is_sha256_of(@sha256, @bytes)
  claim identical(@known.read_from, @read_from)

// Without a `wanted` donor, this takes the newest dump that's evidence.
fn choose_donor(state: State, customer: Dump, wanted: Text?, known: Verdicts) -> Text {
  proved require identical(known.read_from, state)
  claim if succeeds { evidence.is_evidence(state, customer.layout(), result) }
  claim if succeeds and wanted is some(id) { result == id }

  donors = evidence.ids_for(state, customer.layout(), known)
  id = wanted else {
    return donors.last()
      else fail error.conflict("there's no healthy dump of this model and length", code: "no_donor")
  }

  donor = state.dumps.get(id) else fail error.not_found("there's no such donor")
  if donor.layout() != customer.layout() {
    fail error.conflict("the donor has to match in model and length", code: "donor_mismatch")
  }

  if not donors.has(id) {
    fail error.conflict(
      "the donor has to be a healthy dump that isn't withdrawn and fails no checksum",
      code: "donor_not_healthy",
    )
  }

  id
}

spec fn are_apart(state: State, one: Text, other: Text) -> Bool {
  state.dumps.row(one) is some(a)
    and state.dumps.row(other) is some(b)
    and a.sha256 != b.sha256
    and (a.serial is none or b.serial is none or a.serial != b.serial)
}

// Three of these dumps have neither a serial nor a SHA-256 in common.
spec fn has_three_apart(state: State, ids: [Text]) -> Bool {
  any a in ids {
    any b in ids {
      any c in ids {
        are_apart(state, a, b) and are_apart(state, a, c) and are_apart(state, b, c)
      }
    }
  }
}

spec fn is_protected(state: State, layout: Layout, at: Int) -> Bool {
  any id: Text {
    evidence.saved_word(state, layout, id, at) is some(:unit | :unknown) and every later: Text {
      if id < later { evidence.saved_word(state, layout, later, at) != :fixed }
    }
  }
}

spec fn is_vouched_for(state: State, layout: Layout, own: [u8], at: Int) -> Bool {
  any id: Text {
    state.checksums.row((layout, id)) is some(checksum)
      and checksum.covers(at)
      and checksum.is_sound_in(own)
  }
}

pub fn draft(state: State, damaged: Str, wanted_donor: Text?) -> Draft {
  claim if succeeds {
    identical(result.read_from, state)
      and result.report.damaged == damaged
      and (wanted_donor is none or wanted_donor == result.report.donor)
  }

  // The harm: a customer's byte is lost only on a senior's word, or if all the healthy dumps have
  // the byte that replaces it, and three of them are of different boards.
  claim if succeeds and state.contents.row(damaged) is some(own) {
    every at in 0..own.size {
      if result.bytes[at] != own[at] and byte_map.last_word(result.map.corrections, at) != :fixed {
        result.map.evidence.size >= 3
          and has_three_apart(state, result.map.evidence)
          and every id in result.map.evidence {
            evidence.byte_at(state, id, at) == result.bytes[at]
          }
      }
    }
  }

  // Nor is one lost that a saved correction protects, unless a newer one calls it fixed.
  claim if succeeds
      and state.dumps.row(damaged) is some(labels)
      and state.contents.row(damaged) is some(own) {
    every at in 0..own.size {
      if is_protected(state, labels.layout(), at) { result.bytes[at] == own[at] }
    }
  }

  // A byte of a sound block is changed only by a saved correction that calls it fixed.
  claim if succeeds
      and state.dumps.row(damaged) is some(labels)
      and state.contents.row(damaged) is some(own) {
    every at in 0..own.size {
      if result.bytes[at] != own[at] and is_vouched_for(state, labels.layout(), own, at) {
        evidence.is_newest_word(:fixed, state, labels.layout(), at)
      }
    }
  }

  customer = state.dumps.get(damaged) else fail error.not_found("there's no such dump")
  state.refuse_if_relabeled(damaged)
  if customer.condition is not :damaged {
    fail error.conflict("only a damaged dump can be repaired", code: "not_damaged")
  }

  known = evidence.try_checksums(state, customer.layout())
  donor = choose_donor(state, customer, wanted_donor, known)
  map = evidence.learn(state, customer.layout(), known)
  proof three_boards_are_apart(state, map.evidence, map.boards)
  (own, donated) = (state.bytes_of(damaged), state.bytes_of(donor))
  graft.Grafted { bytes, findings } = follow_map(map, own, donated)
  report = Report {
    damaged,
    donor,
    boards: map.boards,
    findings,
    checksums: checksums.read_all(map.checksums, bytes),
  }

  // This is what a draft promises.
  prove is_repair(state, bytes, report, map)
  sha256 = dump.sha256_of(bytes)
  Draft { bytes, report, sha256, map, known, read_from: proof_only(state) }
}

// The only text in the message is an id that the store made, which is safe to log and to send.
fn conflict_with_id(code: error.Sentence, take message: LogLine) -> error.Error {
  error.conflict(error.any_text(message), code)
}

// This runs inside the change that saves a draft, where no other request can come between.
fn Draft.refuse_if_unsafe(self, state: State, allow_bad_checksum: Bool, allow_same_board: Bool) {
  damaged = @report.damaged
  state.refuse_if_relabeled(damaged)
  if not @map.is_current(state, state.labels_of(damaged).layout(), @known) {
    fail error.conflict("the map changed meanwhile, so ask again", code: "map_changed")
  }

  if evidence.newest_with_bytes_of(state, damaged) is some(twin) {
    fail conflict_with_id(
      "still_evidence",
      "healthy dump {twin} has the same bytes, and a senior can withdraw it",
    )
  }

  if not allow_bad_checksum
      and @report.checksums.first_where(reading => not reading.passes()) is some(failed) {
    fail conflict_with_id(
      "bad_checksum",
      "the file fails checksum {failed.declared.id}, and allow_bad_checksum saves it anyway",
    )
  }

  if not allow_same_board and evidence.newest_with_serial_of(state, @map, damaged) is some(read) {
    fail conflict_with_id(
      "same_board",
      "healthy dump {read} has the same serial: have it withdrawn, or send allow_same_board",
    )
  }
}

// Saves a draft's file as a repaired dump, and its report under the same id.
pub fn save(
  edit state: State,
  id: Str,
  made: Draft,
  saved_by: Str,
  saved_at: Moment,
  allow_bad_checksum: Bool = false,
  allow_same_board: Bool = false,
) {
  claim if succeeds {
    state.contents.row(id) == made.bytes and state.reports.row(id) == made.report
  }

  // This is how the customer's board is recognized when it's read again.
  claim if succeeds {
    state.dumps.row(id) is some(repaired)
      and state.dumps.row(made.report.damaged) is some(damaged)
      and repaired.model == damaged.model
      and repaired.serial == damaged.serial
  }

  // Other changes may have come since the draft, and `State.rules` proves that each of them kept
  // every dump. Whatever else they did, a repair that's saved is right for the map as it is now.
  claim if succeeds and (old state).keeps_dumps_of(made.read_from) {
    is_repair(old state, made.bytes, made.report, made.map)
  }

  // The harm: a file that its board will reject is saved only on request, and with a warning.
  claim if succeeds
      and (old state).keeps_dumps_of(made.read_from)
      and state.dumps.row(id) is some(repaired) {
    every key: Text {
      if state.checksums.row((repaired.layout(), key)) is some(checksum)
          and not checksum.passes(made.bytes) {
        allow_bad_checksum
          and any shown in made.report.checksums { shown.declared.id == key and not shown.passes() }
      }
    }
  }

  // The harm: another read of the broken board makes its damage look like unit bytes.
  claim if succeeds
      and not allow_same_board
      and (old state).keeps_dumps_of(made.read_from)
      and state.dumps.row(made.report.damaged) is some(damaged)
      and damaged.serial is some(serial) {
    every other: Text {
      if evidence.is_evidence(old state, damaged.layout(), other) {
        state.dumps.row(other) is some(read) and read.serial != serial
      }
    }
  }

  made.refuse_if_unsafe(state, allow_bad_checksum, allow_same_board)
  customer = state.labels_of(made.report.damaged)
  labels = Dump { ..customer, condition: :repaired, sha256: made.sha256, saved_by, saved_at }
  state.add_dump(id, labels, made.bytes)
  state.reports.insert(id, made.report)
}
