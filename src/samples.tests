// Rows for the tests that build a State or a Dump without a server.
import ./byte_map { Correction }
import ./dump { Condition, Dump, Label, Layout }
import ./state { SavedCorrection, State, Withdrawal }

pub fn labels(
  condition: Condition,
  bytes: [u8],
  serial: Label? = none,
  model: Label = "M",
) -> Dump {
  Dump {
    model,
    length: bytes.size,
    condition,
    serial,
    sha256: dump.sha256_of(bytes),
    saved_by: "ann",
    saved_at: Moment.epoch(),
  }
}

pub fn add_dump(
  edit state: State,
  id: Str,
  condition: Condition,
  bytes: [u8],
  serial: Label? = none,
  model: Label = "M",
) {
  state.add_dump(id, labels(condition, bytes, serial, model), bytes)
}

pub fn withdraw(edit state: State, id: Str) {
  state.withdrawals.insert(id, Withdrawal { reason: "", saved_by: "sam", saved_at: Moment.epoch() })
}

pub fn add_correction(edit state: State, layout: Layout, id: Str, correction: Correction) {
  saved = SavedCorrection { correction, reason: "", saved_by: "sam", saved_at: Moment.epoch() }
  state.corrections.insert((layout, id), saved)
}
