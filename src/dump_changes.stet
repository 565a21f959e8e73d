// The changes that the routes in dumps.stet make to the store.
import error
import ./dump { Dump }
import ./sent_labels { NewLabels }
import ./state { State, Withdrawal }

// Saves a dump that a person has labeled, and keeps what comes from a repair out of the evidence.
pub fn save_labeled(edit state: State, id: Str, new: Dump, take bytes: List<u8>) {
  if new.condition is :healthy and state.comes_from_repair(new) {
    fail error.conflict(
      "this file or its board has been repaired, so label it repaired",
      code: "repaired",
    )
  }

  // If these bytes were already known as repaired, a copy that's still in evidence is an original
  // that a repair restored, or one that a senior has reinstated.
  if new.condition is :repaired and not state.has_repaired(new.sha256) {
    state.withdraw_copies(new.sha256, Withdrawal {
      reason: "the same bytes were uploaded as repaired",
      saved_by: new.saved_by,
      saved_at: new.saved_at,
    })
  }

  state.add_dump(id, new, bytes)
}

// Saves a dump's bytes again under `new_id`, records that, and withdraws it if it's healthy.
pub fn save_relabeled(
  edit state: State,
  id: Str,
  sent: NewLabels,
  new_id: Str,
  saved_by: Str,
  saved_at: Moment,
) {
  // The new dump has the old one's bytes, each label that was sent, and the old one's for the rest.
  claim if succeeds {
    (old state).dumps.row(id) is some(was)
      and (old state).contents.row(id) is some(bytes)
      and state.contents.row(new_id) == bytes
      and state.dumps.row(new_id) is some(new)
      and new.condition == (sent.condition else was.condition)
      and (if sent.model is some(typed) {
        dump.read_label(typed) == new.model
      } else {
        new.model == was.model
      })
      and if sent.serial is some(typed) {
        if typed == "" {
          new.serial is none
        } else {
          new.serial is not none and new.serial == dump.read_label(typed)
        }
      } else {
        new.serial == was.serial
      }
  }

  // It's done whole or not at all.
  claim if fails { identical(state, old state) }
  claim if succeeds {
    if (old state).withdrawals.row(id) is none and state.dumps.row(id)?.condition == :healthy {
      state.withdrawals.row(id) is some(made)
        and made.reason == "relabeled as {new_id}"
        and made.saved_by == saved_by
    } else {
      identical(state.withdrawals.row(id), (old state).withdrawals.row(id))
    }
  }

  // Every relabeling is the one that its old dump names. `State.rules` keeps that name as it is, so
  // no dump has two.
  claim if succeeds {
    (old state).relabelings.row(id) is none and state.relabelings.row(id) == new_id
  }

  claim state.relabelings.differs_only_at((old state).relabelings, id)

  // The harm: no other dump is withdrawn or reinstated, not even the new one, except a healthy copy
  // of what's now labeled repaired.
  claim every other: Text {
    is_repairs_copy = state.dumps.row(new_id) is some(new)
      and new.condition is :repaired
      and state.dumps.row(other) is some(twin)
      and twin.condition is :healthy
      and twin.sha256 == new.sha256
    other == id
      or is_repairs_copy
      or identical(state.withdrawals.row(other), (old state).withdrawals.row(other))
  }

  wanted = sent.checked()
  earlier = error.found(state.dumps.get(id))
  state.refuse_if_relabeled(id)
  relabeled = wanted.applied_to(earlier)
  if relabeled == earlier {
    fail error.conflict("the dump has these labels already", code: "same_labels")
  }

  // The old dump may be from before this limit.
  sent_labels.refuse_dot_segment(relabeled.model)

  // This is asked first, since a new repaired dump withdraws its copies for another reason.
  needs_withdrawal = earlier.condition is :healthy and not state.withdrawals.has(id)
  save_labeled(edit state, new_id, Dump { ..relabeled, saved_by, saved_at }, state.bytes_of(id))
  state.relabelings.insert(id, new_id)
  if needs_withdrawal {
    state.withdrawals.put(id, Withdrawal { reason: "relabeled as {new_id}", saved_by, saved_at })
  }
}

// This replaces any withdrawal that the dump has already.
pub fn withdraw(edit state: State, id: Str, take withdrawal: Withdrawal) {
  if error.found(state.dumps.get(id)).condition is not :healthy {
    fail error.conflict("only a healthy dump is evidence", code: "not_healthy")
  }

  state.withdrawals.put(id, withdrawal)
}

pub fn reinstate(edit state: State, id: Str) {
  if not state.withdrawals.has(id) { fail error.not_found() }
  state.withdrawals.remove(id)
}
