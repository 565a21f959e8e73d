// The rules that every change to the stored data follows. A rule that's guarded is tested on each
// change, which isn't saved if it breaks it. One that's proved is one that no route can break.
part of state

pub State is saved_state.Stored {
  keeps_members = true

  fn rules(before: State, after: State, edit tx: Tx) {
    // A new table won't compile until it's listed here.
    State { dumps, contents, reports, corrections, checksums, withdrawals: _, relabelings } = after

    // Guarded and proved: what never changes.

    labels_stay =
      tx.keeps_rule("a dump's labels never change", dumps.all_old_rows(before.dumps, _ => false))
    proved require labels_stay

    bytes_stay = tx.keeps_rule(
      "a dump's bytes never change",
      contents.all_old_rows(before.contents, _ => false),
    )
    proved require bytes_stay

    reports_stay = tx.keeps_rule(
      "a repair's report never changes",
      reports.all_old_rows(before.reports, _ => false),
    )
    proved require reports_stay

    relabelings_stay = tx.keeps_rule(
      "a dump's relabeled_as never changes",
      relabelings.all_old_rows(before.relabelings, _ => false),
    )
    proved require relabelings_stay

    // Guarded and proved: who may act.

    is_senior = tx.role >= Role.senior.rank
    seniors_correct = tx.keeps_rule(
      "only a senior corrects a map",
      corrections.all_changes(before.corrections, (_, _, _) => is_senior),
    )
    proved require seniors_correct

    seniors_declare = tx.keeps_rule(
      "only a senior changes a map's checksums",
      checksums.all_changes(before.checksums, (_, _, _) => is_senior),
    )
    proved require seniors_declare

    seniors_withdraw = tx.keeps_rule(
      "only a senior or a new repaired copy withdraws evidence",
      is_senior or withdraws_only_new_copies(before, after),
    )
    proved require seniors_withdraw

    // Guarded and proved: what fits a map.

    corrections_fit =
      tx.keeps_rule("a correction is inside its map", new_corrections_fit(before, after))
    proved require corrections_fit

    checksums_fit = tx.keeps_rule("a checksum fits its map", new_checksums_fit(before, after))
    proved require checksums_fit

    // Guarded and proved: a new dump.

    no_repair_is_healthy = tx.keeps_rule(
      "nothing that comes from a repair is saved as healthy",
      saves_no_repair_as_healthy(before, after),
    )
    proved require no_repair_is_healthy

    // Guarded and proved: a new repair.

    repairs_are_labeled = tx.keeps_rule(
      "a repair file is labeled as repaired",
      reports.all_changes(before.reports, (id, _, _) => dumps.get(id)?.condition == :repaired),
    )
    proved require repairs_are_labeled

    no_relabeled_is_repaired = tx.keeps_rule(
      "a relabeled dump isn't repaired",
      all_new_repairs(before, after, (_, report) => not relabelings.has(report.damaged)),
    )
    proved require no_relabeled_is_repaired

    donors_match = tx.keeps_rule(
      "a donor is a healthy dump of the same model and length",
      all_new_repairs(before, after, (_, report) => has_matching_donor(after, report)),
    )
    proved require donors_match

    // Only guarded: a new repair's bytes, since its dumps are read before the change begins.

    tx.guard_rule(
      "a donor passes its map's checksums",
      all_new_repairs(before, after, (_, report) => has_passing_donor(after, report)),
    )

    tx.guard_rule(
      "a repair file keeps what its report says, and is otherwise the donor's",
      all_new_repairs(before, after, (id, report) => has_reported_file(after, id, report)),
    )

    tx.guard_rule(
      "a report shows what each checksum makes of its file",
      all_new_repairs(before, after, (id, report) => has_true_readings(after, id, report)),
    )

    // Only proved, so that no change has to wait while dumps are hashed or read.

    if not tx.skips_proof {
      proved require after.keeps_dumps_of(before)
      proved require if before.is_valid() { after.is_valid() }
      proved require if before.is_valid() { passes_off_no_repair(before, after) }
      proved require leaves_no_repair_in_evidence(before, after)
      proved require if before.is_valid() { repairs_nothing_against_itself(before, after) }
    }
  }
}

// Returns whether each withdrawal that changed is a new one, of bytes that this change is the first
// to label repaired.
fn withdraws_only_new_copies(before: State, after: State) -> Bool {
  after.withdrawals.all_changes(before.withdrawals, (id, earlier, _) => {
    labels = after.dumps.get(id) else return false
    earlier is none and after.has_repaired(labels.sha256) and not before.has_repaired(labels.sha256)
  })
}

fn new_corrections_fit(before: State, after: State) -> Bool {
  after.corrections.all_changes(before.corrections, ((layout, _), _, new) => {
    saved = new else return true
    saved.correction.span.start < saved.correction.span.end <= layout.length
  })
}

fn new_checksums_fit(before: State, after: State) -> Bool {
  after.checksums.all_changes(before.checksums, ((layout, _), _, new) => {
    checksum = new else return true
    checksum.fits(layout.length)
  })
}

fn saves_no_repair_as_healthy(before: State, after: State) -> Bool {
  after.dumps.all_changes(before.dumps, (_, _, new) => {
    labels = new else return true
    labels.condition is not :healthy or not before.comes_from_repair(labels)
  })
}

// `holds` is given the id and the report of each repair that this change saved.
fn all_new_repairs(before: State, after: State, holds: fn(Text, Report) -> Bool) -> Bool {
  after.reports.all_changes(before.reports, (id, _, new) => holds(id, new else return true))
}

fn has_matching_donor(state: State, report: Report) -> Bool {
  customer = state.dumps.get(report.damaged) else return false
  donor = state.dumps.get(report.donor) else return false
  donor.condition is :healthy
    and not state.withdrawals.has(report.donor)
    and donor.model == customer.model
    and donor.length == customer.length
}

fn has_passing_donor(state: State, report: Report) -> Bool {
  state.dumps.has(report.donor) and state.passes_checksums(report.donor)
}

fn has_reported_file(state: State, id: Str, report: Report) -> Bool {
  file = state.contents.get(id) else return false
  customer = state.contents.get(report.damaged) else return false
  donor = state.contents.get(report.donor) else return false
  report.findings.account_for(file, customer, donor)
}

fn has_true_readings(state: State, id: Str, report: Report) -> Bool {
  labels = state.dumps.get(id) else return false
  file = state.contents.get(id) else return false
  report.checksums == read_all(state.checksums_for(labels.layout()), file)
}

// The harm: no new healthy dump has the very bytes of a repaired one, or is of the same board.
spec fn passes_off_no_repair(before: State, after: State) -> Bool {
  every id: Text {
    if before.dumps.row(id) is none
        and after.dumps.row(id) is some(new)
        and new.condition is :healthy {
      every earlier: Text {
        if before.dumps.row(earlier) is some(repaired) and repaired.condition is :repaired {
          after.contents.row(id) != before.contents.row(earlier)
            and (new.serial is none or new.serial != repaired.serial or new.model != repaired.model)
        }
      }
    }
  }
}

// The same harm in the other order: when an upload shows that some bytes are a repair file's, no
// dump that has them is still evidence. A repair that's made here shows no such thing about an
// older dump, which it can only have restored.
spec fn leaves_no_repair_in_evidence(before: State, after: State) -> Bool {
  every id: Text {
    if before.dumps.row(id) is none
        and after.dumps.row(id) is some(repaired)
        and repaired.condition is :repaired
        and after.reports.row(id) is none
        and not before.has_repaired(repaired.sha256) {
      every other: Text {
        if after.dumps.row(other) is some(twin) and twin.sha256 == repaired.sha256 {
          twin.condition is not :healthy or after.withdrawals.row(other) is not none
        }
      }
    }
  }
}

// The harm: a copy of the customer's dump in the evidence makes its damage look like unit bytes. So
// when a repair is saved, every healthy dump of that model with those very bytes is withdrawn, or
// fails a checksum.
spec fn repairs_nothing_against_itself(before: State, after: State) -> Bool {
  every id: Text {
    if before.reports.row(id) is none
        and after.reports.row(id) is some(report)
        and after.dumps.row(report.damaged) is some(customer) {
      every other: Text {
        if after.dumps.row(other) is some(twin)
            and twin.model == customer.model
            and after.contents.row(other) == after.contents.row(report.damaged) {
          twin.condition is not :healthy
            or after.withdrawals.row(other) is not none
            or any key: Text {
              after.checksums.row((twin.layout(), key)) is some(checksum)
                and after.contents.row(other) is some(bytes)
                and if checksum.passes(bytes) returns passed { not passed }
            }
        }
      }
    }
  }
}
