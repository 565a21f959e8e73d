// The stored data, and the rules that every change to it follows.
import error
import server/saved_state { Tx }
import server/store
import ./byte_map { Correction }
import ./checksums { Checksum, Declared, Reading, read_all }
import ./dump { Dump, Layout }
import ./graft { Findings }
import ./roles { Role }

pub data DumpIndexes {
  model: store.Index<Text>,
  healthy: store.Index<Layout>,
  healthy_sha256: store.Index<Text>,
  repaired_sha256: store.Index<Text>,
  repaired_board: store.Index<(Text, Text)>,  // by model and serial
}

pub DumpIndexes is store.Indexes<Text, Dump> {
  fn add_keys(edit self, _id: Text, saved: Dump) {
    @model.add(saved.model)
    match saved.condition {
      :healthy => {
        @healthy.add(saved.layout())
        @healthy_sha256.add(saved.sha256)
      }
      :damaged => {}
      :repaired => {
        @repaired_sha256.add(saved.sha256)
        if saved.serial is some(serial) { @repaired_board.add((saved.model, serial)) }
      }
    }
  }
}

// How a repair file was made: the ids of its two dumps, how many boards its map was learned from,
// and what that map's checksums made of it.
pub data Report {
  damaged: Text,
  donor: Text,
  boards: Int,
  findings: Findings,
  checksums: List<Reading> = [],
}

// A senior's reason for a decision, for whoever reads it later.
pub type Reason = Text where it.size <= 2_000

pub data SavedCorrection {
  correction: Correction,
  reason: Reason,
  saved_by: Text,
  saved_at: Moment,
}

// A dump's labels can't be edited, so this is how a mislabeled one stops being evidence.
pub data Withdrawal { reason: Reason, saved_by: Text, saved_at: Moment }

// Everyone in the shop may see every row. Ids are in the order of saving.
pub type State {
  pub dumps: store.Table<Text, Dump, store.InMemory, DumpIndexes> = store.Table(),
  // Each dump's bytes, by the same id.
  pub contents: store.Table<Text, List<u8>, store.OnDisk> = store.Table(),
  // A repair file is saved as a dump that's labeled `repaired`, and its report has the same id.
  pub reports: store.Table<Text, Report, store.OnDisk> = store.Table(),
  pub corrections: store.Table<(Layout, Text), SavedCorrection> = store.Table(),
  pub checksums: store.Table<(Layout, Text), Checksum> = store.Table(),
  // By the dump's id.
  pub withdrawals: store.Table<Text, Withdrawal> = store.Table(),
  // The id of the dump that a relabeling saved, by the old dump's id.
  pub relabelings: store.Table<Text, Text> = store.Table(),
}

pub State is store.Tables

pub const database = saved_state.Database<State>.new()

// Every dump has its bytes, and its length and SHA-256 are theirs.
pub spec fn State.is_valid(self) -> Bool {
  every id: Text {
    if @dumps.row(id) is some(labels) {
      @contents.row(id) is some(bytes) and labels.describes(bytes)
    }
  }
}

pub proof fn new_state_is_valid() { claim State {}.is_valid() }

pub spec fn State.keeps_dumps_of(self, earlier: State) -> Bool {
  every id: Text {
    (earlier.dumps.row(id) is none or @dumps.row(id) == earlier.dumps.row(id))
      and (earlier.contents.row(id) is none or @contents.row(id) == earlier.contents.row(id))
  }
}

// A dump's labels and its bytes are always saved together, by this.
pub fn State.add_dump(edit self, id: Str, take labels: Dump, take bytes: List<u8>) {
  require bytes.size == labels.length
  claim @dumps.row(id) == old labels and @contents.row(id) == old bytes

  @dumps.insert(id, labels)
  @contents.insert(id, bytes)
}

// These two are for an id that came from a row.
pub fn State.labels_of(self, id: Str) -> Dump {
  @dumps.get(id) else panic("no dump is ever removed")
}

pub fn State.bytes_of(self, id: Str) -> List<u8> {
  claim @contents.row(id) == result

  @contents.get(id) else panic("every dump has its bytes")
}

// Once a dump has been relabeled, its own labels are known to be wrong.
pub fn State.refuse_if_relabeled(self, id: Str) {
  claim fails == (@relabelings.row(id) is not none)

  if @relabelings.get(id) is some(new_id) {
    // The store made this id, so it's safe to log and to send.
    fail error.conflict(
      error.any_text("this dump was relabeled as {new_id}, so use that one"),
      code: "relabeled",
    )
  }
}

// Returns a map's corrections with their ids, oldest first.
pub fn State.corrections_for(self, layout: Layout) -> List<(Text, SavedCorrection)> {
  claim every (id, saved) in result { @corrections.row((layout, id)) == saved }
  claim every id: Text {
    if @corrections.row((layout, id)) is some(saved) { result.has((id, saved)) }
  }

  claim every j in 0..result.size {
    every i in 0..j { result[i].0 < result[j].0 }
  }

  rows = @corrections.all().under(layout).to_list()
  prove every row in rows { row.0.0 == layout }
  prove every j in 0..rows.size {
    every i in 0..j { rows[i].0.1 < rows[j].0.1 }
  }

  rows.map((((_, id), saved)) => (id, saved))
}

// Returns a map's checksums, oldest first.
pub fn State.checksums_for(self, layout: Layout) -> List<Declared> {
  claim @has_checksums(layout, result)

  rows = @checksums.all().under(layout).to_list()
  prove every row in rows { row.0.0 == layout }
  prove every j in 0..rows.size {
    every i in 0..j { rows[i].0.1 < rows[j].0.1 }
  }

  rows.map((((_, id), checksum)) => Declared { id, checksum })
}

// These are all of a map's checksums, oldest first.
pub spec fn State.has_checksums(self, layout: Layout, listed: [Declared]) -> Bool {
  (every declared in listed { @checksums.row((layout, declared.id)) == declared.checksum })
    and (every id: Text {
      if @checksums.row((layout, id)) is not none {
        any declared in listed { declared.id == id }
      }
    })
    and every j in 0..listed.size {
      every i in 0..j { listed[i].id < listed[j].id }
    }
}

pub spec fn State.dump_passes(self, id: Text, checksum: Checksum) -> Bool {
  @contents.row(id) is some(bytes) and checksum.passes(bytes)
}

// This dump passes every checksum of this map.
pub spec fn State.accepts(self, layout: Layout, id: Text) -> Bool {
  every key: Text {
    if @checksums.row((layout, key)) is some(checksum) { @dump_passes(id, checksum) }
  }
}

// Returns whether a dump passes all of its map's checksums. It's only read if there are some.
pub fn State.passes_checksums(self, id: Str) -> Bool {
  claim if @dumps.row(id) is some(labels) { result == @accepts(labels.layout(), id) }

  listed = @checksums_for(@labels_of(id).layout())
  if listed.is_empty() { return true }
  bytes = @bytes_of(id)
  listed.all(declared => declared.checksum.passes(bytes))
}

pub fn State.has_repaired(self, sha256: Str) -> Bool {
  claim result == any id: Text {
    @dumps.row(id) is some(saved) and saved.condition is :repaired and saved.sha256 == sha256
  }

  @dumps.count_by(it => it.repaired_sha256, sha256) > 0
}

// Returns whether a dump is a copy of a repaired one, or was read from a board that has been
// repaired. Its fixed bytes would be a donor's, so as evidence it would only confirm that donor.
pub fn State.comes_from_repair(self, labels: Dump) -> Bool {
  // The rules and the upload both call this, so they'd share a mistake in it.
  claim result == any id: Text {
    @dumps.row(id) is some(saved)
      and saved.condition is :repaired
      and (saved.sha256 == labels.sha256
        or (saved.model == labels.model
          and saved.serial is not none
          and saved.serial == labels.serial))
  }

  if @has_repaired(labels.sha256) { return true }
  serial = labels.serial else return false
  @dumps.count_by(it => it.repaired_board, (labels.model, serial)) > 0
}

// Withdraws each healthy dump that has this SHA-256, unless it's withdrawn already.
pub fn State.withdraw_copies(edit self, sha256: Str, withdrawal: Withdrawal) {
  claim identical(self, State { ..old self, withdrawals: @withdrawals })
  claim every id: Text {
    earlier = (old @withdrawals).row(id)
    is_copy =
      @dumps.row(id) is some(saved) and saved.condition is :healthy and saved.sha256 == sha256
    if is_copy and earlier is none {
      @withdrawals.row(id) == withdrawal
    } else {
      identical(@withdrawals.row(id), earlier)
    }
  }

  copies = @dumps.all_with_key(it => it.healthy_sha256, sha256).keys()
  for done, id in copies {
    invariant every other: Text {
      earlier = (old @withdrawals).row(other)
      if copies[..done].has(other) and earlier is none {
        @withdrawals.row(other) == withdrawal
      } else {
        identical(@withdrawals.row(other), earlier)
      }
    }

    if not @withdrawals.has(id) { @withdrawals.insert(id, withdrawal) }
  }
}

pub State is saved_state.Stored {
  keeps_members = true

  fn rules(before: State, after: State, edit tx: Tx) {
    // A new table won't compile until it's listed here.
    State { dumps, contents, reports, corrections, checksums, withdrawals, relabelings } = after

    labels_stay = dumps.all_old_rows(before.dumps, _ => false)
    kept_labels_stay = tx.keeps_rule("a dump's labels never change", labels_stay)
    proved require kept_labels_stay

    bytes_stay = contents.all_old_rows(before.contents, _ => false)
    kept_bytes_stay = tx.keeps_rule("a dump's bytes never change", bytes_stay)
    proved require kept_bytes_stay

    reports_stay = reports.all_old_rows(before.reports, _ => false)
    kept_reports_stay = tx.keeps_rule("a repair's report never changes", reports_stay)
    proved require kept_reports_stay

    relabelings_stay = relabelings.all_old_rows(before.relabelings, _ => false)
    kept_relabelings_stay = tx.keeps_rule("a dump's relabeled_as never changes", relabelings_stay)
    proved require kept_relabelings_stay

    repairs_are_labeled =
      reports.all_changes(before.reports, (id, _, _) => dumps.get(id)?.condition == :repaired)
    kept_repairs_are_labeled =
      tx.keeps_rule("a repair file is labeled as repaired", repairs_are_labeled)
    proved require kept_repairs_are_labeled

    no_relabeled_is_repaired = reports.all_changes(before.reports, (_, _, new) => {
      report = new else return true
      not relabelings.has(report.damaged)
    })

    kept_no_relabeled_is_repaired =
      tx.keeps_rule("a relabeled dump isn't repaired", no_relabeled_is_repaired)
    proved require kept_no_relabeled_is_repaired

    no_repair_is_healthy = dumps.all_changes(before.dumps, (_, _, new) => {
      labels = new else return true
      labels.condition is not :healthy or not before.comes_from_repair(labels)
    })

    kept_no_repair_is_healthy =
      tx.keeps_rule("nothing that comes from a repair is saved as healthy", no_repair_is_healthy)
    proved require kept_no_repair_is_healthy

    donors_match = reports.all_changes(before.reports, (_, _, new) => {
      report = new else return true
      customer = dumps.get(report.damaged) else return false
      donor = dumps.get(report.donor) else return false
      donor.condition is :healthy
        and not withdrawals.has(report.donor)
        and donor.model == customer.model
        and donor.length == customer.length
    })

    kept_donors_match =
      tx.keeps_rule("a donor is a healthy dump of the same model and length", donors_match)
    proved require kept_donors_match

    // These are only guarded, since the dumps are read before the change begins.
    donors_pass = reports.all_changes(before.reports, (_, _, new) => {
      report = new else return true
      dumps.has(report.donor) and after.passes_checksums(report.donor)
    })

    tx.guard_rule("a donor passes its map's checksums", donors_pass)

    files_match = reports.all_changes(before.reports, (id, _, new) => {
      report = new else return true
      file = contents.get(id) else return false
      customer = contents.get(report.damaged) else return false
      donor = contents.get(report.donor) else return false
      report.findings.account_for(file, customer, donor)
    })

    tx.guard_rule(
      "a repair file keeps what its report says, and is otherwise the donor's",
      files_match,
    )

    readings_match = reports.all_changes(before.reports, (id, _, new) => {
      report = new else return true
      labels = dumps.get(id) else return false
      file = contents.get(id) else return false
      report.checksums == read_all(after.checksums_for(labels.layout()), file)
    })

    tx.guard_rule("a report shows what each checksum makes of its file", readings_match)

    is_senior = tx.role >= Role.senior.rank
    seniors_correct = corrections.all_changes(before.corrections, (_, _, _) => is_senior)
    kept_seniors_correct = tx.keeps_rule("only a senior corrects a map", seniors_correct)
    proved require kept_seniors_correct

    seniors_withdraw = withdrawals.all_changes(before.withdrawals, (id, earlier, _) => {
      if is_senior { return true }
      labels = dumps.get(id) else return false
      earlier is none
        and after.has_repaired(labels.sha256)
        and not before.has_repaired(labels.sha256)
    })

    kept_seniors_withdraw =
      tx.keeps_rule("only a senior or a new repaired copy withdraws evidence", seniors_withdraw)
    proved require kept_seniors_withdraw

    corrections_fit = corrections.all_changes(before.corrections, ((layout, _), _, new) => {
      saved = new else return true
      saved.correction.span.start < saved.correction.span.end <= layout.length
    })

    kept_corrections_fit = tx.keeps_rule("a correction is inside its map", corrections_fit)
    proved require kept_corrections_fit

    seniors_declare = checksums.all_changes(before.checksums, (_, _, _) => is_senior)
    kept_seniors_declare = tx.keeps_rule("only a senior changes a map's checksums", seniors_declare)
    proved require kept_seniors_declare

    checksums_fit = checksums.all_changes(before.checksums, ((layout, _), _, new) => {
      checksum = new else return true
      checksum.fits(layout.length)
    })

    kept_checksums_fit = tx.keeps_rule("a checksum fits its map", checksums_fit)
    proved require kept_checksums_fit

    // These are proved and not guarded, so that no change has to wait while dumps are hashed or
    // read.
    if not tx.skips_proof {
      proved require after.keeps_dumps_of(before)
      proved require if before.is_valid() { after.is_valid() }
      proved require if before.is_valid() { passes_off_no_repair(before, after) }
      proved require leaves_no_repair_in_evidence(before, after)
      proved require if before.is_valid() { repairs_nothing_against_itself(before, after) }
    }
  }
}

// The harm: no new healthy dump has the very bytes of a repaired one, or is of the same board.
spec fn passes_off_no_repair(before: State, after: State) -> Bool {
  every id: Text {
    if before.dumps.row(id) is none
        and after.dumps.row(id) is some(new)
        and new.condition is :healthy {
      every earlier: Text {
        if before.dumps.row(earlier) is some(repaired) and repaired.condition is :repaired {
          after.contents.row(id) != before.contents.row(earlier)
            and (new.serial is none or new.serial != repaired.serial or new.model != repaired.model)
        }
      }
    }
  }
}

// The same harm in the other order: when an upload shows that some bytes are a repair file's, no
// dump that has them is still evidence. A repair that's made here shows no such thing about an
// older dump, which it can only have restored.
spec fn leaves_no_repair_in_evidence(before: State, after: State) -> Bool {
  every id: Text {
    if before.dumps.row(id) is none
        and after.dumps.row(id) is some(repaired)
        and repaired.condition is :repaired
        and after.reports.row(id) is none
        and not before.has_repaired(repaired.sha256) {
      every other: Text {
        if after.dumps.row(other) is some(twin) and twin.sha256 == repaired.sha256 {
          twin.condition is not :healthy or after.withdrawals.row(other) is not none
        }
      }
    }
  }
}

// The harm: a copy of the customer's dump in the evidence makes its damage look like unit bytes. So
// when a repair is saved, every healthy dump of that model with those very bytes is withdrawn, or
// fails a checksum.
spec fn repairs_nothing_against_itself(before: State, after: State) -> Bool {
  every id: Text {
    if before.reports.row(id) is none
        and after.reports.row(id) is some(report)
        and after.dumps.row(report.damaged) is some(customer) {
      every other: Text {
        if after.dumps.row(other) is some(twin)
            and twin.model == customer.model
            and after.contents.row(other) == after.contents.row(report.damaged) {
          twin.condition is not :healthy
            or after.withdrawals.row(other) is not none
            or any key: Text {
              after.checksums.row((twin.layout(), key)) is some(checksum)
                and after.contents.row(other) is some(bytes)
                and if checksum.passes(bytes) returns passed { not passed }
            }
        }
      }
    }
  }
}
