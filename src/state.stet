// The stored data. rules.stet has the rules that every change to it follows.
part rules

import error
import server/saved_state { Tx }
import server/store
import ./byte_map { Correction }
import ./checksums { Checksum, Declared, Reading, read_all }
import ./dump { Dump, Layout }
import ./graft { Findings }
import ./roles { Role }

pub data DumpIndexes {
  model: store.Index<Text>,
  healthy: store.Index<Layout>,
  healthy_sha256: store.Index<Text>,
  repaired_sha256: store.Index<Text>,
  repaired_board: store.Index<(Text, Text)>,  // by model and serial
}

pub DumpIndexes is store.Indexes<Text, Dump> {
  fn add_keys(edit self, _id: Text, saved: Dump) {
    @model.add(saved.model)
    match saved.condition {
      :healthy => {
        @healthy.add(saved.layout())
        @healthy_sha256.add(saved.sha256)
      }
      :damaged => {}
      :repaired => {
        @repaired_sha256.add(saved.sha256)
        if saved.serial is some(serial) { @repaired_board.add((saved.model, serial)) }
      }
    }
  }
}

// How a repair file was made: the ids of its two dumps, how many boards its map was learned from,
// and what that map's checksums made of it.
pub data Report {
  damaged: Text,
  donor: Text,
  boards: Int,
  findings: Findings,
  checksums: List<Reading> = [],
}

// A senior's reason for a decision, for whoever reads it later.
pub type Reason = Text where it.size <= 2_000

pub data SavedCorrection {
  correction: Correction,
  reason: Reason,
  saved_by: Text,
  saved_at: Moment,
}

// A dump's labels can't be edited, so this is how a mislabeled one stops being evidence.
pub data Withdrawal { reason: Reason, saved_by: Text, saved_at: Moment }

// Everyone in the shop may see every row. Ids are in the order of saving.
pub type State {
  pub dumps: store.Table<Text, Dump, store.InMemory, DumpIndexes> = store.Table(),
  // Each dump's bytes, by the same id.
  pub contents: store.Table<Text, List<u8>, store.OnDisk> = store.Table(),
  // A repair file is saved as a dump that's labeled `repaired`, and its report has the same id.
  pub reports: store.Table<Text, Report, store.OnDisk> = store.Table(),
  pub corrections: store.Table<(Layout, Text), SavedCorrection> = store.Table(),
  pub checksums: store.Table<(Layout, Text), Checksum> = store.Table(),
  // By the dump's id.
  pub withdrawals: store.Table<Text, Withdrawal> = store.Table(),
  // The id of the dump that a relabeling saved, by the old dump's id.
  pub relabelings: store.Table<Text, Text> = store.Table(),
}

pub State is store.Tables

pub const database = saved_state.Database<State>.new()

// Every dump has its bytes, and its length and SHA-256 are theirs.
pub spec fn State.is_valid(self) -> Bool {
  every id: Text {
    if @dumps.row(id) is some(labels) {
      @contents.row(id) is some(bytes) and labels.describes(bytes)
    }
  }
}

pub proof fn new_state_is_valid() { claim State {}.is_valid() }

pub spec fn State.keeps_dumps_of(self, earlier: State) -> Bool {
  every id: Text {
    (earlier.dumps.row(id) is none or @dumps.row(id) == earlier.dumps.row(id))
      and (earlier.contents.row(id) is none or @contents.row(id) == earlier.contents.row(id))
  }
}

// A dump's labels and its bytes are always saved together, by this.
pub fn State.add_dump(edit self, id: Str, take labels: Dump, take bytes: List<u8>) {
  require bytes.size == labels.length
  claim @dumps.row(id) == old labels and @contents.row(id) == old bytes

  @dumps.insert(id, labels)
  @contents.insert(id, bytes)
}

// These two are for an id that came from a row.
pub fn State.labels_of(self, id: Str) -> Dump {
  @dumps.get(id) else panic("no dump is ever removed")
}

pub fn State.bytes_of(self, id: Str) -> List<u8> {
  claim @contents.row(id) == result

  @contents.get(id) else panic("every dump has its bytes")
}

// Once a dump has been relabeled, its own labels are known to be wrong.
pub fn State.refuse_if_relabeled(self, id: Str) {
  claim fails == (@relabelings.row(id) is not none)

  if @relabelings.get(id) is some(new_id) {
    // The store made this id, so it's safe to log and to send.
    fail error.conflict(
      error.any_text("this dump was relabeled as {new_id}, so use that one"),
      code: "relabeled",
    )
  }
}

// Returns a map's corrections with their ids, oldest first.
pub fn State.corrections_for(self, layout: Layout) -> List<(Text, SavedCorrection)> {
  claim every (id, saved) in result { @corrections.row((layout, id)) == saved }
  claim every id: Text {
    if @corrections.row((layout, id)) is some(saved) { result.has((id, saved)) }
  }

  claim every j in 0..result.size {
    every i in 0..j { result[i].0 < result[j].0 }
  }

  rows = @corrections.all().under(layout).to_list()
  prove every row in rows { row.0.0 == layout }
  prove every j in 0..rows.size {
    every i in 0..j { rows[i].0.1 < rows[j].0.1 }
  }

  rows.map((((_, id), saved)) => (id, saved))
}

// Returns a map's checksums, oldest first.
pub fn State.checksums_for(self, layout: Layout) -> List<Declared> {
  claim @has_checksums(layout, result)

  rows = @checksums.all().under(layout).to_list()
  prove every row in rows { row.0.0 == layout }
  prove every j in 0..rows.size {
    every i in 0..j { rows[i].0.1 < rows[j].0.1 }
  }

  rows.map((((_, id), checksum)) => Declared { id, checksum })
}

// These are all of a map's checksums, oldest first.
pub spec fn State.has_checksums(self, layout: Layout, listed: [Declared]) -> Bool {
  (every declared in listed { @checksums.row((layout, declared.id)) == declared.checksum })
    and (every id: Text {
      if @checksums.row((layout, id)) is not none {
        any declared in listed { declared.id == id }
      }
    })
    and every j in 0..listed.size {
      every i in 0..j { listed[i].id < listed[j].id }
    }
}

pub spec fn State.dump_passes(self, id: Text, checksum: Checksum) -> Bool {
  @contents.row(id) is some(bytes) and checksum.passes(bytes)
}

// This dump passes every checksum of this map.
pub spec fn State.accepts(self, layout: Layout, id: Text) -> Bool {
  every key: Text {
    if @checksums.row((layout, key)) is some(checksum) { @dump_passes(id, checksum) }
  }
}

// Returns whether a dump passes all of its map's checksums. It's only read if there are some.
pub fn State.passes_checksums(self, id: Str) -> Bool {
  claim if @dumps.row(id) is some(labels) { result == @accepts(labels.layout(), id) }

  listed = @checksums_for(@labels_of(id).layout())
  if listed.is_empty() { return true }
  bytes = @bytes_of(id)
  listed.all(declared => declared.checksum.passes(bytes))
}

pub fn State.has_repaired(self, sha256: Str) -> Bool {
  claim result == any id: Text {
    @dumps.row(id) is some(saved) and saved.condition is :repaired and saved.sha256 == sha256
  }

  @dumps.count_by(it => it.repaired_sha256, sha256) > 0
}

// Returns whether a dump is a copy of a repaired one, or was read from a board that has been
// repaired. Its fixed bytes would be a donor's, so as evidence it would only confirm that donor.
pub fn State.comes_from_repair(self, labels: Dump) -> Bool {
  // The rules and the upload both call this, so they'd share a mistake in it.
  claim result == any id: Text {
    @dumps.row(id) is some(saved)
      and saved.condition is :repaired
      and (saved.sha256 == labels.sha256
        or (saved.model == labels.model
          and saved.serial is not none
          and saved.serial == labels.serial))
  }

  if @has_repaired(labels.sha256) { return true }
  serial = labels.serial else return false
  @dumps.count_by(it => it.repaired_board, (labels.model, serial)) > 0
}

// Withdraws each healthy dump that has this SHA-256, unless it's withdrawn already.
pub fn State.withdraw_copies(edit self, sha256: Str, withdrawal: Withdrawal) {
  claim identical(self, State { ..old self, withdrawals: @withdrawals })
  claim every id: Text {
    earlier = (old @withdrawals).row(id)
    is_copy =
      @dumps.row(id) is some(saved) and saved.condition is :healthy and saved.sha256 == sha256
    if is_copy and earlier is none {
      @withdrawals.row(id) == withdrawal
    } else {
      identical(@withdrawals.row(id), earlier)
    }
  }

  copies = @dumps.all_with_key(it => it.healthy_sha256, sha256).keys()
  for done, id in copies {
    invariant every other: Text {
      earlier = (old @withdrawals).row(other)
      if copies[..done].has(other) and earlier is none {
        @withdrawals.row(other) == withdrawal
      } else {
        identical(@withdrawals.row(other), earlier)
      }
    }

    if not @withdrawals.has(id) { @withdrawals.insert(id, withdrawal) }
  }
}
