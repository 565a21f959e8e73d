// These tests break each rule in `State.rules` on purpose. The routes never do, so nothing else
// would notice if a rule were weakened or removed.
import ./samples { add_dump, withdraw }
import ./spans { Span }

const layout = Layout { model: "M", length: 2 }

fn add_repair(edit state: State, id: Str, donor: Str) {
  findings = Findings { unit: [Span { start: 1, end: 2 }], unjudged: [], changed: [] }
  add_repair_file(edit state, id, donor, [1, 4], findings)
}

fn add_repair_file(edit state: State, id: Str, donor: Str, file: [u8], findings: Findings) {
  add_dump(edit state, id, :repaired, file)
  state.reports.insert(id, Report { damaged: "damaged", donor, boards: 1, findings })
}

// Returns the rule that this edit breaks, in a shop that has a dump in each condition, and one that
// has been relabeled.
fn broken_rule(role: Role = :owner, make_edit: fn(edit State)) -> Text? {
  var before = State {}
  add_dump(edit before, "healthy", :healthy, [1, 2])
  add_dump(edit before, "damaged", :damaged, [3, 4])
  add_repair(edit before, "repaired", donor: "healthy")
  add_dump(edit before, "mislabeled", :damaged, [3, 4], serial: "S1")
  before.relabelings.insert("mislabeled", "damaged")

  var after = copy before, tx = saved_state.fake_tx("ann", Moment.epoch(), role.rank)
  make_edit(edit after)
  saved_state.run_rules(before, after, edit tx)
  broken = try tx.broken_rule
  "{broken.text()}"
}

test "a dump's labels never change" {
  rule = "a dump's labels never change"
  expect broken_rule(state => add_dump(edit state, "new", :healthy, [1, 2])) is none
  expect broken_rule(state => state.dumps.put("damaged", samples.labels(:healthy, [3, 4]))) == rule
  expect broken_rule(state => state.dumps.remove("damaged")) == rule
}

test "a dump's bytes never change" {
  rule = "a dump's bytes never change"
  expect broken_rule(state => state.contents.put("damaged", [3, 5])) == rule
  expect broken_rule(state => state.contents.remove("damaged")) == rule
}

test "a repair's report never changes" {
  expect broken_rule(state => state.reports.remove("repaired")) == "a repair's report never changes"
}

test "a dump's relabeled_as never changes" {
  rule = "a dump's relabeled_as never changes"
  expect broken_rule(state => state.relabelings.put("mislabeled", "healthy")) == rule
  expect broken_rule(state => state.relabelings.remove("mislabeled")) == rule
}

test "a relabeled dump isn't repaired" {
  expect broken_rule(state => state.relabelings.insert("damaged", "healthy")) is none
  expect broken_rule(state => {
    state.relabelings.insert("damaged", "healthy")
    add_repair(edit state, "new", donor: "healthy")
  }) == "a relabeled dump isn't repaired"
}

test "a donor is a healthy dump of the same model and length" {
  rule = "a donor is a healthy dump of the same model and length"
  expect broken_rule(state => add_repair(edit state, "new", donor: "healthy")) is none
  for donor in ["damaged", "repaired", "nothing"] {
    expect broken_rule(state => add_repair(edit state, "new", donor)) == rule
  }

  for other in [
    samples.labels(:healthy, [0, 0], model: "DW-7"),
    samples.labels(:healthy, [0, 0, 0]),
  ] {
    expect broken_rule(state => {
      state.add_dump("other", other, List.filled(other.length, u8(0)))
      add_repair(edit state, "new", donor: "other")
    }) == rule
  }
}

// The donor is [1, 2], and the customer's dump is [3, 4].
test "a repair file keeps what its report says, and is otherwise the donor's" {
  rule = "a repair file keeps what its report says, and is otherwise the donor's"
  (end, is_unit) = (each(2, 3), each(true, false))
  kept: List<Span> = [Span { start: 1, end }]
  findings = if is_unit {
    Findings { unit: kept, unjudged: [], changed: [] }
  } else {
    Findings { unit: [], unjudged: kept, changed: [] }
  }

  files: List<List<u8>> = [[1, 4], [1, 2], [3, 4], [1, 3], [9, 4], [1], [1, 4, 0]]
  for file in files {
    broken = broken_rule(state => add_repair_file(edit state, "new", "healthy", file, findings))
    if file == [1, 4] and end == 2 { expect broken is none } else { expect broken == rule }
  }
}

test "a repair file is labeled as repaired" {
  findings = Findings { unit: [], unjudged: [], changed: [] }
  expect broken_rule(state => {
    add_dump(edit state, "new", :healthy, [1, 2])
    state.reports.insert("new", Report {
      damaged: "damaged",
      donor: "healthy",
      boards: 1,
      findings,
    })
  }) == "a repair file is labeled as repaired"
}

test "nothing that comes from a repair is saved as healthy" {
  expect broken_rule(state => add_dump(edit state, "new", :healthy, [1, 4]))
    == "nothing that comes from a repair is saved as healthy"
}

fn add_correction(edit state: State, start: Size, end: Size) {
  correction = Correction { span: Span { start, end }, kind: :unit }
  samples.add_correction(edit state, layout, "new", correction)
}

test "only a senior corrects a map" {
  expect broken_rule(:senior, state => add_correction(edit state, 0, 2)) is none
  expect broken_rule(:technician, state => add_correction(edit state, 0, 2))
    == "only a senior corrects a map"
}

test "a correction is inside its map" {
  (start, end) = each((0, 3), (1, 1))
  expect broken_rule(state => add_correction(edit state, start, end))
    == "a correction is inside its map"
}

test "only a senior or a new repaired copy withdraws evidence" {
  rule = "only a senior or a new repaired copy withdraws evidence"
  expect broken_rule(:senior, state => withdraw(edit state, "healthy")) is none
  for id in ["healthy", "repaired"] {
    expect broken_rule(:technician, state => withdraw(edit state, id)) == rule
  }

  is_copy = each(true, false)
  broken = broken_rule(:technician, state => {
    add_dump(edit state, "new", :repaired, if is_copy { [1, 2] } else { [3, 4] })
    withdraw(edit state, "healthy")
  })

  if is_copy { expect broken is none } else { expect broken == rule }
}

test "a withdrawn dump can't be a donor" {
  expect broken_rule(state => {
    withdraw(edit state, "healthy")
    add_repair(edit state, "new", donor: "healthy")
  }) == "a donor is a healthy dump of the same model and length"
}

// It passes if a dump's two bytes are the same.
fn add_checksum(edit state: State, at: Size = 1) {
  checksum = Checksum { method: :sum8, stretch: Span { start: 0, end: 1 }, at, order: :big }
  state.checksums.insert((layout, "new"), checksum)
}

test "only a senior changes a map's checksums" {
  expect broken_rule(:senior, state => add_checksum(edit state)) is none
  expect broken_rule(:technician, state => add_checksum(edit state))
    == "only a senior changes a map's checksums"
}

test "a checksum fits its map" {
  at = each(0, 2)
  expect broken_rule(state => add_checksum(edit state, at)) == "a checksum fits its map"
}

test "a donor passes its map's checksums" {
  expect broken_rule(state => {
    add_checksum(edit state)
    add_repair(edit state, "new", donor: "healthy")
  }) == "a donor passes its map's checksums"
}

test "a report shows what each checksum makes of its file" {
  expect broken_rule(state => {
    add_checksum(edit state)
    add_dump(edit state, "passing", :healthy, [1, 1])
    add_repair(edit state, "new", donor: "passing")
  }) == "a report shows what each checksum makes of its file"
}
