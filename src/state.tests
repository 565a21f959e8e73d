// These tests break each rule in `State.rules` on purpose. The routes never do, so nothing else
// would notice if a rule were weakened or removed.
import ./dump { Condition }

fn sample(condition: Condition) -> Dump {
  Dump {
    model: "WM-100",
    length: 2,
    condition,
    serial: none,
    sha256: "{condition.name} checksum",
    saved_by: "ann",
    saved_at: Moment.epoch(),
  }
}

// Returns the rule that this edit breaks, in a shop that has a healthy dump and a damaged one.
fn broken_rule(make_edit: fn(edit State)) -> Text? {
  var before = State {}
  before.dumps.insert("healthy", sample(:healthy))
  before.dumps.insert("damaged", sample(:damaged))

  var after = copy before, tx = saved_state.fake_tx("ann", Moment.epoch())
  make_edit(edit after)
  saved_state.run_rules(before, after, edit tx)
  (tx.broken_rule?.text()).map(line => copy Str(line))
}

test "a dump's labels never change" {
  rule = "a dump's labels never change"
  expect broken_rule(state => state.dumps.insert("new", sample(:healthy))) is none
  expect broken_rule(state => state.dumps.put("damaged", sample(:healthy))) == rule
  expect broken_rule(state => state.dumps.remove("damaged")) == rule
}
