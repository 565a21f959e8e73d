import ./samples

// No route saves such a model today, so this starts from a stored row.
test "a model from before the limit on dots can be mended, but isn't carried over" {
  var state = State {}
  samples.add_dump(edit state, "a", :healthy, "C1", model: "WM-9/..")
  sent = NewLabels { model: none, serial: "S1", condition: none }
  expect save_relabeled(edit state, "a", sent, "b", "sam", Moment.epoch()) fails error.Error {
    status: 400,
    ..,
  }

  save_relabeled(edit state, "a", NewLabels { ..sent, model: "WM-9" }, "b", "sam", Moment.epoch())
  expect state.labels_of("b").model == "WM-9" and state.withdrawals.has("a")
}
