import ./dump { Condition }
import ./samples { add_dump }

test "a repair is recognized by its SHA-256, or by its model and serial" {
  var state = State {}
  condition = each(Condition.all)
  add_dump(edit state, "saved", condition, [1, 4], serial: "S1")
  add_dump(edit state, "unnamed", :repaired, [1, 5])

  read = samples.labels(:healthy, [1, 6])
  is_repaired = condition is :repaired
  expect state.comes_from_repair(samples.labels(:healthy, [1, 4], model: "DW-7")) == is_repaired
  expect state.comes_from_repair(Dump { ..read, serial: "S1" }) == is_repaired
  expect not state.comes_from_repair(Dump { ..read, model: "DW-7", serial: "S1" })
  expect not state.comes_from_repair(Dump { ..read, serial: "S2" })
  expect not state.comes_from_repair(read)
}
