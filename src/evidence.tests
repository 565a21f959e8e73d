import ./dump { Label }

fn read_of(serial: Label?, sha256: Str) -> Dump {
  Dump {
    model: "M",
    length: 1,
    condition: :healthy,
    serial,
    sha256,
    saved_by: "ann",
    saved_at: Moment.epoch(),
  }
}

test "dumps that share a serial or their bytes count as one board" {
  expect count_boards([]) == 0
  expect count_boards([read_of(none, "x"), read_of("A", "y"), read_of("B", "z")]) == 3
  expect count_boards([read_of(none, "x"), read_of(none, "y"), read_of(none, "x")]) == 2
  expect count_boards([read_of("A", "x"), read_of("A", "y"), read_of("A", "z")]) == 1
  expect count_boards([read_of("A", "x"), read_of("B", "x"), read_of("C", "x")]) == 1
}

test "dumps that were saved again with their serial count as one board" {
  unnamed = [read_of(none, "x"), read_of(none, "y"), read_of(none, "z")]
  expect count_boards(unnamed + [read_of("A", "x"), read_of("A", "y"), read_of("A", "z")]) == 1
}
