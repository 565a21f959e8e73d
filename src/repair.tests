import ./byte_map { Correction }
import ./checksums { Checksum }
import ./dump { Condition }
import ./plain { Check, Mark, Read, boards_among, bytes_for, expected_kind, kind_in_repair, length }
import ./samples { add_dump, withdraw }
import ./spans { Span }

data Upload { read: Read, condition: Condition, is_other_model: Bool, is_withdrawn: Bool }

fn healthy_upload(read: Read) -> Upload {
  Upload { read, condition: :healthy, is_other_model: false, is_withdrawn: false }
}

// These maps' corrections are stored right next to those of the customer's, which is "M" and 4.
table Neighbor | model: Str | length: dump.Length {
  shorter      | "M"        | 3
  longer       | "M"        | 40
  longer_name  | "M4"       | 4
}

fn shop_with(uploads: [Upload], marks: [Mark], customer: [u8]) -> State {
  var state = State {}
  add_dump(edit state, "customer", :damaged, customer)
  for number, upload in uploads {
    (id, bytes) = (number.zero_pad(6), bytes_for(upload.read.bits))
    model: dump.Label = if upload.is_other_model { "N" } else { "M" }
    serial = if upload.read.serial is some(given) { dump.read_label(given.name) } else { none }
    add_dump(edit state, id, upload.condition, bytes, serial, model)
    if upload.is_withdrawn { withdraw(edit state, id) }
  }

  for number, mark in marks {
    add_mark(edit state, Layout { model: "M", length }, number, mark)
  }

  state
}

fn add_mark(edit state: State, layout: Layout, number: Int, mark: Mark) {
  correction = Correction { span: mark.span(), kind: mark.kind }
  samples.add_correction(edit state, layout, number.zero_pad(6), correction)
}

fn is_listed(spans: [Span], at: Int) -> Bool {
  spans.any(span => span.start <= at and at < span.end)
}

test "a repair matches a plain model" (
  reads: [Read],
  others: [Upload],
  marks: [Mark],
  other_marks: [(Neighbor, Mark)],
  customer: [u8; 4],
) {
  // Few of `others` are evidence, so `reads` adds some that are.
  uploads = reads.map(healthy_upload) + others

  healthy = uploads
    .filter(
      upload => upload.condition is :healthy
        and not upload.is_other_model
        and not upload.is_withdrawn
    )
    .map(upload => upload.read)

  var state = shop_with(uploads, marks, customer)
  for number, (map, mark) in other_marks {
    add_mark(edit state, Layout { model: map.model, length: map.length }, number, mark)
  }

  newest = healthy.last() else {
    expect draft(state, "customer", none) fails error.Error { status: 409, .. }
    return
  }

  made = draft(state, "customer", none)
  (donor, findings) = (bytes_for(newest.bits), made.report.findings)
  expect made.report.boards == boards_among(healthy)
  expect made.bytes.size == length
  for at in 0..length {
    kind = expected_kind(healthy, marks, at)
    expect made.bytes[at] == if kind is :fixed { donor[at] } else { customer[at] }
    expect is_listed(findings.unit, at) == (kind is :unit)
    expect is_listed(findings.unjudged, at) == (kind is :unknown)
    expect is_listed(findings.changed, at) == (made.bytes[at] != customer[at])
  }
}

fn add_checksum(edit state: State, model: dump.Label, id: Str, added: Check = :last_pair) {
  stretch = Span { start: added.start, end: added.end }
  checksum = Checksum { method: added.method, stretch, at: added.at, order: added.order }
  state.checksums.insert((Layout { model, length }, id), checksum)
}

// Random dumps would seldom give three boards that pass and agree, so this tries every customer
// against all the reads that agree at one offset.
test "a repair under two checksums matches the plain model" {
  (checks, agreed) = ([each(Check.all), each(Check.all)], each(0..length))
  marks: List<Mark> = if each(true, false) {
    [Mark { first: 1, last: 2, kind: :fixed }]
  } else {
    []
  }

  all_bits = List.filled_by(16, n => [n % 2 == 1, n / 2 % 2 == 1, n / 4 % 2 == 1, n >= 8])
  reads = all_bits.filter(bits => not bits[agreed]).map(bits => Read { bits, serial: none })
  healthy = reads.filter(read => read.passes_all(checks))
  donor = bytes_for(healthy[healthy.size - 1].bits)
  for own in all_bits.map(bytes_for) {
    var state = shop_with(reads.map(healthy_upload), marks, own)
    for number, added in checks { add_checksum(edit state, "M", "{number}", added) }

    made = draft(state, "customer", none)
    for at in 0..length {
      kind = kind_in_repair(healthy, marks, checks, own, at)
      expect made.bytes[at] == if kind is :fixed { donor[at] } else { own[at] }
      expect is_listed(made.report.findings.unjudged, at) == (kind is :unknown)
    }
  }
}

table Meanwhile        | changes_map: Bool {
  healthy_upload       | true
  healthy_copy         | true
  withdrawal           | true
  reinstatement        | true
  correction           | true
  removed_correction   | true
  checksum             | true
  removed_checksum     | true
  redeclared_checksum  | true
  failing_upload       | false
  failing_withdrawal   | false
  other_map_checksum   | false
  damaged_upload       | false
  other_model_upload   | false
  other_map_correction | false
  same_repair          | false
}

test "a draft is saved as it is, unless its map has changed meanwhile" {
  read = Read { bits: [true; 4], serial: none }
  kept = Upload { read, condition: :healthy, is_other_model: false, is_withdrawn: false }
  mark = Mark { first: 0, last: 1, kind: :fixed }
  own: [u8; 4] = [7; 4]
  var state = shop_with([kept, kept, Upload { ..kept, is_withdrawn: true }], [mark], own)
  bad: [u8; 4] = [0, 0, 0, 1]
  add_dump(edit state, "failing", :healthy, bad)
  add_checksum(edit state, "M", "first")
  made = draft(state, "customer", none)

  (change, new) = (each(Meanwhile.all), bytes_for([false; 4]))
  match change {
    :healthy_upload => add_dump(edit state, "new", :healthy, new)
    :healthy_copy => add_dump(edit state, "new", :healthy, own)
    :withdrawal => withdraw(edit state, "000000")
    :reinstatement => state.withdrawals.remove("000002")
    :correction =>
      add_mark(edit state, Layout { model: "M", length }, 1, Mark { ..mark, kind: :unit })
    :removed_correction => state.corrections.remove((Layout { model: "M", length }, "000000"))
    :checksum => add_checksum(edit state, "M", "second")
    :removed_checksum => state.checksums.remove((Layout { model: "M", length }, "first"))
    :redeclared_checksum => {
      state.checksums.remove((Layout { model: "M", length }, "first"))
      add_checksum(edit state, "M", "second")
    }
    :failing_upload => add_dump(edit state, "new", :healthy, bad)
    :failing_withdrawal => withdraw(edit state, "failing")
    :other_map_checksum => add_checksum(edit state, "N", "second")
    :damaged_upload => add_dump(edit state, "new", :damaged, new)
    :other_model_upload => add_dump(edit state, "new", :healthy, new, model: "N")
    :other_map_correction => add_mark(edit state, Layout { model: "N", length }, 1, mark)
    :same_repair => save(edit state, "first", made, "bo", Moment.epoch())
  }

  if change.changes_map {
    expect save(edit state, "repair", made, "ann", Moment.epoch()) fails error.Error {
      status: 409,
      code: "map_changed",
      ..,
    }
  } else {
    save(edit state, "repair", made, "ann", Moment.epoch())
    expect state.bytes_of("repair") == [1, 1, 7, 7] and state.reports.get("repair") == made.report
  }
}
