import ./plain

test "each method gives its catalog's check value" {
  expect Method.all.map(method => method.value_of("123456789"))
    == [0xdd, 0x01dd, 0x23, 0x31, 0x29b1, 0x4b37, 0xcbf4_3926]
}

test "each method matches a plain model" (method: Method, bytes: [u8]) {
  expect method.value_of(bytes) == plain.value_of(method, bytes)
}

test "each method matches it on a stretch whose sum needs more than 16 bits" {
  (method, bytes) = (each(Method.all), List.filled_by(5_000, at => u8(at * at % 251)))
  expect method.value_of(bytes) == plain.value_of(method, bytes)
}

test "a dump passes with the right value, and fails if any byte of the block is changed" (
  method: Method,
  order: ByteOrder,
  stretch: [u8; 5],
) {
  value = plain.value_of(method, stretch)
  var stored = List.filled_by(method.width, place => u8.wrap(value >> (8 * place)))
  if order is :big { stored.reverse() }
  bytes = concat(["<", stored, stretch, ">"])
  declared = Checksum {
    method,
    stretch: Span { start: 1 + stored.size, end: bytes.size - 1 },
    at: 1,
    order,
  }

  expect declared.passes(bytes) and declared.stored_in(bytes) == value
  for at in 0..bytes.size {
    var damaged = copy bytes
    damaged[at] ^= 0x10
    expect declared.passes(damaged) == (at == 0 or at == bytes.size - 1)
  }
}

test "an all-zero read passes every method but the CRCs" {
  (method, end) = (each(Method.all), each(1, 2, 60))
  declared = Checksum { method, stretch: Span { start: 0, end }, at: 60, order: :big }
  expect declared.passes(List.filled(64, u8(0))) == not method.name.starts_with("crc")
}

test "a checksum fits if its stretch isn't empty, and no offset is outside or used twice" {
  method = each(Method.all)
  for start in 0..9 {
    for end in 0..9 {
      for at in 0..9 {
        offsets = List.filled_by(max(end - start, 0), i => start + i)
          + List.filled_by(method.width, i => at + i)
        expect Checksum { method, stretch: Span { start, end }, at, order: :big }.fits(7)
          == (start < end and offsets.all(it => it < 7) and Set.of(offsets).size == offsets.size)
      }
    }
  }
}
