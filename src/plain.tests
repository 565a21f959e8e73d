// A plain model of a map, which works out each byte by itself from the spec's words.
import ./byte_map { Kind }
import ./spans { Span }

pub const length = 4

// There are few values, so that dumps often agree.
pub type Bits = [Bool; 4]
pub type Offset = Int where 0 <= it < length
pub type Serial = a | b | c | d

pub data Read { bits: Bits, serial: Serial? }
pub data Mark { first: Offset, last: Offset, kind: Kind }

pub fn Mark.span(self) -> Span {
  Span { start: min(@first, @last), end: max(@first, @last) + 1 }
}

pub fn bytes_for(bits: Bits) -> List<u8> {
  bits.map(bit => if bit { u8(1) } else { u8(0) })
}

// Takes a read and everything that it leads to, again and again, until none is left.
pub fn boards_among(reads: [Read]) -> Int {
  var left = copy reads, boards = 0
  while left.pop() is some(first) {
    boards += 1
    var found: List<Read> = [first]
    while found.pop() is some(one) {
      found.extend(left.filter(other => other.is_like(one)))
      left.retain(other => not other.is_like(one))
    }
  }

  boards
}

fn Read.is_like(self, other: Read) -> Bool {
  @bits == other.bits or (@serial is not none and @serial == other.serial)
}

pub fn expected_kind(healthy: [Read], marks: [Mark], at: Int) -> Kind {
  for mark in marks.reversed() {
    if mark.first <= at <= mark.last or mark.last <= at <= mark.first { return mark.kind }
  }

  if Set.of(healthy.map(read => read.bits[at])).size > 1 { return :unit }
  if boards_among(healthy) >= 3 { :fixed } else { :unknown }
}
