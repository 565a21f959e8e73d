// A plain model of a map, which works out each byte by itself from the spec's words.
import ./byte_map { Kind }
import ./checksums { ByteOrder, Method }
import ./spans { Span }

pub const length = 4

// There are few values, so that dumps often agree.
pub type Bits = [Bool; 4]
pub type Offset = Int where 0 <= it < length
pub type Serial = a | b | c | d

pub data Read { bits: Bits, serial: Serial? }
pub data Mark { first: Offset, last: Offset, kind: Kind }

pub fn Mark.span(self) -> Span {
  Span { start: min(@first, @last), end: max(@first, @last) + 1 }
}

pub fn bytes_for(bits: Bits) -> List<u8> {
  bits.map(bit => if bit { u8(1) } else { u8(0) })
}

// Takes a read and everything that it leads to, again and again, until none is left.
pub fn boards_among(reads: [Read]) -> Int {
  var left = copy reads, boards = 0
  while left.pop() is some(first) {
    boards += 1
    var found: List<Read> = [first]
    while found.pop() is some(one) {
      found.extend(left.filter(other => other.is_like(one)))
      left.retain(other => not other.is_like(one))
    }
  }

  boards
}

fn Read.is_like(self, other: Read) -> Bool {
  @bits == other.bits or (@serial is not none and @serial == other.serial)
}

pub fn expected_kind(healthy: [Read], marks: [Mark], at: Int) -> Kind {
  for mark in marks.reversed() {
    if mark.first <= at <= mark.last or mark.last <= at <= mark.first { return mark.kind }
  }

  if Set.of(healthy.map(read => read.bits[at])).size > 1 { return :unit }
  if boards_among(healthy) >= 3 { :fixed } else { :unknown }
}

fn reflected(value: Int, bits: Int) -> Int {
  var mirror = 0
  for bit in 0..bits { mirror = mirror * 2 + (value >> bit) % 2 }

  mirror
}

// Long division, a bit at a time, from a register of all ones.
fn crc_of(bytes: [u8], bits: Int, polynomial: Int, is_reflected: Bool) -> Int {
  var register = (1 << bits) - 1
  for byte in bytes {
    for bit in 0..8 {
      incoming = (Int(byte) >> (if is_reflected { bit } else { 7 - bit })) % 2
      outgoing = register >> (bits - 1)
      register = register * 2 % (1 << bits)
      if incoming != outgoing { register ^= polynomial }
    }
  }

  if is_reflected { reflected(register, bits) } else { register }
}

pub fn value_of(method: Method, bytes: [u8]) -> Int {
  var value = 0
  match method {
    :sum8 => for byte in bytes { value = (value + byte) % 256 }
    :sum16 => for byte in bytes { value = (value + byte) % 65_536 }
    :neg8 => for byte in bytes { value = (value + 256 - byte) % 256 }
    :xor8 => for byte in bytes { value ^= Int(byte) }
    :crc16_ccitt => value = crc_of(bytes, 16, 0x1021, is_reflected: false)
    :crc16_modbus => value = crc_of(bytes, 16, 0x8005, is_reflected: true)
    :crc32 => value = crc_of(bytes, 32, 0x04c1_1db7, is_reflected: true) ^ 0xffff_ffff
  }

  value
}

// These overlap in various ways, and dumps of zeros and ones often pass them.
pub table Check | method: Method | start: Size | end: Size | at: Size | order: ByteOrder {
  first_pair    | :sum8          | 0           | 1         | 1        | :big
  last_pair     | :sum8          | 3           | 4         | 2        | :little
  first_three   | :xor8          | 0           | 2         | 2        | :big
  whole         | :xor8          | 1           | 4         | 0        | :big
  big_sum       | :sum16         | 0           | 2         | 2        | :big
  little_sum    | :sum16         | 2           | 4         | 0        | :little
}

fn Check.stored_at(self) -> List<Int> {
  if @method is not :sum16 { return [@at] }
  if @order is :big { [@at, @at + 1] } else { [@at + 1, @at] }
}

pub fn Check.stored(self, bytes: [u8]) -> Int {
  [high, low] = @stored_at() else return bytes[@at]
  256 * Int(bytes[high]) + bytes[low]
}

pub fn Check.computed(self, bytes: [u8]) -> Int { value_of(@method, bytes[@start..@end]) }

pub fn Check.passes(self, bytes: [u8]) -> Bool { @stored(bytes) == @computed(bytes) }

pub fn Read.passes_all(self, checks: [Check]) -> Bool {
  checks.all(it => it.passes(bytes_for(@bits)))
}

// What a repair of this dump takes a byte to be. Its donor is the last of the healthy ones.
pub fn kind_in_repair(healthy: [Read], marks: [Mark], checks: [Check], own: [u8], at: Int) -> Kind {
  kind = expected_kind(healthy, marks, at)
  is_marked = marks.any(mark => mark.span().start <= at < mark.span().end)
  would_change = kind is :fixed and bytes_for(healthy[healthy.size - 1].bits)[at] != own[at]
  is_sound = checks.any(it => {
    is_erased = Set.of(own[it.start..it.end]).keys() is [0x00] | [0xff]
    (it.start <= at < it.end or it.stored_at().has(at)) and it.passes(own) and not is_erased
  })

  if would_change and is_sound and not is_marked { :unknown } else { kind }
}
