// The checksums that a board keeps in its own memory.
import crc
import ./spans { Span }

// The width is how many bytes the board stores.
pub table Method | width: Int {
  sum8           | 1
  sum16          | 2
  neg8           | 1
  xor8           | 1
  crc16_ccitt    | 2
  crc16_modbus   | 2
  crc32          | 4
}

const ccitt = crc.HighCrc.of(0x1021, 16)
const modbus = crc.Crc.of(0xa001)  // 0x8005, reflected

fn sum_of(bytes: [u8]) -> Int { bytes.sum(byte => Int(byte)) }

fn xor_of(bytes: [u8]) -> u8 {
  var mixed: u8 = 0
  for byte in bytes { mixed ^= byte }

  mixed
}

fn Method.value_of(self, bytes: [u8]) -> Int {
  match self {
    :sum8 => sum_of(bytes) % 256
    :sum16 => sum_of(bytes) % 65_536
    :neg8 => (-sum_of(bytes)).floor_mod(256)
    :xor8 => xor_of(bytes)
    :crc16_ccitt => ccitt.update_raw(0xffff, bytes)
    :crc16_modbus => modbus.update_raw(0xffff, bytes)
    :crc32 => crc.crc32(0, bytes)
  }
}

pub type ByteOrder = big | little

// It's computed over the stretch, and stored from offset `at`.
pub data Checksum { method: Method, stretch: Span, at: Size, order: ByteOrder }

// The stretch and the stored bytes are both inside a dump of this length, and don't overlap.
pub fn Checksum.fits(self, length: Int) -> Bool {
  stored_end = @at + @method.width
  @stretch.start < @stretch.end <= length
    and stored_end <= length
    and (stored_end <= @stretch.start or @stretch.end <= @at)
}

pub fn Checksum.stored_in(self, bytes: [u8]) -> Int {
  var value = 0
  for place in 0..@method.width {
    offset = match @order {
      :big => place
      :little => @method.width - 1 - place
    }

    value = value * 256 + bytes[@at + offset]
  }

  value
}

pub fn Checksum.computed_from(self, bytes: [u8]) -> Int {
  @method.value_of(bytes[@stretch.start..@stretch.end])
}

pub fn Checksum.passes(self, bytes: [u8]) -> Bool { @stored_in(bytes) == @computed_from(bytes) }

// One of a map's checksums.
pub data Declared { id: Text, checksum: Checksum }

// What one of a map's checksums makes of a file.
pub data Reading { declared: Declared, stored: Int, computed: Int }

pub fn Reading.passes(self) -> Bool { @stored == @computed }

pub spec fn are_readings(readings: [Reading], listed: [Declared], bytes: [u8]) -> Bool {
  readings.size == listed.size and every i in 0..listed.size {
    readings[i].declared == listed[i]
      and readings[i].stored == listed[i].checksum.stored_in(bytes)
      and readings[i].computed == listed[i].checksum.computed_from(bytes)
  }
}

pub fn read_all(listed: [Declared], bytes: [u8]) -> List<Reading> {
  claim are_readings(result, listed, bytes)

  listed.map(declared => Reading {
    declared,
    stored: declared.checksum.stored_in(bytes),
    computed: declared.checksum.computed_from(bytes),
  })
}

// A checksum's block is its stretch and its stored bytes.
pub spec fn Checksum.covers(self, at: Int) -> Bool {
  @stretch.start <= at < @stretch.end or @at <= at < @at + @method.width
}

pub spec fn Checksum.is_sound_in(self, bytes: [u8]) -> Bool {
  @passes(bytes)
    and (any at in @stretch.start..@stretch.end { bytes.get(at) != 0x00 })
    and (any at in @stretch.start..@stretch.end { bytes.get(at) != 0xff })
}

pub spec fn is_in_sound_block(listed: [Declared], bytes: [u8], at: Int) -> Bool {
  any declared in listed {
    declared.checksum.covers(at) and declared.checksum.is_sound_in(bytes)
  }
}

// Erased memory can pass a checksum, and holds nothing worth keeping.
fn is_erased(bytes: [u8]) -> Bool {
  bytes.all(byte => byte == 0x00) or bytes.all(byte => byte == 0xff)
}

// Returns whether each of a dump's bytes is in a sound block.
pub fn find_sound(listed: [Declared], bytes: [u8]) -> List<Bool> {
  claim result.size == bytes.size
  claim every at in 0..bytes.size { result[at] == is_in_sound_block(listed, bytes, at) }

  var is_sound = List.filled(bytes.size, false)
  for Declared { checksum, .. } in listed {
    Span { start, end } = checksum.stretch
    if not checksum.passes(bytes) or is_erased(bytes[start..end]) { continue }
    for at in start..end { is_sound[at] = true }
    for at in checksum.at..checksum.at + checksum.method.width { is_sound[at] = true }
  }

  is_sound
}
