// What the shop knows about a dump, apart from its bytes.
import codec
import sha256

// A board's settings memory is seldom more than 64 KiB.
pub const max_length = 1 << 20

pub type Length = Int where 1 <= it <= max_length

// A model's name or a board's serial number. It has only one spelling, so that "wm-100 " and
// "WM-100" aren't taken for two models, or for two boards.
pub type Label = Text where is_label(it)

fn is_label(text: Str) -> Bool {
  1 <= text.size <= 100
    and text.bytes.all(byte => byte is ' '..='~' and byte is not 'a'..='z')
    and text == text.trim()
}

pub fn read_label(typed: Str) -> Label? { Label.of(typed.trim().upper_ascii()) }

// `repaired` is for a repair file, and for what's read back from a board that was given one.
pub type Condition = healthy | damaged | repaired

pub data Dump {
  model: Label,
  length: Length,
  condition: Condition,
  serial: Label?,
  sha256: Text,
  saved_by: Text,
  saved_at: Moment,
}

// Dumps are only comparable if they match in both of these, so each pair has its own map.
pub data Layout { model: Label, length: Length }
pub Layout is Ordered

pub fn Dump.layout(self) -> Layout {
  claim result.model == @model and result.length == @length

  Layout { model: @model, length: @length }
}

pub spec fn is_sha256_of(text: Str, bytes: [u8]) -> Bool {
  text.bytes == codec.hex_of(sha256.sha256_of(bytes))
}

pub spec fn Dump.describes(self, bytes: [u8]) -> Bool {
  @length == bytes.size and is_sha256_of(@sha256, bytes)
}

// Returns the SHA-256 in hex, by which copies of a dump are recognized.
pub fn sha256_of(bytes: [u8]) -> Text {
  claim is_sha256_of(result, bytes)

  codec.hex(sha256.sha256(bytes))
}

expect read_label(" wae28468gb/01\n") == "WAE28468GB/01"
expect read_label(each("", "  ", "a\tb", "é")) is none
expect read_label("x".repeat(100)) is not none and read_label("x".repeat(101)) is none
