// The dumps and checksums that several scenes start from.
import server/scenarios { Reply, TestClient }
import ./helpers { declare, from_hex, save, upload }

// These differ at offsets 2, 3 and 6.
pub const three_boards: List<Text> = ["AB11CDx.", "AB22CDx.", "AB31CDy."]

// If they have serials, those are A1, A2 and A3.
pub fn save_three_boards(
  client: TestClient,
  has_serials: Bool = false,
  model: Str = "wm-100",
) -> List<Text> {
  List.filled_by(three_boards.size, at => {
    serial = "A{at + 1}"
    save(client, "healthy", three_boards[at], if has_serials { serial } else { none }, model)
  })
}

// Saves three healthy boards of WM-9 and three of WM-90, and returns WM-9's.
pub fn save_two_models(client: TestClient) -> List<Text> {
  for (serial, text) in [("B1", "XY00ZZx."), ("B2", "XY11ZZx."), ("B3", "XY22ZZy.")] {
    _ = save(client, "healthy", text, serial, model: "WM-90")
  }

  save_three_boards(client, has_serials: true, model: "WM-9")
}

// In each, offset 3 has the sum8 of 0..3, and 7..9 has the little-endian sum16 of 4..7.
pub const summed_boards: List<List<u8>> = [
  "10 20 30 60 05 01 11 17 00 7e",
  "10 20 30 60 06 01 22 29 00 7e",
  "10 20 30 60 07 01 33 3b 00 7e",
].map(hex => from_hex(hex))

pub fn declare_first(client: TestClient, allow_failing: Bool? = none) -> Reply {
  declare(client, "sum8", 0, 3, at: 3, allow_failing: allow_failing)
}

pub fn declare_second(client: TestClient) -> Reply {
  declare(client, "sum16", 4, 7, at: 7, order: "little")
}

pub const blank = from_hex("ff ff ff ff ff ff ff ff ff ff")

// It fails the first checksum, and passes the second.
pub const half_sound = from_hex("10 ff ff 60 09 02 f8 03 01 00")

// The three boards, a blank read that's labeled healthy, both checksums, and `half_sound`.
pub data SummedShop { healthy: List<Text>, blank: Text, first: Text, second: Text, damaged: Text }

pub fn SummedShop.new(senior: TestClient) -> SummedShop {
  SummedShop {
    healthy: summed_boards.map(bytes => save(senior, "healthy", bytes)),
    blank: save(senior, "healthy", blank),
    first: declare_first(senior, allow_failing: true).text_at("id"),
    second: declare_second(senior).text_at("id"),
    damaged: save(senior, "damaged", half_sound),
  }
}

// Uploads a dump of 22 bytes that has a checksum by each method, and declares them.
pub fn declare_each_method(client: TestClient, model: Str) -> List<Reply> {
  bytes = concat(["123456789", from_hex("dd 23 31 01 dd 29 b1 37 4b cb f4 39 26")])
  _ = upload(client, "model={model}&condition=healthy", bytes)
  map = "{model}/22"
  [
    declare(client, "sum8", 0, 9, at: 9, map: map),
    declare(client, "neg8", 0, 9, at: 10, map: map),
    declare(client, "xor8", 0, 9, at: 11, map: map),
    declare(client, "sum16", 0, 9, at: 12, map: map),
    declare(client, "crc16_ccitt", 0, 9, at: 14, map: map),
    declare(client, "crc16_modbus", 0, 9, at: 16, order: "little", map: map),
    declare(client, "crc32", 0, 9, at: 18, map: map),
  ]
}
