// Saved forms for the tests to share: the owner's examples, and a slow writer that follows
// README.md.
import codec
import crc
import ./helpers { positions_of }

pub fn from_hex(text: Str) -> List<u8> {
  codec.from_hex(text.replace(" ", "")) else panic("a test has bad hex")
}

pub const empty_form: List<u8> = from_hex("52 4b 42 01 00 00 00 00 00 00 00 00 89 5f c8 d3")

// 12 bits, with ones at 2, 3 and 11.
pub const crowded_form: List<u8> =
  from_hex("52 4b 42 01 0c 00 00 00 00 00 00 00 03 00 00 00 0c 08 00 00 00 00 00 00 66 3d f7 eb")

// 81,920 bits, with ones at 5, at 700, and everywhere from 65,536 on except 65,794.
pub const listed_form: List<u8> = from_hex(
  "52 4b 42 01 00 40 01 00 00 00 00 00 02 00 00 00 05 00 bc 02 ff 3f 00 00 02 01 65 d6 f2 10"
)

pub fn with_checksum(bytes: [u8]) -> List<u8> { concat([bytes, crc.crc32(0, bytes).le_bytes()]) }

pub fn plain_form(bits: [Bool]) -> List<u8> {
  var bytes: List<u8> = ['R', 'K', 'B', 1]
  bytes.put_le64(u64(bits.size))
  for stretch in bits.chunks(65_536) {
    bytes.put_le32(u32(stretch.count(bit => bit)))
    bytes.extend(plain_body(stretch))
  }

  with_checksum(bytes)
}

fn plain_body(stretch: [Bool]) -> List<u8> {
  var body = List<u8>()
  for kind in [true, false] {
    if stretch.size >= 16_384 and stretch.count(bit => bit == kind) * 32 < stretch.size {
      for position in positions_of(stretch, kind) { body.put_le16(u16(position)) }
      return body
    }
  }

  body.grow_to(stretch.size.ceil_div(64) * 8, 0)
  for position in positions_of(stretch, true) { body[position / 8] |= u8(1) << (position % 8) }
  body
}
