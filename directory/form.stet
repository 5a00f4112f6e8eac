// The saved form of a vector: a header, each stretch's count of ones and its body, and a checksum.
// A body is the stretch's listed offsets, or its words.
part proofs/form, proofs/round_trip

import crc
import ./lists { listing_counts, listing_has }
import ./model {
  bit_at, has_offset, is_listing, is_word, counts_compare, stretch_of, stretches_for, total_of,
}

pub const letters = "RKB"
pub const version: u8 = 1

// The header has the letters, the version and the size in bits.
pub const header_bytes = 12
pub const count_bytes = 4
pub const checksum_bytes = 4

// Why a vector couldn't be loaded.
pub type LoadError =
  | not_a_saved_vector
  | unknown_version(version: u8)
  | cut_short
  | damaged
  | too_large(size: Size)

LoadError is Shown {
  fn text(self) -> Text {
    match self {
      :not_a_saved_vector => "the bytes are not a saved vector"
      :unknown_version(found) => "the saved vector is of unknown version {found}"
      :cut_short => "the saved vector is cut short"
      :damaged => "the saved vector is damaged"
      :too_large(size) => "the saved vector is too large, with {size.with_noun("bit", "bits")}"
    }
  }
}

// Returns the size in bits that the header names.
pub fn read_header(bytes: [u8]) -> Size fails LoadError {
  claim if has_wrong_letter(bytes) {
    fails :not_a_saved_vector
  } else if bytes.size > 3 and bytes[3] != 1 {
    fails :unknown_version(named) and named == bytes[3]
  } else if bytes.size < 12 {
    fails :cut_short
  } else if named_size(bytes) > 1 << 56 {
    fails :damaged
  } else {
    succeeds and has_header(bytes, result)
  }

  if not letters.bytes.starts_with(bytes.first_items(letters.size)) { fail :not_a_saved_vector }
  found = bytes.get(letters.size) else fail :cut_short
  if found != version { fail :unknown_version(found) }
  size = bytes.le64(letters.size + 1) else fail :cut_short
  Size.of(size) else fail :damaged
}

// The rest is what the claims are about, and isn't compiled. It spells out its own numbers, so that
// it shares no slip with the code.

// A stretch of `size` bits lists its ones, or its zeros.
pub spec fn is_listed(bit: Bool, ones: Int, size: Int) -> Bool {
  size >= 16_384 and 0 <= (if bit { ones } else { size - ones }) * 32 < size
}

pub spec fn body_size(ones: Int, size: Int) -> Int {
  if is_listed(true, ones, size) { return 2 * ones }
  if is_listed(false, ones, size) { 2 * (size - ones) } else { 8 * ((size + 63) / 64) }
}

// The number of bits in one stretch of a vector of `size` bits.
pub spec fn stretch_size(size: Int, index: Int) -> Int {
  max(min(65_536, size - index * 65_536), 0)
}

pub spec fn named_size(bytes: [u8]) -> Int {
  if bytes.size >= 12 { Int(bytes.load_le64(4)) } else { 0 }
}

pub spec fn count_at(bytes: [u8], at: Int) -> Int {
  if 0 <= at <= bytes.size - 4 { Int(bytes.load_le32(at)) } else { 0 }
}

// Where a stretch starts in the bytes, going by the counts of those before it.
pub spec fn place_of(bytes: [u8], size: Int, index: Int) -> Int {
  decreases index
  claim result >= 12 + 4 * max(index, 0)

  if index <= 0 { return 12 }
  at = place_of(bytes, size, index - 1)
  at + 4 + body_size(count_at(bytes, at), stretch_size(size, index - 1))
}

pub spec fn offsets_of(body: [u8]) -> [u16] {
  range_list(0, body.size / 2).map(n => body.load_le16(2 * n))
}

// Where the checksum is, going by the size and the counts.
pub spec fn checksum_place(bytes: [u8]) -> Int {
  place_of(bytes, named_size(bytes), stretches_for(named_size(bytes)))
}

pub spec fn form_size(bytes: [u8]) -> Int { checksum_place(bytes) + 4 }

// The first `form_size(bytes)` bytes are the saved form of these bits.
pub spec fn starts_with_form(bytes: [u8], bits: [Bool]) -> Bool {
  end = checksum_place(bytes)
  bits.size <= 1 << 56
    and has_header(bytes, bits.size)
    and has_stretches(bytes, bits, stretches_for(bits.size))
    and end + 4 <= bytes.size
    and bytes.load_le32(end) == crc.crc32_of(0, bytes[..end])
}

pub spec fn has_header(bytes: [u8], size: Int) -> Bool {
  bytes.size >= 12 and not has_wrong_letter(bytes) and bytes[3] == 1 and named_size(bytes) == size
}

pub spec fn has_wrong_letter(bytes: [u8]) -> Bool {
  (bytes.size > 0 and bytes[0] != 'R')
    or (bytes.size > 1 and bytes[1] != 'K')
    or (bytes.size > 2 and bytes[2] != 'B')
}

// A vector could have the size that the bytes name, and each count fits in its stretch.
pub spec fn has_possible_numbers(bytes: [u8]) -> Bool {
  size = named_size(bytes)
  size <= 1 << 56 and every index in 0..stretches_for(size) {
    count_at(bytes, place_of(bytes, size, index)) <= stretch_size(size, index)
  }
}

// The first `count` stretches of the bits are each in their place.
pub spec fn has_stretches(bytes: [u8], bits: [Bool], count: Int) -> Bool {
  decreases count
  claim if result and count > 0 { place_of(bytes, bits.size, count) <= bytes.size }

  if count <= 0 { return true }
  count <= stretches_for(bits.size)
    and has_stretches(bytes, bits, count - 1)
    and has_stretch(bytes, place_of(bytes, bits.size, count - 1), stretch_of(bits, count - 1))
}

pub spec fn has_stretch(bytes: [u8], at: Int, own: [Bool]) -> Bool {
  end = at + 4 + body_size(total_of(own, true), own.size)
  0 <= at
    and end <= bytes.size
    and count_at(bytes, at) == total_of(own, true)
    and is_body(bytes[at + 4..end], own)
}

pub spec fn is_body(body: [u8], own: [Bool]) -> Bool {
  opaque

  claim if result { body.size == body_size(total_of(own, true), own.size) }

  ones = total_of(own, true)
  if body.size != body_size(ones, own.size) { return false }
  if is_listed(true, ones, own.size) { return is_listing(offsets_of(body), own, true) }
  if is_listed(false, ones, own.size) { return is_listing(offsets_of(body), own, false) }
  are_words(body, own)
}

pub spec fn are_words(body: [u8], own: [Bool]) -> Bool {
  every index in 0..body.size / 8 { is_word(body.load_le64(8 * index), own, 64 * index) }
}

// The bits that a stretch stands for, if it isn't damaged.
pub spec fn decoded_body(body: [u8], ones: Int, size: Int) -> [Bool] {
  opaque

  claim result.size == max(size, 0)

  range_list(0, size).map(offset => decoded_bit(body, ones, size, offset))
}

spec fn decoded_bit(body: [u8], ones: Int, size: Int, offset: Int) -> Bool {
  if is_listed(true, ones, size) { return has_offset(offsets_of(body), offset) }
  if is_listed(false, ones, size) { return not has_offset(offsets_of(body), offset) }
  0 <= offset / 64 < body.size / 8 and has_bit(body.load_le64(8 * (offset / 64)), offset % 64)
}

pub spec fn decoded_stretch(bytes: [u8], at: Int, size: Int) -> [Bool] {
  ones = count_at(bytes, at)
  end = at + 4 + body_size(ones, size)
  decoded_body(if 0 <= at + 4 <= end <= bytes.size { bytes[at + 4..end] } else { [] }, ones, size)
}

// The bits of the first `count` stretches.
pub spec fn decoded_to(bytes: [u8], size: Int, count: Int) -> [Bool] {
  opaque

  decreases count
  claim result.size == max(min(count * 65_536, size), 0)

  if count <= 0 { return [] }
  decoded_to(bytes, size, count - 1)
    + decoded_stretch(bytes, place_of(bytes, size, count - 1), stretch_size(size, count - 1))
}

// The bits that the bytes stand for, if they start with a saved vector.
pub spec fn decoded(bytes: [u8]) -> [Bool] {
  decoded_to(bytes, named_size(bytes), stretches_for(named_size(bytes)))
}
