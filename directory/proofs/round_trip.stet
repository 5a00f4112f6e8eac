// Bits have just one saved form, and a saved form has just one list of bits.
part of form

pub proof fn form_stays(a: [u8], b: [u8], bits: [Bool]) {
  require starts_with_form(a, bits), a.is_prefix_of(b)
  claim starts_with_form(b, bits) and form_size(b) == form_size(a)

  stretches_stay(a, b, bits, stretches_for(bits.size))
}

pub proof fn form_is_decoded(bytes: [u8], bits: [Bool]) {
  require starts_with_form(bytes, bits)
  claim decoded(bytes) == bits

  stretches_are_decoded(bytes, bits, stretches_for(bits.size))
}

proof fn stretches_are_decoded(bytes: [u8], bits: [Bool], count: Int) {
  require count >= 0, has_stretches(bytes, bits, count)
  decreases count
  claim decoded_to(bytes, bits.size, count) == bits[..min(count * 65_536, bits.size)]

  if count > 0 {
    stretches_are_decoded(bytes, bits, count - 1)
    (at, end) = (place_of(bytes, bits.size, count - 1), place_of(bytes, bits.size, count))
    body_is_decoded(bytes[at + 4..end], stretch_of(bits, count - 1))
  }
}

proof fn body_is_decoded(body: [u8], own: [Bool]) {
  require is_body(body, own)

  spec ones = total_of(own, true)
  claim decoded_body(body, ones, own.size) == own

  prove every offset in 0..own.size {
    decoded_bit(body, ones, own.size, offset) == own[offset]
  } by {
    bit = is_listed(true, ones, own.size)
    if is_listed(bit, ones, own.size) { listing_has_offset(offsets_of(body), own, bit, offset) }
  }
}

proof fn listing_has_offset(offsets: [u16], bits: [Bool], bit: Bool, offset: Int) {
  require is_listing(offsets, bits, bit), 0 <= offset < bits.size
  claim has_offset(offsets, offset) == (bits[offset] == bit)

  listing_counts(offsets, bits, bit, offset)
}

pub proof fn form_is_unique(a: [u8], b: [u8], bits: [Bool]) {
  require starts_with_form(a, bits), starts_with_form(b, bits)
  claim a[..form_size(a)] == b[..form_size(b)]

  stretches_are_unique(a, b, bits, stretches_for(bits.size))
}

proof fn stretches_are_unique(a: [u8], b: [u8], bits: [Bool], count: Int) {
  require has_header(a, bits.size), has_stretches(a, bits, count)
  require has_header(b, bits.size), has_stretches(b, bits, count), count >= 0
  decreases count

  spec end = place_of(a, bits.size, count)
  claim place_of(b, bits.size, count) == end and a[..end] == b[..end]

  if count > 0 {
    stretches_are_unique(a, b, bits, count - 1)
    at = place_of(a, bits.size, count - 1)
    body_is_unique(a[at + 4..end], b[at + 4..end], stretch_of(bits, count - 1))
  }
}

proof fn body_is_unique(a: [u8], b: [u8], own: [Bool]) {
  require is_body(a, own), is_body(b, own)
  claim a == b

  ones = total_of(own, true)
  bit = is_listed(true, ones, own.size)
  prove every at in 0..a.size { a[at] == b[at] } by {
    if is_listed(bit, ones, own.size) {
      listing_has(offsets_of(a), own, bit, at / 2)
      listing_has(offsets_of(b), own, bit, at / 2)
      counts_compare(own, offsets_of(a)[at / 2], offsets_of(b)[at / 2])
      counts_compare(own, offsets_of(b)[at / 2], offsets_of(a)[at / 2])
    } else {
      start = 8 * (at / 8)
      word_is_unique(a.load_le64(start), b.load_le64(start), own, 64 * (at / 8))
    }
  }
}

proof fn word_is_unique(a: u64, b: u64, bits: [Bool], start: Int) {
  require is_word(a, bits, start), is_word(b, bits, start)
  claim a == b
}

pub proof fn beginning_is_short(bytes: [u8], bits: [Bool], end: Int) {
  require starts_with_form(bytes, bits), 0 <= end < form_size(bytes)

  spec cut = bytes[..end]
  claim end < form_size(cut) and has_possible_numbers(cut)

  if end >= 12 {
    saved_numbers_are_possible(bytes, bits)
    places_stay_until_cut(bytes, end, bits.size, stretches_for(bits.size))
  }
}

proof fn places_stay_until_cut(bytes: [u8], end: Int, size: Int, index: Int) {
  require 0 <= end <= bytes.size, index >= 0
  decreases index

  spec place = place_of(bytes[..end], size, index)
  claim place == place_of(bytes, size, index) or place > end

  if index > 0 { places_stay_until_cut(bytes, end, size, index - 1) }
}
