part of form

// What follows the first `count` stretches makes no difference to them.
pub proof fn stretches_stay(a: [u8], b: [u8], bits: [Bool], count: Int) {
  require count >= 0, has_header(a, bits.size), has_stretches(a, bits, count)

  spec end = place_of(a, bits.size, count)

  require end <= b.size, a[..end] == b[..end]
  decreases count

  claim has_header(b, bits.size)
  claim place_of(b, bits.size, count) == end and has_stretches(b, bits, count)

  if count > 0 { stretches_stay(a, b, bits, count - 1) }
}

pub proof fn word_is_added(before: [u8], after: [u8], own: [Bool]) {
  require are_words(before, own), before.size % 8 == 0
  require after.size == before.size + 8, after[..before.size] == before
  require is_word(after.load_le64(before.size), own, 8 * before.size)
  claim are_words(after, own)
}

pub proof fn places_rise(bytes: [u8], size: Int, from: Int, to: Int) {
  require from <= to
  decreases to - from
  claim place_of(bytes, size, from) <= place_of(bytes, size, to)

  if from < to { places_rise(bytes, size, from, to - 1) }
}

pub proof fn earlier_stretches_are_there(bytes: [u8], bits: [Bool], fewer: Int, count: Int) {
  require fewer <= count
  decreases count - fewer
  claim if has_stretches(bytes, bits, count) { has_stretches(bytes, bits, fewer) }

  if fewer < count { earlier_stretches_are_there(bytes, bits, fewer, count - 1) }
}

pub proof fn saved_numbers_are_possible(bytes: [u8], bits: [Bool]) {
  claim if starts_with_form(bytes, bits) { has_possible_numbers(bytes) } by {
    prove every index in 0..stretches_for(bits.size) {
      count_at(bytes, place_of(bytes, bits.size, index)) <= stretch_size(bits.size, index)
    } by {
      earlier_stretches_are_there(bytes, bits, index + 1, stretches_for(bits.size))
    }
  }
}

pub proof fn stretch_is_decoded(bytes: [u8], size: Int, count: Int, index: Int) {
  require 0 <= index < count <= stretches_for(size)
  decreases count
  claim stretch_of(decoded_to(bytes, size, count), index)
    == decoded_stretch(bytes, place_of(bytes, size, index), stretch_size(size, index))

  if index < count - 1 { stretch_is_decoded(bytes, size, count - 1, index) }
}

// Words are those of some bits exactly when their padding is zero.
pub proof fn words_are_decoded(body: [u8], ones: Int, size: Int) {
  require size > 0, not is_listed(true, ones, size), not is_listed(false, ones, size)
  require body.size == body_size(ones, size)

  spec (own, last) = (decoded_body(body, ones, size), body.load_le64(body.size - 8))
  claim are_words(body, own) == (size % 64 == 0 or last >> (size % 64) == 0)

  prove every index in 0..body.size / 8 {
    is_word(body.load_le64(8 * index), own, 64 * index)
      == (index < size / 64 or last >> (size % 64) == 0)
  } by {
    word_ends_in_padding(body.load_le64(8 * index), own, 64 * index)
  }
}

proof fn word_ends_in_padding(word: u64, bits: [Bool], start: Int) {
  require 0 <= start < bits.size
  require every offset in 0..64 {
    bit_at(bits, start + offset) == (start + offset < bits.size and has_bit(word, offset))
  }

  claim is_word(word, bits, start) == (bits.size - start >= 64 or word >> (bits.size - start) == 0)
}
