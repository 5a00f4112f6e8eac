part of form

// What follows the first `count` stretches makes no difference to them.
pub proof fn stretches_stay(a: [u8], b: [u8], bits: [Bool], count: Int) {
  require count >= 0, has_header(a, bits.size), has_stretches(a, bits, count)

  spec end = place_of(a, bits.size, count)

  require end <= b.size, a[..end] == b[..end]
  decreases count

  claim has_header(b, bits.size)
  claim place_of(b, bits.size, count) == end and has_stretches(b, bits, count)

  if count > 0 {
    stretches_stay(a, b, bits, count - 1)
    stretch_stays(a, b, place_of(a, bits.size, count - 1), stretch_of(bits, count - 1))
  }
}

proof fn stretch_stays(a: [u8], b: [u8], at: Int, own: [Bool]) {
  spec end = at + 4 + body_size(total_of(own, true), own.size)

  require has_stretch(a, at, own), end <= b.size, a[..end] == b[..end]

  claim has_stretch(b, at, own)

  prove a[at + 4..end] == b[at + 4..end]
}

pub proof fn word_is_added(before: [u8], after: [u8], own: [Bool]) {
  require are_words(before, own), before.size % 8 == 0
  require after.size == before.size + 8, after[..before.size] == before
  require is_word(after.load_le64(before.size), own, 8 * before.size)
  claim are_words(after, own)

  prove every index in 0..before.size / 8 {
    after.load_le64(8 * index) == before.load_le64(8 * index)
  }
}
