part of scan

// The bits of the byte that has this offset, up to and including it.
spec fn byte_through(word: u64, offset: Int) -> u8 {
  opaque

  require 0 <= offset < 64

  u8.wrap(word >> (offset / 8 * 8)) & (u8(255) >> (7 - offset % 8))
}

proof fn byte_counts(word: u64, offset: Int) {
  require 0 <= offset < 64
  decreases offset
  claim ones_below(word, offset + 1) <= 64
  claim ones_below(word, offset + 1)
    == ones_below(word, offset / 8 * 8) + byte_through(word, offset).count_ones()

  word_steps(word, offset)
  if offset % 8 == 0 {} else {
    byte_counts(word, offset - 1)
    prove byte_through(word, offset).count_ones()
      == byte_through(word, offset - 1).count_ones() + Int(has_bit(word, offset))
  }
}

proof fn mask_grows(mask: u64, count: Int) {
  require 0 <= count < 64, mask == (1 << count) - 1
  claim mask | (u64(1) << count) == (1 << (count + 1)) - 1
}

proof fn mask_counts(mask: u64, count: Int) {
  require 0 <= count <= 64, mask == (1 << count) - 1
  claim mask.count_ones() == count
}

// The mask of a word's bits below `end`, which may be outside it.
spec fn mask_below(end: Int) -> u64 {
  if end <= 0 { 0 } else if end >= 64 { u64.max_value() } else { (u64(1) << end) - 1 }
}

proof fn reach_is(offset: Int) {
  require 0 <= offset < 256

  spec reach = reaches[offset]
  spec (low, high) = (mask_below(offset % 128), mask_below(offset % 128 - 64))
  claim if offset < 128 { reach.low == low and reach.high == high and reach.sign == 1 }
  claim if offset >= 128 {
    reach.low == ~low and reach.high == ~high and reach.sign == -1
  }
}

proof fn mask_splits(word: u64, end: Int) {
  claim (word & mask_below(end)).count_ones() == ones_below(word, min(max(end, 0), 64))
  claim (word & ~mask_below(end)).count_ones()
    == word.count_ones() - (word & mask_below(end)).count_ones()
}

proof fn half_block_counts(low: u64, high: u64, bits: [Bool], start: Int, offset: Int) {
  require is_word(low, bits, start), is_word(high, bits, start + 64), 0 <= offset < 128
  claim (low & mask_below(offset)).count_ones() + (high & mask_below(offset - 64)).count_ones()
    == ones_to(bits, start + offset) - ones_to(bits, start)
  claim (low & ~mask_below(offset)).count_ones() + (high & ~mask_below(offset - 64)).count_ones()
    == ones_to(bits, start + 128) - ones_to(bits, start + offset)

  mask_splits(low, offset)
  mask_splits(high, offset - 64)
  word_counts(low, bits, start, min(offset, 64))
  word_counts(high, bits, start + 64, max(offset - 64, 0))
  whole_word_counts(low, bits, start)
  whole_word_counts(high, bits, start + 64)
}
