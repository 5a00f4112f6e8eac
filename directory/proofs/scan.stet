part of scan

// The bits of the byte that has this offset, up to and including it.
spec fn byte_through(word: u64, offset: Int) -> u8 {
  opaque

  require 0 <= offset < 64

  u8.wrap(word >> (offset / 8 * 8)) & (u8(255) >> (7 - offset % 8))
}

proof fn byte_counts(word: u64, offset: Int) {
  require 0 <= offset < 64
  decreases offset
  claim ones_below(word, offset + 1) <= 64
  claim ones_below(word, offset + 1)
    == ones_below(word, offset / 8 * 8) + byte_through(word, offset).count_ones()

  word_steps(word, offset)
  word_ends(word)
  word_counts_grow(word, 0, offset + 1)
  unfold byte_through(word, offset)
  if offset % 8 == 0 {
    prove byte_through(word, offset).count_ones() == Int(has_bit(word, offset))
  } else {
    byte_counts(word, offset - 1)
    unfold byte_through(word, offset - 1)
    prove byte_through(word, offset).count_ones()
      == byte_through(word, offset - 1).count_ones() + Int(has_bit(word, offset))
  }
}

proof fn mask_grows(mask: u64, count: Int) {
  require 0 <= count < 64, mask == (1 << count) - 1
  claim mask | (u64(1) << count) == (1 << (count + 1)) - 1 by { cases count }
}

proof fn mask_counts(mask: u64, count: Int) {
  require 0 <= count <= 64, mask == (1 << count) - 1
  claim mask.count_ones() == count by { cases count }
}
