part of words

proof fn low_bits_are_kept(word: u64, end: WordOffset) {
  claim every k in 0..64 {
    has_bit(bits_below(word, end), k) == (k < end and has_bit(word, k))
  }
}

proof fn word_is_padded(word: u64, given: [u64], size: Size, index: Size) {
  require given.size == (size + 63) / 64
  require word
    == if index >= given.size {
      0
    } else if index < size / 64 {
      given[index]
    } else {
      bits_below(given[index], size % 64)
    }

  claim is_word(word, unpacked(given, size), index * 64)

  zero_has_no_bits()
  if index < given.size { low_bits_are_kept(given[index], size % 64) }
  prove every k in 0..64 {
    has_bit(word, k) == bit_at(unpacked(given, size), index * 64 + k)
  }

  unfold is_word(word, unpacked(given, size), index * 64)
}
