part of crowded

proof fn next_bit_is_next_one(word: u64, bits: [Bool], start: Int, offset: Int) {
  require is_word(word, bits, start), 0 <= offset < 64

  spec rest = word >> offset
  spec found = offset + rest.trailing_zeros()
  claim if rest != 0 {
    found < 64 and is_nth(bits, true, ones_to(bits, start + offset), start + found)
  }

  claim if rest == 0 { ones_to(bits, start + 64) == ones_to(bits, start + offset) }

  word_counts(word, bits, start, offset)
  unfold ones_below(word, offset)
  if rest != 0 {
    prove found < 64 and has_bit(word, found)
    prove word & ((u64(1) << found) - 1) == word & ((u64(1) << offset) - 1)
    word_has_bit(word, bits, start, found)
    word_counts(word, bits, start, found)
    unfold ones_below(word, found)
  } else {
    whole_word_counts(word, bits, start)
  }
}

proof fn previous_bit_is_previous_one(word: u64, bits: [Bool], start: Int, offset: Int, rest: u64) {
  require is_word(word, bits, start), 0 <= offset < 64, rest == word <<% (63 - offset)

  spec found = offset - rest.leading_zeros()
  claim if rest != 0 {
    0 <= found and is_nth(bits, true, ones_to(bits, start + offset + 1) - 1, start + found)
  }

  claim if rest == 0 { ones_to(bits, start) == ones_to(bits, start + offset + 1) }

  word_counts(word, bits, start, offset + 1)
  word_steps(word, offset)
  if rest != 0 {
    prove 0 <= found and has_bit(word, found)
    prove ones_below(word, found + 1) == ones_below(word, offset + 1) by {
      unfold ones_below(word, found + 1)
      unfold ones_below(word, offset + 1)
    }

    word_has_bit(word, bits, start, found)
    word_counts(word, bits, start, found)
    word_steps(word, found)
  } else {
    prove ones_below(word, offset + 1) == 0 by { unfold ones_below(word, offset + 1) }
  }
}
