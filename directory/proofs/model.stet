part of model

// Each position adds at most 1 to a count, and adds it to the count of the bit that it holds.
pub proof fn counts_grow(bits: [Bool], from: Int, to: Int) {
  require from <= to
  decreases to - from
  claim 0 <= ones_to(bits, to) - ones_to(bits, from) <= to - from
  claim if from < to and bit_at(bits, from) { ones_to(bits, from) < ones_to(bits, to) }
  claim if from < to and not bit_at(bits, from) {
    ones_to(bits, to) - ones_to(bits, from) < to - from
  }

  if from < to { counts_grow(bits, from, to - 1) }
}

// The same as `counts_grow`, for positions in either order.
pub proof fn counts_compare(bits: [Bool], a: Int, b: Int) {
  claim if a <= b { 0 <= ones_to(bits, b) - ones_to(bits, a) <= b - a }
  claim if b <= a { 0 <= ones_to(bits, a) - ones_to(bits, b) <= a - b }
  claim if a < b and bit_at(bits, a) { ones_to(bits, a) < ones_to(bits, b) }
  claim if a < b and not bit_at(bits, a) { ones_to(bits, b) - ones_to(bits, a) < b - a }
}

pub proof fn padding_has_no_ones(bits: [Bool], end: Int) {
  require bits.size <= end
  decreases end - bits.size
  claim ones_to(bits, end) == ones_to(bits, bits.size)

  if end > bits.size { padding_has_no_ones(bits, end - 1) }
}

pub proof fn word_steps(word: u64, offset: Int) {
  require 0 <= offset < 64
  claim ones_below(word, offset + 1) == ones_below(word, offset) + Int(has_bit(word, offset)) by {
    unfold ones_below(word, offset + 1)
    unfold ones_below(word, offset)
  }
}

pub proof fn word_ends(word: u64) {
  claim ones_below(word, 0) == 0 and ones_below(word, 64) == word.count_ones()
}

pub proof fn word_has_bit(word: u64, bits: [Bool], start: Int, offset: Int) {
  require is_word(word, bits, start), 0 <= offset < 64
  claim has_bit(word, offset) == bit_at(bits, start + offset)
}

// The processor's count of a word's ones agrees with counting one at a time.
pub proof fn word_counts(word: u64, bits: [Bool], start: Int, end: Int) {
  require is_word(word, bits, start), 0 <= end <= 64
  decreases end
  claim ones_below(word, end) == ones_to(bits, start + end) - ones_to(bits, start)

  if end > 0 {
    word_counts(word, bits, start, end - 1)
    word_steps(word, end - 1)
  }
}

pub proof fn whole_word_counts(word: u64, bits: [Bool], start: Int) {
  require is_word(word, bits, start)
  claim word.count_ones() == ones_to(bits, start + 64) - ones_to(bits, start)

  word_counts(word, bits, start, 64)
}

pub proof fn word_counts_grow(word: u64, from: Int, to: Int) {
  require 0 <= from <= to <= 64
  decreases to - from
  claim 0 <= ones_below(word, to) - ones_below(word, from) <= to - from

  if from < to {
    word_counts_grow(word, from, to - 1)
    word_steps(word, to - 1)
  }
}

pub proof fn inverse_counts(word: u64, end: Int) {
  require 0 <= end <= 64
  decreases end
  claim ones_below(~word, end) == end - ones_below(word, end)

  word_ends(word)
  if end > 0 {
    inverse_counts(word, end - 1)
    word_steps(word, end - 1)
    prove has_bit(~word, end - 1) != has_bit(word, end - 1)
  }
}

// A search for zeros looks for the ones of an inverted word.
pub proof fn word_is_counted(stored: u64, word: u64, bits: [Bool], bit: Bool, start: Int) {
  require is_word(stored, bits, start), word == if bit { stored } else { ~stored }
  claim word.count_ones() == count_to(bits, bit, start + 64) - count_to(bits, bit, start)
  claim every offset in 0..64 {
    has_bit(word, offset) == (bit_at(bits, start + offset) == bit)
  }

  claim every end in 0..=64 {
    ones_below(word, end) == count_to(bits, bit, start + end) - count_to(bits, bit, start)
  } by {
    word_counts(stored, bits, start, end)
    inverse_counts(stored, end)
  }

  word_counts(stored, bits, start, 64)
}

pub proof fn stretch_has_bit(bits: [Bool], index: Int, offset: Int) {
  require 0 <= index, index * 65_536 < bits.size, 0 <= offset < 65_536
  claim bit_at(stretch_of(bits, index), offset) == bit_at(bits, index * 65_536 + offset)
}

// A count in a stretch goes on from the count before it.
pub proof fn stretch_counts(bits: [Bool], index: Int, end: Int) {
  require 0 <= index, index * 65_536 < bits.size, 0 <= end <= 65_536
  decreases end
  claim ones_to(stretch_of(bits, index), end)
    == ones_to(bits, index * 65_536 + end) - ones_to(bits, index * 65_536)

  if end > 0 { stretch_counts(bits, index, end - 1) }
}

proof fn dense_stretches_add_up(bits: [Bool], first: Int, end: Int) {
  require is_dense(bits), 0 <= first <= end, end * 65_536 <= bits.size
  decreases end - first
  claim 2048 * (end - first)
    <= ones_to(bits, end * 65_536) - ones_to(bits, first * 65_536)
    <= 63_488 * (end - first)

  if first < end {
    dense_stretches_add_up(bits, first, end - 1)
    stretch_counts(bits, end - 1, 65_536)
  }
}

// In dense bits, a few bits of either kind can't be far apart.
pub proof fn dense_bits_are_close(bits: [Bool], bit: Bool, from: Int, to: Int) {
  require is_dense(bits), 0 <= from <= to <= bits.size
  claim to - from <= 32 * (count_to(bits, bit, to) - count_to(bits, bit, from)) + 2 * 65_536

  first = from / 65_536 + 1
  end = to / 65_536
  counts_grow(bits, from, to)
  if first <= end {
    dense_stretches_add_up(bits, first, end)
    counts_grow(bits, from, first * 65_536)
    counts_grow(bits, end * 65_536, to)
  }
}

pub proof fn count_is_rounded_up(total: Size, shift: Int) {
  require 0 <= shift <= 15, total > 0
  claim total.ceil_div(1 << shift) + 1 == sample_count(total, shift)
}

pub proof fn split_at_sample(n: Size, total: Int, shift: Int) {
  require 0 <= shift <= 15, n < total
  claim 0 <= n >> shift < sample_count(total, shift) - 1
  claim n == ((n >> shift) << shift) + (n & ((1 << shift) - 1))
  claim 0 <= n & ((1 << shift) - 1) < 1 << shift
  claim ((n >> shift) + 1) << shift == ((n >> shift) << shift) + (1 << shift)
}

pub proof fn set_bits_are_packed(words: [u64], bits: [Bool]) {
  require words.size == words_for(bits.size)
  require every position in 0..64 * words.size { is_set(words, position) == bit_at(bits, position) }
  claim packs(words, bits)
}
