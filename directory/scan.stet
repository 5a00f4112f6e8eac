// The last part of a query, which reads words once the directory has named their block. Nothing
// here branches on the bits, since such a branch couldn't be predicted.
part proofs/scan

import ./metered { Words, entries_read, offsets_read, words_read }
import ./model {
  bit_at, count_to, is_word, ones_below, ones_to, whole_word_counts, word_counts, word_counts_grow,
  word_is_counted, word_steps,
}
import ./words { bits_below, block_bits, block_words, word_bits }

pub const half_block_bits = block_bits / 2

// The bits of a half block that lie between one offset and the nearer end of the block. They're
// added to the count at the block's start, or taken off the count at its end.
data Reach { low: u64, high: u64, sign: Int where -1 <= it <= 1 }

const reaches: [Reach; block_bits] = make_reaches()

fn make_reaches() -> [Reach; block_bits] {
  var made = [Reach { low: 0, high: 0, sign: 0 }; block_bits]
  for offset in 0..half_block_bits {
    low = if offset < word_bits { bits_below(u64.max_value(), offset) } else { u64.max_value() }
    high = if offset < word_bits { 0 } else { bits_below(u64.max_value(), offset - word_bits) }
    made[offset] = Reach { low, high, sign: 1 }
    made[half_block_bits + offset] = Reach { low: ~low, high: ~high, sign: -1 }
  }

  made
}

// Returns the rank of a position, less the rank of the nearest boundary between blocks.
pub inline fn rank_from_boundary(words: Words, position: Size) -> Int {
  proved require position < words.bits.size
  claim result == ones_to(words.bits, position) - ones_to(words.bits, (position + 128) / 256 * 256)
  claim never panics

  reach = reaches[position % block_bits]
  first = position / half_block_bits * 2
  high = words.at(first + 1) & reach.high
  low = words.at(first) & reach.low
  proof {
    half_block_counts(words.at(first), words.at(first + 1), words.bits, first * 64, position % 128)
    reach_is(position % block_bits)
  }

  reach.sign * (low.count_ones() + high.count_ones())
}

// Returns the offset of a word's nth one, by counting the offsets that have at most n ones up to
// and including them. With AVX-512, the whole of it takes about 14 instructions.
inline fn select_in_word(word: u64, n: u8) -> Int {
  claim if n < word.count_ones() {
    (word >> result) & 1 == 1 and bits_below(word, result).count_ones() == n
  }

  claim if n < word.count_ones() { has_bit(word, result) and ones_below(word, result) == n }

  var before_byte = [u64(0); 8]
  for k in 0..8 {
    before_byte[k] = u64((word & ((u64(1) << (8 * k)) - 1)).count_ones())
  }

  var through = [u8(0); word_bits]
  for k in 0..word_bits {
    through[k] = u8.wrap(word >> (k / 8 * 8)) & (u8(255) >> (7 - k % 8))
  }

  for k in 0..word_bits {
    invariant every j in 0..k { through[j] == ones_below(word, j + 1) }

    proof byte_counts(word, k)
    through[k] = u8(through[k].count_ones()) +% u8.wrap(before_byte[k / 8])
  }

  var passed: u64 = 0
  spec var found = 0
  for k in 0..word_bits {
    invariant 0 <= found <= k and passed == (1 << found) - 1 and ones_below(word, found) <= n
    invariant found == k or ones_below(word, found + 1) > n

    proof if found < k { word_counts_grow(word, found + 1, k + 1) }
    proof mask_grows(passed, found)
    passed |= if through[k] <= n { u64(1) << k } else { 0 }
    spec found += Int(through[k] <= n)
  }

  proof mask_counts(passed, found)
  proof if found < word_bits { word_steps(word, found) }

  passed.count_ones()
}

// Returns the position of a block's nth one, or its nth zero if `bit` is false. The block has to
// have more than n of them.
pub inline fn select_in_block(words: Words, block: Int, bit: Bool, n: u8) -> Int {
  require 0 <= block < words.count() / block_words
  proved require 0 <= block * block_bits < words.bits.size
  proved require count_to(words.bits, bit, block * block_bits) + n
    < count_to(words.bits, bit, block * block_bits + block_bits)
  claim block * block_bits <= result < block * block_bits + block_bits
  claim bit_at(words.bits, result) == bit
  claim count_to(words.bits, bit, result) == count_to(words.bits, bit, block * block_bits) + n
  claim words_read() <= 4, offsets_read() == 0, entries_read() == 0
  claim never panics

  first = block * block_words
  proof {
    whole_word_counts(words.at(first), words.bits, first * 64)
    whole_word_counts(words.at(first + 1), words.bits, first * 64 + 64)
    whole_word_counts(words.at(first + 2), words.bits, first * 64 + 128)
  }

  in_half = words.at(first).count_ones() + words.at(first + 1).count_ones()
  past_half = if bit { Int(n) - in_half } else { Int(n) - half_block_bits + in_half }
  pair = if past_half >= 0 { first + 2 } else { first }
  in_pair = if past_half >= 0 { past_half } else { Int(n) }

  in_first = words.at(pair).count_ones()
  past_word = if bit { in_pair - in_first } else { in_pair - word_bits + in_first }
  index = if past_word >= 0 { pair + 1 } else { pair }
  in_word = if past_word >= 0 { past_word } else { in_pair }
  word = if bit { words.at(index) } else { ~words.at(index) }
  proof word_is_counted(words.at(index), word, words.bits, bit, index * word_bits)
  index * word_bits + select_in_word(word, u8(in_word))
}
