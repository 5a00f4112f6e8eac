// What the claims are about: a plain list of Bools, counted one at a time. None of this is
// compiled.
part proofs/model

// There are no ones outside the list.
pub spec fn bit_at(bits: [Bool], position: Int) -> Bool {
  0 <= position < bits.size and bits[position]
}

// The number of ones before `end`.
pub spec fn ones_to(bits: [Bool], end: Int) -> Int {
  opaque

  claim 0 <= result <= max(end, 0)

  if end <= 0 { 0 } else { ones_to(bits, end - 1) + Int(bit_at(bits, end - 1)) }
}

// The number of ones, or of zeros, before `end`. Like the directory, it takes padding for zeros.
pub spec fn count_to(bits: [Bool], bit: Bool, end: Int) -> Int {
  if bit { ones_to(bits, end) } else { end - ones_to(bits, end) }
}

// The number of ones, or of zeros, in the whole list.
pub spec fn total_of(bits: [Bool], bit: Bool) -> Int { count_to(bits, bit, bits.size) }

// The nth one, or the nth zero, is at this position.
pub spec fn is_nth(bits: [Bool], bit: Bool, n: Int, position: Int) -> Bool {
  0 <= position < bits.size and bits[position] == bit and count_to(bits, bit, position) == n
}

// This is the first one at or after a position, or none if there isn't any.
pub spec fn is_next_one(bits: [Bool], position: Int, found: Int?) -> Bool {
  match found {
    some(one) => is_nth(bits, true, ones_to(bits, position), one)
    none => ones_to(bits, position) == total_of(bits, true)
  }
}

// This is the last one at or before a position, or none if there isn't any.
pub spec fn is_previous_one(bits: [Bool], position: Int, found: Int?) -> Bool {
  match found {
    some(one) => is_nth(bits, true, ones_to(bits, position + 1) - 1, one)
    none => ones_to(bits, position + 1) == 0
  }
}

// The nth one or zero is in this block of 256 bits.
pub spec fn is_block_of(bits: [Bool], bit: Bool, n: Int, block: Int) -> Bool {
  0 <= block * 256 < bits.size
    and count_to(bits, bit, block * 256) <= n < count_to(bits, bit, block * 256 + 256)
}

// The word has the 64 bits from `start` on.
pub spec fn is_word(word: u64, bits: [Bool], start: Int) -> Bool {
  opaque
  every offset in 0..64 { has_bit(word, offset) == bit_at(bits, start + offset) }
}

// The number of blocks of 256 bits, counting a shorter one at the end.
pub spec fn blocks_for(size: Int) -> Int { (size + 255) / 256 }

// The number of words in whole blocks of 256 bits.
pub spec fn words_for(size: Int) -> Int { (size + 255) / 256 * 4 }

// The words start with these bits, and then have zeros to the end of a block.
pub spec fn packs(words: [u64], bits: [Bool]) -> Bool {
  words_for(bits.size) <= words.size
    and every index in 0..words_for(bits.size) { is_word(words[index], bits, index * 64) }
}

// The number of ones among a word's lowest bits.
pub spec fn ones_below(word: u64, end: Int) -> Int {
  opaque

  require 0 <= end <= 64

  if end == 64 { word.count_ones() } else { (word & ((u64(1) << end) - 1)).count_ones() }
}

// The first `size` bits of some words, lowest bit first.
pub spec fn unpacked(words: [u64], size: Int) -> [Bool] {
  require 0 <= size <= 64 * words.size

  range_list(0, size).map(position => has_bit(words[position / 64], position % 64))
}

// The number of stretches of 65,536 bits, counting a shorter one at the end.
pub spec fn stretches_for(size: Int) -> Int { (size + 65_535) / 65_536 }

pub spec fn stretch_of(bits: [Bool], index: Int) -> [Bool] {
  opaque

  require 0 <= index, index * 65_536 < bits.size
  claim result.size == min(65_536, bits.size - index * 65_536)

  bits[index * 65_536..min(index * 65_536 + 65_536, bits.size)]
}

// In each whole stretch, at least one bit in 32 is a one, and at least one in 32 is a zero.
pub spec fn is_dense(bits: [Bool]) -> Bool {
  opaque
  every index in 0..bits.size / 65_536 { 2048 <= total_of(stretch_of(bits, index), true) <= 63_488 }
}

// These are the offsets of all of a stretch's ones, or of all its zeros, in order.
pub spec fn is_listing(offsets: [u16], bits: [Bool], bit: Bool) -> Bool {
  opaque
  offsets.size == total_of(bits, bit)
    and every n, offset in offsets { is_nth(bits, bit, n, offset) }
}

// The number of items that it takes to sample every 2^shift-th of `total` bits, with one to end on.
pub spec fn sample_count(total: Int, shift: Int) -> Int {
  require 0 <= shift <= 15

  if total <= 0 { 0 } else { ((total - 1) >> shift) + 2 }
}

pub spec fn start_alike(a: [Bool], b: [Bool], size: Int) -> Bool {
  opaque
  every position in 0..size { bit_at(a, position) == bit_at(b, position) }
}

// `size` bits, with ones at these positions.
pub spec fn marked(positions: [Int], size: Int) -> [Bool] {
  range_list(0, size).map(position => positions.has(position))
}

// The first `size` of these bits, and then zeros if there are too few.
pub spec fn at_size(bits: [Bool], size: Int) -> [Bool] {
  range_list(0, size).map(position => bit_at(bits, position))
}

// The bit at a position of some words.
pub spec fn is_set(words: [u64], position: Int) -> Bool {
  0 <= position < 64 * words.size and has_bit(words[position / 64], position % 64)
}

pub spec fn has_offset(offsets: [u16], position: Int) -> Bool {
  any offset in offsets { offset == position }
}
