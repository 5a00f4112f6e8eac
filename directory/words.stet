// Bits in machine words, and the blocks that the words are grouped in. Position 0 is the lowest bit
// of the first word.
import ./model { bit_at, is_set, is_word, packs, unpacked, words_for }

pub const word_bits = 64
pub const block_words = 4
pub const block_bits = block_words * word_bits

// Shifting a position by these gives its word or its block. Unlike a division, that rounds down
// even before the start, and so takes no test of the sign.
pub const word_shift = word_bits.trailing_zeros()
pub const block_shift = block_bits.trailing_zeros()

// Each stretch gets its own layout. An offset within one fits in a u16.
pub const stretch_bits = 65_536
pub const stretch_words = stretch_bits / word_bits

// A list takes this many bits for each offset. So where bits are scarcer than one in
// `scarce_spacing`, their list is under half the size of the words.
pub const offset_bits = 16
pub const scarce_spacing = 32

// At that spacing a stretch has this many bits of one kind, so every list is shorter.
pub const too_many_to_list = stretch_bits / scarce_spacing

// A position within a word.
pub type WordOffset = Int where 0 <= it < word_bits

// Returns the word with every bit from `offset` up cleared.
pub inline fn bits_below(word: u64, offset: WordOffset) -> u64 { word & ((u64(1) << offset) - 1) }

pub inline fn set_bit(edit words: [u64], position: Size) {
  proved require position < 64 * words.size
  claim every other in 0..64 * words.size {
    is_set(words, other) == (is_set(old words, other) or other == position)
  }

  words[position / word_bits] |= u64(1) << (position % word_bits)
}

// The number of words that hold this many bits in whole blocks.
pub fn padded_word_count(size: Size) -> Size { size.ceil_div(block_bits) * block_words }

// Clears whatever follows the first `size` bits, and fills the last block with empty words, so that
// a query can always read a whole block. It doesn't shrink the list, since that would hold two
// copies of the bits at once.
pub fn pad(edit words: List<u64>, size: Size) {
  require words.size == size.ceil_div(word_bits)
  claim packs(words, unpacked(old words, size)) and words.size == words_for(size)

  if size % word_bits != 0 {
    words[size / word_bits] = bits_below(words[size / word_bits], size % word_bits)
  }

  words.reserve_exact(padded_word_count(size) - words.size)
  words.grow_to(padded_word_count(size), 0)
}

// Packs bits into padded words. The loop over a whole word becomes a vector comparison.
pub simd fn pack(bits: [Bool]) -> List<u64> {
  claim packs(result, bits) and result.size == words_for(bits.size)

  var words = List<u64>()
  words.reserve_exact(padded_word_count(bits.size))
  for index in 0..bits.size / word_bits {
    invariant words.size == index and every done, word in words { is_word(word, bits, done * 64) }

    row = bits.chunk(index, word_bits)
    var word: u64 = 0
    for offset in 0..word_bits {
      invariant every k in 0..64 { has_bit(word, k) == (k < offset and row[k]) }

      word |= if row[offset] { u64(1) << offset } else { 0 }
    }

    words.push(word)
  }

  if bits.size % word_bits != 0 {
    var word: u64 = 0
    spec start = words.size * word_bits
    for offset, bit in bits.last_items(bits.size % word_bits) {
      invariant every k in 0..64 { has_bit(word, k) == (k < offset and bit_at(bits, start + k)) }

      word |= if bit { u64(1) << offset } else { 0 }
    }

    words.push(word)
  }

  words.grow_to(padded_word_count(bits.size), 0)
  words
}
