// The last part of a select: finding the nth bit of a block, once the directory has named the
// block. Nothing here branches on the bits, since such a branch couldn't be predicted.
import ./words { bits_below, block_words, word_bits }

const low_bit_of_each_byte: u64 = 0x0101_0101_0101_0101
const high_bit_of_each_byte: u64 = 0x8080_8080_8080_8080

// Item `byte * 8 + n` is the offset of that byte's nth one, or 0 if it has too few.
const select_in_byte: [u8; 2048] = make_byte_table()

fn make_byte_table() -> [u8; 2048] {
  var offsets = [u8(0); 2048]
  for byte in 0..256 {
    var n = 0
    for offset in 0..8 {
      if (byte >> offset) & 1 == 1 {
        offsets[byte * 8 + n] = u8(offset)
        n += 1
      }
    }
  }

  offsets
}

// Returns a word whose byte k is the number of ones in bytes 0 to k of this one.
inline fn running_byte_counts(word: u64) -> u64 {
  pairs = word -% ((word >> 1) & 0x5555_5555_5555_5555)
  nibbles = (pairs & 0x3333_3333_3333_3333) +% ((pairs >> 2) & 0x3333_3333_3333_3333)
  bytes = (nibbles +% (nibbles >> 4)) & 0x0f0f_0f0f_0f0f_0f0f
  bytes *% low_bit_of_each_byte
}

// Returns the offset of a word's nth one.
inline fn select_in_word(word: u64, n: Int) -> Int {
  require 0 <= n < word.count_ones()
  tested claim (word >> result) & 1 == 1 and bits_below(word, result).count_ones() == n

  running = running_byte_counts(word)

  // This compares n with all eight counts at once. A byte keeps its high bit if its count is at
  // most n, which means that the whole byte comes before the one that we want.
  passed = ((u64(n) *% low_bit_of_each_byte) | high_bit_of_each_byte) -% running
  start = (passed & high_bit_of_each_byte).count_ones() * 8
  ones_before = Int(((running <<% 8) >> start) & 0xff)
  byte = Int((word >> start) & 0xff)
  start + Int(select_in_byte[byte * 8 + n - ones_before])
}

// Returns the offset of a block's nth one, or its nth zero if `bit` is false. The block has to have
// more than n of them.
pub inline fn select_in_block(block: [u64], bit: Bool, n: Int) -> Int {
  require block.size == block_words

  flip = if bit { 0 } else { u64.max_value() }
  var index = 0, left = n
  skip_words(block, flip, 4, edit index, edit left)
  skip_words(block, flip, 2, edit index, edit left)
  skip_words(block, flip, 1, edit index, edit left)
  index * word_bits + select_in_word(block[index] ^ flip, left)
}

// Moves past `width` words if the bit that we want comes after them, and takes theirs off `left`.
inline fn skip_words(block: [u64], flip: u64, width: Int, edit index: Int, edit left: Int) {
  var count = 0
  for k in 0..width { count += (block[index + k] ^ flip).count_ones() }
  is_after = Int(count <= left)
  index += width * is_after
  left -= count * is_after
}
