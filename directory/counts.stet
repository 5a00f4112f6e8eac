// The two layers of counts, which answer rank and lead a select to its block.
import ./metered { Entries, Words, entry_window, entries_read, offsets_read, words_read }
import ./model {
  blocks_for, count_to, counts_compare, counts_grow, is_block_of, ones_to, packs, total_of,
  whole_word_counts, words_for,
}
import ./scan { half_block_bits, rank_from_boundary }
import ./words { block_bits, block_words, stretch_bits }

// A superblock is one stretch of 2^16 bits, so a count within one fits in a u16.
const superblock_blocks = stretch_bits / block_bits

// A select compares the counts of this many blocks at once.
const window_blocks = entry_window

// How many of a window's boundaries come before the block that it's centered on.
const margin = window_blocks / 2 - 1

// Boundary b is where block b starts, and the last one is where the last block ends.
pub type Counts {
  // The number of ones before every 256th boundary.
  superblocks: Entries<Size>,
  // The low 16 bits of the number of ones before each boundary, from boundary `-margin` on. The
  // first and last counts are repeated, so that a window can be centered on any block.
  blocks: Entries<u16>,
  pub readonly bits: ProofOnly<List<Bool>>,
}
  claim @blocks.all().size == margin + words_for(@bits.size) / block_words + window_blocks
  claim @superblocks.all().size == words_for(@bits.size) / block_words / superblock_blocks + 1
  claim every index, count in @blocks.all() {
    count == ones_to(@bits, (index - margin) * block_bits) % 65_536
  }
  claim every index, count in @superblocks.all() { count == ones_to(@bits, index * stretch_bits) }

pub fn Counts.new(words: [u64], bits: ProofOnly<List<Bool>>) -> Counts {
  require words.size % block_words == 0
  proved require packs(words, bits), words.size == words_for(bits.size)
  claim result.bits == bits
  claim never panics

  block_count = words.size / block_words
  var superblocks = List<Size>.filled(block_count / superblock_blocks + 1, 0)
  var blocks = List.filled(margin + block_count + window_blocks, u16(0))
  var ones = 0
  for boundary in 1..block_count + 1 {
    invariant ones == ones_to(bits, (boundary - 1) * block_bits)
    invariant every index in 0..margin + boundary {
      blocks[index] == ones_to(bits, (index - margin) * block_bits) % 65_536
    }

    invariant every index in 0..(boundary - 1) / superblock_blocks + 1 {
      superblocks[index] == ones_to(bits, index * stretch_bits)
    }

    block = words.chunk(boundary - 1, block_words)
    for index in 0..block_words {
      invariant ones == ones_to(bits, (boundary - 1) * block_bits + index * 64)

      proof whole_word_counts(block[index], bits, (boundary - 1) * block_bits + index * 64)
      ones += block[index].count_ones()
    }

    blocks[margin + boundary] = u16.wrap(ones)
    if boundary % superblock_blocks == 0 { superblocks[boundary / superblock_blocks] = ones }
  }

  blocks[margin + block_count..].fill(u16.wrap(ones))
  Counts { superblocks: Entries(superblocks), blocks: Entries(blocks), bits }
}

pub inline fn Counts.block_count(self) -> Int {
  claim result == blocks_for(@bits.size)

  @blocks.count() - margin - window_blocks
}

pub fn Counts.superblock_bytes(self) -> Int { @superblocks.count() * 8 }
pub fn Counts.block_bytes(self) -> Int { @blocks.count() * 2 }

// The sum of those two, for a `proved require`, which can't call code.
pub spec fn Counts.spec_bytes(self) -> Int { @superblocks.all().size * 8 + @blocks.all().size * 2 }

pub inline fn Counts.ones_before_stretch(self, stretch: Size) -> Int {
  proved require stretch * stretch_bits <= @bits.size
  claim result == ones_to(@bits, stretch * stretch_bits)
  claim never panics

  @superblocks.at(stretch)
}

pub inline fn Counts.ones_before(self, boundary: Size) -> Int {
  proved require boundary <= blocks_for(@bits.size)
  claim result == ones_to(@bits, boundary * block_bits)
  claim never panics

  base = @superblocks.at(boundary / superblock_blocks)
  base + Int(@blocks.at(margin + boundary) -% u16.wrap(base))
}

// Counts the ones before a position. It starts from the nearer boundary, forward or backward, so it
// only reads half of a block.
pub inline fn Counts.rank(self, words: Words, position: Size) -> Int {
  proved require words.bits == @bits, position < @bits.size
  claim result == ones_to(@bits, position)
  claim words_read() <= 2, offsets_read() == 0, entries_read() <= 2
  claim never panics

  boundary = (position + half_block_bits) / block_bits
  @ones_before(boundary) + rank_from_boundary(words, position)
}

// Returns the block that has the nth one, or the nth zero if `bit` is false, by walking from the
// block of the sample before. It's only for building.
pub inline fn Counts.walk_to(self, bit: Bool, n: Size, start: Size) -> Size {
  proved require count_to(@bits, bit, start * block_bits) <= n < total_of(@bits, bit)
  proved require start < blocks_for(@bits.size),
    n - count_to(@bits, bit, start * block_bits) < 32_768
  claim is_block_of(@bits, bit, n, result)
  claim never panics

  var block = start
  loop {
    invariant start <= block < blocks_for(@bits.size)
      and count_to(@bits, bit, block * block_bits) <= n
    decreases blocks_for(@bits.size) - block

    proof {
      counts_grow(@bits, start * block_bits, block * block_bits)
      counts_grow(@bits, block * block_bits, (block + 1) * block_bits)
    }

    left = @distance(bit, block + 1, n)
    if left < 0 { return block }
    proof {
      counts_grow(@bits, (block + 1) * block_bits, (block + 1 + left / block_bits) * block_bits)
      counts_compare(@bits, @bits.size, (block + 1 + left / block_bits) * block_bits)
    }

    block += 1 + left / block_bits
  }
}

// Returns the block that has the nth one or zero, if that's within three blocks of `center`.
pub inline fn Counts.block_near(self, bit: Bool, n: Size, center: Size) -> Int? {
  proved require n < total_of(@bits, bit), center < blocks_for(@bits.size)

  // This leaves room for the rest of the window, so each distance fits in an i16.
  proved require (n - count_to(@bits, bit, center * block_bits)).abs() < 32_768 - 1024
  claim if result is some(block) { is_block_of(@bits, bit, n, block) }
  claim words_read() == 0, offsets_read() == 0, entries_read() <= 8
  claim never panics

  // This is the test `distance(…) < 0`, written on u16s so that it becomes vector code.
  window = @blocks.window(center)
  from_center = u16.wrap(n - center * block_bits)
  var beyond: u32 = 0
  spec var reached = 0
  for k in 0..window_blocks {
    invariant 0 <= reached <= k and beyond == (1 << k) - (1 << reached)
    invariant reached == 0
      or count_to(@bits, bit, (center - margin + reached - 1) * block_bits) <= n
    invariant reached == k or count_to(@bits, bit, (center - margin + reached) * block_bits) > n

    spec before = count_to(@bits, bit, (center - margin + k) * block_bits)
    proof {
      counts_compare(@bits, center * block_bits, (center - margin + k) * block_bits)
      counts_grow(
        @bits,
        (center - margin + reached) * block_bits,
        (center - margin + k) * block_bits,
      )
    }

    prove window[k] == ones_to(@bits, (center - margin + k) * block_bits) % 65_536
    left = if bit {
      u16.wrap(n) -% window[k]
    } else {
      from_center -% u16.wrap((k - margin) * block_bits) +% window[k]
    }

    prove (i16.wrap(left) < 0) == (n < before)
    spec reached += Int(before <= n)
    beyond |= if i16.wrap(left) < 0 { u32(1) << k } else { 0 }
  }

  after = beyond.count_ones()
  prove after == window_blocks - reached
  proof counts_compare(@bits, @bits.size, (center - margin + reached - 1) * block_bits)
  if 0 < after < window_blocks { center - margin + window_blocks - 1 - after } else { none }
}

// Returns n minus the number of ones, or of zeros, before a boundary. It only reads the lower
// layer, so the answer has to fit in an i16.
pub inline fn Counts.distance(self, bit: Bool, boundary: Int, n: Size) -> Int {
  require 0 <= boundary <= @block_count()

  spec exact = n - count_to(@bits, bit, boundary * block_bits)

  claim if -32_768 <= exact < 32_768 { result == exact }
  claim never panics

  ones = @blocks.at(margin + boundary)
  before = if bit { ones } else { u16.wrap(boundary) *% block_bits -% ones }
  Int(i16.wrap(u16.wrap(n) -% before))
}

// Returns `distance` for the block that has the nth one or zero. That's under 256, and a block has
// 256 bits, so the low bytes are enough.
pub inline fn Counts.rank_in_block(self, bit: Bool, block: Int, n: Size) -> u8 {
  proved require is_block_of(@bits, bit, n, block)
  claim result == n - count_to(@bits, bit, block * block_bits)
  claim never panics

  proof counts_grow(@bits, block * block_bits, block * block_bits + block_bits)

  ones = u8.wrap(@blocks.at(margin + block))
  if bit { u8.wrap(n) -% ones } else { u8.wrap(n) +% ones }
}
