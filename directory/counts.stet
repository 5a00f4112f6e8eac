// The two layers of counts, which answer rank and lead a select to its block.
import ./metered { Entries, Words, entry_window }
import ./scan { half_block_bits, rank_from_boundary }
import ./words { block_bits, block_words, stretch_bits }

// A superblock is one stretch of 2^16 bits, so a count within one fits in a u16.
const superblock_blocks = stretch_bits / block_bits

// A select compares the counts of this many blocks at once.
const window_blocks = entry_window

// How many of a window's boundaries come before the block that it's centered on.
const lead = window_blocks / 2 - 1

// Boundary b is where block b starts, and the last one is where the last block ends.
pub type Counts {
  // The number of ones before every 256th boundary.
  superblocks: Entries<Size>,
  // The low 16 bits of the number of ones before each boundary, from boundary `-lead` on. The first
  // and last counts are repeated, so that a window can be centered on any block.
  blocks: Entries<u16>,
}

pub fn Counts.new(words: [u64]) -> Counts {
  require words.size % block_words == 0

  block_count = words.size / block_words
  var superblocks = List<Size>.filled(block_count / superblock_blocks + 1, 0)
  var blocks = List.filled(lead + block_count + window_blocks, u16(0))
  var ones = 0
  for boundary in 1..=block_count {
    block = words.chunk(boundary - 1, block_words)
    for index in 0..block_words { ones += block[index].count_ones() }
    blocks[lead + boundary] = u16.wrap(ones)
    if boundary % superblock_blocks == 0 { superblocks[boundary / superblock_blocks] = ones }
  }

  blocks[lead + block_count..].fill(u16.wrap(ones))
  Counts { superblocks: Entries(superblocks), blocks: Entries(blocks) }
}

pub inline fn Counts.block_count(self) -> Int { @blocks.count() - lead - window_blocks }
pub fn Counts.superblock_bytes(self) -> Int { @superblocks.count() * 8 }
pub fn Counts.block_bytes(self) -> Int { @blocks.count() * 2 }

pub inline fn Counts.ones_before_stretch(self, stretch: Size) -> Int { @superblocks.at(stretch) }

pub inline fn Counts.ones_before(self, boundary: Size) -> Int {
  base = @superblocks.at(boundary / superblock_blocks)
  base + Int(@blocks.at(lead + boundary) -% u16.wrap(base))
}

// Counts the ones before a position. It starts from the nearer boundary, forward or backward, so it
// only reads half of a block.
pub inline fn Counts.rank(self, words: Words, position: Size) -> Int {
  boundary = (position + half_block_bits) / block_bits
  @ones_before(boundary) + rank_from_boundary(words, position)
}

// Returns the block that has the nth one, or the nth zero if `bit` is false, by walking from the
// block of the sample before. It's only for building.
pub inline fn Counts.walk_to(self, bit: Bool, n: Size, start: Size) -> Size {
  var block = start
  loop {
    left = @distance(bit, block + 1, n)
    if left < 0 { return block }
    block += 1 + left / block_bits
  }
}

// Returns the block that has the nth one or zero, if that's within three blocks of `center`. The
// rule for `distance` applies.
pub inline fn Counts.block_near(self, bit: Bool, n: Size, center: Size) -> Int? {
  // This is the test `distance(…) < 0`, written on u16s so that it becomes vector code.
  window = @blocks.window(center)
  from_center = u16.wrap(n - center * block_bits)
  var beyond: u32 = 0
  for k in 0..window_blocks {
    left = if bit {
      u16.wrap(n) -% window[k]
    } else {
      from_center -% u16.wrap((k - lead) * block_bits) +% window[k]
    }

    beyond |= if i16.wrap(left) < 0 { u32(1) << k } else { 0 }
  }

  after = beyond.count_ones()
  if 0 < after < window_blocks { center - lead + window_blocks - 1 - after } else { none }
}

// Returns n minus the number of ones, or of zeros, before a boundary. It only reads the lower
// layer, so the answer has to fit in an i16. It does for any boundary between the two samples
// around the nth bit, or within a window of those.
pub inline fn Counts.distance(self, bit: Bool, boundary: Int, n: Size) -> Int {
  ones = @blocks.at(lead + boundary)
  before = if bit { ones } else { u16.wrap(boundary) *% block_bits -% ones }
  Int(i16.wrap(u16.wrap(n) -% before))
}

// Returns `distance` for the block that has the nth one or zero. That's under 256, and a block has
// 256 bits, so the low bytes are enough.
pub inline fn Counts.rank_in_block(self, bit: Bool, block: Int, n: Size) -> u8 {
  ones = u8.wrap(@blocks.at(lead + block))
  if bit { u8.wrap(n) -% ones } else { u8.wrap(n) +% ones }
}
