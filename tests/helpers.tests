// Bits and vectors for the tests to share, and a check of the limits on space.
import random
import rankbits { BitVector }

// How often a run's bits are set.
pub table Density | chance: F64 {
  empty           | 0.0
  scarce          | 0.0002
  thin            | 0.01
  half            | 0.5
  thick           | 0.99
  packed          | 0.9998
  full            | 1.0
}

pub data Run { density: Density, size: u16 }
pub type Runs = List<Run> where it.size <= 5

// The runs that fill one stretch. It takes two, since a run is at most 65,535 bits long.
pub fn whole_stretch(density: Density) -> List<Run> {
  List.filled(2, Run { density, size: 32_768 })
}

// Joins runs of random bits, each with its own density.
pub fn bits_of(runs: [Run], seed: Int) -> List<Bool> {
  var rng = random.new(seed), bits = List<Bool>()
  for run in runs {
    for _ in 0..run.size { bits.push(rng.chance(run.density.chance)) }
  }

  bits
}

// The positions that hold `bit`, in order.
pub fn positions_of(bits: [Bool], bit: Bool) -> List<Int> {
  var positions = List<Int>()
  for position, found in bits {
    if found == bit { positions.push(position) }
  }

  positions
}

// Packs bits into words, and fills the rest of the last word with ones.
pub fn words_with_dirty_padding(bits: [Bool]) -> List<u64> {
  var words = List.filled(bits.size.ceil_div(64), u64.max_value())
  for position in positions_of(bits, false) { words[position / 64] ^= u64(1) << (position % 64) }
  words
}

// A listed stretch of this density, and then the fewest crowded ones that let `from_words` keep its
// words. Those are freed if they'd add over a third to the rest, as they would to two stretches.
pub fn listed_before_crowded(density: Density) -> List<Bool> {
  bits_of(whole_stretch(density) + whole_stretch(:half).repeat(3), 2)
}

// Builds from words with no allowance for copying, so that the vector keeps the words of its listed
// stretches unless the limits on space forbid it.
pub fn built_in_place(bits: [Bool]) -> BitVector {
  BitVector.from_words(words_with_dirty_padding(bits), bits.size, copy_limit: 0)
}

// The limits that the README states. The directory gets a tenth of the bits, plus 128 bytes.
pub fn expect_within_space_limits(vector: BitVector) {
  expect vector.space().directory() <= vector.size / 8 / 10 + 128

  // Lists only add to the words where they're small, so the whole is under 114% of the bits.
  expect vector.space().total() <= vector.size / 8 * 114 / 100 + 192
}
