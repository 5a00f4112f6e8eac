import rankbits { BitVector, BuildError }
import sim
import ./helpers { Runs, bits_of, positions_of, words_with_dirty_padding }

test "each way of building gives back the same bits" (runs: Runs, seed: Int) {
  bits = bits_of(runs, seed)
  vectors = [
    BitVector.from_bits(bits),
    BitVector.from_positions(positions_of(bits, true), bits.size),
    BitVector.from_words(words_with_dirty_padding(bits), bits.size),
  ]

  for vector in vectors {
    expect vector.size == bits.size
    for position in -1..=bits.size { expect vector.get(position) == bits.get(position) }
  }
}

test "positions may repeat and come in any order" {
  vector = BitVector.from_positions([3, 0, 3], 4)
  expect List.filled_by(4, position => vector.get(position)) == [true, false, false, true]
}

test "a stretch is listed if it has few ones, however often they're repeated" {
  vector = BitVector.from_positions(List.filled_by(3 * 1024, n => n / 3 * 64), 65_536)
  expect (vector.ones, vector.space().ones.listed_stretches) == (1024, 1)
  expect vector.select_one(1023) == 65_472 and vector.save().size == 2068
}

test "positions that nearly fill a stretch give a list of its zeros" {
  positions = List.filled_by(65_536, n => Int(n)).filter(position => position is not 100 | 65_535)
  vector = BitVector.from_positions(positions, 65_536)
  expect (vector.space().zeros.listed_stretches, vector.save().size) == (1, 24)
  expect vector.select_zero(1) == 65_535
  expect vector.next_one(100) == 101 and vector.next_one(65_535) is none

  shorter = vector.resized(65_535)
  expect (shorter.zeros, shorter.save().size) == (1, 22)
}

// Evenly spaced ones over some stretches, with each position given a few times.
data Region { spacing: Spacing, stretches: u8, repeats: Int where 1 <= it <= 3 }
type Regions = List<Region> where it.size <= 4

table Spacing  | step: Size {
  full         | 1
  dense        | 8
  just_crowded | 32
  just_listed  | 33
  scarce       | 1000
  some_empty   | 200_000
}

fn rising_positions(regions: [Region]) -> List<Int> {
  var positions = List<Int>(), start = 0
  for region in regions {
    end = start + min(Int(region.stretches) * 65_536, 500_000 * region.spacing.step)
    for position in start..end by region.spacing.step {
      positions.grow_by(region.repeats, position)
    }

    start = end
  }

  positions
}

// This adds up all that's allocated, which no peak can pass. The vectors are small, so it allows
// 1 MB in place of the 16 MB.
test "sorted positions take at most a third more than their vector, however they're spread" (
  regions: Regions,
  after_last: u16,
) {
  set_time_limit(120s)
  positions = rising_positions(regions)
  size = (positions.last() else -1) + 1 + Int(after_last)
  var total = 0
  allocated = sim.bytes_allocated(() => {
    total = BitVector.from_positions(positions, size).space().total()
  })

  expect allocated <= total * 4 / 3 + 1_000_000
}

test "a position outside the vector is refused" {
  position = each(Int.min_value(), -1, 10, 63, Int.max_value())
  expect BitVector.from_positions([2, position], 10) fails :position_outside(position, 10)
}

test "the first position that's outside is the one reported" {
  expect BitVector.from_positions([2, 11, 12, -1], 10) fails :position_outside(11, 10)
  expect BitVector.from_positions([11, 2, 12, -1], 12) fails :position_outside(12, 12)
}

test "an empty vector has room for no position" {
  expect BitVector.from_positions([0], 0) fails :position_outside(0, 0)
  expect BitVector.from_positions([], 0).size == 0
}

test "too few words or too many are refused" {
  expect BitVector.from_words([0], 65) fails :wrong_word_count(1, 2)
  expect BitVector.from_words([0, 0], 64) fails :wrong_word_count(2, 1)
  expect BitVector.from_words([0], 0) fails :wrong_word_count(1, 0)
}

expect "{BuildError.position_outside(9, 4)}" == "position 9 is outside a vector of 4 bits"
expect "{BuildError.wrong_word_count(2, 1)}" == "the bits need 1 word, but the list has 2"
