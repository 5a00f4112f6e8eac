// Vectors of tens of millions of bits, where one kind of bit comes in clumps with long gaps between
// them. They have many stretches that are listed or empty, and samples that are far apart. They're
// too long to check at every position, so they're checked at each rare bit and on both sides of it.
import rankbits { BitVector }
import ./helpers { expect_within_space_limits }

// A gap, and then `count` rare bits that are `spacing` apart.
data Clump { gap: Size, count: Size, spacing: Size }

fn rare_positions(clumps: [Clump]) -> List<Int> {
  var positions = List<Int>(), at = 0
  for clump in clumps {
    at += clump.gap
    for _ in 0..clump.count {
      positions.push(at)
      at += clump.spacing
    }
  }

  positions
}

fn inverse_of(positions: [Int], size: Size) -> BitVector {
  var words = List.filled(size.ceil_div(64), u64.max_value())
  for position in positions { words[position / 64] ^= u64(1) << (position % 64) }
  BitVector.from_words(words, size)
}

// Checks the vector whose rare bits are ones, and the one whose rare bits are zeros.
fn expect_plain_answers(clumps: [Clump], tail: Size) {
  rare = rare_positions(clumps)
  size = (rare.last() else -1) + 1 + tail
  vector = BitVector.from_positions(rare, size)
  inverse = inverse_of(rare, size)
  for n, position in rare {
    expect vector.select_one(n) == position and inverse.select_zero(n) == position
    expect vector.rank_ones(position) == n and inverse.rank_zeros(position) == n
    expect vector.next_one(position + 1) == rare.get(n + 1)
    expect vector.previous_one(position - 1) == rare.get(n - 1)

    // `position - n` common bits come before this rare one.
    if position > 0 and rare.get(n - 1) != position - 1 {
      expect vector.select_zero(position - n - 1) == position - 1
      expect inverse.select_one(position - n - 1) == position - 1
    }

    if position + 1 < size and rare.get(n + 1) != position + 1 {
      expect vector.select_zero(position - n) == position + 1
      expect inverse.select_one(position - n) == position + 1
    }
  }

  expect vector.select_one(rare.size) is none and inverse.select_zero(rare.size) is none
  expect vector.select_zero(size - rare.size) is none
  expect inverse.select_one(size - rare.size) is none
  expect_within_space_limits(vector)
  expect_within_space_limits(inverse)
}

test "two clumps with a gap of about 2^24 bits between them" {
  before = each(1, 4096, 8191)
  gap = (1 << 24) - 8192 + each(-512, 0, 512)
  clumps = [Clump { gap: 0, count: before, spacing: 1 }, Clump { gap, count: 9000, spacing: 1 }]
  expect_plain_answers(clumps, 100)
}

test "listed and sampled stretches take turns" {
  crowded = Clump { gap: 77, count: 20_000, spacing: 3 }
  scarce = Clump { gap: 5, count: 17_000, spacing: 2500 }
  expect_plain_answers([scarce, crowded, scarce, crowded], each(0, 1 << 25))
}

type Magnitude = Int where 0 <= it <= 10
data Shape { gap: Magnitude, count: Magnitude, spacing: Magnitude, jitter: u8 }
type Shapes = List<Shape> where it.size <= 4

test "clumps of any shape" (shapes: Shapes, tail: Magnitude) {
  set_time_limit(120s)
  clumps = shapes.map(shape => Clump {
    gap: (16 << (2 * shape.gap)) + shape.jitter,
    count: (8 << shape.count) + shape.jitter,
    spacing: (3 << shape.spacing) - 2,
  })

  expect_plain_answers(clumps, (16 << (2 * tail)) - 16)
}
