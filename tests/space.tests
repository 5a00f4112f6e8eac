import rankbits { BitVector, SelectSpace }
import ./samples { Runs, bits_of, expect_small_directory }

fn evenly_spaced(count: Size, spacing: Size) -> BitVector {
  BitVector.from_positions(List.filled_by(count, n => n * spacing), count * spacing)
}

test "the report has a line for each list" {
  // There are 1,563 words in 196 blocks. The zeros fill 12 stretches that have 4 samples and an
  // end, and a short one that has 1 and an end.
  expect "{BitVector.from_positions([5, 99_999], 100_000).space()}" == """
    bits                     12,504 B
    padding                      40 B
    superblock counts            16 B
    block counts                414 B
    ones: headers                16 B
    ones: samples                 0 B in 0 stretches
    ones: positions              16 B in 1 stretch
    zeros: headers              208 B
    zeros: samples              124 B in 13 stretches
    zeros: positions              0 B in 0 stretches
    total                    13,338 B
    """
}

test "ones are listed once they're scarcer than one bit in 2,048" {
  expect evenly_spaced(16_384, 2048).space().ones == SelectSpace {
    sampled_stretches: 2,
    listed_stretches: 0,
    headers: 32,
    samples: 2 * 8193 * 2,
    positions: 0,
  }

  expect evenly_spaced(16_384, 2049).space().ones == SelectSpace {
    sampled_stretches: 0,
    listed_stretches: 2,
    headers: 32,
    samples: 0,
    positions: 16_384 * 8,
  }
}

test "each stretch gets the layout that suits its own density" {
  crowded = List.filled_by(8192, n => n)
  scarce = List.filled_by(8192, n => 8192 + n * 3000)
  ones = BitVector.from_positions(crowded + scarce, 25_000_000).space().ones
  expect (ones.sampled_stretches, ones.listed_stretches) == (1, 1)
  expect (ones.samples, ones.positions) == (5 * 2, 8192 * 8)
}

test "the directory is small for any mix of densities" (runs: Runs, seed: Int) {
  expect_small_directory(BitVector.from_bits(bits_of(runs, seed)))
}

// A layout costs the most just after the density at which it's first chosen.
test "the directory is small on both sides of each change of layout" {
  expect_small_directory(evenly_spaced(10_000, (1 << each(1..=11)) + each(-1, 0, 1)))
}
