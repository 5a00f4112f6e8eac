import rankbits { BitVector }
import ./helpers { Run, Runs, bits_of, words_with_dirty_padding }

// Compares the rank of every position with a count that's kept one bit at a time.
fn expect_plain_ranks(bits: [Bool]) {
  vector = BitVector.from_words(words_with_dirty_padding(bits), bits.size)
  var ones = 0, zeros = 0
  for position, bit in bits {
    expect vector.rank_ones(position) == ones
    expect vector.rank_zeros(position) == zeros
    if bit { ones += 1 } else { zeros += 1 }
  }

  expect (vector.ones, vector.zeros) == (ones, zeros)
  for position in [bits.size, bits.size + 1, bits.size + 64, Int.max_value()] {
    expect (vector.rank_ones(position), vector.rank_zeros(position)) == (ones, zeros)
  }

  for position in [-1, Int.min_value()] {
    expect (vector.rank_ones(position), vector.rank_zeros(position)) == (0, 0)
  }
}

test "rank agrees with counting one bit at a time" (runs: Runs, seed: Int) {
  expect_plain_ranks(bits_of(runs, seed))
}

test "rank is right when the vector ends at or beside a boundary" {
  size = each(1, 64, 256, 512, 65_536, 131_072) + each(-1, 0, 1)
  expect_plain_ranks(List.filled(size, each(false, true)))
}

test "rank is right across superblocks of different densities" {
  runs = [
    Run { density: :half, size: 60_000 },
    Run { density: :full, size: 65_535 },
    Run { density: :thick, size: 65_535 },
    Run { density: :scarce, size: 65_535 },
    Run { density: :half, size: 10_001 },
  ]

  expect_plain_ranks(bits_of(runs, 1))
}
