import rankbits { BitVector }
import ./helpers { Runs, bits_of, positions_of, words_with_dirty_padding }

// Selects every one and every zero, and takes the rank of each.
fn expect_plain_selects(bits: [Bool]) {
  vector = BitVector.from_words(words_with_dirty_padding(bits), bits.size)
  ones = positions_of(bits, true)
  for n, position in ones {
    expect vector.select_one(n) == position
    expect vector.rank_ones(position) == n
  }

  zeros = positions_of(bits, false)
  for n, position in zeros {
    expect vector.select_zero(n) == position
    expect vector.rank_zeros(position) == n
  }

  for n in [Int.min_value(), -1, ones.size, Int.max_value()] { expect vector.select_one(n) is none }
  for n in [Int.min_value(), -1, zeros.size, Int.max_value()] {
    expect vector.select_zero(n) is none
  }
}

test "select agrees with a list of positions" (runs: Runs, seed: Int) {
  expect_plain_selects(bits_of(runs, seed))
}

test "select is right when the vector ends at or beside a boundary" {
  size = each(1, 64, 512, 2048, 8192, 16_384, 65_536) + each(-1, 0, 1)
  expect_plain_selects(List.filled(size, each(false, true)))
}

test "select is right at every even spacing, from crowded to scarce" {
  spacing = (1 << each(1..13)) + each(-1, 1)
  bit = each(false, true)
  expect_plain_selects(List.filled_by(30_000, position => (position % spacing == 0) == bit))
}
