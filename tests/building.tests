import rankbits { BitVector, BuildError }
import ./samples { Runs, bits_of, positions_of, words_with_dirty_padding }

test "each way of building gives back the same bits" (runs: Runs, seed: Int) {
  bits = bits_of(runs, seed)
  vectors = [
    BitVector.from_bits(bits),
    BitVector.from_positions(positions_of(bits, true), bits.size),
    BitVector.from_words(words_with_dirty_padding(bits), bits.size),
  ]

  for vector in vectors {
    expect vector.size == bits.size
    for position in -1..=bits.size { expect vector.get(position) == bits.get(position) }
  }
}

test "positions may repeat and come in any order" {
  vector = BitVector.from_positions([3, 0, 3], 4)
  expect List.filled_by(4, position => vector.get(position)) == [true, false, false, true]
}

test "a position outside the vector is refused" {
  position = each(Int.min_value(), -1, 10, 63, Int.max_value())
  expect BitVector.from_positions([2, position], 10) fails :position_outside(position, 10)
}

test "the first position that's outside is the one reported" {
  expect BitVector.from_positions([2, 11, 12, -1], 10) fails :position_outside(11, 10)
}

test "too few words or too many are refused" {
  expect BitVector.from_words([0], 65) fails :wrong_word_count(1, 2)
  expect BitVector.from_words([0, 0], 64) fails :wrong_word_count(2, 1)
  expect BitVector.from_words([0], 0) fails :wrong_word_count(1, 0)
}

expect "{BuildError.position_outside(9, 4)}" == "position 9 is outside a vector of 4 bits"
expect "{BuildError.wrong_word_count(2, 1)}" == "the bits need 1 word, but the list has 2"
