import rankbits { BitVector }
import ./helpers { Runs, bits_of, words_with_dirty_padding }

test "neighbors agree with a walk in each direction" (runs: Runs, seed: Int) {
  bits = bits_of(runs, seed)
  vector = BitVector.from_words(words_with_dirty_padding(bits), bits.size)

  var previous: Int? = none
  for position in -2..bits.size + 70 {
    if bits.get(position) == true { previous = position }
    expect vector.previous_one(position) == previous
  }

  var next: Int? = none
  for position in reverse -2..bits.size + 70 {
    if bits.get(position) == true { next = position }
    expect vector.next_one(position) == next
  }
}

test "a search can start from any Int" {
  vector = BitVector.from_positions([3, 700], 1000)
  expect vector.next_one(Int.min_value()) == 3
  expect vector.next_one(Int.max_value()) is none
  expect vector.previous_one(Int.min_value()) is none
  expect vector.previous_one(Int.max_value()) == 700
}
