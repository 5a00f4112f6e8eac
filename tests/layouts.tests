// Vectors of several stretches, where each layout meets each other. Every query is compared with a
// plain walk over the bits.
import random
import rankbits { BitVector }
import ./helpers {
  Density, Run, bits_of, built_in_place, expect_within_space_limits, listed_before_crowded,
  positions_of, whole_stretch, words_with_dirty_padding,
}

// Asks about every `step`-th position.
fn expect_plain_answers(vector: BitVector, bits: [Bool], step: Int = 1) {
  var ones = 0, zeros = 0, previous: Int? = none, next: Int? = none
  for position, bit in bits {
    if bit { previous = position }
    if position % step == 0 {
      expect vector.get(position) == bit
      expect vector.rank_ones(position) == ones and vector.rank_zeros(position) == zeros
      expect (if bit { vector.select_one(ones) } else { vector.select_zero(zeros) }) == position
      expect vector.previous_one(position) == previous
    }

    if bit { ones += 1 } else { zeros += 1 }
  }

  for position in reverse 0..bits.size {
    if bits[position] { next = position }
    if position % step == 0 { expect vector.next_one(position) == next }
  }

  expect vector.next_one(-1) == next and vector.previous_one(bits.size) == previous
  expect vector.next_one(bits.size) is none and vector.previous_one(-1) is none
  expect vector.select_one(ones) is none and vector.select_zero(zeros) is none
  expect_within_space_limits(vector)
}

test "any layout can follow any other, and end the vector" {
  set_time_limit(120s)
  tail = Run { density: each(Density.all), size: 20_001 }
  bits = bits_of(whole_stretch(each(Density.all)) + [tail], 1)
  expect_plain_answers(BitVector.from_words(words_with_dirty_padding(bits), bits.size), bits)
}

test "a loaded vector answers as its bits do, with any layout after any other" {
  set_time_limit(120s)
  tail = Run { density: each(Density.all), size: each(77, 20_001) }
  bits = bits_of(whole_stretch(each(Density.all)) + [tail], 5)
  (loaded, _) = BitVector.load(BitVector.from_bits(bits).save())
  expect_plain_answers(loaded, bits, 7)
}

test "a resized vector answers as its bits do, and so does the original" {
  set_time_limit(120s)
  tail = Run { density: each(Density.all), size: 20_001 }
  bits = bits_of(whole_stretch(each(Density.all)) + [tail], 6)
  original = BitVector.from_bits(bits)
  expect_plain_answers(original.resized(83_000), bits[..83_000], 61)
  expect_plain_answers(original.resized(bits.size + 50_000), bits + List.filled(50_000, false), 61)
  expect_plain_answers(original, bits, 61)
}

test "crowded stretches are found after they've moved, whether or not the rest is freed" {
  between = each(1, 4)
  listed = whole_stretch(each(Density.empty, Density.packed)).repeat(between)
  runs = listed + whole_stretch(:half).repeat(6) + listed + [Run { density: :half, size: 77 }]
  bits = bits_of(runs, 2)
  vector = built_in_place(bits)
  expect (vector.space().padding < 100) == (between == 4)
  expect BitVector.from_bits(bits).space().padding < 100
  expect_plain_answers(vector, bits)
}

test "the words of listed stretches are freed if their lists are large" {
  bits = listed_before_crowded(:thin)
  vector = built_in_place(bits)
  expect vector.space().padding < 100
}

test "the list is freed if its crowded words are within the limit on copying" {
  bits = listed_before_crowded(:empty)
  words = words_with_dirty_padding(bits)
  freed = BitVector.from_bits(bits).space()
  expect BitVector.from_words(words, bits.size).space() == freed
  expect BitVector.from_words(words, bits.size, copy_limit: 3 * 8192).space() == freed

  kept = BitVector.from_words(words, bits.size, copy_limit: 3 * 8192 - 1).space()
  expect kept.padding == freed.padding + 8192
}

test "few positions give the same vector as its bits do, in any order and with repeats" {
  stretches = [Density.scarce, Density.packed, Density.thin, Density.half].flat_map(whole_stretch)
  tail = Run { density: :thin, size: each(0, 5000, 20_000) }
  bits = bits_of(stretches + whole_stretch(:empty).repeat(50) + [tail], 3)

  var positions = positions_of(bits, true), rng = random.new(4)
  match each(Order.all) {
    :rising => {}
    :doubled => positions = positions.flat_map(position => List.filled(2, position))
    :falling => positions.reverse()
    :shuffled => rng.shuffle(edit positions)
  }

  vector = BitVector.from_positions(positions, bits.size)
  expect positions.size * 16 < bits.size
  expect vector.space() == BitVector.from_bits(bits).space()
  expect_plain_answers(vector, bits, 61)
}

type Order = rising | doubled | falling | shuffled

test "a position may be given more times than a stretch has bits" {
  vector = BitVector.from_positions(List.filled(70_000, 9), 2_000_000)
  expect vector.ones == 1 and vector.select_one(0) == 9
}

type Long = List<Run> where it.size <= 4

test "long runs of any density" (runs: Long, seed: Int) {
  set_time_limit(120s)
  bits = bits_of(runs.flat_map(run => [Run { ..run, size: 50_000 }, run]), seed)
  expect_plain_answers(BitVector.from_positions(positions_of(bits, true), bits.size), bits, 61)
}
