import rankbits { BitVector }
import sim
import ./forms { crowded_form, empty_form, listed_form, plain_form }
import ./helpers {
  Density, Run, Runs, bits_of, positions_of, whole_stretch, words_with_dirty_padding,
}

expect BitVector.from_bits([]).save() == empty_form

test "a short vector saves its word, without what was in the padding" {
  expect BitVector.from_bits(List.filled_by(12, at => at is 2 | 3 | 11)).save() == crowded_form
  expect BitVector.from_positions([11, 2, 3, 2], 12).save() == crowded_form
  expect BitVector.from_words([0xffff_ffff_ffff_f80c], 12).save() == crowded_form
}

test "a listed stretch saves the positions of its scarce kind" {
  bits = List.filled_by(81_920, at => at is 5 | 700 or (at >= 65_536 and at != 65_794))
  expect BitVector.from_bits(bits).save() == listed_form
}

fn expect_plain_form(bits: [Bool]) {
  (expected, words) = (plain_form(bits), words_with_dirty_padding(bits))
  expect BitVector.from_bits(bits).save() == expected
  expect BitVector.from_positions(positions_of(bits, true), bits.size).save() == expected
  expect BitVector.from_words(words, bits.size).save() == expected
  expect BitVector.from_words(words, bits.size, copy_limit: 0).save() == expected
}

test "each way of building saves what the slow writer does" (runs: Runs, seed: Int) {
  expect_plain_form(bits_of(runs, seed))
}

test "any layout is saved after any other" {
  tail = Run { density: each(Density.all), size: each(0, 77, 20_001) }
  expect_plain_form(bits_of(whole_stretch(each(Density.all)) + [tail], 1))
}

test "saving allocates only the bytes that it returns" {
  vector = BitVector.from_bits(bits_of(Density.all.flat_map(whole_stretch), 2))
  var size = 0
  allocated = sim.bytes_allocated(() => { size = vector.save().size })
  expect allocated == size
}
