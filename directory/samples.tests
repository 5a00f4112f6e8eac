import random
import ./words { pack }

// Selects every one and every zero, and returns the shift that the ones got.
fn expect_plain_selects(bits: [Bool], budget: Size) -> Shift {
  words = Words(pack(bits), proof_only(bits))
  counts = Counts(pack(bits), proof_only(bits))
  ones = bits.count(bit => bit)
  samples = [
    Samples(words, counts, false, bits.size - ones, bits.size, budget),
    Samples(words, counts, true, ones, bits.size, budget),
  ]

  var seen = [0, 0]
  for position, bit in bits {
    expect samples[Int(bit)].select(words, counts, bit, seen[Int(bit)]) == position
    seen[Int(bit)] += 1
  }

  samples[1].shift
}

test "evenly spread bits get the fewest samples, however many are allowed" {
  var rng = random.new(1)
  expect expect_plain_selects(List.filled_by(150_001, _ => rng.chance(0.5)), 1000) == max_shift
}

test "lumpy bits get closer samples, as far as the budget allows" {
  // There are 75,000 ones, which take 11 samples at a shift of 13 and 20 at a shift of 12.
  bits = List.filled_by(150_000, position => position / 3000 % 2 == 0)
  (budget, shift) = each((0, 14), (19, 13), (20, 12))
  expect expect_plain_selects(bits, budget) == shift
}

test "bits are found across the longest gaps that crowded stretches can have" {
  bit = each(false, true)
  bits = List.filled_by(600_000, position => ((position + 2048) % 131_072 < 4096) == bit)
  _ = expect_plain_selects(bits, 0)
}
