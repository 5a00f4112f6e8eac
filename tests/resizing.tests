import rankbits { BitVector }
import sim
import ./helpers {
  Density, Run, Runs, bits_of, built_in_place, listed_before_crowded, whole_stretch,
}

test "a longer copy ends in zeros" {
  original = BitVector.from_positions([2, 3, 11], 12)
  longer = original.resized(20)
  expect (longer.size, longer.ones, longer.zeros) == (20, 3, 17)
  expect longer.select_zero(9) == 12 and longer.select_zero(16) == 19
  expect (original.size, original.zeros) == (12, 9)
}

test "a shorter copy drops the later ones" {
  original = BitVector.from_positions([2, 3, 11, 1500], 2000)
  shorter = original.resized(1024)
  expect (shorter.size, shorter.ones, shorter.zeros) == (1024, 3, 1021)
  expect shorter.next_one(12) is none and shorter.previous_one(1023) == 11
  expect original.next_one(12) == 1500
}

test "a copy of the same size has the same bits" {
  same = BitVector.from_positions([2, 3, 11], 12).resized(12)
  expect same.size == 12 and List.filled_by(same.ones, n => same.select_one(n)) == [2, 3, 11]
}

test "a vector can be resized to no bits, and from none" {
  expect BitVector.from_positions([2, 3, 11], 12).resized(0).size == 0
  grown = BitVector.from_bits([]).resized(100)
  expect (grown.zeros, grown.ones) == (100, 0)
}

test "whole stretches are dropped and added" {
  original = BitVector.from_positions(List.filled_by(65_536, n => 2 * n), 131_072)
  expect original.resized(65_536).ones == 32_768

  longer = original.resized(196_608)
  expect (longer.ones, longer.zeros) == (65_536, 131_072)
  expect longer.select_zero(65_536) == 131_072 and longer.previous_one(196_607) == 131_070
}

test "billions of sparse bits are loaded and resized twice in under 100 MB" {
  allocated = sim.bytes_allocated(() => {
    original = BitVector.from_positions(List.filled_by(4096, n => n << 20), 1 << 32)
    (loaded, _) = BitVector.load(original.save())
    longer = loaded.resized(1 << 33)
    expect (longer.size, longer.ones) == (1 << 33, 4096)
    expect longer.select_one(4095) == 4_293_918_720

    shorter = longer.resized(1 << 31)
    expect (shorter.size, shorter.ones) == (1 << 31, 2048)
    expect shorter.select_one(2047) == 2_146_435_072
  })

  expect allocated < 100_000_000
}

fn plain_resized(bits: [Bool], size: Size) -> List<Bool> {
  List.filled_by(size, position => position < bits.size and bits[position])
}

// The saved form has the bits and the layouts, and the report has the directory's size.
fn expect_as_if_built(vector: BitVector, bits: [Bool]) {
  built = BitVector.from_bits(bits)
  expect vector.save() == built.save() and vector.space() == built.space()
}

test "any layout can be cut or extended, at the edges of a word, a block and a stretch" {
  set_time_limit(120s)
  front = each(List<Run>(), whole_stretch(:half), whole_stretch(:packed))
  last = Run { density: each(Density.all), size: each(77, 16_383, 20_001, 65_535) }
  bits = bits_of(front + [last], 1)
  (original, base) = (BitVector.from_bits(bits), bits.size - last.size)
  for edge in [base, base + 64, base + 256, base + 16_384, bits.size, base + 65_536] {
    for size in max(edge - 1, 0)..=edge + 1 {
      expect_as_if_built(original.resized(size), plain_resized(bits, size))
    }
  }
}

// How many stretches list their ones, how many are crowded, and how many list their zeros.
fn layouts(vector: BitVector) -> (Int, Int, Int) {
  report = vector.space()
  (report.ones.listed_stretches, report.ones.sampled_stretches, report.zeros.listed_stretches)
}

test "a stretch that's cut or extended gets the layout for its new density" {
  full = BitVector.from_bits(List.filled(31_000, true))
  expect layouts(full.resized(31_999)) == (0, 0, 1) and layouts(full.resized(32_000)) == (0, 1, 0)

  clump = full.resized(1000).resized(32_001)
  expect layouts(clump) == (1, 0, 0) and layouts(clump.resized(32_000)) == (0, 1, 0)
}

type Length = Int where 0 <= it <= 300_000

test "a resized vector can be resized, and dropped ones don't come back" (
  runs: Runs,
  seed: Int,
  first: Length,
  second: Length,
) {
  set_time_limit(120s)
  bits = bits_of(runs, seed)
  once = BitVector.from_bits(bits).resized(first)
  expect_as_if_built(once, plain_resized(bits, first))
  expect_as_if_built(once.resized(second), plain_resized(plain_resized(bits, first), second))
}

test "a resized vector has no words for listed stretches, even if the original kept them" {
  bits = listed_before_crowded(:full)
  original = built_in_place(bits)
  expect original.space().padding > 8192

  size = bits.size + each(-1, 0, 1)
  expect_as_if_built(original.resized(size), plain_resized(bits, size))
}

test "resizing allocates only the crowded words that it keeps, and only once" {
  original = BitVector.from_words(List.filled(33 * 1024 + 1, u64(0x5555)), 33 * 65_536 + 3)
  size = each(17, 33, 35) * 65_536 + each(0, 5, 30_000)
  kept = original.resized(size).space().total()
  expect sim.bytes_allocated(() => { _ = original.resized(size) }) < kept * 110 / 100
}

test "resizing allocates the listed positions only once" {
  original = BitVector.from_positions(List.filled_by(100_000, n => n * 40), 4_000_000)
  size = each(3_000_000, 4_000_000, 5_000_000) + each(0, 30_000)
  kept = original.resized(size).space().total()
  expect sim.bytes_allocated(() => { _ = original.resized(size) }) < kept * 4 / 3
}
