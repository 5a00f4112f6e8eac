import rankbits { BitVector, SelectSpace, default_copy_limit }
import sim
import ./helpers {
  Density, Runs, bits_of, expect_within_space_limits, whole_stretch, words_with_dirty_padding,
}

fn evenly_spaced(count: Size, spacing: Size) -> BitVector {
  BitVector.from_positions(List.filled_by(count, n => n * spacing), count * spacing)
}

test "the report has a line for each list" {
  // The first stretch lists two ones, and the 10,000 bits after it are too few to be listed.
  expect "{BitVector.from_positions([5, 9, 75_535], 75_536).space()}" == """
    bits                      1,256 B
    padding                      56 B
    superblock counts            72 B
    block counts                168 B
    ones: headers                48 B
    ones: samples                48 B in 1 stretch
    ones: positions               4 B in 1 stretch
    zeros: headers               48 B
    zeros: samples               48 B in 1 stretch
    zeros: positions              0 B in 0 stretches
    total                     1,748 B
    """
}

test "a vector with no crowded stretch still has samples, which lead a select to its list" {
  space = BitVector.from_positions([5, 70_000], 131_072).space()
  expect (space.bits, space.total()) == (0, 356)
  expect (space.ones.samples, space.ones.sampled_stretches) == (24, 0)
  expect (space.ones.positions, space.ones.listed_stretches) == (4, 2)
}

test "ones are listed once they're scarcer than one bit in 32, and their words are dropped" {
  crowded = evenly_spaced(4096, 32).space()
  expect crowded.bits == 16_384
  expect crowded.ones == SelectSpace {
    sampled_stretches: 2,
    listed_stretches: 0,
    headers: 0,
    samples: 2 * 8,
    positions: 0,
  }

  scarce = evenly_spaced(3971, 33).space()
  expect scarce.bits == 0
  expect scarce.ones == SelectSpace {
    sampled_stretches: 0,
    listed_stretches: 2,
    headers: 3 * 16,
    samples: 5 * 8,
    positions: 3971 * 2,
  }
}

test "each stretch gets the layout that suits its own density" {
  crowded = List.filled_by(8192, n => n)
  scarce = List.filled_by(8192, n => 65_536 + n * 3000)
  space = BitVector.from_positions(crowded + scarce, 25_000_000).space()
  expect (space.ones.sampled_stretches, space.ones.listed_stretches) == (1, 381)
  expect (space.bits, space.ones.positions) == (65_536 / 8, 8192 * 2)
}

test "zeros are listed too where they're scarce" {
  space = BitVector.from_bits(List.filled_by(65_536, position => position % 64 != 0)).space()
  expect (space.bits, space.zeros.listed_stretches, space.zeros.positions) == (0, 1, 1024 * 2)
}

test "the directory is small for any mix of densities" (runs: Runs, seed: Int) {
  expect_within_space_limits(BitVector.from_bits(bits_of(runs, seed)))
}

// A layout costs the most just after the density at which it's first chosen.
test "the directory is small on both sides of each change of layout" {
  expect_within_space_limits(evenly_spaced(10_000, (1 << each(1..=11)) + each(-1, 0, 1)))
}

test "the report accounts for all that a copy of the vector allocates" {
  crowded = List.filled_by(300_000, n => n * 3)
  scarce = List.filled_by(30_000, n => 900_000 + n * 3000)
  vector = BitVector.from_positions(crowded + scarce, 100_000_000)
  var copies = List<BitVector>()
  copies.reserve(1)
  allocated = sim.bytes_allocated(() => copies.push(copy vector))
  expect allocated == vector.space().total()
}

test "crowded words of over 32 MiB aren't held twice" {
  bytes = (32 << 20) + 8
  var words = List.filled(bytes / 8, u64(0x5555)), ones = 0
  allocated =
    sim.bytes_allocated(() => { ones = BitVector.from_words(words.take(), bytes * 8).ones })

  expect ones == bytes and allocated < bytes / 10
}

// Lumpy bits use up the budget for samples, and one listed stretch brings in the table.
fn lumpy_with_lists(stretches_per_list: Size) -> BitVector {
  var words = List.filled(64 * 1024, u64(0))
  for index, edit word in words {
    is_listed = index / 1024 % stretches_per_list == 1
    word = if is_listed {
      if index % 1024 < 1000 { 0b11 } else { 0 }
    } else {
      if index / 50 % 2 == 0 { u64.max_value() } else { 0 }
    }
  }

  BitVector.from_words(words, words.size * 64, copy_limit: 0)
}

test "lumpy stretches with a few long lists among them come close to both limits" {
  bytes = 64 * 8192
  (one_in_32, one_in_16) = (lumpy_with_lists(32), lumpy_with_lists(16))
  expect_within_space_limits(one_in_32)
  expect_within_space_limits(one_in_16)
  expect one_in_32.space().directory() > bytes * 9 / 100
  expect one_in_16.space().total() > bytes * 111 / 100
}

test "a billion bits from words don't keep the words of their full and empty stretches" {
  set_time_limit(120s)
  fills: [u64; 3] = [u64.max_value(), 0, 0x5555_5555_5555_5555]
  words = List.filled_by(15_360 * 1024, index => fills[index / 1024 % 3])
  size = words.size * 64
  vector = BitVector.from_words(words, size, copy_limit: each(default_copy_limit, 0))
  expect vector.ones == 503_316_480
  expect BitVector.load(vector.save()).0.space().total() == 46_325_888
  expect vector.space().total() <= 61_767_850
}

fn expect_close_to_loaded(take words: List<u64>, size: Size, copy_limit: Size) {
  built = BitVector.from_words(words, size, copy_limit)
  expect built.space().total() * 3 <= BitVector.load(built.save()).0.space().total() * 4
}

type Densities = List<Density> where it.size <= 8

test "any words report at most a third more than when loaded" (
  densities: Densities,
  tail: Runs,
  copy_limit: u16,
) {
  set_time_limit(120s)
  bits = bits_of(densities.flat_map(whole_stretch) + tail, 5)
  expect_close_to_loaded(words_with_dirty_padding(bits), bits.size, copy_limit)
}

test "words with any share of listed stretches report at most a third more than when loaded" {
  (listed, fill) = (each(0..=64), each(0, u64.max_value()))
  words = List.filled_by(64 * 1024, index => if index < listed * 1024 { fill } else { 0x5555 })
  expect_close_to_loaded(words, words.size * 64, 0)
}

test "past the copy limit, a list is only copied if it would add over a third" {
  listed = each(0, 17, 18)
  var words =
    List.filled_by(64 * 1024, index => if index < listed * 1024 { u64(0) } else { 0x5555 })
  allocated = sim.bytes_allocated(() => { _ = BitVector.from_words(words.take(), 64 * 65_536, 0) })
  expect (allocated < 64 * 8192 / 10) == (listed < 18)
}
