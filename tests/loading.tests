import rankbits { BitVector, LoadError }
import sim
import ./forms { crowded_form, empty_form, from_hex, listed_form, with_checksum }
import ./helpers { Runs, bits_of, built_in_place, listed_before_crowded }

test "a loaded vector answers from its lists" {
  (vector, used) = BitVector.load(listed_form)
  expect (vector.size, vector.ones, used) == (81_920, 16_385, 30)
  expect vector.rank_ones(65_795) == 260 and vector.select_zero(65_534) == 65_794
  expect (vector.space().ones.listed_stretches, vector.space().zeros.listed_stretches) == (1, 1)
}

test "vectors can share a file" {
  bytes = crowded_form + empty_form + listed_form
  var at = 0
  for expected in [(12, 28), (0, 16), (81_920, 30)] {
    (vector, used) = BitVector.load(bytes[at..])
    expect (vector.size, used) == expected
    at += used
  }
}

fn expect_round_trip(bits: [Bool], after: [u8]) {
  original = BitVector.from_bits(bits)
  saved = original.save()
  (loaded, used) = BitVector.load(concat([saved, after]))
  expect used == saved.size and loaded.space() == original.space()
  for position in 0..=bits.size { expect loaded.get(position) == bits.get(position) }
}

test "what's saved loads again, whatever follows it" (runs: Runs, seed: Int, after: List<u8>) {
  expect_round_trip(bits_of(runs, seed), after)
}

test "the saved size follows the density rule, on both sides of each change of layout" {
  (size, scarce, bytes) =
    each((16_383, 0, 2068), (16_384, 0, 20), (65_536, 2047, 4114), (65_536, 2048, 8212))
  kind = each(true, false)
  bits = List.filled_by(size, position => (position >= size - scarce) == kind)
  expect BitVector.from_bits(bits).save().size == bytes
  expect_round_trip(bits, [])
}

test "a loaded vector has no words for listed stretches, even if the original kept them" {
  bits = listed_before_crowded(:empty)
  original = built_in_place(bits)
  (loaded, _) = BitVector.load(original.save())
  expect loaded.space() == BitVector.from_bits(bits).space()
  expect loaded.space().padding == original.space().padding - 8192
}

test "four billion sparse bits are saved and loaded without their 500 MB of words" {
  original = BitVector.from_positions(List.filled_by(10_000, n => n * 400_000), 4_000_000_000)
  allocated = sim.bytes_allocated(() => {
    saved = original.save()
    (loaded, used) = BitVector.load(saved)
    expect saved.size == 265_440 and used == 265_440
    expect (loaded.size, loaded.ones, loaded.space()) == (original.size, 10_000, original.space())
    for n in 0..10_000 { expect loaded.select_one(n) == n * 400_000 }
  })

  expect allocated < 20_000_000
}

test "loading allocates the crowded words only once" {
  saved = BitVector.from_words(List.filled(17 * 1024 + 1, u64(0x5555)), 17 * 65_536 + 3).save()
  expect sim.bytes_allocated(() => { _ = BitVector.load(saved) }) < saved.size * 110 / 100
}

test "loading allocates the listed positions only once" {
  vector = BitVector.from_positions(List.filled_by(100_000, n => n * 40), 4_000_000)
  saved = vector.save()
  expect sim.bytes_allocated(() => { _ = BitVector.load(saved) }) < vector.space().total() * 4 / 3
}

test "every incomplete beginning is cut short" {
  for saved in [empty_form, crowded_form, listed_form] {
    for end in 0..saved.size { expect BitVector.load(saved[..end]) fails :cut_short }
  }
}

test "a size that the bytes can't hold is refused with nothing allocated" {
  bytes = from_hex("52 4b 42 01 00 00 00 00 00 00 00 01") + List.filled(each(0, 4000), u8(0))
  expect BitVector.load(bytes) fails :cut_short
  expect sim.bytes_allocated(() => {
    _ = BitVector.load(bytes) catch _ {}
  }) == 0
}

test "a size that no vector can have is damaged" {
  size = each((u64(1) << 56) + 1, u64(1) << 63, u64.max_value())
  expect BitVector.load(with_checksum(concat([empty_form[..4], size.le_bytes()]))) fails :damaged
}

fn changed(saved: [u8], at: Size, bytes: [u8]) -> List<u8> {
  concat([saved[..at], bytes, saved[at + bytes.size..]])
}

expect BitVector.load("hello") fails :not_a_saved_vector

test "a wrong letter is reported first, however few bytes follow it" {
  at = each(0..3)
  bytes = changed(changed(crowded_form, 3, [2]), at, "r")
  expect BitVector.load(bytes[..each(at + 1..=28)]) fails :not_a_saved_vector
}

test "a wrong version is reported next" {
  version: u8 = each(0, 2, 255)
  bytes = changed(crowded_form, 3, [version])
  expect BitVector.load(bytes[..each(4..=28)]) fails :unknown_version(found) and found == version
}

test "a vector loads if it has at most the largest size" {
  (vector, used) = BitVector.load(crowded_form, max_size: 12)
  expect (vector.size, used) == (12, 28)
  expect BitVector.load(crowded_form, max_size: 11) fails :too_large(12)
  expect BitVector.load(empty_form, max_size: 0).1 == 16
}

test "the largest size applies to each vector of a shared file" {
  levels = [BitVector.from_positions([2, 3, 11], 12), BitVector.from_positions([700], 100_000)]
  bytes = levels.flat_map(level => level.save())
  expect bytes.size == 54
  expect BitVector.load(bytes, max_size: 99_999).1 == 28
  expect BitVector.load(bytes[28..], max_size: 99_999) fails :too_large(100_000)
  expect BitVector.load(bytes[28..], max_size: 100_000).1 == 26
}

test "a header may name the greatest size that a vector can have" {
  header = from_hex("52 4b 42 01 00 00 00 00 00 00 00 01")
  expect BitVector.load(header, max_size: (1 << 56) - 1) fails :too_large(72_057_594_037_927_936)
  expect BitVector.load(header, max_size: 1 << 56) fails :cut_short
}

test "a fault in the header is reported before too large" {
  expect BitVector.load(crowded_form[..11], max_size: 11) fails :cut_short
  expect BitVector.load(changed(crowded_form, 0, "r"), max_size: 0) fails :not_a_saved_vector
  expect BitVector.load(changed(crowded_form, 3, [2]), max_size: 0) fails :unknown_version(2)

  past_any_size = changed(crowded_form, 11, [2])
  expect BitVector.load(past_any_size, max_size: 100) fails :damaged
  expect BitVector.load(past_any_size) fails :damaged
}

test "too large is reported before any other damage or shortness" {
  expect BitVector.load(crowded_form[..12], max_size: 11) fails :too_large(12)
  expect BitVector.load(changed(crowded_form, 27, [0]), max_size: 11) fails :too_large(12)

  longer = changed(crowded_form, 5, [1])
  expect BitVector.load(longer, max_size: 100) fails :too_large(268)
  expect BitVector.load(longer, max_size: 268) fails :cut_short
  expect BitVector.load(longer) fails :cut_short
}

test "a whole vector that's too large is refused with nothing allocated" {
  set_time_limit(120s)
  saved = BitVector.from_positions([], 163_840_000_000).save()
  expect saved.size == 10_000_016
  expect sim.bytes_allocated(() => {
    _ = BitVector.load(saved, max_size: 1_000_000_000) catch _ {}
  }) == 0

  expect BitVector.load(saved, max_size: 1_000_000_000) fails :too_large(163_840_000_000)
}

test "the checksum catches a one that has moved, and its own damage" {
  expect BitVector.load(changed(crowded_form, each(16, 24, 25, 26, 27), [0x0a])) fails :damaged
}

// Changes some bytes, and works the checksum out afresh.
fn forged(saved: [u8], at: Size, bytes: [u8]) -> List<u8> {
  with_checksum(changed(saved[..saved.size - 4], at, bytes))
}

test "a one in the padding is damage, whether or not it's counted" {
  expect BitVector.load(forged(crowded_form, 17, [0x10])) fails :damaged
  expect BitVector.load(forged(crowded_form, 17, [0x18])) fails :damaged
  expect BitVector.load(forged(crowded_form, 23, [0x80])) fails :damaged
}

test "a wrong count is damage" {
  count: u32 = each(2, 4, 13, u32.max_value())
  expect BitVector.load(forged(crowded_form, 12, count.le_bytes())) fails :damaged
  expect BitVector.load(forged(listed_form, 20, u32(16_385).le_bytes())) fails :damaged
}

test "positions have to rise, and stay inside their stretch" {
  expect BitVector.load(forged(listed_form, 16, from_hex("bc 02 05 00"))) fails :damaged
  expect BitVector.load(forged(listed_form, 16, from_hex("05 00 05 00"))) fails :damaged
  expect BitVector.load(forged(listed_form, 24, u16(16_384).le_bytes())) fails :damaged
  expect BitVector.load(forged(listed_form, 24, u16(16_383).le_bytes())).0.get(16_383) == false
}

test "under a right checksum, a changed byte only loads if saving would write it" {
  for saved in [empty_form, crowded_form, listed_form] {
    for at in 0..saved.size - 4 {
      for byte in 0..256 {
        bytes = forged(saved, at, [u8(byte)])
        (vector, used) = BitVector.load(bytes) catch _ { continue }
        ones = List.filled_by(vector.ones, n => vector.select_one(n) else panic("a one is lost"))
        expect BitVector.from_positions(ones, vector.size).save() == bytes[..used]
      }
    }
  }
}

expect "{LoadError.not_a_saved_vector}" == "the bytes are not a saved vector"
expect "{LoadError.unknown_version(2)}" == "the saved vector is of unknown version 2"
expect "{LoadError.cut_short}" == "the saved vector is cut short"
expect "{LoadError.damaged}" == "the saved vector is damaged"
expect "{LoadError.too_large(268)}" == "the saved vector is too large, with 268 bits"
