import random

// Checks a list that has another on each side, against a walk over its stretch.
fn expect_plain_answers(offsets: [u16]) {
  var open = OpenLists(0)
  _ = open.add([3, 65_535])
  span = open.add(offsets)
  _ = open.add([0, 1, 40_000])
  lists = open.finish()

  var listed = 0
  for offset in 0..stretch_bits {
    expect lists.rank(span, stretch_bits + offset) == listed
    next = offsets.get(listed).map(found => stretch_bits + Int(found)) else -1
    expect lists.next(span, stretch_bits + offset, -1) == next
    if offsets.get(listed) == u16(offset) {
      expect lists.select_listed(span, listed) == offset
      listed += 1
    } else {
      expect lists.select_unlisted(span, stretch_bits, u16(offset - listed)) == offset
    }

    previous = offsets.get(listed - 1).map(found => stretch_bits + Int(found)) else -1
    expect lists.previous(span, stretch_bits + offset, -1) == previous
  }
}

test "scattered offsets are found, in lists on both sides of a window's size" {
  var rng = random.new(1), offsets = Set<u16>()
  count = each(0, 1, 15, 16, 17, 33, 655, 2047)
  while offsets.size < count { offsets.add(u16(rng.below(stretch_bits))) }
  expect_plain_answers(offsets.keys().sorted())
}

test "a clump is found wherever it is, though it makes every guess wrong" {
  count = each(16, 17, 2047)
  first = each(0, 4000, stretch_bits - count)
  expect_plain_answers(List.filled_by(count, n => u16(first + n)))
}

test "any offsets are found" (offsets: List<u16>) {
  expect_plain_answers(Set.of(offsets).keys().sorted())
}

type Scarce = List<u16> where it.size < 2048

// A wrong mark would only make a search slower, so no answer shows it.
test "a guess is exact at the start of each segment" (drawn: Scarce) {
  offsets = Set.of(drawn).keys().sorted()
  var open = OpenLists(0)
  _ = open.add([3, 65_535])
  span = open.add(offsets)
  lists = open.finish()
  for start in 0..stretch_bits by segment_bits {
    expect lists.guess(span, stretch_bits + start) == offsets.count(offset => offset < start)
  }
}
