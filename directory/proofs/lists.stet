part of lists

proof fn lowest_bit_is_first(mask: u32) {
  spec first = mask.trailing_zeros()
  claim first == 32 or has_bit32(mask, first)
  claim first == 0 or not has_bit32(mask, first - 1)
}

pub proof fn offsets_spread(offsets: [u16], first: Int, last: Int) {
  require is_in_order(offsets), 0 <= first <= last < offsets.size
  decreases last - first
  claim offsets[last] - offsets[first] >= last - first

  if first < last {
    offsets_spread(offsets, first, last - 1)
    prove offsets[last - 1] < offsets[last] by { unfold is_in_order(offsets) }
  }
}

// In a list that's in order, only one index has lower offsets before it and none from it on.
proof fn split_is_count(offsets: [u16], index: Int, end: Int) {
  require is_in_order(offsets), 0 <= index <= offsets.size
  require index == 0 or offsets[index - 1] < end, index == offsets.size or offsets[index] >= end
  claim listed_below(offsets, end) == index

  prove every at in 0..index { offsets[at] < end } by { offsets_spread(offsets, at, index - 1) }
  prove every at in index..offsets.size { offsets[at] >= end } by {
    offsets_spread(offsets, index, at)
  }

  prove offsets[..index].count(offset => offset < end) == index
  prove offsets[index..].count(offset => offset < end) == 0

  unfold listed_below(offsets, end)
}

pub proof fn listing_has(offsets: [u16], bits: [Bool], bit: Bool, n: Int) {
  require is_listing(offsets, bits, bit)
  claim offsets.size == total_of(bits, bit)
  claim if 0 <= n < offsets.size { is_nth(bits, bit, n, offsets[n]) }

  unfold is_listing(offsets, bits, bit)
}

pub proof fn listing_is_in_order(offsets: [u16], bits: [Bool], bit: Bool) {
  require is_listing(offsets, bits, bit)
  claim is_in_order(offsets)

  prove every index in 1..offsets.size { offsets[index - 1] < offsets[index] } by {
    listing_has(offsets, bits, bit, index - 1)
    listing_has(offsets, bits, bit, index)
    counts_compare(bits, offsets[index - 1], offsets[index])
  }

  unfold is_in_order(offsets)
}

// A search of a stretch's list counts its bits, and shows whether one is at `end`.
pub proof fn listing_counts(offsets: [u16], bits: [Bool], bit: Bool, end: Int) {
  require is_listing(offsets, bits, bit), 0 <= end <= bits.size

  spec n = count_to(bits, bit, end)
  claim listed_below(offsets, end) == n
  claim if end < bits.size {
    (bits[end] == bit) == (n < offsets.size and offsets[n] == end)
  }

  counts_compare(bits, end, bits.size)
  listing_is_in_order(offsets, bits, bit)
  listing_has(offsets, bits, bit, n - 1)
  listing_has(offsets, bits, bit, n)
  if n > 0 { counts_compare(bits, end, offsets[n - 1]) }
  if n < offsets.size {
    counts_compare(bits, offsets[n], end)
    counts_compare(bits, end, offsets[n])
  }

  split_is_count(offsets, n, end)
}
