part of lists

pub proof fn offsets_spread(offsets: [u16], first: Int, last: Int) {
  require is_in_order(offsets), 0 <= first <= last < offsets.size
  decreases last - first
  claim offsets[last] - offsets[first] >= last - first

  if first < last { offsets_spread(offsets, first, last - 1) }
}

// In a list that's in order, only one index has lower offsets before it and none from it on.
proof fn split_is_count(offsets: [u16], index: Int, end: Int) {
  require is_in_order(offsets), 0 <= index <= offsets.size
  require index == 0 or offsets[index - 1] < end, index == offsets.size or offsets[index] >= end
  claim listed_below(offsets, end) == index

  prove every at in index..offsets.size { offsets[at] >= end }

  prove offsets[..index].count(offset => offset < end) == index
}

pub proof fn listing_has(offsets: [u16], bits: [Bool], bit: Bool, n: Int) {
  require is_listing(offsets, bits, bit)
  claim offsets.size == total_of(bits, bit)
  claim if 0 <= n < offsets.size { is_nth(bits, bit, n, offsets[n]) }
}

pub proof fn listing_is_in_order(offsets: [u16], bits: [Bool], bit: Bool) {
  require is_listing(offsets, bits, bit)
  claim is_in_order(offsets)
}

// A search of a stretch's list counts its bits, and shows whether one is at `end`.
pub proof fn listing_counts(offsets: [u16], bits: [Bool], bit: Bool, end: Int) {
  require is_listing(offsets, bits, bit), 0 <= end <= bits.size

  spec n = count_to(bits, bit, end)
  claim listed_below(offsets, end) == n
  claim if end < bits.size {
    (bits[end] == bit) == (n < offsets.size and offsets[n] == end)
  }

  counts_compare(bits, end, bits.size)
  listing_is_in_order(offsets, bits, bit)
  listing_has(offsets, bits, bit, n - 1)

  split_is_count(offsets, n, end)
}
