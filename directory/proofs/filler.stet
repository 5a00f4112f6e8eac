part of builder

// The bits have ones, or zeros, at just these offsets.
spec fn mark(offsets: [u16], bits: [Bool], bit: Bool) -> Bool {
  opaque
  (every offset in offsets { offset < bits.size and bits[offset] == bit })
    and every position in 0..bits.size { has_offset(offsets, position) or bits[position] != bit }
}

proof fn offsets_are_listed_up_to(offsets: [u16], bits: [Bool], bit: Bool, end: Int) {
  require mark(offsets, bits, bit), is_in_order(offsets), 0 <= end <= bits.size
  decreases end

  spec count = count_to(bits, bit, end)
  claim count <= offsets.size and (count == offsets.size or offsets[count] >= end)
  claim every n in 0..count { offsets[n] < end and is_nth(bits, bit, n, offsets[n]) }

  if end > 0 { offsets_are_listed_up_to(offsets, bits, bit, end - 1) }
}

proof fn rising_offsets_are_listing(offsets: [u16], bits: [Bool], bit: Bool) {
  require mark(offsets, bits, bit), is_in_order(offsets)
  claim is_listing(offsets, bits, bit) and offsets.size == total_of(bits, bit)

  offsets_are_listed_up_to(offsets, bits, bit, bits.size)
}
