part of builder

// Resizing a vector resizes each stretch that both sizes reach.
proof fn stretch_is_resized(bits: [Bool], size: Int, index: Int) {
  require 0 <= index, index * stretch_bits < min(bits.size, size)

  spec (before, after) = (stretch_of(bits, index), stretch_of(at_size(bits, size), index))
  claim after == at_size(before, after.size)
  claim if after.size == before.size { after == before }
}

proof fn listing_marks(offsets: [u16], bits: [Bool], bit: Bool) {
  require is_listing(offsets, bits, bit)
  claim every position in 0..bits.size {
    has_offset(offsets, position) == (bits[position] == bit)
  } by {
    listing_counts(offsets, bits, bit, position)
  }
}
