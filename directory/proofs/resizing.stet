part of builder

// Where the original keeps one of its stretches.
proof fn stretch_is_found(original: Parts, index: Int) {
  require 0 <= index < stretches_for(original.bits.size)

  spec (all, own) = (original.stretches.all.all(), stretch_of(original.bits, index))
  claim if original.has_table() {
    index < all.size
  } else {
    original.crowded.bits() == original.bits
  }

  claim if not original.has_table() {
    is_kept_at(original.crowded, index * stretch_bits, own)
  } else if all[index].layout() is :crowded {
    is_kept_at(original.crowded, all[index].start(), own)
  } else {
    is_list_of(original.stretches.lists, all[index], own)
  }

  // With a table, this is what its entry promises.
  if original.has_table() { entry_at(original.stretches, index) }
}

// Resizing a vector resizes each stretch that both sizes reach.
proof fn stretch_is_resized(bits: [Bool], size: Int, index: Int) {
  require 0 <= index, index * stretch_bits < min(bits.size, size)

  spec (before, after) = (stretch_of(bits, index), stretch_of(at_size(bits, size), index))
  claim after == at_size(before, after.size)
  claim if after.size == before.size { after == before }
}

proof fn listing_marks(offsets: [u16], bits: [Bool], bit: Bool) {
  require is_listing(offsets, bits, bit)
  claim every position in 0..bits.size {
    has_offset(offsets, position) == (bits[position] == bit)
  } by {
    listing_counts(offsets, bits, bit, position)
  }
}
