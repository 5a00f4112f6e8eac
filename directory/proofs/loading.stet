part of builder

proof fn body_is_packed(body: [u8], words: [u64], own: [Bool]) {
  require form.are_words(body, own), body.size == 8 * ((own.size + 63) / 64)
  require words.size == words_for(own.size)
  require every index in 0..words.size {
    words[index] == if index < body.size / 8 { body.load_le64(8 * index) } else { 0 }
  }

  claim packs(words, own)
}

// Offsets are the list of some bits exactly when they rise, and end inside the stretch.
proof fn offsets_are_decoded(body: [u8], ones: Int, size: Int, bit: Bool) {
  require form.is_listed(bit, ones, size), body.size == form.body_size(ones, size)

  spec (offsets, own) = (form.offsets_of(body), form.decoded_body(body, ones, size))
  spec is_list = is_in_order(offsets) and (offsets.size == 0 or offsets[offsets.size - 1] < size)
  claim is_list == (ones == total_of(own, true) and form.is_body(body, own))
  claim if is_list { is_listing(offsets, own, bit) }

  if is_list {
    prove every n in 0..offsets.size { offsets[n] < size } by {
      offsets_spread(offsets, n, offsets.size - 1)
    }

    prove every offset in 0..size { (own[offset] == bit) == has_offset(offsets, offset) }
    rising_offsets_are_listing(offsets, own, bit)
  }

  if is_listing(offsets, own, bit) {
    listing_is_in_order(offsets, own, bit)
    listing_has(offsets, own, bit, offsets.size - 1)
  }
}
