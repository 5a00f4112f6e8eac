part of builder

// Offsets are the list of some bits exactly when they rise, and end inside the stretch.
proof fn offsets_are_decoded(body: [u8], ones: Int, size: Int, bit: Bool) {
  require form.is_listed(bit, ones, size), body.size == form.body_size(ones, size)

  spec (offsets, own) = (form.offsets_of(body), form.decoded_body(body, ones, size))
  spec is_list = is_in_order(offsets) and (offsets.size == 0 or offsets[offsets.size - 1] < size)
  claim is_list == (ones == total_of(own, true) and form.is_body(body, own))
  claim if is_list { is_listing(offsets, own, bit) }

  if is_list { rising_offsets_are_listing(offsets, own, bit) }

  if is_listing(offsets, own, bit) { listing_is_in_order(offsets, own, bit) }
}
