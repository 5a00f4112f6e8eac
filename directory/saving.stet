// Writes each stretch straight from the words or the list that the vector keeps for it.
part of rankbits

fn BitVector.saved_size(self) -> Int {
  report = @space()
  bodies = report.bits + report.ones.positions + report.zeros.positions
  form.header_bytes + @size.ceil_div(stretch_bits) * form.count_bytes + bodies + form.checksum_bytes
}

fn BitVector.put_stretch(self, index: Size, edit bytes: List<u8>) {
  proved require index < stretches_for(@size)
  spec own = stretch_of(@bits, index)
  claim bytes.size == old bytes.size + 4 + form.body_size(total_of(own, true), own.size)
  claim bytes[..old bytes.size] == old bytes and form.has_stretch(bytes, old bytes.size, own)

  base = index * stretch_bits
  size = min(stretch_bits, @size - base)
  proof stretch_counts(@bits, index, size)
  bytes.put_le32(u32(@ones_in(base, size)))
  @put_body(index, size, edit bytes)
}

fn BitVector.put_body(self, index: Size, size: Size, edit bytes: List<u8>) {
  proved require index < stretches_for(@size), size == stretch_of(@bits, index).size
  claim old bytes.size <= bytes.size and bytes[..old bytes.size] == old bytes
  claim form.is_body(bytes[old bytes.size..], stretch_of(@bits, index))

  match @parts.location_of(index) {
    :crowded(start) => put_words(@parts.crowded, start, size, edit bytes)
    :listed(_, span) => put_offsets(@parts.stretches.lists, span, edit bytes)
  }
}

// Writes the stretch of `size` bits that's at `start` in the crowded words.
fn put_words(crowded: Crowded, start: Size, size: Size, edit bytes: List<u8>) {
  proved require start % stretch_bits == 0,
    0 < size,
    size == min(stretch_bits, crowded.size - start)
  spec own = stretch_of(crowded.bits(), start / stretch_bits)
  claim bytes.size == old bytes.size + 8 * ((size + 63) / 64)
    and bytes[..old bytes.size] == old bytes
  claim form.are_words(bytes[old bytes.size..], own)

  for index in 0..size.ceil_div(word_bits) {
    invariant bytes.size == old bytes.size + 8 * index and bytes[..old bytes.size] == old bytes

    spec before = bytes
    word = crowded.words.at(start / word_bits + index)
    bytes.put_le64(word)
    proof {
      word_is_in_stretch(word, crowded.bits(), start / stretch_bits, index)
      form.word_is_added(before[old bytes.size..], bytes[old bytes.size..], own)
    }
  }
}

fn put_offsets(lists: Lists, span: Span, edit bytes: List<u8>) {
  proved require span.start + span.count < lists.all().size
  claim bytes.size == old bytes.size + 2 * span.count and bytes[..old bytes.size] == old bytes
  claim form.offsets_of(bytes[old bytes.size..]) == lists.of(span)

  for n in 0..Int(span.count) { bytes.put_le16(u16(lists.select_listed(span, n))) }
}
