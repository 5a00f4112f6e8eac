// Writes each stretch straight from the words or the list that the vector keeps for it.
part of rankbits

fn BitVector.saved_size(self) -> Int {
  report = @space()
  bodies = report.bits + report.ones.positions + report.zeros.positions
  form.header_bytes + @size.ceil_div(stretch_bits) * form.count_bytes + bodies + form.checksum_bytes
}

fn BitVector.put_stretch(self, index: Size, edit bytes: List<u8>) {
  base = index * stretch_bits
  size = min(stretch_bits, @size - base)
  bytes.put_le32(u32(@rank_ones(base + size) - @rank_ones(base)))

  // A vector that's all crowded has no table of stretches.
  if @lead.size == @size {
    put_words(@crowded, base, size, edit bytes)
    return
  }

  stretch = @stretches.all.at(index)
  if stretch.layout() is :crowded {
    put_words(@crowded, stretch.start(), size, edit bytes)
  } else {
    put_offsets(@stretches.lists, stretch.span(), edit bytes)
  }
}

// Writes the words of the `size` crowded bits from `start` on.
fn put_words(crowded: Crowded, start: Size, size: Size, edit bytes: List<u8>) {
  for index in 0..size.ceil_div(word_bits) {
    bytes.put_le64(crowded.words.at(start / word_bits + index))
  }
}

fn put_offsets(lists: Lists, span: Span, edit bytes: List<u8>) {
  for n in 0..Int(span.count) { bytes.put_le16(u16(lists.select_listed(span, n))) }
}
