// Builds from a saved form, which may be cut short, damaged or made up.
part of builder

// Builds from bytes whose header names this size, and also returns how many of them it used. It
// allocates nothing until it has seen that they're all there, under a right checksum.
pub fn build_from_bytes(bytes: [u8], size: Size) -> (Parts, Size) fails LoadError {
  proved require form.has_header(bytes, size)
  spec bits = form.decoded(bytes)
  claim succeeds == form.starts_with_form(bytes, bits)
  claim if succeeds {
    result.0.are_finished(bits) and result.1 == form.form_size(bytes)
  }

  claim if bytes.size < form.form_size(bytes) {
    fails :cut_short or (fails :damaged and not form.has_possible_numbers(bytes))
  } else {
    succeeds or fails :damaged
  }

  proof form.saved_numbers_are_possible(bytes, bits)
  (end, room) = skim(bytes, size)
  checksum = bytes.le32(end) else fail :cut_short
  if checksum != crc.crc32(0, bytes[..end]) { fail :damaged }

  var filler = Filler(size, proof_only(form.decoded(bytes)), room)
  var at = form.header_bytes
  for index in 0..size.ceil_div(stretch_bits) {
    invariant filler.builder.bits == bits and filler.builder.stretches.size == index
    invariant filler.builder.crowded_size <= 8 * at
    invariant at == form.place_of(bytes, size, index) and form.has_stretches(bytes, bits, index)

    proof {
      form.places_rise(bytes, size, index + 1, stretches_for(size))
      form.stretch_is_decoded(bytes, size, stretches_for(size), index)
      form.earlier_stretches_are_there(bytes, bits, index + 1, stretches_for(size))
    }

    saved = read_stretch(bytes, at, filler.builder.next_size())
    filler.add_saved(saved.layout, saved.ones, bytes[at + form.count_bytes..saved.end])
    at = saved.end
  }

  (filler.finish(), end + form.checksum_bytes)
}

// Steps from count to count. Returns where the stretches end, and the room that they take.
fn skim(bytes: [u8], size: Size) -> (Size, Room) fails LoadError {
  proved require form.has_header(bytes, size)
  claim if succeeds { result.0 == form.checksum_place(bytes) }
  claim succeeds
    or (fails :cut_short and bytes.size < form.checksum_place(bytes))
    or (fails :damaged and not form.has_possible_numbers(bytes))

  var at = form.header_bytes, room = Room {}
  for index in 0..size.ceil_div(stretch_bits) {
    invariant at == form.place_of(bytes, size, index) and at <= bytes.size
    invariant room.words + room.offsets <= max_stretch_room * index

    proof form.places_rise(bytes, size, index + 1, stretches_for(size))
    own_size = min(stretch_bits, size - index * stretch_bits)
    saved = read_stretch(bytes, at, own_size)
    room.add(saved.ones, own_size)
    at = saved.end
  }

  (at, room)
}

// What a stretch's count says: its layout, and where its body ends.
data SavedStretch { ones: Size, layout: Layout, end: Size }

fn read_stretch(bytes: [u8], at: Size, size: Size) -> SavedStretch fails LoadError {
  proved require size <= stretch_bits
  spec count = form.count_at(bytes, at)
  spec body_end = at + 4 + form.body_size(count, size)
  claim if count > size {
    fails :damaged
  } else if body_end > bytes.size {
    fails :cut_short
  } else {
    succeeds
      and result.ones == count
      and suits(result.layout, count, size)
      and result.end == body_end
  }

  ones = Int(bytes.le32(at) else fail :cut_short)
  if ones > size { fail :damaged }
  Contents { layout, crowded_bits, offsets } = contents_of(ones, size)
  body_bytes = crowded_bits.ceil_div(word_bits) * 8 + offsets * 2
  end = at + form.count_bytes + body_bytes
  if end > bytes.size { fail :cut_short }
  SavedStretch { ones, layout, end }
}

// The builder's next bits are the ones that this count and body stand for.
spec fn Filler.is_at_saved(self, layout: Layout, ones: Int, body: [u8]) -> Bool {
  if @builder.is_done() { return false }
  own = @builder.next_bits()
  @builder.crowded_size < 1 << 51
    and ones <= own.size
    and suits(layout, ones, own.size)
    and body.size == form.body_size(ones, own.size)
    and own == form.decoded_body(body, ones, own.size)
}

// Saving the next bits would write this count and body.
spec fn Filler.would_save(self, ones: Int, body: [u8]) -> Bool {
  require not @builder.is_done()

  ones == total_of(@builder.next_bits(), true) and form.is_body(body, @builder.next_bits())
}

// Adds the next stretch from its saved body, unless that's damaged.
fn Filler.add_saved(edit self, layout: Layout, ones: Size, body: [u8]) fails LoadError {
  proved require @is_at_saved(layout, ones, body)
  claim if (old self).would_save(ones, body) {
    succeeds and @follows(old self)
  } else {
    fails :damaged
  }

  // The words that are kept come from the bytes, so there are never too many for a `Start`.
  claim @builder.crowded_size <= old @builder.crowded_size + 8 * body.size

  if layout is :crowded {
    @add_saved_words(ones, body)
  } else {
    @add_saved_offsets(layout, ones, body)
  }
}

fn Filler.add_saved_words(edit self, ones: Size, body: [u8]) fails LoadError {
  proved require @is_at_saved(:crowded, ones, body)
  claim if (old self).would_save(ones, body) {
    succeeds and @follows(old self)
  } else {
    fails :damaged
  }

  (size, start) = (@builder.next_size(), @crowded_words.size)
  spec (own, kept) = (@builder.next_bits(), @builder.kept)
  proof form.words_are_decoded(body, ones, size)
  if size % word_bits != 0 and body.load_le64(body.size - 8) >> (size % word_bits) != 0 {
    fail :damaged
  }

  // The words are read straight into place, which saves copying them through `word_buffer`.
  @crowded_words.grow_by(padded_word_count(size), 0)
  read_words(body, edit @crowded_words[start..])
  proof packs_join(@crowded_words, kept, @crowded_words[start..], own)
  if count_ones(@crowded_words[start..], proof_only(@builder.next_bits())) != ones {
    @crowded_words.truncate(start)
    fail :damaged
  }

  @builder.add(:crowded, ones, [])
}

fn Filler.add_saved_offsets(edit self, layout: Layout, ones: Size, body: [u8]) fails LoadError {
  proved require @is_at_saved(layout, ones, body), layout is not :crowded
  claim if (old self).would_save(ones, body) {
    succeeds and @follows(old self)
  } else {
    fails :damaged
  }

  read_offsets(body, edit @offset_buffer)
  proof offsets_are_decoded(body, ones, @builder.next_size(), layout is :ones_listed)
  if not is_rising(@offset_buffer) { fail :damaged }
  if @offset_buffer.last() is some(last) and last >= @builder.next_size() { fail :damaged }
  @builder.add(layout, ones, @offset_buffer)
}

fn read_words(body: [u8], edit words: [u64]) {
  proved require body.size / 8 <= words.size
  claim every index in 0..words.size {
    words[index]
      == if index < body.size / 8 { body.load_le64(8 * index) } else { (old words)[index] }
  }

  for index in 0..body.size / 8 { words[index] = body.load_le64(8 * index) }
}

fn read_offsets(body: [u8], edit offsets: List<u16>) {
  claim offsets == form.offsets_of(body)

  offsets.clear()
  offsets.grow_to(body.size / 2, 0)
  for n in 0..body.size / 2 { offsets[n] = body.load_le16(2 * n) }
}
