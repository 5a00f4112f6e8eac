// Builds from the words and lists of another vector, which may be longer or shorter.
part of builder

// Builds from the first `size` of the original's bits, and zeros if it has fewer.
pub fn build_resized(original: Parts, original_size: Size, size: Size, room: Room) -> Parts {
  proved require original_size == original.bits().size
  spec bits = at_size(original.bits(), size)
  claim result.are_finished(bits)

  var filler = Filler(size, proof_only(bits), room)
  for index in 0..size.ceil_div(stretch_bits) {
    invariant filler.builder.bits == bits and filler.builder.stretches.size == index

    old_size = min(stretch_bits, original_size - index * stretch_bits)
    if old_size > 0 { filler.add_from(original, old_size) } else { filler.add_offsets([]) }
  }

  filler.finish()
}

// Adds the next stretch, which has `old_size` bits in the original. A list is only turned into
// words if its stretch is cut or extended, since that may change its layout.
fn Filler.add_from(edit self, original: Parts, old_size: Size) {
  proved require @builder.bits == at_size(original.bits(), @builder.size)
  proved require not @builder.is_done(),
    @builder.stretches.size < stretches_for(original.bits().size)
  proved require old_size == stretch_of(original.bits(), @builder.stretches.size).size
  claim @follows(old self)

  (index, size) = (@builder.stretches.size, @builder.next_size())
  own: ProofOnly<List<Bool>> = proof_only(stretch_of(original.bits(), index))
  proof stretch_is_resized(original.bits(), @builder.size, index)
  match original.location_of(index) {
    :crowded(start) => copy_words(original.crowded, start, edit @word_buffer, own)
    :listed(bit, span) if size != old_size =>
      unpack_list(original.stretches.lists, span, bit, edit @word_buffer, own)
    :listed(bit, span) => {
      @builder.copy_list(original.stretches.lists, span, bit)
      return
    }
  }

  resize_words(edit @word_buffer, old_size, size, own)
  @add_word_buffer()
}

// Adds the next stretch, given another vector's list of the same bits.
fn Builder.copy_list(edit self, lists: Lists, span: Span, bit: Bool) {
  proved require not @is_done(), is_listed_at(lists, span, bit, @next_bits())
  claim @follows(old self, listing(bit))

  count = Int(span.count)
  var offsets = @offset_buffer.take()
  offsets.grow_to(count, 0)
  for n in 0..count { offsets[n] = u16(lists.select_listed(span, n)) }

  @add(listing(bit), if bit { count } else { @next_size() - count }, offsets[..count])
  @offset_buffer = offsets
}

// Writes a crowded stretch's words to the start of a list.
fn copy_words(crowded: Crowded, start: Size, edit words: List<u64>, bits: ProofOnly<List<Bool>>) {
  proved require is_kept_at(crowded, start, bits)
  claim start_with(words, bits)

  count = min(stretch_bits, crowded.size - start).ceil_div(word_bits)
  words.grow_to(count, 0)
  for index in 0..count { words[index] = crowded.words.at(start / word_bits + index) }
}

// Writes the words that a listed stretch stands for to the start of a list.
fn unpack_list(
  lists: Lists,
  span: Span,
  bit: Bool,
  edit words: List<u64>,
  bits: ProofOnly<List<Bool>>,
) {
  proved require is_listed_at(lists, span, bit, bits), bits.size <= stretch_bits
  claim start_with(words, bits)

  words.clear()
  words.grow_to(stretch_words, 0)
  spec offsets = lists.of(span)
  for n in 0..Int(span.count) {
    invariant every other in 0..stretch_bits {
      is_set(words, other) == has_offset(offsets[..n], other)
    }

    set_bit(edit words, lists.select_listed(span, n))
  }

  proof listing_marks(offsets, bits, bit)
  if not bit { invert(edit words) }
}

fn invert(edit words: [u64]) {
  claim every position in 0..64 * words.size {
    is_set(words, position) != is_set(old words, position)
  }

  for index in 0..words.size { words[index] = ~words[index] }
}

// Turns words that start with `old_size` bits into the padded words of `size` bits.
fn resize_words(edit words: List<u64>, old_size: Size, size: Size, bits: ProofOnly<List<Bool>>) {
  proved require start_with(words, bits), old_size == bits.size
  claim packs(words, at_size(bits, size)) and words.size == words_for(size)

  kept = min(old_size, size)
  words.truncate(kept.ceil_div(word_bits))
  pad(edit words, kept)
  words.grow_to(padded_word_count(size), 0)
}

// The words start with these bits, and may have anything after them.
spec fn start_with(words: [u64], bits: [Bool]) -> Bool {
  bits.size <= 64 * words.size
    and every position in 0..bits.size { is_set(words, position) == bits[position] }
}
