// Chooses how to build from a list of the positions of the ones.
part of builder

pub spec fn are_inside(positions: [Int], size: Int) -> Bool {
  every position in positions { 0 <= position < size }
}

// Builds from positions that are all inside the vector. Unless there are many and they're out of
// order, it goes a stretch at a time, and so never holds the words of a listed one.
pub fn build_from_positions(positions: [Int], size: Size, survey: Survey) -> Parts {
  proved require are_inside(positions, size), survey.is_of(positions, size)
  claim result.are_finished(marked(positions, size))

  bits: ProofOnly<List<Bool>> = proof_only(marked(positions, size))
  if survey.in_order == positions.size {
    var filler = Filler(size, bits, survey.room)
    filler.add_sorted(positions)
    return filler.finish()
  }

  // Past this density, the offsets would take more room than all of the words.
  if positions.size * offset_bits >= size {
    return build_from_words(words_at(positions, size), size, :packed, bits)
  }

  var filler = Filler(size, bits, Room {})
  filler.add_unsorted(positions)
  filler.crowded_words.shrink_to_fit()
  filler.finish()
}

// Returns padded words with ones at these positions.
fn words_at(positions: [Int], size: Size) -> List<u64> {
  proved require are_inside(positions, size)
  claim packs(result, marked(positions, size)) and result.size == words_for(size)

  var words = List.filled(padded_word_count(size), u64(0))
  for position in positions { set_bit(edit words, position) }

  proof set_bits_are_packed(words, marked(positions, size))
  words
}

spec fn Filler.can_take(self, positions: [Int]) -> Bool {
  @builder.stretches.size == 0
    and are_inside(positions, @builder.size)
    and @builder.bits == marked(positions, @builder.size)
}
