// Builds in a list of all the words, and decides whether to free that list or keep it.
part of builder

// Where a list of words came from, which decides when it's worth copying the crowded ones out.
pub type Origin =
  // It was made from an input that's much larger, and has no spare capacity.
  | packed
  // It's the caller's, and there's no way to ask a list how much spare capacity it has.
  | given(copy_limit: Size)

// Builds from padded words, and moves the crowded ones to the front of that same list.
pub fn build_from_words(
  take words: List<u64>,
  size: Size,
  origin: Origin,
  bits: ProofOnly<List<Bool>>,
) -> Parts {
  require words.size == padded_word_count(size)
  proved require packs(words, bits), size == bits.size
  claim result.are_finished(bits)

  spec given = words
  var builder = Builder(size, bits)
  for index in 0..size.ceil_div(stretch_bits) {
    invariant builder.bits == bits and builder.stretches.size == index and words.size == given.size
    invariant packs(words, builder.kept)
    invariant every at in index * stretch_words..words.size { words[at] == given[at] }

    spec kept_before = builder.kept
    (from, to) = (index * stretch_words, builder.crowded_size / word_bits)
    count = min(stretch_words, words.size - from)
    proof stretch_is_packed(given, bits, index, given[from..from + count])
    layout = builder.add_words(words[from..from + count])
    if layout is :crowded and to < from { words.copy_items(from, to, count) }
    proof if layout is :crowded {
      packs_join(words, kept_before, given[from..from + count], stretch_of(bits, index))
    }
  }

  finish_in_place(builder, words, origin)
}

// A vector that keeps all of its words has taken 100% of its bits' size, and its directory may take
// 10% more. To stay within 114%, its listed offsets may take only one part in this many.
const offsets_share = 32

// Finishes a vector whose crowded words are at the front of a list, before the spare ones that are
// left over from listed stretches. Freeing the list takes a copy, which adds to the peak of memory,
// so the vector keeps the list unless one of the reasons here applies.
fn finish_in_place(take builder: Builder, take words: List<u64>, origin: Origin) -> Parts {
  proved require builder.is_done(), packs(words, builder.kept)
  proved require words.size == words_for(builder.size)
  claim result.are_finished(old builder.bits)

  needed = padded_word_count(builder.crowded_size)
  is_worth_copying = match origin {
    :packed => needed < words.size
    :given(copy_limit) => needed * 8 <= copy_limit
  }

  // These two are known already, and copying before there's a directory keeps the peak lower.
  are_lists_large = builder.lists.offsets.size * offset_bits > builder.size / offsets_share
  if is_worth_copying or are_lists_large {
    words.truncate(needed)
    words.shrink_to_fit()
  }

  // The last reason needs the directory's size. Spare words may add a third to the rest of the
  // vector, and so be a quarter of its total.
  var parts = builder.finish(words)
  spare_bytes = parts.crowded.spare_words() * 8
  if spare_bytes > 0 and spare_bytes > measure(parts.crowded, parts.stretches).total() / 4 {
    parts.free_spare_words()
  }

  parts
}
