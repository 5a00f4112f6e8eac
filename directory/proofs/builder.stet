part of builder

proof fn stretch_is_packed(words: [u64], bits: [Bool], index: Int, own: [u64]) {
  require packs(words, bits),
    words.size == words_for(bits.size),
    0 <= index < stretches_for(bits.size)
  require own == words[index * 1024..min(index * 1024 + 1024, words.size)]
  claim packs(own, stretch_of(bits, index)) and own.size == words_for(stretch_of(bits, index).size)
}

proof fn packs_join(words: [u64], front: [Bool], added: [u64], back: [Bool]) {
  require front.size % 65_536 == 0, packs(words, front), packs(added, back)
  require front.size / 64 + added.size <= words.size
  require every at in 0..added.size { words[front.size / 64 + at] == added[at] }
  claim packs(words, front + back)
}

// An entry stays right as more is added to the lists and to the crowded bits.
proof fn entries_stay(builder: Builder, offsets: [u16], more: [Bool]) {
  require not builder.is_done(), more.size <= 65_536

  spec (all, bits, kept, listed) =
    (builder.stretches, builder.bits, builder.kept, builder.lists.offsets)
  claim every index, stretch in all { stretch.leads_to(bits, index, listed + offsets, kept + more) }
}

proof fn listed_stretch_is_added(builder: Builder, stretch: Stretch, offsets: [u16]) {
  require not builder.is_done(),
    stretch.layout() is not :crowded,
    stretch.ones_before == builder.ones

  spec (all, bits, kept, listed) =
    (builder.stretches, builder.bits, builder.kept, builder.lists.offsets)
  spec own = builder.next_bits()

  require suits(stretch.layout(), total_of(own, true), own.size)
  require stretch.start() == listed.size, stretch.count() == offsets.size
  require is_listing(offsets, own, stretch.layout() is :ones_listed)

  claim lead_to(all + [stretch], bits, listed + offsets, kept)
}

proof fn crowded_stretch_is_added(builder: Builder, stretch: Stretch) {
  require not builder.is_done(), stretch.layout() is :crowded, stretch.ones_before == builder.ones

  spec (all, bits, kept, listed) =
    (builder.stretches, builder.bits, builder.kept, builder.lists.offsets)
  spec own = builder.next_bits()

  require suits(:crowded, total_of(own, true), own.size), stretch.start() == kept.size

  claim lead_to(all + [stretch], bits, listed, kept + own)
  claim is_dense(kept + own)
  claim start_alike(bits, kept + own, builder.lead.size)
  claim if kept.size == builder.spec_bits_done() {
    start_alike(bits, kept + own, kept.size + own.size)
  }

  entries_stay(builder, [], own)
}

// What's left of a word once its lowest `taken` ones have been cleared.
spec fn is_rest(rest: u64, word: u64, taken: Int) -> Bool {
  opaque
  word & from_lowest(rest) == rest and rest.count_ones() == max(word.count_ones() - taken, 0)
}

// The mask of the bits from a word's lowest one up.
spec fn from_lowest(word: u64) -> u64 { word | (0 -% word) }

proof fn word_is_rest(stored: u64, word: u64, bits: [Bool], bit: Bool, start: Int) {
  require is_word(stored, bits, start), word == stored ^ (if bit { 0 } else { u64.max_value() })
  claim word == if bit { stored } else { ~stored }
  claim word.count_ones() == count_to(bits, bit, start + 64) - count_to(bits, bit, start)
  claim is_rest(word, word, 0)

  word_is_counted(stored, word, bits, bit, start)
}

proof fn lowest_is_cleared(rest: u64, word: u64) {
  require word & from_lowest(rest) == rest

  spec next = rest & (rest -% 1)
  spec lowest = rest.trailing_zeros()
  claim word & from_lowest(next) == next
  claim next.count_ones() == max(rest.count_ones() - 1, 0)
  claim if rest != 0 {
    has_bit(word, lowest) and (u64(1) << lowest) - 1 == ~from_lowest(rest)
  }
}

proof fn mask_splits(word: u64, mask: u64) {
  claim (word & mask).count_ones() + (word & ~mask).count_ones() == word.count_ones()
}

proof fn rest_shrinks(rest: u64, word: u64, taken: Int) {
  require is_rest(rest, word, taken)

  spec lowest = rest.trailing_zeros()
  claim is_rest(rest & (rest -% 1), word, taken + 1)
  claim if taken < word.count_ones() { has_bit(word, lowest) and ones_below(word, lowest) == taken }

  unfold is_rest(rest, word, taken)
  lowest_is_cleared(rest, word)
  mask_splits(word, from_lowest(rest))
}

proof fn lowest_is_next(
  rest: u64,
  stored: u64,
  word: u64,
  taken: Int,
  bits: [Bool],
  bit: Bool,
  start: Int,
) {
  require is_word(stored, bits, start), word == if bit { stored } else { ~stored }
  require is_rest(rest, word, taken), 0 <= start

  spec n = count_to(bits, bit, start) + taken
  claim is_rest(rest & (rest -% 1), word, taken + 1)
  claim if taken < word.count_ones() and n < total_of(bits, bit) {
    is_nth(bits, bit, n, start + rest.trailing_zeros())
  }

  rest_shrinks(rest, word, taken)
  word_is_counted(stored, word, bits, bit, start)
  counts_compare(bits, bits.size, start + rest.trailing_zeros())
}
