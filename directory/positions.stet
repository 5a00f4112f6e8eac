// Builds from a list of the positions of the ones.
part of builder

pub spec fn are_inside(positions: [Int], size: Int) -> Bool {
  every position in positions { 0 <= position < size }
}

// Builds from positions that are all inside the vector. Unless there are many, it goes a stretch at
// a time, and so never holds the words of a listed one.
pub fn build_from_positions(positions: [Int], size: Size) -> Built {
  proved require are_inside(positions, size)
  claim result.holds(marked(positions, size))

  // Past this density, the offsets would take more room than all of the words.
  bits: ProofOnly<List<Bool>> = proof_only(marked(positions, size))
  if positions.size * 16 >= size {
    return build_from_words(words_at(positions, size), size, :packed, bits)
  }

  var filler = Filler { builder: Builder(size, bits) }
  if positions.is_sorted() { filler.add_sorted(positions) } else { filler.add_unsorted(positions) }
  filler.words.shrink_to_fit()
  Filler { builder, words, .. } = take filler
  builder.finish(words)
}

// Returns padded words with ones at these positions.
fn words_at(positions: [Int], size: Size) -> List<u64> {
  proved require are_inside(positions, size)
  claim packs(result, marked(positions, size)) and result.size == words_for(size)

  var words = List.filled(padded_word_count(size), u64(0))
  for position in positions { set_bit(edit words, position) }

  proof set_bits_are_packed(words, marked(positions, size))
  words
}

// Builds a stretch at a time from the offsets of its ones, and keeps the crowded words.
type Filler { builder: Builder, words: List<u64> = [], scratch: List<u64> = [] }
  claim packs(@words, @builder.kept) and @words.size == words_for(@builder.kept.size)

spec fn Filler.can_take(self, positions: [Int]) -> Bool {
  @builder.stretches.size == 0
    and are_inside(positions, @builder.size)
    and @builder.bits == marked(positions, @builder.size)
}

fn Filler.add_sorted(edit self, positions: [Int]) {
  proved require @can_take(positions),
    every i in 1..positions.size { positions[i - 1] <= positions[i] }
  claim @builder.is_done() and @builder.bits == old @builder.bits

  var offsets = List<u16>(), start = 0
  for stretch in 0..@builder.size.ceil_div(stretch_bits) {
    invariant @builder.stretches.size == stretch and @builder.bits == old @builder.bits
    invariant every at in start..positions.size { positions[at] >= stretch * stretch_bits }

    base = stretch * stretch_bits
    var end = start
    while end < positions.size and positions[end] - base < stretch_bits {
      invariant every at in 0..end { positions[at] < base + stretch_bits }

      end += 1
    }

    offsets.clear()
    for index, position in positions[start..end] {
      invariant offsets.size == index

      offsets.push(u16.wrap(position))
    }

    proof run_marks_stretch(positions, @builder.size, stretch, start, offsets)
    @add(offsets)
    start = end
  }
}

fn Filler.add_unsorted(edit self, positions: [Int]) {
  proved require @can_take(positions)
  claim @builder.is_done() and @builder.bits == old @builder.bits

  (offsets, ends) = sort_by_stretch(positions, @builder.size)
  var start = 0
  for stretch, end in ends {
    invariant @builder.stretches.size == stretch and @builder.bits == old @builder.bits
    invariant start == start_of(positions, stretch, positions.size)

    prove is_placed(offsets, end, positions, stretch, positions.size)
    proof offsets_mark_stretch(positions, @builder.size, stretch)

    @add(offsets[start..end])
    start = end
  }
}

// Returns the offsets of the positions, a stretch at a time, and where each stretch's end. This is
// a counting sort, so those of one stretch stay in the order that they were given.
fn sort_by_stretch(positions: [Int], size: Size) -> (List<u16>, List<Int>) {
  proved require are_inside(positions, size)
  claim result.1.size == stretches_for(size)
  claim every stretch, end in result.1 {
    is_placed(result.0, end, positions, stretch, positions.size)
  }

  var cursors = stretch_starts(positions, size), offsets = List.filled(positions.size, u16(0))
  for index, position in positions {
    // Each stretch's offsets so far are in its own part of the list, up to its cursor.
    invariant every stretch, end in cursors { is_placed(offsets, end, positions, stretch, index) }

    proof next_is_placed(offsets, cursors, positions, index)
    edit cursor = cursors[position / stretch_bits]
    offsets[cursor] = u16(position % stretch_bits)
    cursor += 1
  }

  // Each cursor has moved from the start of its stretch's offsets to their end.
  (offsets, cursors)
}

// Returns the number of positions that are before each stretch.
fn stretch_starts(positions: [Int], size: Size) -> List<Int> {
  proved require are_inside(positions, size)
  claim result.size == stretches_for(size)
  claim every stretch, start in result { start == start_of(positions, stretch, positions.size) }

  var counts = List.filled(size.ceil_div(stretch_bits), 0), start = 0
  for index, position in positions {
    invariant counts.size == stretches_for(size)
    invariant every stretch, count in counts { count == offsets_in(positions, stretch, index).size }

    counts[position / stretch_bits] += 1
  }

  for stretch in 0..counts.size {
    invariant counts.size == stretches_for(size)
      and start == start_of(positions, stretch, positions.size)
    invariant every done in 0..stretch { counts[done] == start_of(positions, done, positions.size) }
    invariant every later in stretch..counts.size {
      counts[later] == offsets_in(positions, later, positions.size).size
    }

    proof starts_fit(positions, stretch + 1, positions.size)
    (counts[stretch], start) = (start, start + counts[stretch])
  }

  counts
}

// Adds the next stretch, given the offsets of its ones. They may repeat, and come in any order.
fn Filler.add(edit self, offsets: [u16]) {
  proved require not @builder.is_done(), mark(offsets, @builder.next_bits(), true)
  claim @builder.bits == old @builder.bits
  claim @builder.stretches.size == old @builder.stretches.size + 1

  spec own = @builder.next_bits()
  size = @builder.next_size()
  if is_rising(offsets) {
    proof rising_offsets_are_listing(offsets, own, true)
    if choose_layout(offsets.size, size) is :ones_listed {
      @builder.add(:ones_listed, offsets.size, offsets)
      return
    }
  }

  @scratch.clear()
  @scratch.grow_to(padded_word_count(size), 0)
  set_offsets(edit @scratch, offsets, proof_only(own))
  @add_scratch()
}

// Adds the next stretch, whose words are in `scratch`.
fn Filler.add_scratch(edit self) {
  proved require not @builder.is_done(), packs(@scratch, @builder.next_bits())
  proved require @scratch.size == words_for(@builder.next_size())
  claim @builder.bits == old @builder.bits
  claim @builder.stretches.size == old @builder.stretches.size + 1

  spec (own, kept) = (@builder.next_bits(), @builder.kept)
  if @builder.add_words(@scratch) is :crowded {
    @words.extend(@scratch)
    proof packs_join(@words, kept, @scratch, own)
  }
}

fn set_offsets(edit words: [u64], offsets: [u16], bits: ProofOnly<List<Bool>>) {
  proved require mark(offsets, bits, true),
    words.size == words_for(bits.size),
    words.all(word => word == 0)
  claim packs(words, bits)

  for index, offset in offsets {
    invariant every other in 0..64 * words.size {
      is_set(words, other) == has_offset(offsets[..index], other)
    }

    set_bit(edit words, offset)
  }
}

simd fn is_rising(offsets: [u16]) -> Bool {
  claim result == is_in_order(offsets)

  var falls: u16 = 0
  for index in 1..offsets.size { falls |= u16(Int(offsets[index - 1] >= offsets[index])) }

  falls == 0
}
