// Builds from a list of the positions of the ones.
part of builder

pub spec fn are_inside(positions: [Int], size: Int) -> Bool {
  every position in positions { 0 <= position < size }
}

spec fn are_in_order(positions: [Int]) -> Bool {
  every at in 1..positions.size { positions[at - 1] <= positions[at] }
}

// The positions before this index are just those below `limit`.
spec fn splits_at(positions: [Int], index: Int, limit: Int) -> Bool {
  0 <= index <= positions.size
    and (every at in 0..index { positions[at] < limit })
    and every at in index..positions.size { positions[at] >= limit }
}

// A stretch with more positions than this is crowded, unless they repeat. So they go straight into
// words, which also take the same room however many there are.
const long_run = 2048

// How many of the first positions are in order and inside the vector, and the room that a vector of
// just those takes. One pass finds all that, since a long list's time goes on reading it.
pub data Survey { in_order: Size, room: Room }

pub spec fn Survey.is_of(self, positions: [Int], size: Int) -> Bool {
  @in_order <= positions.size
    and (every at in 0..@in_order { 0 <= positions[at] < size })
    and every at in 1..@in_order { positions[at - 1] <= positions[at] }
}

pub fn Survey.new(positions: [Int], size: Size) -> Survey {
  claim result.is_of(positions, size)

  var room = Room {}, at = 0, limit = 0
  while at < positions.size and limit <= positions[at] < size {
    invariant limit == size or (0 <= limit < size and limit % stretch_bits == 0)
    invariant room.words + room.offsets <= 2048 * stretches_for(limit)

    var last = positions[at], ones = 1
    base = last - last % stretch_bits
    limit = min(base + stretch_bits, size)
    at += 1
    while at < positions.size and last <= positions[at] < limit {
      ones += Int(positions[at] > last)
      last = positions[at]
      at += 1
    }

    room.add(ones, limit - base)
  }

  // Of the stretches with no ones, only a short last one takes any room.
  if limit < size { room.add(0, size % stretch_bits) }
  Survey { in_order: at, room }
}

// Builds from positions that are all inside the vector. Unless there are many and they're out of
// order, it goes a stretch at a time, and so never holds the words of a listed one.
pub fn build_from_positions(positions: [Int], size: Size, survey: Survey) -> Parts {
  proved require are_inside(positions, size), survey.is_of(positions, size)
  claim result.are_finished(marked(positions, size))

  bits: ProofOnly<List<Bool>> = proof_only(marked(positions, size))
  if survey.in_order == positions.size {
    var filler = Filler(size, bits, survey.room)
    filler.add_sorted(positions)
    return filler.finish()
  }

  // Past this density, the offsets would take more room than all of the words.
  if positions.size * 16 >= size {
    return build_from_words(words_at(positions, size), size, :packed, bits)
  }

  var filler = Filler(size, bits, Room {})
  filler.add_unsorted(positions)
  filler.words.shrink_to_fit()
  filler.finish()
}

// Returns padded words with ones at these positions.
fn words_at(positions: [Int], size: Size) -> List<u64> {
  proved require are_inside(positions, size)
  claim packs(result, marked(positions, size)) and result.size == words_for(size)

  var words = List.filled(padded_word_count(size), u64(0))
  for position in positions { set_bit(edit words, position) }

  proof set_bits_are_packed(words, marked(positions, size))
  words
}

// Builds a stretch at a time from the offsets of its ones, and keeps the crowded words.
type Filler {
  builder: Builder,
  words: List<u64> = [],
  scratch: List<u64> = [],
  sorted: List<u16> = [],
}
  claim packs(@words, @builder.kept) and @words.size == words_for(@builder.kept.size)

fn Filler.new(size: Size, bits: ProofOnly<List<Bool>>, room: Room) -> Filler {
  proved require size == bits.size
  claim result.builder.bits == bits and result.builder.stretches.size == 0

  var filler = Filler { builder: Builder(size, bits, room.offsets) }
  filler.words.reserve_exact(room.words)
  filler
}

fn Filler.finish(take self) -> Parts {
  proved require @builder.is_done()
  claim result.are_finished(@builder.bits)

  Filler { builder, words, .. } = take self
  builder.finish(words)
}

spec fn Filler.can_take(self, positions: [Int]) -> Bool {
  @builder.stretches.size == 0
    and are_inside(positions, @builder.size)
    and @builder.bits == marked(positions, @builder.size)
}

fn Filler.add_sorted(edit self, positions: [Int]) {
  proved require @can_take(positions), are_in_order(positions)
  claim @builder.is_done() and @builder.bits == old @builder.bits

  var offsets = List<u16>(), start = 0
  for stretch in 0..@builder.size.ceil_div(stretch_bits) {
    invariant @builder.stretches.size == stretch and @builder.bits == old @builder.bits

    // The positions before `start` are those of the stretches so far.
    invariant splits_at(positions, start, stretch * stretch_bits)

    base = stretch * stretch_bits
    if positions.get(start + long_run) is some(position) and position - base < stretch_bits {
      start = @add_long_run(positions, start)
      continue
    }

    var end = start
    while end < positions.size and positions[end] - base < stretch_bits {
      invariant every at in 0..end { positions[at] < base + stretch_bits }

      end += 1
    }

    offsets.clear()
    for index, position in positions[start..end] {
      invariant offsets.size == index

      offsets.push(u16.wrap(position))
    }

    proof run_marks_stretch(positions, @builder.size, stretch, start, offsets)
    @add(offsets)
    start = end
  }
}

// Adds the next stretch, whose positions begin at `start`, and returns where they end.
fn Filler.add_long_run(edit self, positions: [Int], start: Size) -> Size {
  proved require not @builder.is_done(), @builder.bits == marked(positions, @builder.size)
  proved require are_inside(positions, @builder.size), are_in_order(positions)
  proved require splits_at(positions, start, @builder.stretches.size * stretch_bits)
  claim @builder.bits == old @builder.bits
  claim @builder.stretches.size == old @builder.stretches.size + 1
  claim splits_at(positions, result, @builder.stretches.size * stretch_bits)

  base = @builder.stretches.size * stretch_bits
  @scratch.clear()
  @scratch.grow_to(padded_word_count(@builder.next_size()), 0)
  end = set_run(edit @scratch, positions, start, base)
  proof run_is_packed(@scratch, positions, @builder.size, @builder.stretches.size)
  @add_scratch()
  end
}

// Sets the bits of the positions in the stretch at `base`, and returns where those end.
fn set_run(edit words: [u64], positions: [Int], start: Size, base: Size) -> Size {
  proved require are_in_order(positions), splits_at(positions, start, base)
  proved require words.size <= stretch_words, words.all(word => word == 0)
  proved require words.size == stretch_words or are_inside(positions, base + 64 * words.size)
  claim splits_at(positions, result, base + stretch_bits)
  claim every offset in 0..64 * words.size { is_set(words, offset) == positions.has(base + offset) }

  var end = start
  while end < positions.size and positions[end] - base < stretch_bits {
    // The words have just the positions so far.
    invariant every offset in 0..64 * words.size {
      is_set(words, offset) == positions[..end].has(base + offset)
    }

    set_bit(edit words, positions[end] - base)
    end += 1
  }

  end
}

fn Filler.add_unsorted(edit self, positions: [Int]) {
  proved require @can_take(positions)
  claim @builder.is_done() and @builder.bits == old @builder.bits

  (offsets, ends) = sort_by_stretch(positions, @builder.size)
  var start = 0
  for stretch, end in ends {
    invariant @builder.stretches.size == stretch and @builder.bits == old @builder.bits
    invariant start == start_of(positions, stretch, positions.size)

    prove is_placed(offsets, end, positions, stretch, positions.size)
    proof offsets_mark_stretch(positions, @builder.size, stretch)

    @add(offsets[start..end])
    start = end
  }
}

// Returns the offsets of the positions, a stretch at a time, and where each stretch's end. This is
// a counting sort, so those of one stretch stay in the order that they were given.
fn sort_by_stretch(positions: [Int], size: Size) -> (List<u16>, List<Int>) {
  proved require are_inside(positions, size)
  claim result.1.size == stretches_for(size)
  claim every stretch, end in result.1 {
    is_placed(result.0, end, positions, stretch, positions.size)
  }

  var cursors = stretch_starts(positions, size), offsets = List.filled(positions.size, u16(0))
  for index, position in positions {
    // Each stretch's offsets so far are in its own part of the list, up to its cursor.
    invariant every stretch, end in cursors { is_placed(offsets, end, positions, stretch, index) }

    proof next_is_placed(offsets, cursors, positions, index)
    edit cursor = cursors[position / stretch_bits]
    offsets[cursor] = u16(position % stretch_bits)
    cursor += 1
  }

  // Each cursor has moved from the start of its stretch's offsets to their end.
  (offsets, cursors)
}

// Returns the number of positions that are before each stretch.
fn stretch_starts(positions: [Int], size: Size) -> List<Int> {
  proved require are_inside(positions, size)
  claim result.size == stretches_for(size)
  claim every stretch, start in result { start == start_of(positions, stretch, positions.size) }

  var counts = List.filled(size.ceil_div(stretch_bits), 0), start = 0
  for index, position in positions {
    invariant counts.size == stretches_for(size)
    invariant every stretch, count in counts { count == offsets_in(positions, stretch, index).size }

    counts[position / stretch_bits] += 1
  }

  for stretch in 0..counts.size {
    invariant counts.size == stretches_for(size)
      and start == start_of(positions, stretch, positions.size)
    invariant every done in 0..stretch { counts[done] == start_of(positions, done, positions.size) }
    invariant every later in stretch..counts.size {
      counts[later] == offsets_in(positions, later, positions.size).size
    }

    proof starts_fit(positions, stretch + 1, positions.size)
    (counts[stretch], start) = (start, start + counts[stretch])
  }

  counts
}

// Adds the next stretch, given the offsets of its ones. They may repeat, and come in any order.
fn Filler.add(edit self, offsets: [u16]) {
  proved require not @builder.is_done(), mark(offsets, @builder.next_bits(), true)
  claim @builder.bits == old @builder.bits
  claim @builder.stretches.size == old @builder.stretches.size + 1

  if is_rising(offsets) {
    @add_rising(offsets)
  } else if is_quick_to_sort(offsets) {
    var sorted = @sorted.take()
    sorted.clear()
    sorted.extend(offsets)
    sorted.sort()
    sorted.dedup()
    @add_rising(sorted)
    @sorted = sorted
  } else {
    @add_through_words(offsets)
  }
}

// Going through a stretch's words takes about as long as sorting this many offsets.
const few_offsets = 384

// More can be sorted in one pass if they never fall, or always do.
simd fn is_quick_to_sort(offsets: [u16]) -> Bool {
  if offsets.size <= few_offsets { return true }
  if offsets.size > long_run { return false }

  var falls: u16 = 0
  for index in 1..offsets.size { falls += u16(Int(offsets[index - 1] > offsets[index])) }

  falls == 0 or falls == offsets.size - 1
}

fn Filler.add_rising(edit self, offsets: [u16]) {
  proved require not @builder.is_done(), mark(offsets, @builder.next_bits(), true)
  proved require is_in_order(offsets)
  claim @builder.bits == old @builder.bits
  claim @builder.stretches.size == old @builder.stretches.size + 1

  proof rising_offsets_are_listing(offsets, @builder.next_bits(), true)
  if choose_layout(offsets.size, @builder.next_size()) is :ones_listed {
    @builder.add(:ones_listed, offsets.size, offsets)
  } else {
    @add_through_words(offsets)
  }
}

fn Filler.add_through_words(edit self, offsets: [u16]) {
  proved require not @builder.is_done(), mark(offsets, @builder.next_bits(), true)
  claim @builder.bits == old @builder.bits
  claim @builder.stretches.size == old @builder.stretches.size + 1

  @scratch.clear()
  @scratch.grow_to(padded_word_count(@builder.next_size()), 0)
  set_offsets(edit @scratch, offsets, proof_only(@builder.next_bits()))
  @add_scratch()
}

// Adds the next stretch, whose words are in `scratch`.
fn Filler.add_scratch(edit self) {
  proved require not @builder.is_done(), packs(@scratch, @builder.next_bits())
  proved require @scratch.size == words_for(@builder.next_bits().size)
  claim @builder.bits == old @builder.bits
  claim @builder.stretches.size == old @builder.stretches.size + 1

  spec (own, kept) = (@builder.next_bits(), @builder.kept)
  if @builder.add_words(@scratch) is :crowded {
    @words.extend(@scratch)
    proof packs_join(@words, kept, @scratch, own)
  }
}

fn set_offsets(edit words: [u64], offsets: [u16], bits: ProofOnly<List<Bool>>) {
  proved require mark(offsets, bits, true),
    words.size == words_for(bits.size),
    words.all(word => word == 0)
  claim packs(words, bits)

  for index, offset in offsets {
    invariant every other in 0..64 * words.size {
      is_set(words, other) == has_offset(offsets[..index], other)
    }

    set_bit(edit words, offset)
  }
}

simd fn is_rising(offsets: [u16]) -> Bool {
  claim result == is_in_order(offsets)

  var falls: u16 = 0
  for index in 1..offsets.size { falls |= u16(Int(offsets[index - 1] >= offsets[index])) }

  falls == 0
}
