part of builder

// The bits have ones, or zeros, at just these offsets.
spec fn mark(offsets: [u16], bits: [Bool], bit: Bool) -> Bool {
  opaque
  (every offset in offsets { offset < bits.size and bits[offset] == bit })
    and every position in 0..bits.size { has_offset(offsets, position) or bits[position] != bit }
}

proof fn offsets_are_listed_up_to(offsets: [u16], bits: [Bool], bit: Bool, end: Int) {
  require mark(offsets, bits, bit), is_in_order(offsets), 0 <= end <= bits.size
  decreases end

  spec count = count_to(bits, bit, end)
  claim count <= offsets.size and (count == offsets.size or offsets[count] >= end)
  claim every n in 0..count { offsets[n] < end and is_nth(bits, bit, n, offsets[n]) }

  if end > 0 { offsets_are_listed_up_to(offsets, bits, bit, end - 1) }
}

proof fn rising_offsets_are_listing(offsets: [u16], bits: [Bool], bit: Bool) {
  require mark(offsets, bits, bit), is_in_order(offsets)
  claim is_listing(offsets, bits, bit) and offsets.size == total_of(bits, bit)

  offsets_are_listed_up_to(offsets, bits, bit, bits.size)
}

spec fn are_offsets_of(offsets: [u16], positions: [Int], stretch: Int) -> Bool {
  base = stretch * 65_536
  (every offset in offsets { positions.has(base + offset) }) and every position in positions {
    has_offset(offsets, position - base) or not base <= position < base + 65_536
  }
}

proof fn run_marks_stretch(positions: [Int], size: Int, stretch: Int, start: Int, offsets: [u16]) {
  require are_inside(positions, size), 0 <= stretch < stretches_for(size)

  spec base = stretch * 65_536
  spec end = start + offsets.size

  require 0 <= start, end <= positions.size
  require every at in 0..start { positions[at] < base }
  require every at in 0..offsets.size { offsets[at] == positions[start + at] - base }
  require every at in end..positions.size { positions[at] >= base + 65_536 }

  claim mark(offsets, stretch_of(marked(positions, size), stretch), true)
}

proof fn run_is_packed(words: [u64], positions: [Int], size: Int, stretch: Int) {
  require 0 <= stretch < stretches_for(size)

  spec own = stretch_of(marked(positions, size), stretch)

  require are_inside(positions, size), words.size == words_for(own.size)
  require every offset in 0..64 * words.size {
    is_set(words, offset) == positions.has(stretch * 65_536 + offset)
  }

  claim packs(words, own)
}

// The offsets of those of the first `end` positions that are in this stretch.
spec fn offsets_in(positions: [Int], stretch: Int, end: Int) -> [u16] {
  require end <= positions.size
  claim result.size <= max(end, 0)

  if end <= 0 { return [] }
  earlier = offsets_in(positions, stretch, end - 1)
  offset = positions[end - 1] - stretch * 65_536
  if 0 <= offset < 65_536 { earlier + [u16(offset)] } else { earlier }
}

// How many of the first `end` positions are in earlier stretches.
spec fn start_of(positions: [Int], stretch: Int, end: Int) -> Int {
  require end <= positions.size
  decreases stretch
  claim result >= 0

  if stretch <= 0 { return 0 }
  start_of(positions, stretch - 1, end) + offsets_in(positions, stretch - 1, end).size
}

proof fn offsets_are_of_stretch(positions: [Int], stretch: Int, end: Int) {
  require 0 <= end <= positions.size
  decreases end
  claim are_offsets_of(offsets_in(positions, stretch, end), positions[..end], stretch)

  if end > 0 { offsets_are_of_stretch(positions, stretch, end - 1) }
}

proof fn offsets_mark_stretch(positions: [Int], size: Int, stretch: Int) {
  require are_inside(positions, size), 0 <= stretch < stretches_for(size)
  claim mark(
    offsets_in(positions, stretch, positions.size),
    stretch_of(marked(positions, size), stretch),
    true,
  )

  offsets_are_of_stretch(positions, stretch, positions.size)
}

proof fn start_steps(positions: [Int], stretch: Int, end: Int) {
  require 0 <= stretch, 0 <= end <= positions.size
  decreases stretch
  claim start_of(positions, stretch, end)
    == if end == 0 {
      0
    } else {
      start_of(positions, stretch, end - 1) + Int(0 <= positions[end - 1] < stretch * 65_536)
    }

  if stretch > 0 { start_steps(positions, stretch - 1, end) }
}

proof fn starts_fit(positions: [Int], stretch: Int, end: Int) {
  require 0 <= stretch, 0 <= end <= positions.size
  decreases end
  claim start_of(positions, stretch, end) <= end

  start_steps(positions, stretch, end)
  if end > 0 { starts_fit(positions, stretch, end - 1) }
}

// The offsets of a stretch that have been placed so far end before those of a later stretch start.
proof fn places_are_apart(positions: [Int], stretch: Int, later: Int, end: Int) {
  require 0 <= stretch < later, 0 <= end <= positions.size
  decreases (later, positions.size - end)
  claim start_of(positions, stretch, positions.size) + offsets_in(positions, stretch, end).size
    <= start_of(positions, later, positions.size)

  if later > stretch + 1 {
    places_are_apart(positions, stretch, later - 1, end)
  } else {
    if end < positions.size { places_are_apart(positions, stretch, later, end + 1) }
  }
}

// A stretch's part of the list has its offsets from the first `end` positions, up to the cursor.
spec fn is_placed(offsets: [u16], cursor: Int, positions: [Int], stretch: Int, end: Int) -> Bool {
  opaque

  require end <= positions.size

  start = start_of(positions, stretch, positions.size)
  start <= cursor <= offsets.size and offsets[start..cursor] == offsets_in(positions, stretch, end)
}

proof fn next_is_placed(offsets: [u16], cursors: [Int], positions: [Int], index: Int) {
  require offsets.size == positions.size, 0 <= index < positions.size
  require 0 <= positions[index] < cursors.size * 65_536
  require every stretch, cursor in cursors { is_placed(offsets, cursor, positions, stretch, index) }

  spec own = positions[index] / 65_536
  spec placed = offsets.with_item_at(cursors[own], u16(positions[index] % 65_536))
  claim 0 <= cursors[own] < offsets.size
  claim every stretch, cursor in cursors {
    is_placed(placed, cursor + Int(stretch == own), positions, stretch, index + 1)
  } by {
    if stretch < own { places_are_apart(positions, stretch, own, index) }
    if stretch > own { places_are_apart(positions, own, stretch, index + 1) }
  }

  starts_fit(positions, own + 1, positions.size)
}
