part of builder

spec fn are_offsets_of(offsets: [u16], positions: [Int], stretch: Int) -> Bool {
  base = stretch * 65_536
  (every offset in offsets { positions.has(base + offset) }) and every position in positions {
    has_offset(offsets, position - base) or not base <= position < base + 65_536
  }
}

// The offsets of those of the first `end` positions that are in this stretch.
spec fn offsets_in(positions: [Int], stretch: Int, end: Int) -> [u16] {
  require end <= positions.size
  claim result.size <= max(end, 0)

  if end <= 0 { return [] }
  earlier = offsets_in(positions, stretch, end - 1)
  offset = positions[end - 1] - stretch * 65_536
  if 0 <= offset < 65_536 { earlier + [u16(offset)] } else { earlier }
}

// How many of the first `end` positions are in earlier stretches.
spec fn start_of(positions: [Int], stretch: Int, end: Int) -> Int {
  require end <= positions.size
  decreases stretch
  claim result >= 0

  if stretch <= 0 { return 0 }
  start_of(positions, stretch - 1, end) + offsets_in(positions, stretch - 1, end).size
}

proof fn offsets_are_of_stretch(positions: [Int], stretch: Int, end: Int) {
  require 0 <= end <= positions.size
  decreases end
  claim are_offsets_of(offsets_in(positions, stretch, end), positions[..end], stretch)

  if end > 0 { offsets_are_of_stretch(positions, stretch, end - 1) }
}

proof fn offsets_mark_stretch(positions: [Int], size: Int, stretch: Int) {
  require are_inside(positions, size), 0 <= stretch < stretches_for(size)
  claim mark(
    offsets_in(positions, stretch, positions.size),
    stretch_of(marked(positions, size), stretch),
    true,
  )

  offsets_are_of_stretch(positions, stretch, positions.size)
}

proof fn start_steps(positions: [Int], stretch: Int, end: Int) {
  require 0 <= stretch, 0 <= end <= positions.size
  decreases stretch
  claim start_of(positions, stretch, end)
    == if end == 0 {
      0
    } else {
      start_of(positions, stretch, end - 1) + Int(0 <= positions[end - 1] < stretch * 65_536)
    }

  if stretch > 0 { start_steps(positions, stretch - 1, end) }
}

proof fn starts_fit(positions: [Int], stretch: Int, end: Int) {
  require 0 <= stretch, 0 <= end <= positions.size
  decreases end
  claim start_of(positions, stretch, end) <= end

  start_steps(positions, stretch, end)
  if end > 0 { starts_fit(positions, stretch, end - 1) }
}

// The offsets of a stretch that have been placed so far end before those of a later stretch start.
proof fn places_are_apart(positions: [Int], stretch: Int, later: Int, end: Int) {
  require 0 <= stretch < later, 0 <= end <= positions.size
  decreases (later, positions.size - end)
  claim start_of(positions, stretch, positions.size) + offsets_in(positions, stretch, end).size
    <= start_of(positions, later, positions.size)

  if later > stretch + 1 {
    places_are_apart(positions, stretch, later - 1, end)
  } else {
    if end < positions.size { places_are_apart(positions, stretch, later, end + 1) }
  }
}

// A stretch's part of the list has its offsets from the first `end` positions, up to the cursor.
spec fn is_placed(offsets: [u16], cursor: Int, positions: [Int], stretch: Int, end: Int) -> Bool {
  opaque

  require end <= positions.size

  start = start_of(positions, stretch, positions.size)
  start <= cursor <= offsets.size and offsets[start..cursor] == offsets_in(positions, stretch, end)
}

proof fn next_is_placed(offsets: [u16], cursors: [Int], positions: [Int], index: Int) {
  require offsets.size == positions.size, 0 <= index < positions.size
  require 0 <= positions[index] < cursors.size * 65_536
  require every stretch, cursor in cursors { is_placed(offsets, cursor, positions, stretch, index) }

  spec own = positions[index] / 65_536
  spec placed = offsets.with_item_at(cursors[own], u16(positions[index] % 65_536))
  claim 0 <= cursors[own] < offsets.size
  claim every stretch, cursor in cursors {
    is_placed(placed, cursor + Int(stretch == own), positions, stretch, index + 1)
  } by {
    if stretch < own { places_are_apart(positions, stretch, own, index) }
    if stretch > own { places_are_apart(positions, own, stretch, index + 1) }
  }

  starts_fit(positions, own + 1, positions.size)
}
