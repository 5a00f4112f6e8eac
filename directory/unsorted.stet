// Fills a vector from positions in any order, by first sorting them into their stretches.
part of builder

fn Filler.add_unsorted(edit self, positions: [Int]) {
  proved require @can_take(positions)
  claim @builder.is_done() and @builder.bits == old @builder.bits

  (offsets, ends) = sort_by_stretch(positions, @builder.size)
  var start = 0
  for stretch, end in ends {
    invariant @builder.stretches.size == stretch and @builder.bits == old @builder.bits
    invariant start == start_of(positions, stretch, positions.size)

    prove is_placed(offsets, end, positions, stretch, positions.size)
    proof offsets_mark_stretch(positions, @builder.size, stretch)

    @add_offsets(offsets[start..end])
    start = end
  }
}

// Returns the offsets of the positions, a stretch at a time, and where each stretch's end. This is
// a counting sort, so those of one stretch stay in the order that they were given.
fn sort_by_stretch(positions: [Int], size: Size) -> (List<u16>, List<Int>) {
  proved require are_inside(positions, size)
  claim result.1.size == stretches_for(size)
  claim every stretch, end in result.1 {
    is_placed(result.0, end, positions, stretch, positions.size)
  }

  var cursors = stretch_starts(positions, size), offsets = List.filled(positions.size, u16(0))
  for index, position in positions {
    // Each stretch's offsets so far are in its own part of the list, up to its cursor.
    invariant every stretch, end in cursors { is_placed(offsets, end, positions, stretch, index) }

    proof next_is_placed(offsets, cursors, positions, index)
    edit cursor = cursors[position / stretch_bits]
    offsets[cursor] = u16(position % stretch_bits)
    cursor += 1
  }

  // Each cursor has moved from the start of its stretch's offsets to their end.
  (offsets, cursors)
}

// Returns the number of positions that are before each stretch.
fn stretch_starts(positions: [Int], size: Size) -> List<Int> {
  proved require are_inside(positions, size)
  claim result.size == stretches_for(size)
  claim every stretch, start in result { start == start_of(positions, stretch, positions.size) }

  var counts = List.filled(size.ceil_div(stretch_bits), 0), start = 0
  for index, position in positions {
    invariant counts.size == stretches_for(size)
    invariant every stretch, count in counts { count == offsets_in(positions, stretch, index).size }

    counts[position / stretch_bits] += 1
  }

  for stretch in 0..counts.size {
    invariant counts.size == stretches_for(size)
      and start == start_of(positions, stretch, positions.size)
    invariant every done in 0..stretch { counts[done] == start_of(positions, done, positions.size) }
    invariant every later in stretch..counts.size {
      counts[later] == offsets_in(positions, later, positions.size).size
    }

    proof starts_fit(positions, stretch + 1, positions.size)
    (counts[stretch], start) = (start, start + counts[stretch])
  }

  counts
}
