// Fills a vector from positions that are in order, and may repeat.
part of builder

spec fn are_in_order(positions: [Int]) -> Bool {
  every at in 1..positions.size { positions[at - 1] <= positions[at] }
}

// The positions before this index are just those below `limit`.
spec fn splits_at(positions: [Int], index: Int, limit: Int) -> Bool {
  0 <= index <= positions.size
    and (every at in 0..index { positions[at] < limit })
    and every at in index..positions.size { positions[at] >= limit }
}

fn Filler.add_sorted(edit self, positions: [Int]) {
  proved require @can_take(positions), are_in_order(positions)
  claim @builder.is_done() and @builder.bits == old @builder.bits

  var offsets = List<u16>(), start = 0
  for stretch in 0..@builder.size.ceil_div(stretch_bits) {
    invariant @builder.stretches.size == stretch and @builder.bits == old @builder.bits

    // The positions before `start` are those of the stretches so far.
    invariant splits_at(positions, start, stretch * stretch_bits)

    base = stretch * stretch_bits
    if positions.get(start + long_run) is some(position) and position - base < stretch_bits {
      start = @add_long_run(positions, start)
      continue
    }

    var end = start
    while end < positions.size and positions[end] - base < stretch_bits {
      invariant every at in 0..end { positions[at] < base + stretch_bits }

      end += 1
    }

    offsets.clear()
    for index, position in positions[start..end] {
      invariant offsets.size == index

      offsets.push(u16.wrap(position))
    }

    proof run_marks_stretch(positions, @builder.size, stretch, start, offsets)
    @add_offsets(offsets)
    start = end
  }
}

// Adds the next stretch, whose positions begin at `start`, and returns where they end.
fn Filler.add_long_run(edit self, positions: [Int], start: Size) -> Size {
  proved require not @builder.is_done(), @builder.bits == marked(positions, @builder.size)
  proved require are_inside(positions, @builder.size), are_in_order(positions)
  proved require splits_at(positions, start, @builder.stretches.size * stretch_bits)
  claim @follows(old self)
  claim splits_at(positions, result, @builder.stretches.size * stretch_bits)

  base = @builder.stretches.size * stretch_bits
  @word_buffer.clear()
  @word_buffer.grow_to(padded_word_count(@builder.next_size()), 0)
  end = set_run(edit @word_buffer, positions, start, base)
  proof run_is_packed(@word_buffer, positions, @builder.size, @builder.stretches.size)
  @add_word_buffer()
  end
}

// Sets the bits of the positions in the stretch at `base`, and returns where those end.
fn set_run(edit words: [u64], positions: [Int], start: Size, base: Size) -> Size {
  proved require are_in_order(positions), splits_at(positions, start, base)
  proved require words.size <= stretch_words, words.all(word => word == 0)
  proved require words.size == stretch_words or are_inside(positions, base + 64 * words.size)
  claim splits_at(positions, result, base + stretch_bits)
  claim every offset in 0..64 * words.size { is_set(words, offset) == positions.has(base + offset) }

  var end = start
  while end < positions.size and positions[end] - base < stretch_bits {
    // The words have just the positions so far.
    invariant every offset in 0..64 * words.size {
      is_set(words, offset) == positions[..end].has(base + offset)
    }

    set_bit(edit words, positions[end] - base)
    end += 1
  }

  end
}
