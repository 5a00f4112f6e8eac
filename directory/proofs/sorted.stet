part of builder

proof fn run_marks_stretch(positions: [Int], size: Int, stretch: Int, start: Int, offsets: [u16]) {
  require are_inside(positions, size), 0 <= stretch < stretches_for(size)

  spec base = stretch * 65_536
  spec end = start + offsets.size

  require 0 <= start, end <= positions.size
  require every at in 0..start { positions[at] < base }
  require every at in 0..offsets.size { offsets[at] == positions[start + at] - base }
  require every at in end..positions.size { positions[at] >= base + 65_536 }

  claim mark(offsets, stretch_of(marked(positions, size), stretch), true)
}

proof fn run_is_packed(words: [u64], positions: [Int], size: Int, stretch: Int) {
  require 0 <= stretch < stretches_for(size)

  spec own = stretch_of(marked(positions, size), stretch)

  require are_inside(positions, size), words.size == words_for(own.size)
  require every offset in 0..64 * words.size {
    is_set(words, offset) == positions.has(stretch * 65_536 + offset)
  }

  claim packs(words, own)
}
