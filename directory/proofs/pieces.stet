part of pieces

proof fn samples_are_few(total: Size, count: Size, shift: Int) {
  require 0 < count <= total <= count * 65_536,
    shift == min((total / count).bit_width() - 1, max_shift)
  claim 0 <= shift <= max_shift and sample_count(total, shift) <= 2 * count + 1 by {
    prove shift == max_shift or total / count < 2 << shift
  }
}

proof fn piece_at(pieces: [Piece], before: [Size], index: Int) {
  require are_pieces(pieces, before, before.size - 1), 0 <= index < pieces.size - 1
  claim is_piece(pieces[index], pieces[index + 1].before, before)
}

// Each piece has at least one bit.
proof fn pieces_spread(pieces: [Piece], before: [Size], first: Int, last: Int) {
  require are_pieces(pieces, before, before.size - 1), 0 <= first <= last < pieces.size
  decreases last - first
  claim pieces[last].before - pieces[first].before >= last - first

  if first < last { pieces_spread(pieces, before, first, last - 1) }
}

proof fn samples_surround(table: Pieces, n: Size) {
  require n < table.spec_total()

  spec (pieces, samples, index) = (table.pieces.all(), table.samples.all(), n >> table.shift)
  claim 0 <= index and index + 1 < samples.size
  claim samples[index] < pieces.size - 1 and pieces[samples[index]].before <= n
  claim samples[index + 1] < pieces.size - 1 and n < pieces[samples[index + 1] + 1].before
  claim pieces[samples[index + 1]].before <= n + 32_768
  claim pieces[pieces.size - 1].before == table.spec_total()

  shift = table.shift
  split_at_sample(n, table.spec_total(), shift)
}
