part of pieces

proof fn piece_is_added(pieces: [Piece], before: [Size], stretch: Size) {
  require stretch + 1 < before.size, before[stretch] <= before[stretch + 1]
  require are_pieces(pieces + [Piece { before: before[stretch], stretch: 0 }], before, stretch)

  spec added = if before[stretch] < before[stretch + 1] {
    pieces + [Piece { before: before[stretch], stretch }]
  } else {
    pieces
  }

  spec extra = Piece { before: before[stretch + 1], stretch: 0 }
  claim are_pieces(added + [extra], before, stretch + 1)

  unfold are_pieces(pieces + [Piece { before: before[stretch], stretch: 0 }], before, stretch)
  unfold are_pieces(added + [extra], before, stretch + 1)
}

proof fn pieces_are_ended(pieces: [Piece], before: [Size], end: Size) {
  require end < before.size,
    are_pieces(pieces + [Piece { before: before[end], stretch: 0 }], before, end)

  spec ended = pieces + [Piece { before: before[end], stretch: end }]
  claim are_pieces(ended, before, end) and ended[0].before == 0

  unfold are_pieces(pieces + [Piece { before: before[end], stretch: 0 }], before, end)
  unfold are_pieces(ended, before, end)
}

proof fn samples_are_few(total: Size, count: Size, shift: Int) {
  require 0 < count <= total <= count * 65_536,
    shift == min((total / count).bit_width() - 1, max_shift)
  claim 0 <= shift <= max_shift and sample_count(total, shift) <= 2 * count + 1 by {
    prove total / count >= 1
    prove shift == max_shift or total / count < 2 << shift
    cases shift
  }
}

proof fn piece_at(pieces: [Piece], before: [Size], index: Int) {
  require are_pieces(pieces, before, before.size - 1), 0 <= index < pieces.size - 1
  claim is_piece(pieces[index], pieces[index + 1].before, before)

  unfold are_pieces(pieces, before, before.size - 1)
}

// Each piece has at least one bit.
proof fn pieces_spread(pieces: [Piece], before: [Size], first: Int, last: Int) {
  require are_pieces(pieces, before, before.size - 1), 0 <= first <= last < pieces.size
  decreases last - first
  claim pieces[last].before - pieces[first].before >= last - first

  if first < last {
    pieces_spread(pieces, before, first, last - 1)
    piece_at(pieces, before, last - 1)
  }
}

proof fn samples_surround(table: Pieces, n: Size) {
  require n < table.total()

  spec (pieces, samples, index) = (table.pieces.all(), table.samples.all(), n >> table.shift)
  claim 0 <= index and index + 1 < samples.size
  claim samples[index] < pieces.size - 1 and pieces[samples[index]].before <= n
  claim samples[index + 1] < pieces.size - 1 and n < pieces[samples[index + 1] + 1].before
  claim pieces[samples[index + 1]].before <= n + 32_768
  claim pieces[pieces.size - 1].before == table.total()

  shift = table.shift
  unfold are_pieces(pieces, table.before, table.before.size - 1)
  unfold are_piece_samples(samples, shift, pieces)
  split_at_sample(n, table.total(), shift)
  sample_exists(table.total(), shift, index)
  prove has_bit_number(pieces, samples[index], index << shift)
  if index + 2 < samples.size {
    prove has_bit_number(pieces, samples[index + 1], (index + 1) << shift)
  } else {
    piece_at(pieces, table.before, pieces.size - 2)
  }
}
