// Finds the stretch that has the nth bit of one kind. A vector has one of these for its ones and
// another for its zeros. A piece is a stretch that has any such bits, so that a gap of any length
// costs a search nothing.
part proofs/pieces

import ./halving { last_reached }
import ./metered { Entries, entries_read, offsets_read, words_read }
import ./model { count_is_rounded_up, sample_count, split_at_sample }

// Samples are at most 2^15 bits apart, so the number of pieces between two fits in a u16.
const max_shift = 15

type Shift = Int where 0 <= it <= max_shift

// `before` is the number of bits in earlier stretches.
pub data Piece { before: Size, stretch: Size }

pub type Pieces {
  // It ends with an extra piece, which has all of the bits before it.
  pieces: Entries<Piece> = Entries([]),
  // The piece that has every 2^shift-th bit, and then the last piece.
  samples: Entries<Size> = Entries([]),
  shift: Shift = 0,
  // The number of bits before each stretch, and then their total.
  pub readonly before: ProofOnly<List<Size>> = proof_only([0]),
}
  claim @spec_total() == 0 or are_pieces(@pieces.all(), @before, @before.size - 1)
  claim @spec_total() == 0 or are_piece_samples(@samples.all(), @shift, @pieces.all())

pub spec fn Pieces.spec_total(self) -> Int { @before.last() else 0 }

// These are the pieces among the stretches before `end`, and then an extra one.
spec fn are_pieces(pieces: [Piece], before: [Size], end: Int) -> Bool {
  opaque
  0 <= end < before.size
    and pieces.size >= 1
    and pieces[0].before == 0
    and pieces[pieces.size - 1].before == before[end]
    and every index in 0..pieces.size - 1 {
      is_piece(pieces[index], pieces[index + 1].before, before)
    }
}

spec fn is_piece(piece: Piece, through: Int, before: [Size]) -> Bool {
  piece.stretch + 1 < before.size
    and piece.before == before[piece.stretch]
    and through == before[piece.stretch + 1]
    and piece.before < through
}

spec fn are_piece_samples(samples: [Size], shift: Shift, pieces: [Piece]) -> Bool {
  opaque
  pieces.size >= 2
    and samples.size == sample_count(pieces[pieces.size - 1].before, shift)
    and samples.last() == pieces.size - 2
    and every index in 0..samples.size - 1 {
      has_bit_number(pieces, samples[index], index << shift)
    }
}

spec fn has_bit_number(pieces: [Piece], index: Int, n: Int) -> Bool {
  0 <= index < pieces.size - 1 and pieces[index].before <= n < pieces[index + 1].before
}

pub fn Pieces.empty() -> Pieces { Pieces {} }

// `before` has the number of bits before each stretch, and then their total.
pub fn Pieces.new(before: [Size]) -> Pieces {
  proved require 0 < before.size <= 1 << 41, before[0] == 0
  proved require every index in 1..before.size { 0 <= before[index] - before[index - 1] <= 65_536 }
  claim result.before == before
  claim result.spec_bytes() <= 32 * (before.size - 1) + 24
  claim never panics

  stretch_count = before.size - 1
  total = before[stretch_count]
  if total == 0 { return Pieces { before: proof_only(before) } }

  var pieces = List<Piece>()
  for stretch in 0..stretch_count {
    invariant pieces.size <= stretch and pieces.size <= before[stretch] <= pieces.size * 65_536

    // With an extra piece to end on, these are the pieces of the stretches so far.
    invariant are_pieces(pieces + [Piece { before: before[stretch], stretch: 0 }], before, stretch)

    if before[stretch + 1] > before[stretch] {
      pieces.push(Piece { before: before[stretch], stretch })
    }
  }

  // This makes one or two samples for each piece, so two samples seldom have a whole piece between.
  shift = min((total / pieces.size).bit_width() - 1, max_shift)
  proof samples_are_few(total, pieces.size, shift)

  pieces.push(Piece { before: total, stretch: stretch_count })
  pieces.shrink_to_fit()
  samples = sample_pieces(pieces, shift)
  Pieces { pieces: Entries(pieces), samples: Entries(samples), shift, before: proof_only(before) }
}

fn sample_pieces(pieces: [Piece], shift: Shift) -> List<Size> {
  proved require pieces.size >= 2, pieces[0].before == 0, pieces[pieces.size - 1].before > 0
  proved require sample_count(pieces[pieces.size - 1].before, shift) <= 1 << 48
  claim are_piece_samples(result, shift, pieces)
  claim result.size == sample_count(pieces[pieces.size - 1].before, shift)
  claim never panics

  total = pieces[pieces.size - 1].before
  proof count_is_rounded_up(total, shift)
  var samples = List<Size>(), index = 0
  samples.reserve_exact(total.ceil_div(1 << shift) + 1)
  for sample in 0..total.ceil_div(1 << shift) {
    n = sample << shift
    while pieces[index + 1].before <= n {
      invariant 0 <= index < pieces.size - 1 and pieces[index].before <= n

      index += 1
    }

    samples.push(index)
  }

  samples.push(pieces.size - 2)
  samples
}

pub fn Pieces.piece_bytes(self) -> Int { @pieces.count() * 16 }
pub fn Pieces.sample_bytes(self) -> Int { @samples.count() * 8 }

// The sum of those two, for a `proved require`, which can't call code.
pub spec fn Pieces.spec_bytes(self) -> Int { @pieces.all().size * 16 + @samples.all().size * 8 }

// Returns the piece that has the nth bit.
pub inline fn Pieces.find(self, n: Size) -> Piece {
  proved require n < @spec_total()
  claim result.stretch + 1 < @before.size and result.before == @before[result.stretch]
  claim result.before <= n < @before[result.stretch + 1]
  claim never panics
  claim words_read() == 0, offsets_read() == 0, entries_read() <= 21

  spec pieces = @pieces.all()
  proof samples_surround(self, n)
  sampled = @samples.at(n >> @shift)
  likely = sampled + Int(@pieces.at(sampled + 1).before <= n)
  proof piece_at(pieces, @before, likely)
  if n < @pieces.at(likely + 1).before { return @pieces.at(likely) }

  spec end = @samples.all()[(n >> @shift) + 1]
  proof if likely <= end {
    pieces_spread(pieces, @before, likely, end)
  } else {
    pieces_spread(pieces, @before, end + 1, likely)
  }

  width = u16(@samples.at((n >> @shift) + 1) - likely)
  found = @halve(likely, width, n)
  proof piece_at(pieces, @before, found)
  @pieces.at(found)
}

// Returns the last piece in `first..=first + width` that starts at or before the nth bit. It seldom
// runs, and `simd` keeps its unrolled loop out of each caller of a select.
simd fn Pieces.halve(self, first: Size, width: u16, n: Size) -> Int {
  require first + width < @pieces.count()

  claim first <= result <= first + width
  claim result == first or @pieces.all()[result].before <= n
  claim result == first + width or @pieces.all()[result + 1].before > n
  claim words_read() == 0, offsets_read() == 0, entries_read() <= 16
  claim never panics

  last_reached(first, width, index => @pieces.probe(index).before <= n)
}
