// Finds the stretch that has the nth bit of one kind. A vector has one of these for its ones and
// another for its zeros. A piece is a stretch that has any such bits, so that a gap of any length
// costs a search nothing.
import ./halving { last_reached }
import ./metered { Entries, entries_read, offsets_read, words_read }

// Samples are at most 2^15 bits apart, so the number of pieces between two fits in a u16.
const max_shift = 15

type Shift = Int where 0 <= it <= max_shift

// `before` is the number of bits in earlier stretches.
pub data Piece { before: Size, stretch: Size }

pub type Pieces {
  // It ends with an extra piece, which has all of the bits before it.
  pieces: Entries<Piece> = Entries([]),
  // The piece that has every 2^shift-th bit, and then the last piece.
  samples: Entries<Size> = Entries([]),
  shift: Shift = 0,
}

pub fn Pieces.empty() -> Pieces { Pieces {} }

// `before(s)` is the number of bits before stretch s, and `before(stretch_count)` is their total.
pub fn Pieces.new(stretch_count: Size, before: fn(Int) -> Int) -> Pieces {
  total = before(stretch_count)
  if total == 0 { return Pieces {} }

  var pieces = List<Piece>()
  for stretch in 0..stretch_count {
    if before(stretch + 1) > before(stretch) {
      pieces.push(Piece { before: before(stretch), stretch })
    }
  }

  // This makes one or two samples for each piece, so two samples seldom have a whole piece between.
  last = pieces.size - 1
  shift = min((total / pieces.size).bit_width() - 1, max_shift)
  pieces.push(Piece { before: total, stretch: stretch_count })
  pieces.shrink_to_fit()

  var samples = List<Size>(), index = 0
  samples.reserve_exact(total.ceil_div(1 << shift) + 1)
  for n in 0..total by 1 << shift {
    while pieces[index + 1].before <= n { index += 1 }
    samples.push(index)
  }

  samples.push(last)
  Pieces { pieces: Entries(pieces), samples: Entries(samples), shift }
}

pub fn Pieces.piece_bytes(self) -> Int { @pieces.count() * 16 }
pub fn Pieces.sample_bytes(self) -> Int { @samples.count() * 8 }

// Returns the piece that has the nth bit, which has to exist.
pub inline fn Pieces.find(self, n: Size) -> Piece {
  claim words_read() == 0, offsets_read() == 0, entries_read() <= 21

  sampled = @samples.at(n >> @shift)
  likely = sampled + Int(@pieces.at(sampled + 1).before <= n)
  if n < @pieces.at(likely + 1).before { return @pieces.at(likely) }

  width = u16(@samples.at((n >> @shift) + 1) - likely)
  @pieces.at(last_reached(likely, width, index => @pieces.at(index).before <= n))
}
