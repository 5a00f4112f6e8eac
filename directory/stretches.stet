// A vector is cut into stretches of 65,536 bits. A crowded one keeps its words. One whose ones or
// zeros are scarce lists them instead. This table sends each query to its stretch's words or list.
import ./crowded { Crowded }
import ./lists { Lists, Span }
import ./pieces { Pieces }
import ./words { stretch_bits }

// A list takes 16 bits for each entry, so below this density it's under half the size of the words.
const scarce_spacing = 32

// The end of a vector is only listed if it's this long, since less wouldn't pay for the table.
const min_listed_bits = 16_384

pub type Layout = crowded | ones_listed | zeros_listed

// Chooses the layout for a stretch of `size` bits.
pub fn choose_layout(ones: Size, size: Size) -> Layout {
  require ones <= size <= stretch_bits

  // Bits are listed exactly when they're scarcer than one in 32, unless the stretch is short.
  tested claim (result is :ones_listed) == (size >= 16_384 and ones * 32 < size)
  tested claim (result is :zeros_listed) == (size >= 16_384 and (size - ones) * 32 < size)

  if size < min_listed_bits { return :crowded }
  if ones * scarce_spacing < size { return :ones_listed }
  if (size - ones) * scarce_spacing < size { :zeros_listed } else { :crowded }
}

pub data Stretch {
  ones_before: Size,
  // Its first position in the crowded words, or where its list starts.
  start: Size,
  // The length of its list.
  count: u16,
  layout: Layout,
}

inline fn Stretch.span(self) -> Span { Span { start: @start, count: @count } }

// A vector whose stretches are all crowded leaves this empty, and needs only its words.
pub type Stretches {
  pub readonly all: List<Stretch> = [],
  pub readonly lists: Lists = Lists.empty(),
  pub readonly one_pieces: Pieces = Pieces.empty(),
  pub readonly zero_pieces: Pieces = Pieces.empty(),
}

pub fn Stretches.empty() -> Stretches { Stretches {} }

pub fn Stretches.new(
  take all: List<Stretch>,
  take lists: Lists,
  size: Size,
  ones: Size,
) -> Stretches {
  ones_before = List.filled_by(all.size + 1, index => all.get(index)?.ones_before else ones)
  one_pieces = Pieces(all.size, index => ones_before[index])
  zero_pieces = Pieces(all.size, index => min(index * stretch_bits, size) - ones_before[index])
  Stretches { all, lists, one_pieces, zero_pieces }
}

pub fn Stretches.table_bytes(self) -> Int { @all.size * 24 }

pub simd fn Stretches.get(self, crowded: Crowded, position: Size) -> Bool {
  stretch = @all[position / stretch_bits]
  offset = position % stretch_bits
  if stretch.layout is :crowded { return crowded.get(stretch.start + offset) }

  index = @lists.count_before(stretch.span(), position)
  is_listed = (index < stretch.count) & (@lists.select_listed(stretch.span(), index) == offset)
  is_listed == (stretch.layout is :ones_listed)
}

pub simd fn Stretches.rank(self, crowded: Crowded, position: Size) -> Int {
  stretch = @all[position / stretch_bits]
  offset = position % stretch_bits
  stretch.ones_before + match stretch.layout {
    :ones_listed => @lists.count_before(stretch.span(), position)
    :zeros_listed => offset - @lists.count_before(stretch.span(), position)
    :crowded => crowded.rank(stretch.start + offset) - crowded.count_before(true, stretch.start)
  }
}

// Each returns the position of the nth one or zero, which has to exist.
pub simd fn Stretches.select_one(self, crowded: Crowded, n: Size) -> Int {
  @select(crowded, @one_pieces, true, n)
}

pub simd fn Stretches.select_zero(self, crowded: Crowded, n: Size) -> Int {
  @select(crowded, @zero_pieces, false, n)
}

inline fn Stretches.select(self, crowded: Crowded, pieces: Pieces, bit: Bool, n: Size) -> Int {
  piece = pieces.find(n)
  stretch = @all[piece.stretch]
  base = piece.stretch * stretch_bits
  within = n - piece.before
  base
    + if stretch.layout == (if bit { Layout.ones_listed } else { Layout.zeros_listed }) {
      @lists.select_listed(stretch.span(), within)
    } else if stretch.layout is :crowded {
      crowded.select(bit, crowded.count_before(bit, stretch.start) + within) - stretch.start
    } else {
      @lists.select_unlisted(stretch.span(), base, u16(within))
    }
}
