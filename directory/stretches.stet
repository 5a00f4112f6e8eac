// A vector is cut into stretches of 65,536 bits. A crowded one keeps its words. One whose ones or
// zeros are scarce lists them instead. This table sends each query to its stretch's words or list.
import ./crowded { Crowded }
import ./lists { Lists, Span }
import ./metered { Entries, entries_read, offsets_read, words_read }
import ./pieces { Pieces }
import ./words { stretch_bits }

// A list takes 16 bits for each entry, so below this density it's under half the size of the words.
const scarce_spacing = 32

// The end of a vector is only listed if it's this long, since less wouldn't pay for the table.
const min_listed_bits = 16_384

pub type Layout = crowded | ones_listed | zeros_listed

// The layout that lists the ones, or the zeros.
pub inline fn listing(bit: Bool) -> Layout {
  if bit { :ones_listed } else { :zeros_listed }
}

// Chooses the layout for a stretch of `size` bits.
pub fn choose_layout(ones: Size, size: Size) -> Layout {
  require ones <= size <= stretch_bits

  // Bits are listed exactly when they're scarcer than one in 32, unless the stretch is short.
  claim (result is :ones_listed) == (size >= 16_384 and ones * 32 < size)
  claim (result is :zeros_listed) == (size >= 16_384 and (size - ones) * 32 < size)

  if size < min_listed_bits { return :crowded }
  if ones * scarce_spacing < size { return :ones_listed }
  if (size - ones) * scarce_spacing < size { :zeros_listed } else { :crowded }
}

// Its layout, count and start share a word, which keeps this to 16 bytes.
pub type Stretch { pub readonly ones_before: Size, packed: u64 }

pub fn Stretch.new(ones_before: Size, layout: Layout, start: Size, count: u16) -> Stretch {
  require count < stretch_bits / scarce_spacing

  Stretch { ones_before, packed: (u64(start) << 13) | (u64(count) << 2) | u64(Int(layout)) }
}

pub inline fn Stretch.layout(self) -> Layout {
  if @packed & 1 != 0 { :ones_listed } else if @packed & 2 != 0 { :zeros_listed } else { :crowded }
}

// Its first position in the crowded words, or where its list starts.
pub inline fn Stretch.start(self) -> Size { Int(@packed >> 13) }

// The length of its list.
pub inline fn Stretch.count(self) -> u16 { u16((@packed >> 2) & 0x7ff) }

inline fn Stretch.span(self) -> Span { Span { start: @start(), count: @count() } }

// The nearest ones outside a stretch, so that a search crosses a gap of any length in one step.
data Neighbors { previous: Int, next: Int }

// Stands for a neighbor that doesn't exist. An optional would double the size of the list.
const nowhere = -1

inline fn somewhere(position: Int) -> Int? {
  if position == nowhere { none } else { position }
}

// A vector whose stretches are all crowded leaves this empty, and needs only its words.
pub type Stretches {
  ones: Size = 0,
  pub readonly all: Entries<Stretch> = Entries([]),
  neighbors: Entries<Neighbors> = Entries([]),
  pub readonly lists: Lists = Lists.empty(),
  pub readonly one_pieces: Pieces = Pieces.empty(),
  pub readonly zero_pieces: Pieces = Pieces.empty(),
}

pub fn Stretches.empty() -> Stretches { Stretches {} }

pub fn Stretches.new(
  take all: List<Stretch>,
  take lists: Lists,
  crowded: Crowded,
  size: Size,
  ones: Size,
) -> Stretches {
  ones_before = List<Size>.filled_by(all.size + 1, index => all.get(index)?.ones_before else ones)
  zeros_before = List<Size>.filled_by(
    all.size + 1,
    index => min(index * stretch_bits, size) - ones_before[index],
  )
  (one_pieces, zero_pieces) = (Pieces(ones_before), Pieces(zeros_before))
  var built = Stretches { ones, all: Entries(all), lists, one_pieces, zero_pieces }
  neighbors = List.filled_by(built.all.count(), index => {
    (before, through) = (ones_before[index], ones_before[index + 1])
    Neighbors {
      previous: if before > 0 { built.select(crowded, true, before - 1) } else { nowhere },
      next: if through < ones { built.select(crowded, true, through) } else { nowhere },
    }
  })

  built.neighbors = Entries(neighbors)
  built
}

// Returns the index of the first stretch that isn't crowded.
pub fn Stretches.first_listed(self) -> Size? {
  for index in 0..@all.count() {
    if @all.at(index).layout() != :crowded { return index }
  }

  none
}

pub fn Stretches.table_bytes(self) -> Int { (@all.count() + @neighbors.count()) * 16 }

// The queries below take a position inside the vector, or an n that exists. Each picks a stretch's
// layout in its caller's code, so that the vector code for each layout is a small function.
pub inline fn Stretches.get(self, crowded: Crowded, position: Size) -> Bool {
  claim words_read() <= 1, offsets_read() <= 28, entries_read() <= 4

  stretch = @all.at(position / stretch_bits)
  match stretch.layout() {
    :ones_listed => @lists.has(stretch.span(), position)
    :zeros_listed => not @lists.has(stretch.span(), position)
    :crowded => crowded.get(stretch.start() + position % stretch_bits)
  }
}

pub inline fn Stretches.rank(self, crowded: Crowded, position: Size) -> Int {
  claim words_read() <= 2, offsets_read() <= 27, entries_read() <= 4

  stretch = @all.at(position / stretch_bits)
  offset = position % stretch_bits
  in_stretch = match stretch.layout() {
    :ones_listed => @lists.rank(stretch.span(), position)
    :zeros_listed => offset - @lists.rank(stretch.span(), position)
    :crowded => crowded.rank(stretch.start() + offset) - crowded.count_before(true, stretch.start())
  }

  stretch.ones_before + in_stretch
}

pub inline fn Stretches.select(self, crowded: Crowded, bit: Bool, n: Size) -> Int {
  claim words_read() <= 4, offsets_read() <= 27, entries_read() <= 52

  piece = if bit { @one_pieces.find(n) } else { @zero_pieces.find(n) }
  stretch = @all.at(piece.stretch)
  base = piece.stretch * stretch_bits
  within = n - piece.before
  if stretch.layout() == listing(bit) { return base + @lists.select_listed(stretch.span(), within) }
  if stretch.layout() == listing(not bit) {
    return base + @lists.select_unlisted(stretch.span(), base, u16(within))
  }

  base - stretch.start() + crowded.select(bit, crowded.count_before(bit, stretch.start()) + within)
}

// Returns the first one at or after a position.
pub inline fn Stretches.next_one(self, crowded: Crowded, position: Size) -> Int? {
  stretch = @all.at(position / stretch_bits)
  if stretch.layout() is not :ones_listed { return @next_unlisted_one(crowded, position) }
  somewhere(@lists.next(stretch.span(), position, @neighbors.at(position / stretch_bits).next))
}

// Returns the last one at or before a position.
pub inline fn Stretches.previous_one(self, crowded: Crowded, position: Size) -> Int? {
  stretch = @all.at(position / stretch_bits)
  if stretch.layout() is not :ones_listed { return @previous_unlisted_one(crowded, position) }
  somewhere(
    @lists.previous(stretch.span(), position, @neighbors.at(position / stretch_bits).previous)
  )
}

simd fn Stretches.next_unlisted_one(self, crowded: Crowded, position: Size) -> Int? {
  claim words_read() <= 11, offsets_read() <= 82, entries_read() <= 60

  stretch = @all.at(position / stretch_bits)
  if stretch.layout() is :zeros_listed {
    if not @lists.has(stretch.span(), position) { return position }
    n = @rank(crowded, position)
    return if n < @ones { @select(crowded, true, n) } else { none }
  }

  from = stretch.start() + position % stretch_bits
  end = min(stretch.start() + stretch_bits, crowded.size)
  if crowded.next_one(from, end) is some(found) { return position + (found - from) }
  somewhere(@neighbors.at(position / stretch_bits).next)
}

simd fn Stretches.previous_unlisted_one(self, crowded: Crowded, position: Size) -> Int? {
  claim words_read() <= 11, offsets_read() <= 82, entries_read() <= 60

  stretch = @all.at(position / stretch_bits)
  if stretch.layout() is :zeros_listed {
    if not @lists.has(stretch.span(), position) { return position }
    n = @rank(crowded, position)
    return if n > 0 { @select(crowded, true, n - 1) } else { none }
  }

  from = stretch.start() + position % stretch_bits
  if crowded.previous_one(stretch.start(), from) is some(found) { return position - (from - found) }

  somewhere(@neighbors.at(position / stretch_bits).previous)
}
