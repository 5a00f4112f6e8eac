// A vector is cut into stretches of 65,536 bits. A crowded one keeps its words. One whose ones or
// zeros are scarce lists them instead. This table sends each query to its stretch's words or list.
part proofs/stretches

import ./crowded { Crowded }
import ./lists { Lists, Span, listed_below, listing_counts }
import ./metered { Entries, entries_read, offsets_read, words_read }
import ./model {
  bit_at, count_to, counts_compare, counts_grow, is_listing, is_next_one, is_nth, is_previous_one,
  ones_to, stretch_counts, stretch_has_bit, stretch_of, stretches_for, total_of,
}
import ./pieces { Pieces }
import ./words { scarce_spacing, stretch_bits, too_many_to_list }

// The end of a vector is only listed if it's this long, since less wouldn't pay for the table.
const min_listed_bits = 16_384

pub type Layout = crowded | ones_listed | zeros_listed

// The layout that lists the ones, or the zeros.
pub inline fn listing(bit: Bool) -> Layout {
  if bit { :ones_listed } else { :zeros_listed }
}

// Bits are listed exactly when they're scarcer than one in 32, unless the stretch is short.
pub spec fn suits(layout: Layout, ones: Int, size: Int) -> Bool {
  (layout is :ones_listed) == (size >= 16_384 and ones * 32 < size)
    and (layout is :zeros_listed) == (size >= 16_384 and (size - ones) * 32 < size)
}

// Chooses the layout for a stretch of `size` bits.
pub fn choose_layout(ones: Size, size: Size) -> Layout {
  require ones <= size <= stretch_bits

  claim suits(result, ones, size)

  if size < min_listed_bits { return :crowded }
  if ones * scarce_spacing < size { return :ones_listed }
  if (size - ones) * scarce_spacing < size { :zeros_listed } else { :crowded }
}

// What a stretch keeps: either its bits, in the crowded words, or some offsets.
pub data Contents { layout: Layout, crowded_bits: Size = 0, offsets: Size = 0 }

pub inline fn contents_of(ones: Size, size: Size) -> Contents {
  require ones <= size <= stretch_bits

  layout = choose_layout(ones, size)
  match layout {
    :crowded => Contents { layout, crowded_bits: size }
    :ones_listed => Contents { layout, offsets: ones }
    :zeros_listed => Contents { layout, offsets: size - ones }
  }
}

// What fits beside a layout and a count.
pub type Start = Int where 0 <= it < 1 << 51

// Its layout, count and start share a word, which keeps this to 16 bytes.
pub type Stretch { pub readonly ones_before: Size, packed: u64 }

pub fn Stretch.new(ones_before: Size, layout: Layout, start: Start, count: u16) -> Stretch {
  require count < too_many_to_list
  claim result.ones_before == ones_before and result.layout() == layout
  claim result.start() == start and result.count() == count

  Stretch { ones_before, packed: (u64(start) << 13) | (u64(count) << 2) | u64(Int(layout)) }
}

pub inline fn Stretch.layout(self) -> Layout {
  if @packed & 1 != 0 { :ones_listed } else if @packed & 2 != 0 { :zeros_listed } else { :crowded }
}

// Its first position in the crowded words, or where its list starts.
pub inline fn Stretch.start(self) -> Size { Int(@packed >> 13) }

// The length of its list.
pub inline fn Stretch.count(self) -> u16 { u16((@packed >> 2) & 0x7ff) }

pub inline fn Stretch.span(self) -> Span { Span { start: @start(), count: @count() } }

// The layout, start and count again, for a `proved require`, which can't call code.
pub spec fn Stretch.spec_layout(self) -> Layout {
  if @packed & 1 != 0 { :ones_listed } else if @packed & 2 != 0 { :zeros_listed } else { :crowded }
}

pub spec fn Stretch.spec_start(self) -> Int { Int(@packed >> 13) }
pub spec fn Stretch.spec_count(self) -> Int { Int((@packed >> 2) & 0x7ff) }

// The nearest ones outside a stretch, so that a search crosses a gap of any length in one step.
data Neighbors { previous: Int, next: Int }

// Stands for a neighbor that doesn't exist. An optional would double the size of the list.
const nowhere = -1

inline fn somewhere(position: Int) -> Int? {
  if position == nowhere { none } else { position }
}

// The same, for a `proved require`, which can't call code.
spec fn spec_somewhere(position: Int) -> Int? {
  if position == nowhere { none } else { position }
}

// A vector whose stretches are all crowded leaves this empty, and needs only its words.
pub type Stretches {
  pub readonly ones: Size = 0,
  pub readonly all: Entries<Stretch> = Entries([]),
  neighbors: Entries<Neighbors> = Entries([]),
  pub readonly lists: Lists = Lists.empty(),
  pub readonly one_pieces: Pieces = Pieces.empty(),
  pub readonly zero_pieces: Pieces = Pieces.empty(),
  // The bits of the whole vector, and those of its crowded stretches.
  pub readonly bits: ProofOnly<List<Bool>> = proof_only([]),
  pub readonly kept: ProofOnly<List<Bool>> = proof_only([]),
}
  claim @bits.size <= 1 << 56 and @ones == total_of(@bits, true)
  claim @all.all().size == stretches_for(@bits.size)
  claim @bits.size == 0 or are_entries(@all.all(), @bits, @lists, @kept)
  claim listed_count(@all.all()) * 2 + @lists.padding_bytes() == @lists.all().size * 2
  claim counts_stretches(@one_pieces.before, @bits, true)
  claim counts_stretches(@zero_pieces.before, @bits, false)

// The entry leads to the bits of this stretch, in the layout that their density calls for.
pub spec fn Stretch.leads_to(self, bits: [Bool], index: Int, offsets: [u16], kept: [Bool]) -> Bool {
  opaque

  require 0 <= index < stretches_for(bits.size)

  own = stretch_of(bits, index)
  (start, end) = (@spec_start(), @spec_start() + @spec_count())
  @ones_before == ones_to(bits, index * stretch_bits)
    and suits(@spec_layout(), total_of(own, true), own.size)
    and if @spec_layout() is :crowded {
      start % stretch_bits == 0
        and start < kept.size
        and stretch_of(kept, start / stretch_bits) == own
    } else {
      end <= offsets.size and is_listing(offsets[start..end], own, @spec_layout() is :ones_listed)
    }
}

// These are the entries of a vector's first stretches.
pub spec fn lead_to(all: [Stretch], bits: [Bool], offsets: [u16], kept: [Bool]) -> Bool {
  opaque
  all.size <= stretches_for(bits.size)
    and every index, stretch in all { stretch.leads_to(bits, index, offsets, kept) }
}

pub spec fn are_entries(all: [Stretch], bits: [Bool], lists: Lists, kept: [Bool]) -> Bool {
  lists.spec_mark_count() == all.size * 16 + 1
    and lists.all().size >= 16
    and lead_to(all, bits, lists.all()[..lists.all().size - 16], kept)
}

// The number of offsets in these stretches' lists.
pub spec fn listed_count(all: [Stretch]) -> Int {
  all.sum(stretch => if stretch.spec_layout() is :crowded { 0 } else { stretch.spec_count() })
}

// The list has the number of ones, or of zeros, before each stretch, and then their total.
spec fn counts_stretches(before: [Size], bits: [Bool], bit: Bool) -> Bool {
  opaque
  before.size == stretches_for(bits.size) + 1 and every index, count in before {
    count == count_to(bits, bit, min(index * stretch_bits, bits.size))
  }
}

// The neighbors are found by selects on the rest of the table, so they can't be in its claims.
pub spec fn Stretches.has_neighbors(self) -> Bool { are_neighbors(@neighbors.all(), @bits) }

spec fn are_neighbors(neighbors: [Neighbors], bits: [Bool]) -> Bool {
  opaque
  neighbors.size == stretches_for(bits.size)
    and every index, pair in neighbors { pair.surround(bits, index) }
}

spec fn Neighbors.surround(self, bits: [Bool], index: Int) -> Bool {
  is_previous_one(bits, index * stretch_bits - 1, spec_somewhere(@previous))
    and is_next_one(bits, min((index + 1) * stretch_bits, bits.size), spec_somewhere(@next))
}

pub fn Stretches.empty() -> Stretches {
  claim result.bits.size == 0
    and result.spec_directory_bytes() == 0
    and result.lists.all().size == 0

  Stretches {}
}

pub fn Stretches.new(
  take all: List<Stretch>,
  take lists: Lists,
  crowded: Crowded,
  size: Size,
  ones: Size,
  bits: ProofOnly<List<Bool>>,
) -> Stretches {
  proved require size == bits.size, ones == total_of(bits, true), all.size == stretches_for(size)
  proved require are_entries(all, bits, lists, crowded.bits()),
    listed_count(all) + 16 == lists.all().size
  claim result.spec_directory_bytes() <= 128 * all.size + 50 and result.lists.all() == lists.all()
  claim result.bits == bits and result.kept == crowded.bits() and result.has_neighbors()
  claim never panics

  ones_before = counts_before(all, size, ones, true, bits)
  (one_pieces, zero_pieces) =
    (Pieces(ones_before), Pieces(counts_before(all, size, ones, false, bits)))
  kept: ProofOnly<List<Bool>> = proof_only(crowded.bits())
  var built = Stretches { ones, all: Entries(all), lists, one_pieces, zero_pieces, bits, kept }
  built.neighbors = Entries(built.find_neighbors(crowded, ones_before))
  built
}

// Returns the number of ones, or of zeros, before each stretch, and then their total.
fn counts_before(
  all: [Stretch],
  size: Size,
  ones: Size,
  bit: Bool,
  bits: ProofOnly<List<Bool>>,
) -> List<Size> {
  proved require size == bits.size, ones == total_of(bits, true), all.size == stretches_for(size)
  proved require every index, stretch in all {
    stretch.ones_before == ones_to(bits, index * stretch_bits)
  }

  claim counts_stretches(result, bits, bit)
  claim result.size == all.size + 1 and result[0] == 0
  claim every index in 1..result.size { 0 <= result[index] - result[index - 1] <= stretch_bits }
  claim never panics

  var counts = List<Size>()
  counts.reserve_exact(all.size + 1)
  for index in 0..all.size + 1 {
    invariant counts.size == index
    invariant every done in 0..index {
      counts[done] == count_to(bits, bit, min(done * stretch_bits, size))
    }

    ones_before = if index < all.size { all[index].ones_before } else { ones }
    counts.push(if bit { ones_before } else { min(index * stretch_bits, size) - ones_before })
  }

  prove every index in 1..counts.size {
    0 <= counts[index] - counts[index - 1] <= stretch_bits
  } by {
    counts_grow(bits, (index - 1) * stretch_bits, min(index * stretch_bits, size))
  }

  counts
}

fn Stretches.find_neighbors(self, crowded: Crowded, ones_before: [Size]) -> List<Neighbors> {
  proved require @kept == crowded.bits(), counts_stretches(ones_before, @bits, true)
  claim are_neighbors(result, @bits) and result.size == @all.count()
  claim never panics

  var neighbors = List<Neighbors>()
  neighbors.reserve_exact(@all.count())
  for index in 0..@all.count() {
    invariant neighbors.size == index
    invariant every done, pair in neighbors { pair.surround(@bits, done) }

    (before, through) = (ones_before[index], ones_before[index + 1])
    previous = if before > 0 { @select(crowded, true, before - 1) } else { nowhere }
    next = if through < @ones { @select(crowded, true, through) } else { nowhere }
    neighbors.push(Neighbors { previous, next })
  }

  neighbors
}

pub spec fn Stretches.spec_directory_bytes(self) -> Int {
  (@all.all().size + @neighbors.all().size) * 16
    + @lists.spec_mark_count() * 2
    + @one_pieces.spec_bytes()
    + @zero_pieces.spec_bytes()
}

pub fn Stretches.table_bytes(self) -> Int { (@all.count() + @neighbors.count()) * 16 }

// Each query picks a stretch's layout in its caller's code, so that the vector code for each layout
// is a small function.
pub inline fn Stretches.get(self, crowded: Crowded, position: Size) -> Bool {
  proved require @kept == crowded.bits(), position < @bits.size
  claim result == @bits[position]
  claim never panics
  claim words_read() <= 1, offsets_read() <= 28, entries_read() <= 4

  proof locate(self, position / stretch_bits, position % stretch_bits)
  stretch = @all.at(position / stretch_bits)
  match stretch.layout() {
    :ones_listed => @lists.has(stretch.span(), position)
    :zeros_listed => not @lists.has(stretch.span(), position)
    :crowded => crowded.get(stretch.start() + position % stretch_bits)
  }
}

pub inline fn Stretches.rank(self, crowded: Crowded, position: Size) -> Int {
  proved require @kept == crowded.bits(), position < @bits.size
  claim result == ones_to(@bits, position)
  claim never panics
  claim words_read() <= 2, offsets_read() <= 27, entries_read() <= 4

  proof locate(self, position / stretch_bits, position % stretch_bits)
  stretch = @all.at(position / stretch_bits)
  offset = position % stretch_bits
  in_stretch = match stretch.layout() {
    :ones_listed => @lists.rank(stretch.span(), position)
    :zeros_listed => offset - @lists.rank(stretch.span(), position)
    :crowded => crowded.rank(stretch.start() + offset) - crowded.count_before(true, stretch.start())
  }

  stretch.ones_before + in_stretch
}

pub inline fn Stretches.select(self, crowded: Crowded, bit: Bool, n: Size) -> Int {
  proved require @kept == crowded.bits(), n < total_of(@bits, bit)
  claim is_nth(@bits, bit, n, result)
  claim never panics
  claim words_read() <= 4, offsets_read() <= 27, entries_read() <= 52

  proof pieces_count(self, bit)
  piece = if bit { @one_pieces.find(n) } else { @zero_pieces.find(n) }
  proof piece_is_stretch(self, bit, piece.stretch)
  stretch = @all.at(piece.stretch)
  base = piece.stretch * stretch_bits
  within = n - piece.before
  if stretch.layout() == listing(bit) {
    proof listed_at(self, piece.stretch, within)
    return base + @lists.select_listed(stretch.span(), within)
  }

  if stretch.layout() == listing(not bit) {
    offset = @lists.select_unlisted(stretch.span(), base, u16(within))
    proof locate(self, piece.stretch, offset)
    return base + offset
  }

  found = crowded.select(bit, crowded.count_before(bit, stretch.start()) + within)
  proof kept_at(self, piece.stretch, bit, n, found)
  base - stretch.start() + found
}

// Returns the first one at or after a position.
pub inline fn Stretches.next_one(self, crowded: Crowded, position: Size) -> Int? {
  proved require @kept == crowded.bits(), position < @bits.size, @has_neighbors()
  claim is_next_one(@bits, position, result)
  claim words_read() <= 11, offsets_read() <= 82, entries_read() <= 61
  claim never panics

  proof around(self, position)

  stretch = @all.at(position / stretch_bits)
  if stretch.layout() is not :ones_listed { return @next_unlisted_one(crowded, position) }
  proof listed_at(
    self,
    position / stretch_bits,
    listed_below(@lists.of(stretch.span()), position % stretch_bits),
  )
  somewhere(@lists.next(stretch.span(), position, @neighbors.at(position / stretch_bits).next))
}

// Returns the last one at or before a position.
pub inline fn Stretches.previous_one(self, crowded: Crowded, position: Size) -> Int? {
  proved require @kept == crowded.bits(), position < @bits.size, @has_neighbors()
  claim is_previous_one(@bits, position, result)
  claim words_read() <= 11, offsets_read() <= 82, entries_read() <= 61
  claim never panics

  proof around(self, position)

  stretch = @all.at(position / stretch_bits)
  if stretch.layout() is not :ones_listed { return @previous_unlisted_one(crowded, position) }
  proof listed_at(
    self,
    position / stretch_bits,
    listed_below(@lists.of(stretch.span()), position % stretch_bits + 1) - 1,
  )
  somewhere(
    @lists.previous(stretch.span(), position, @neighbors.at(position / stretch_bits).previous)
  )
}

simd fn Stretches.next_unlisted_one(self, crowded: Crowded, position: Size) -> Int? {
  proved require @kept == crowded.bits(), position < @bits.size, @has_neighbors()
  proved require @all.all()[position / stretch_bits].spec_layout() is not :ones_listed
  claim is_next_one(@bits, position, result)
  claim never panics
  claim words_read() <= 11, offsets_read() <= 82, entries_read() <= 60

  proof around(self, position)
  stretch = @all.at(position / stretch_bits)
  if stretch.layout() is :zeros_listed {
    if not @lists.has(stretch.span(), position) { return position }
    n = @rank(crowded, position)
    return if n < @ones { @select(crowded, true, n) } else { none }
  }

  from = stretch.start() + position % stretch_bits
  end = min(stretch.start() + stretch_bits, crowded.size)
  if crowded.next_one(from, end) is some(found) {
    proof kept_one_at(self, position / stretch_bits, from, found)
    return position + (found - from)
  }

  somewhere(@neighbors.at(position / stretch_bits).next)
}

simd fn Stretches.previous_unlisted_one(self, crowded: Crowded, position: Size) -> Int? {
  proved require @kept == crowded.bits(), position < @bits.size, @has_neighbors()
  proved require @all.all()[position / stretch_bits].spec_layout() is not :ones_listed
  claim is_previous_one(@bits, position, result)
  claim never panics
  claim words_read() <= 11, offsets_read() <= 82, entries_read() <= 60

  proof around(self, position)
  stretch = @all.at(position / stretch_bits)
  if stretch.layout() is :zeros_listed {
    if not @lists.has(stretch.span(), position) { return position }
    n = @rank(crowded, position)
    return if n > 0 { @select(crowded, true, n - 1) } else { none }
  }

  from = stretch.start() + position % stretch_bits
  if crowded.previous_one(stretch.start(), from) is some(found) {
    proof kept_one_at(self, position / stretch_bits, from + 1, found)
    return position - (from - found)
  }

  somewhere(@neighbors.at(position / stretch_bits).previous)
}
