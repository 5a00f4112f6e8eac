// The stretches whose scarce bits are listed outright. A list holds their offsets in order, and
// takes the place of the stretch's words. "Listed" bits are ones in some stretches, and zeros in
// others.
import ./halving { last_reached }
import ./metered { Entries, Offsets, offset_window }
import ./words { stretch_bits }

// There's a count for each segment, from which a search guesses where to look in a list.
const segment_bits = 4096
const stretch_segments = stretch_bits / segment_bits

// A search compares this many offsets at once.
const window = offset_window

// Where one stretch's list is.
pub data Span { start: Size, count: u16 }

pub type Lists {
  // Every stretch's list, one after another, and then a window of padding.
  offsets: Offsets,
  // The low 16 bits of the number of offsets before each segment of the vector, and after the last.
  marks: Entries<u16>,
}

pub fn Lists.empty() -> Lists { Lists { offsets: Offsets([]), marks: Entries([]) } }

// Lists that are still being added to.
pub type OpenLists { offsets: List<u16> = [], marks: List<u16> = [] }

pub fn OpenLists.empty() -> OpenLists { OpenLists {} }

// Adds the next stretch, given its offsets in order. A stretch that keeps its words has none.
pub fn OpenLists.add(edit self, offsets: [u16]) -> Span {
  span = Span { start: @offsets.size, count: u16(offsets.size) }
  var ends = [0; stretch_segments]
  for index, offset in offsets { ends[offset / segment_bits] = index + 1 }

  var before = 0
  for end in ends {
    @marks.push(u16.wrap(span.start + before))
    before = max(before, end)
  }

  @offsets.extend(offsets)
  span
}

pub fn OpenLists.finish(take self) -> Lists {
  @marks.push(u16.wrap(@offsets.size))
  @marks.shrink_to_fit()
  @offsets.grow_by(window, 0)
  @offsets.shrink_to_fit()
  Lists { offsets: Offsets(take @offsets), marks: Entries(take @marks) }
}

pub fn OpenLists.offset_count(self) -> Int { @offsets.size }
pub fn Lists.mark_bytes(self) -> Int { @marks.count() * 2 }

pub fn Lists.padding_bytes(self) -> Int {
  if @offsets.count() == 0 { 0 } else { window * 2 }
}

// Returns the offset of the nth listed bit. If n is the list's count, the result is meaningless.
pub inline fn Lists.select_listed(self, span: Span, n: Int) -> Int { @offsets.at(span.start + n) }

// The queries below take a position of the vector, and stay within that position's stretch. Each
// answers for an empty list without a call, since a long gap is all empty lists.
pub inline fn Lists.has(self, span: Span, position: Size) -> Bool {
  @next(span, position, -1) == position
}

// Counts the listed bits before a position.
pub inline fn Lists.rank(self, span: Span, position: Size) -> Int {
  if span.count == 0 { 0 } else { @search_rank(span, position) }
}

// Returns the first listed position at or after this one, or else `beyond`.
pub inline fn Lists.next(self, span: Span, position: Size, beyond: Int) -> Int {
  if span.count == 0 { beyond } else { @search_next(span, position, beyond) }
}

// Returns the last listed position at or before this one, or else `beyond`.
pub inline fn Lists.previous(self, span: Span, position: Size, beyond: Int) -> Int {
  if span.count == 0 { beyond } else { @search_previous(span, position, beyond) }
}

// Returns the offset of the nth bit that isn't listed, in the stretch that starts at `base`.
pub inline fn Lists.select_unlisted(self, span: Span, base: Size, n: u16) -> Int {
  if span.count == 0 { n } else { @search_unlisted(span, base, n) }
}

simd fn Lists.search_rank(self, span: Span, position: Size) -> Int {
  @search(span, position, (_, offset) => offset >= u16.wrap(position))
}

simd fn Lists.search_next(self, span: Span, position: Size, beyond: Int) -> Int {
  index = @search(span, position, (_, offset) => offset >= u16.wrap(position))
  listed = position - position % stretch_bits + @select_listed(span, index)
  if index < span.count { listed } else { beyond }
}

simd fn Lists.search_previous(self, span: Span, position: Size, beyond: Int) -> Int {
  index = @search(span, position, (_, offset) => offset > u16.wrap(position))
  listed = position - position % stretch_bits + @select_listed(span, max(index - 1, 0))
  if index > 0 { listed } else { beyond }
}

simd fn Lists.search_unlisted(self, span: Span, base: Size, n: u16) -> Int {
  near = base + Int(n) + Int(n) * Int(span.count) / stretch_bits

  // An offset less its index is the number of unlisted bits before it.
  Int(n) + @search(span, near, (index, offset) => offset -% index > n)
}

// Returns the index of the first offset that `is_past`, which gets each with its index, or else the
// list's count. It's quickest if that's close to the position `near`, in the same stretch.
inline fn Lists.search(self, span: Span, near: Int, is_past: fn(u16, u16) -> Bool) -> Int {
  require near >= 0

  // A short list's window runs on into other lists, whose offsets mustn't count.
  count = Int(span.count)
  if count <= window {
    return min(@compare(span, 0, is_past).trailing_zeros(), count)
  }

  first = min(max(@guess(span, near) - window / 2, 0), count - window)
  passed = @compare(span, first, is_past).trailing_zeros()
  if 0 < passed < window { return first + passed }

  last_reached(0, span.count, n => not is_past(u16(n - 1), @offsets.at(span.start + n - 1)))
}

// Estimates how many listed bits come before a position, as if its segment's were evenly spread.
inline fn Lists.guess(self, span: Span, position: Int) -> Int {
  require position >= 0

  segment = position / segment_bits
  in_segment = Int(@marks.at(segment + 1) -% @marks.at(segment))
  before_segment = Int(@marks.at(segment) -% u16.wrap(span.start))
  before_segment + in_segment * (position % segment_bits) / segment_bits
}

// Returns a bit for each offset in the window from the index `first`.
inline fn Lists.compare(self, span: Span, first: Size, is_past: fn(u16, u16) -> Bool) -> u32 {
  row = @offsets.window(span.start + first)
  var mask: u32 = 0
  for k in 0..window {
    mask |= if is_past(u16.wrap(first) +% u16(k), row[k]) { u32(1) << k } else { 0 }
  }

  mask
}
