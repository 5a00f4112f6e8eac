// The stretches whose scarce bits are listed outright. A list holds their offsets in order, and
// takes the place of the stretch's words. "Listed" bits are ones in some stretches, and zeros in
// others.
part proofs/lists

import ./halving { last_reached }
import ./metered { Entries, Offsets, offset_window, entries_read, offsets_read, words_read }
import ./model { count_to, counts_compare, is_listing, is_nth, total_of }
import ./words { stretch_bits, too_many_to_list }

// There's a count for each segment, from which a search guesses where to look in a list.
const segment_bits = 4096
const stretch_segments = stretch_bits / segment_bits

// A search compares this many offsets at once.
const window = offset_window

// Where one stretch's list is.
pub data Span { start: Size, count: u16 }

pub type Lists {
  // Every stretch's list, one after another, and then a window of padding.
  offsets: Offsets,
  // The low 16 bits of the number of offsets before each segment of the vector, and after the last.
  marks: Entries<u16>,
}

pub fn Lists.empty() -> Lists { Lists { offsets: Offsets([]), marks: Entries([]) } }

pub spec fn Lists.all(self) -> [u16] { @offsets.all() }

pub spec fn Lists.of(self, span: Span) -> [u16] {
  require span.start + span.count <= @all().size

  @all()[span.start..span.start + span.count]
}

// There's a list here that's in order, and there are marks for the stretch of this position.
pub spec fn Lists.can_search(self, span: Span, position: Int) -> Bool {
  span.start + span.count + window <= @all().size
    and span.count < too_many_to_list
    and is_in_order(@of(span))
    and 0 <= position
    and (position / stretch_bits + 1) * stretch_segments < @spec_mark_count()
}

pub spec fn is_in_order(offsets: [u16]) -> Bool {
  opaque
  every index in 1..offsets.size { offsets[index - 1] < offsets[index] }
}

// The number of offsets that are below `end`.
pub spec fn listed_below(offsets: [u16], end: Int) -> Int {
  opaque

  claim 0 <= result <= offsets.size

  offsets.count(offset => offset < end)
}

// Lists that are still being added to.
pub type OpenLists {
  pub readonly offsets: List<u16> = [],
  pub readonly marks: List<u16> = [],
  reserved: Size,
}

// If the lists come to just the number of offsets that's `reserved`, they're only allocated once.
pub fn OpenLists.new(reserved: Size) -> OpenLists {
  claim result.offsets.size == 0 and result.marks.size == 0

  var lists = OpenLists { reserved }
  if reserved > 0 { lists.offsets.reserve_exact(reserved + window) }
  lists
}

// Adds the next stretch, given its offsets in order. A stretch that keeps its words has none.
pub fn OpenLists.add(edit self, offsets: [u16]) -> Span {
  proved require offsets.size < too_many_to_list
  claim @offsets == old @offsets + offsets and @marks.size == old @marks.size + stretch_segments
  claim result.start == old @offsets.size and result.count == offsets.size

  span = Span { start: @offsets.size, count: u16(offsets.size) }
  var ends = [0; stretch_segments]
  for index, offset in offsets { ends[offset / segment_bits] = index + 1 }

  var before = 0
  for end in ends {
    @marks.push(u16.wrap(span.start + before))
    before = max(before, end)
  }

  @offsets.extend(offsets)
  span
}

pub fn OpenLists.finish(take self) -> Lists {
  claim result.all().size == @offsets.size + window and result.all()[..@offsets.size] == @offsets
  claim result.spec_mark_count() == @marks.size + 1

  @marks.push(u16.wrap(@offsets.size))
  @marks.shrink_to_fit()
  @offsets.grow_by(window, 0)

  // Shrinking copies a list, even if it has nothing to spare.
  if @offsets.size != @reserved + window { @offsets.shrink_to_fit() }
  Lists { offsets: Offsets(take @offsets), marks: Entries(take @marks) }
}

pub fn Lists.mark_bytes(self) -> Int { @marks.count() * 2 }

// The same count, for a `proved require`, which can't call code.
pub spec fn Lists.spec_mark_count(self) -> Int { @marks.all().size }

pub fn Lists.padding_bytes(self) -> Int {
  if @offsets.count() == 0 { 0 } else { window * 2 }
}

// Returns the offset of the nth listed bit. If n is the list's count, the result is meaningless.
pub inline fn Lists.select_listed(self, span: Span, n: Int) -> Int {
  proved require 0 <= n <= span.count, span.start + span.count < @all().size
  claim if n < span.count { result == @of(span)[n] }
  claim 0 <= result < stretch_bits
  claim never panics

  @offsets.at(span.start + n)
}

// The queries below take a position of the vector, and stay within that position's stretch. Each
// answers for an empty list without a call, since a long gap is all empty lists.
pub inline fn Lists.has(self, span: Span, position: Size) -> Bool {
  proved require @can_search(span, position)
  spec index = listed_below(@of(span), position % stretch_bits)
  claim result == (index < span.count and @of(span)[index] == position % stretch_bits)
  claim words_read() == 0, offsets_read() <= 28, entries_read() <= 3
  claim never panics

  @next(span, position, -1) == position
}

// Counts the listed bits before a position.
pub inline fn Lists.rank(self, span: Span, position: Size) -> Int {
  proved require @can_search(span, position)
  claim result == listed_below(@of(span), position % stretch_bits)
  claim words_read() == 0, offsets_read() <= 27, entries_read() <= 3
  claim never panics

  if span.count == 0 { 0 } else { @search_rank(span, position) }
}

// Returns the first listed position at or after this one, or else `beyond`.
pub inline fn Lists.next(self, span: Span, position: Size, beyond: Int) -> Int {
  proved require @can_search(span, position)
  spec index = listed_below(@of(span), position % stretch_bits)
  spec base = position - position % stretch_bits
  claim result == if index < span.count { base + @of(span)[index] } else { beyond }
  claim words_read() == 0, offsets_read() <= 28, entries_read() <= 3
  claim never panics

  if span.count == 0 { beyond } else { @search_next(span, position, beyond) }
}

// Returns the last listed position at or before this one, or else `beyond`.
pub inline fn Lists.previous(self, span: Span, position: Size, beyond: Int) -> Int {
  proved require @can_search(span, position)
  spec index = listed_below(@of(span), position % stretch_bits + 1)
  spec base = position - position % stretch_bits
  claim result == if index > 0 { base + @of(span)[index - 1] } else { beyond }
  claim words_read() == 0, offsets_read() <= 28, entries_read() <= 3
  claim never panics

  if span.count == 0 { beyond } else { @search_previous(span, position, beyond) }
}

// Returns the offset of the nth bit that isn't listed, in the stretch that starts at `base`.
pub inline fn Lists.select_unlisted(self, span: Span, base: Size, n: u16) -> Int {
  proved require @can_search(span, base), base % stretch_bits == 0, n + span.count < stretch_bits
  spec index = listed_below(@of(span), result)
  claim result == n + index and (index == span.count or @of(span)[index] > result)
  claim words_read() == 0, offsets_read() <= 27, entries_read() <= 3
  claim never panics

  if span.count == 0 { n } else { @search_unlisted(span, base, n) }
}

simd fn Lists.search_rank(self, span: Span, position: Size) -> Int {
  proved require @can_search(span, position)
  claim result == listed_below(@of(span), position % stretch_bits)
  claim words_read() == 0, offsets_read() <= 27, entries_read() <= 3
  claim never panics

  index = @search(span, position, (_, offset) => offset >= u16.wrap(position))
  proof split_is_count(@of(span), index, position % stretch_bits)
  index
}

simd fn Lists.search_next(self, span: Span, position: Size, beyond: Int) -> Int {
  proved require @can_search(span, position)
  spec below = listed_below(@of(span), position % stretch_bits)
  spec base = position - position % stretch_bits
  claim result == if below < span.count { base + @of(span)[below] } else { beyond }
  claim words_read() == 0, offsets_read() <= 28, entries_read() <= 3
  claim never panics

  index = @search(span, position, (_, offset) => offset >= u16.wrap(position))
  proof split_is_count(@of(span), index, position % stretch_bits)
  listed = position - position % stretch_bits + @select_listed(span, index)
  if index < span.count { listed } else { beyond }
}

simd fn Lists.search_previous(self, span: Span, position: Size, beyond: Int) -> Int {
  proved require @can_search(span, position)
  spec below = listed_below(@of(span), position % stretch_bits + 1)
  spec base = position - position % stretch_bits
  claim result == if below > 0 { base + @of(span)[below - 1] } else { beyond }
  claim words_read() == 0, offsets_read() <= 28, entries_read() <= 3
  claim never panics

  index = @search(span, position, (_, offset) => offset > u16.wrap(position))
  proof split_is_count(@of(span), index, position % stretch_bits + 1)
  listed = position - position % stretch_bits + @select_listed(span, max(index - 1, 0))
  if index > 0 { listed } else { beyond }
}

simd fn Lists.search_unlisted(self, span: Span, base: Size, n: u16) -> Int {
  proved require @can_search(span, base), base % stretch_bits == 0, n + span.count < stretch_bits
  spec index = listed_below(@of(span), result)
  claim result == n + index and (index == span.count or @of(span)[index] > result)
  claim words_read() == 0, offsets_read() <= 27, entries_read() <= 3
  claim never panics

  near = base + Int(n) + Int(n) * Int(span.count) / stretch_bits

  // An offset less its index is the number of unlisted bits before it.
  prove 0 <= Int(n) * Int(span.count) / stretch_bits <= span.count
  listed = @search(span, near, (index, offset) => offset -% index > n)
  proof {
    if listed > 0 { offsets_spread(@of(span), 0, listed - 1) }
    split_is_count(@of(span), listed, n + listed)
  }

  Int(n) + listed
}

// Returns the index of the first offset that `is_past`, which gets each with its index, or else the
// list's count. It's quickest if that's close to the position `near`, in the same stretch.
inline fn Lists.search(self, span: Span, near: Int, is_past: fn(u16, u16) -> Bool) -> Int {
  require near >= 0
  proved require @can_search(span, near)
  claim 0 <= result <= span.count
  claim result == 0 or not is_past(u16(result - 1), @of(span)[result - 1])
  claim result == span.count or is_past(u16(result), @of(span)[result])
  claim words_read() == 0, offsets_read() <= 27, entries_read() <= 3

  // A short list's window runs on into other lists, whose offsets mustn't count.
  count = Int(span.count)
  if count <= window {
    short_mask = @compare(span, 0, is_past)
    return min(short_mask.trailing_zeros(), count)
  }

  first = min(max(@guess(span, near) - window / 2, 0), count - window)
  mask = @compare(span, first, is_past)
  passed = mask.trailing_zeros()
  if 0 < passed < window { return first + passed }

  @halve(span, is_past)
}

// The same search, over the whole list.
inline fn Lists.halve(self, span: Span, is_past: fn(u16, u16) -> Bool) -> Int {
  require span.start + span.count <= @offsets.count()

  proved require span.count < too_many_to_list
  claim 0 <= result <= span.count
  claim result == 0 or not is_past(u16(result - 1), @of(span)[result - 1])
  claim result == span.count or is_past(u16(result), @of(span)[result])
  claim words_read() == 0, offsets_read() <= 11, entries_read() == 0
  claim never panics

  last_reached(0, span.count, n => not is_past(u16(n - 1), @offsets.probe(span.start + n - 1)))
}

// Estimates how many listed bits come before a position, as if its segment's were evenly spread.
inline fn Lists.guess(self, span: Span, position: Int) -> Int {
  require position >= 0
  proved require position / segment_bits + 1 < @spec_mark_count()
  claim 0 <= result <= 2 * stretch_bits
  claim never panics

  segment = position / segment_bits
  in_segment = Int(@marks.at(segment + 1) -% @marks.at(segment))
  before_segment = Int(@marks.at(segment) -% u16.wrap(span.start))
  before_segment + in_segment * (position % segment_bits) / segment_bits
}

// Returns a bit for each offset in the window from the index `first`.
inline fn Lists.compare(self, span: Span, first: Size, is_past: fn(u16, u16) -> Bool) -> u32 {
  proved require first < too_many_to_list, span.start + first + window <= @all().size
  claim every k in 0..window {
    has_bit32(result, k) == is_past(u16(first + k), @all()[span.start + first + k])
  }

  claim words_read() == 0, offsets_read() <= 16, entries_read() == 0

  row = @offsets.window(span.start + first)
  var mask: u32 = 0
  for k in 0..window {
    invariant every j in k..32 { not has_bit32(mask, j) }

    mask |= if is_past(u16.wrap(first) +% u16(k), row[k]) { u32(1) << k } else { 0 }
  }

  mask
}
