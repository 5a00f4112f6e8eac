// Chooses each stretch's layout, and sorts a vector's bits into crowded words and lists.
part filler, in_place, loading, positions, resizing, sorted, survey, unsorted
part proofs/builder, proofs/filler, proofs/loading, proofs/resizing, proofs/sorted, proofs/unsorted

import crc
import ./crowded { Crowded }
import ./form { LoadError }
import ./lists { Lists, OpenLists, Span, is_in_order, listing_counts, listing_is_in_order }
import ./metered { offset_window }
import ./model {
  at_size, bit_at, count_to, counts_compare, counts_grow, has_offset, is_dense, is_listing, is_nth,
  is_set, is_word, marked, ones_below, ones_to, packs, set_bits_are_packed, start_alike,
  stretch_counts, stretch_of, stretches_for, total_of, whole_word_counts, word_is_counted,
  words_for,
}
import ./parts { Lead, Parts, is_kept_at, is_listed_at }
import ./space { has_small_directory, measure }
import ./stretches {
  Contents, Layout, Start, Stretch, Stretches, choose_layout, contents_of, lead_to, listed_count,
  listing, suits,
}
import ./words {
  offset_bits, pad, padded_word_count, set_bit, stretch_bits, stretch_words, too_many_to_list,
  word_bits,
}

// The crowded words and listed offsets that some stretches keep. A list that's reserved for these
// is never copied, as one would be that grew and was then shrunk.
pub data Room { words: Size = 0, offsets: Size = 0 }

// No stretch adds more than this to a Room's words and offsets together. The loops that add up a
// Room keep to it, which shows that their sums can't overflow.
pub const max_stretch_room = max(stretch_words, too_many_to_list)

// Adds a stretch of `size` bits.
pub fn Room.add(edit self, ones: Size, size: Size) {
  proved require ones <= size <= stretch_bits, @words + @offsets <= 1 << 55
  claim @words + @offsets <= old (@words + @offsets) + max_stretch_room

  contents = contents_of(ones, size)
  @words += padded_word_count(contents.crowded_bits)
  @offsets += contents.offsets
}

type Builder {
  size: Size,
  ones: Size = 0,
  lead: Lead = Lead { size: 0, ones: 0, zeros: 0 },
  crowded_size: Size = 0,
  stretches: List<Stretch> = [],
  lists: OpenLists,
  // This is reused for each listed stretch's offsets, and means nothing once it's added.
  offset_buffer: List<u16> = [],
  // The bits of the whole vector, and those of its crowded stretches so far.
  bits: ProofOnly<List<Bool>>,
  kept: ProofOnly<List<Bool>> = proof_only([]),
}
  claim @size == @bits.size and @ones == ones_to(@bits, @spec_bits_done())
  claim @stretches.size <= stretches_for(@size) and @lists.marks.size == 16 * @stretches.size
  claim lead_to(@stretches, @bits, @lists.offsets, @kept)
  claim @crowded_size == @kept.size
    and @crowded_size + 32 * @lists.offsets.size <= @spec_bits_done()
  claim listed_count(@stretches) == @lists.offsets.size
  claim @crowded_size == @spec_bits_done() or @crowded_size + 16_384 <= @spec_bits_done()
  claim is_dense(@kept) and (@crowded_size % stretch_bits == 0 or @spec_bits_done() == @size)
  claim @lead.starts(@bits, @kept)
    and (@crowded_size < @spec_bits_done() or @lead.size == @spec_bits_done())
  claim @crowded_size < @spec_bits_done()
    or every stretch in @stretches { stretch.layout() is :crowded }

// The number of bits in the stretches so far.
spec fn Builder.spec_bits_done(self) -> Int { min(@stretches.size * stretch_bits, @size) }

spec fn Builder.is_done(self) -> Bool { @stretches.size == stretches_for(@bits.size) }

spec fn Builder.next_bits(self) -> [Bool] {
  require not @is_done()

  stretch_of(@bits, @stretches.size)
}

// This is the builder `before`, with one more stretch in this layout.
spec fn Builder.follows(self, before: Builder, layout: Layout) -> Bool {
  require not before.is_done()

  @bits == before.bits
    and @stretches.size == before.stretches.size + 1
    and @kept == if layout is :crowded { before.kept + before.next_bits() } else { before.kept }
}

fn Builder.new(size: Size, bits: ProofOnly<List<Bool>>, listed: Size = 0) -> Builder {
  proved require size == bits.size
  claim result.bits == bits and result.stretches.size == 0 and result.kept.size == 0

  Builder { size, bits, lists: OpenLists(listed) }
}

// The number of bits in the stretch that's added next.
fn Builder.next_size(self) -> Int { min(stretch_bits, @size - @stretches.size * stretch_bits) }

// Adds the next stretch. If it's crowded, the caller has to keep its words.
fn Builder.add_words(edit self, words: [u64]) -> Layout {
  proved require not @is_done(),
    packs(words, @next_bits()),
    words.size == words_for(@next_bits().size)
  claim @follows(old self, result)

  bits: ProofOnly<List<Bool>> = proof_only(@next_bits())
  (size, ones) = (@next_size(), count_ones(words, bits))
  Contents { layout, offsets: listed, .. } = contents_of(ones, size)
  if layout is :crowded and Start.of(@crowded_size) is none { panic_past_256_tib(@size) }

  var offsets = @offset_buffer.take()
  if listed > 0 {
    list_offsets(words, layout is :ones_listed, listed, edit offsets, bits)
  }

  @add(layout, ones, offsets[..listed])
  @offset_buffer = offsets
  layout
}

fn Builder.add(edit self, layout: Layout, ones: Size, offsets: [u16]) {
  proved require not @is_done(),
    ones == total_of(@next_bits(), true),
    suits(layout, ones, @next_bits().size)
  proved require if layout is :crowded {
    offsets.size == 0 and @crowded_size < 1 << 51
  } else {
    is_listing(offsets, @next_bits(), layout is :ones_listed)
  }

  claim @follows(old self, layout)

  spec before = self
  spec own = @next_bits()
  proof stretch_counts(@bits, @stretches.size, own.size)

  (base, size) = (@stretches.size * stretch_bits, @next_size())
  span = @lists.add(offsets)
  start = if layout is :crowded { @crowded_size } else { span.start }
  stretch = Stretch(@ones, layout, start, span.count)
  @stretches.push(stretch)
  @ones += ones
  if layout is :crowded {
    proof crowded_stretch_is_added(before, stretch)
    @crowded_size += size
    @kept = proof_only(@kept + own)
    if start == base {
      @lead = Lead { size: base + size, ones: @ones, zeros: base + size - @ones }
    }
  } else {
    proof listed_stretch_is_added(before, stretch, offsets)
  }
}

// This is the only way that building can panic.
pub fn panic_past_256_tib(size: Size) -> never {
  proved require size > 1 << 51

  panic("a vector of {size} bits needs 256 TiB or more for its words")
}

// The list starts with the crowded words. If it has spare ones after them, it's for the caller to
// keep those within the limits on space.
fn Builder.finish(take self, take words: List<u64>) -> Parts {
  proved require @is_done(), packs(words, @kept)
  claim result.bits() == @bits and has_small_directory(result.crowded, result.stretches, @size)
  claim result.crowded.size == @crowded_size and result.crowded.words.all().size == words.size
  claim result.stretches.lists.all().size <= @lists.offsets.size + offset_window
  claim if words.size == words_for(@crowded_size) { result.are_finished(@bits) }

  crowded = Crowded(words, @crowded_size, @size, @kept)
  if @crowded_size == @size { return Parts(@lead, crowded, Stretches.empty(), @bits) }

  @stretches.shrink_to_fit()
  Builder { size, ones, lead, stretches: all, lists, bits, .. } = take self
  stretches = Stretches(all, lists.finish(), crowded, size, ones, bits)
  Parts(lead, crowded, stretches, bits)
}

simd fn count_ones(words: [u64], bits: ProofOnly<List<Bool>>) -> Int {
  proved require packs(words, bits), words.size == words_for(bits.size)
  claim result == total_of(bits, true)

  var ones = 0
  for index in 0..words.size / 8 {
    invariant ones == ones_to(bits, index * 8 * word_bits)

    row = words.chunk(index, 8)
    var counts = [u64(0); 8]
    for k in 0..8 { counts[k] = u64(row[k].count_ones()) }

    var sum: u64 = 0
    for k in 0..8 {
      invariant ones + sum == ones_to(bits, (index * 8 + k) * word_bits)

      proof whole_word_counts(row[k], bits, (index * 8 + k) * word_bits)
      sum += counts[k]
    }

    ones += Int(sum)
  }

  for index in words.size / 8 * 8..words.size {
    invariant ones == ones_to(bits, index * word_bits)

    ones += words[index].count_ones()
  }

  ones
}

// Writes the offsets of a stretch's `count` ones, or zeros, to the start of a list.
simd fn list_offsets(
  words: [u64],
  bit: Bool,
  count: Size,
  edit offsets: List<u16>,
  bits: ProofOnly<List<Bool>>,
) {
  proved require packs(words, bits), words.size == words_for(bits.size), bits.size <= stretch_bits
  proved require count == total_of(bits, bit)
  claim count <= offsets.size and is_listing(offsets[..count], bits, bit)

  // The last word may go on with padding, which looks like more zeros.
  offsets.grow_to(count + word_bits, 0)
  flip = if bit { 0 } else { u64.max_value() }
  var listed = 0
  for index, word in words {
    invariant listed == count_to(bits, bit, index * word_bits) and offsets.size >= count + word_bits

    // What's written past `listed` means nothing, and the next word writes over it.
    invariant every n in 0..min(listed, count) { is_nth(bits, bit, n, offsets[n]) }

    if listed >= count { break }

    // Few words have over two, and writing two whether or not they're there saves a branch.
    var rest = word ^ flip
    found = rest.count_ones()
    spec sought = rest
    proof word_is_rest(word, sought, bits, bit, index * word_bits)
    for k in 0..2 {
      invariant every n in 0..min(listed + min(k, found), count) {
        is_nth(bits, bit, n, offsets[n])
      }

      proof lowest_is_next(rest, word, sought, k, bits, bit, index * word_bits)
      offsets[listed + k] = take_lowest(index, edit rest)
    }

    for k in 2..found {
      invariant every n in 0..min(listed + min(k, found), count) {
        is_nth(bits, bit, n, offsets[n])
      }

      proof lowest_is_next(rest, word, sought, k, bits, bit, index * word_bits)
      offsets[listed + k] = take_lowest(index, edit rest)
    }

    listed += found
  }

  proof counts_grow(bits, bits.size, words.size * word_bits)
}

// Clears a word's lowest one and returns its offset, which is meaningless if there was none.
inline fn take_lowest(index: Size, edit word: u64) -> u16 {
  offset = u16.wrap(index * word_bits + word.trailing_zeros())
  word &= word -% 1
  offset
}
