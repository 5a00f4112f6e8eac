// Builds a stretch at a time, for an input that isn't already a list of all the words.
part of builder

// A stretch with more positions than this is crowded, unless they repeat. So they go straight into
// words, which also take the same room however many there are.
const long_run = too_many_to_list

// A builder, with the words of its crowded stretches so far.
type Filler {
  builder: Builder,
  crowded_words: List<u64> = [],
  // These are reused for each stretch's words or offsets, and mean nothing once it's added.
  word_buffer: List<u64> = [],
  offset_buffer: List<u16> = [],
}
  claim packs(@crowded_words, @builder.kept)
  claim @crowded_words.size == words_for(@builder.kept.size)

// This is the filler `before`, with one more stretch.
spec fn Filler.follows(self, before: Filler) -> Bool {
  @builder.bits == before.builder.bits
    and @builder.stretches.size == before.builder.stretches.size + 1
}

fn Filler.new(size: Size, bits: ProofOnly<List<Bool>>, room: Room) -> Filler {
  proved require size == bits.size
  claim result.builder.bits == bits and result.builder.stretches.size == 0

  var filler = Filler { builder: Builder(size, bits, room.offsets) }
  filler.crowded_words.reserve_exact(room.words)
  filler
}

fn Filler.finish(take self) -> Parts {
  proved require @builder.is_done()
  claim result.are_finished(@builder.bits)

  Filler { builder, crowded_words, .. } = take self
  builder.finish(crowded_words)
}

// Adds the next stretch, given the offsets of its ones. They may repeat, and come in any order.
fn Filler.add_offsets(edit self, offsets: [u16]) {
  proved require not @builder.is_done(), mark(offsets, @builder.next_bits(), true)
  claim @follows(old self)

  if is_rising(offsets) {
    @add_rising(offsets)
  } else if is_quick_to_sort(offsets) {
    var sorted = @offset_buffer.take()
    sorted.clear()
    sorted.extend(offsets)
    sorted.sort()
    sorted.dedup()
    @add_rising(sorted)
    @offset_buffer = sorted
  } else {
    @add_through_words(offsets)
  }
}

// Going through a stretch's words takes about as long as sorting this many offsets.
const few_offsets = 384

// More can be sorted in one pass if they never fall, or always do.
simd fn is_quick_to_sort(offsets: [u16]) -> Bool {
  if offsets.size <= few_offsets { return true }
  if offsets.size > long_run { return false }

  var falls: u16 = 0
  for index in 1..offsets.size { falls += u16(Int(offsets[index - 1] > offsets[index])) }

  falls == 0 or falls == offsets.size - 1
}

fn Filler.add_rising(edit self, offsets: [u16]) {
  proved require not @builder.is_done(), mark(offsets, @builder.next_bits(), true)
  proved require is_in_order(offsets)
  claim @follows(old self)

  proof rising_offsets_are_listing(offsets, @builder.next_bits(), true)
  if choose_layout(offsets.size, @builder.next_size()) is :ones_listed {
    @builder.add(:ones_listed, offsets.size, offsets)
  } else {
    @add_through_words(offsets)
  }
}

fn Filler.add_through_words(edit self, offsets: [u16]) {
  proved require not @builder.is_done(), mark(offsets, @builder.next_bits(), true)
  claim @follows(old self)

  @word_buffer.clear()
  @word_buffer.grow_to(padded_word_count(@builder.next_size()), 0)
  set_offsets(edit @word_buffer, offsets, proof_only(@builder.next_bits()))
  @add_word_buffer()
}

// Adds the next stretch, whose words are in `word_buffer`.
fn Filler.add_word_buffer(edit self) {
  proved require not @builder.is_done(), packs(@word_buffer, @builder.next_bits())
  proved require @word_buffer.size == words_for(@builder.next_bits().size)
  claim @follows(old self)

  spec (own, kept) = (@builder.next_bits(), @builder.kept)
  if @builder.add_words(@word_buffer) is :crowded {
    @crowded_words.extend(@word_buffer)
    proof packs_join(@crowded_words, kept, @word_buffer, own)
  }
}

fn set_offsets(edit words: [u64], offsets: [u16], bits: ProofOnly<List<Bool>>) {
  proved require mark(offsets, bits, true),
    words.size == words_for(bits.size),
    words.all(word => word == 0)
  claim packs(words, bits)

  for index, offset in offsets {
    invariant every other in 0..64 * words.size {
      is_set(words, other) == has_offset(offsets[..index], other)
    }

    set_bit(edit words, offset)
  }
}

simd fn is_rising(offsets: [u16]) -> Bool {
  claim result == is_in_order(offsets)

  var falls: u16 = 0
  for index in 1..offsets.size { falls |= u16(Int(offsets[index - 1] >= offsets[index])) }

  falls == 0
}
