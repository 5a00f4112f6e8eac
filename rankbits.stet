// A frozen bit vector that counts the ones before any position (rank), and finds the nth one or
// zero (select). Positions and n both count from 0.
//
// Anywhere in this package, a `proved require` should call none of the package's code, even through
// a spec function. An importer's prover doesn't show that such code returns, and then refuses every
// call under `must not panic`. Only slow/importer.sh notices, so run that after changing one.
//
// So some spec functions repeat code on purpose, and their names begin with `spec_`. Any other
// method of a type in directory/ that gives a number is code, unless it's in directory/proofs/.

pub module
must only panic explicitly

part directory/saving, directory/proofs/rankbits

import crc
import ./directory/builder {
  Room, Survey, build_from_bytes, build_from_positions, build_from_words, build_resized,
  max_stretch_room, panic_past_256_tib,
}
import ./directory/crowded { Crowded }
import ./directory/form
import ./directory/lists { Lists, Span }
import ./directory/metered { entries_read, offsets_read, words_read }
import ./directory/model {
  at_size, count_to, counts_compare, counts_grow, is_nth, is_word, marked, ones_to, stretch_counts,
  stretch_of, stretches_for, total_of, unpacked,
}
import ./directory/parts { Parts }
import ./directory/space
import ./directory/words { pack, pad, stretch_bits, word_bits }

// The most words of crowded stretches that each kind of query reads, whatever the vector's size or
// density. A search for a neighbor reads a few nearby words, and then takes a rank and a select.
// The limits are a promise to callers, and leave some room: a rank now reads 2 words, and a
// select 4.
pub const get_scan_limit = 1
pub const rank_scan_limit = 4
pub const select_scan_limit = 8
pub const neighbor_scan_limit = rank_scan_limit + select_scan_limit

// The most positions of listed stretches that each reads, of which four fill a word. A search of a
// list compares 16 at once, and if that misses, reads one for each of at most 11 halvings.
pub const get_list_limit = 28
pub const rank_list_limit = 27
pub const select_list_limit = 27
pub const neighbor_list_limit = get_list_limit + rank_list_limit + select_list_limit

// The most entries of the directory that each reads. An entry takes from 2 to 16 bytes.
pub const get_directory_limit = 4
pub const rank_directory_limit = 4
pub const select_directory_limit = 52
pub const neighbor_directory_limit = 61

// A list that was pushed to more bytes than this takes little real memory for its spare capacity,
// since those pages have never been touched.
pub const default_copy_limit = 32 << 20

pub type Space = space.Space
pub type SelectSpace = space.SelectSpace
pub type LoadError = form.LoadError

// Why a vector couldn't be built.
pub type BuildError =
  | position_outside(position: Int, size: Size)
  | wrong_word_count(given: Size, needed: Size)

BuildError is Shown {
  fn text(self) -> Text {
    match self {
      :position_outside(position, size) =>
        "position {position} is outside a vector of {size.with_noun("bit", "bits")}"
      :wrong_word_count(given, needed) =>
        "the bits need {needed.with_noun("word", "words")}, but the list has {given}"
    }
  }
}

// A sequence of bits that can't be changed once it's built.
pub type BitVector {
  // The number of bits.
  pub readonly size: Size,
  // How many of them are ones.
  pub readonly ones: Size,
  // How many of them are zeros.
  pub readonly zeros: Size,
  parts: Parts,
  // The bits that it was given, which the claims are about. They aren't stored.
  pub readonly bits: ProofOnly<List<Bool>>,
} where ones + zeros == size, parts.lead.ones <= ones, parts.lead.zeros <= zeros
  claim @size == @bits.size and @ones == @bits.count(bit => bit)
  claim @parts.are_finished(@bits)

// How many of the bits before a position are ones, or zeros.
pub spec fn BitVector.count_before(self, bit: Bool, position: Int) -> Int {
  opaque
  @bits[..min(max(position, 0), @bits.size)].count(held => held == bit)
}

// Outside the vector there are neither ones nor zeros.
pub spec fn BitVector.holds(self, bit: Bool, position: Int) -> Bool {
  0 <= position < @bits.size and @bits[position] == bit
}

pub spec fn BitVector.has_no_one(self, from: Int, to: Int) -> Bool {
  opaque
  every position in from..to { not @holds(true, position) }
}

// Builds a vector with a one wherever `bits` is true.
pub fn BitVector.from_bits(bits: [Bool]) -> BitVector {
  claim result.bits == bits
  claim terminates
  claim never panics except [panic_past_256_tib]

  freeze(build_from_words(pack(bits), bits.size, :packed, proof_only(bits)), bits.size)
}

// Builds a vector of `size` bits with ones at these positions, which may repeat and come in any
// order.
pub fn BitVector.from_positions(positions: [Int], size: Size) -> BitVector fails BuildError {
  claim fails == positions.any(position => position < 0 or position >= size)
  claim if positions.find_where(position => position < 0 or position >= size) is some(index) {
    first = positions[index]
    fails :position_outside(first, size)
  }

  claim if succeeds {
    result.size == size
      and every position in 0..size { result.bits[position] == positions.has(position) }
  }

  claim terminates
  claim never panics except [panic_past_256_tib]

  survey = Survey(positions, size)
  if positions[survey.in_order..].first_where(position => not 0 <= position < size)
      is some(outside) {
    fail :position_outside(outside, size)
  }

  freeze(build_from_positions(positions, size, survey), size)
}

// Builds a vector from `size` packed bits, where position 0 is the lowest bit of the first word.
// The rest of the last word is ignored, whatever it holds. A spare word is refused, since it would
// mean that the size is wrong and that bits would be lost.
//
// If the words that it keeps take at most `copy_limit` bytes, it copies them out and frees the
// list. Otherwise it may keep the list, spare capacity and all, so as not to hold the bits twice.
// But it never reports over a third more space than the same bits would when loaded.
pub fn BitVector.from_words(
  take words: List<u64>,
  size: Size,
  copy_limit: Size = default_copy_limit,
) -> BitVector fails BuildError {
  claim fails == not (64 * old words.size - 64 < size <= 64 * old words.size)
  claim if fails {
    fails :wrong_word_count(given, enough)
      and given == old words.size
      and 64 * enough - 64 < size <= 64 * enough
  }

  claim if succeeds {
    result.size == size and every position in 0..size {
      result.bits[position] == has_bit((old words)[position / 64], position % 64)
    }
  }

  claim terminates
  claim never panics except [panic_past_256_tib]

  needed = size.ceil_div(word_bits)
  if words.size != needed { fail :wrong_word_count(words.size, needed) }
  bits: ProofOnly<List<Bool>> = proof_only(unpacked(words, size))
  pad(edit words, size)
  freeze(build_from_words(words, size, :given(copy_limit), bits), size)
}

// Returns a new vector of `size` bits. It has this one's bits as far as they go, and then zeros.
pub fn BitVector.resized(self, size: Size) -> BitVector {
  claim result.size == size
  claim every position in 0..min(@size, size) { result.bits[position] == @bits[position] }
  claim every position in @size..size { not result.bits[position] }
  claim terminates
  claim never panics except [panic_past_256_tib]

  freeze(build_resized(@parts, @size, size, @room_at(size)), size)
}

// The room that a copy of this size takes. Past this vector's end, only a short last stretch takes
// any.
fn BitVector.room_at(self, size: Size) -> Room {
  rest = size % stretch_bits
  var room = Room {}
  room.add(@ones_in(size - rest, rest), rest)
  for index in 0..min(size / stretch_bits, @size.ceil_div(stretch_bits)) {
    invariant room.words + room.offsets <= max_stretch_room * (index + 1)

    room.add(@ones_in(index * stretch_bits, stretch_bits), stretch_bits)
  }

  room
}

// Counts the ones among the `size` bits from `base` on.
inline fn BitVector.ones_in(self, base: Size, size: Size) -> Size {
  claim result == ones_to(@bits, base + size) - ones_to(@bits, base) and result <= size

  proof {
    ranked_at(self, base)
    ranked_at(self, base + size)
    counts_grow(@bits, base, base + size)
  }

  @rank_ones(base + size) - @rank_ones(base)
}

// Returns the vector in the saved form that README.md gives. The same bits always give the same
// bytes, however the vector was built.
pub fn BitVector.save(self) -> List<u8> {
  claim form.starts_with_form(result, @bits) and result.size == form.form_size(result)
  claim terminates
  claim never panics

  var bytes = List<u8>()
  bytes.reserve_exact(@saved_size())
  bytes.extend(form.letters)
  bytes.push(form.version)
  bytes.put_le64(u64(@size))
  for index in 0..@size.ceil_div(stretch_bits) {
    // The bytes are the header and the stretches so far, and nothing more.
    invariant form.has_header(bytes, @size) and form.has_stretches(bytes, @bits, index)
    invariant bytes.size == form.place_of(bytes, @size, index)

    spec before = bytes
    @put_stretch(index, edit bytes)
    proof form.stretches_stay(before, bytes, @bits, index)
  }

  spec summed = bytes
  bytes.put_le32(crc.crc32(0, bytes))
  proof form.stretches_stay(summed, bytes, @bits, stretches_for(@size))
  bytes
}

// Reads one saved vector from the front of the bytes, and returns it with the number of bytes that
// it used. It ignores what follows, and refuses anything that `save` wouldn't write. Its time and
// memory go by the bytes that it reads, whatever size they name. If that's over `max_size` bits, it
// reads only the header, and allocates nothing.
pub fn BitVector.load(bytes: [u8], max_size: Size = 1 << 56) -> (BitVector, Size) fails LoadError {
  spec size_named = form.named_size(bytes)
  claim succeeds == (form.starts_with_form(bytes, form.decoded(bytes)) and size_named <= max_size)
  claim if succeeds { result.0.size <= max_size and result.1 <= bytes.size }
  claim if succeeds {
    result.0.bits == form.decoded(bytes) and result.1 == form.form_size(bytes)
  }

  claim if form.has_wrong_letter(bytes) {
    fails :not_a_saved_vector
  } else if bytes.size > 3 and bytes[3] != 1 {
    fails :unknown_version(named) and named == bytes[3]
  } else if bytes.size >= 12 and max_size < size_named <= 1 << 56 {
    fails :too_large(named) and named == size_named
  } else if bytes.size < form.form_size(bytes) {
    fails :cut_short or (fails :damaged and not form.has_possible_numbers(bytes))
  } else {
    succeeds or fails :damaged
  }

  claim terminates
  claim never panics

  size = form.read_header(bytes)
  if size > max_size { fail :too_large(size) }
  (parts, used) = build_from_bytes(bytes, size)
  (freeze(parts, size), used)
}

fn freeze(take parts: Parts, size: Size) -> BitVector {
  proved require parts.are_finished(parts.bits()), size == parts.bits().size
  claim result.bits == (old parts).bits()

  ones = parts.ones()
  bits: ProofOnly<List<Bool>> = proof_only(parts.bits())
  BitVector { size, ones, zeros: size - ones, parts, bits }
}

// Returns the bit at a position, or none if that's outside the vector.
pub inline fn BitVector.get(self, position: Int) -> Bool? {
  claim result == @bits.get(position)
  claim words_read() <= get_scan_limit
  claim offsets_read() <= get_list_limit
  claim entries_read() <= get_directory_limit
  claim terminates
  claim never allocates
  claim never panics

  proof counted_at(self, position)
  if 0 <= position < @parts.lead.size { return @parts.crowded.get(position) }
  if 0 <= position < @size { @parts.stretches.get(@parts.crowded, position) } else { none }
}

// Counts the ones before a position, which may be outside the vector. It doesn't count the bit at
// that position.
pub inline fn BitVector.rank_ones(self, position: Int) -> Int {
  claim result == @count_before(true, position)
  claim words_read() <= rank_scan_limit
  claim offsets_read() <= rank_list_limit
  claim entries_read() <= rank_directory_limit
  claim terminates
  claim never allocates
  claim never panics

  proof counted_at(self, position)
  if 0 <= position < @parts.lead.size { return @parts.crowded.rank(position) }
  if position < 0 { return 0 }
  if position < @size { @parts.stretches.rank(@parts.crowded, position) } else { @ones }
}

// Counts the zeros before a position. There are none outside the vector.
pub inline fn BitVector.rank_zeros(self, position: Int) -> Int {
  claim result == @count_before(false, position)
  claim words_read() <= rank_scan_limit
  claim offsets_read() <= rank_list_limit
  claim entries_read() <= rank_directory_limit
  claim terminates
  claim never allocates
  claim never panics

  proof counted_at(self, position)
  if 0 <= position < @parts.lead.size { return position - @parts.crowded.rank(position) }
  if position < 0 { return 0 }
  if position < @size { position - @parts.stretches.rank(@parts.crowded, position) } else { @zeros }
}

// Returns the position of the one that has n ones before it, or none if there's no such one.
pub inline fn BitVector.select_one(self, n: Int) -> Int? {
  claim (result is not none) == (0 <= n < @ones)
  claim if result is some(found) { @holds(true, found) and @count_before(true, found) == n }
  claim words_read() <= select_scan_limit
  claim offsets_read() <= select_list_limit
  claim entries_read() <= select_directory_limit
  claim terminates
  claim never allocates
  claim never panics

  proof selects_are_right(self, true, n)
  if 0 <= n < @parts.lead.ones { return @parts.crowded.select(true, n) }
  if 0 <= n < @ones { @parts.stretches.select(@parts.crowded, true, n) } else { none }
}

// Returns the position of the zero that has n zeros before it, or none if there's no such zero.
pub inline fn BitVector.select_zero(self, n: Int) -> Int? {
  claim (result is not none) == (0 <= n < @zeros)
  claim if result is some(found) { @holds(false, found) and @count_before(false, found) == n }
  claim words_read() <= select_scan_limit
  claim offsets_read() <= select_list_limit
  claim entries_read() <= select_directory_limit
  claim terminates
  claim never allocates
  claim never panics

  proof selects_are_right(self, false, n)
  if 0 <= n < @parts.lead.zeros { return @parts.crowded.select(false, n) }
  if 0 <= n < @zeros { @parts.stretches.select(@parts.crowded, false, n) } else { none }
}

// Returns the first one at or after a position, which may be outside the vector.
pub inline fn BitVector.next_one(self, position: Int) -> Int? {
  claim match result {
    some(found) => position <= found and @holds(true, found) and @has_no_one(position, found)
    none => @has_no_one(position, @size)
  }

  claim words_read() <= neighbor_scan_limit
  claim offsets_read() <= neighbor_list_limit
  claim entries_read() <= neighbor_directory_limit
  claim terminates
  claim never allocates
  claim never panics

  proof searches_ahead_are_right(self, position)
  if 0 <= position < @parts.lead.size {
    if @parts.crowded.next_in_word(position) is some(found) { return found }
    if not @parts.has_table() { return @parts.crowded.next_one(position, @size) }
  }

  if 0 <= position < @size { return @parts.stretches.next_one(@parts.crowded, position) }
  if position < 0 { @select_one(0) } else { none }
}

// Returns the last one at or before a position, which may be outside the vector.
pub inline fn BitVector.previous_one(self, position: Int) -> Int? {
  claim match result {
    some(found) =>
      found <= position and @holds(true, found) and @has_no_one(found + 1, position + 1)
    none => @has_no_one(0, position + 1)
  }

  claim words_read() <= neighbor_scan_limit
  claim offsets_read() <= neighbor_list_limit
  claim entries_read() <= neighbor_directory_limit
  claim terminates
  claim never allocates
  claim never panics

  proof searches_back_are_right(self, position)
  if 0 <= position < @parts.lead.size {
    if @parts.crowded.previous_in_word(position) is some(found) { return found }
    return @parts.crowded.previous_one(0, position)
  }

  if 0 <= position < @size {
    return @parts.stretches.previous_one(@parts.crowded, position)
  }

  if position < 0 { none } else { @select_one(@ones - 1) }
}

// Itemizes the vector's memory. Unlike a query, it visits every stretch.
pub fn BitVector.space(self) -> Space {
  claim space.accounts_for(result, @parts.crowded, @parts.stretches)

  // The directory takes at most a tenth of the bits' size, and the whole vector 114% of it.
  claim result.directory() <= @size / 8 / 10 + 128
  claim result.total() <= @size / 8 * 114 / 100 + 192

  // What holds nothing is at most a quarter of it, and so adds at most a third to the rest.
  claim result.padding <= result.total() / 4 + 56

  space.measure(@parts.crowded, @parts.stretches)
}
