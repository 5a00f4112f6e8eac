// The words of a vector's crowded stretches, joined together, with a directory of their own. A
// position here is one in those words, and is the vector's too if no earlier stretch is listed.
part proofs/crowded

import ./counts { Counts }
import ./metered { Words, entries_read, offsets_read, words_read }
import ./model {
  count_to, counts_compare, counts_grow, is_dense, is_nth, is_word, ones_below, ones_to, packs,
  padding_has_no_ones, total_of, whole_word_counts, word_counts, word_has_bit, word_steps,
}
import ./samples { Samples }
import ./words { block_bits, padded_word_count, stretch_bits, word_bits }

// Each kind of bit may have a sample for this many bits of the whole vector.
const bits_per_sample = 8192

// How many more words a search for a neighbor reads, before it turns to a rank and a select.
const nearby_words = 4

pub type Crowded {
  pub readonly size: Size,
  ones: Size,
  // Any words past the last block are left over from listed stretches, and are never read.
  pub readonly words: Words,
  pub readonly counts: Counts,
  one_samples: Samples,
  zero_samples: Samples,
} where words.count() >= padded_word_count(size)
  claim @size == @words.bits.size and @ones == total_of(@words.bits, true)
  claim @one_samples.are_of(@words, @counts, true) and @zero_samples.are_of(@words, @counts, false)

pub spec fn Crowded.bits(self) -> [Bool] { @words.bits }

pub fn Crowded.new(
  take packed: List<u64>,
  size: Size,
  vector_size: Size,
  bits: ProofOnly<List<Bool>>,
) -> Crowded {
  require packed.size >= padded_word_count(size)
  proved require packs(packed, bits), is_dense(bits), size == bits.size
  claim result.bits() == bits and result.words.all().size == packed.size
  claim result.spec_directory_bytes()
    <= size / 128 + size / 8192 + 34 + 16 * max(vector_size / 8192, size / 16_384 + 2)
  claim never panics

  counts = Counts(packed[..padded_word_count(size)], bits)
  words = Words(packed, bits)
  proof padding_has_no_ones(bits, counts.block_count() * block_bits)
  ones = counts.ones_before(counts.block_count())
  budget = vector_size / bits_per_sample
  one_samples = Samples(words, counts, true, ones, size, budget)
  zero_samples = Samples(words, counts, false, size - ones, size, budget)
  Crowded { size, ones, words, counts, one_samples, zero_samples }
}

// The number of words that are left over from listed stretches.
pub fn Crowded.spare_words(self) -> Int { @words.count() - padded_word_count(@size) }

pub fn Crowded.free_spare_words(edit self) {
  claim @spare_words() == 0 and @bits() == (old self).bits()
  claim @spec_directory_bytes() == (old self).spec_directory_bytes()

  @words.shrink(padded_word_count(@size))
}

pub spec fn Crowded.spec_directory_bytes(self) -> Int {
  @counts.spec_bytes() + @one_samples.spec_bytes() + @zero_samples.spec_bytes()
}

pub fn Crowded.sample_bytes(self, bit: Bool) -> Int {
  if bit { @one_samples.bytes() } else { @zero_samples.bytes() }
}

pub inline fn Crowded.get(self, position: Size) -> Bool {
  proved require position < @size
  claim result == @bits()[position]
  claim never panics

  word = @words.at(position / word_bits)
  (word >> (position % word_bits)) & 1 == 1
}

pub inline fn Crowded.rank(self, position: Size) -> Int {
  proved require position < @size
  claim result == ones_to(@bits(), position)
  claim never panics

  @counts.rank(@words, position)
}

// Counts the ones, or the zeros, before the start of a stretch.
pub inline fn Crowded.count_before(self, bit: Bool, start: Size) -> Int {
  proved require start <= @size, start % stretch_bits == 0
  claim result == count_to(@bits(), bit, start)
  claim never panics

  ones = @counts.ones_before_stretch(start / stretch_bits)
  if bit { ones } else { start - ones }
}

// Returns the position of the nth one or zero, which has to exist.
pub inline fn Crowded.select(self, bit: Bool, n: Size) -> Int {
  proved require n < total_of(@bits(), bit)
  claim is_nth(@bits(), bit, n, result)
  claim never panics

  if bit { @select_one(n) } else { @select_zero(n) }
}

// Each kind has its own copy of the vector code.
simd fn Crowded.select_one(self, n: Size) -> Int {
  proved require n < total_of(@bits(), true)
  claim is_nth(@bits(), true, n, result)
  claim never panics
  claim words_read() <= 4, offsets_read() == 0, entries_read() <= 29

  @one_samples.select(@words, @counts, true, n)
}

simd fn Crowded.select_zero(self, n: Size) -> Int {
  proved require n < total_of(@bits(), false)
  claim is_nth(@bits(), false, n, result)
  claim never panics
  claim words_read() <= 4, offsets_read() == 0, entries_read() <= 29

  @zero_samples.select(@words, @counts, false, n)
}

// Returns the first one at or after a position in the same word.
pub inline fn Crowded.next_in_word(self, position: Size) -> Int? {
  proved require position < @size
  spec rank = ones_to(@bits(), position)
  spec end = position / word_bits * word_bits + word_bits
  claim if result is some(found) { found < end and is_nth(@bits(), true, rank, found) }
  claim if result is none { ones_to(@bits(), end) == rank }
  claim never panics

  word = @words.at(position / word_bits)
  proof next_bit_is_next_one(word, @bits(), position / 64 * 64, position % 64)
  rest = word >> (position % word_bits)
  if rest != 0 { position + rest.trailing_zeros() } else { none }
}

// Returns the last one at or before a position in the same word.
pub inline fn Crowded.previous_in_word(self, position: Size) -> Int? {
  proved require position < @size
  spec rank = ones_to(@bits(), position + 1)
  spec start = position / word_bits * word_bits
  claim if result is some(found) { start <= found and is_nth(@bits(), true, rank - 1, found) }
  claim if result is none { ones_to(@bits(), start) == rank }
  claim never panics

  word = @words.at(position / word_bits)
  offset = position % word_bits
  rest = word <<% (word_bits - 1 - offset)
  proof previous_bit_is_previous_one(word, @bits(), start, offset, rest)
  if rest != 0 { position - rest.leading_zeros() } else { none }
}

// Returns the first one in `position..end`, which ends where a stretch does.
pub simd fn Crowded.next_one(self, position: Size, end: Size) -> Int? {
  proved require position < end <= @size, end == @size or end % stretch_bits == 0
  spec rank = ones_to(@bits(), position)
  claim if result is some(found) { found < end and is_nth(@bits(), true, rank, found) }
  claim if result is none { ones_to(@bits(), end) == rank }
  claim never panics
  claim words_read() <= 11, offsets_read() == 0, entries_read() <= 33

  if @next_in_word(position) is some(found) { return found }

  first = position / word_bits + 1
  for index in first..min(first + nearby_words, end.ceil_div(word_bits)) {
    // The words so far had no one.
    invariant ones_to(@bits(), index * word_bits) == rank

    if @next_in_word(index * word_bits) is some(found) { return found }
  }

  n = @rank(position)
  proof {
    counts_grow(@bits(), position, end)
    counts_grow(@bits(), end, @size)
    if end == @size {
      padding_has_no_ones(@bits(), end.ceil_div(block_bits) * block_bits)
    }
  }

  if n >= @counts.ones_before(end.ceil_div(block_bits)) { return none }
  found = @select_one(n)
  proof counts_compare(@bits(), end, found)
  found
}

// Returns the last one in `start..=position`, which starts where a stretch does.
pub simd fn Crowded.previous_one(self, start: Size, position: Size) -> Int? {
  proved require start <= position < @size, start % stretch_bits == 0
  spec rank = ones_to(@bits(), position + 1)
  claim if result is some(found) { start <= found and is_nth(@bits(), true, rank - 1, found) }
  claim if result is none { ones_to(@bits(), start) == rank }
  claim never panics
  claim words_read() <= 11, offsets_read() == 0, entries_read() <= 32

  if @previous_in_word(position) is some(found) { return found }

  end = position / word_bits
  for index in reverse max(end - nearby_words, start / word_bits)..end {
    // The words so far had no one.
    invariant ones_to(@bits(), index * word_bits) == rank

    if @previous_in_word(index * word_bits + word_bits - 1) is some(found) { return found }
  }

  // The position itself doesn't hold a one, so its rank counts every candidate.
  n = @rank(position)
  proof {
    counts_grow(@bits(), end * word_bits, position)
    counts_grow(@bits(), position, @size)
  }

  if n <= @count_before(true, start) { return none }
  found = @select_one(n - 1)
  proof counts_compare(@bits(), found, start)
  found
}
