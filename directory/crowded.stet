// The words of a vector's crowded stretches, joined together, with a directory of their own. A
// position here is one in those words, and is the vector's too if no earlier stretch is listed.
import ./counts { Counts }
import ./metered { Words, entries_read, offsets_read, words_read }
import ./samples { Samples }
import ./words { block_bits, padded_word_count, stretch_bits, word_bits }

// Each kind of bit may have a sample for this many bits of the whole vector.
const bits_per_sample = 8192

// How many more words a search for a neighbor reads, before it turns to a rank and a select.
const nearby_words = 4

pub data Crowded {
  size: Size,
  ones: Size,
  // Any words past the last block are left over from listed stretches, and are never read.
  words: Words,
  counts: Counts,
  one_samples: Samples,
  zero_samples: Samples,
} where words.count() >= padded_word_count(size)

pub fn Crowded.new(
  take packed: List<u64>,
  size: Size,
  vector_size: Size,
  bits: ProofOnly<List<Bool>>,
) -> Crowded {
  require packed.size >= padded_word_count(size)

  counts = Counts(packed[..padded_word_count(size)], bits)
  words = Words(packed, bits)
  ones = counts.ones_before(counts.block_count())
  budget = vector_size / bits_per_sample
  one_samples = Samples(words, counts, true, ones, size, budget)
  zero_samples = Samples(words, counts, false, size - ones, size, budget)
  Crowded { size, ones, words, counts, one_samples, zero_samples }
}

pub fn Crowded.sample_bytes(self, bit: Bool) -> Int {
  if bit { @one_samples.bytes() } else { @zero_samples.bytes() }
}

pub inline fn Crowded.get(self, position: Size) -> Bool {
  (@words.at(position / word_bits) >> (position % word_bits)) & 1 == 1
}

pub inline fn Crowded.rank(self, position: Size) -> Int { @counts.rank(@words, position) }

// Counts the ones, or the zeros, before the start of a stretch.
pub inline fn Crowded.count_before(self, bit: Bool, start: Size) -> Int {
  ones = @counts.ones_before_stretch(start / stretch_bits)
  if bit { ones } else { start - ones }
}

// Returns the position of the nth one or zero, which has to exist.
pub inline fn Crowded.select(self, bit: Bool, n: Size) -> Int {
  if bit { @select_one(n) } else { @select_zero(n) }
}

// Each kind has its own copy of the vector code.
simd fn Crowded.select_one(self, n: Size) -> Int {
  claim words_read() <= 4, offsets_read() == 0, entries_read() <= 29

  @one_samples.select(@words, @counts, true, n)
}

simd fn Crowded.select_zero(self, n: Size) -> Int {
  claim words_read() <= 4, offsets_read() == 0, entries_read() <= 29

  @zero_samples.select(@words, @counts, false, n)
}

// Returns the first one at or after a position in the same word.
pub inline fn Crowded.next_in_word(self, position: Size) -> Int? {
  rest = @words.at(position / word_bits) >> (position % word_bits)
  if rest != 0 { position + rest.trailing_zeros() } else { none }
}

// Returns the last one at or before a position in the same word.
pub inline fn Crowded.previous_in_word(self, position: Size) -> Int? {
  rest = @words.at(position / word_bits) <<% (word_bits - 1 - position % word_bits)
  if rest != 0 { position - rest.leading_zeros() } else { none }
}

// Returns the first one in `position..end`, which ends where a stretch does.
pub simd fn Crowded.next_one(self, position: Size, end: Size) -> Int? {
  claim words_read() <= 11, offsets_read() == 0, entries_read() <= 33

  if @next_in_word(position) is some(found) { return found }

  first = position / word_bits + 1
  for index in first..min(first + nearby_words, end.ceil_div(word_bits)) {
    if @next_in_word(index * word_bits) is some(found) { return found }
  }

  n = @rank(position)
  if n < @counts.ones_before(end.ceil_div(block_bits)) { @select_one(n) } else { none }
}

// Returns the last one in `start..=position`, which starts where a stretch does.
pub simd fn Crowded.previous_one(self, start: Size, position: Size) -> Int? {
  claim words_read() <= 11, offsets_read() == 0, entries_read() <= 32

  if @previous_in_word(position) is some(found) { return found }

  end = position / word_bits
  for index in reverse max(end - nearby_words, start / word_bits)..end {
    if @previous_in_word(index * word_bits + word_bits - 1) is some(found) { return found }
  }

  // The position itself doesn't hold a one, so its rank counts every candidate.
  n = @rank(position)
  if n > @count_before(true, start) { @select_one(n - 1) } else { none }
}
