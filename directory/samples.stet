// The directory that answers select in crowded words, for one kind of bit. "Bits" in this file
// means the bits of that kind, which have to be at least one in 32.
//
// It keeps the position of every 2^k-th bit, and guesses that the others are evenly spread between.
// That takes so few samples that they stay in the cache, and a select can then fetch its counts and
// its words together, so it only waits for memory once.
part proofs/samples

import ./counts { Counts }
import ./halving { last_reached }
import ./metered { Entries, Words, entries_read, offsets_read, words_read }
import ./model {
  count_is_rounded_up, count_to, counts_compare, counts_grow, dense_bits_are_close, is_block_of,
  is_dense, is_nth, sample_count, split_at_sample, total_of,
}
import ./scan { select_in_block }
import ./words { block_bits, block_shift, word_shift }

// With samples at most 2^14 bits apart, a distance between two of them fits in an i16.
const max_shift = 14

type Shift = Int where 0 <= it <= max_shift

// A select prefetches the words this far to each side of its guess.
const prefetch_reach = 128

// Samples are made closer until guesses are off by at most this on average, over a few trials.
const wanted_error = 80
const max_trials = 256

pub type Samples {
  // The position of every 2^shift-th bit. The last item is where the next would be, if the bits
  // went on at the same density, so it may be outside the words.
  positions: Entries<Size>,
  shift: Shift,
  pub readonly bits: ProofOnly<List<Bool>>,
  pub readonly bit: ProofOnly<Bool>,
}
  claim is_dense(@bits) and @bits.size <= 1 << 54
  claim are_samples(@positions.all(), @shift, @bits, @bit)

spec fn are_samples(positions: [Size], shift: Shift, bits: [Bool], bit: Bool) -> Bool {
  opaque
  total = total_of(bits, bit)
  last = positions.size - 2
  positions.size == sample_count(total, shift)
    and (every index in 0..=last { is_nth(bits, bit, index << shift, positions[index]) })
    and (last < 0
      or is_beyond(positions[last], positions[last + 1], bits.size, total - (last << shift), shift))
}

// The item after the last sample is past the end, but not so far that a guess could be.
spec fn is_beyond(last: Int, item: Int, size: Int, from_last: Int, shift: Shift) -> Bool {
  size <= item and (item - last) * from_last <= (size - last) << shift
}

// Samples the `total` ones, or zeros, that are among the first `size` bits of `words`. It only
// makes more than `budget` samples if the widest spacing takes more.
pub fn Samples.new(
  words: Words,
  counts: Counts,
  bit: Bool,
  total: Size,
  size: Size,
  budget: Size,
) -> Samples {
  proved require words.bits == counts.bits, is_dense(words.bits)
  proved require size == words.bits.size, total == total_of(words.bits, bit)
  claim result.bits == words.bits and result.bit == bit
  claim result.bytes() <= 8 * max(budget, sample_count(total, 14))
  claim never panics

  var samples = sample_every(max_shift, words, counts, bit, total, size)
  for shift in reverse 0..max_shift {
    if total == 0 or total.ceil_div(1 << shift) + 1 > budget { break }
    if samples.mean_error(words, counts, bit, total) <= wanted_error { break }
    samples = sample_every(shift, words, counts, bit, total, size)
  }

  samples
}

simd fn sample_every(
  shift: Shift,
  words: Words,
  counts: Counts,
  bit: Bool,
  total: Size,
  size: Size,
) -> Samples {
  proved require words.bits == counts.bits, is_dense(words.bits)
  proved require size == words.bits.size, total == total_of(words.bits, bit)
  claim result.bits == words.bits and result.bit == bit
  claim result.bytes() == 8 * sample_count(total, shift)
  claim never panics

  var positions = List<Size>(), block = 0
  if total == 0 {
    return Samples { positions: Entries(positions), shift, bits: words.bits, bit: proof_only(bit) }
  }

  positions.reserve_exact(total.ceil_div(1 << shift) + 1)
  proof count_is_rounded_up(total, shift)
  for index in 0..total.ceil_div(1 << shift) {
    invariant positions.size == index
    invariant every done in 0..index { is_nth(words.bits, bit, done << shift, positions[done]) }
    invariant if index == 0 {
      block == 0
    } else {
      is_block_of(words.bits, bit, (index - 1) << shift, block)
    }

    proof {
      counts_grow(words.bits, block * block_bits, block * block_bits + block_bits)
    }

    n = index << shift
    block = counts.walk_to(bit, n, block)
    positions.push(position_in(words, counts, bit, n, block))
  }

  last = positions[positions.size - 1]
  from_last = total - ((positions.size - 1) << shift)
  proof {
    dense_bits_are_close(words.bits, bit, last, size)
    extrapolation_is_beyond(last, size, from_last, shift)
  }

  positions.push(last + ((size - last) << shift) / from_last)

  Samples { positions: Entries(positions), shift, bits: words.bits, bit: proof_only(bit) }
}

simd fn Samples.mean_error(self, words: Words, counts: Counts, bit: Bool, total: Size) -> Int {
  proved require @are_of(words, counts, bit), total == total_of(@bits, bit), total > 0
  claim never panics

  trials = min(4 * @positions.count(), max_trials)
  proof unfold are_samples(@positions.all(), @shift, @bits, @bit)
  var error = 0
  for trial in 1..=trials {
    invariant 0 <= error <= (trial - 1) << 54

    // Multiples of the golden ratio are well spread, and don't fall into step with the samples.
    n = Int((u64(trial) *% 0x9e37_79b9_7f4a_7c15).mul_high(u64(total)))
    error += (@select(words, counts, bit, n) - @guess(n)).abs()
  }

  error / trials
}

pub spec fn Samples.are_of(self, words: Words, counts: Counts, bit: Bool) -> Bool {
  @bits == words.bits and @bits == counts.bits and @bit == bit
}

pub fn Samples.bytes(self) -> Int { @positions.count() * 8 }

// The same, for a `proved require`, which can't call code.
pub spec fn Samples.spec_bytes(self) -> Int { @positions.all().size * 8 }

inline fn Samples.guess(self, n: Size) -> Int {
  proved require n < total_of(@bits, @bit)
  claim 0 <= result < @bits.size
  claim (n - count_to(@bits, @bit, result)).abs() <= 16_384
  claim words_read() == 0, offsets_read() == 0, entries_read() <= 2
  claim never panics

  high = @positions.at((n >> @shift) + 1)
  low = @positions.at(n >> @shift)
  proof {
    guess_is_between(self, n)
    counts_grow(@bits, low, @interpolated(n))
    counts_grow(@bits, @interpolated(n), min(high, @bits.size))
  }

  low + (((high - low) * (n & ((1 << @shift) - 1))) >> @shift)
}

// Returns the position of the nth bit.
pub inline fn Samples.select(self, words: Words, counts: Counts, bit: Bool, n: Size) -> Int {
  proved require @are_of(words, counts, bit), n < total_of(@bits, bit)
  claim is_nth(@bits, bit, n, result)
  claim words_read() <= 4, offsets_read() == 0, entries_read() <= 29
  claim never panics

  guess = @guess(n)
  words.prefetch((guess - prefetch_reach) >> word_shift)
  words.prefetch((guess + prefetch_reach) >> word_shift)
  proof counts_grow(@bits, (guess >> block_shift) * block_bits, guess)
  block = counts.block_near(bit, n, guess >> block_shift) else return @search(words, counts, bit, n)
  position_in(words, counts, bit, n, block)
}

// Returns the position of the nth bit, wherever that is between its two samples.
simd fn Samples.search(self, words: Words, counts: Counts, bit: Bool, n: Size) -> Int {
  proved require @are_of(words, counts, bit), n < total_of(@bits, bit)
  claim is_nth(@bits, bit, n, result)
  claim never panics
  claim words_read() <= 4, offsets_read() == 0, entries_read() <= 19

  low = @positions.at(n >> @shift) / block_bits
  high = min(@positions.at((n >> @shift) + 1) / block_bits, counts.block_count() - 1)
  proof {
    samples_surround(self, n)
    blocks_surround(@bits, bit, n, @low(n), min(@high(n), @bits.size), low, high)
  }

  block = last_reached(low, u16(high - low), block => counts.distance(bit, block, n) >= 0)
  position_in(words, counts, bit, n, block)
}

// Returns the position of the nth bit, given the block that has it.
inline fn position_in(words: Words, counts: Counts, bit: Bool, n: Size, block: Int) -> Int {
  proved require words.bits == counts.bits
  proved require n < total_of(words.bits, bit), is_block_of(words.bits, bit, n, block)
  claim is_nth(words.bits, bit, n, result)
  claim words_read() <= 4, offsets_read() == 0, entries_read() <= 1
  claim never panics

  position = select_in_block(words, block, bit, counts.rank_in_block(bit, block, n))

  // Padding is never found, since all of the vector's own bits come before it.
  proof counts_compare(words.bits, words.bits.size, position)
  position
}
