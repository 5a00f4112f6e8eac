// The directory that answers select in crowded words, for one kind of bit. "Bits" in this file
// means the bits of that kind, which have to be at least one in 32.
//
// It keeps the position of every 2^k-th bit, and guesses that the others are evenly spread between.
// That takes so few samples that they stay in the cache, and a select can then fetch its counts and
// its words together, so it only waits for memory once.
import ./counts { Counts }
import ./halving { last_reached }
import ./metered { Entries, Words, entries_read, offsets_read, words_read }
import ./scan { select_in_block }
import ./words { block_bits }

// With samples at most 2^14 bits apart, `Counts.distance` is right everywhere between two of them.
const max_shift = 14

type Shift = Int where 0 <= it <= max_shift

// A select prefetches the words this far to each side of its guess.
const prefetch_reach = 128

// Samples are made closer until guesses are off by at most this on average, over a few trials.
const wanted_error = 80
const max_trials = 256

pub type Samples {
  // The position of every 2^shift-th bit. The last item is where the next would be, if the bits
  // went on at the same density, so it may be outside the words.
  positions: Entries<Size>,
  shift: Shift,
}

// Samples the `total` ones, or zeros, that are among the first `size` bits of `words`. It only
// makes more than `budget` samples if the widest spacing takes more.
pub fn Samples.new(
  words: Words,
  counts: Counts,
  bit: Bool,
  total: Size,
  size: Size,
  budget: Size,
) -> Samples {
  var samples = sample_every(max_shift, words, counts, bit, total, size)
  for shift in reverse 0..max_shift {
    if total == 0 or total.ceil_div(1 << shift) + 1 > budget { break }
    if samples.mean_error(words, counts, bit, total) <= wanted_error { break }
    samples = sample_every(shift, words, counts, bit, total, size)
  }

  samples
}

simd fn sample_every(
  shift: Shift,
  words: Words,
  counts: Counts,
  bit: Bool,
  total: Size,
  size: Size,
) -> Samples {
  var positions = List<Size>(), block = 0
  if total == 0 { return Samples { positions: Entries(positions), shift } }

  positions.reserve_exact(total.ceil_div(1 << shift) + 1)
  for n in 0..total by 1 << shift {
    block = counts.walk_to(bit, n, block)
    positions.push(position_in(words, counts, bit, n, block))
  }

  last = positions[positions.size - 1]
  from_last = total - ((positions.size - 1) << shift)
  positions.push(last + ((size - last) << shift) / from_last)
  Samples { positions: Entries(positions), shift }
}

simd fn Samples.mean_error(self, words: Words, counts: Counts, bit: Bool, total: Size) -> Int {
  trials = min(4 * @positions.count(), max_trials)
  var error = 0
  for trial in 1..=trials {
    // Multiples of the golden ratio are well spread, and don't fall into step with the samples.
    n = Int((u64(trial) *% 0x9e37_79b9_7f4a_7c15).mul_high(u64(total)))
    error += (@select(words, counts, bit, n) - @guess(n)).abs()
  }

  error / trials
}

pub fn Samples.bytes(self) -> Int { @positions.count() * 8 }

inline fn Samples.guess(self, n: Size) -> Int {
  high = @positions.at((n >> @shift) + 1)
  low = @positions.at(n >> @shift)
  low + (((high - low) * (n & ((1 << @shift) - 1))) >> @shift)
}

// Returns the position of the nth bit, which has to exist. The other arguments are the ones that
// this was built from.
pub inline fn Samples.select(self, words: Words, counts: Counts, bit: Bool, n: Size) -> Int {
  guess = @guess(n)
  words.prefetch((guess - prefetch_reach) >> 6)
  words.prefetch((guess + prefetch_reach) >> 6)
  block = counts.block_near(bit, n, guess >> 8) else return @search(words, counts, bit, n)
  position_in(words, counts, bit, n, block)
}

// Returns the position of the nth bit, wherever that is between its two samples.
simd fn Samples.search(self, words: Words, counts: Counts, bit: Bool, n: Size) -> Int {
  claim words_read() <= 4, offsets_read() == 0, entries_read() <= 19

  low = @positions.at(n >> @shift) / block_bits
  high = min(@positions.at((n >> @shift) + 1) / block_bits, counts.block_count() - 1)
  block = last_reached(low, u16(high - low), block => counts.distance(bit, block, n) >= 0)
  position_in(words, counts, bit, n, block)
}

// Returns the position of the nth bit, given the block that has it.
inline fn position_in(words: Words, counts: Counts, bit: Bool, n: Size, block: Int) -> Int {
  select_in_block(words, block, bit, counts.rank_in_block(bit, block, n))
}
