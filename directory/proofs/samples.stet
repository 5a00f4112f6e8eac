part of samples

// The items on each side of the nth bit.
spec fn Samples.low(self, n: Size) -> Int { @positions.all().get(n >> @shift) else 0 }
spec fn Samples.high(self, n: Size) -> Int { @positions.all().get((n >> @shift) + 1) else 0 }

spec fn Samples.interpolated(self, n: Size) -> Int {
  @low(n) + (((@high(n) - @low(n)) * (n & ((1 << @shift) - 1))) >> @shift)
}

proof fn extrapolation_is_beyond(last: Int, size: Int, from_last: Int, shift: Shift) {
  require 0 <= last < size, size - last <= 1 << 20, 0 < from_last <= 1 << shift

  spec item = last + ((size - last) << shift) / from_last
  claim is_beyond(last, item, size, from_last, shift)
  claim item - last <= 1 << 34
}

// The nth bit is between two items, which are at most 2^14 bits of its kind and ten stretches
// apart.
proof fn samples_surround(samples: Samples, n: Size) {
  require n < total_of(samples.bits, samples.bit)

  spec (bits, bit, shift) = (samples.bits, samples.bit, samples.shift)
  spec (low, end) = (samples.low(n), min(samples.high(n), bits.size))
  spec (rest, before) = (n & ((1 << shift) - 1), count_to(bits, bit, low))
  claim 0 <= n >> shift and (n >> shift) + 1 < samples.positions.all().size
  claim 0 <= low < end and n == before + rest
  claim before <= n < count_to(bits, bit, end) <= before + 16_384
  claim end - low <= 10 * 65_536
  claim samples.high(n) < bits.size
    or is_beyond(low, samples.high(n), bits.size, total_of(bits, bit) - before, shift)

  index = n >> shift
  split_at_sample(n, total_of(bits, bit), shift)
  unfold are_samples(samples.positions.all(), shift, bits, bit)
  prove is_nth(bits, bit, index << shift, low)

  counts_compare(bits, low, end)
  dense_bits_are_close(bits, bit, low, end)
}

proof fn share_is_less(width: Int, part: Int, whole: Int, limit: Int, shift: Shift) {
  require 0 < width, 0 <= part < whole <= 16_384, width * whole <= limit << shift, limit <= 1 << 20
  claim 0 <= width * part < 1 << 34 and 0 <= (width * part) >> shift < limit
}

proof fn guess_is_between(samples: Samples, n: Size) {
  require n < total_of(samples.bits, samples.bit)

  spec (low, high, rest) = (samples.low(n), samples.high(n), n & ((1 << samples.shift) - 1))
  claim 0 <= (high - low) * rest < 1 << 34
  claim low <= samples.interpolated(n) < min(high, samples.bits.size)

  (bits, bit, shift) = (samples.bits, samples.bit, samples.shift)
  samples_surround(samples, n)
  if high < bits.size {
    share_is_less(high - low, rest, 1 << shift, high - low, shift)
  } else {
    share_is_less(
      high - low,
      rest,
      total_of(bits, bit) - count_to(bits, bit, low),
      bits.size - low,
      shift,
    )
  }
}

// What a search needs of the blocks from `low` to `high`, which cover the positions `from..to`.
proof fn blocks_surround(bits: [Bool], bit: Bool, n: Int, from: Int, to: Int, low: Int, high: Int) {
  require 0 <= from < to, low == from / 256, high * 256 <= to <= high * 256 + 256
  require count_to(bits, bit, from)
    <= n
    < count_to(bits, bit, to)
    <= count_to(bits, bit, from) + 16_384
  claim count_to(bits, bit, low * 256) <= n < count_to(bits, bit, high * 256 + 256)
  claim every block in low + 1..=high {
    (n - count_to(bits, bit, block * 256)).abs() <= 16_384
  } by {
    counts_grow(bits, block * 256, to)
  }
}
