// Checks vectors whose positions and counts pass 2^32, against answers that come from arithmetic.
// Each has one rare bit in every `period`, starting at position 0.
import rankbits { BitVector }

const size = 4_400_000_123

fn vector_with_rare(bit: Bool, period: Size) -> BitVector {
  var words = List.filled(size.ceil_div(64), if bit { 0 } else { u64.max_value() })
  for position in 0..size by period { words[position / 64] ^= u64(1) << (position % 64) }
  BitVector.from_words(words, size)
}

fn rank(vector: BitVector, bit: Bool, position: Int) -> Int {
  if bit { vector.rank_ones(position) } else { vector.rank_zeros(position) }
}

fn select(vector: BitVector, bit: Bool, n: Int) -> Int? {
  if bit { vector.select_one(n) } else { vector.select_zero(n) }
}

fn is_right_at(vector: BitVector, rare_bit: Bool, period: Size, position: Int) -> Bool {
  rare_before = position.ceil_div(period)
  is_rare = position % period == 0
  bit = is_rare == rare_bit
  n = if is_rare { rare_before } else { position - rare_before }
  rank(vector, bit, position) == n
    and select(vector, bit, n) == position
    and (not rare_bit or has_right_neighbors(vector, period, position))
}

fn has_right_neighbors(vector: BitVector, period: Size, position: Int) -> Bool {
  next = position.round_up(period)
  vector.previous_one(position) == position - position % period
    and vector.next_one(position) == (if next < size { next } else { none })
}

fn is_right(vector: BitVector, rare_bit: Bool, period: Size) -> Bool {
  for distance in 0..size by 4999 {
    position = size - 1 - distance
    for at in [position, position - position % period] {
      if not is_right_at(vector, rare_bit, period, at) {
        Log.line("wrong answer at {at}, with period {period}")
        return false
      }
    }
  }

  space = vector.space()
  Console.print("{space}")
  if space.directory() > size / 8 / 10 {
    Log.line("the directory is too large, with period {period}")
    return false
  }

  true
}

// Doubles the vector's size, and then cuts the copy back.
fn resizes_right(vector: BitVector, rare_bit: Bool, period: Size) -> Bool {
  longer = vector.resized(2 * size)
  longer.ones == vector.ones
    and longer.select_zero(vector.zeros) == size
    and longer.select_zero(longer.zeros - 1) == 2 * size - 1
    and is_right(longer.resized(size), rare_bit, period)
}

fn main() -> u8 {
  // The first two list their rare bits, and the last keeps its words.
  for (rare_bit, period) in [(true, 1001), (false, 5003), (true, 31)] {
    vector = vector_with_rare(rare_bit, period)
    if not is_right(vector, rare_bit, period) { return 1 }

    saved = vector.save()
    (loaded, used) = BitVector.load(saved)
    if used != saved.size or not is_right(loaded, rare_bit, period) {
      Log.line("the loaded vector is wrong, with period {period}")
      return 1
    }

    if not resizes_right(loaded, rare_bit, period) {
      Log.line("the resized vector is wrong, with period {period}")
      return 1
    }
  }

  0
}
