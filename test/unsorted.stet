// Times building from positions that are out of order or repeated, against sorting them, dropping
// the repeats and then building.
import random
import rankbits { BitVector }

// Other work on the machine can slow any one round, so each side gets its best of several.
const min_rounds = 3
const max_rounds = 10

fn is_fast_enough(name: Str, positions: [Int], size: Size) -> Bool {
  var direct = forever, by_hand = forever
  for round in 1..=max_rounds {
    var sorted = copy positions
    start = Clock.monotonic()
    vector = BitVector.from_positions(positions, size)
    middle = Clock.monotonic()
    sorted.sort()
    sorted.dedup()
    expected = BitVector.from_positions(sorted, size)
    (direct, by_hand) = (min(direct, middle - start), min(by_hand, Clock.monotonic() - middle))
    if vector.save() != expected.save() {
      Console.print("{name} gives the wrong bits")
      return false
    }

    if round >= min_rounds and direct <= by_hand * 2 { break }
  }

  Console.print("{name} takes {direct.ms()} ms, and {by_hand.ms()} ms by hand")
  direct <= by_hand * 2
}

fn is_huge_shuffle_right() -> Bool {
  size = 100_000_000_000
  var positions = List.filled_by(10_000_000, n => n * 10_000), rng = random.new(1)
  rng.shuffle(edit positions)
  vector = BitVector.from_positions(positions, size)
  vector.ones == 10_000_000
    and vector.select_one(9_999_999) == 99_999_990_000
    and is_fast_enough("ten million shuffled", positions, size)
}

// Sorting by hand is quickest where there's little to do, so most of these are nearly in order.
type Order = shuffled | falling | one_stray | two_runs | doubled | doubled_with_stray

fn arranged(rising: [Int], order: Order, edit rng: random.Rng) -> List<Int> {
  doubled = List.filled_by(2 * rising.size, n => rising[n / 2])
  match order {
    :shuffled => {
      var positions = copy rising
      rng.shuffle(edit positions)
      positions
    }
    :falling => rising.reversed()
    :one_stray => rising + [0]
    :two_runs =>
      rising.filter(position => position % 2 == 0) + rising.filter(position => position % 2 == 1)
    :doubled => doubled
    :doubled_with_stray => doubled + [0]
  }
}

fn main() -> u8 {
  var status: u8 = if is_huge_shuffle_right() { 0 } else { 1 }, rng = random.new(2)

  // These go from under one position in a stretch to crowded ones.
  for spacing in [100_000, 20_000, 5000, 1000, 300, 200, 100, 40, 20, 8] {
    count = min(1_000_000, 10_000_000_000 / spacing)
    rising = List.filled_by(count, n => n * spacing + rng.below(spacing))
    for order in Order.all {
      positions = arranged(rising, order, edit rng)
      if not is_fast_enough("one in {spacing}, {order.name},", positions, count * spacing) {
        status = 1
      }
    }
  }

  status
}
