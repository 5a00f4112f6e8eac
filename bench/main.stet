// Times building, each query, saving, loading and resizing, on vectors of several shapes. Its
// argument is the number of bits.
import random
import rankbits { BitVector }

const query_count = 1_000_000

// In `clumps`, a few full words come between long gaps. In `lumpy`, the density jumps every few
// thousand bits, as it does in the index of a text. In `patchy`, half of the regions are scarce.
// The last two are just under one bit in 32, where lists are longest: in `long_lists` the ones are
// scattered, and in `long_runs` each stretch has them all together.
type Shape =
  | half
  | twentieth
  | thin
  | scarce
  | packed
  | clumps
  | lumpy
  | patchy
  | long_lists
  | long_runs

fn words_of(shape: Shape, size: Size, edit rng: random.Rng) -> List<u64> {
  List.filled_by(size.ceil_div(64), index => match shape {
    :half => rng.next()
    :twentieth => one_of_64(edit rng) | one_of_64(edit rng) | one_of_64(edit rng)
    :thin => u64(Int(rng.chance(0.64))) << rng.below(64)
    :scarce => u64(Int(rng.chance(0.0064))) << rng.below(64)
    :packed => ~(u64(Int(rng.chance(0.64))) << rng.below(64))
    :clumps => if index % 100_000 < 64 { u64.max_value() } else { 0 }
    :lumpy => if coin(index / 50) { rng.next() | rng.next() } else { one_of_64(edit rng) }
    :patchy => if coin(index / 3000) { rng.next() } else { one_of_64(edit rng) }
    :long_lists => if index % 32 > 0 { one_of_64(edit rng) | one_of_64(edit rng) } else { 0 }
    :long_runs => if index % 1024 < 31 { u64.max_value() } else { 0 }
  })
}

fn one_of_64(edit rng: random.Rng) -> u64 { u64(1) << rng.below(64) }

// A toss that's always the same for one region.
fn coin(region: Int) -> Bool {
  var rng = random.new(region)
  rng.chance(0.5)
}

// Returns the best mean time of three rounds, with arguments that are drawn from `0..limit`.
inline fn time_query(limit: Int, edit rng: random.Rng, query: fn(Int) -> Int?) -> Text {
  arguments = List.filled_by(query_count, _ => rng.below(max(limit, 1)))
  var best = forever, checksum = 0
  for _ in 0..3 {
    start = Clock.monotonic()
    for argument in arguments { checksum +%= query(argument) else -1 }
    best = min(best, Clock.monotonic() - start)
  }

  // Using the answers keeps the compiler from dropping the work.
  if checksum == Int.min_value() { Log.line("an unlikely checksum") }
  "{(F64(best.micros()) * 1000.0 / F64(query_count)).to_fixed(1)} ns"
}

// Returns the best time of three calls, each of which gives the size of what it made or read.
inline fn time_call<E>(call: fn() -> Int fails E) -> Text {
  var best = forever
  for _ in 0..3 {
    start = Clock.monotonic()
    if call() == 0 { Log.line("an empty result") }
    best = min(best, Clock.monotonic() - start)
  }

  "{(F64(best.micros()) / 1000.0).to_fixed(2)} ms"
}

fn time_load(vector: BitVector) -> Text {
  saved = vector.save()
  time_call(() => BitVector.load(saved).1)
}

fn print_row(cells: [Text]) {
  Console.print(cells.map(cell => cell.pad_start(12)).join(""))
}

fn main() -> u8 {
  if Env.args() is [argument] and argument.to_int() is some(size) and size > 0 {
    print_timings(size)
    return 0
  }

  Log.line("usage: bench NUMBER_OF_BITS")
  2
}

fn print_timings(size: Size) {
  print_row([
    "shape", "build", "space", "rank_ones", "select_one", "select_zero", "next_one", "save", "load",
    "resize",
  ])
  var rng = random.new(1)
  for shape in Shape.all {
    words = words_of(shape, size, edit rng)
    start = Clock.monotonic()
    vector = BitVector.from_words(words, size)
    build_time = Clock.monotonic() - start
    print_row([
      shape.name,
      "{build_time.ms()} ms",
      "{(100.0 * F64(vector.space().total() * 8) / F64(size)).to_fixed(1)}%",
      time_query(size, edit rng, position => vector.rank_ones(position)),
      time_query(vector.ones, edit rng, n => vector.select_one(n)),
      time_query(vector.zeros, edit rng, n => vector.select_zero(n)),
      time_query(size, edit rng, position => vector.next_one(position)),
      time_call(() => vector.save().size),
      time_load(vector),
      time_call(() => vector.resized(size + 1000).size),
    ])
  }
}
