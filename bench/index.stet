// Times the whole work of a compact index: walks through a wavelet matrix, and then each query on
// large vectors of several densities. Each line ends with a checksum of its answers, so that two
// builds can be compared. Name some parts as arguments to run only those.
import random
import rankbits { BitVector }

const level_size = 50_000_000
const level_count = 8
const walk_count = 2_000_000
const billion = 1_000_000_000

type Part = wavelet | half | hundredth | scarce | runs | million

type Stopwatch { total: Duration = 0ms }

// Times some work, which returns a checksum of its answers.
inline fn Stopwatch.time(edit self, name: Str, count: Int, work: fn() -> Int) {
  start = Clock.monotonic()
  checksum = work()
  @record(name, count, checksum, Clock.monotonic() - start)
}

fn Stopwatch.record(edit self, name: Str, count: Int, checksum: Int, elapsed: Duration) {
  @total += elapsed
  each_ns = (F64(elapsed.micros()) * 1000.0 / F64(count)).to_fixed(1)
  total_ms = "{elapsed.ms()}".pad_start(5)
  Console.print("{name.pad_end(23)} {total_ms} ms {each_ns.pad_start(6)} ns each, sum {checksum}")
}

inline fn Stopwatch.build<E>(edit self, name: Str, make: fn() -> BitVector fails E) -> BitVector {
  start = Clock.monotonic()
  vector = make()
  @record("{name} build", vector.size / 64, vector.ones, Clock.monotonic() - start)
  Console.print("{name} takes {vector.space().total().with_commas()} bytes")
  vector
}

// Goes down the levels from a position, and back up to that position again.
fn walk(levels: [BitVector], start: Int) -> Int {
  var position = start, symbol = 0
  for level in levels {
    is_one = level.get(position) == true
    symbol = symbol * 2 + Int(is_one)
    position = if is_one {
      level.zeros + level.rank_ones(position)
    } else {
      level.rank_zeros(position)
    }
  }

  bottom = position
  for level in reverse levels {
    found = if symbol % 2 == 1 {
      level.select_one(position - level.zeros)
    } else {
      level.select_zero(position)
    }

    position = found else panic("a walk stays inside its levels")
    symbol /= 2
  }

  bottom + position
}

fn run_wavelet(edit watch: Stopwatch, edit rng: random.Rng) {
  var levels = List<BitVector>()
  for level in 0..level_count {
    chance = 1.0 / 3.0 + F64(level) / F64(level_count - 1) / 6.0
    bits = List.filled_by(level_size, _ => rng.chance(chance))
    levels.push(watch.build("level {level}", () => BitVector.from_bits(bits)))
  }

  watch.time("wavelet walk", walk_count * level_count * 2, () => {
    var checksum = 0
    for _ in 0..walk_count { checksum += walk(levels, rng.below(level_size)) }
    checksum
  })
}

inline fn ask(count: Int, limit: Int, edit rng: random.Rng, query: fn(Int) -> Int?) -> Int {
  var checksum = 0, local = rng
  for _ in 0..count { checksum += query(local.below(limit)) else -1 }
  rng = local
  checksum
}

fn ask_each_query(
  edit watch: Stopwatch,
  name: Str,
  vector: BitVector,
  count: Int,
  edit rng: random.Rng,
) {
  (size, ones, zeros) = (vector.size, vector.ones, vector.zeros)
  watch.time("{name} rank", count, () => ask(count, size, edit rng, at => vector.rank_ones(at)))
  watch.time(
    "{name} select_one",
    count,
    () => ask(count, ones, edit rng, n => vector.select_one(n)),
  )
  watch.time("{name} select_zero", count, () => {
    ask(count, zeros, edit rng, n => vector.select_zero(n))
  })

  watch.time("{name} next_one", count, () => ask(count, size, edit rng, at => vector.next_one(at)))
  watch.time("{name} previous_one", count, () => {
    ask(count, size, edit rng, at => vector.previous_one(at))
  })
}

fn run_half(edit watch: Stopwatch, name: Str, size: Size, count: Int, edit rng: random.Rng) {
  var words = List.filled_by(size / 64, _ => rng.next())
  vector = watch.build(name, () => BitVector.from_words(words.take(), size))
  ask_each_query(edit watch, name, vector, count, edit rng)
}

// One bit in `spacing` is set, on average.
fn run_positions(edit watch: Stopwatch, name: Str, spacing: Int, edit rng: random.Rng) {
  var positions = List<Int>(), at = -1
  loop {
    gap = (1.0 - rng.float()).ln() / (1.0 - 1.0 / F64(spacing)).ln()
    at += 1 + gap.to_int_clamped(0, billion)
    if at >= billion { break }
    positions.push(at)
  }

  vector = watch.build(name, () => BitVector.from_positions(positions, billion))
  ask_each_query(edit watch, name, vector, 5_000_000, edit rng)
  watch.time("{name} walk", vector.ones, () => {
    var checksum = 0, from = 0
    while vector.next_one(from) is some(position) {
      checksum += position
      from = position + 1
    }

    checksum
  })
}

// Runs of up to 260,000 bits, three quarters of them set, between gaps of up to 2.6 million.
fn run_runs(edit watch: Stopwatch, edit rng: random.Rng) {
  var words = List.filled(billion / 64, u64(0)), at = 0
  while at < words.size {
    end = min(at + 1 + rng.below(4096), words.size)
    for index in at..end { words[index] = rng.next() | rng.next() }
    at = end + rng.below(40_960)
  }

  vector = watch.build("runs", () => BitVector.from_words(words.take(), billion))
  ask_each_query(edit watch, "runs", vector, 5_000_000, edit rng)
}

fn main() {
  chosen = Env.args()
  var watch = Stopwatch {}
  for part in Part.all {
    if not chosen.is_empty() and not chosen.any(name => name == part.name) { continue }
    var rng = random.new(Int(part))
    match part {
      :wavelet => run_wavelet(edit watch, edit rng)
      :half => run_half(edit watch, "half", billion, 5_000_000, edit rng)
      :hundredth => run_positions(edit watch, "hundredth", 100, edit rng)
      :scarce => run_positions(edit watch, "scarce", 10_000, edit rng)
      :runs => run_runs(edit watch, edit rng)
      :million => run_half(edit watch, "million", 1_000_000, 20_000_000, edit rng)
    }
  }

  Console.print("total {watch.total.ms()} ms")
}
