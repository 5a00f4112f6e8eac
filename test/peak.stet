// Measures the most memory that building from sorted positions takes beyond its input. Each shape
// gets a process of its own, so that it can't hide in what an earlier one freed.
import exec
import io
import rankbits { BitVector }
import settings

// Ones at the multiples of `step` below `end`, with each position given `repeats` times.
table Shape        | size: Size      | end: Size       | step: Size | repeats: Size {
  every_20th       | 1_000_000_000   | 1_000_000_000   | 20         | 1
  every_40th       | 1_000_000_000   | 1_000_000_000   | 40         | 1
  crowded_at_first | 1_000_000_000   | 400_000_000     | 4          | 1
  all_repeated     | 1_000_000_000   | 1_000_000_000   | 100        | 7
  one_repeated     | 1_000_000_000   | 1               | 1          | 30_000_000
  few_in_each      | 100_000_000_000 | 100_000_000_000 | 10_000     | 1
  most_are_empty   | 100_000_000_000 | 100_000_000_000 | 10_000_000 | 1
}

const status_file = "/proc/self/status"

fn status_bytes(name: Str) -> Int {
  status = io.read_text(status_file)
  line = status.lines().first_where(line => line.starts_with(name)) else panic("Linux gives this")
  (line.words().get(1)?.to_int() else panic("it's a number of KiB")) * 1024
}

fn is_within_limit(shape: Shape) -> Bool {
  ones = shape.end / shape.step
  positions = List.filled_by(ones * shape.repeats, n => n / shape.repeats * shape.step)
  before = status_bytes("VmRSS")
  vector = BitVector.from_positions(positions, shape.size)
  (peak, total) = (status_bytes("VmHWM") - before, vector.space().total())
  Console.print("{shape.name} peaks at {peak / 1_000_000} MB, and reports {total / 1_000_000} MB")
  vector.ones == ones and peak <= total * 4 / 3 + 16_000_000
}

fn main() -> u8 {
  if Env.args() is [argument] and argument.to_int() is some(index) {
    return if is_within_limit(Shape.all[index]) { 0 } else { 1 }
  }

  if not io.exists(status_file) {
    skip_file = settings.path("SKIP_FILE") else panic("stet test names this file")
    io.save(skip_file, "only Linux reports the peak of memory")
    return 0
  }

  var status: u8 = 0
  for shape in Shape.all {
    run = exec.run("/proc/self/exe {Int(shape)}")
    io.write_stdout(run.unchecked_output + run.error)
    if run.status is not :exited(0) { status = 1 }
  }

  status
}
