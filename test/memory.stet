// Compares the space report with the memory that vectors really hold, which only a built program
// can measure.
import rankbits { BitVector }
import runtime
import tasks

fn memory_in_use() -> Int {
  // The runtime's figure can be 10 ms old.
  _ = tasks.sleep(30ms)
  runtime.read(:memory) else panic("a native program knows its memory")
}

fn main() -> u8 {
  before = memory_in_use()
  vectors = List.filled_by(1000, _ => {
    var words = List<u64>()
    for _ in 0..4100 { words.push(0x5555) }
    BitVector.from_words(words, 4100 * 64)
  })

  held = memory_in_use() - before
  reported = vectors.sum(vector => vector.space().total())
  Console.print("held {held}, reported {reported}")
  if held <= reported * 105 / 100 { 0 } else { 1 }
}
