// Compares the space report with the memory that vectors really hold, however they were built. The
// claims only count a list's items, so this is what notices one that keeps spare capacity.
import rankbits { BitVector }
import runtime
import tasks

// Just past a power of two, where a list that grew by doubling has the most to spare.
const stretch_count = 17
const word_count = stretch_count * 1024
const size = word_count * 64

// Each case builds vectors until they report this much, since memory is handed out in large pieces.
const bytes_per_case = 24_000_000

// The allocator rounds a list's size up, by as much as a quarter. Doubling would add over 80%.
const max_percent = 140

type Source =
  | bits
  | sorted_positions
  | unsorted_positions
  | pushed_words
  | truncated_words
  | saved_bytes
  | longer_vector

type Shape = crowded | listed | mostly_crowded | mostly_empty

fn words_of(shape: Shape) -> List<u64> {
  crowded: u64 = 0b111
  List.filled_by(word_count, index => match shape {
    :crowded => crowded
    :listed => 1
    :mostly_crowded => if index < 9 * 1024 { crowded } else { 0 }
    :mostly_empty => if index < 3 * 1024 { crowded } else { 0 }
  })
}

// The same bits, in each form that a vector can be built from.
data Inputs { words: List<u64>, bits: List<Bool>, positions: List<Int> }

fn Inputs.new(shape: Shape) -> Inputs {
  words = words_of(shape)
  bits = List.filled_by(size, position => (words[position / 64] >> (position % 64)) & 1 == 1)
  positions = List.filled_by(size, position => Int(position)).filter(position => bits[position])
  Inputs { words, bits, positions }
}

fn Inputs.build(self, source: Source) -> BitVector {
  match source {
    :bits => BitVector.from_bits(@bits)
    :sorted_positions => BitVector.from_positions(@positions, size)
    :unsorted_positions => BitVector.from_positions(@positions.reversed(), size)
    :pushed_words => {
      var words = List<u64>()
      for word in @words { words.push(word) }
      BitVector.from_words(words, size)
    }
    :truncated_words => {
      var words = @words.repeat(3)
      words.truncate(word_count)
      BitVector.from_words(words, size)
    }
    :saved_bytes => BitVector.load(BitVector.from_words(@words, size).save()).0
    :longer_vector => BitVector.from_words(@words.repeat(2), 2 * size).resized(size)
  }
}

fn memory_in_use() -> Int {
  // The runtime's figure can be 10 ms old.
  _ = tasks.sleep(30ms)
  runtime.read(:memory) else panic("a native program knows its memory")
}

fn main() -> u8 {
  // Every vector is kept to the end, so that a case can't hide in what an earlier one freed.
  var vectors = List<BitVector>(), status: u8 = 0
  for shape in Shape.all {
    inputs = Inputs(shape)
    for source in Source.all {
      before = memory_in_use()
      var reported = 0
      while reported < bytes_per_case {
        vector = inputs.build(source)
        reported += vector.space().total()
        vectors.push(vector)
      }

      percent = (memory_in_use() - before) * 100 / reported
      Console.print("{shape.name} from {source.name} holds {percent}% of what it reports")
      if percent > max_percent { status = 1 }
    }
  }

  Console.print("{vectors.size} vectors")
  status
}
