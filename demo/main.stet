// Indexes the lines of a text with one bit for each byte, which is set where a line starts. Rank
// then turns an offset into a line number, and select turns a line number into an offset.
import rankbits { BitVector }

const poem = """
  The fog comes
  on little cat feet.
  It sits looking
  over harbor and city
  on silent haunches
  and then moves on.
  """

fn main() {
  is_start = List.filled_by(poem.size, offset => offset == 0 or poem[offset - 1] == '\n')
  starts = BitVector.from_bits(is_start)
  Console.print("{starts.size} bytes in {starts.ones} lines")

  if poem.find_bytes("harbor") is some(offset) and starts.previous_one(offset) is some(start) {
    Console.print("harbor is at line {starts.rank_ones(offset + 1)}, column {offset - start + 1}")
  }

  if starts.select_one(1) is some(start) {
    end = starts.next_one(start + 1) else poem.size
    Console.print("the second line is: {poem[start..end].trim_end()}")
  }

  // A larger vector, with a crowd of ones and then a long scatter of them.
  crowd = List.filled_by(100_000, n => n * 3)
  scatter = List.filled_by(20_000, n => 300_000 + n * 4000)
  vector = BitVector.from_positions(crowd + scatter, 81_000_000)
  Console.print("\n{vector.ones.with_commas()} ones among {vector.size.with_commas()} bits take:")
  Console.print("{vector.space()}")
}
