# rankbits

A frozen bit vector for compact indexes, as a Stet package. It counts the ones before any position (*rank*) and finds the nth one or zero (*select*) in constant time, with a directory that's about 7% of the size of the bits.

Add it to your project with `stet add PATH/TO/THIS/FOLDER local/rankbits`, and then:

```stet
import local/rankbits { BitVector }

fn main() {
  bits = BitVector.from_positions([2, 3, 11, 700], 1000)
  Console.print("{bits.rank_ones(11)}")  // 2, for the ones at 2 and 3
  if bits.select_one(2) is some(position) { Console.print("{position}") }  // 11
  if bits.select_zero(2) is some(position) { Console.print("{position}") }  // 4
  if bits.next_one(12) is some(position) { Console.print("{position}") }  // 700
  Console.print("{bits.space()}")  // A table of bytes
}
```

demo/main.stet uses it to index the lines of a text. Build that with `stet build demo/main.stet -o tmp/demo`, and run `tmp/demo`.

## Calls

Positions and n count from 0. A query takes any Int, and outside the vector there are neither ones nor zeros.

| Call | What it gives | Words of bits read, at most |
|-|-|-|
| `BitVector.from_bits(bools)` | A vector with those bits | |
| `BitVector.from_positions(positions, size)` | A vector with ones there, in any order and with repeats. It fails if one is outside `0..size`. | |
| `BitVector.from_words(words, size)` | A vector that takes over a `List<u64>`, lowest bit first, and ignores the rest of the last word. It fails unless there are just enough words. | |
| `size`, `ones`, `zeros` | How many bits, ones and zeros it has | |
| `get(position)` | The bit, or none outside the vector | 1 |
| `rank_ones(position)`, `rank_zeros(position)` | How many come before the position | 4, `rank_scan_limit` |
| `select_one(n)`, `select_zero(n)` | The position of the nth, or none | 8, `select_scan_limit` |
| `next_one(position)`, `previous_one(position)` | The nearest one at or after, or at or before, or none | 12, `neighbor_scan_limit` |
| `space()` | The bytes of each part, with `directory()` and `total()`, and how many stretches got each layout. It prints as a table. | |

A vector always stores all of its bits, so it takes `size / 8` bytes even if few are set. Check a size that comes from outside before you build with it.

## How it works

**Rank** has two layers of counts: a whole count for every 65,536 bits, and 16 bits for every block of 512. It reads one of each, and counts from the nearer end of the block.

**Select** cuts the ones into stretches of 8,192, and does the same for the zeros.
- A stretch where fewer than one bit in 2,048 is set lists their positions, so a select reads the answer and scans nothing. Density is measured over whole blocks, up to where the next stretch starts.
- Any other stretch samples the block of every 2^k-th one, where k puts samples 1,024 to 2,048 bits apart on average. A select reads two samples, compares eight block counts at once, and scans one block. Where the ones are clumped, it first halves the gap between the samples, at most 13 times. So it reads at most 25 entries of the directory.

The directory never takes more than a tenth of the bits' size, plus 128 bytes.

## Speed

These are for random queries on random bits, half of them set, on one core of a recent Xeon server. To measure your own machine, build with `stet build bench/main.stet -o tmp/bench`, and run `tmp/bench 1000000000`.

| Bits | Build from words | Rank | Select |
|-|-|-|-|
| A million | under 1 ms | 5 to 9 ns | 25 to 40 ns |
| A billion | 45 ms | 35 ns | 130 ns |

## What's proved, and what's tested

Proved:
- Rank, select and the searches for a neighbor always end. The compiler also checks that they never allocate.
- The limit of 13 halvings always leaves a range that's small enough for the last comparison.
- A select gives none exactly when n is negative, or isn't below the vector's count of ones or zeros.
- `from_positions` and `from_words` fail in exactly the cases above.
- Given a stretch's count and span, its layout follows the density rule above. Measuring those two is only tested.

Only tested:
- That the answers are right, including that the rank of the nth one or zero is n and that padding never counts. They're compared with plain counts and lists at every position of generated vectors, around each rare bit of lopsided ones with tens of millions of bits, and at a sample of positions in vectors of 4.4 billion.
- The limits on words read. The tests invert all the words that a query shouldn't need, and expect the same answers.
- The space report, and the limit on the directory's size.

Indexes into the directory are checked at run time.
