# rankbits

A frozen bit vector for compact indexes, as a Stet package. It counts the ones before any position (*rank*) and finds the nth one or zero (*select*) in constant time, with a directory that's about 7% of the size of the bits. Where ones or zeros are scarce, it stores only their positions.

Add it to your project with `stet add PATH/TO/THIS/FOLDER local/rankbits`, and then:

```stet
import local/rankbits { BitVector }

fn main() {
  bits = BitVector.from_positions([2, 3, 11, 700], 1000)
  Console.print("{bits.rank_ones(11)}")  // 2, for the ones at 2 and 3
  if bits.select_one(2) is some(position) { Console.print("{position}") }  // 11
  if bits.select_zero(2) is some(position) { Console.print("{position}") }  // 4
  if bits.next_one(12) is some(position) { Console.print("{position}") }  // 700
  Console.print("{bits.space()}")  // A table of bytes
}
```

demo/main.stet uses it to index the lines of a text. Build that with `stet build demo/main.stet -o tmp/demo`, and run `tmp/demo`.

## Calls

Positions and n count from 0. A query takes any Int, and outside the vector there are neither ones nor zeros.

| Call | What it gives |
|-|-|
| `BitVector.from_bits(bools)` | A vector with those bits |
| `BitVector.from_positions(positions, size)` | A vector with ones there, in any order and with repeats. It fails if one is outside `0..size`. |
| `BitVector.from_words(words, size)` | A vector that takes over a `List<u64>`, lowest bit first, and ignores the rest of the last word. It fails unless there are just enough words. It also takes a `copy_limit` (below). |
| `resized(size)` | A new vector of that size, with the same bits as far as they go, and then zeros. The original is unchanged. It takes about 73 ms for a billion bits with half set. |
| `size`, `ones`, `zeros` | How many bits, ones and zeros it has |
| `get(position)` | The bit, or none outside the vector |
| `rank_ones(position)`, `rank_zeros(position)` | How many come before the position |
| `select_one(n)`, `select_zero(n)` | The position of the nth, or none |
| `next_one(position)`, `previous_one(position)` | The nearest one at or after, or at or before, or none |
| `space()` | The bytes of each part, with `directory()` and `total()`, and how many stretches got each layout. It prints as a table. |
| `save()` | The vector as bytes, in the saved form (below) |
| `BitVector.load(bytes)` | The vector that's saved at the front of the bytes, and how many bytes it used. It fails with a `LoadError`. It also takes a `max_size` in bits (below). |

No query reads more than this, whatever the vector's size, density or layouts.

| Query | Words of crowded stretches | Positions of listed stretches, four to a word | Entries of the directory |
|-|-|-|-|
| `get` | 1 | 28 | 4 |
| A rank | 4 | 27 | 4 |
| A select | 8 | 27 | 52 |
| A search for a neighbor | 12 | 82 | 61 |

Each number is a constant. A select's are `select_scan_limit`, `select_list_limit` and `select_directory_limit`, and the others begin with `get_`, `rank_` and `neighbor_`.

Even a vector with no ones takes about `size / 600` bytes. Check a size that comes from outside before you build or resize with it.

If its positions are in order, with or without repeats, `from_positions` peaks at no more than a third over the vector's `total()`, plus 16 MB, beyond your input. If they're out of order or repeated, it takes at most twice as long as sorting them, dropping the repeats and then building, and usually about as long or less.

`from_words` copies out the words that it needs and frees your list, if they take at most `copy_limit` bytes. That's 32 MiB unless you pass it. Past the limit it keeps the list where it can, so as not to hold the bits twice, and it always does if no stretch is listed. The list's spare capacity then stays too, and **neither `space()` nor the limits on space count it.** So raise the limit for a large list that you've truncated, or pass 0 to build faster from one that has no spare capacity. Whatever the limit, the vector never reports over a third more than the same bits would when loaded. So it still copies if the words of listed stretches would add more than that, or if the listed positions take over 1/32 of the list. **Those copies can nearly double the peak of memory.**

## Saving and loading

The package handles bytes, and you handle any files. Loading ignores what follows a vector, so several can share a file:

```stet
import io
import local/rankbits { BitVector }

fn main() {
  levels = [BitVector.from_positions([2, 3, 11], 12), BitVector.from_positions([700], 100_000)]
  io.save("index.rkb", levels.flat_map(level => level.save()))

  bytes = io.read("index.rkb")
  (first, used) = BitVector.load(bytes)
  (second, _) = BitVector.load(bytes[used..])
  Console.print("{first.rank_ones(11)} {second.size}")  // 2 100000
}
```

A loaded vector answers as the original did, with the same layouts. It keeps no words for listed stretches, and doesn't hold on to the bytes.

**The saved form.** Numbers are unsigned, lowest byte first. The directory isn't saved, and the same bits always save as the same bytes.

| Bytes | What they hold |
|-|-|
| 3 | The letters `RKB` |
| 1 | The version, which is 1 |
| 8 | The size in bits |
| 4 and a body, for each stretch in order | Its number of ones, and then its bits |
| 4 | The CRC-32, as in gzip, of all the bytes above |

A stretch has 65,536 bits, except that the last may have fewer. An empty vector has no stretches. For a stretch of n bits:

| If | Its body is |
|-|-|
| n ≥ 16,384 and 32 × ones < n | The positions of its ones, from the stretch's start, strictly rising, in 2 bytes each |
| n ≥ 16,384 and 32 × zeros < n | The positions of its zeros, in the same way |
| Neither | Just enough 8-byte words, lowest bit first, with any padding zero |

So 12 bits with ones at 2, 3 and 11 save as:

```
52 4b 42 01  0c 00 00 00 00 00 00 00  03 00 00 00  0c 08 00 00 00 00 00 00  66 3d f7 eb
```

**Why loading fails.** You can match on a `LoadError`, or print it. The header's faults come first: a wrong letter, a wrong version, an incomplete header, and then a size over 2^56, which is damage. Too large comes next. After that, bytes that are both cut short and damaged may get either reason. Damage to the size or to a count can make a whole file look cut short.

| Reason | When |
|-|-|
| `:not_a_saved_vector` | One of the first three bytes is wrong. |
| `:unknown_version(version)` | The letters are right, and the version isn't 1. |
| `:too_large(size)` | The header names this size, which is over your `max_size`. |
| `:cut_short` | The bytes end before the form does, even if there are none. |
| `:damaged` | Anything else that saving wouldn't write, even under a right checksum. |

Loading takes time and memory in proportion to the bytes that it reads, whatever size they name, and allocates nothing until it has found a whole form with a right checksum. An empty stretch saves in 4 bytes and needs about 100 of directory, so a large, nearly empty vector takes about 27 times its saved size to load.

**So give a largest size for bytes that come from outside,** as in `BitVector.load(bytes, max_size: 1_000_000_000)`. If the header names more bits, loading reads no further and allocates nothing. Without one, there's no limit.

## In your own proofs

In a project that adds the package, code under `must not panic` can call every query, `space`, `save` and `load`. Loading claims that the bytes used are at most the bytes given, so `bytes[used..]` above is accepted under that line, and under `must only panic explicitly`. The first proof of such a project takes a minute or two. The prover doesn't accept `claim terminates` on your own function that loads, though it does on one that queries.

**Building and resizing are refused under `must not panic`,** since they do panic if the words would take 256 TiB. Call them from a file that says `must only panic explicitly`, and pass the vector to the stricter one.

## How it works

A vector is cut into stretches of 65,536 bits, and each gets the layout that suits its density.

**A crowded stretch keeps its words.**
- Rank has two layers of counts: a whole count for every stretch, and 16 bits for every block of 256. It reads one of each, and counts from the nearer end of the block.
- Select samples the position of every 16,384th one and zero, or closer ones if the bits are unevenly spread. It guesses a position between two samples, fetches the counts and the words there together, compares eight counts at once, and scans one block.

**A stretch where fewer than one bit in 32 is set lists their positions,** in 16 bits each, and drops its words. So does one whose zeros are that scarce. A last stretch of under 16,384 bits always keeps its words.
- Selecting a listed bit reads the answer.
- Any other query guesses its place in the list from a count for every 4,096 bits, and compares 16 positions at once, which fill four words.

If any stretch is listed, a table leads each query to its stretch. It also has the nearest one on each side, so a search crosses a gap of any length in one step. Whenever a guess misses, the query halves the range that's left, at most 16 times.

The directory never takes more than a tenth of the bits' size, plus 128 bytes. It doesn't include the listed positions, which take the place of words. The items in all of the vector's lists never take more than 114% of the bits' size, plus 192 bytes. The allocator may round a list up by a quarter.

## Speed

These are for random queries on random bits, on one core of a recent Xeon server. A select in crowded words uses AVX-512, and takes two to three times as long without it.

| Bits | Set | Space, against `size / 8` | Build from words | Rank | Select a one | Next one |
|-|-|-|-|-|-|-|
| A million | half | 107% | under 1 ms | 3 ns | 10 ns | 2 ns |
| A billion | half | 107% | 30 ms | 22 ns | 40 ns | 8 ns |
| A billion | 1 in 100 | 18% | 55 ms | 22 ns | 15 ns | 30 ns |
| A billion | 1 in 10,000 | 2% | 35 ms | 5 ns | 8 ns | 6 ns |

Saving, loading and resizing go a word or a listed position at a time. Resizing makes a whole copy, however little the size changes, and here adds 1,000 bits. These times are in memory, with no file. They come from a slower machine than those above, so its time to build is beside them.

| Bits | Set | Saved size | Build from words | Save | Load | Resize |
|-|-|-|-|-|-|-|
| A million | half | 125 KB | under 1 ms | 0.04 ms | 0.05 ms | 0.03 ms |
| A billion | half | 125 MB | 47 ms | 62 ms | 82 ms | 73 ms |
| A billion | 1 in 100 | 20 MB | 63 ms | 9 ms | 11 ms | 12 ms |
| A billion | 1 in 10,000 | 260 KB | 44 ms | 0.7 ms | 1.6 ms | 1.4 ms |

To measure your own machine, build with `stet build bench/main.stet -o tmp/bench`, and run `tmp/bench 1000000000`. bench/index.stet times the whole work of a compact index, with a wavelet matrix.

## What's proved, and what's tested

Proved, for every input, and for every vector, whether it was built, loaded or resized:
- **A vector holds exactly the bits that it was given,** and `size`, `ones` and `zeros` count them. `from_positions` and `from_words` fail in exactly the cases that the table of calls gives. The failure names the first position that's outside, or how many words were given and needed.
- **Every query gives the right answer for those bits.** `get` gives the bit, and a rank is a plain count of the bits before the position. A select lands on the bit that has n of its kind before it, and gives none exactly when there's no such bit. A search for a neighbor finds the nearest one, and gives none only if there's no one on that side.
- The rank of the nth one or zero is n. Padding in the last word is never counted or found.
- **Saving writes exactly the saved form,** so the same bits always save as the same bytes.
- **Loading what was saved gives exactly its bits, and uses exactly the saved bytes,** whatever follows them.
- **Loading accepts only bytes that saving would write for the vector that it gives.** It refuses all others, with a reason from "Why loading fails". Any incomplete beginning of a saved vector is reported as cut short.
- **Loading never gives a vector larger than your `max_size`.** For bytes that name no more, it gives exactly what it would without one. The two points above are for bytes within that size.
- **A resized vector has exactly the size that you asked for, with the original's bits up to the smaller size, and only zeros after them.** It has as many ones as the original has before that size, and each zero that's kept is selected by the same n as before. The compiler checks that resizing only reads the original.
- **No query reads more words, listed positions or entries of the directory than the limits under "Calls".** The count leaves out the vector's own fields, one entry of a constant table for each rank, and a select's two hints to the cache.
- A stretch is listed exactly when it has at least 16,384 bits, and fewer than one in 32 of them are ones, or fewer than one in 32 are zeros.
- The space report's `directory()` is at most a tenth of `size / 8`, plus 128 bytes. Its `total()` is at most 114% of `size / 8`, plus 192 bytes. Words that are left over from listed stretches add at most a third to the rest of that total.
- Queries, building, resizing, saving and loading always end. Queries and saving never panic, and **nor does loading, on any bytes.** Nor do building and resizing, for a vector of up to 2^51 bits, which is 256 TiB.
- No index, sum or conversion in the package can fail. The compiler also checks that a query never allocates, in this project's native builds.

**No proof covers the memory that's really used.** Any call that makes a vector or its bytes can run out of memory and end the program, and that includes loading a valid file. The limits on space count only the items in the vector's lists, and not their spare capacity or the peak while it's made.

The claims are in rankbits.stet, and those on two calls are in proved.stet. They're about `bits`, a list of Bools that only proofs can read, so your own claims can use it too. The saved form is stated in directory/form.stet, and the lemmas are in directory/proofs/.

Only tested:
- That the report has the right size for each item, and leaves out no list. It's compared with what a copy of a vector allocates, and test/memory.stet compares it with the memory that vectors really hold. How it splits the total among its lines, its counts of stretches and its text are tested by examples.
- That another project's proofs accept these calls, as "In your own proofs" says. slow/importer.sh tries that, and has to be run by hand.
- The peak of memory for positions in order, which test/peak.stet measures.
- The memory that saving, loading and resizing take, including that a vector that's too large takes none, and that a loaded or resized vector keeps no words for listed stretches.
- That the rest of a vector from words takes as much space as the same bits do when loaded, and so that the whole takes at most a third more.
- That unevenly spread bits get closer samples, and when `from_words` frees its list. Whatever those choose, the answers and the limits are proved.

Speed is only measured. test/unsorted.stet times unsorted and repeated positions against sorting them first. Nor is anything proved about how the time to save or load grows with the bytes, or that resizing takes no step for each bit. The counts that a list's search guesses from are only tested. A poor guess would make a query slower, but can't make it wrong or take it past its limits.

The tests also compare the answers with plain counts and lists: at every position of generated vectors and of each pair of layouts, around each rare bit of lopsided ones with tens of millions of bits, and at a sample of positions in vectors of 4.4 billion, whether built, loaded or resized. Saved bytes are compared with fixed examples and with a slow writer, and resized vectors with those built from the same bits.
