# rankbits

rankbits is a Stet package that stores a sequence of bits, and answers two questions about it in constant time. *Rank* asks how many ones come before a position, and *select* asks where the nth one is. Both can be asked of zeros too.

Compact indexes are built from these questions. For example, if you set a bit wherever a line of a text starts, rank turns an offset into a line number, and select turns a line number into an offset.

You build a vector once, and it never changes afterward. It usually takes about 7% more memory than its bits. Where ones or zeros are scarce, it stores only their positions, and takes much less.

## Getting started

In your own project, run `stet add PATH/TO/THIS/FOLDER local/rankbits`. If you don't have a project yet, `stet new . tool empty` makes one. Put this in src/main.stet:

```stet
import local/rankbits { BitVector }

fn main() {
  // There are 1,000 bits, with ones at these four positions.
  bits = BitVector.from_positions([2, 3, 11, 700], 1000)
  Console.print("{bits.rank_ones(11)} ones come before position 11")

  // A select or a search gives none if there's no such bit.
  if bits.select_one(2) is some(position) { Console.print("one number 2 is at {position}") }
  if bits.select_zero(2) is some(position) { Console.print("zero number 2 is at {position}") }
  if bits.next_one(12) is some(position) { Console.print("the next one from 12 is at {position}") }
}
```

Then `stet run` prints:

```
2 ones come before position 11
one number 2 is at 11
zero number 2 is at 4
the next one from 12 is at 700
```

demo/main.stet is a longer example, which indexes the lines of a poem. In this folder, build it with `stet build demo/main.stet -o tmp/demo`, and run `tmp/demo`.

## Calls

These calls make a vector.

| Call | What it does |
|-|-|
| `BitVector.from_bits(bools)` | It builds a vector with those bits. |
| `BitVector.from_positions(positions, size)` | It builds a vector with ones at those positions, which may repeat and come in any order. It fails if one is outside `0..size`. |
| `BitVector.from_words(words, size)` | It takes over a `List<u64>`, lowest bit first, and ignores the rest of the last word. It fails unless there are just enough words. "Memory" explains its optional `copy_limit`. |
| `resized(size)` | It gives a new vector of that size, with the same bits as far as they go, and then zeros. The original is unchanged. |
| `BitVector.load(bytes)` | It gives the vector that's saved at the front of the bytes, and how many bytes it used. It fails with a `LoadError`, and takes an optional `max_size` in bits. |

These read one. Positions and n count from 0, so the first one is number 0. A query takes any Int, and outside the vector there are neither ones nor zeros.

| Call | What it does |
|-|-|
| `size`, `ones`, `zeros` | These fields say how many bits, ones and zeros it has. |
| `get(position)` | It gives the bit, or none outside the vector. |
| `rank_ones(position)`, `rank_zeros(position)` | They count the ones or the zeros before the position. |
| `select_one(n)`, `select_zero(n)` | They give the position of the nth one or zero, or none if there are too few. |
| `next_one(position)`, `previous_one(position)` | They give the nearest one at or after the position, or at or before it, or none if there isn't one. |
| `save()` | It gives the vector as bytes. |
| `space()` | It reports where the vector's memory goes. |

## Saving and loading

The package handles bytes, and you handle any files. Loading ignores what follows a vector, so several can share a file:

```stet
import io
import local/rankbits { BitVector }

fn main() {
  levels = [BitVector.from_positions([2, 3, 11], 12), BitVector.from_positions([700], 100_000)]
  io.save("index.rkb", levels.flat_map(level => level.save()))

  bytes = io.read("index.rkb")
  (first, used) = BitVector.load(bytes)
  (second, _) = BitVector.load(bytes[used..])
  Console.print("{first.rank_ones(11)} {second.size}")  // 2 100000
}
```

This example writes a file, so run `stet needs --fix` first to allow that.

A loaded vector answers as the original did. **Give a largest size for bytes that come from outside,** as in `BitVector.load(bytes, max_size: 1_000_000_000)`, since a small file can describe a large vector. Without one, there's no limit.

Loading fails for one of these reasons. You can match on a `LoadError`, or print it.

| Reason | When it's given |
|-|-|
| `:not_a_saved_vector` | One of the first three bytes isn't its letter of `RKB`. |
| `:unknown_version(version)` | The letters are right, and the version isn't 1. |
| `:too_large(size)` | The header names this size, which is over your `max_size`. |
| `:cut_short` | The bytes end before the saved vector does, even if there are none. |
| `:damaged` | The bytes are anything else that saving wouldn't write, even under a right checksum. |

The header's faults are reported first, however few bytes there are. Their order is a wrong letter, a wrong version, an incomplete header, and then a size over 2^56, which is damage. Too large comes next, and loading then reads nothing past the header. After that, bytes that are both cut short and damaged may get either reason. Damage to the size or to a count can make a whole file look cut short.

## What's proved, and what's only tested

A vector is cut into *stretches* of 65,536 bits. A *crowded* stretch keeps its bits in 64-bit words, and a *listed* one keeps only the positions of its scarce ones or zeros. The *directory* is the counts and samples that make queries fast.

These things are proved for every input, and for every vector, whether it was built, loaded or resized:
- **A vector holds exactly the bits that it was given,** and `size`, `ones` and `zeros` count them. `from_positions` and `from_words` fail in exactly the cases that "Calls" gives. The failure names the first position that's outside, or how many words were given and needed.
- **Every query gives the right answer for those bits.** `get` gives the bit, and a rank is a plain count of the bits before the position. A select lands on the bit that has n of its kind before it, and gives none exactly when there's no such bit. A search for a neighbor finds the nearest one, and gives none only if there's no one on that side.
- The rank of the nth one or zero is n. Padding in the last word is never counted or found.
- **Saving writes exactly the saved form,** so the same bits always save as the same bytes.
- **Loading what was saved gives exactly its bits, and uses exactly the saved bytes,** whatever follows them.
- **Loading accepts only bytes that saving would write for the vector that it gives.** It refuses all others, with a reason from "Saving and loading". Any incomplete beginning of a saved vector is reported as cut short.
- **Loading never gives a vector larger than your `max_size`.** For bytes that name no more, it gives exactly what it would without one. The two points above are for bytes within that size.
- **A resized vector has exactly the size that you asked for, with the original's bits up to the smaller size, and only zeros after them.** It has as many ones as the original has before that size, and each zero that's kept is selected by the same n as before. The compiler checks that resizing only reads the original.
- **No query reads more words, listed positions or entries of the directory than the limits under "Speed".** The count leaves out the vector's own fields, one entry of a constant table for each rank, and a select's two hints to the cache.
- A stretch is listed exactly when it has at least 16,384 bits, and fewer than one in 32 of them are ones, or fewer than one in 32 are zeros.
- The space report's `directory()` is at most a tenth of `size / 8`, plus 128 bytes. Its `total()` is at most 114% of `size / 8`, plus 192 bytes. Words that are left over from listed stretches add at most a third to the rest of that total.
- Queries, building, resizing, saving and loading always end. Queries and saving never panic, and **nor does loading, on any bytes.** Nor do building and resizing, for a vector of up to 2^51 bits, which is 256 TiB.
- No index, sum or conversion in the package can fail. The compiler also checks that a query never allocates, in this project's native builds.

**No proof covers the memory that's really used.** Any call that makes a vector or its bytes can run out of memory and end the program, and that includes loading a valid file.

These things are only tested:
- The space report has the right size for each item, and leaves out no list. It's compared with what a copy of a vector allocates, and test/memory.stet compares it with the memory that vectors really hold. How it splits the total among its lines, its counts of stretches and its text are tested by examples.
- Building from positions that are in order keeps to its peak of memory, which test/peak.stet measures.
- Saving, loading and resizing allocate little more than their result, and loading allocates nothing for a vector that's too large. A loaded or resized vector keeps no words for listed stretches.
- Apart from its leftover words, a vector from words takes as much space as the same bits do when loaded, and so the whole takes at most a third more.
- Unevenly spread bits get closer samples, and `from_words` frees its list when "Memory" says. Whatever those two choose, the answers and the limits are proved.
- The counts that a search of a list guesses from are right. A poor guess would make a query slower, but can't make it wrong or take it past its limits.
- Another project's proofs accept the calls that "In your own proofs" names. slow/importer.sh tries that, and has to be run by hand.

Speed is only measured. test/unsorted.stet times unsorted and repeated positions against sorting them first. Nothing is proved about how the time to save or load grows with the bytes, or that resizing takes no step for each bit.

The tests also compare the answers with plain counts and lists. They do so at every position of generated vectors and of each pair of layouts, around each rare bit of lopsided vectors with tens of millions of bits, and at a sample of positions in vectors of 4.4 billion. Saved bytes are compared with fixed examples and with a slow writer, and resized vectors with those built from the same bits.

The claims are in rankbits.stet, and those that relate two calls are in proved.stet. The saved form is stated in directory/form.stet, and the lemmas are in directory/proofs/.

## In your own proofs

The package's claims are about a vector's `bits`, a list of Bools that only proofs can read. Your own claims can use it too.

In a project that adds the package, code under `must not panic` can call every query, `space`, `save` and `load`. Loading claims that the bytes used are at most the bytes given, so `bytes[used..]` in the example of loading is accepted under that line, and under `must only panic explicitly`. The first proof of such a project takes a minute or two. The prover doesn't accept `claim terminates` on your own function that loads, though it does on one that queries.

**Building and resizing are refused under `must not panic`,** since they do panic if the words would take 256 TiB. Call them from a file that says `must only panic explicitly`, and pass the vector to the stricter one.

## Memory

### What a vector holds

The directory never takes more than a tenth of the bits' size, plus 128 bytes. It doesn't include the listed positions, which take the place of words. Everything in the space report together never takes more than 114% of the bits' size, plus 192 bytes.

The report counts the items in the vector's lists. It leaves out the vector's own record, any spare capacity in the lists, and the allocator's overhead, which may round a list up by a quarter. **Each vector takes about 450 bytes beyond its report,** which matters if you keep many small ones. A million vectors of 12 bits report 96 MB and hold 550 MB.

Even a vector with no ones takes about `size / 600` bytes. Neither building nor resizing sets a limit on size, so check a size that comes from outside before you use it.

### The space report

`space()` gives a record that prints as a table. This is the report of `BitVector.from_positions([5, 70_000], 131_072)`:

```
bits                          0 B
padding                      32 B
superblock counts            72 B
block counts                 88 B
ones: headers                48 B
ones: samples                24 B in 0 stretches
ones: positions               4 B in 2 stretches
zeros: headers               48 B
zeros: samples               40 B in 0 stretches
zeros: positions              0 B in 0 stretches
total                       356 B
```

| Line | What it counts |
|-|-|
| bits | These are the words of the crowded stretches. Both stretches here are listed, so there are none. |
| padding | This holds no bits. It's the words that fill up the last block of 256 bits, 32 bytes after the last listed position, and any words of listed stretches that `from_words` kept. |
| superblock counts | These are the counts of ones before each crowded stretch. If any stretch is listed, this also has the table of all the stretches. |
| block counts | These are the finer counts. There's one for every 256 crowded bits, and if any stretch is listed, one for every 4,096 bits of the vector. |
| headers | If any stretch is listed, each stretch that has a bit of this kind gets a header, which says how many come before it. |
| samples | These tell a select where to start looking. The stretches beside them are the crowded ones, which count for both ones and zeros. |
| positions | These are the listed positions of this kind, at 2 bytes each. The stretches beside them are those that list this kind, and an empty stretch lists its ones. |
| total | This is the sum of the other lines, which `total()` gives. `directory()` gives just the counts, the headers and the samples. |

There are two sorts of samples. One sort leads into the crowded words, and the other leads to a header. The line's bytes include both, but its stretches are only the crowded ones. That's why a vector whose stretches are all listed shows bytes of samples "in 0 stretches".

### While a vector is made

**From positions.** If they're in order, with or without repeats, the memory beyond your input peaks at no more than a third over the vector's `total()`, plus 16 MB.

**From words.** `from_words` builds in the list that you give it. It then either keeps that list, or copies out the crowded words and frees it. **A copy can nearly double the peak of memory,** so it only makes one in these cases:
- The crowded words take at most `copy_limit` bytes, which is 32 MiB unless you pass it.
- The words of listed stretches would add over a third to the vector. So whatever the limit, a vector never reports over a third more than the same bits would when loaded.
- The listed positions take over 1/32 as much as the list does.

If it keeps the list, the list's spare capacity stays too, and **neither the report nor the limits on space count it.** So raise `copy_limit` for a large list that you've truncated, or pass 0 to build faster from one that has no spare capacity.

**By loading.** Loading takes memory in proportion to the bytes that it reads, whatever size they name. It allocates nothing until it has found a whole saved vector, within your `max_size` and with a right checksum. An empty stretch saves in 4 bytes and needs about 100 of directory, so a large, nearly empty vector takes about 27 times its saved size. The vector doesn't hold on to the bytes.

**By resizing.** Resizing makes a whole copy, however little the size changes, and the copy shares no memory with the original.

Saving, loading and resizing never need the full words of a sparse vector. A loaded or resized vector keeps no words for listed stretches, even if the original did.

## Speed

All of these times come from one core of one machine, a virtual Xeon server at 2.1 GHz with AVX-512. Each is the best of several runs, which varied by as much as two to one. A select in crowded words takes two to three times as long without AVX-512.

These are the times of queries at random places.

| Bits | Set | Space, against `size / 8` | Rank | Select a one | Next one |
|-|-|-|-|-|-|
| A million | half | 107% | 3 ns | 10 ns | 2 ns |
| A billion | half | 107% | 30 ns | 60 ns | 13 ns |
| A billion | just under 1 in 32, scattered | 50% | 65 ns | 33 ns | 73 ns |
| A billion | just under 1 in 32, in runs | 50% | 130 ns | 32 ns | 160 ns |
| A billion | 1 in 100 | 18% | 39 ns | 21 ns | 46 ns |
| A billion | 1 in 10,000 | 2% | 5 ns | 7 ns | 6 ns |

**Queries are slower just under one bit in 32, and more so if those bits come in runs.** The lists of positions are longest at that density, and runs defeat a search's guess of where to look in them. A rank here took about two and four times as long as with half set, and on another machine it took four and seven times as long. Only selecting a listed bit stays quick.

These are the times to make or save a vector, in memory and with no file. Resizing here adds 1,000 bits.

| Bits | Set | Saved size | Build from words | Save | Load | Resize |
|-|-|-|-|-|-|-|
| A million | half | 125 KB | under 1 ms | 0.02 ms | 0.03 ms | 0.02 ms |
| A billion | half | 125 MB | 36 ms | 45 ms | 77 ms | 62 ms |
| A billion | 1 in 100 | 20 MB | 59 ms | 7 ms | 14 ms | 11 ms |
| A billion | 1 in 10,000 | 260 KB | 44 ms | 0.5 ms | 1.2 ms | 1.2 ms |

Saving, loading and resizing go a word or a listed position at a time, and loading's time is in proportion to the bytes that it reads. If positions are out of order or repeated, `from_positions` takes at most twice as long as sorting them, dropping the repeats and then building, and usually about as long or less.

To measure your own machine, build with `stet build bench/main.stet -o tmp/bench`, and run `tmp/bench 1000000000`. bench/index.stet times the whole work of a compact index, with a wavelet matrix.

No query reads more than this, whatever the vector's size, density or layouts.

| Query | Words of crowded stretches | Positions of listed stretches, four to a word | Entries of the directory |
|-|-|-|-|
| `get` | 1 | 28 | 4 |
| A rank | 4 | 27 | 4 |
| A select | 8 | 27 | 52 |
| A search for a neighbor | 12 | 82 | 61 |

Each number is a constant, which you can't tune. A select's are `select_scan_limit`, `select_list_limit` and `select_directory_limit`, and the others begin with `get_`, `rank_` and `neighbor_`.

## How it works

A vector is cut into stretches of 65,536 bits, and each gets the layout that suits its density, whether the vector was built, loaded or resized.

**A crowded stretch keeps its words.**
- Rank has two layers of counts: a whole count for every stretch, and 16 bits for every block of 256. It reads one of each, and counts from the nearer end of the block.
- Select samples the position of every 16,384th one and zero, or closer ones if the bits are unevenly spread. It guesses a position between two samples, fetches the counts and the words there together, compares eight counts at once, and scans one block.

**A stretch where fewer than one bit in 32 is set lists their positions,** in 16 bits each, and drops its words. So does one whose zeros are that scarce. A last stretch of under 16,384 bits always keeps its words.
- Selecting a listed bit reads the answer.
- Any other query guesses its place in the list from a count for every 4,096 bits, and compares 16 positions at once, which fill four words.

If any stretch is listed, a table leads each query to its stretch. It also has the nearest one on each side, so a search crosses a gap of any length in one step. Whenever a guess misses, the query halves the range that's left, at most 16 times.

## The saved form

Numbers are unsigned, lowest byte first. The directory isn't saved, and the same bits always save as the same bytes.

| Bytes | What they hold |
|-|-|
| 3 | The letters `RKB` |
| 1 | The version, which is 1 |
| 8 | The size in bits |
| 4 and a body, for each stretch in order | Its number of ones, and then its bits |
| 4 | The CRC-32, as in gzip, of all the bytes above |

A stretch has 65,536 bits, except that the last may have fewer. An empty vector has no stretches. For a stretch of n bits:

| If | Its body is |
|-|-|
| n ≥ 16,384 and 32 × ones < n | The positions of its ones, from the stretch's start, strictly rising, in 2 bytes each |
| n ≥ 16,384 and 32 × zeros < n | The positions of its zeros, in the same way |
| Neither | Just enough 8-byte words, lowest bit first, with any padding zero |

So 12 bits with ones at 2, 3 and 11 save as:

```
52 4b 42 01  0c 00 00 00 00 00 00 00  03 00 00 00  0c 08 00 00 00 00 00 00  66 3d f7 eb
```
