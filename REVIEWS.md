# Reviews

## 2027-01-07, of f909ac8
**No bug found.**

What I tried, through callers that aren't committed:
- 7,100 generated vectors, with sizes and densities on both sides of each change of layout, and with clumped, striped and even bits. Each was built all three ways (with repeated and shuffled positions, and dirty padding), loaded, and resized three times in a row. Every query matched a plain model at every position, and at the ends of Int. That covers builds with and without AVX-512, and a development build.
- 284,000 saved vectors with one bit flipped. All were refused. Under a fresh checksum, those that loaded saved as the same bytes again. Every beginning that I tried was cut short.
- 200 files from a writer in Python, made from the README's form, with zlib's checksum. Each loaded, and saved as the same bytes.
- 36 billion random bits, whose 4.5 GB saved form loaded with the right checksum, and 1.6 trillion bits of all zeros and of all ones.
- The package from another project: both README examples, a claim about `bits`, six tasks resizing one vector at once, and a release.

### For the owner to decide
None of these breaks a rule in NOTES.md, but each could hurt a user.

1. **`from_words` can hold the bits twice, even with `copy_limit: 0`.** I gave it 8 billion random bits (977 MB), where every 15th stretch had only 2,000 ones. Memory peaked at 1,931 MB. With every 16th, it peaked at 1,111 MB. NOTES.md allows this copy, when the listed positions take over 1/32 of the list, but it also says that past the limit the peak matters more. Should the limit on space or the peak win here?
2. **A list's spare capacity can stay, unreported.** A list of 8 billion bits, truncated to 300 million and given to `from_words`, left a vector that reported 39 MB and held 980 MB. Truncated to 200 million, it held 27 MB. The README warns of this.
3. **A caller can't limit what loading takes.** A valid file of 100 MB, all empty stretches, peaked at 2.6 GB. Running out of memory ends the program, and the only way to check the size first is to read the header by hand. Should `load` take a largest size?
4. **A wild size fills memory before it fails.** Resizing 12 bits to 2^56 took 5.5 GB in 4 seconds, when I stopped it. `from_positions` does the same with sorted positions, and runs out of memory at once with unsorted ones. NOTES.md says that there's no limit.
5. **A whole file with a damaged size can be called cut short.** The README's 28-byte example, with byte 5 set to `01`, fails with `:cut_short`. That's allowed, but a caller who then waits for the rest of the file would wait for ever.
6. **Unsorted or repeated positions are slow in a huge, sparse vector.** Ten million positions in 100 billion bits took 3.6 s unsorted, and 0.3 s sorted. The README gives no times for `from_positions`, and doesn't suggest sorting.

## 2027-01-07, of dda2142
**No bug found.** The code is the same as in the review above, so I looked where that one didn't.

What I tried, from another project that isn't committed:
- JavaScript and Wasm builds, beside a native one. 300 generated vectors, built, loaded from unaligned bytes and resized, matched a plain model at every position and saved as the same bytes on all three. So did the answers for 60 of them placed across 2^31, 2^32 or 2^33. Builds for arm64 and RISC-V Linux compile, but I couldn't run them. This toolchain can't build for Mac or Windows.
- Getting a vector without its constructors: writing a field, `..`, JSON, a generated test value and importing directory/. The compiler refuses each. A vector that's made at build time, as a constant, answers correctly.
- The space report's words, positions and counts of stretches, which are only tested by examples. They matched a plain count for 3,000 vectors, whether built, loaded or resized.
- Eleven shapes, most of them chosen to defeat the guesses, at 1 and 8 billion bits. No query averaged a microsecond, and no build, save, load or resize took over 1.3 s.
- A million vectors in one file, and 20,000 resizes in a row, which leaked nothing. The ticket's case 5 peaked at 26 MB.
- bench/load.stet before and after resizing was added. It gives the same answers, and times that differ by no more than the noise.
- `stet prove deps`, which passes, and callers that make their own claims about panics (7, below).

### For the owner to decide
None of these breaks a rule in NOTES.md. They're numbered on from the list above, which is still open.

7. **A project that adds the package can't rely on "never panics" in its own proofs.** Under `must not panic`, `stet prove` rejects a function that only calls `get`, `rank_ones`, `select_zero` or `load`, saying that the call "may panic". I saw the release of the `select_zero` one fail too. Giving the caller `claim never panics` and `claim terminates` cured only `get`. A caller of `load` that claims `never panics` is proved inside this project, but not from outside. Under the weaker `must only panic explicitly`, the README's `bytes[used..]` is rejected, since the prover can't show that `used <= bytes.size`. I saw nothing panic, and the toolchain may be the cause. Should such callers be supported, or warned?
8. **By default, a large vector from words can hold nearly three times what it needs.** A billion bits, whose stretches were in turn all ones, all zeros and random, took 129 MB from `from_words`, and 46 MB once saved and loaded. NOTES.md allows it, and `space()` counts it. But the README's opening says that only the positions of scarce bits are stored.
9. **`from_positions` can peak at nearly twice the vector's size.** With a one at every 20th of 4.4 billion bits, in order, it took 1,109 MB beyond its input to make a vector of 587 MB. With every 16th, it took 592 MB. The README only warns of such a peak for `from_words`.
10. **Tiny vectors take several times what they report.** A million loaded vectors of 12 bits reported 96 MB and held 549 MB. NOTES.md leaves the record and the allocator out of the report, but nothing says that they come to about 450 bytes a vector.
11. **Scarce bits that come in runs are much slower than the README's times,** which are for random bits. In a billion bits with the first 1,984 of each stretch set, a rank took 141 ns and `select_zero` 206 ns, against 27 and 44 ns for random bits with half set. At 8 billion they took 421 and 704 ns. Documents that are deleted in batches could have this shape.

On 3 and 4 above: a native caller does have a way to limit memory. Inside `tasks.isolated` with a limit of 64 MiB, both loading a 17 MB file of empty stretches and resizing to 2^56 were stopped, and the program carried on. The README doesn't mention it.
