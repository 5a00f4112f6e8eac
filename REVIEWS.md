# Reviews

## 2027-01-07, of f909ac8
**No bug found.**

What I tried, through callers that aren't committed:
- 7,100 generated vectors, with sizes and densities on both sides of each change of layout, and with clumped, striped and even bits. Each was built all three ways (with repeated and shuffled positions, and dirty padding), loaded, and resized three times in a row. Every query matched a plain model at every position, and at the ends of Int. That covers builds with and without AVX-512, and a development build.
- 284,000 saved vectors with one bit flipped. All were refused. Under a fresh checksum, those that loaded saved as the same bytes again. Every beginning that I tried was cut short.
- 200 files from a writer in Python, made from the README's form, with zlib's checksum. Each loaded, and saved as the same bytes.
- 36 billion random bits, whose 4.5 GB saved form loaded with the right checksum, and 1.6 trillion bits of all zeros and of all ones.
- The package from another project: both README examples, a claim about `bits`, six tasks resizing one vector at once, and a release.

### For the owner to decide
None of these breaks a rule in NOTES.md, but each could hurt a user.

1. **`from_words` can hold the bits twice, even with `copy_limit: 0`.** I gave it 8 billion random bits (977 MB), where every 15th stretch had only 2,000 ones. Memory peaked at 1,931 MB. With every 16th, it peaked at 1,111 MB. NOTES.md allows this copy, when the listed positions take over 1/32 of the list, but it also says that past the limit the peak matters more. Should the limit on space or the peak win here?
2. **A list's spare capacity can stay, unreported.** A list of 8 billion bits, truncated to 300 million and given to `from_words`, left a vector that reported 39 MB and held 980 MB. Truncated to 200 million, it held 27 MB. The README warns of this.
3. **A caller can't limit what loading takes.** A valid file of 100 MB, all empty stretches, peaked at 2.6 GB. Running out of memory ends the program, and the only way to check the size first is to read the header by hand. Should `load` take a largest size?
4. **A wild size fills memory before it fails.** Resizing 12 bits to 2^56 took 5.5 GB in 4 seconds, when I stopped it. `from_positions` does the same with sorted positions, and runs out of memory at once with unsorted ones. NOTES.md says that there's no limit.
5. **A whole file with a damaged size can be called cut short.** The README's 28-byte example, with byte 5 set to `01`, fails with `:cut_short`. That's allowed, but a caller who then waits for the rest of the file would wait for ever.
6. **Unsorted or repeated positions are slow in a huge, sparse vector.** Ten million positions in 100 billion bits took 3.6 s unsorted, and 0.3 s sorted. The README gives no times for `from_positions`, and doesn't suggest sorting.
