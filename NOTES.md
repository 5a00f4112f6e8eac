# Notes

## Open questions about the spec
None.

## Rules that must always hold
These hold for every vector, whether it was built, loaded or resized.

1. A vector holds exactly the bits that I gave it, and nothing changes them afterward, not even resizing it.
2. Rank is the number of ones, or of zeros, before the position that I ask about.
3. If I select the nth one, I land on a one whose rank is n. The same holds for zeros.
4. Padding in the last word is never counted or found, as a one or as a zero.
5. A search for a neighboring one never skips a one.
6. No query reads more than the stated number of words, of listed positions or of entries of the directory, however long or lopsided the vector is.
7. A vector stays small. Its directory keeps to the stated limit, and its space report leaves none of that out and is never over a third more than for the same bits when loaded.
8. The same bits always save as the same bytes, and loading accepts only bytes that saving would write for the vector that it gives.
9. Loading what I saved gives exactly my bits, and uses exactly the bytes that were saved, whatever follows them. If I give a largest size, it refuses any larger vector, and that size has no other effect.
10. Loading doesn't panic on any bytes, and takes time and memory in proportion to those that it reads, whatever size they name.
11. A resized vector has exactly the size that I asked for, with my bits up to the smaller of the two sizes, and only zeros after them.

## Other rules
- Past `copy_limit`, the peak of memory matters more than what's held afterward, but less than the limits on space.
