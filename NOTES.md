# Notes

## Open questions about the spec
None.

## Rules that must always hold
1. The vector holds exactly the bits that I gave it, and nothing changes them afterward.
2. Rank is the number of ones, or of zeros, before the position that I ask about.
3. If I select the nth one, I land on a one whose rank is n. The same holds for zeros.
4. Padding in the last word is never counted or found, as a one or as a zero.
5. A search for a neighboring one never skips a one.
6. No query reads more than the stated number of words, of listed positions or of entries of the directory, however long or lopsided the vector is.
7. The directory stays small, and the space report leaves none of it out.
8. Loading what I saved gives exactly my bits, and uses exactly the bytes that were saved, whatever follows them.
9. Loading accepts only bytes that saving would write for the vector that it gives.
10. Every rule and limit of a built vector holds for a loaded or resized one.
11. The same bits always save as the same bytes, however the vector was built.
12. Loading doesn't panic on any bytes, and takes time and memory in proportion to those that it reads, whatever size they name.
13. A resized vector has exactly the size that I asked for, with my bits up to the smaller of the two sizes, and only zeros after them.
14. After resizing, the original answers as it did before.
15. Loading never gives a vector larger than the largest size that I gave, and within that size gives exactly what it would without one.
16. A vector built from words never reports over a third more than the same bits when loaded.

## Other rules
- "The nth one" counts from 0, since rank counts the ones *before* a position.
- The limits on what a query reads are constants, which a caller can't tune. Listed positions have their own limit, and so does the directory. So a rank in a list may read more bytes than the words of `rank_scan_limit`.
- A search for a neighbor includes the position that it starts from.
- A listed stretch's positions replace its words. So the space report's `bits` has only the crowded stretches, and `directory()` leaves out the listed positions, which `total()` includes.
- Neither building nor resizing sets a limit on size. One that's too large goes on until memory runs out.
- Past `copy_limit`, the peak of memory matters more than what's held afterward, but less than rule 16 and the limits on space.
- `from_words` builds in the list that it's given. It copies the crowded words out, and frees the list, only if they take at most `copy_limit` bytes, or if rule 16 calls for it, or if some stretches are listed and their positions take over 1/32 of it. Otherwise it keeps the list's spare capacity, and the listed stretches' words, which the space report counts as padding.
- For positions in order, with or without repeats, the peak of memory beyond the input is at most a third more than the reported total, plus 16 MB.
- Unsorted or repeated positions take at most twice as long as sorting them, dropping the repeats and then building.
- The space report counts the items in the vector's lists. It leaves out that spare capacity, the vector's own record and the allocator's overhead.
- In the space report, a crowded stretch counts as sampled for both ones and zeros. A listed one counts only for the kind that it lists, and an empty one lists its ones.
- A project that adds the package can call the queries, saving and loading under `must not panic`, and can prove that the bytes used are at most the bytes given.
- A loaded vector has the original's layouts. It keeps no words for listed stretches, even if the original did, and doesn't hold on to the bytes.
- A resized vector has the layouts that building from its bits would give, so the stretch that was cut or extended may change its layout. It shares no memory with the original, and keeps no words for listed stretches, even at the same size.
- Saving, loading and resizing don't take a step for each bit, or need the memory of a sparse vector's full words.
- Loading reports wrong letters, and then a wrong version, before anything else, however few bytes there are. An incomplete header is then cut short, and a size over 2^56 is damaged. Too large comes next, and takes no allocation and nothing past the header. Otherwise every incomplete beginning of a saved vector is cut short. Bytes that are both cut short and damaged may get either reason.
