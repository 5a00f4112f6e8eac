# Notes

## Open questions about the spec
- **Does "the nth one" count from 0 or from 1?** From 0. Rank counts the ones *before* a position, so only that makes the rank of the nth one equal n, as the spec asks.
- **Who states the number of words that a query may scan?** The package does, in constants. A caller can't tune it. A listed stretch has no words, so its limit is in positions, four to a word, and the directory has a third limit. A rank in a list can read 27 positions, which is more bytes than the 4 words of `rank_scan_limit`.
- **Is a set bit its own neighbor?** Here it is: both searches include the position that they start from.
- **Does a stretch that's listed also keep its words?** No, its list is the only copy of its bits that's ever read. So the space report's `bits` has only the crowded stretches, and `directory()` leaves out the listed positions, which `total()` includes.
- **For a large list of words, which matters more: the peak of memory, or what's held afterward?** Here the peak does. Past `copy_limit`, `from_words` may keep the list, with spare capacity that the report can't see, and with listed stretches' words that can be almost three quarters of it. Always copying would free both, but hold the crowded words twice while it builds.
- **Should building refuse a size that can't fit in memory?** It doesn't, since the spec gives no limit. `from_positions` with one position and a size of 2^40 takes 1.6 GB, and a much larger size goes on until memory runs out.

## Rules that must always hold
1. The vector holds exactly the bits that I gave it, and nothing changes them afterward.
2. Rank is the number of ones, or of zeros, before the position that I ask about.
3. If I select the nth one, I land on a one whose rank is n. The same holds for zeros.
4. Padding in the last word is never counted or found, as a one or as a zero.
5. A search for a neighboring one never skips a one.
6. No query reads more than the stated number of words, of listed positions or of entries of the directory, however long or lopsided the vector is.
7. The directory stays small, and the space report leaves none of it out.

## Other rules
- `from_words` builds in the list that it's given. It copies the crowded words out, and frees the list, only if they take at most `copy_limit` bytes, or are at most a quarter of it, or if some stretches are listed and their positions take over 1/32 of it. Otherwise it keeps the list's spare capacity, and the listed stretches' words, which the space report counts as padding.
- The space report counts the items in the vector's lists. It leaves out that spare capacity, the vector's own record and the allocator's overhead.
- In the space report, a crowded stretch counts as sampled for both ones and zeros. A listed one counts only for the kind that it lists, and an empty one lists its ones.
