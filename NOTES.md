# Notes

## Open questions
SPEC.md is a short brief, so these were decided here. The owner may want them otherwise.
- **What is the crowding score?** For each request, the number of pairs of its tiles that share a
  disk, added up over the log. Tiles that nobody has requested together add nothing.
- **What shape is a patch?** A circle on the sky, as in a cone search.
- **What counts toward a limit?** The lengths of all the files in the folder, tiles or not.
- **What about a disk that is over its limit to begin with?** It gets no tile that doesn't fit, but
  it isn't emptied for its own sake, since every move has to lower the score.
- **Does the plan have to be the best one possible?** No: finding that is NP-hard. The search is
  greedy, and prefers the most relief for each byte.

## Rules that must always hold
1. A tile's public link leads to a complete copy at all times, even after a crash or a power cut.
2. No move takes a disk over its limit, even while the tile is on two disks.
3. Each accepted move or swap strictly lowers the crowding score.
4. A plan never copies more bytes than its budget.
5. Nothing of mine is overwritten or deleted, except a copy of a tile that has just been moved.
6. A patch has the same tiles wherever it lies: across right ascension 0, or over a pole.
