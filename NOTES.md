# Notes

## Rules that must always hold
1. Once messages settle, everyone has an identical score, including those who were away.
2. An edit that I send again never applies twice, and gets the answer that it got the first time.
3. In no revision does a bar hold more than its length. If my edit would overfill one, it's refused and I'm told why.
4. No slur hangs from a deleted note, or slips onto a different one.
5. My edit, and each step of my correction, lands on the note or the whole bar that I was looking at, or else all of it is refused. So a split never adds a bar or a beat that I didn't ask for.
6. If one insertion was put before a note or bar, and another after that same one, they come out in that order, whatever has been deleted and whichever arrived first.
7. A correction applies whole or not at all. Nobody ever sees a part of one.
8. A split changes no note's pitch or length, nor the order of the notes, and loses no slur.
9. An edit that I was told about is never lost, even if the server crashes.
10. Saved data opens with the same score, revisions, digests and answers. That includes an older server's, even one that let two splits of one bar both apply, or didn't keep the places of deleted notes and bars.
11. A server that could send me the score before it stopped can send it afterwards, with the same `STET_MEMORY` and disk.

## Other rules

### The score
- One server holds one score, which is a single line of music with no chords.
- A bar may be part full, and the time that's left is silence at its end. Deleting a note closes the gap. To keep the later notes where they are, turn it into a rest.
- Notes never stretch a bar. An edit may correct its meter, if its notes still fit.
- Slurs may overlap and nest.
- A score may have 10,000 bars and 20,000 slurs, and a bar 256 notes. An edit that would pass one of these is refused. But a position over 10,000 is a bad request, in a correction's step too.
- A meter has 1 to 64 beats, and its unit is a power of two up to 64. A length has to be a whole number of ticks, so triplets, quintuplets and septuplets can be written, but not elevenths.

### Edits and their answers
- Deleted notes just before a split's note stay in the first bar. An insertion that missed the split goes into the bar that has the note it was put before, deleted or not, and is refused only if that bar can't take it or has been deleted. A new bar that missed a split never comes between its two bars.
- If an edit could be refused for several reasons, the earliest deletion of something that it names comes first, counting a correction's steps in order. For `delete_bar`, `set_meter` and `split_bar`, a split of the bar ranks as a deletion. A slur's first note is checked before its second.
- For a single edit, an overflow comes before the limit on notes. For a correction, even one of one step, the limit comes first. Its "first" overfull bar is the one nearest the start of the score.
- A refusal is final for its id, so to try again, send the edit under a new one. Using an id again for a different edit or base is refused as `id_reused`. A correction of one step is a different edit from that step alone.
- Several connections may use one name, and they then share its ids.

### Memory and disk
- An edit may be based on any past revision, because no history or answer is ever dropped. About 560,000 edits fill 64 MB. There's no quota, so one client can take every connection, or fill the memory with edits, even refused ones.
- Once the memory or the disk is full, each new edit that there's no room for gets `unavailable`, though a smaller one or a deletion may still fit. Clients can still read, and a resent edit still gets its answer, even after a restart. A restart leaves about as much room for edits as there was before it, or more.
- The memory limit is `STET_MEMORY`, and the server takes one connection for each 3 MB of it. It tells any more that it's `unavailable`. 16M is too small, since a full server can then reset connections or hang. 32M was enough.
- In a container, set `STET_MEMORY` to two thirds of the container's limit. A start takes the score through every size that it has had, so a full server whose large score was mostly deleted briefly holds up to a quarter more than `STET_MEMORY`.
- An older server's data needs no higher limit, unless that server didn't keep the places of deleted notes and bars. Such data can take a tenth more memory than it did, so if it had filled the memory, raise `STET_MEMORY` by that much or more. For placing later insertions, each of its changes counts as made from the revision just before it. Going back to that server may take a backup.

### Time
- An edit from an old revision holds up the others, by about 90 ms for each million revisions that it's behind. The longest correction takes up to 2 seconds for each million steps that it's behind.
- A start replays the whole history before it listens. That takes under a second for 50,000 edits to 1,000 bars with 2,000 slurs, and about 15 seconds for each 100,000 edits to a score with 20,000 slurs. Each step of a correction counts as an edit, and in a score of 10,000 bars, every 10,000 corrections add most of a second.
- Deleting and entering the same note thousands of times doesn't slow later edits from the latest revision, and slows a start no more than as many other edits would.
- A client has a minute to say hello, and after that may be silent for as long as it likes. It has 30 seconds to finish a line that it has begun. One that reads nothing for a minute while messages are waiting is disconnected.

### The test client
- An `end` or `cancel` with nothing to close isn't a command, so the edits after it are dropped, as after any other mistake. `begin` doesn't end that dropping.
- Corrections don't nest, so the first `end` or `cancel` closes one that had a second `begin`.
- `resend` ignores an edit that was dropped, or a correction that wasn't submitted.
