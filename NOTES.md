# Notes

## Open questions about the spec
1. Does "the same memory limit" in rule 13 cover a container's own limit? For now it means `STET_MEMORY`. A start takes the score through every size that it has had, so a full server whose large score was mostly deleted briefly holds up to a quarter more than that. It still starts, unless a container kills it, so in one, set `STET_MEMORY` to two thirds of the container's limit.
2. Should an `end` or `cancel` with nothing to close spoil what follows in the test client? For now it does, since the client has always reported it as a line that isn't a command.

## Rules that must always hold
1. Once messages settle, everyone has an identical score, including those who were away.
2. An edit that I send again never applies twice, and gets the answer that it got the first time.
3. In no revision does a bar hold more than its length. If my edit would overfill one, it's refused and I'm told why.
4. No slur hangs from a deleted note, or slips onto a different one, wherever an insertion lands.
5. My edit lands on the note or bar that I was looking at, or else it's refused. So does each step of my correction, or else all of it is refused.
6. An edit that I was told about is never lost, even if the server crashes.
7. If one insertion was put before a note or bar, and another after that same one, they come out in that order, whatever has been deleted and whichever arrived first.
8. A correction applies whole and once, or not at all. Nobody ever sees a part of one.
9. A split changes no note's pitch or length, nor the order of the notes, and every slur stays on its two notes.
10. Until a bar is split, every answer and digest is as it was before there were splits, and saved data opens as it was.
11. A split only ever applies to the whole bar that I was looking at, so it never adds a bar or a beat that I didn't ask for.
12. Saved data opens with the same score, revisions, digests and answers, even where two splits of one bar both applied.
13. A server that could send me the score before it stopped can send it afterwards, with the same memory limit and disk.

## Other rules
- One server holds one score, which is a single line of music with no chords.
- A bar may be part full, and the time that's left is silence at its end. Deleting a note closes the gap. To keep the later notes where they are, turn it into a rest.
- Notes never stretch a bar. An edit may correct its meter, if its notes still fit.
- A split's barline goes directly before its note, so deleted notes just before that one stay in the first bar. An insertion that missed the split goes into the bar that has the note it was put before, deleted or not. One at the old bar's end goes at the second bar's end. It's refused only if that bar can't take it or has been deleted.
- A new bar that missed a split never comes between its two bars.
- There are no accounts, so anyone who can reach the port may edit under any name.
- Data from a server that didn't keep the places of deleted notes and bars opens with the same score, revisions, digests and answers. For placing later insertions, each change that it saved counts as made from the revision just before it. It can take a tenth more memory than it did, so if it had filled the memory, raise `STET_MEMORY` by that much or more. Going back to that server may take a backup.
- Deleting and entering the same note thousands of times doesn't slow later edits from the latest revision, and slows a start no more than as many other edits would.
- A score may have 10,000 bars and 20,000 slurs, and a bar 256 notes. An edit that would pass one of these is refused.
- A meter has 1 to 64 beats, and its unit is a power of two up to 64. A length has to be a whole number of ticks, so triplets, quintuplets and septuplets can be written, but not elevenths.
- A position over 10,000 is a bad request, and not a refusal, in a correction's step too.
- Slurs may overlap and nest, but no two join the same pair of notes.
- If an edit could be refused for several reasons, the earliest deletion of something that it names comes first. A slur's first note is checked before its second, and an overflow comes before the limit on notes. Of two deletions in one correction, the earlier step's comes first. For `delete_bar`, `set_meter` and `split_bar`, a split of the bar ranks as a deletion.
- In a correction, even one of one step, the limit on notes comes before an overflow. Its "first" overfull bar is the one nearest the start of the score.
- A correction of one step stays a correction, so it's a different edit from that step alone.
- A refusal is final for that id. To try again, send the edit under a new one.
- Using an id again for a different edit or base is refused as `id_reused`.
- Several connections may use one name, and they then share its ids.
- An edit may be based on any past revision, because no history or answer is ever dropped. Once they fill the memory or the disk, new edits get `unavailable`. Clients can still read, and a resent edit still gets its answer, even after a restart.
- A restart leaves about as much room for edits as there was before it, or more. Data that an earlier server saved needs no higher limit, even if it had filled the memory, unless it has no places for deleted notes (above).
- Every edit that there's no room for gets `unavailable`. Near the limit, a small edit or a deletion may still fit after a larger edit didn't.
- There's no quota, since the server is for a team on a network that it trusts. One client can take every connection, or fill the memory with edits, even refused ones. About 560,000 edits fill 64 MB. An edit from an old revision holds up the others, by about 90 ms for each million revisions that it's behind. The longest correction takes up to 2 seconds for each million steps that it's behind.
- A start replays the whole history before it listens. That takes under a second for 50,000 edits to 1,000 bars with 2,000 slurs, and about 15 seconds for each 100,000 edits to a score with 20,000 slurs. Each step of a correction counts as an edit, and in a score of 10,000 bars, every 10,000 corrections add most of a second.
- A client has a minute to say hello, and after that may be silent for as long as it likes. It has 30 seconds to finish a line that it has begun. One that reads nothing for a minute while messages are waiting is disconnected.
- The server takes one connection for each 3 MB of its memory limit, and tells any more that it's `unavailable`.
- The test client exits with 2 if any line wasn't a command, after it has run the others.
- In the test client, corrections don't nest, so the first `end` or `cancel` closes one that had a second `begin`. Nor does `begin` end the dropping of edits after a mistake. `resend` ignores an edit that was dropped, or a correction that wasn't submitted.
