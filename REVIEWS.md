# Reviews
The bugs below have all been fixed, and the questions settled. README.md and NOTES.md say what holds today.

## 2027-01-07, at 605583e
Two bugs, both of a large score under a tight memory limit. I found no wrong score, and no lost or doubled edit. The code hasn't changed since the review below, so its bugs are still open.

### Bugs, worst first
Both begin the same way. Serve an empty folder with `STET_MEMORY=64M`. As `a`, make each edit from the latest revision, with that number as its id. For each B from 0 to 9,999, send a correction of `insert_bar B 4/4` and then `insert_note B.0 C4 1/32` 32 times. Send `add_slur B.0 B.5` and `add_slur B.1 B.5` for each B, in 80 corrections of 250 steps. Then keep sending `set_pitch 0.0 D4`.

1. **A restart can put a working server out of use, long before it's full.** This goes beyond bug 1 below, which only covers one that has filled its memory.
   - Input: stop the server with SIGTERM at revision 20,000, 30,000 or 40,000, and start it as before. It had applied every edit, though it had logged that over 60% of its memory was in use.
   - Right answer: it starts and takes edits, as it did just before the stop. Left running, it took them until revision 94,141. NOTES.md only asks for more memory for an older server's data.
   - What it did: from 40,000, each start printed `error: memory is full, so nothing was saved` and exited with 1. From 20,000 or 30,000, it started and sent the score, but applied none of 100 edits, which ended as in bug 2. With 72M, all three opened at the same revision and digest, and took edits.
   - It also happens without the slurs. That server filled at revision 128,383, but a copy of its folder from revision 80,000 wouldn't start.
2. **With many slurs, a full server resets the connection instead of answering `unavailable`.**
   - Input: go on with no restart until an edit gets `unavailable`. Then reconnect, and send a `set_pitch`, a `delete_bar` or a correction.
   - Right answer: `unavailable` each time. NOTES.md says that once the memory is full, "new edits get `unavailable`", and the test client prints that error's message.
   - What it did: all 60 edits got a TCP reset and no message. In the same state after a restart, the server logged `task stopped: Memory` with a stack trace. The test client blamed the connection ("can't reach the server: the session was reset, or its peer didn't read anything for too long"), and gave up after four minutes.

### For the owner to decide
1. **In the test client, a position read from `show` can land on another note, and be "applied".** Each edit's answer catches the client up, and the next line is made from there. Take three bars of C4, D4 and E4, and `show` them. Someone else sends `insert_bar 0 4/4`. Paste `set_pitch 2.0 F4` and `set_pitch 1.0 G4`. The first changes the E4, but the second changes the C4, and not the D4. The other's change is printed in between, and `begin` or `offline` avoids it. The reverse happens after `begin`, `sync` and `show`, since the steps keep the positions from `begin`. Is that near enough to rule 5?
2. **A mistyped `begin` sends a correction's steps one at a time.** After `begn`, a `delete_note` was applied, and the `insert_note` that was to replace it was refused. The client reported the line and exited with 2, as NOTES.md says. Should it stop sending edits after any line that isn't a command?

### What else I tried
- Older servers' data. I built 489d6ed, 3fd09bc, 85d0ecc and aaf9b65, and passed 259 folders through some of them in turn, and then to today's server. Every change, digest and resent answer was the same after each upgrade. Folders that the last three had filled at 32M, with a small score, opened at 32M.
- About 100,000 random edits in those folders, from any revision, against a new model. Over 3,000 were corrections of 40 or 256 steps that applied from an old revision. Scores, acceptances and failing steps all matched.
- Fourteen kills and stops just after the store began to rewrite a log of 150 to 740 MB. Nothing confirmed was lost, and each resend applied once.
- A data folder that was reached through a link, or removed or replaced while in use. Edits got `unavailable` at once when it was removed, and within two seconds when it was replaced. A log that was overwritten in place went unnoticed until the next start, which refused it as damaged.
- Four test clients through a proxy that cut their connections 791 times, at random bytes. Each edit applied once, and all had the same score. Also a server restored from a backup under a client, and commands with CRLF, a byte order mark or huge numbers.
- 2,000 listeners, 1,000 clients racing to fill one bar, pipelined and half-closed connections, and the limits in NOTES.md on connections, silence and unfinished lines. A catch-up of 440 MB held up no edit.

I didn't try a disk that's really full, or the store's backup tool.

## 2027-01-06, at c6a2f6e
Two bugs, both of a full server that won't start again. I found no wrong score or answer.

### Bugs, worst first
1. **A server whose memory has filled may not start again with the same limit.**
   - Input: serve an empty folder with `STET_MEMORY=64M`. As `a`, make each edit from the latest revision, with that number as its id. For each B from 0 to 9,999, send a correction of `insert_bar B 4/4` and then `insert_note B.0 C4 1/32` 32 times. Send `set_pitch 0.0 D4` until it gets `unavailable`, which was at revision 126,186. Stop the server with SIGTERM, and start it as before.
   - Right answer: it starts and sends the score, as it could just before the stop. NOTES.md says that once the memory is full, "clients can still read". It only asks for more memory for an older server's data.
   - What it did: at each start it printed `error: memory is full, so nothing was saved` and exited with 1, so nobody could read the score. It did the same with 66M. With 72M it opened, at the same revision and digest.
   - It also happens with 256M, after 3,556 corrections that each add a bar of 255 notes. It didn't with a score of 1,000 bars of 8 notes.
2. **After a power loss on a full disk, the server doesn't start.** Earlier closing notes reported this, and it's still there. I saw it in simulation only.
   - Input: in a scene of src/main.tests, call `write_opening()`, `set_disk_fault(:full, optional: true)`, `power_loss()` and `start([])`, and then say hello.
   - Right answer: the score at revision 4, by the same line of NOTES.md. That's what it sends if `kill()` replaces the power loss.
   - What it did: it printed `error: it's read-only until the copy at startup has been made: full` and exited with 1.

### For the owner to decide
1. **Two splits of one bar can add silence that nobody wrote, and both authors are told "applied".** This is question 2 in NOTES.md. Take a 4/4 bar of four quarters, and make both splits from the same revision.
   - `split_bar 0.3 3/4 1/4`, twice, leaves an empty 3/4 bar between the halves. Four beats have become seven.
   - `split_bar 0.1 1/4 3/4` and then `split_bar 0.3 3/4 1/4` leave bars of 1/4, 3/4 and 1/4. The middle one has two quarters and a beat of silence. NOTES.md doesn't spell this case out, and it's harder to spot. Should the second split be refused, as a `set_meter` would be?
2. **A log that's cut short after a crash opens without some confirmed edits.** I killed a server at revision 300, and cut state.1 to half of its contents, as a failed copy might. It served revision 141, and only logged that it had removed 49 bytes. After a clean stop, such a cut is refused as damage. No crash by itself lost an edit.
3. **One correction from far back holds up everyone's edits,** as NOTES.md says. One of 256 steps took 2 seconds from a million steps behind, and 22 seconds from nine million. Both were answered.

### What else I tried
- About 390,000 random edits and corrections, from up to 20 revisions back, with splits, positions past a bar's end, and 4,000 kills, each followed by a resend. Every answer and each sampled snapshot matched a new model that gives each note an id.
- The largest score, of 10,000 bars, 2.56 million notes and 20,000 slurs. A snapshot took 3 seconds, a full catch-up 13 and a restart 9, in under 600 MB.
- Twelve connections sending the same 300 ids under one name at once. Each edit applied once.
- Odd numbers and pitches, deep or broken JSON, lines at the size limit or cut short, a wrong digest, HTTP, and bad commands in the test client.
- A log that was emptied, removed or had a bit changed, and a second server on one folder. Each was refused. With a limit on file size, edits got `unavailable`, and reads and restarts worked.

I didn't try an older server's data.
