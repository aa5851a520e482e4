# Reviews

## 2027-01-06, at c6a2f6e
Two bugs, both of a full server that won't start again. I found no wrong score or answer.

### Bugs, worst first
1. **A server whose memory has filled may not start again with the same limit.**
   - Input: serve an empty folder with `STET_MEMORY=64M`. As `a`, make each edit from the latest revision, with that number as its id. For each B from 0 to 9,999, send a correction of `insert_bar B 4/4` and then `insert_note B.0 C4 1/32` 32 times. Send `set_pitch 0.0 D4` until it gets `unavailable`, which was at revision 126,186. Stop the server with SIGTERM, and start it as before.
   - Right answer: it starts and sends the score, as it could just before the stop. NOTES.md says that once the memory is full, "clients can still read". It only asks for more memory for an older server's data.
   - What it did: at each start it printed `error: memory is full, so nothing was saved` and exited with 1, so nobody could read the score. It did the same with 66M. With 72M it opened, at the same revision and digest.
   - It also happens with 256M, after 3,556 corrections that each add a bar of 255 notes. It didn't with a score of 1,000 bars of 8 notes.
2. **After a power loss on a full disk, the server doesn't start.** Earlier closing notes reported this, and it's still there. I saw it in simulation only.
   - Input: in a scene of src/main.tests, call `write_opening()`, `set_disk_fault(:full, optional: true)`, `power_loss()` and `start([])`, and then say hello.
   - Right answer: the score at revision 4, by the same line of NOTES.md. That's what it sends if `kill()` replaces the power loss.
   - What it did: it printed `error: it's read-only until the copy at startup has been made: full` and exited with 1.

### For the owner to decide
1. **Two splits of one bar can add silence that nobody wrote, and both authors are told "applied".** This is question 2 in NOTES.md. Take a 4/4 bar of four quarters, and make both splits from the same revision.
   - `split_bar 0.3 3/4 1/4`, twice, leaves an empty 3/4 bar between the halves. Four beats have become seven.
   - `split_bar 0.1 1/4 3/4` and then `split_bar 0.3 3/4 1/4` leave bars of 1/4, 3/4 and 1/4. The middle one has two quarters and a beat of silence. NOTES.md doesn't spell this case out, and it's harder to spot. Should the second split be refused, as a `set_meter` would be?
2. **A log that's cut short after a crash opens without some confirmed edits.** I killed a server at revision 300, and cut state.1 to half of its contents, as a failed copy might. It served revision 141, and only logged that it had removed 49 bytes. After a clean stop, such a cut is refused as damage. No crash by itself lost an edit.
3. **One correction from far back holds up everyone's edits,** as NOTES.md says. One of 256 steps took 2 seconds from a million steps behind, and 22 seconds from nine million. Both were answered.

### What else I tried
- About 390,000 random edits and corrections, from up to 20 revisions back, with splits, positions past a bar's end, and 4,000 kills, each followed by a resend. Every answer and each sampled snapshot matched a new model that gives each note an id.
- The largest score, of 10,000 bars, 2.56 million notes and 20,000 slurs. A snapshot took 3 seconds, a full catch-up 13 and a restart 9, in under 600 MB.
- Twelve connections sending the same 300 ids under one name at once. Each edit applied once.
- Odd numbers and pitches, deep or broken JSON, lines at the size limit or cut short, a wrong digest, HTTP, and bad commands in the test client.
- A log that was emptied, removed or had a bit changed, and a second server on one folder. Each was refused. With a limit on file size, edits got `unavailable`, and reads and restarts worked.

I didn't try an older server's data.
