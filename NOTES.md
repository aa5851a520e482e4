# Notes

## Open questions about the spec
- **Must a bar be exactly full?** The spec says that a bar is "filled by notes and rests", and also that two edits can each fit it alone. So a bar may be part full, and the time that's left is silence at its end. Deleting a note closes the gap. To keep the later notes where they are, turn it into a rest.
- **Can a bar's length be corrected?** Notes never stretch a bar. But a wrong time signature is a thing that engravers correct, so an edit may change it, if the bar's notes still fit.
- **Who may edit?** The spec has no accounts, so anyone who can reach the port may edit under any name.
- **How many scores and staves?** One server holds one score, which is a single line of music with no chords.

## Rules that must always hold
1. Once messages settle, everyone has an identical score, including those who were away.
2. An edit that I send again never applies twice, and gets the answer that it got the first time.
3. No bar ever holds more than its length. If my edit would overfill one, it's refused and I'm told why.
4. No slur hangs from a deleted note, or slips onto a different one.
5. My edit lands on the note or bar that I was looking at, or else it's refused.
6. An edit that I was told about is never lost, even if the server crashes.
