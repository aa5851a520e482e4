# Shared Score Correction Server
A TCP server on which several engravers correct one musical score at once. Each edit names the revision that its author last saw. The server adjusts it for what has happened since, saves it, and sends the result to everyone. The same program is also a test client.

## Running it
Build it with `stet build`, which writes tmp/main, and start a server. It keeps the score in the folder that `--data` names, or else in ./data. There's no sign-in or encryption, so keep it on a network that you trust. A crash loses no confirmed edit, but if something else cuts the saved data short after one, the server may open at an earlier revision.

    tmp/main serve --listen 127.0.0.1:7000

Then run a client. Here it goes offline, so that its last three edits are all made from revision 4:

    tmp/main client --server 127.0.0.1:7000 --name ann <<'END'
    insert_bar 0 2/4
    insert_bar 1 2/4
    insert_note 0.0 C4 1/4
    insert_note 1.0 D4 1/4
    offline
    delete_bar 0
    add_slur 0.0 1.0
    set_length 1.0 3/4
    sync
    show
    END

Its output ends with:

    5 ann: delete_bar 0
    applied as revision 5
    refused add_slur 0.0 1.0: the bar was deleted in revision 5
    refused set_length 1.0 3/4: the bar would overflow by 1/4 of a whole note
    revision 5
    bar 0 2/4 D4:1/4

Besides the edits below, the client takes these commands. It only reads from the server when a command needs to. If it can't reach the server, at the start or later, it says so and keeps reconnecting and resending. After four or five minutes with no progress, it exits with 1. It keeps nothing on disk.

| Command | What it does |
|-|-|
| `show` | Prints the score as the client last saw it |
| `offline` | Disconnects, and keeps later edits until `sync`, `wait` or the end of the input |
| `sync` | Sends those edits, and catches up |
| `wait 9` | Sends those edits, and prints each change until revision 9 |
| `resend` | Sends the last edit again, with the same id |
| `begin` | Keeps the edits that follow, as the steps of a correction. Other commands work as usual |
| `end` | Submits those steps, if there are any, as one edit from the revision that it had seen at `begin` |
| `cancel` | Drops them |

After a line that isn't a command, which may be a mistyped `begin`, the client drops each edit until the next `end` or `cancel`, or the end of the input. It says so, still runs other commands, still sends the edits that it had kept offline, and exits with 2. If a correction has such a line, a second `begin`, too many steps or no end, none of it is sent.

The client reads a line's positions against the latest revision that it has heard of, which each answer moves on. To make several edits from one `show`, use `begin` or `offline`. A correction's steps keep the positions from `begin`, whatever a later `show` prints.

## Edits
Bars count from 0, and so do the notes in a bar, so `1.0` is the second bar's first note. On the wire that's `{"bar":1,"note":0}`, a meter is `{"beats":3,"unit":4}`, and a length is in ticks, of which a whole note has 80,640. A pitch is text such as `C4`, `F#5`, `Bbb3` or `rest`.

| In the client | Fields on the wire, besides `op` |
|-|-|
| `insert_bar 1 3/4`, `set_meter 1 3/4` | `bar`, `meter` |
| `delete_bar 1` | `bar` |
| `split_bar 0.3 3/4 1/4` | `at`, and the meters `first` and `second` |
| `insert_note 1.0 C4 1/8` | `at`, `pitch`, `ticks` |
| `delete_note 1.0` | `at` |
| `set_pitch 1.0 rest` | `at`, `pitch` |
| `set_length 1.0 3/8` | `at`, `ticks` |
| `add_slur 0.2 1.0`, `remove_slur 0.2 1.0` | `from`, `to` |

A slur stays on its two notes as they move. It goes when either is deleted, loses its bar or becomes a rest. That's part of the same change, so each client does it to its own copy.

The server applies edits in the order that they arrive, and transforms each by these rules:
- An edit follows the note or bar that its author was looking at. If that has been deleted, the edit is refused.
- A deleted note or bar keeps its place in the order, unseen. It's never sent, takes no time, and isn't counted in a position or toward a limit, so a client needn't know about it.
- An insertion goes directly before the note or bar that its author put it before, even if that has been deleted since. If there was none, it goes at the very end, after any deleted ones. So insertions before the same note or bar, or at the same end, go in order of arrival. An insertion into a deleted bar is refused.
- A new pitch and a new length for one note both apply. Of two pitches, two lengths or two meters, the later wins.
- Deleting a bar deletes all that's in it, even notes that the author hadn't seen.
- Whether an edit fits its bar is judged on the latest score.

## Splitting a bar
`split_bar 0.3 3/4 1/4` puts a barline directly before the note or rest at 0.3. The notes before it make a bar in 3/4, and the others make the next bar, in 1/4. The meters needn't add up to the old one, and a split at a bar's first note leaves the first bar empty. On the wire it's:

    {"op":"split_bar","at":{"bar":0,"note":3},"first":{"beats":3,"unit":4},"second":{"beats":1,"unit":4}}

It's refused with the first of these that's true: `no_such_bar` or `no_such_note`; `too_many_bars`; `overflow`, with the figures of the first bar that doesn't fit.

A split follows its note, as other edits do. Edits that missed a split follow their notes into either bar, and an insertion at the old bar's end goes at the end of the second. But a `delete_bar`, a `set_meter` or another `split_bar`, at any note, was meant for the whole bar. It's refused as `bar_split`, alone or as a step, with the `revision` of the earliest split that it missed. A correction may still split its own halves.

**To apply one in your client,** give the bar `at.bar` the meter `first`, and insert a bar in the meter `second` directly after it. Move the notes from `at.note` on into the new bar. Keep every slur. If you hold slurs by position, an end that moved is now in bar `at.bar + 1`, with `at.note` taken from its note's number, and an end in any later bar has 1 added to its bar's.

## Corrections
A correction is one edit that has 1 to 256 of the edits above as its steps, and applies whole or not at all. This changes two quarters in a full bar to a dotted quarter and an eighth:

    begin
    set_length 0.0 3/8
    set_length 0.1 1/8
    end

On the wire, that edit is:

    {"op":"correction","steps":[{"op":"set_length","at":{"bar":0,"note":0},"ticks":30240},{"op":"set_length","at":{"bar":0,"note":1},"ticks":10080}]}

- Each step's positions are those of the base revision with the earlier steps done, so it can name a bar or note that they inserted. Each is transformed by the rules above.
- Overflow is judged once, after the last step. Every other rule and limit is judged at each step.
- If it applies, it makes one revision, and one `change` with the same steps in the same order.
- If it's refused, the answer also has `step`, counted from 0. That's the first step that fails. For an overflow, it's the last that inserted a note into the first overfull bar, set a length in it or set its meter. A split sets the meter of both its bars. `id_reused` and `no_such_revision` have no `step`.
- Any other number of steps, a malformed step or a nested correction is a `bad_request`.

**To apply one in your client,** do the change's steps in order, each as you would a single edit, to the score that the step before it left. Drop a slur at the step that deletes its note or makes it a rest, whatever later steps do. A bar may be overfull between steps, so don't check or show the score until after the last. A change's line can take 30 KB.

## The protocol
Each message is one line of JSON. A request may take 32,768 bytes, and needn't wait for the last one's answer. But keep reading while you send, since the server stops reading when its replies back up. This is a first session on an empty score:

    > {"type":"hello","name":"ann"}
    < {"type":"snapshot","revision":0,"digest":"0000000000000000"}
    < {"type":"synced","revision":0,"digest":"0000000000000000"}
    > {"type":"submit","id":"a","base":0,"edit":{"op":"insert_bar","bar":0,"meter":{"beats":4,"unit":4}}}
    < {"type":"change","revision":1,"digest":"21b8dadf8cdacde2","author":"ann","id":"a","edit":{"op":"insert_bar","bar":0,"meter":{"beats":4,"unit":4}}}
    < {"type":"applied","id":"a","revision":1}
    > {"type":"submit","id":"b","base":1,"edit":{"op":"insert_note","at":{"bar":0,"note":0},"pitch":"C4","ticks":120960}}
    < {"type":"refused","id":"b","reason":{"code":"overflow","length":80640,"needed":120960},"message":"the bar would overflow by 1/2 of a whole note"}

- **`hello`** comes first. A new client gets a `bar` (`meter`, `notes`) for each bar, a `slur` (`from`, `to`) for each slur, and then `snapshot`. A returning one adds `"seen":{"revision":…,"digest":…}` from the last `snapshot` or `change` that it got, and is sent the changes that it missed instead. Both then get `synced`.
- **`change`** goes to every client, including its author, once and in order. Apply these, and nothing else, to your copy of the score.
- **`submit`** has an edit whose positions are those of revision `base`. They don't include your own unanswered edits. The answer is `applied` or `refused`, and comes after any change that it refers to. If you get none, send the same request again under the same name. Names and ids are 1 to 64 letters, digits, dashes or underscores. src/refusals.stet lists the reasons' codes.
- **`sync`** is answered by `synced`, after all the changes so far.
- **`error`** (`code`, `message`) ends the connection. The code is `bad_request`, `unknown_version` if `seen` isn't in this server's history, or `unavailable`, after which you can reconnect and resend.

## What's proved
**For every score,** on the server and in the test client:
- No bar holds more than its length, and no score passes its limits on bars, notes or slurs.
- Every slur joins a note that's in the score to a later one, and neither is a rest. No two join the same pair.
- Every valid edit is accepted, and any other changes nothing. A correction is valid if each step keeps the other rules in turn, and no bar is overfull after the last.
- Each step of an accepted edit does what it asked, and changes no other bar, meter or note.
- A step leaves each slur on the same two notes. It loses a slur only if it removes it, or one of its notes is deleted or becomes a rest.
- A split leaves the same notes in the same order, and loses no slur.

**For every edit that's submitted,** from any revision:
- If it's applied, it makes one revision with all of its steps, in order. If it's refused, the score and the history stay as they were.
- Each applied step names the very bars and notes that its author was looking at, or that their earlier steps made, and has the pitch, length or meters that they sent. A `delete_bar`, `set_meter` or `split_bar` never lands on just a part of the bar that they saw.
- The base revision's bars and notes that are still there stay on the side of an insertion that its author saw them on.
- It's refused only if its id was used for another edit, its base doesn't exist, something that it names was deleted or split in the revision that the refusal gives, or it isn't valid on the latest score.
- An overflow has the right figures, which for a correction are the first overfull bar's. For any other reason, a correction's `step` is one that fails after all those before it have applied.
- Once it has been answered, sending its id again under the same name changes nothing, and the same edit gets the same answer.
- Its answer has the revision or the reason that was decided, and is only sent once that has been saved.

**For the server and the test client:**
- From the first edit after a start, the server's score stays the one that its saved edits make, in order.
- No revision or answer is ever changed or removed, and no edit has two revisions. Each save checks these as well.
- A client that's given a snapshot has the server's score. So does one that's given the changes since its own revision, in order. It accepts each of those, and refuses one that's repeated or early.

src/meaning.stet and src/origins.stet define "valid", "what it asked" and "the same note". They're part of these claims, as are the spec functions beside the code.

### Where the proofs stop
- They don't promise an answer, since they don't rule out a panic, a hang, or running out of memory or disk. Only the code that changes a score's bars and slurs is proved never to panic. That leaves out the server's transforming of an edit, and its handling of a correction.
- They begin once a request has been read, and end before a message is written. Reading and writing JSON is only tested. So is that a connection sends the right snapshot, and then every change in order.
- They don't promise that the server starts. Each start checks that the saved edits still apply, and stops if they don't. Replaying them is proved to give the right score, but that the server then sends that score, and makes its first edit to it, is only tested.
- They trust Stet's store to keep what it has saved, even through a crash. That an edit is made to the stored score, and not to a copy that's thrown away, is only tested.
- For a split in a correction, the server finds the note and the whole bar separately, and the proof needs that note to be in that bar. That's checked on every call, and again if a later step deletes a half, sets its meter or splits it.

### What's only tested
- That clients converge and catch up over a network, that the test client resends, that confirmed edits survive a crash, and that a crash leaves all of a correction or none. These are tried under simulated faults, and by a second client in test/.
- That digests tell histories apart, and the wording of refusals.
- The order of the slurs after bars or notes have been edited, and which reason and revision are given when several are true. A model that gives each note an id checks these, along with every score and answer.
- Where an insertion goes among deleted neighbors and insertions that its author hadn't seen, and so that one put before a note or bar comes out before one put after it. Which of two insertions at one position goes first is proved only for a single edit that missed one step, and only if their deleted neighbors were counted rightly. The model checks the whole order, across restarts, and another test checks it against what each author saw.
- Which side of a new barline an insertion takes when no note of its base revision lies between them. The model checks that too.
- Which step of a correction is blamed for an overflow, and the order of its own insertions among themselves. The model checks both.
- How the test client reads its commands, including `begin`, `end` and `cancel`, which edits it drops after a mistake, which base it gives an edit, and what it prints.
- That an older server's data opens unchanged, and where later insertions go in it.
- That a server starts again and sends the score when its disk or its memory is full, that a restart leaves it room for edits, and that an edit with no room gets `unavailable`. The disk is simulated, and scripts fill the real memory.
- That the test client outlasts an outage or gives up in time, and that clients which stop reading leave memory for edits.
- Speed at full size and after many deletions, and memory with 10,000 bars, by the scripts in slow/, which the gate doesn't run.

## The code
| In src/ | |
|-|-|
| notation, bars, edits, refusals, staff, score | A score, and what each edit does to it |
| positions, transform | How a single edit is adjusted for a step that it missed |
| targets, corrections | How a correction is adjusted, and which step is refused |
| tombstones | Where the deleted bars and notes are |
| protocol, state, session | The messages, the saved history and one client's connection |
| shorthand, replica, link, retries, client | The test client |
| meaning, origins, convergence, proofs/ | The claims' terms and lemmas, which aren't part of the built program |
