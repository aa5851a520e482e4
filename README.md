# Shared Score Correction Server
This is a server on which several engravers, the people who prepare sheet music for print, correct one score at the same time. Clients connect over TCP and send edits to notes, slurs and bars. Each edit names the revision that its author last saw. The server adjusts it for what has happened since, saves it, and sends the result to everyone. The same program is also a test client.

## Running it
Build the program, and start a server:

    stet build
    tmp/main serve --listen 127.0.0.1:7000

It keeps the score in the folder that `--data` names, or else in ./data. There's no sign-in or encryption, so keep it on a network that you trust. NOTES.md gives its limits, and says how much memory it needs.

While the score is still empty, run a client in another terminal. This one writes two bars, each with a note, and `1.0` means the second bar's first note. It then goes offline, so that its last three edits are all made from revision 4, as if by three people at once:

    tmp/main client --server 127.0.0.1:7000 --name ann <<'END'
    insert_bar 0 2/4
    insert_bar 1 2/4
    insert_note 0.0 C4 1/4
    insert_note 1.0 D4 1/4
    offline
    delete_bar 0
    add_slur 0.0 1.0
    set_length 1.0 3/4
    sync
    show
    END

Its output ends with:

    5 ann: delete_bar 0
    applied as revision 5
    refused add_slur 0.0 1.0: the bar was deleted in revision 5
    refused set_length 1.0 3/4: the bar would overflow by 1/4 of a whole note
    revision 5
    bar 0 2/4 D4:1/4

The slur was refused because one of its notes had gone. The new length followed its note to what is now bar 0, and was refused because it didn't fit there.

## What's proved, and what's only tested
"Proved" means that `stet prove` has shown it for every score and every edit. "Tested" means that `stet test --scripts` tries it on examples, on random edits or under simulated faults.

**Everyone ends with the same score.** It's proved that the test client's copy equals the server's score once it has been given a snapshot, or the changes that it missed, in order. It's also proved to reject a change that's repeated or early. That a connection really delivers the right snapshot and every change is only tested.

**A resent edit never applies twice.** It's proved that once an edit has been answered, sending its id again under the same name changes nothing, and that the same edit gets the same answer. No revision or answer is ever changed or removed. That the test client resends when it should is only tested.

**No bar overflows.** It's proved that no bar holds more than its length, in any revision. So when two edits fit alone but not together, the later is refused, and it's proved that the answer has the right figures. The wording of its message is only tested.

**No slur hangs from a deleted note.** It's proved that every slur joins a note that's in the score to a later one, and that neither is a rest. A slur stays on the same two notes until it's removed, or one of them is deleted or becomes a rest.

**An edit lands where it was aimed.** It's proved that an edit which applies names the very notes and bars that its author was looking at. It does what it asked, and changes no other bar or note. An insertion keeps the notes and bars of its base revision on the sides where its author saw them. The rest of where it goes is only tested, against a separate model of the score. That covers its order among other insertions, and its place beside a deleted note or a new barline.

**An edit is refused only for a true reason.** It's proved that an edit is refused only if its id was used for another, its base doesn't exist, something that it needs was deleted or split, or it breaks a rule or a limit on the latest score. A refused edit leaves the score as it was. Which reason is given when several are true is only tested.

**A correction applies whole or not at all.** It's proved that a correction, which is an edit of several steps, makes one revision with all of them or else none, and that a refusal names the first step that fails. Which step is blamed for an overflow is only tested.

**Splitting a bar leaves the music alone.** It's proved that a split keeps the same notes in the same order, and loses no slur. It's also proved that an edit which needs a whole bar never lands on just a part of the one that its author saw. For a split in a correction, and for later steps on its halves, that rests on a check that's made on every call.

**A confirmed edit isn't lost.** It's proved that an answer is sent only after the store has saved it, and that replaying the saved edits gives the right score. The store itself is trusted, so surviving a crash is only tested. If something else cuts the saved data short after a crash, the server may open at an earlier revision.

The proofs don't promise that the server starts or answers, since they don't rule out a panic, a hang, or running out of memory or disk. Each start checks that the saved edits still apply, and stops if they don't. These are only tested too:
- Reading and writing JSON, the order in which slurs are listed, and that digests tell histories apart.
- That a start sends and edits the score that it replayed, and that an edit is made to the stored score and not to a copy.
- That an older server's data opens unchanged, and that a server still starts and answers when its memory or its disk is full, or its clients stop reading. The full disk is simulated.
- How the test client reads its commands, what it prints, and how it outlasts an outage.
- Speed and memory at full size. The scripts for those are in slow/, and have to be run by hand.

The exact claims are beside the code. src/meaning.stet, src/origins.stet and src/state/terms.stet define their terms.

## Edits
Bars count from 0, and so do the notes in a bar, so `1.0` is the second bar's first note. On the wire that's `{"bar":1,"note":0}`, a meter is `{"beats":3,"unit":4}`, and a length is in ticks, of which a whole note has 80,640. A pitch is text such as `C4`, `F#5`, `Bbb3` or `rest`.

| In the client | Fields on the wire, besides `op` |
|-|-|
| `insert_bar 1 3/4`, `set_meter 1 3/4` | `bar`, `meter` |
| `delete_bar 1` | `bar` |
| `split_bar 0.3 3/4 1/4` | `at`, and the meters `first` and `second` |
| `insert_note 1.0 C4 1/8` | `at`, `pitch`, `ticks` |
| `delete_note 1.0` | `at` |
| `set_pitch 1.0 rest` | `at`, `pitch` |
| `set_length 1.0 3/8` | `at`, `ticks` |
| `add_slur 0.2 1.0`, `remove_slur 0.2 1.0` | `from`, `to` |

A slur stays on its two notes as they move. It goes when either is deleted, loses its bar or becomes a rest. That's part of the same change, so each client does it to its own copy.

The server applies edits in the order that they arrive, and transforms each by these rules:
- An edit follows the note or bar that its author was looking at. If that has been deleted, the edit is refused.
- A deleted note or bar keeps its place in the order, unseen. It's never sent, takes no time, and isn't counted in a position or toward a limit, so a client needn't know about it.
- An insertion goes directly before the note or bar that its author put it before, even if that has been deleted since. If there was none, it goes at the very end, after any deleted ones. So insertions before the same note or bar, or at the same end, go in order of arrival. An insertion into a deleted bar is refused.
- A new pitch and a new length for one note both apply. Of two pitches, two lengths or two meters, the later wins.
- Deleting a bar deletes all that's in it, even notes that the author hadn't seen.
- Whether an edit fits its bar is judged on the latest score.

## Splitting a bar
`split_bar 0.3 3/4 1/4` puts a barline directly before the note or rest at 0.3. The notes before it make a bar in 3/4, and the others make the next bar, in 1/4. The meters needn't add up to the old one, and a split at a bar's first note leaves the first bar empty. On the wire it's:

    {"op":"split_bar","at":{"bar":0,"note":3},"first":{"beats":3,"unit":4},"second":{"beats":1,"unit":4}}

It's refused with the first of these that's true: `no_such_bar` or `no_such_note`; `too_many_bars`; `overflow`, with the figures of the first bar that doesn't fit.

A split follows its note, as other edits do. Edits that missed a split follow their notes into either bar, and an insertion at the old bar's end goes at the end of the second. But a `delete_bar`, a `set_meter` or another `split_bar`, at any note, was meant for the whole bar. It's refused as `bar_split`, alone or as a step, with the `revision` of the earliest split that it missed. A correction may still split its own halves.

**To apply one in your client,** give the bar `at.bar` the meter `first`, and insert a bar in the meter `second` directly after it. Move the notes from `at.note` on into the new bar. Keep every slur. If you hold slurs by position, an end that moved is now in bar `at.bar + 1`, with `at.note` taken from its note's number, and an end in any later bar has 1 added to its bar's.

## Corrections
A correction is one edit that has 1 to 256 of the edits above as its steps, and applies whole or not at all. This changes two quarters in a full bar to a dotted quarter and an eighth:

    begin
    set_length 0.0 3/8
    set_length 0.1 1/8
    end

On the wire, that edit is:

    {"op":"correction","steps":[{"op":"set_length","at":{"bar":0,"note":0},"ticks":30240},{"op":"set_length","at":{"bar":0,"note":1},"ticks":10080}]}

- Each step's positions are those of the base revision with the earlier steps done, so it can name a bar or note that they inserted. Each is transformed by the rules above.
- Overflow is judged once, after the last step. Every other rule and limit is judged at each step.
- If it applies, it makes one revision, and one `change` with the same steps in the same order.
- If it's refused, the answer also has `step`, counted from 0. That's the first step that fails. For an overflow, it's the last that inserted a note into the first overfull bar, set a length in it or set its meter. A split sets the meter of both its bars. `id_reused` and `no_such_revision` have no `step`.
- Any other number of steps, a malformed step or a nested correction is a `bad_request`.

**To apply one in your client,** do the change's steps in order, each as you would a single edit, to the score that the step before it left. Drop a slur at the step that deletes its note or makes it a rest, whatever later steps do. A bar may be overfull between steps, so don't check or show the score until after the last. A change's line can take 30 KB.

## The protocol
Each message is one line of JSON. A request may take 32,768 bytes, and needn't wait for the last one's answer. But keep reading while you send, since the server stops reading when its replies back up. This is a first session on an empty score:

    > {"type":"hello","name":"ann"}
    < {"type":"snapshot","revision":0,"digest":"0000000000000000"}
    < {"type":"synced","revision":0,"digest":"0000000000000000"}
    > {"type":"submit","id":"a","base":0,"edit":{"op":"insert_bar","bar":0,"meter":{"beats":4,"unit":4}}}
    < {"type":"change","revision":1,"digest":"21b8dadf8cdacde2","author":"ann","id":"a","edit":{"op":"insert_bar","bar":0,"meter":{"beats":4,"unit":4}}}
    < {"type":"applied","id":"a","revision":1}
    > {"type":"submit","id":"b","base":1,"edit":{"op":"insert_note","at":{"bar":0,"note":0},"pitch":"C4","ticks":120960}}
    < {"type":"refused","id":"b","reason":{"code":"overflow","length":80640,"needed":120960},"message":"the bar would overflow by 1/2 of a whole note"}

- **`hello`** comes first. A new client gets a `bar` (`meter`, `notes`) for each bar, a `slur` (`from`, `to`) for each slur, and then `snapshot`. A returning one adds `"seen":{"revision":…,"digest":…}` from the last `snapshot` or `change` that it got, and is sent the changes that it missed instead. Both then get `synced`.
- **`change`** goes to every client, including its author, once and in order. Apply these, and nothing else, to your copy of the score.
- **`submit`** has an edit whose positions are those of revision `base`. They don't include your own unanswered edits. The answer is `applied` or `refused`, and comes after any change that it refers to. If you get none, send the same request again under the same name. Names and ids are 1 to 64 letters, digits, dashes or underscores. src/refusals.stet lists the reasons' codes, and NOTES.md says which is given when several are true.
- **`sync`** is answered by `synced`, after all the changes so far.
- **`error`** (`code`, `message`) ends the connection. The code is `bad_request`, `unknown_version` if `seen` isn't in this server's history, or `unavailable`, after which you can reconnect and resend.

## The test client
Besides the edits above, the client takes these commands. It only reads from the server when a command needs to. If it can't reach the server, at the start or later, it says so and keeps reconnecting and resending. After four or five minutes with no progress, it exits with 1. It keeps nothing on disk.

| Command | What it does |
|-|-|
| `show` | Prints the score as the client last saw it |
| `offline` | Disconnects, and keeps later edits until `sync`, `wait` or the end of the input |
| `sync` | Sends those edits, and catches up |
| `wait 9` | Sends those edits, and prints each change until revision 9 |
| `resend` | Sends the last edit again, with the same id |
| `begin` | Keeps the edits that follow, as the steps of a correction. Other commands work as usual |
| `end` | Submits those steps, if there are any, as one edit from the revision that it had seen at `begin` |
| `cancel` | Drops them |

After a line that isn't a command, which may be a mistyped `begin`, the client drops each edit until the next `end` or `cancel`, or the end of the input. It says so, still runs other commands, still sends the edits that it had kept offline, and exits with 2. If a correction has such a line, a second `begin`, too many steps or no end, none of it is sent.

The client reads a line's positions against the latest revision that it has heard of, which each answer moves on. To make several edits from one `show`, use `begin` or `offline`. A correction's steps keep the positions from `begin`, whatever a later `show` prints.

## The code
| In src/ | |
|-|-|
| notation, bars, edits, refusals, staff, score | A score, and what each edit does to it |
| positions, tombstones, targets | Where a bar, a note or a gap is after another step |
| transform, corrections | How a single edit and a correction are adjusted, and which step is refused |
| state, state/ | What's saved, how it's replayed, and how an edit is decided |
| protocol, session, startup | The messages, one client's connection, and the score until the first edit after a start |
| shorthand, commands, replica, link, retries, client | The test client |
| meaning, origins, convergence, state/terms, proofs/ | The claims' terms and lemmas, which aren't part of the built program |
| scenes/ | Tests of the whole program, with a file for each subject |

The scripts in test/ and slow/ run the built program, and test/wire.py is a second client that shares no code with it.
