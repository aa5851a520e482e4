// How the test client reads its commands, and what it sends and prints for them.
import server/scenarios { CommandResult }
import ../main {
  apply_all, finish, join, receive, run_client, send, shown_to_newcomer, start_client, submit,
  with_server, write_opening,
}

with scenarios

test "the client edits from the revision that it last saw, and ends with the same score as a new one" {
  with_server(() => {
    write_opening()
    bob = start_client("bob")
    _ = send("ann", submit("a", 4, "delete_bar 0"))
    score_text = "revision 6\nbar 0 2/4 D4:1/4 E4:1/8\n"
    expect finish(bob, "add_slur 0.0 1.0\ninsert_note 0.1 E4 1/8\nshow\n") == """
      5 ann: delete_bar 0
      refused add_slur 0.0 1.0: the bar was deleted in revision 5
      6 bob: insert_note 0.1 E4 1/8
      applied as revision 6
      {score_text}
      """
    expect run_client("cy", "show\n") == CommandResult { stdout: score_text }
  })
}

test "the client splits a bar, and its own copy keeps the slurs" {
  with_server(() => {
    write_opening()
    _ = apply_all("a", [(4, "[insert_note 0.1 E4 1/4; add_slur 0.0 0.1; add_slur 0.1 1.0]")])
    expect run_client("bob", "split_bar 0.1 1/4 1/4\nshow\n").stdout == """
      6 bob: split_bar 0.1 1/4 1/4
      applied as revision 6
      revision 6
      bar 0 1/4 C4:1/4
      bar 1 1/4 E4:1/4
      bar 2 2/4 D4:1/4
      slur 0.0 1.0
      slur 1.0 2.0

      """
  })
}

test "the client reads and prints lengths exactly, and a refusal isn't a mistake" {
  with_server(() => {
    _ = run_client("ann", "insert_bar 0 1/4\n")
    septuplet = "insert_note 0.0 C4 1/28"
    applied = List.filled_by(7, i => "{i + 2} bob: {septuplet}\napplied as revision {i + 2}\n")
    refusal =
      "refused insert_note 0.0 C4 1/80640: the bar would overflow by 1/80640 of a whole note\n"
    expect run_client("bob", "{septuplet}\n".repeat(7) + "insert_note 0.0 C4 1/80640\n")
      == CommandResult { exit_code: 0, stdout: applied.join("") + refusal }
  })
}

test "the client waits for a revision, however long that takes" {
  with_server(() => {
    bob = start_client("bob")
    bob.type_text("wait 1\n")
    scenarios.wait(2m)
    write_opening()
    expect finish(bob, "show\n") == "1 ann: insert_bar 0 2/4\nrevision 1\nbar 0 2/4\n"
  })
}

test "the client keeps edits while it's offline, and catches up when it returns" {
  with_server(() => {
    write_opening()
    bob = start_client("bob")
    bob.type_text("offline\nset_pitch 1.0 F#4\n")
    expect send("ann", submit("a", 4, "delete_bar 0")) == ["5 ann: delete_bar 0", "applied a as 5"]

    // The end of the input takes the client online too.
    expect finish(bob, each("sync\n", ""))
      == "5 ann: delete_bar 0\n6 bob: set_pitch 0.0 F#4\napplied as revision 6\n"
  })
}

test "the client resends an edit on request, and gets the same answer" {
  with_server(() => {
    expect run_client("bob", "insert_bar 0 4/4\nresend\nshow\n").stdout == """
      1 bob: insert_bar 0 4/4
      applied as revision 1
      applied as revision 1
      revision 1
      bar 0 4/4

      """
  })
}

// ## Corrections

test "the client sends a correction at `end`, and says which step was refused" {
  with_server(() => {
    outcome = run_client(
      "ann",
      [
        "begin\ninsert_bar 0 3/4\ninsert_note 0.0 C5 3/4\nend\n",
        "begin\nset_pitch 0.0 D5\nset_meter 0 2/4\nend\n",
        "begin\ndelete_bar 0\ncancel\n",
        "begin\ndelete_bar 0\ninsrt_bar 0 2/4\ninsert_bar 0 4/4\nend\n",
      ].join(""),
    )
    expect outcome.stdout == """
      1 ann: insert_bar 0 3/4; insert_note 0.0 C5 3/4
      applied as revision 1
      refused step 1, set_meter 0 2/4: the bar would overflow by 1/4 of a whole note

      """
    expect outcome.exit_code == 2 and outcome.stderr.contains("none of it was sent")
    expect shown_to_newcomer().starts_with("revision 1\n")
  })
}

test "the client makes a correction from the revision at `begin`, and runs other commands meanwhile" {
  with_server(() => {
    write_opening()
    bob = start_client("bob")
    _ = send("ann", submit("a", 4, "delete_bar 0"))
    expect finish(bob, "begin\nset_pitch 1.0 E4\nsync\nshow\nset_length 1.0 1/8\nend\n") == """
      5 ann: delete_bar 0
      revision 5
      bar 0 2/4 D4:1/4
      6 bob: set_pitch 0.0 E4; set_length 0.0 1/8
      applied as revision 6

      """
  })
}

test "the client keeps and resends an ended correction as one edit" {
  with_server(() => {
    ended = "offline\nbegin\ninsert_bar 0 4/4\ninsert_note 0.0 C4 1/4\nend\nshow\n"
    unsent = "begin\nend\nbegin\ndelete_bar 0\ncancel\n"
    expect finish(start_client("bob"), ended + unsent + "resend\n") == """
      revision 0
      1 bob: insert_bar 0 4/4; insert_note 0.0 C4 1/4
      applied as revision 1
      applied as revision 1

      """
  })
}

// ## Mistakes

test "the client reports a line that isn't a command, and carries on" {
  with_server(() => {
    outcome = run_client("bob", "{each("transpose", "delete_bar 10001")}\n\nsync\nshow\n")
    expect outcome.exit_code == 2 and outcome.stdout == "revision 0\n"
    expect outcome.stderr.contains("that isn't a command")
  })
}

test "the client sends none of a correction that has a mistake, and goes on after it" {
  with_server(() => {
    step = "insert_bar 0 2/4\n"
    mistake = each("transpose\n", "delete_bar 10001\n", "begin\n", step.repeat(255))
    input = "begin\n{step}{mistake}{step}{each("end", "cancel")}\nbegin\n{step.repeat(256)}end\n"
    outcome = run_client("bob", input)
    expect outcome.exit_code == 2 and outcome.stderr != ""
    expect outcome.stdout
      == "1 bob: {List.filled(256, "insert_bar 0 2/4").join("; ")}\napplied as revision 1\n"
  })
}

test "the client reports a stray `end` or `cancel`, or a correction that's left open" {
  with_server(() => {
    (ending, complaint) = each(
      ("end\n", "that isn't a command"),
      ("cancel\n", "that isn't a command"),
      ("begin\n", "none of it was sent"),
      ("begin\ninsert_bar 0 2/4\n", "none of it was sent"),
    )
    outcome = run_client("bob", "offline\ninsert_bar 0 4/4\n{ending}")
    expect outcome.exit_code == 2 and outcome.stderr.contains(complaint)
    expect outcome.stdout == "1 bob: insert_bar 0 4/4\napplied as revision 1\n"
  })
}

test "after a mistyped `begin`, the client sends none of the steps" {
  with_server(() => {
    join("ann")
    notes = ["C4", "D4", "E4", "F4"].reversed().map(pitch => "insert_note 0.0 {pitch} 1/4")
    _ = apply_all("a", [(0, "[insert_bar 0 4/4; {notes.join("; ")}]")])
    score_text = "revision 2\nbar 0 4/4 B3:1/4 D4:1/4 E4:1/4 F4:1/4\n"

    first = run_client(
      "bob",
      "begn\ndelete_note 0.3\ninsert_note 0.3 G4 1/2\nend\nset_pitch 0.0 B3\nshow\n",
    )
    expect first.stdout == "2 bob: set_pitch 0.0 B3\napplied as revision 2\n{score_text}"
    expect first.exit_code == 2
    expect first.stderr.contains("dropping edits until `end` or `cancel`")

    second = run_client("cy", "insert_bar 0 4/\ndelete_note 0.0\nshow\n")
    expect second.stdout == score_text and second.exit_code == 2
    expect receive("ann") == ["2 bob: set_pitch 0.0 B3"]
  })
}

test "after a mistake, `begin` is refused, and `resend` repeats the last edit that was sent" {
  with_server(() => {
    outcome =
      run_client("ann", "resend\ninsert_bar 0 1/4\noops\nbegin\ndelete_bar 0\nresend\nend\nshow\n")
    expect outcome.stdout == """
      there's no edit to resend
      1 ann: insert_bar 0 1/4
      applied as revision 1
      applied as revision 1
      revision 1
      bar 0 1/4

      """
    (_, later) = outcome.stderr.cut_text("that isn't a command: oops")
    expect later is some(complaints) and complaints.contains("a correction can't begin yet")
    expect outcome.exit_code == 2
  })
}

type Line = step | mistake | begin | end | cancel | offline | sync

type Input = List<Line> where it.size <= 16

// The steps that have to reach the server, by their lines' numbers, and whether any line is wrong.
data Meant { steps: List<Int> = [], has_mistake: Bool = false }

fn meant_by(lines: [Line]) -> Meant {
  var meant = Meant {}, opening: Size? = none
  for number, line in lines {
    match (opening, line) {
      (none, :step) => meant.steps.push(number)
      (none, :begin) => opening = number
      (none, :mistake | :end | :cancel) => {
        opening = number
        meant.has_mistake = true
      }
      (some(_), :mistake | :begin) => meant.has_mistake = true
      (some(first), :end | :cancel) => {
        is_whole =
          lines[first] is :begin and not lines[first + 1..number].any(it => it is :mistake | :begin)
        for inside in first..number {
          if line is :end and is_whole and lines[inside] is :step { meant.steps.push(inside) }
        }

        opening = none
      }
      (some(_), :step) | (_, :offline | :sync) => {}
    }
  }

  Meant { ..meant, has_mistake: meant.has_mistake or opening is not none }
}

test "whatever is typed, the client sends just the edits that no mistake has put in doubt" (
  lines: Input,
) {
  with_server(() => {
    var input = ""
    for number, line in lines {
      // Each step has a meter of its own, so that it can be told apart.
      input.add(if line is :step { "insert_bar 0 {number + 1}/4\n" } else { "{line.name}\n" })
    }

    meant = meant_by(lines)
    expect run_client("bob", input).exit_code == if meant.has_mistake { 2 } else { 0 }
    meters = shown_to_newcomer().lines()[1..].map(bar => copy bar.words().list()[2])
    expect meters.sorted() == meant.steps.map(number => "{number + 1}/4").sorted()
  })
}
