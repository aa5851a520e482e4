// A correction is one edit of several steps, which applies whole or not at all.
import server/scenarios { write_bytes }
import ../main {
  apply_all, expect_everyone_shows, join, receive, send, shown_to_newcomer, start_offline_client,
  submit, with_server, write_every_kind,
}

with scenarios

const opening = "insert_bar 0 2/4; insert_note 0.0 C4 1/4; insert_note 0.1 D4 1/4; "
  + "add_slur 0.0 0.1; insert_bar 1 2/4; insert_note 1.0 G4 1/4"

// Has Ann write a full bar and a half-full one, as revision 1.
fn write_two_bars() {
  join("ann")
  _ = apply_all("opening", [(0, "[{opening}]")])
}

test "a correction makes one revision, and one change with the same steps for everyone" {
  with_server(() => {
    join("ann")
    join("bob")
    expect send("ann", submit("a", 0, "[{opening}]")) == ["1 ann: {opening}", "applied a as 1"]
    expect receive("bob") == ["1 ann: {opening}"]
  })
}

test "a correction's overflow is judged only after its last step" {
  with_server(() => {
    write_two_bars()
    expect send("ann", submit("a", 1, "set_length 0.0 3/8"))
      == ["refused a: the bar would overflow by 1/8 of a whole note (50400 > 40320)"]
    expect send("ann", submit("b", 1, "[set_length 0.0 3/8; set_length 0.1 1/8]")).last()
      == "applied b as 2"
    expect shown_to_newcomer()
      == "revision 2\nbar 0 2/4 C4:3/8 D4:1/8\nbar 1 2/4 G4:1/4\nslur 0.0 0.1\n"
  })
}

test "each step follows its notes, whether they were in the base or an earlier step inserted them" {
  with_server(() => {
    write_two_bars()
    away = start_offline_client("dee")
    _ = apply_all("a", [(1, "insert_bar 0 3/4")])
    join("bob")
    sent = "[insert_bar 1 2/4; insert_note 1.0 F4 1/4; insert_note 1.0 E4 1/4; add_slur 1.0 2.0]"
    expect send("bob", submit("a", 1, sent)).first()
      == "3 bob: insert_bar 2 2/4; insert_note 2.0 F4 1/4; insert_note 2.0 E4 1/4; add_slur 2.0 3.0"
    expect_everyone_shows(away, """
      revision 3
      bar 0 3/4
      bar 1 2/4 C4:1/4 D4:1/4
      bar 2 2/4 E4:1/4 F4:1/4
      bar 3 2/4 G4:1/4
      slur 1.0 1.1
      slur 2.0 3.0

      """)
  })
}

const too_full = "[set_pitch 0.0 rest; insert_note 1.1 B4 1/4; set_pitch 1.0 G#4]"

test "a correction that overfills a bar changes nothing, and its answer names the step" {
  with_server(() => {
    write_two_bars()
    _ = apply_all("a", [(1, "insert_note 1.1 A4 1/8")])
    before = shown_to_newcomer()
    expect write_bytes("ann", submit("b", 1, too_full), 5s).bytes().utf8_lossy() == """
      \{"type":"refused","id":"b","reason":\{"code":"overflow","length":40320,"needed":50400},"message":"the bar would overflow by 1/8 of a whole note","step":1}

      """
    expect shown_to_newcomer() == before
  })
}

test "a refused correction stays refused when it's resent, even if it would now fit" {
  with_server(() => {
    write_two_bars()
    _ = apply_all("a", [(1, "insert_note 1.1 A4 1/8")])
    refusal = "refused b at step 1: the bar would overflow by 1/8 of a whole note (50400 > 40320)"
    expect send("ann", submit("b", 1, too_full)) == [refusal]
    _ = apply_all("c", [(2, "delete_note 1.1")])
    expect send("ann", submit("b", 1, too_full)) == [refusal]
  })
}

test "a correction that's refused for its id or its base has no step to blame" {
  with_server(() => {
    write_two_bars()
    _ = apply_all("a", [(1, "insert_note 1.1 A4 1/8")])
    _ = send("ann", submit("b", 1, too_full))
    expect send("ann", submit("b", 1, "[set_pitch 0.0 rest; insert_note 1.1 B4 1/4]"))
      == ["refused b: you've used that id for a different edit"]
    expect send("ann", submit("c", 3, too_full)) == ["refused c: there's no such revision"]
  })
}

test "a correction of one step is a different edit from that step alone" {
  with_server(() => {
    write_every_kind()
    expect send("ann", submit("b", 1, "insert_note 0.0 B3 1/4")).last() == "applied b as 10"
    expect send("ann", submit("b", 1, "[insert_note 0.0 B3 1/4]"))
      == ["refused b: you've used that id for a different edit"]
  })
}

test "a step is refused for the same reason alone and in a correction, which also gives the step" {
  with_server(() => {
    write_every_kind()
    _ = apply_all("a", [(1, "insert_note 0.0 B3 1/4")])
    (line, why) = each(
      ("insert_note 0.3 G4 1/8", "the bar was deleted in revision 9"),
      ("set_meter 0 3/4", "the bar was split in revision 5"),
      ("add_slur 0.0 0.2", "the note was deleted in revision 8"),
      ("set_length 0.1 3/8", "the bar would overflow by 1/8 of a whole note (50400 > 40320)"),
    )
    expect send("ann", submit("b", 1, line)) == ["refused b: {why}"]
    expect send("ann", submit("c", 1, "[{line}]")) == ["refused c at step 0: {why}"]
  })
}

test "the limit on notes comes before an overflow in a correction, and after it in a single edit" {
  with_server(() => {
    join("ann")
    notes = List.filled(256, "insert_note 0.0 C4 1/256").join("; ")
    _ = apply_all("a", [(0, "insert_bar 0 4/4"), (1, "[{notes}]")])
    expect send("ann", submit("b", 2, "insert_note 0.0 C4 1/4"))
      == ["refused b: the bar would overflow by 1/4 of a whole note (100800 > 80640)"]
    expect send("ann", submit("c", 2, "[insert_note 0.0 C4 1/4]"))
      == ["refused c at step 0: the bar has as many notes as it may"]
  })
}

const new_first_bar = "[delete_note 0.0; delete_note 0.0; insert_note 0.0 A4 1/8]"

test "a correction is refused at the step that names a deleted note" {
  with_server(() => {
    write_two_bars()
    _ = apply_all("a", [(1, new_first_bar)])
    expect send("ann", submit("b", 1, "[insert_note 0.1 D5 1/2; add_slur 0.1 0.2]"))
      == ["refused b at step 1: the note was deleted in revision 2"]
  })
}

test "a correction's insertions keep their places among deleted notes" {
  with_server(() => {
    write_two_bars()
    away = start_offline_client("dee")
    around = "[insert_note 0.1 D5 1/8; insert_note 0.0 C5 1/8; insert_note 0.4 E5 1/8]"
    expect apply_all("a", [(1, new_first_bar), (1, around)])
      == "3 ann: insert_note 0.0 D5 1/8; insert_note 0.0 C5 1/8; insert_note 0.3 E5 1/8"
    expect_everyone_shows(
      away,
      "revision 3\nbar 0 2/4 C5:1/8 D5:1/8 A4:1/8 E5:1/8\nbar 1 2/4 G4:1/4\n",
    )
  })
}

test "a correction may have 256 steps" {
  with_server(() => {
    join("ann")
    _ = apply_all("a", [(0, "insert_bar 0 3/4")])
    longest = List.filled(256, "insert_note 0.0 C4 1/384").join("; ")
    expect send("ann", submit("b", 1, "[{longest}]")) == ["2 ann: {longest}", "applied b as 2"]
  })
}
