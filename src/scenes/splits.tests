// A split puts a barline in a bar, and only applies to the whole bar that its author saw.
import server/scenarios { write_bytes }
import ../main {
  apply_all, expect_everyone_shows, join, receive, run_client, send, shown_to_newcomer,
  start_offline_client, submit, two_full_bars, with_server,
}

with scenarios

// Has Ann write two bars, with a slur in the first and one between them, as revision 1.
fn write_slurred_bars() {
  join("ann")
  opening = "[insert_bar 0 4/4; insert_note 0.0 C4 1/4; insert_note 0.1 D4 1/4; "
    + "insert_note 0.2 E4 1/4; insert_note 0.3 F4 1/4; insert_bar 1 4/4; insert_note 1.0 G4 1/2; "
    + "insert_note 1.1 rest 1/4; add_slur 0.0 0.3; add_slur 0.3 1.0]"
  _ = apply_all("opening", [(0, opening)])
}

test "a split is one change, written as in README.md, and each slur stays on its notes" {
  with_server(() => {
    write_slurred_bars()
    join("bob")
    away = start_offline_client("dee")
    split = `{"op":"split_bar","at":{"bar":0,"note":3},`
      + `"first":{"beats":3,"unit":4},"second":{"beats":1,"unit":4}}`
    request = `{"type":"submit","id":"a","base":1,"edit":` + split + "}\n"
    expect send("ann", request) == ["2 ann: split_bar 0.3 3/4 1/4", "applied a as 2"]
    heard = write_bytes("bob", "", 5s).bytes().utf8_lossy()
    expect heard.lines().size == 1 and heard.ends_with(`"edit":` + split + "}\n")
    expect_everyone_shows(away, """
      revision 2
      bar 0 3/4 C4:1/4 D4:1/4 E4:1/4
      bar 1 1/4 F4:1/4
      bar 2 4/4 G4:1/2 rest:1/4
      slur 0.0 1.0
      slur 1.0 2.0

      """)
  })
}

test "a split may be before a rest, or leave its first bar empty" {
  with_server(() => {
    write_slurred_bars()
    away = start_offline_client("dee")
    _ = apply_all("a", [(1, "split_bar 1.1 2/4 3/8"), (2, "split_bar 0.0 1/4 4/4")])
    expect_everyone_shows(away, """
      revision 3
      bar 0 1/4
      bar 1 4/4 C4:1/4 D4:1/4 E4:1/4 F4:1/4
      bar 2 2/4 G4:1/2
      bar 3 3/8 rest:1/4
      slur 1.0 1.3
      slur 1.3 2.0

      """)
  })
}

test "a split that names no note, or overfills a half, is refused and changes nothing" {
  with_server(() => {
    write_slurred_bars()
    before = shown_to_newcomer()
    expect send("ann", submit("a", 1, "split_bar 0.2 2/4 1/4"))
      == ["refused a: the bar would overflow by 1/4 of a whole note (40320 > 20160)"]
    expect send("ann", submit("b", 1, "split_bar 0.1 1/8 1/4"))
      == ["refused b: the bar would overflow by 1/8 of a whole note (20160 > 10080)"]
    expect send("ann", submit("c", 1, "split_bar 0.4 4/4 1/4"))
      == ["refused c: there's no such note"]
    expect send("ann", submit("d", 1, "split_bar 2.0 3/4 1/4"))
      == ["refused d: there's no such bar"]
    expect shown_to_newcomer() == before
  })
}

test "a correction may split a bar that it has overfilled, if both halves end up fitting" {
  with_server(() => {
    join("ann")
    away = start_offline_client("dee")
    _ = apply_all("a", [
      (0, "[insert_bar 0 2/4; insert_note 0.0 G4 1/2]"),
      (
        1,
        "[insert_note 0.1 A4 1/4; split_bar 0.1 2/4 2/4; insert_note 1.1 B4 1/4; add_slur 1.0 1.1]",
      ),
    ])
    expect send(
      "ann",
      submit("b", 2, "[set_length 1.1 1/2; split_bar 1.1 1/4 1/4; set_pitch 2.0 C5]"),
    ) == ["refused b at step 1: the bar would overflow by 1/4 of a whole note (40320 > 20160)"]
    expect_everyone_shows(
      away,
      "revision 2\nbar 0 2/4 G4:1/2\nbar 1 2/4 A4:1/4 B4:1/4\nslur 1.0 1.1\n",
    )
  })
}

test "a split that missed another split of its bar is refused, alone or as a step" {
  with_server(() => {
    join("ann")
    _ = apply_all("a", [(0, two_full_bars), (1, "split_bar 0.3 3/4 1/4")])
    before = shown_to_newcomer()
    why = "the bar was split in revision 2"
    expect send("ann", submit("b", 1, "split_bar 0.3 3/4 1/4")) == ["refused b: {why}"]
    expect send("ann", submit("c", 1, "split_bar 0.1 1/4 3/4")) == ["refused c: {why}"]
    expect send("ann", submit("d", 1, "[set_pitch 1.0 B4; split_bar 0.1 1/4 3/4]"))
      == ["refused d at step 1: {why}"]
    expect shown_to_newcomer() == before
  })
}

test "a split applies after one of another bar, and a correction may split its own halves" {
  with_server(() => {
    join("ann")
    _ = apply_all("a", [(0, two_full_bars), (1, "split_bar 0.3 3/4 1/4")])
    join("bob")
    expect apply_all("b", [(1, "split_bar 1.1 2/4 2/4")]) == "3 ann: split_bar 2.1 2/4 2/4"
    expect receive("bob") == ["3 ann: split_bar 2.1 2/4 2/4"]
    _ = apply_all("c", [(2, "[split_bar 0.1 1/4 2/4; split_bar 1.1 1/4 1/4]")])
    expect shown_to_newcomer() == """
      revision 4
      bar 0 1/4 C4:1/4
      bar 1 1/4 D4:1/4
      bar 2 1/4 E4:1/4
      bar 3 1/4 F4:1/4
      bar 4 2/4 G4:1/2
      bar 5 2/4 A4:1/2

      """
  })
}

test "a split is refused for whichever went first, its note or its whole bar" {
  with_server(() => {
    join("ann")
    last = apply_all("a", [
      (0, two_full_bars),
      (1, "delete_note 0.2"),
      (2, "split_bar 0.1 1/4 2/4"),
      (3, "delete_note 1.0"),
    ])
    expect last == "4 ann: delete_note 1.0"
    expect send("ann", submit("b", 1, "split_bar 0.2 2/4 2/4"))
      == ["refused b: the note was deleted in revision 2"]
    expect send("ann", submit("c", 1, "split_bar 0.1 1/4 3/4"))
      == ["refused c: the bar was split in revision 3"]
  })
}
