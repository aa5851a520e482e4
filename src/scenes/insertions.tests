// Where an insertion goes when the notes or bars beside it have been deleted.
import server/scenarios
import ../main { apply_all, join, receive, send, shown_to_newcomer, submit, with_server }

with scenarios

test "insertions on either side of a deleted note keep their sides" {
  with_server(() => {
    join("ann")
    last = apply_all("a", [
      (0, "insert_bar 0 4/4"),
      (1, "insert_note 0.0 D4 1/4"),
      (2, "delete_note 0.0"),
      (2, "insert_note 0.1 E4 1/4"),
      (2, "insert_note 0.0 C4 1/4"),
    ])
    expect last == "5 ann: insert_note 0.0 C4 1/4"
    expect shown_to_newcomer() == "revision 5\nbar 0 4/4 C4:1/4 E4:1/4\n"
  })
}

test "a bar that's put before a deleted one comes before one that took its position" {
  with_server(() => {
    join("ann")
    _ = apply_all("a", [
      (0, "insert_bar 0 4/4"),
      (1, "insert_bar 1 6/8"),
      (2, "insert_bar 2 5/4"),
      (3, "delete_bar 1"),
      (4, "insert_bar 1 3/4"),
    ])
    join("bob")
    expect send("bob", submit("a", 3, "insert_bar 1 2/4"))
      == ["6 bob: insert_bar 1 2/4", "applied a as 6"]
    expect receive("ann") == ["6 bob: insert_bar 1 2/4"]
    expect shown_to_newcomer() == "revision 6\nbar 0 4/4\nbar 1 2/4\nbar 2 3/4\nbar 3 5/4\n"
  })
}

test "each note in a run of deleted ones keeps its place" {
  with_server(() => {
    join("ann")
    _ = apply_all("a", [
      (0, "[insert_bar 0 4/4; insert_note 0.0 C4 1/4; insert_note 0.1 E4 1/4]"),
      (1, "delete_note 0.0"),
      (1, "delete_note 0.1"),
      (1, "insert_note 0.2 B4 1/8"),
      (1, "insert_note 0.1 A4 1/8"),
      (1, "insert_note 0.0 F4 1/8"),
      (1, "insert_note 0.0 G4 1/8"),
    ])
    expect shown_to_newcomer() == "revision 7\nbar 0 4/4 F4:1/8 G4:1/8 A4:1/8 B4:1/8\n"
  })
}
