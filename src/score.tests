import ./edits { Place, Slur }
import ./helpers { edit_of, score_of, shown }
import ./notation { Meter, Note }

// Returns the score after the edit, or else why the edit was refused.
fn after(before: Score, line: Str) -> Text {
  var edited = copy before
  edited.apply(edit_of(line)) catch reason {
    expect edited == before
    return reason.explain()
  }

  shown(edited)
}

test "bars are inserted, deleted and given a new meter" {
  two_bars = score_of(["insert_bar 0 4/4", "insert_bar 1 3/4"])
  expect after(two_bars, "insert_bar 1 6/8") == "bar 0 4/4; bar 1 6/8; bar 2 3/4"
  expect after(two_bars, "delete_bar 0") == "bar 0 3/4"
  expect after(two_bars, "set_meter 1 2/2") == "bar 0 4/4; bar 1 2/2"
  expect after(two_bars, each("insert_bar 3 4/4", "delete_bar 2", "set_meter 2 4/4"))
    == "there's no such bar"
}

test "a score has room for 10,000 bars" {
  var long = Score.new()
  for bar in 0..10_000 { long.apply(edit_of("insert_bar {bar} 4/4")) }
  expect long.apply(edit_of("insert_bar 0 4/4")) fails :too_many_bars
}

fn two_notes() -> Score {
  score_of(["insert_bar 0 3/4", "insert_note 0.0 C4 1/4", "insert_note 0.1 D4 1/4"])
}

test "notes are inserted, deleted and corrected" {
  expect after(two_notes(), "insert_note 0.1 rest 1/8") == "bar 0 3/4 C4:1/4 rest:1/8 D4:1/4"
  expect after(two_notes(), "delete_note 0.0") == "bar 0 3/4 D4:1/4"
  expect after(two_notes(), "set_pitch 0.1 Db4") == "bar 0 3/4 C4:1/4 Db4:1/4"
  expect after(two_notes(), "set_length 0.0 1/12") == "bar 0 3/4 C4:1/12 D4:1/4"
  expect after(two_notes(), each("insert_note 1.0 C4 1/4", "delete_note 1.0"))
    == "there's no such bar"

  line = each("insert_note 0.3 C4 1/4", "delete_note 0.2", "set_pitch 0.2 C4", "set_length 0.2 1/8")
  expect after(two_notes(), line) == "there's no such note"
}

test "a bar can be filled exactly, and no further" {
  expect after(two_notes(), "insert_note 0.2 E4 1/4") == "bar 0 3/4 C4:1/4 D4:1/4 E4:1/4"
  expect after(two_notes(), "set_length 0.0 1/2") == "bar 0 3/4 C4:1/2 D4:1/4"
  expect after(two_notes(), "set_meter 0 2/4") == "bar 0 2/4 C4:1/4 D4:1/4"
  expect after(
    two_notes(),
    each("insert_note 0.0 rest 3/8", "set_length 0.0 5/8", "set_meter 0 3/8"),
  ) == "the bar would overflow by 1/8 of a whole note"
}

test "a bar has room for 256 notes" {
  var busy = score_of(["insert_bar 0 8/4"])
  for _ in 0..256 { busy.apply(edit_of("insert_note 0.0 C4 1/256")) }
  expect busy.apply(edit_of("insert_note 0.0 C4 1/256")) fails :too_many_notes
}

// A slur joins the D to the E, across an empty bar.
fn slurred() -> Score {
  score_of([
    "insert_bar 0 4/4",
    "insert_bar 1 4/4",
    "insert_bar 2 4/4",
    "insert_note 0.0 C4 1/4",
    "insert_note 0.1 D4 1/4",
    "insert_note 2.0 E4 1/4",
    "insert_note 2.1 rest 1/4",
    "add_slur 0.1 2.0",
  ])
}

fn slurs_after(line: Str) -> Text {
  after(slurred(), line).split_text("; ").filter(part => part.starts_with("slur")).join("; ")
}

test "a slur joins a note to a later one, once" {
  expect slurs_after("add_slur 0.0 0.1") == "slur 0.1 2.0; slur 0.0 0.1"
  expect after(slurred(), "add_slur 0.1 2.0") == "a slur already joins those notes"
  expect after(slurred(), "add_slur 0.0 2.1") == "a slur can't begin or end on a rest"
  expect after(slurred(), "add_slur 0.0 1.0") == "there's no such note"
  expect after(slurred(), "remove_slur 0.0 2.0") == "no slur joins those notes"
  expect after(slurred(), each("add_slur 0.0 0.0", "add_slur 2.0 0.1"))
    == "a slur has to join a note to a later one"
}

test "a slur moves with its notes" {
  expect slurs_after("insert_bar 0 2/4") == "slur 1.1 3.0"
  expect slurs_after("delete_bar 1") == "slur 0.1 1.0"
  expect slurs_after("insert_note 2.0 G4 1/4") == "slur 0.1 2.1"
  expect slurs_after("delete_note 0.0") == "slur 0.0 2.0"
  expect slurs_after(each("set_pitch 0.1 D#4", "set_pitch 0.0 rest", "insert_note 0.2 G4 1/4"))
    == "slur 0.1 2.0"
}

test "a slur goes when either of its notes does" {
  line = each(
    "delete_note 0.1",
    "delete_note 2.0",
    "delete_bar 0",
    "delete_bar 2",
    "set_pitch 0.1 rest",
    "set_pitch 2.0 rest",
    "remove_slur 0.1 2.0",
  )
  var edited = slurred()
  edited.apply(edit_of(line))
  expect edited.staff.slurs.is_empty()
}

// Returns two bars of 256 notes, with that many slurs from the first bar to the second.
fn with_slurs(count: Size) -> Score {
  full =
    Frozen.of(Bar(Meter { beats: 4, unit: 4 }, List.filled(256, Note { pitch: "C4", ticks: 1 })))
  slurs = List.filled_by(count, i => Slur {
    from: Place { bar: 0, note: i / 256 },
    to: Place { bar: 1, note: i % 256 },
  })

  Score.of(Staff.of([full, full], slurs))
}

test "a score has room for 20,000 slurs" {
  var busy = with_slurs(19_999)
  busy.apply(edit_of("add_slur 0.0 0.1"))
  expect busy.apply(edit_of("add_slur 0.0 0.2")) fails :too_many_slurs
  expect busy.apply(edit_of("add_slur 0.0 0.1")) fails :slur_exists

  busy.apply(edit_of("remove_slur 0.0 1.0"))
  busy.apply(edit_of("add_slur 0.0 0.2"))
  expect with_slurs(20_000).staff.slurs.size == 20_000
  expect with_slurs(20_001) fails :too_many_slurs
}

// ## Corrections

test "a bar may be overfull between a correction's steps, but not after the last" {
  expect after(two_notes(), "[set_length 0.0 5/8; set_length 0.1 1/8]") == "bar 0 3/4 C4:5/8 D4:1/8"
  expect after(two_notes(), "[set_length 0.0 4/4; delete_bar 0]") == ""
  expect after(two_notes(), "[set_length 0.0 5/8; set_pitch 0.1 E4]")
    == "the bar would overflow by 1/8 of a whole note"
}

test "a correction with a step that fails changes nothing" {
  expect after(two_notes(), "[delete_note 0.0; delete_note 0.1]") == "there's no such note"
}

test "a slur goes at the step that takes its note, whatever the later steps do" {
  expect slurs_after("[set_pitch 0.1 rest; set_pitch 0.1 D4; add_slur 0.0 0.1]") == "slur 0.0 0.1"
  expect slurs_after("[delete_note 0.1; insert_note 0.1 D4 1/4; add_slur 0.0 0.1]")
    == "slur 0.0 0.1"
}

// ## Splits

test "a split puts a barline before its note, and the meters needn't add up" {
  expect after(two_notes(), "split_bar 0.1 1/4 6/8") == "bar 0 1/4 C4:1/4; bar 1 6/8 D4:1/4"
  expect after(two_notes(), "split_bar 0.0 1/4 2/4") == "bar 0 1/4; bar 1 2/4 C4:1/4 D4:1/4"
}

test "a slur stays on its notes through a split" {
  expect slurs_after("split_bar 0.0 4/4 4/4") == "slur 1.1 3.0"
  expect slurs_after("split_bar 0.1 4/4 4/4") == "slur 1.0 3.0"
  expect slurs_after("split_bar 2.0 4/4 4/4") == "slur 0.1 3.0"
  expect slurs_after("split_bar 2.1 4/4 4/4") == "slur 0.1 2.0"
}

test "a split is refused for its position, then for the limit on bars, and then for an overflow" {
  var long = two_notes()
  for bar in 1..9_999 { long.apply(edit_of("insert_bar {bar} 4/4")) }
  expect long.apply(edit_of("split_bar 0.1 1/8 1/16")) fails :overflow(Overflow {
    length: 10_080,
    needed: 20_160,
  })

  expect long.apply(edit_of("split_bar 0.1 1/4 1/16")) fails :overflow(Overflow {
    length: 5_040,
    needed: 20_160,
  })

  long.apply(edit_of("split_bar 0.1 1/4 1/4"))
  expect long.apply(edit_of("split_bar 0.0 1/4 1/4")) fails :too_many_bars
  expect long.apply(edit_of("split_bar 0.0 1/8 1/8")) fails :too_many_bars
  expect long.apply(edit_of("[split_bar 0.0 1/4 1/4; delete_bar 0]")) fails :too_many_bars
  expect long.apply(edit_of("split_bar 0.1 1/8 1/8")) fails :no_such_note
  expect long.apply(edit_of("split_bar 10000.0 1/8 1/8")) fails :no_such_bar
}
