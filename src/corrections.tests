import ./helpers { edit_of }
import ./shorthand { step_text }

const opening = "insert_bar 0 2/4; insert_note 0.0 C4 1/4; insert_note 0.1 D4 1/4; insert_bar 1 2/4"

fn steps_in(text: Str) -> List<Step> {
  if text == "" { [] } else { edit_of("[{text}]").steps() }
}

// Tries a correction whose author saw the opening, and missed some steps in revision 2. Returns its
// steps as they were applied, or else why it was refused.
fn outcome(missed: Str, sent: Str) -> Text {
  var latest = Score.new(), counted = Tombstones.new(), tracker = Tracker(steps_in(sent))
  for index, action in steps_in(opening) + steps_in(missed) {
    latest.apply_step(action)
    placed = counted.apply(PlacedStep { action })
    if index >= steps_in(opening).size { tracker.follow(placed, 2) }
  }

  corrected = tracker.correct(steps_in(sent), latest, counted) catch refusal {
    return "step {refusal.step}: {refusal.reason.explain()}"
  }

  corrected.steps.map(step => step_text(step.action)).join("; ")
}

test "a step follows what an earlier step inserted, and what was in the base" {
  expect outcome("insert_bar 1 3/4", "insert_bar 1 2/4; insert_note 1.0 E4 1/4; add_slur 0.1 1.0")
    == "insert_bar 2 2/4; insert_note 2.0 E4 1/4; add_slur 0.1 2.0"
}

test "a step can't reach a note that its author hadn't seen" {
  expect outcome("insert_note 1.0 G4 1/4", "insert_note 1.0 E4 1/4; delete_note 1.1")
    == "step 1: there's no such note"
}

test "the first step that fails is given, before any later deletion or any overflow" {
  expect outcome("delete_bar 1", "set_length 0.0 1/1; add_slur 0.1 0.0; delete_bar 1")
    == "step 1: a slur has to join a note to a later one"
  expect outcome("delete_bar 1; delete_note 0.0", "set_pitch 0.0 E4; delete_bar 1")
    == "step 0: the note was deleted in revision 2"
}

test "a slur is refused for the earlier of its two deletions" {
  expect outcome("delete_note 0.1; delete_bar 0", "add_slur 0.0 0.1")
    == "step 0: the note was deleted in revision 2"
}

test "an overflow has the first overfull bar's figures, and the last step that filled that bar" {
  filling = each("insert_note 0.0 E4 1/8", "set_length 0.1 3/8", "set_meter 0 3/8")
  later = "insert_note 1.0 E4 1/1; set_pitch 0.0 F4; insert_bar 0 2/4; set_meter 0 3/4"
  expect outcome("insert_bar 0 4/4", "set_length 0.0 1/2; {filling}; {later}")
    == "step 1: the bar would overflow by 3/8 of a whole note"
}

test "the limit on notes is judged at each step, even in a bar that's overfull" {
  missed = List.filled(256, "insert_note 1.0 C4 1/640").join("; ")
  expect outcome(missed, "insert_note 1.0 E4 1/1; delete_note 1.0")
    == "step 0: the bar has as many notes as it may"
}

// ## Splits

const own_split = "split_bar 0.1 2/4 2/4"

test "a step can name the bars, the end and the gap that an earlier split made" {
  expect outcome(
    "insert_bar 0 3/4; delete_note 1.0",
    "{own_split}; insert_note 0.1 E4 1/4; set_meter 1 3/4; insert_bar 1 6/8; delete_bar 0",
  )
    == "split_bar 1.0 2/4 2/4; insert_note 1.0 E4 1/4; set_meter 2 3/4; insert_bar 2 6/8; delete_bar 1"
}

test "a position past the end of a first half doesn't reach into the second" {
  expect outcome("", "{own_split}; {each("delete_note 0.1", "insert_note 0.2 E4 1/4")}")
    == "step 1: there's no such note"
}

test "a bar isn't split if someone else has split it, even at a note that an earlier step inserted" {
  missed = "split_bar 0.0 1/4 2/4"
  half = each(0, 1)
  later = each("delete_bar {half}", "set_meter {half} 3/4", "set_pitch {half}.0 E4")
  expect outcome(missed, "{own_split}; {later}") == "step 0: the bar was split in revision 2"
  expect outcome(missed, "insert_note 0.1 E4 1/4; {own_split}")
    == "step 1: the bar was split in revision 2"
}

test "a correction may split its own halves, after a split of another bar" {
  missed = "insert_bar 0 2/4; insert_note 0.0 G4 1/4; split_bar 0.0 1/4 1/4"
  expect outcome(missed, "{own_split}; split_bar 1.0 1/4 1/4; split_bar 0.0 1/4 1/4")
    == "split_bar 2.1 2/4 2/4; split_bar 3.0 1/4 1/4; split_bar 2.0 1/4 1/4"
}

test "a split counts as setting the meter of both its bars, and of no other" {
  overflow = "the bar would overflow by 1/4 of a whole note"
  note = each(0, 1)
  expect outcome("", "set_length 0.{note} 3/4; {own_split}; set_length {1 - note}.0 1/8")
    == "step 1: {overflow}"
  expect outcome("", "{own_split}; set_length {note}.0 3/4") == "step 1: {overflow}"
  expect outcome("", "insert_note 1.0 E4 3/4; {own_split}") == "step 0: {overflow}"
  expect outcome(own_split, "set_length 0.{note} 3/4; set_length 0.{1 - note} 1/8")
    == "step 0: {overflow}"
}
