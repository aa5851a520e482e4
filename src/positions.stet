// Where a bar or a note is after an edit has been applied. Slurs follow their notes by these rules,
// and so do edits that were made before their authors had seen that one.
import ./edits { AtBar, AtNote, BarMeter, Edit, NewNote, Place, Slur }

// Returns none if the edit deleted the bar.
pub fn follow_bar(bar: Size, applied: Edit) -> Size? {
  match applied {
    :insert_bar(BarMeter { bar: inserted, .. }) => past_insertion(bar, inserted)
    :delete_bar(AtBar { bar: deleted }) if deleted == bar => none
    :delete_bar(AtBar { bar: deleted }) => past_deletion(bar, deleted)
    :set_meter(_)
      | :insert_note(_)
      | :delete_note(_)
      | :set_pitch(_)
      | :set_length(_)
      | :add_slur(_)
      | :remove_slur(_) => bar
  }
}

// Returns none if the edit deleted the note, or its whole bar.
pub fn follow_note(place: Place, applied: Edit) -> Place? {
  bar = try follow_bar(place.bar, applied)
  note = match applied {
    :insert_note(NewNote { at, .. }) if at.bar == bar => past_insertion(place.note, at.note)
    :delete_note(AtNote { at }) if at == place => return none
    :delete_note(AtNote { at }) if at.bar == bar => past_deletion(place.note, at.note)
    else => place.note
  }

  Place { bar, note }
}

// Returns none if the edit deleted either of the slur's notes.
pub fn follow_ends(slur: Slur, applied: Edit) -> Slur? {
  claim match (follow_note(slur.from, applied), follow_note(slur.to, applied)) {
    (some(from), some(to)) => result == Slur { from, to }
    else => result is none
  }

  Slur { from: try follow_note(slur.from, applied), to: try follow_note(slur.to, applied) }
}

// A gap is where something can be inserted, and has the position of what comes after it. It
// outlives its neighbors, and stays after anything that's inserted into it.
pub fn follow_bar_gap(gap: Size, applied: Edit) -> Size {
  match applied {
    :insert_bar(BarMeter { bar, .. }) => past_insertion(gap, bar)
    :delete_bar(AtBar { bar }) => past_deletion(gap, bar)
    else => gap
  }
}

// Returns none if the edit deleted the gap's bar.
pub fn follow_note_gap(gap: Place, applied: Edit) -> Place? {
  if applied is :delete_note(AtNote { at }) and at == gap { gap } else { follow_note(gap, applied) }
}

fn past_insertion(position: Size, inserted: Size) -> Size {
  if inserted <= position { position + 1 } else { position }
}

fn past_deletion(position: Size, deleted: Size) -> Size {
  if deleted < position { position - 1 } else { position }
}
