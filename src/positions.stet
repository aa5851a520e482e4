// Where a bar or a note is after an edit has been applied. Slurs follow their notes by these rules.
import ./edits { AtBar, AtNote, BarMeter, Edit, NewNote, Place }

// Returns none if the edit deleted the bar.
pub fn follow_bar(bar: Size, applied: Edit) -> Size? {
  match applied {
    :insert_bar(BarMeter { bar: inserted, .. }) => past_insertion(bar, inserted)
    :delete_bar(AtBar { bar: deleted }) if deleted == bar => none
    :delete_bar(AtBar { bar: deleted }) => past_deletion(bar, deleted)
    :set_meter(_)
      | :insert_note(_)
      | :delete_note(_)
      | :set_pitch(_)
      | :set_length(_)
      | :add_slur(_)
      | :remove_slur(_) => bar
  }
}

// Returns none if the edit deleted the note, or its whole bar.
pub fn follow_note(place: Place, applied: Edit) -> Place? {
  bar = try follow_bar(place.bar, applied)
  note = match applied {
    :insert_note(NewNote { at, .. }) if at.bar == bar => past_insertion(place.note, at.note)
    :delete_note(AtNote { at }) if at == place => return none
    :delete_note(AtNote { at }) if at.bar == bar => past_deletion(place.note, at.note)
    else => place.note
  }

  Place { bar, note }
}

fn past_insertion(position: Size, inserted: Size) -> Size {
  if inserted <= position { position + 1 } else { position }
}

fn past_deletion(position: Size, deleted: Size) -> Size {
  if deleted < position { position - 1 } else { position }
}
