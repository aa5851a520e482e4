// Where a bar or a note is after a step has been applied. Slurs follow their notes by these rules,
// and so do steps that were made before their authors had seen that one.
import ./edits { AtBar, AtNote, BarMeter, NewNote, Place, Slur, Split, Step }
import ./tombstones { PlacedStep }

// Returns none if the step deleted the bar or split it.
pub fn follow_bar(bar: Size, applied: Step) -> Size? {
  match applied {
    :insert_bar(BarMeter { bar: inserted, .. }) => past_insertion(bar, inserted)
    :delete_bar(AtBar { bar: deleted }) if deleted == bar => none
    :delete_bar(AtBar { bar: deleted }) => past_deletion(bar, deleted)
    :split_bar(Split { at, .. }) if at.bar == bar => none
    :split_bar(Split { at, .. }) => past_insertion(bar, at.bar)
    :set_meter(_)
      | :insert_note(_)
      | :delete_note(_)
      | :set_pitch(_)
      | :set_length(_)
      | :add_slur(_)
      | :remove_slur(_) => bar
  }
}

// Returns none if the step deleted the note, or its whole bar.
pub inline fn follow_note(place: Place, applied: Step) -> Place? {
  if applied is :split_bar(Split { at, .. }) and at.bar == place.bar {
    if place.note < at.note { return place }
    return Place { bar: place.bar + 1, note: place.note - at.note }
  }

  bar = try follow_bar(place.bar, applied)
  note = match applied {
    :insert_note(NewNote { at, .. }) if at.bar == bar => past_insertion(place.note, at.note)
    :delete_note(AtNote { at }) if at == place => return none
    :delete_note(AtNote { at }) if at.bar == bar => past_deletion(place.note, at.note)
    else => place.note
  }

  Place { bar, note }
}

// Returns none if the step deleted either of the slur's notes.
pub inline fn follow_ends(slur: Slur, applied: Step) -> Slur? {
  claim match (follow_note(slur.from, applied), follow_note(slur.to, applied)) {
    (some(from), some(to)) => result == Slur { from, to }
    else => result is none
  }

  Slur { from: try follow_note(slur.from, applied), to: try follow_note(slur.to, applied) }
}

// Where something is to be inserted: before the bar or note at `position`, and before the last
// `trailing_tombstones` of the tombstones that lead up to it.
pub data Gap { position: Size, trailing_tombstones: Size }

pub fn follow_bar_gap(gap: Gap, applied: PlacedStep) -> Gap {
  match applied.action {
    :insert_bar(BarMeter { bar, .. }) => gap.past_insertion(bar, applied.trailing_tombstones)
    :delete_bar(AtBar { bar }) => gap.past_deletion(bar, applied.trailing_tombstones)
    :split_bar(Split { at, .. }) if at.bar < gap.position => Gap {
      ..gap,
      position: gap.position + 1,
    }
    else => gap
  }
}

// Returns the gap's bar as well, or none if the step deleted that.
pub inline fn follow_note_gap(bar: Size, gap: Gap, applied: PlacedStep) -> (Size, Gap)? {
  match applied.action {
    :insert_note(NewNote { at, .. }) if at.bar == bar =>
      (bar, gap.past_insertion(at.note, applied.trailing_tombstones))
    :delete_note(AtNote { at }) if at.bar == bar =>
      (bar, gap.past_deletion(at.note, applied.trailing_tombstones))
    :split_bar(Split { at, .. }) if at.bar == bar => {
      // The barline comes after the deleted notes that lead up to its own.
      stays = gap.position < at.note or (gap.position == at.note and gap.trailing_tombstones > 0)
      if stays { return (bar, gap) }
      (bar + 1, Gap { ..gap, position: gap.position - at.note })
    }
    else => (try follow_bar(bar, applied.action), gap)
  }
}

// A gap stays after anything that's inserted into it, so those go in order of arrival.
fn Gap.past_insertion(self, inserted: Size, trailing_tombstones: Size) -> Gap {
  if inserted == @position and trailing_tombstones < @trailing_tombstones {
    return Gap { ..self, trailing_tombstones: @trailing_tombstones - trailing_tombstones }
  }

  Gap { ..self, position: past_insertion(@position, inserted) }
}

fn Gap.past_deletion(self, deleted: Size, trailing_tombstones: Size) -> Gap {
  if deleted == @position {
    return Gap { ..self, trailing_tombstones: @trailing_tombstones + 1 + trailing_tombstones }
  }

  Gap { ..self, position: past_deletion(@position, deleted) }
}

fn past_insertion(position: Size, inserted: Size) -> Size {
  if inserted <= position { position + 1 } else { position }
}

fn past_deletion(position: Size, deleted: Size) -> Size {
  if deleted < position { position - 1 } else { position }
}
