// Adjusts an edit for one that was applied before it, which its author hadn't seen.
import ./edits { AtBar, AtNote, BarMeter, Edit, NewLength, NewNote, NewPitch }
import ./origins { deletes_target, is_same_edit }
import ./positions { follow_bar, follow_bar_gap, follow_ends, follow_note, follow_note_gap }

// Returns the edit that does the same thing to the same notes and bars, now that `applied` may have
// moved them. Returns none if `applied` deleted one of them.
pub fn transform(action: Edit, applied: Edit) -> Edit? {
  // **An edit keeps its aim,** and is lost only if something that it names was deleted.
  claim if result is some(moved) { is_same_edit(action, moved, [applied]) }
  claim (result is none) == deletes_target(applied, action, [])

  // Insertions into the same gap go in order of arrival.
  claim if (action, applied) is (:insert_bar(later), :insert_bar(earlier))
      and later.bar == earlier.bar {
    result is some(:insert_bar(moved)) and moved.bar == earlier.bar + 1
  }

  claim if (action, applied) is (:insert_note(later), :insert_note(earlier))
      and later.at == earlier.at {
    result is some(:insert_note(moved)) and moved.at.note == earlier.at.note + 1
  }

  match action {
    :insert_bar(BarMeter { bar, meter }) =>
      :insert_bar(BarMeter { bar: follow_bar_gap(bar, applied), meter })
    :delete_bar(AtBar { bar }) => :delete_bar(AtBar { bar: try follow_bar(bar, applied) })
    :set_meter(BarMeter { bar, meter }) =>
      :set_meter(BarMeter { bar: try follow_bar(bar, applied), meter })
    :insert_note(NewNote { at, pitch, ticks }) =>
      :insert_note(NewNote { at: try follow_note_gap(at, applied), pitch, ticks })
    :delete_note(AtNote { at }) => :delete_note(AtNote { at: try follow_note(at, applied) })
    :set_pitch(NewPitch { at, pitch }) =>
      :set_pitch(NewPitch { at: try follow_note(at, applied), pitch })
    :set_length(NewLength { at, ticks }) =>
      :set_length(NewLength { at: try follow_note(at, applied), ticks })
    :add_slur(slur) => :add_slur(try follow_ends(slur, applied))
    :remove_slur(slur) => :remove_slur(try follow_ends(slur, applied))
  }
}
