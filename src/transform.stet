// Adjusts an edit for one that was applied before it, which its author hadn't seen.
import ./edits { AtBar, AtNote, BarMeter, Edit, NewLength, NewNote, NewPitch }
import ./positions { follow_bar, follow_bar_gap, follow_ends, follow_note, follow_note_gap }

// Returns the edit that does the same thing to the same notes and bars, now that `applied` may have
// moved them. Returns none if `applied` deleted one of them.
pub fn transform(action: Edit, applied: Edit) -> Edit? {
  match action {
    :insert_bar(BarMeter { bar, meter }) =>
      :insert_bar(BarMeter { bar: follow_bar_gap(bar, applied), meter })
    :delete_bar(AtBar { bar }) => :delete_bar(AtBar { bar: try follow_bar(bar, applied) })
    :set_meter(BarMeter { bar, meter }) =>
      :set_meter(BarMeter { bar: try follow_bar(bar, applied), meter })
    :insert_note(NewNote { at, pitch, ticks }) =>
      :insert_note(NewNote { at: try follow_note_gap(at, applied), pitch, ticks })
    :delete_note(AtNote { at }) => :delete_note(AtNote { at: try follow_note(at, applied) })
    :set_pitch(NewPitch { at, pitch }) =>
      :set_pitch(NewPitch { at: try follow_note(at, applied), pitch })
    :set_length(NewLength { at, ticks }) =>
      :set_length(NewLength { at: try follow_note(at, applied), ticks })
    :add_slur(slur) => :add_slur(try follow_ends(slur, applied))
    :remove_slur(slur) => :remove_slur(try follow_ends(slur, applied))
  }
}
