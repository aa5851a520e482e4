// Adjusts a step for one that was applied before it, which its author hadn't seen.
import ./edits { AtBar, AtNote, BarMeter, NewLength, NewNote, NewPitch, Place, Split, Step }
import ./origins { voids_single_edit, is_meant_single_edit }
import ./positions { Gap, follow_bar, follow_bar_gap, follow_ends, follow_note, follow_note_gap }
import ./tombstones { PlacedStep }

// Returns the step that does the same thing to the same notes and bars, now that `applied` may have
// moved them. Returns none if `applied` deleted one of them, or split a bar that has to be whole.
pub fn transform(pending: PlacedStep, applied: PlacedStep) -> PlacedStep? {
  // **A step keeps its aim,** and is lost only if something that it names was deleted or split.
  claim if result is some(moved) {
    is_meant_single_edit(pending.action, moved.action, [applied.action])
  }

  claim (result is none) == voids_single_edit(applied.action, pending.action, [])

  // Insertions at one position go in order of arrival, unless the later one was put before a
  // deleted bar or note that the earlier one is after.
  spec shift = if pending.trailing_tombstones > applied.trailing_tombstones { 0 } else { 1 }
  claim if (pending.action, applied.action) is (:insert_bar(later), :insert_bar(earlier))
      and later.bar == earlier.bar {
    result?.action is some(:insert_bar(moved)) and moved.bar == earlier.bar + shift
  }

  claim if (pending.action, applied.action) is (:insert_note(later), :insert_note(earlier))
      and later.at == earlier.at {
    result?.action is some(:insert_note(moved)) and moved.at.note == earlier.at.note + shift
  }

  missed = applied.action
  var trailing_tombstones = pending.trailing_tombstones
  action: Step = match pending.action {
    :insert_bar(BarMeter { bar, meter }) => {
      gap = follow_bar_gap(Gap { position: bar, trailing_tombstones }, applied)
      trailing_tombstones = gap.trailing_tombstones
      :insert_bar(BarMeter { bar: gap.position, meter })
    }
    :delete_bar(AtBar { bar }) => :delete_bar(AtBar { bar: try follow_bar(bar, missed) })
    :set_meter(BarMeter { bar, meter }) =>
      :set_meter(BarMeter { bar: try follow_bar(bar, missed), meter })
    :insert_note(NewNote { at, pitch, ticks }) => {
      (bar, gap) =
        try follow_note_gap(at.bar, Gap { position: at.note, trailing_tombstones }, applied)
      trailing_tombstones = gap.trailing_tombstones
      :insert_note(NewNote { at: Place { bar, note: gap.position }, pitch, ticks })
    }
    :delete_note(AtNote { at }) => :delete_note(AtNote { at: try follow_note(at, missed) })
    :set_pitch(NewPitch { at, pitch }) =>
      :set_pitch(NewPitch { at: try follow_note(at, missed), pitch })
    :set_length(NewLength { at, ticks }) =>
      :set_length(NewLength { at: try follow_note(at, missed), ticks })
    :split_bar(fields) => {
      if follow_bar(fields.at.bar, missed) is none { return none }
      :split_bar(Split { ..fields, at: try follow_note(fields.at, missed) })
    }
    :add_slur(slur) => :add_slur(try follow_ends(slur, missed))
    :remove_slur(slur) => :remove_slur(try follow_ends(slur, missed))
  }

  PlacedStep { action, trailing_tombstones }
}
