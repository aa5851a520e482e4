// The edits that can be made to a score. Bars count from 0, and so do the notes in each bar.
import json { Json }
import ./notation { Meter, Pitch, Ticks }

pub type Step =
  | insert_bar(BarMeter)  // The new bar is empty, and takes this position.
  | delete_bar(AtBar)
  | set_meter(BarMeter)
  | insert_note(NewNote)  // The new note takes this position.
  | delete_note(AtNote)
  | set_pitch(NewPitch)
  | set_length(NewLength)
  | add_slur(Slur)
  | remove_slur(Slur)

pub Step is Json { tag = :member("op") }

// The position of a note or a rest.
pub data Place is Json { bar: Size, note: Size }

pub fn Place.is_before(self, other: Place) -> Bool {
  @bar < other.bar or (@bar == other.bar and @note < other.note)
}

// A slur is known by its two notes, so no two slurs have the same pair.
pub data Slur is Json { from: Place, to: Place }

pub data AtBar is Json { bar: Size }
pub data BarMeter is Json { bar: Size, meter: Meter }
pub data AtNote is Json { at: Place }
pub data NewNote is Json { at: Place, pitch: Pitch, ticks: Ticks }
pub data NewPitch is Json { at: Place, pitch: Pitch }
pub data NewLength is Json { at: Place, ticks: Ticks }

// Returns the largest bar or note number that the edit names.
pub fn Step.largest_position(self) -> Size {
  match self {
    :insert_bar(BarMeter { bar, .. })
      | :set_meter(BarMeter { bar, .. })
      | :delete_bar(AtBar { bar }) => bar
    :insert_note(NewNote { at, .. })
      | :delete_note(AtNote { at })
      | :set_pitch(NewPitch { at, .. })
      | :set_length(NewLength { at, .. }) => max(at.bar, at.note)
    :add_slur(Slur { from, to }) | :remove_slur(Slur { from, to }) =>
      max(max(from.bar, from.note), max(to.bar, to.note))
  }
}
