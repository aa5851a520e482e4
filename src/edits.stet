// The edits that can be made to a score. Bars count from 0, and so do the notes in each bar.
import json { Json }
import ./notation { Meter, Pitch, Ticks }

pub const max_steps = 256

// What makes one revision: a single step, or a correction. It repeats Step's cases, so that a
// single edit is sent and saved as just its step, and corrections can't nest.
pub type Edit =
  | insert_bar(BarMeter)
  | delete_bar(AtBar)
  | set_meter(BarMeter)
  | insert_note(NewNote)
  | delete_note(AtNote)
  | set_pitch(NewPitch)
  | set_length(NewLength)
  | add_slur(Slur)
  | remove_slur(Slur)
  | split_bar(Split)
  | correction(Correction)

pub Edit is Json { tag = :member("op") }

// Steps that apply together or not at all. Each one's positions are those that the last one left.
pub data Correction is Json { steps: Steps }

pub type Steps = List<Step> where 1 <= it.size <= max_steps, "must have 1 to 256 steps"

pub type Step =
  | insert_bar(BarMeter)  // The new bar is empty, and takes this position.
  | delete_bar(AtBar)
  | set_meter(BarMeter)
  | insert_note(NewNote)  // The new note takes this position.
  | delete_note(AtNote)
  | set_pitch(NewPitch)
  | set_length(NewLength)
  | add_slur(Slur)
  | remove_slur(Slur)
  | split_bar(Split)  // The new barline goes directly before this note.

pub Step is Json { tag = :member("op") }

// The position of a note or a rest.
pub data Place is Json { bar: Size, note: Size }

pub fn Place.is_before(self, other: Place) -> Bool {
  @bar < other.bar or (@bar == other.bar and @note < other.note)
}

// A slur is known by its two notes, so no two slurs have the same pair.
pub data Slur is Json { from: Place, to: Place }

pub data AtBar is Json { bar: Size }
pub data BarMeter is Json { bar: Size, meter: Meter }
pub data AtNote is Json { at: Place }
pub data NewNote is Json { at: Place, pitch: Pitch, ticks: Ticks }
pub data NewPitch is Json { at: Place, pitch: Pitch }
pub data NewLength is Json { at: Place, ticks: Ticks }
pub data Split is Json { at: Place, first: Meter, second: Meter }

pub fn Edit.of(step: Step) -> Edit {
  claim result is not :correction(_) and result.only_step() == step

  match step {
    :insert_bar(fields) => :insert_bar(fields)
    :delete_bar(fields) => :delete_bar(fields)
    :set_meter(fields) => :set_meter(fields)
    :insert_note(fields) => :insert_note(fields)
    :delete_note(fields) => :delete_note(fields)
    :set_pitch(fields) => :set_pitch(fields)
    :set_length(fields) => :set_length(fields)
    :add_slur(fields) => :add_slur(fields)
    :remove_slur(fields) => :remove_slur(fields)
    :split_bar(fields) => :split_bar(fields)
  }
}

pub fn Edit.only_step(self) -> Step {
  require self is not :correction(_)

  match self {
    :insert_bar(fields) => :insert_bar(fields)
    :delete_bar(fields) => :delete_bar(fields)
    :set_meter(fields) => :set_meter(fields)
    :insert_note(fields) => :insert_note(fields)
    :delete_note(fields) => :delete_note(fields)
    :set_pitch(fields) => :set_pitch(fields)
    :set_length(fields) => :set_length(fields)
    :add_slur(fields) => :add_slur(fields)
    :remove_slur(fields) => :remove_slur(fields)
    :split_bar(fields) => :split_bar(fields)
    :correction(_) => never
  }
}

pub fn Edit.steps(self) -> List<Step> {
  if self is :correction(correction) { correction.steps } else { [@only_step()] }
}

// Returns the largest bar or note number that the step names.
pub fn Step.largest_position(self) -> Size {
  match self {
    :insert_bar(BarMeter { bar, .. })
      | :set_meter(BarMeter { bar, .. })
      | :delete_bar(AtBar { bar }) => bar
    :insert_note(NewNote { at, .. })
      | :delete_note(AtNote { at })
      | :set_pitch(NewPitch { at, .. })
      | :set_length(NewLength { at, .. })
      | :split_bar(Split { at, .. }) => max(at.bar, at.note)
    :add_slur(Slur { from, to }) | :remove_slur(Slur { from, to }) =>
      max(max(from.bar, from.note), max(to.bar, to.note))
  }
}
