// The bars, notes and gaps that steps are aimed at. A correction's targets are followed one by one,
// since a slur may join a note of the base revision to one that an earlier step inserted.
import ./edits { AtBar, AtNote, BarMeter, NewLength, NewNote, NewPitch, Place, Slur, Step }
import ./origins { bar_origin, is_same_note, note_origin, spot_of }
import ./positions { Gap, follow_bar, follow_bar_gap, follow_note, follow_note_gap }
import ./tombstones { PlacedStep }

pub type Kind = bar | note | bar_gap | note_gap

// A bar, or a gap between bars, has 0 for its note. A gap's `deleted_after` is as in a Gap.
pub data Target { kind: Kind, at: Place, deleted_after: Size = 0 }

// Returns the two ends of a slur, or any other step's one target twice.
pub fn targets_of(step: Step) -> (Target, Target) {
  only = match step {
    :insert_bar(BarMeter { bar, .. }) => Target { kind: :bar_gap, at: Place { bar, note: 0 } }
    :delete_bar(AtBar { bar }) | :set_meter(BarMeter { bar, .. }) => Target {
      kind: :bar,
      at: Place { bar, note: 0 },
    }
    :insert_note(NewNote { at, .. }) => Target { kind: :note_gap, at }
    :delete_note(AtNote { at })
      | :set_pitch(NewPitch { at, .. })
      | :set_length(NewLength { at, .. }) => Target { kind: :note, at }
    :add_slur(Slur { from, to }) | :remove_slur(Slur { from, to }) =>
      return (Target { kind: :note, at: from }, Target { kind: :note, at: to })
  }

  (only, only)
}

// Returns the same step with its targets at those places.
pub fn aimed_at(step: Step, at: Place, to: Place) -> Step {
  match step {
    :insert_bar(fields) => :insert_bar(BarMeter { ..fields, bar: at.bar })
    :delete_bar(_) => :delete_bar(AtBar { bar: at.bar })
    :set_meter(fields) => :set_meter(BarMeter { ..fields, bar: at.bar })
    :insert_note(fields) => :insert_note(NewNote { ..fields, at })
    :delete_note(_) => :delete_note(AtNote { at })
    :set_pitch(fields) => :set_pitch(NewPitch { ..fields, at })
    :set_length(fields) => :set_length(NewLength { ..fields, at })
    :add_slur(_) => :add_slur(Slur { from: at, to })
    :remove_slur(_) => :remove_slur(Slur { from: at, to })
  }
}

// Returns none if the step deleted the target, or the bar that it's in.
pub inline fn Target.after(self, applied: PlacedStep) -> Target? {
  match @kind {
    :bar => Target { ..self, at: Place { ..@at, bar: try follow_bar(@at.bar, applied.action) } }
    :note => Target { ..self, at: try follow_note(@at, applied.action) }
    :bar_gap => {
      Gap { position, deleted_after } = follow_bar_gap(@gap_at(@at.bar), applied)
      Target { ..self, at: Place { ..@at, bar: position }, deleted_after }
    }
    :note_gap => {
      (bar, gap) = try follow_note_gap(@at.bar, @gap_at(@at.note), applied)
      Target { ..self, at: Place { bar, note: gap.position }, deleted_after: gap.deleted_after }
    }
  }
}

fn Target.gap_at(self, position: Size) -> Gap { Gap { position, deleted_after: @deleted_after } }

// Returns where the target was before one of its author's own steps, or none if that inserted it or
// its bar. A gap goes with the bar or note that it's directly before.
pub fn Target.before(self, own: Step) -> Target? {
  var was = @at
  is_in_bar = @kind is :note | :note_gap
  match own {
    :insert_bar(BarMeter { bar, .. }) => was.bar = try before_insertion(was.bar, bar)
    :delete_bar(AtBar { bar }) => was.bar = before_deletion(was.bar, bar)
    :insert_note(NewNote { at, .. }) if is_in_bar and at.bar == was.bar =>
      was.note = try before_insertion(was.note, at.note)
    :delete_note(AtNote { at }) if is_in_bar and at.bar == was.bar =>
      was.note = before_deletion(was.note, at.note)
    else => {}
  }

  Target { ..self, at: was }
}

// Returns where the target was before all of those steps, or none if one of them inserted it.
pub fn Target.origin(self, own: [Step]) -> Target? {
  claim if result is some(was) {
    was.kind == @kind
      and bar_origin(@at.bar, own) == was.at.bar
      and (@kind is not :note or is_same_note(was.at, @at, own))
  }

  var was = self
  for index, step in reverse own {
    invariant was.kind == @kind and bar_origin(@at.bar, own) == bar_origin(was.at.bar, own[..index])
    invariant if @kind is :note {
      note_origin(spot_of(@at), own) == note_origin(spot_of(was.at), own[..index])
    }

    was = try was.before(step)
  }

  was
}

// Returns where a target that an insertion made is, now that the insertion has been applied.
pub fn Target.moved_to(self, insertion: Step) -> Target {
  at = match insertion {
    :insert_bar(BarMeter { bar, .. }) => Place { ..@at, bar }
    :insert_note(inserted) => inserted.at
    else => panic("only an insertion makes a target")
  }

  Target { ..self, at }
}

fn before_insertion(position: Size, inserted: Size) -> Size? {
  if position == inserted { return none }
  if position > inserted { position - 1 } else { position }
}

fn before_deletion(position: Size, deleted: Size) -> Size {
  if position >= deleted { position + 1 } else { position }
}
