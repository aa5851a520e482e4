// The bars, notes and gaps that steps are aimed at. Every step is adjusted in the same way: each of
// its targets is followed through the steps that its author hadn't seen, by `Target.after`, and
// `retarget` then aims it at where they are now.
import ./edits { AtBar, AtNote, BarMeter, NewLength, NewNote, NewPitch, Place, Slur, Split, Step }
import ./origins { bar_origin, is_same_note, is_same_note_gap, note_origin, spot_of }
import ./positions { Gap, follow_bar, follow_bar_gap, follow_note, follow_note_gap }
import ./tombstones { PlacedStep }

pub type Kind = bar | note | bar_gap | note_gap

// A bar, or a gap between bars, has 0 for its note. A gap's `trailing_tombstones` is as in a Gap.
pub data Target { kind: Kind, at: Place, trailing_tombstones: Size = 0 }

pub fn bar_target(bar: Size) -> Target { Target { kind: :bar, at: Place { bar, note: 0 } } }

fn note_target(at: Place) -> Target { Target { kind: :note, at } }

// Returns all that the step can't do without.
pub fn targets_of(step: Step) -> List<Target> {
  match step {
    :insert_bar(BarMeter { bar, .. }) => [Target { kind: :bar_gap, at: Place { bar, note: 0 } }]
    :delete_bar(AtBar { bar }) | :set_meter(BarMeter { bar, .. }) => [bar_target(bar)]
    :insert_note(NewNote { at, .. }) => [Target { kind: :note_gap, at }]
    :delete_note(AtNote { at })
      | :set_pitch(NewPitch { at, .. })
      | :set_length(NewLength { at, .. }) => [note_target(at)]
    :split_bar(Split { at, .. }) => [note_target(at), bar_target(at.bar)]
    :add_slur(Slur { from, to }) | :remove_slur(Slur { from, to }) => [
      note_target(from),
      note_target(to),
    ]
  }
}

// Aims the step at where `find` says that each of its targets is. Returns false if one is lost.
pub inline fn retarget(edit step: PlacedStep, find: fn(Target) -> Target?) -> Bool {
  trailing_tombstones = step.trailing_tombstones
  match edit step.action {
    :insert_bar(added) => {
      at = Place { bar: added.bar, note: 0 }
      gap = find(Target { kind: :bar_gap, at, trailing_tombstones }) else return false
      added.bar = gap.at.bar
      step.trailing_tombstones = gap.trailing_tombstones
    }
    :insert_note(added) => {
      gap = find(Target { kind: :note_gap, at: added.at, trailing_tombstones }) else return false
      added.at = gap.at
      step.trailing_tombstones = gap.trailing_tombstones
    }
    :delete_bar(it) => it.bar = find(bar_target(it.bar))?.at.bar else return false
    :set_meter(it) => it.bar = find(bar_target(it.bar))?.at.bar else return false
    :delete_note(it) => it.at = find(note_target(it.at))?.at else return false
    :set_pitch(it) => it.at = find(note_target(it.at))?.at else return false
    :set_length(it) => it.at = find(note_target(it.at))?.at else return false
    :split_bar(split) => {
      whole_bar = find(bar_target(split.at.bar))?.at.bar else return false
      split.at = find(note_target(split.at))?.at else return false

      // A correction's proof rests on this check. For a single edit, see `whole_bars_keep_notes`.
      if split.at.bar != whole_bar {
        panic("a split's note has left a bar that nobody else split")
      }
    }
    :add_slur(slur) | :remove_slur(slur) => {
      slur.from = find(note_target(slur.from))?.at else return false
      slur.to = find(note_target(slur.to))?.at else return false
    }
  }

  true
}

// Returns none if the step deleted or split the target, or deleted the bar that it's in.
pub inline fn Target.after(self, applied: PlacedStep) -> Target? {
  match @kind {
    :bar => Target { ..self, at: Place { ..@at, bar: try follow_bar(@at.bar, applied.action) } }
    :note => Target { ..self, at: try follow_note(@at, applied.action) }
    :bar_gap => {
      Gap { position, trailing_tombstones } = follow_bar_gap(@gap_at(@at.bar), applied)
      Target { ..self, at: Place { ..@at, bar: position }, trailing_tombstones }
    }
    :note_gap => {
      (bar, gap) = try follow_note_gap(@at.bar, @gap_at(@at.note), applied)
      Target {
        ..self,
        at: Place { bar, note: gap.position },
        trailing_tombstones: gap.trailing_tombstones,
      }
    }
  }
}

// While a bar is whole, its notes stay in it, so a single edit never fails the check in `retarget`.
pub proof fn whole_bars_keep_notes(at: Place, applied: PlacedStep) {
  claim if bar_target(at.bar).after(applied) returns some(bar)
      and note_target(at).after(applied) returns some(note) {
    note.at.bar == bar.at.bar
  }
}

fn Target.gap_at(self, position: Size) -> Gap {
  Gap { position, trailing_tombstones: @trailing_tombstones }
}

// Returns where the target was before one of its author's own steps, or none if that inserted it or
// its bar. A gap goes with the bar or note that it's directly before. A split inserts the end of
// its first half and the gap between its halves, and each half goes back to the bar that it was in.
pub fn Target.before(self, own: Step) -> Target? {
  var was = @at
  is_in_bar = @kind is :note | :note_gap
  match own {
    :insert_bar(BarMeter { bar, .. }) => was.bar = try before_insertion(was.bar, bar)
    :delete_bar(AtBar { bar }) => was.bar = before_deletion(was.bar, bar)
    :insert_note(NewNote { at, .. }) if is_in_bar and at.bar == was.bar =>
      was.note = try before_insertion(was.note, at.note)
    :delete_note(AtNote { at }) if is_in_bar and at.bar == was.bar =>
      was.note = before_deletion(was.note, at.note)
    :split_bar(Split { at, .. }) if was.bar == at.bar => if is_in_bar and was.note >= at.note {
      return none
    }
    :split_bar(Split { at, .. }) if was.bar > at.bar => {
      was.bar -= 1
      if was.bar == at.bar and @kind is :bar_gap { return none }
      if was.bar == at.bar and is_in_bar { was.note += at.note }
    }
    else => {}
  }

  Target { ..self, at: was }
}

// Returns where the target was before all of those steps, or none if one of them inserted it.
pub fn Target.origin(self, own: [Step]) -> Target? {
  claim if result is some(was) {
    was.kind == @kind
      and bar_origin(@at.bar, own) == was.at.bar
      and (@kind is not :note or is_same_note(was.at, @at, own))
      and (@kind is not :note_gap or is_same_note_gap(was.at, @at, own))
  }

  var was = self
  for index, step in reverse own {
    invariant was.kind == @kind and bar_origin(@at.bar, own) == bar_origin(was.at.bar, own[..index])
    invariant if @kind is :note {
      note_origin(spot_of(@at), own) == note_origin(spot_of(was.at), own[..index])
    }

    invariant if @kind is :note_gap {
      every first: Place {
        if is_same_note_gap(first, was.at, own[..index]) { is_same_note_gap(first, @at, own) }
      }
    }

    was = try was.before(step)
  }

  was
}

// Returns where a target that its author's own step inserted is, now that the step has been
// applied.
pub fn Target.moved_to(self, own: Step, applied: Step) -> Target {
  at = match (own, applied) {
    (_, :insert_bar(BarMeter { bar, .. })) => Place { ..@at, bar }
    (_, :insert_note(inserted)) => inserted.at
    (_, :split_bar(now)) if @kind is :bar_gap => Place { ..@at, bar: now.at.bar + 1 }

    // A position that's past the end of the first half stays past it.
    (:split_bar(was), :split_bar(now)) => Place {
      ..now.at,
      note: now.at.note + @at.note - was.at.note,
    }
    else => panic("only an insertion or a split makes a target")
  }

  Target { ..self, at }
}

// If the target is a bar that its author's own step made by a split, returns 0 for the first half
// and 1 for the second.
pub fn Target.half_of(self, own: Step) -> Size? {
  :split_bar(Split { at, .. }) = own else return none
  if @kind is :bar and 0 <= @at.bar - at.bar <= 1 { @at.bar - at.bar } else { none }
}

// Returns that half of the target, which is the bar that the step split.
pub fn Target.half_after(self, applied: Step, half: Size) -> Target {
  is_split = applied is :split_bar(split) and split.at.bar == @at.bar
  if not is_split {
    panic("a bar that nobody else has split still has the notes that its author saw")
  }

  Target { ..self, at: Place { ..@at, bar: @at.bar + half } }
}

fn before_insertion(position: Size, inserted: Size) -> Size? {
  if position == inserted { return none }
  if position > inserted { position - 1 } else { position }
}

fn before_deletion(position: Size, deleted: Size) -> Size {
  if position >= deleted { position + 1 } else { position }
}
