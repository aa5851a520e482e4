// What it means to be the same bar or note in two revisions, in terms for the claims. Nothing here
// runs. The code follows a position forward, so these trace one back, and share nothing with it.
part proofs/origins

import ./bars { Bar }
import ./edits { AtBar, AtNote, BarMeter, NewLength, NewNote, NewPitch, Place, Slur, Split, Step }
import ./meaning { corrected, has_note }

// Positions with no limit, so that tracing one can't overflow.
pub spec data BarIndex { bar: Int }
pub spec data Spot { bar: Int, note: Int }

pub spec fn spot_of(place: Place) -> Spot { Spot { bar: place.bar, note: place.note } }

// ## Through one edit

// Returns where a bar was before the edit, or none if the edit inserted it.
spec fn bar_before(bar: Int, applied: Step) -> Int? {
  match applied {
    :insert_bar(inserted) if bar == inserted.bar => none
    :insert_bar(inserted) if bar > inserted.bar => bar - 1
    :delete_bar(deleted) if bar >= deleted.bar => bar + 1
    else => bar
  }
}

// Returns where a note was before the edit, or none if the edit inserted it.
spec fn note_before(spot: Spot, applied: Step) -> Spot? {
  bar = try bar_before(spot.bar, applied)
  note = match applied {
    :insert_note(NewNote { at, .. }) if at.bar == bar and spot.note == at.note => return none
    :insert_note(NewNote { at, .. }) if at.bar == bar and spot.note > at.note => spot.note - 1
    :delete_note(AtNote { at }) if at.bar == bar and spot.note >= at.note => spot.note + 1
    else => spot.note
  }

  Spot { bar, note }
}

// `bar_before` finds the same bar, which has changed only if the edit was made in it.
pub spec fn is_bar_traced(
  bar: Size,
  applied: Step,
  before: [Frozen<Bar>],
  after: [Frozen<Bar>],
) -> Bool {
  if bar >= after.size { return true }
  was = bar_before(bar, applied)
    else return applied is :insert_bar(inserted) and inserted.bar == bar
  0 <= was < before.size and (after[bar] == before[was] or names_bar(applied, was))
}

// `note_before` finds the same note, which has changed only if the edit was a correction to it.
pub spec fn is_note_traced(
  place: Place,
  applied: Step,
  before: [Frozen<Bar>],
  after: [Frozen<Bar>],
) -> Bool {
  if not has_note(after, place) { return true }
  was = note_before(spot_of(place), applied)
    else return applied is :insert_note(inserted) and inserted.at == place
  0 <= was.bar < before.size
    and 0 <= was.note < before[was.bar].notes.size
    and after[place.bar].notes[place.note]
      == corrected(before[was.bar].notes[was.note], place, applied)
}

// ## Through several

// Returns where a bar was before all of the edits, or none if one of them inserted it.
pub spec fn bar_origin(bar: Int, edits: [Step]) -> Int? {
  last = edits.last() else return bar
  bar_origin(try bar_before(bar, last), edits[..edits.size - 1])
}

// Returns where a note was before all of the edits, or none if one of them inserted it.
pub spec fn note_origin(spot: Spot, edits: [Step]) -> Spot? {
  claim if result is some(was) { bar_origin(spot.bar, edits) == was.bar }

  last = edits.last() else return spot
  note_origin(try note_before(spot, last), edits[..edits.size - 1])
}

// `moved`, made after the edits in `missed`, asks for just what `original` did before them. It
// names the same bars and notes, or for an insertion, has each of them on the same side as it did.
pub spec fn is_same_edit(original: Step, moved: Step, missed: [Step]) -> Bool {
  match (original, moved) {
    (:insert_bar(was), :insert_bar(now)) =>
      now.meter == was.meter and is_same_bar_gap(was.bar, now.bar, missed)
    (:delete_bar(was), :delete_bar(now)) => bar_origin(now.bar, missed) == was.bar
    (:set_meter(was), :set_meter(now)) =>
      now.meter == was.meter and bar_origin(now.bar, missed) == was.bar
    (:insert_note(was), :insert_note(now)) =>
      now.pitch == was.pitch and now.ticks == was.ticks and is_same_note_gap(was.at, now.at, missed)
    (:delete_note(was), :delete_note(now)) => is_same_note(was.at, now.at, missed)
    (:set_pitch(was), :set_pitch(now)) =>
      now.pitch == was.pitch and is_same_note(was.at, now.at, missed)
    (:set_length(was), :set_length(now)) =>
      now.ticks == was.ticks and is_same_note(was.at, now.at, missed)
    (:add_slur(was), :add_slur(now)) | (:remove_slur(was), :remove_slur(now)) =>
      is_same_note(was.from, now.from, missed) and is_same_note(was.to, now.to, missed)
    else => false
  }
}

pub spec fn is_same_note(was: Place, now: Place, missed: [Step]) -> Bool {
  note_origin(spot_of(now), missed) == spot_of(was)
}

spec fn is_same_bar_gap(was: Size, now: Size, missed: [Step]) -> Bool {
  every other: BarIndex {
    if bar_origin(other.bar, missed) is some(origin) { (other.bar < now) == (origin < was) }
  }
}

spec fn is_same_note_gap(was: Place, now: Place, missed: [Step]) -> Bool {
  bar_origin(now.bar, missed) == was.bar and every other: Spot {
    if other.bar == now.bar and note_origin(other, missed) is some(origin) {
      (other.note < now.note) == (origin.note < was.note)
    }
  }
}

// `applied`, made after the edits in `missed`, deletes a bar or a note that `original` named.
pub spec fn deletes_target(applied: Step, original: Step, missed: [Step]) -> Bool {
  match applied {
    :delete_bar(AtBar { bar }) => bar_origin(bar, missed) is some(was) and names_bar(original, was)
    :delete_note(AtNote { at }) =>
      note_origin(spot_of(at), missed) is some(was) and names_note(original, was)
    else => false
  }
}

spec fn names_bar(action: Step, target: Int) -> Bool {
  match action {
    :insert_bar(_) => false
    :delete_bar(AtBar { bar }) | :set_meter(BarMeter { bar, .. }) => bar == target
    :insert_note(NewNote { at, .. })
      | :delete_note(AtNote { at })
      | :set_pitch(NewPitch { at, .. })
      | :set_length(NewLength { at, .. })
      | :split_bar(Split { at, .. }) => at.bar == target
    :add_slur(Slur { from, to }) | :remove_slur(Slur { from, to }) =>
      from.bar == target or to.bar == target
  }
}

spec fn names_note(action: Step, target: Spot) -> Bool {
  match action {
    :insert_bar(_) | :delete_bar(_) | :set_meter(_) | :insert_note(_) => false
    :delete_note(AtNote { at })
      | :set_pitch(NewPitch { at, .. })
      | :set_length(NewLength { at, .. })
      | :split_bar(Split { at, .. }) => spot_of(at) == target
    :add_slur(Slur { from, to }) | :remove_slur(Slur { from, to }) =>
      spot_of(from) == target or spot_of(to) == target
  }
}

// ## In a correction
//
// A step's author has seen the base revision and then their `own` earlier steps. On the server it
// comes after all the steps `since` that base, which end with those same steps as they were
// applied.

// Returns how many of the steps came after the one that inserted the bar.
spec fn bar_age(bar: Int, steps: [Step]) -> Int {
  last = steps.last() else return 0
  was = bar_before(bar, last) else return 0
  1 + bar_age(was, steps[..steps.size - 1])
}

spec fn note_age(spot: Spot, steps: [Step]) -> Int {
  last = steps.last() else return 0
  was = note_before(spot, last) else return 0
  1 + note_age(was, steps[..steps.size - 1])
}

// Both are one bar of the base revision, or one of the author's own steps inserted both.
pub spec fn is_meant_bar(was: Size, now: Size, own: [Step], since: [Step]) -> Bool {
  origin = bar_origin(was, own)
  bar_origin(now, since) == origin
    and (origin is not none or bar_age(now, since) == bar_age(was, own))
}

pub spec fn is_meant_note(was: Place, now: Place, own: [Step], since: [Step]) -> Bool {
  origin = note_origin(spot_of(was), own)
  note_origin(spot_of(now), since) == origin
    and (origin is not none or note_age(spot_of(now), since) == note_age(spot_of(was), own))
}

// Each bar that survives from the base revision is on the side of the gap that the author saw it.
pub spec fn is_meant_bar_gap(was: Size, now: Size, own: [Step], since: [Step]) -> Bool {
  every seen: BarIndex {
    every other: BarIndex {
      if bar_origin(seen.bar, own) is some(origin) and bar_origin(other.bar, since) == origin {
        (other.bar < now) == (seen.bar < was)
      }
    }
  }
}

pub spec fn is_meant_note_gap(was: Place, now: Place, own: [Step], since: [Step]) -> Bool {
  is_meant_bar(was.bar, now.bar, own, since) and every seen: Spot {
    every other: Spot {
      if seen.bar == was.bar
          and other.bar == now.bar
          and note_origin(seen, own) is some(origin)
          and note_origin(other, since) == origin {
        (other.note < now.note) == (seen.note < was.note)
      }
    }
  }
}

// `moved` asks for just what `original` did.
pub spec fn is_meant_step(original: Step, moved: Step, own: [Step], since: [Step]) -> Bool {
  match (original, moved) {
    (:insert_bar(was), :insert_bar(now)) =>
      now.meter == was.meter and is_meant_bar_gap(was.bar, now.bar, own, since)
    (:delete_bar(was), :delete_bar(now)) => is_meant_bar(was.bar, now.bar, own, since)
    (:set_meter(was), :set_meter(now)) =>
      now.meter == was.meter and is_meant_bar(was.bar, now.bar, own, since)
    (:insert_note(was), :insert_note(now)) => now.pitch == was.pitch
      and now.ticks == was.ticks
      and is_meant_note_gap(was.at, now.at, own, since)
    (:delete_note(was), :delete_note(now)) => is_meant_note(was.at, now.at, own, since)
    (:set_pitch(was), :set_pitch(now)) =>
      now.pitch == was.pitch and is_meant_note(was.at, now.at, own, since)
    (:set_length(was), :set_length(now)) =>
      now.ticks == was.ticks and is_meant_note(was.at, now.at, own, since)
    (:add_slur(was), :add_slur(now)) | (:remove_slur(was), :remove_slur(now)) =>
      is_meant_note(was.from, now.from, own, since) and is_meant_note(was.to, now.to, own, since)
    else => false
  }
}

// `applied`, made after the steps in `missed`, has the steps that were sent, in the same order.
pub spec fn is_same_correction(sent: [Step], applied: [Step], missed: [Step]) -> Bool {
  applied.size == sent.size and every i in 0..sent.size {
    is_meant_step(sent[i], applied[i], sent[..i], missed + applied[..i])
  }
}

// `applied`, made after the steps in `missed`, deletes a bar or a note that `original` named.
pub spec fn deletes_meant(applied: Step, original: Step, own: [Step], missed: [Step]) -> Bool {
  match applied {
    :delete_bar(AtBar { bar }) => bar_origin(bar, missed) is some(was) and any seen: BarIndex {
      names_bar(original, seen.bar) and bar_origin(seen.bar, own) == was
    }
    :delete_note(AtNote { at }) => note_origin(spot_of(at), missed) is some(was)
      and any seen: Spot { names_note(original, seen) and note_origin(seen, own) == was }
    else => false
  }
}
