// What it means to be the same bar or note in two revisions, in terms for the claims. Nothing here
// runs. The code follows a position forward, so these trace one back, and share nothing with it.
part proofs/origins

import ./bars { Bar }
import ./edits { AtBar, AtNote, BarMeter, NewLength, NewNote, NewPitch, Place, Slur, Split, Step }
import ./meaning { corrected, has_note }

// Positions with no limit, so that tracing one can't overflow.
pub spec data BarIndex { bar: Int }
pub spec data Spot { bar: Int, note: Int }

pub spec fn spot_of(place: Place) -> Spot { Spot { bar: place.bar, note: place.note } }

spec fn precedes(spot: Spot, place: Place) -> Bool {
  spot.bar < place.bar or (spot.bar == place.bar and spot.note < place.note)
}

// ## Through one step

// Returns where a bar was before the step, or none if the step inserted it. Both halves of a split
// were in one bar.
spec fn bar_before(bar: Int, applied: Step) -> Int? {
  match applied {
    :insert_bar(inserted) if bar == inserted.bar => none
    :insert_bar(inserted) if bar > inserted.bar => bar - 1
    :delete_bar(deleted) if bar >= deleted.bar => bar + 1
    :split_bar(split) if bar > split.at.bar => bar - 1
    else => bar
  }
}

// Returns where a note was before the step, or none if the step inserted it. A position that's
// across a new barline from its bar was nowhere.
spec fn note_before(spot: Spot, applied: Step) -> Spot? {
  bar = try bar_before(spot.bar, applied)
  note = match applied {
    :insert_note(NewNote { at, .. }) if at.bar == bar and spot.note == at.note => return none
    :insert_note(NewNote { at, .. }) if at.bar == bar and spot.note > at.note => spot.note - 1
    :delete_note(AtNote { at }) if at.bar == bar and spot.note >= at.note => spot.note + 1
    :split_bar(Split { at, .. }) if spot.bar == at.bar and spot.note >= at.note => return none
    :split_bar(Split { at, .. }) if spot.bar == at.bar + 1 and spot.note < 0 => return none
    :split_bar(Split { at, .. }) if spot.bar == at.bar + 1 => at.note + spot.note
    else => spot.note
  }

  Spot { bar, note }
}

// `bar_before` finds the same bar, which has changed only if the step was made in it.
pub spec fn is_bar_traced(
  bar: Size,
  applied: Step,
  before: [Frozen<Bar>],
  after: [Frozen<Bar>],
) -> Bool {
  if bar >= after.size { return true }
  was = bar_before(bar, applied)
    else return applied is :insert_bar(inserted) and inserted.bar == bar
  0 <= was < before.size and (after[bar] == before[was] or names_bar(applied, was))
}

// `note_before` finds the same note, which has changed only if the step set its pitch or length.
pub spec fn is_note_traced(
  place: Place,
  applied: Step,
  before: [Frozen<Bar>],
  after: [Frozen<Bar>],
) -> Bool {
  if not has_note(after, place) { return true }
  was = note_before(spot_of(place), applied)
    else return applied is :insert_note(inserted) and inserted.at == place
  0 <= was.bar < before.size
    and 0 <= was.note < before[was.bar].notes.size
    and after[place.bar].notes[place.note]
      == corrected(before[was.bar].notes[was.note], place, applied)
}

// ## Through several

// Returns where a bar was before all of the steps, or none if one of them inserted it.
pub spec fn bar_origin(bar: Int, steps: [Step]) -> Int? {
  last = steps.last() else return bar
  bar_origin(try bar_before(bar, last), steps[..steps.size - 1])
}

// Tells apart the bars that have one origin. It has a digit for each step, which is 1 if that made
// it a first half, 2 for a second half, and otherwise 0. So it's 0 for a bar that's still whole.
pub spec fn bar_part(bar: Int, steps: [Step]) -> Int {
  claim result >= 0

  last = steps.last() else return 0
  was = bar_before(bar, last) else return 0
  digit = if last is :split_bar(split) and split.at.bar == was { 1 + bar - was } else { 0 }
  10 * bar_part(was, steps[..steps.size - 1]) + digit
}

// Returns where a note was before all of the steps, or none if one of them inserted it.
pub spec fn note_origin(spot: Spot, steps: [Step]) -> Spot? {
  claim if result is some(was) { bar_origin(spot.bar, steps) == was.bar }

  last = steps.last() else return spot
  note_origin(try note_before(spot, last), steps[..steps.size - 1])
}

// ## For a single edit

// `moved`, made after the steps in `missed`, asks for just what `original` did before them. It
// names the same bars and notes, or for an insertion, has each of them on the same side as it did.
pub spec fn is_meant_single_edit(original: Step, moved: Step, missed: [Step]) -> Bool {
  match (original, moved) {
    (:insert_bar(was), :insert_bar(now)) =>
      now.meter == was.meter and is_same_bar_gap(was.bar, now.bar, missed)
    (:delete_bar(was), :delete_bar(now)) => is_same_bar(was.bar, now.bar, missed)
    (:set_meter(was), :set_meter(now)) =>
      now.meter == was.meter and is_same_bar(was.bar, now.bar, missed)
    (:insert_note(was), :insert_note(now)) =>
      now.pitch == was.pitch and now.ticks == was.ticks and is_same_note_gap(was.at, now.at, missed)
    (:delete_note(was), :delete_note(now)) => is_same_note(was.at, now.at, missed)
    (:set_pitch(was), :set_pitch(now)) =>
      now.pitch == was.pitch and is_same_note(was.at, now.at, missed)
    (:set_length(was), :set_length(now)) =>
      now.ticks == was.ticks and is_same_note(was.at, now.at, missed)
    (:add_slur(was), :add_slur(now)) | (:remove_slur(was), :remove_slur(now)) =>
      is_same_note(was.from, now.from, missed) and is_same_note(was.to, now.to, missed)
    (:split_bar(was), :split_bar(now)) => now.first == was.first
      and now.second == was.second
      and is_same_note(was.at, now.at, missed)
      and is_same_bar(was.at.bar, now.at.bar, missed)
    else => false
  }
}

// It's all of that bar, and not a part that a split left.
spec fn is_same_bar(was: Size, now: Size, missed: [Step]) -> Bool {
  bar_origin(now, missed) == was and bar_part(now, missed) == 0
}

pub spec fn is_same_note(was: Place, now: Place, missed: [Step]) -> Bool {
  note_origin(spot_of(now), missed) == spot_of(was)
}

spec fn is_same_bar_gap(was: Size, now: Size, missed: [Step]) -> Bool {
  every other: BarIndex {
    if bar_origin(other.bar, missed) is some(origin) { (other.bar < now) == (origin < was) }
  }
}

pub spec fn is_same_note_gap(was: Place, now: Place, missed: [Step]) -> Bool {
  bar_origin(now.bar, missed) == was.bar and every other: Spot {
    if note_origin(other, missed) is some(origin) { precedes(other, now) == precedes(origin, was) }
  }
}

// `applied`, made after the steps in `missed`, deletes a bar or a note that `original` named, or
// splits a bar that it needs whole.
pub spec fn voids_single_edit(applied: Step, original: Step, missed: [Step]) -> Bool {
  match applied {
    :delete_bar(AtBar { bar }) => match original {
      :delete_bar(AtBar { bar: was }) | :set_meter(BarMeter { bar: was, .. }) =>
        bar_origin(bar, missed) == was
      :insert_note(NewNote { at, .. }) => holds_gap(bar, at, missed)
      else => any was: Place {
        names_note(original, spot_of(was)) and holds_note(bar, was, missed)
      }
    }
    :split_bar(Split { at, .. }) =>
      whole_bar_of(original) is some(was) and bar_origin(at.bar, missed) == was
    :delete_note(AtNote { at }) =>
      note_origin(spot_of(at), missed) is some(was) and names_note(original, was)
    else => false
  }
}

pub spec fn holds_note(bar: Size, was: Place, missed: [Step]) -> Bool {
  any now: Place { now.bar == bar and is_same_note(was, now, missed) }
}

pub spec fn holds_gap(bar: Size, was: Place, missed: [Step]) -> Bool {
  any now: Place { now.bar == bar and is_same_note_gap(was, now, missed) }
}

spec fn whole_bar_of(action: Step) -> Size? {
  match action {
    :delete_bar(AtBar { bar }) | :set_meter(BarMeter { bar, .. }) => bar
    :split_bar(Split { at, .. }) => at.bar
    else => none
  }
}

spec fn names_bar(action: Step, target: Int) -> Bool {
  match action {
    :insert_bar(_) => false
    :delete_bar(AtBar { bar }) | :set_meter(BarMeter { bar, .. }) => bar == target
    :insert_note(NewNote { at, .. })
      | :delete_note(AtNote { at })
      | :set_pitch(NewPitch { at, .. })
      | :set_length(NewLength { at, .. })
      | :split_bar(Split { at, .. }) => at.bar == target
    :add_slur(Slur { from, to }) | :remove_slur(Slur { from, to }) =>
      from.bar == target or to.bar == target
  }
}

spec fn names_note(action: Step, target: Spot) -> Bool {
  match action {
    :insert_bar(_) | :delete_bar(_) | :set_meter(_) | :insert_note(_) => false
    :delete_note(AtNote { at })
      | :set_pitch(NewPitch { at, .. })
      | :set_length(NewLength { at, .. })
      | :split_bar(Split { at, .. }) => spot_of(at) == target
    :add_slur(Slur { from, to }) | :remove_slur(Slur { from, to }) =>
      spot_of(from) == target or spot_of(to) == target
  }
}

// ## For a correction's step
//
// A step's author has seen the base revision and then their `own` earlier steps. On the server it
// comes after all the steps `since` that base, which end with those same steps as they were
// applied.

// Returns how many of the steps came after the one that inserted the bar.
spec fn bar_age(bar: Int, steps: [Step]) -> Int {
  last = steps.last() else return 0
  was = bar_before(bar, last) else return 0
  1 + bar_age(was, steps[..steps.size - 1])
}

spec fn note_age(spot: Spot, steps: [Step]) -> Int {
  last = steps.last() else return 0
  was = note_before(spot, last) else return 0
  1 + note_age(was, steps[..steps.size - 1])
}

// Both come from one bar of the base revision, or from one that the author's own steps inserted.
spec fn is_from_meant_bar(was: Size, now: Size, own: [Step], since: [Step]) -> Bool {
  origin = bar_origin(was, own)
  bar_origin(now, since) == origin
    and (origin is not none or bar_age(now, since) == bar_age(was, own))
}

// It has been split only by the author's own steps, and is the part that they chose.
pub spec fn is_meant_bar(was: Size, now: Size, own: [Step], since: [Step]) -> Bool {
  is_from_meant_bar(was, now, own, since) and bar_part(now, since) == bar_part(was, own)
}

pub spec fn is_meant_note(was: Place, now: Place, own: [Step], since: [Step]) -> Bool {
  origin = note_origin(spot_of(was), own)
  note_origin(spot_of(now), since) == origin
    and (origin is not none or note_age(spot_of(now), since) == note_age(spot_of(was), own))
}

// Each bar that survives from the base revision is on the side of the gap that the author saw it.
// So is each note, which covers the bars that they split themselves.
pub spec fn is_meant_bar_gap(was: Size, now: Size, own: [Step], since: [Step]) -> Bool {
  bars_stay_before(was, now, own, since)
    and bars_stay_from(was, now, own, since)
    and every seen: Spot {
      every other: Spot {
        if note_origin(seen, own) is some(origin) and note_origin(other, since) == origin {
          (other.bar < now) == (seen.bar < was)
        }
      }
    }
}

// It's in the bar that was meant, or in a part of it, with those bars and notes on the same sides.
pub spec fn is_meant_note_gap(was: Place, now: Place, own: [Step], since: [Step]) -> Bool {
  is_from_meant_bar(was.bar, now.bar, own, since)
    and bars_stay_before(was.bar, now.bar, own, since)
    and bars_stay_from(was.bar + 1, now.bar + 1, own, since)
    and notes_keep_sides(was, now, own, since)
}

// The author saw a whole bar of the base revision at `seen`, and `other` is all or part of it.
spec fn is_part_of(other: Int, seen: Int, own: [Step], since: [Step]) -> Bool {
  bar_origin(seen, own) is some(origin)
    and bar_origin(other, since) == origin
    and bar_part(seen, own) == 0
}

spec fn bars_stay_before(was: Int, now: Int, own: [Step], since: [Step]) -> Bool {
  every seen: BarIndex {
    every other: BarIndex {
      if is_part_of(other.bar, seen.bar, own, since) and seen.bar < was { other.bar < now }
    }
  }
}

spec fn bars_stay_from(was: Int, now: Int, own: [Step], since: [Step]) -> Bool {
  every seen: BarIndex {
    every other: BarIndex {
      if is_part_of(other.bar, seen.bar, own, since) and seen.bar >= was { other.bar >= now }
    }
  }
}

spec fn notes_keep_sides(was: Place, now: Place, own: [Step], since: [Step]) -> Bool {
  every seen: Spot {
    every other: Spot {
      if note_origin(seen, own) is some(origin) and note_origin(other, since) == origin {
        precedes(other, now) == precedes(seen, was)
      }
    }
  }
}

// `moved` asks for just what `original` did.
pub spec fn is_meant_correction_step(
  original: Step,
  moved: Step,
  own: [Step],
  since: [Step],
) -> Bool {
  match (original, moved) {
    (:insert_bar(was), :insert_bar(now)) =>
      now.meter == was.meter and is_meant_bar_gap(was.bar, now.bar, own, since)
    (:delete_bar(was), :delete_bar(now)) => is_meant_bar(was.bar, now.bar, own, since)
    (:set_meter(was), :set_meter(now)) =>
      now.meter == was.meter and is_meant_bar(was.bar, now.bar, own, since)
    (:insert_note(was), :insert_note(now)) => now.pitch == was.pitch
      and now.ticks == was.ticks
      and is_meant_note_gap(was.at, now.at, own, since)
    (:delete_note(was), :delete_note(now)) => is_meant_note(was.at, now.at, own, since)
    (:set_pitch(was), :set_pitch(now)) =>
      now.pitch == was.pitch and is_meant_note(was.at, now.at, own, since)
    (:set_length(was), :set_length(now)) =>
      now.ticks == was.ticks and is_meant_note(was.at, now.at, own, since)
    (:add_slur(was), :add_slur(now)) | (:remove_slur(was), :remove_slur(now)) =>
      is_meant_note(was.from, now.from, own, since) and is_meant_note(was.to, now.to, own, since)
    (:split_bar(was), :split_bar(now)) => now.first == was.first
      and now.second == was.second
      and is_meant_note(was.at, now.at, own, since)
      and is_meant_note_gap(was.at, now.at, own, since)
      and is_meant_bar(was.at.bar, now.at.bar, own, since)
    else => false
  }
}

// `applied`, made after the steps in `missed`, has the steps that were sent, in the same order.
pub spec fn is_meant_correction(sent: [Step], applied: [Step], missed: [Step]) -> Bool {
  applied.size == sent.size and every i in 0..sent.size {
    is_meant_correction_step(sent[i], applied[i], sent[..i], missed + applied[..i])
  }
}

// `applied`, made after the steps in `missed`, deletes a bar or a note that `original` named, or
// splits a bar that it needs whole.
pub spec fn voids_correction_step(
  applied: Step,
  original: Step,
  own: [Step],
  missed: [Step],
) -> Bool {
  match applied {
    :delete_bar(AtBar { bar }) => match original {
      :delete_bar(_) | :set_meter(_) | :split_bar(_) => whole_bar_of(original) is some(seen)
        and bar_origin(bar, missed) is some(was)
        and bar_origin(seen, own) == was
      :insert_note(NewNote { at, .. }) => any was: Place {
        is_same_note_gap(was, at, own) and holds_gap(bar, was, missed)
      }
      else => any was: Place {
        holds_note(bar, was, missed) and any seen: Spot {
          names_note(original, seen) and note_origin(seen, own) == spot_of(was)
        }
      }
    }
    :split_bar(Split { at, .. }) => whole_bar_of(original) is some(seen)
      and bar_origin(at.bar, missed) is some(was)
      and bar_origin(seen, own) == was
    :delete_note(AtNote { at }) => note_origin(spot_of(at), missed) is some(was)
      and any seen: Spot { names_note(original, seen) and note_origin(seen, own) == was }
    else => false
  }
}
