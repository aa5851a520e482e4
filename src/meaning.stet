// What each step means, in terms for the claims. Nothing here runs. It's written apart from the
// code that it judges, down to the limits, so that one slip can't change both.
import ./bars { Bar }
import ./edits {
  AtBar, AtNote, BarMeter, Edit, NewLength, NewNote, NewPitch, Place, Slur, Split, Step,
}
import ./notation { Meter, Note, rest }
import ./positions { follow_note }
import ./refusals { Overflow, Refusal }

// ## Notes and slurs

pub spec fn has_note(all: [Frozen<Bar>], at: Place) -> Bool {
  at.bar < all.size and at.note < all[at.bar].notes.size
}

pub spec fn notes_of(all: [Frozen<Bar>]) -> [Note] {
  last = all.last() else return []
  notes_of(all[..all.size - 1]) + last.notes
}

spec fn is_sounding(all: [Frozen<Bar>], at: Place) -> Bool {
  has_note(all, at) and all[at.bar].notes[at.note].pitch != rest
}

pub spec fn is_attached(all: [Frozen<Bar>], slur: Slur) -> Bool {
  is_sounding(all, slur.from) and is_sounding(all, slur.to) and runs_forward(slur)
}

spec fn runs_forward(slur: Slur) -> Bool {
  slur.from.bar < slur.to.bar or (slur.from.bar == slur.to.bar and slur.from.note < slur.to.note)
}

// ## What a step asks for

pub spec fn steps_of(action: Edit) -> [Step] {
  if action is :correction(correction) { correction.steps } else { [action.only_step()] }
}

// What one bar would hold after a step, whether or not that fits.
spec data Draft { bar: Int, meter: Meter, notes: List<Note> }

// Returns none unless the step changes what's in a bar, at a position that exists.
spec fn draft_of(action: Step, all: [Frozen<Bar>]) -> Draft? {
  match action {
    :set_meter(BarMeter { bar, meter }) if bar < all.size => Draft {
      bar,
      meter,
      notes: all[bar].notes,
    }
    :insert_note(NewNote { at, pitch, ticks })
        if at.bar < all.size and at.note <= all[at.bar].notes.size => {
      notes = all[at.bar].notes
      with_notes(all, at.bar, notes[..at.note] + [Note { pitch, ticks }] + notes[at.note..])
    }
    :delete_note(AtNote { at }) if has_note(all, at) =>
      with_notes(all, at.bar, all[at.bar].notes.without(at.note))
    :set_pitch(NewPitch { at, .. }) | :set_length(NewLength { at, .. }) if has_note(all, at) => {
      notes = all[at.bar].notes
      with_notes(all, at.bar, notes.with_item_at(at.note, corrected(notes[at.note], at, action)))
    }
    else => none
  }
}

spec fn with_notes(all: [Frozen<Bar>], bar: Int, notes: [Note]) -> Draft? {
  Draft { bar, meter: (try all.get(bar)).meter, notes }
}

spec fn Draft.needed(self) -> Int { @notes.sum(note => note.ticks) }

spec fn Draft.fits(self) -> Bool { @needed() <= @meter.length() }

// Returns the two bars that a split would make, or none if it names no note.
spec fn halves_of(split: Split, all: [Frozen<Bar>]) -> (Draft, Draft)? {
  Split { at, first, second } = split
  if not has_note(all, at) { return none }
  notes = all[at.bar].notes
  (
    Draft { bar: at.bar, meter: first, notes: notes[..at.note] },
    Draft { bar: at.bar + 1, meter: second, notes: notes[at.note..] },
  )
}

// Returns the first bar that the step would overfill.
spec fn overfilled_by(action: Step, all: [Frozen<Bar>]) -> Draft? {
  draft = if action is :split_bar(split) {
    (first, second) = try halves_of(split, all)
    if first.fits() { second } else { first }
  } else {
    try draft_of(action, all)
  }

  if draft.fits() { none } else { draft }
}

// The bars are as the step asked, and every other bar is as it was.
pub spec fn is_carried_out(action: Step, before: [Frozen<Bar>], after: [Frozen<Bar>]) -> Bool {
  match action {
    :insert_bar(BarMeter { bar, meter }) => bar < after.size
      and after.without(bar) == before
      and after[bar].meter == meter
      and after[bar].notes.is_empty()
    :delete_bar(AtBar { bar }) => bar < before.size and after == before.without(bar)
    :split_bar(split) => halves_of(split, before) is some((first, second))
      and after.size == before.size + 1
      and every i, bar in after {
        if i < first.bar {
          bar == before[i]
        } else if i == first.bar {
          bar.meter == first.meter and bar.notes == first.notes
        } else if i == second.bar {
          bar.meter == second.meter and bar.notes == second.notes
        } else {
          bar == before[i - 1]
        }
      }
    :add_slur(_) | :remove_slur(_) => after == before
    :set_meter(_) | :insert_note(_) | :delete_note(_) | :set_pitch(_) | :set_length(_) => draft_of(
      action, before,
    ) is some(draft)
      and after.size == before.size
      and every i, bar in after {
        if i == draft.bar {
          bar.meter == draft.meter and bar.notes == draft.notes
        } else {
          bar == before[i]
        }
      }
  }
}

// ## Which steps are refused, and why

// The score has each bar, note or gap that the step names.
pub spec fn is_in_range(action: Step, all: [Frozen<Bar>]) -> Bool {
  if action is :remove_slur(Slur { from, to }) { return has_note(all, from) and has_note(all, to) }
  not lacks_bar(action, all) and not lacks_note(action, all)
}

pub spec fn fits(bar: Bar) -> Bool { bar.notes.sum(note => note.ticks) <= bar.meter.length() }

// The step is valid as an edit by itself.
pub spec fn is_allowed(action: Step, all: [Frozen<Bar>], slurs: [Slur]) -> Bool {
  is_possible(action, all, slurs) and overfilled_by(action, all) is none
}

// The step keeps every rule and limit, leaving out overflow.
pub spec fn is_possible(action: Step, all: [Frozen<Bar>], slurs: [Slur]) -> Bool {
  match action {
    :insert_bar(BarMeter { bar, .. }) => bar <= all.size and all.size < 10_000
    :delete_bar(AtBar { bar }) => bar < all.size
    :split_bar(Split { at, .. }) => has_note(all, at) and all.size < 10_000
    :add_slur(slur) => is_attached(all, slur) and not slurs.has(slur) and slurs.size < 20_000
    :remove_slur(slur) => slurs.has(slur)
    :set_meter(_) | :insert_note(_) | :delete_note(_) | :set_pitch(_) | :set_length(_) =>
      draft_of(action, all) is some(draft) and draft.notes.size <= 256
  }
}

// Of a single edit that would overfill a bar, the only true reason is `overflow` with the right
// figures. But for a split, the limit on bars comes first.
pub spec fn is_true_reason(
  reason: Refusal,
  action: Step,
  all: [Frozen<Bar>],
  slurs: [Slur],
) -> Bool {
  match reason {
    :overflow(Overflow { length, needed }) => overfilled_by(action, all) is some(draft)
      and not is_true_obstacle(:too_many_bars, action, all, slurs)
      and length == draft.meter.length()
      and needed == draft.needed()
    :too_many_notes =>
      draft_of(action, all) is some(draft) and draft.fits() and draft.notes.size > 256
    else => is_true_obstacle(reason, action, all, slurs)
  }
}

// The step breaks that rule or limit, which isn't overflow.
pub spec fn is_true_obstacle(
  reason: Refusal,
  action: Step,
  all: [Frozen<Bar>],
  slurs: [Slur],
) -> Bool {
  match reason {
    :too_many_notes => draft_of(action, all) is some(draft) and draft.notes.size > 256
    :too_many_bars => action is :insert_bar(_) | :split_bar(_) and all.size >= 10_000
    :too_many_slurs => action is :add_slur(_) and slurs.size >= 20_000
    :no_such_bar => lacks_bar(action, all)
    :no_such_note => lacks_note(action, all)
    :no_such_slur => action is :remove_slur(slur) and not slurs.has(slur)
    :slur_exists => action is :add_slur(slur) and slurs.has(slur)
    :slur_on_rest =>
      action is :add_slur(Slur { from, to }) and (is_rest(all, from) or is_rest(all, to))
    :slur_out_of_order => action is :add_slur(slur) and not runs_forward(slur)
    :overflow(_)
      | :bar_deleted(_)
      | :note_deleted(_)
      | :bar_split(_)
      | :id_reused
      | :no_such_revision => false
  }
}

// That's the first bar that's overfull, and those are its figures.
pub spec fn is_first_overflow(first: Size, figures: Overflow, all: [Frozen<Bar>]) -> Bool {
  first < all.size
    and not fits(all[first].value)
    and figures.length == all[first].meter.length()
    and figures.needed == all[first].notes.sum(note => note.ticks)
    and every bar in 0..first { fits(all[bar].value) }
}

spec fn lacks_bar(action: Step, all: [Frozen<Bar>]) -> Bool {
  match action {
    :insert_bar(BarMeter { bar, .. }) => bar > all.size
    :delete_bar(AtBar { bar }) | :set_meter(BarMeter { bar, .. }) => bar >= all.size
    :insert_note(NewNote { at, .. })
      | :delete_note(AtNote { at })
      | :set_pitch(NewPitch { at, .. })
      | :set_length(NewLength { at, .. })
      | :split_bar(Split { at, .. }) => at.bar >= all.size
    :add_slur(Slur { from, to }) => from.bar >= all.size or to.bar >= all.size
    :remove_slur(_) => false
  }
}

spec fn lacks_note(action: Step, all: [Frozen<Bar>]) -> Bool {
  match action {
    :insert_note(NewNote { at, .. }) => at.bar < all.size and at.note > all[at.bar].notes.size
    :delete_note(AtNote { at })
      | :set_pitch(NewPitch { at, .. })
      | :set_length(NewLength { at, .. })
      | :split_bar(Split { at, .. }) => is_past_last_note(all, at)
    :add_slur(Slur { from, to }) => is_past_last_note(all, from) or is_past_last_note(all, to)
    :insert_bar(_) | :delete_bar(_) | :set_meter(_) | :remove_slur(_) => false
  }
}

spec fn is_past_last_note(all: [Frozen<Bar>], at: Place) -> Bool {
  at.bar < all.size and not has_note(all, at)
}

spec fn is_rest(all: [Frozen<Bar>], at: Place) -> Bool {
  has_note(all, at) and not is_sounding(all, at)
}

// ## Following a note

spec fn is_deleted_by(place: Place, action: Step) -> Bool {
  match action {
    :delete_bar(deleted) => deleted.bar == place.bar
    :delete_note(deleted) => deleted.at == place
    else => false
  }
}

pub spec fn corrected(note: Note, place: Place, action: Step) -> Note {
  match action {
    :set_pitch(NewPitch { at, pitch }) if at == place => Note { ..note, pitch }
    :set_length(NewLength { at, ticks }) if at == place => Note { ..note, ticks }
    else => note
  }
}

// `follow_note` loses a note only if the step deleted it. Otherwise it finds that same note, which
// has changed only if the step set its pitch or length.
pub spec fn is_followed(
  place: Place,
  action: Step,
  before: [Frozen<Bar>],
  after: [Frozen<Bar>],
) -> Bool {
  if not has_note(before, place) { return true }
  moved = follow_note(place, action) else return is_deleted_by(place, action)
  not is_deleted_by(place, action)
    and has_note(after, moved)
    and after[moved.bar].notes[moved.note]
      == corrected(before[place.bar].notes[place.note], place, action)
}
