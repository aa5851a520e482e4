// A line of bars and their slurs, and what each step does to it. It keeps every rule of a score,
// except that a bar may be overfull, as it may between the steps of a correction.
part proofs/staff

import bytes
import ./bars { Bar }
import ./edits { AtBar, AtNote, BarMeter, NewLength, NewNote, NewPitch, Place, Slur, Split, Step }
import ./meaning {
  is_possible, is_attached, is_carried_out, is_followed, is_true_obstacle, notes_of,
}
import ./notation { Note, rest }
import ./origins { is_bar_traced, is_note_traced }
import ./positions { follow_ends }
import ./refusals { Refusal }

pub const max_bars = 10_000
pub const max_slurs = 20_000

pub type Staff {
  pub readonly bars: List<Frozen<Bar>> = [],  // Copies of a staff share their bars.
  pub readonly slurs: List<Slur> = [],        // in the order that they were drawn
}
  // **No hanging slurs.** Each slur joins a note that's in the score to a later one.
  claim every slur in @slurs { is_attached(@bars, slur) }

  // No two slurs join the same pair of notes.
  claim @slurs.all_distinct(slur => slur)

  // The claims spell out the limits in NOTES.md, so that a slip in a constant is caught.
  claim @bars.size <= 10_000 and @slurs.size <= 20_000

pub Staff is Equal

pub fn Staff.new() -> Staff { Staff {} }

// Puts a staff together from the parts of a snapshot.
pub fn Staff.of(take all: List<Frozen<Bar>>, slurs: [Slur]) -> Staff fails Refusal {
  if all.size > max_bars { fail Refusal.too_many_bars }
  if slurs.size > max_slurs { fail Refusal.too_many_slurs }
  for slur in slurs { check_slur(all, slur) }
  if Set.of(slurs).size < slurs.size { fail Refusal.slur_exists }
  Staff { bars: all, slurs }
}

pub fn Staff.apply(edit self, action: Step) fails Refusal {
  // **Every possible step is accepted,** and any other is refused for a reason that's true.
  claim succeeds == is_possible(action, old @bars, old @slurs)
  claim if fails reason { is_true_obstacle(reason, action, old @bars, old @slurs) }

  // **A step does what it asked, and no more.**
  claim if succeeds { is_carried_out(action, old @bars, @bars) }
  claim if succeeds and action is :add_slur(slur) { @slurs == old @slurs + [slur] }
  claim if succeeds and action is :remove_slur(slur) { not @slurs.has(slur) }

  // A step that's refused changes nothing.
  claim if fails { identical(self, old self) }

  // **Positions follow their notes.** Slurs and transformed edits both rely on this.
  claim if succeeds {
    every place: Place { is_followed(place, action, old @bars, @bars) }
  }

  // Tracing a position back finds the same bar or note. That gives `transform`'s claims their
  // meaning.
  claim if succeeds {
    every place: Place {
      is_bar_traced(place.bar, action, old @bars, @bars)
        and is_note_traced(place, action, old @bars, @bars)
    }
  }

  // **No slur slips.** Each is the one that was just drawn, or an old one on the same two notes.
  claim if succeeds {
    every slur in @slurs {
      action == :add_slur(slur)
        or any earlier in old @slurs { follow_ends(earlier, action) == slur }
    }
  }

  // No slur is lost, unless it's removed or it would be left hanging.
  claim if succeeds {
    every earlier in old @slurs {
      if action != :remove_slur(earlier)
          and follow_ends(earlier, action) is some(moved)
          and is_attached(@bars, moved) {
        @slurs.has(moved)
      }
    }
  }

  // **A split leaves the music alone.** The same notes are in the same order, and no slur is lost.
  claim if succeeds and action is :split_bar(_) { notes_of(@bars) == notes_of(old @bars) }
  claim if succeeds and action is :split_bar(_) {
    every earlier in old @slurs {
      follow_ends(earlier, action) is some(moved) and @slurs.has(moved)
    }
  }

  match action {
    :add_slur(slur) => {
      check_slur(@bars, slur)
      if @slurs.has(slur) { fail Refusal.slur_exists }
      if @slurs.size >= max_slurs { fail Refusal.too_many_slurs }
      @slurs.push(slur)
    }
    :remove_slur(slur) => {
      index = @slurs.find(slur) else fail Refusal.no_such_slur
      _ = @slurs.remove(index)
    }
    else => {
      proof slurs_stay_distinct(@slurs, action)
      spec before = @bars
      edit_bars(edit @bars, action)
      proof split_keeps_notes(action, before, @bars)
      @slurs = @slurs.filter_map(slur => follow_slur(slur, action))
    }
  }
}

// Frees every bar, and then makes them again side by side in memory. `Cache.packed` says why.
pub fn Staff.pack(edit self) {
  claim self == old self

  encoded = @bars.map(bar => bytes.encode(bar.value))
  @bars.clear()
  @bars = encoded.map(bar => Frozen.of(Bar.decode(bar)))
}

// Returns the staff after a step, or none if it's refused. This is how a claim calls `apply`.
pub fn Staff.after(self, action: Step) -> Staff? {
  // This covers `apply`, whose other claims are only about calls that return.
  claim never panics

  var edited = copy self
  edited.apply(action) catch _ { return none }
  edited
}

// Returns the staff after each step in turn, or none if one is refused.
pub spec fn staff_after(start: Staff, steps: [Step]) -> Staff? {
  last = steps.last() else return start
  (try staff_after(start, steps[..steps.size - 1])).after(last)
}

// ## Slurs

fn check_slur(all: [Frozen<Bar>], slur: Slur) fails Refusal {
  check_slur_end(all, slur.from)
  check_slur_end(all, slur.to)
  if not slur.from.is_before(slur.to) { fail Refusal.slur_out_of_order }
}

fn check_slur_end(all: [Frozen<Bar>], at: Place) fails Refusal {
  check_note(all, at)
  if all[at.bar].notes[at.note].pitch == rest { fail Refusal.slur_on_rest }
}

// A slur goes when either of its notes is deleted or becomes a rest.
fn follow_slur(slur: Slur, applied: Step) -> Slur? {
  if applied is :set_pitch(NewPitch { at, pitch })
      and pitch == rest
      and (at == slur.from or at == slur.to) {
    return none
  }

  follow_ends(slur, applied)
}

// ## Bars and notes

fn edit_bars(edit all: List<Frozen<Bar>>, action: Step) fails Refusal {
  match action {
    :insert_bar(BarMeter { bar, meter }) => {
      if bar > all.size { fail Refusal.no_such_bar }
      if all.size >= max_bars { fail Refusal.too_many_bars }
      all.insert(bar, Frozen.of(Bar(meter, [])))
    }
    :delete_bar(AtBar { bar }) => {
      check_bar(all, bar)
      _ = all.remove(bar)
    }
    :set_meter(BarMeter { bar, meter }) => {
      check_bar(all, bar)
      all[bar] = Frozen.of(Bar(meter, all[bar].notes))
    }
    :insert_note(NewNote { at, pitch, ticks }) => {
      check_bar(all, at.bar)
      if at.note > all[at.bar].notes.size { fail Refusal.no_such_note }
      edit_notes(edit all[at.bar], notes => notes.insert(at.note, Note { pitch, ticks }))
    }
    :delete_note(AtNote { at }) => {
      check_note(all, at)
      edit_notes(edit all[at.bar], notes => { _ = notes.remove(at.note) })
    }
    :set_pitch(NewPitch { at, pitch }) => {
      check_note(all, at)
      edit_notes(edit all[at.bar], notes => { notes[at.note].pitch = pitch })
    }
    :set_length(NewLength { at, ticks }) => {
      check_note(all, at)
      edit_notes(edit all[at.bar], notes => { notes[at.note].ticks = ticks })
    }
    :split_bar(Split { at, first, second }) => {
      check_note(all, at)
      if all.size >= max_bars { fail Refusal.too_many_bars }
      first_half = Bar(first, all[at.bar].notes[..at.note])
      second_half = Bar(second, all[at.bar].notes[at.note..])
      all[at.bar] = Frozen.of(first_half)
      all.insert(at.bar + 1, Frozen.of(second_half))
    }
    :add_slur(_) | :remove_slur(_) => {}
  }
}

fn edit_notes(edit bar: Frozen<Bar>, change: fn(edit List<Note>)) fails Refusal {
  var notes = copy bar.notes
  change(edit notes)
  notes.shrink_to_fit()  // `Cache.packed` says why.
  bar = Frozen.of(Bar(bar.meter, notes))
}

fn check_bar(all: [Frozen<Bar>], bar: Size) fails Refusal {
  if bar >= all.size { fail Refusal.no_such_bar }
}

fn check_note(all: [Frozen<Bar>], at: Place) fails Refusal {
  check_bar(all, at.bar)
  if at.note >= all[at.bar].notes.size { fail Refusal.no_such_note }
}
