// A score, and what each edit does to it.
import ./bars { Bar }
import ./edits { AtBar, AtNote, BarMeter, Edit, NewLength, NewNote, NewPitch, Place, Slur }
import ./notation { Note, rest }
import ./positions { follow_ends }
import ./refusals { Refusal }

pub const max_bars = 10_000
pub const max_slurs = 20_000

pub type Score {
  pub readonly bars: List<Frozen<Bar>> = [],  // Copies of a score share their bars.
  pub readonly slurs: List<Slur> = [],        // in the order that they were drawn
}

pub Score is Equal

pub fn Score.new() -> Score { Score {} }

// Puts a score together from the parts of a snapshot.
pub fn Score.of(take all: List<Frozen<Bar>>, slurs: [Slur]) -> Score fails Refusal {
  if all.size > max_bars { fail Refusal.too_many_bars }
  if slurs.size > max_slurs { fail Refusal.too_many_slurs }
  for slur in slurs { check_slur(all, slur) }
  Score { bars: all, slurs }
}

// An edit that's refused changes nothing.
pub fn Score.apply(edit self, action: Edit) fails Refusal {
  match action {
    :add_slur(slur) => {
      check_slur(@bars, slur)
      if @slurs.has(slur) { fail Refusal.slur_exists }
      if @slurs.size >= max_slurs { fail Refusal.too_many_slurs }
      @slurs.push(slur)
    }
    :remove_slur(slur) => {
      index = @slurs.find(slur) else fail Refusal.no_such_slur
      _ = @slurs.remove(index)
    }
    else => {
      edit_bars(edit @bars, action)
      @slurs = @slurs.filter_map(slur => follow_slur(slur, action))
    }
  }
}

// ## Slurs

fn check_slur(all: [Frozen<Bar>], slur: Slur) fails Refusal {
  check_slur_end(all, slur.from)
  check_slur_end(all, slur.to)
  if not slur.from.is_before(slur.to) { fail Refusal.slur_out_of_order }
}

fn check_slur_end(all: [Frozen<Bar>], at: Place) fails Refusal {
  check_note(all, at)
  if all[at.bar].notes[at.note].pitch == rest { fail Refusal.slur_on_rest }
}

// A slur goes when either of its notes is deleted or becomes a rest.
fn follow_slur(slur: Slur, applied: Edit) -> Slur? {
  if applied is :set_pitch(NewPitch { at, pitch })
      and pitch == rest
      and (at == slur.from or at == slur.to) {
    return none
  }

  follow_ends(slur, applied)
}

// ## Bars and notes

fn edit_bars(edit all: List<Frozen<Bar>>, action: Edit) fails Refusal {
  match action {
    :insert_bar(BarMeter { bar, meter }) => {
      if bar > all.size { fail Refusal.no_such_bar }
      if all.size >= max_bars { fail Refusal.too_many_bars }
      all.insert(bar, Frozen.of(Bar(meter, [])))
    }
    :delete_bar(AtBar { bar }) => {
      check_bar(all, bar)
      _ = all.remove(bar)
    }
    :set_meter(BarMeter { bar, meter }) => {
      check_bar(all, bar)
      all[bar] = Frozen.of(Bar(meter, copy all[bar].notes))
    }
    :insert_note(NewNote { at, pitch, ticks }) => {
      check_bar(all, at.bar)
      if at.note > all[at.bar].notes.size { fail Refusal.no_such_note }
      edit_notes(edit all[at.bar], notes => notes.insert(at.note, Note { pitch, ticks }))
    }
    :delete_note(AtNote { at }) => {
      check_note(all, at)
      edit_notes(edit all[at.bar], notes => { _ = notes.remove(at.note) })
    }
    :set_pitch(NewPitch { at, pitch }) => {
      check_note(all, at)
      edit_notes(edit all[at.bar], notes => { notes[at.note].pitch = pitch })
    }
    :set_length(NewLength { at, ticks }) => {
      check_note(all, at)
      edit_notes(edit all[at.bar], notes => { notes[at.note].ticks = ticks })
    }
    :add_slur(_) | :remove_slur(_) => {}
  }
}

fn edit_notes(edit bar: Frozen<Bar>, change: fn(edit List<Note>)) fails Refusal {
  var notes = copy bar.notes
  change(edit notes)
  bar = Frozen.of(Bar(bar.meter, notes))
}

fn check_bar(all: [Frozen<Bar>], bar: Size) fails Refusal {
  if bar >= all.size { fail Refusal.no_such_bar }
}

fn check_note(all: [Frozen<Bar>], at: Place) fails Refusal {
  check_bar(all, at.bar)
  if at.note >= all[at.bar].notes.size { fail Refusal.no_such_note }
}
