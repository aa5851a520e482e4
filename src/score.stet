// A score, and what each edit does to it.
import ./bars { Bar }
import ./edits { AtBar, AtNote, BarMeter, Edit, NewLength, NewNote, NewPitch, Place }
import ./notation { Note }
import ./refusals { Refusal }

pub const max_bars = 10_000

// The server copies the score for each edit, and the copies share their bars.
pub type Score { pub readonly bars: List<Frozen<Bar>> = [] }

pub Score is Equal

pub fn Score.new() -> Score { Score {} }

// An edit that's refused changes nothing.
pub fn Score.apply(edit self, action: Edit) fails Refusal { edit_bars(edit @bars, action) }

fn edit_bars(edit all: List<Frozen<Bar>>, action: Edit) fails Refusal {
  match action {
    :insert_bar(BarMeter { bar, meter }) => {
      if bar > all.size { fail Refusal.no_such_bar }
      if all.size >= max_bars { fail Refusal.too_many_bars }
      all.insert(bar, Frozen.of(Bar(meter, [])))
    }
    :delete_bar(AtBar { bar }) => {
      check_bar(all, bar)
      _ = all.remove(bar)
    }
    :set_meter(BarMeter { bar, meter }) => {
      check_bar(all, bar)
      all[bar] = Frozen.of(Bar(meter, copy all[bar].notes))
    }
    :insert_note(NewNote { at, pitch, ticks }) => {
      check_bar(all, at.bar)
      if at.note > all[at.bar].notes.size { fail Refusal.no_such_note }
      edit_notes(edit all[at.bar], notes => notes.insert(at.note, Note { pitch, ticks }))
    }
    :delete_note(AtNote { at }) => {
      check_note(all, at)
      edit_notes(edit all[at.bar], notes => { _ = notes.remove(at.note) })
    }
    :set_pitch(NewPitch { at, pitch }) => {
      check_note(all, at)
      edit_notes(edit all[at.bar], notes => { notes[at.note].pitch = pitch })
    }
    :set_length(NewLength { at, ticks }) => {
      check_note(all, at)
      edit_notes(edit all[at.bar], notes => { notes[at.note].ticks = ticks })
    }
  }
}

fn edit_notes(edit bar: Frozen<Bar>, change: fn(edit List<Note>)) fails Refusal {
  var notes = copy bar.notes
  change(edit notes)
  bar = Frozen.of(Bar(bar.meter, notes))
}

fn check_bar(all: [Frozen<Bar>], bar: Size) fails Refusal {
  if bar >= all.size { fail Refusal.no_such_bar }
}

fn check_note(all: [Frozen<Bar>], at: Place) fails Refusal {
  check_bar(all, at.bar)
  if at.note >= all[at.bar].notes.size { fail Refusal.no_such_note }
}
