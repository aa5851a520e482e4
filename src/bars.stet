// One bar. Only `Bar.new` makes one, so every edit passes its check.
import ./notation { Meter, Note }
import ./refusals { Refusal }

pub const max_notes = 256

// Any time that the notes don't fill is silence at the end of the bar. Between the steps of a
// correction, they may need more time than the bar has.
pub type Bar {
  pub readonly meter: Meter,
  pub readonly notes: List<Note>,
  pub readonly needed: Size,
}
  claim @needed == @notes.sum(note => note.ticks)
  claim @notes.size <= 256

pub Bar is Equal

pub fn Bar.new(meter: Meter, notes: List<Note>) -> Bar fails Refusal {
  claim succeeds == (notes.size <= 256)
  claim if succeeds { result.meter == meter and result.notes == notes }

  if notes.size > max_notes { fail Refusal.too_many_notes }
  Bar { meter, notes, needed: notes.sum(note => note.ticks) }
}

pub fn Bar.is_overfull(self) -> Bool { @needed > @meter.length() }
