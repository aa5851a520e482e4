// One bar. Only `Bar.new` makes a new one, so every edit passes its check.
import bytes { Bytes }
import ./notation { Meter, Note }
import ./refusals { Refusal }

pub const max_notes = 256

// Any time that the notes don't fill is silence at the end of the bar. Between the steps of a
// correction, they may need more time than the bar has.
pub type Bar {
  pub readonly meter: Meter,
  pub readonly notes: List<Note>,
  pub readonly needed: Size,
}
  claim @needed == @notes.sum(note => note.ticks)
  claim @notes.size <= 256

pub Bar is Equal, Bytes

pub fn Bar.new(meter: Meter, notes: List<Note>) -> Bar fails Refusal {
  claim succeeds == (notes.size <= 256)
  claim if succeeds { result.meter == meter and result.notes == notes }

  if notes.size > max_notes { fail Refusal.too_many_notes }
  Bar { meter, notes, needed: notes.sum(note => note.ticks) }
}

pub fn Bar.is_overfull(self) -> Bool { @needed > @meter.length() }

// Reads a bar that `Staff.pack` encoded, with no spare room. `Cache.packed` says why.
pub fn Bar.decode(encoded: [u8]) -> Bar {
  claim every written: Bar {
    if bytes.spells(encoded, written) { result == written }
  }

  var bar = bytes.try_decode<Bar>(encoded) else panic("what was written reads back")
  bar.notes.shrink_to_fit()
  bar
}
