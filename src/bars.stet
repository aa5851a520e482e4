// One bar of a score. Only `Bar.new` makes one, so every edit passes its checks.
import ./notation { Meter, Note }
import ./refusals { Overflow, Refusal }

pub const max_notes = 256

// Any time that the notes don't fill is silence at the end of the bar.
pub type Bar { pub readonly meter: Meter, pub readonly notes: List<Note> }
  // **No overflow.** A bar never holds more than its length.
  claim @notes.sum(note => note.ticks) <= @meter.length()
  claim @notes.size <= 256

pub Bar is Equal

pub fn Bar.new(meter: Meter, notes: List<Note>) -> Bar fails Refusal {
  // Notes that fit are always accepted, and those that don't are refused with the right figures.
  spec total = notes.sum(note => note.ticks)
  claim succeeds == (total <= meter.length() and notes.size <= 256)
  claim if succeeds { result.meter == meter and result.notes == notes }
  claim if total > meter.length() {
    fails Refusal.overflow(why) and why.length == meter.length() and why.needed == total
  }

  needed = notes.sum(note => note.ticks)
  if needed > meter.length() {
    fail Refusal.overflow(Overflow { length: meter.length(), needed })
  }

  if notes.size > max_notes { fail Refusal.too_many_notes }
  Bar { meter, notes }
}
