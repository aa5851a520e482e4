// A score, which is a staff whose notes all fit their bars.
import ./bars { Bar }
import ./edits { BarMeter, Edit, NewLength, NewNote, Split, Step }
import ./meaning { fits, is_allowed, is_first_overflow, is_true_reason, steps_of }
import ./notation { Meter }
import ./refusals { Overflow, Refusal }
import ./staff { Staff, earlier_steps_apply, max_bars, staff_after }

pub type Score { pub readonly staff: Staff }
  // **No overflow.** A bar never holds more than its length.
  claim every bar in @staff.bars { fits(bar.value) }

pub Score is Equal

pub fn Score.new() -> Score { Score { staff: Staff.new() } }

pub data Overfull { bar: Size, figures: Overflow }

pub fn Score.of(take draft: Staff) -> Score fails Overfull {
  // Notes that fit are always accepted, and those that don't are refused with the right figures.
  claim succeeds == every bar in (old draft).bars { fits(bar.value) }
  claim if succeeds { result.staff == old draft }
  claim if fails why { is_first_overflow(why.bar, why.figures, (old draft).bars) }

  if draft.bars.find_where(it => it.value.is_overfull()) is some(bar) {
    figures = Overflow { length: draft.bars[bar].meter.length(), needed: draft.bars[bar].needed }
    fail Overfull { bar, figures }
  }

  Score { staff: draft }
}

pub fn Score.apply(edit self, action: Edit) fails Refusal {
  claim never panics

  // **All or nothing.** Every valid edit is accepted whole, and any other changes nothing.
  claim if after_edit(old @staff, action) is some(draft) {
    succeeds and @staff == draft
  } else {
    fails and identical(self, old self)
  }

  :correction(correction) = action else return @apply_step(action.only_step())
  var draft = copy @staff
  for index, step in correction.steps {
    invariant staff_after(@staff, correction.steps[..index]) == draft

    proof earlier_steps_apply(@staff, correction.steps, index + 1)
    draft.apply(step)
  }

  self = Score.of(draft) catch overfull { fail Refusal.overflow(overfull.figures) }
}

// Applies a single edit, without copying the score or looking at its other bars.
pub fn Score.apply_step(edit self, action: Step) fails Refusal {
  // **Every valid edit is accepted,** and any other is refused for a reason that's true.
  claim succeeds == is_allowed(action, old @staff.bars, old @staff.slurs)
  claim if fails reason {
    is_true_reason(reason, action, old @staff.bars, old @staff.slurs)
  }

  // It does all that `Staff.apply` claims, or else nothing.
  claim if succeeds { (old @staff).after(action) == @staff } else { identical(self, old self) }

  if overflow_from(action, @staff.bars) is some(figures) { fail Refusal.overflow(figures) }
  @staff.apply(action)
}

pub fn Score.pack(edit self) {
  claim self == old self

  @staff.pack()
}

// Returns what an edit makes of a staff, if each step is possible in turn and every bar fits after
// the last.
pub spec fn after_edit(before: Staff, action: Edit) -> Staff? {
  draft = try staff_after(before, steps_of(action))
  if every bar in draft.bars { fits(bar.value) } { draft } else { none }
}

// Returns none if the step fits, names a position that doesn't exist or would make too many bars.
fn overflow_from(action: Step, all: [Frozen<Bar>]) -> Overflow? {
  match action {
    :set_meter(BarMeter { bar, meter }) => overflow_in(meter, (try all.get(bar)).needed)
    :insert_note(NewNote { at, ticks, .. }) => {
      bar = try all.get(at.bar)
      if at.note > bar.notes.size { return none }
      overflow_in(bar.meter, bar.needed + ticks)
    }
    :set_length(NewLength { at, ticks }) => {
      bar = try all.get(at.bar)
      overflow_in(bar.meter, bar.needed - (try bar.notes.get(at.note)).ticks + ticks)
    }
    :split_bar(Split { at, first, second }) => {
      bar = try all.get(at.bar)
      if at.note >= bar.notes.size or all.size >= max_bars { return none }
      overflow_in(first, bar.notes[..at.note].sum(note => note.ticks))
        else overflow_in(second, bar.notes[at.note..].sum(note => note.ticks))
    }
    else => none
  }
}

fn overflow_in(meter: Meter, needed: Int) -> Overflow? {
  if needed > meter.length() { Overflow { length: meter.length(), needed } } else { none }
}
