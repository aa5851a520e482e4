// Adjusts a single edit for a step that was applied before it, which its author hadn't seen.
//
// It could be treated as a correction of one step, but this way more is proved of it: where it goes
// among other insertions, that it's out of range only if it was sent so, and that a split's note
// stays in its bar. It's also refused at the first step that voids it, without reading any further.
import ./edits { Step }
import ./meaning { is_in_range }
import ./origins { is_meant_single_edit, voids_single_edit }
import ./staff { Staff }
import ./targets { retarget }
import ./tombstones { PlacedStep }

// Makes `pending` do the same thing to the same notes and bars, now that `applied` may have moved
// them. Returns false if `applied` deleted one of them, or split a bar that has to be whole. It
// works in place, since it runs for every step that was missed.
pub inline fn transform(edit pending: PlacedStep, applied: PlacedStep) -> Bool {
  spec sent = old pending

  // **A step keeps its aim,** and is lost only if something that it names was deleted or split.
  claim if result {
    is_meant_single_edit(sent.action, pending.action, [applied.action])
  }

  claim result != voids_single_edit(applied.action, sent.action, [])

  // A position that named nothing still names nothing.
  claim if result { keeps_range(sent.action, pending.action, applied.action) }

  // Insertions at one position go in order of arrival, unless the later one was put before a
  // deleted bar or note that the earlier one is after.
  spec shift = if sent.trailing_tombstones > applied.trailing_tombstones { 0 } else { 1 }
  claim if (sent.action, applied.action) is (:insert_bar(later), :insert_bar(earlier))
      and later.bar == earlier.bar {
    result and pending.action is :insert_bar(moved) and moved.bar == earlier.bar + shift
  }

  claim if (sent.action, applied.action) is (:insert_note(later), :insert_note(earlier))
      and later.at == earlier.at {
    result and pending.action is :insert_note(moved) and moved.at.note == earlier.at.note + shift
  }

  retarget(edit pending, target => target.after(applied))
}

pub spec fn keeps_range(sent: Step, moved: Step, applied: Step) -> Bool {
  every before: Staff {
    if before.after(applied) is some(after) {
      is_in_range(moved, after.bars) == is_in_range(sent, before.bars)
    }
  }
}
