part of state

pub proof fn a_new_history_is_sound() { claim is_sound(State {}.history) }

// These are the rows that a walk has left once it has passed that revision.
spec fn has_rows_after(rows: SpecMap<Revision, Entry>, history: History, done: Int) -> Bool {
  every revision: Revision {
    rows.get(revision) == if revision > done { history.row(revision) } else { none }
  }
}

pub proof fn earlier_revisions_replay(history: History, earlier: Int, later: Revision) {
  claim if 0 <= earlier <= later and staff_at(history, later) is not none {
    staff_at(history, earlier) is not none
  }
}

pub proof fn later_rows_are_ignored(one: History, other: History, revision: Revision) {
  claim if every r in 1..=revision { one.row(r) == other.row(r) } {
    staff_at(one, revision) == staff_at(other, revision)
  }
}

proof fn revision_is_its_steps(history: History, done: Revision) {
  require is_sound(history), done < history.size()
  claim staff_at(history, done) is some(before)
    and staff_at(history, done + 1) is some(after)
    and staff_after(before, steps_in(history, done + 1)) == after

  earlier_revisions_replay(history, done + 1, history.size())
}

proof fn steps_chain(start: Staff, first: [Step], second: [Step]) {
  claim if staff_after(start, first) is some(middle) {
    staff_after(start, first + second) == staff_after(middle, second)
  }

  if not second.is_empty() { steps_chain(start, first, second[..second.size - 1]) }
}

proof fn missed_steps_replay(history: History, base: Revision, revision: Revision) {
  claim if is_sound(history) and base <= revision <= history.size() {
    staff_at(history, base) is some(seen)
      and staff_at(history, revision) is some(current)
      and staff_after(seen, steps_between(history, base, revision)) == current
  }

  if not (is_sound(history) and base <= revision <= history.size()) { return }
  if revision == base { return }
  missed_steps_replay(history, base, revision - 1)
  revision_is_its_steps(history, revision - 1)
  seen = staff_at(history, base) else return
  steps_chain(seen, steps_between(history, base, revision - 1), steps_in(history, revision))
}

// After the steps in `missed`, `action` asks for what was sent, and is in range only if that was.
spec fn keeps_aim(action: Step, sent: Step, start: Staff?, missed: [Step]) -> Bool {
  is_meant_single_edit(sent, action, missed)
    and if start is some(seen) and staff_after(seen, missed) is some(current) {
      is_in_range(action, current.bars) == is_in_range(sent, seen.bars)
    }
}

proof fn aim_chains(
  sent: Step,
  action: Step,
  moved: Step,
  start: Staff?,
  missed: [Step],
  applied: Step,
) {
  require keeps_aim(action, sent, start, missed)
  require is_meant_single_edit(action, moved, [applied]), keeps_range(action, moved, applied)
  claim keeps_aim(moved, sent, start, missed + [applied])

  // That's the first half, and the second follows from the staff before this step.
  origins.meaning_chains(sent, action, moved, missed, applied)
}
