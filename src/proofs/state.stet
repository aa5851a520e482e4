part of state

pub proof fn a_new_history_is_sound() { claim is_sound(State {}.history) }

// These are the rows that a walk has left once it has passed that revision.
spec fn has_rows_after(rows: SpecMap<Revision, Entry>, history: History, done: Int) -> Bool {
  every revision: Revision {
    rows.get(revision) == if revision > done { history.row(revision) } else { none }
  }
}

pub proof fn earlier_revisions_replay(history: History, earlier: Int, later: Revision) {
  claim if 0 <= earlier <= later and staff_at(history, later) is not none {
    staff_at(history, earlier) is not none
  }
}

pub proof fn later_rows_are_ignored(one: History, other: History, revision: Revision) {
  claim if every r in 1..=revision { one.row(r) == other.row(r) } {
    staff_at(one, revision) == staff_at(other, revision)
  }
}

proof fn revision_is_its_steps(history: History, done: Revision) {
  require is_sound(history), done < history.size()
  claim staff_at(history, done) is some(before)
    and staff_at(history, done + 1) is some(after)
    and staff_after(before, steps_in(history, done + 1)) == after

  earlier_revisions_replay(history, done + 1, history.size())
}

proof fn range_is_kept(pending: PlacedStep, applied: PlacedStep, before: Staff) {
  claim if before.after(applied.action) is some(after)
      and transform(pending, applied) returns some(moved) {
    is_in_range(moved.action, after.bars) == is_in_range(pending.action, before.bars)
  }
}

proof fn transforms_one_more(
  pending: PlacedStep,
  applied: PlacedStep,
  sent: Step,
  base: Revision,
  history: History,
  done: Int,
  index: Int,
) {
  spec is_next = is_sound(history)
    and base <= done < history.size()
    and 0 <= index < steps_in(history, done + 1).size
    and steps_in(history, done + 1)[index] == applied.action
    and is_up_to_date(
      pending.action,
      sent,
      base,
      history,
      done,
      steps_in(history, done + 1)[..index],
    )
  claim if is_next and transform(pending, applied) returns outcome {
    match outcome {
      some(moved) => is_up_to_date(
        moved.action,
        sent,
        base,
        history,
        done,
        steps_in(history, done + 1)[..index + 1],
      )
      none => is_true_loss(Refusal.lost_to(applied.action, done + 1), sent, base, history)
    }
  }

  if not is_next { return }
  revision_is_its_steps(history, done)
  steps = steps_in(history, done + 1)
  start = staff_at(history, done) else return
  before = staff_after(start, steps[..index]) else return
  missed = steps_between(history, base, done) + steps[..index]
  earlier_steps_apply(start, steps, index + 1)
  range_is_kept(pending, applied, before)
  if transform(pending, applied) returns outcome {
    match outcome {
      some(moved) =>
        origins.meaning_chains(sent, pending.action, moved.action, missed, applied.action)
      none => origins.loss_chains(sent, pending.action, missed, applied.action)
    }
  }
}

proof fn finishes_revision(action: Step, sent: Step, base: Revision, history: History, done: Int) {
  spec is_next = is_sound(history) and base <= done < history.size()
  claim if is_next
      and is_up_to_date(action, sent, base, history, done, steps_in(history, done + 1)) {
    is_up_to_date(action, sent, base, history, done + 1, [])
  }

  if is_next { revision_is_its_steps(history, done) }
}
