part of state

pub proof fn a_new_history_is_sound() { claim is_sound(State {}.history) }

// These are the rows that a walk has left once it has passed that revision.
spec fn has_rows_after(rows: SpecMap<Revision, Entry>, history: History, done: Int) -> Bool {
  every revision: Revision {
    rows.get(revision) == if revision > done { history.row(revision) } else { none }
  }
}

pub proof fn earlier_revisions_replay(history: History, earlier: Int, later: Revision) {
  claim if 0 <= earlier <= later and score_at(history, later) is not none {
    score_at(history, earlier) is not none
  }
}

pub proof fn later_rows_are_ignored(one: History, other: History, revision: Revision) {
  claim if every r in 1..=revision { one.row(r) == other.row(r) } {
    score_at(one, revision) == score_at(other, revision)
  }
}

proof fn range_is_kept(pending: PlacedStep, applied: PlacedStep, before: Score) {
  claim if before.after(Edit.of(applied.action)) is some(after)
      and transform(pending, applied) returns some(moved) {
    is_in_range(moved.action, after.staff.bars) == is_in_range(pending.action, before.staff.bars)
  }
}

proof fn transforms_one_more(
  pending: PlacedStep,
  applied: PlacedStep,
  submission: Submission,
  history: History,
  done: Int,
) {
  claim if is_sound(history)
      and submission.base <= done < history.size()
      and is_up_to_date(pending.action, submission, history, done)
      and history.row(done + 1)?.action == Edit.of(applied.action)
      and transform(pending, applied) returns outcome {
    match outcome {
      some(moved) => is_up_to_date(moved.action, submission, history, done + 1)
      none => deletion_in(done + 1, submission, history) == applied.action
    }
  }

  if not is_sound(history) or not (submission.base <= done < history.size()) { return }
  if not is_up_to_date(pending.action, submission, history, done) { return }
  before = score_at(history, done) else return
  missed = edits_between(history, submission.base, done)
  earlier_revisions_replay(history, done + 1, history.size())
  range_is_kept(pending, applied, before)
  if transform(pending, applied) returns outcome {
    match outcome {
      some(moved) => origins.same_edit_chains(
        submission.action.only_step(),
        pending.action,
        moved.action,
        missed,
        applied.action,
      )
      none => origins.deletion_chains(
        submission.action.only_step(),
        pending.action,
        missed,
        applied.action,
      )
    }
  }
}
