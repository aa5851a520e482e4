part of state

pub proof fn a_new_history_is_sound() { claim is_sound(State {}.history) }

// These are the rows that a walk has left once it has passed that revision.
spec fn has_rows_after(rows: SpecMap<Revision, Entry>, history: History, done: Int) -> Bool {
  every revision: Revision {
    rows.get(revision) == if revision > done { history.row(revision) } else { none }
  }
}

proof fn earlier_revisions_replay(history: History, earlier: Int, later: Revision) {
  claim if 0 <= earlier <= later and score_at(history, later) is not none {
    score_at(history, earlier) is not none
  }
}

proof fn later_rows_are_ignored(one: History, other: History, revision: Revision) {
  require every r in 1..=revision { one.row(r) == other.row(r) }
  claim score_at(one, revision) == score_at(other, revision)
}
