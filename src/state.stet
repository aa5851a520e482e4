// What the server keeps, and the rules for every change to it.
import server/saved_state
import server/store
import ./edits { Edit }
import ./protocol { Revision, Submission }
import ./refusals { Refusal }

pub type State { history: store.Table<Revision, Edit> = store.Table() }

pub State is store.Tables

pub const database = saved_state.Database<State>.new()

pub State is saved_state.Stored {
  fn rules(before: State, after: State, edit tx: saved_state.Tx) {
    history_is_fixed = after.history.all_old_rows(before.history, _ => false)
    tx.guard_rule("a revision is never changed or removed", history_is_fixed)
  }
}

pub fn State.revision(self) -> Revision { @history.size() }

// Returns the revision that the edit became.
pub fn State.submit(edit self, submission: Submission) -> Revision {
  :insert_bar(inserted) = submission.action
  if inserted.bar > @history.size() { fail Refusal.no_such_bar }  // Each edit has added one bar.
  @history.insert(@revision() + 1, submission.action)
  @revision()
}
