// What the server keeps, and the rules for every change to it. The history of edits is saved, and
// the score is rebuilt from it at each start, so that an edit writes very little to the disk.
import server/saved_state
import server/store
import ./edits { Edit }
import ./protocol { Revision, Submission }
import ./refusals { Deletion, Refusal }
import ./score { Score }
import ./transform { transform }

const score_key = 0

pub type State {
  history: store.Table<Revision, Edit> = store.Table(),

  // Its one row is the latest score. It's in a table so that it's rolled back with the history.
  cache: store.Table<Int, Frozen<Score>, store.Unsaved> = store.Table(),
}

pub State is store.Tables

pub const database = saved_state.Database<State>.new()

pub State is saved_state.Stored {
  fn rules(before: State, after: State, edit tx: saved_state.Tx) {
    history_is_fixed = after.history.all_old_rows(before.history, _ => false)
    tx.guard_rule("a revision is never changed or removed", history_is_fixed)
  }
}

// Call this once the store is open, before anything else.
pub fn State.rebuild_score(edit self) {
  var rebuilt = Score.new()
  for row in @history.all() {
    rebuilt.apply(row.value()) catch _ { panic("each edit in the history has applied before") }
  }

  @cache.put(score_key, Frozen.of(rebuilt))
}

pub fn State.score(self) -> Frozen<Score> {
  @cache.get(score_key) else panic("the score is rebuilt at startup")
}

pub fn State.revision(self) -> Revision { @history.size() }

// Returns the revision that the edit became.
pub fn State.submit(edit self, submission: Submission) -> Revision {
  action = @bring_up_to_date(submission.action, submission.base)
  var edited = @score().into_owned()
  edited.apply(action)
  @cache.put(score_key, Frozen.of(edited))
  @history.insert(@revision() + 1, action)
  @revision()
}

// Transforms an edit past each revision since `base`.
fn State.bring_up_to_date(self, original: Edit, base: Revision) -> Edit fails Refusal {
  if base > @revision() { fail Refusal.no_such_revision }
  var action = original
  for row in @history.all().after(base) {
    applied = row.value()
    action = transform(action, applied) else {
      deletion = Deletion { revision: row.key() }
      fail if applied is :delete_bar(_) {
        Refusal.bar_deleted(deletion)
      } else {
        Refusal.note_deleted(deletion)
      }
    }
  }

  action
}
