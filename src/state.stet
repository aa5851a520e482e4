// What the server keeps, and the rules for every change to it. The history of edits is saved, and
// the score is rebuilt from it at each start, so that an edit writes very little to the disk.
part proofs/state

import json
import xxh
import server/rules
import server/saved_state
import server/store
import ./edits { Edit }
import ./protocol { Name, Revision, Submission, Version }
import ./refusals { Deletion, Refusal }
import ./score { Score }
import ./transform { transform }

const score_key = 0

// An edit as it was applied, after it was transformed.
pub data Entry { author: Name, id: Name, action: Edit, digest: u64 }

type History = store.Table<Revision, Entry>

pub type Outcome = applied(Revision) | refused(Refusal)

// An edit as it was sent, and what became of it.
data Receipt { base: Revision, action: Edit, outcome: Outcome }

pub type State {
  pub readonly history: store.Table<Revision, Entry> = store.Table(),
  receipts: store.Table<(Name, Name), Receipt> = store.Table(),  // by author and id

  // Its one row is the latest score. It's in a table so that it's rolled back with the history.
  cache: store.Table<Int, Frozen<Score>, store.Unsaved> = store.Table(),
}

pub State is store.Tables

pub const database = saved_state.Database<State>.new()

pub State is saved_state.Stored {
  fn rules(before: State, after: State, edit tx: saved_state.Tx) {
    history_is_fixed = after.history.all_old_rows(before.history, _ => false)
    tx.guard_rule("a revision is never changed or removed", history_is_fixed)

    receipts_are_fixed = after.receipts.all_old_rows(before.receipts, _ => false)
    tx.guard_rule("a receipt is never changed or removed", receipts_are_fixed)

    // A receipt names one revision, so with the rules above, no edit can have two.
    each_has_receipt = after.history.all_changes(before.history, (revision, _, added) => {
      added is some(entry)
        and after.receipts.get((entry.author, entry.id))?.outcome == some(:applied(revision))
    })

    tx.guard_rule("an edit is applied only once", each_has_receipt)

    if not tx.skips_proof {
      // **One score.** Once it's loaded, the score is always the one that the history replays to.
      proved require if before.is_valid() { after.is_valid() }

      // Until then the history can't change, so it's still the one that `load_score` replayed.
      proved require if before.cache.row(score_key) is none {
        identical(after.history, before.history)
      }
    }
  }
}

// Call this once the store is open, before anything else. A long history takes seconds to replay,
// which is too long for a change.
pub fn load_score() {
  replayed =
    database.state().replay_history() else panic("each edit in the history has applied before")
  rebuilt = Frozen.of(replayed)
  database.change(rules.no_caller(), (state, tx) => {
    tx.allow_when_full()  // A server with no room for more edits can still send the score.
    if state.cache.has(score_key) { panic("the score is loaded only once") }
    state.cache.put(score_key, rebuilt)
  })
}

// Returns none if an edit in the history doesn't apply.
fn State.replay_history(self) -> Score? {
  claim if is_sound(@history) { result == score_at(@history, @revision()) }

  var rebuilt = Score.new()
  spec var done = 0
  for row in @history.all() {
    invariant if is_sound(@history) {
      0 <= done <= @revision()
        and has_rows_after(_rest.rows_left(), @history, done)
        and score_at(@history, done) == rebuilt
    }

    proof earlier_revisions_replay(@history, done + 1, @revision())
    rebuilt.apply(row.value().action) catch _ { return none }
    spec done += 1
  }

  rebuilt
}

pub fn State.score(self) -> Frozen<Score> {
  @cache.get(score_key) else panic("the score is rebuilt at startup")
}

pub fn State.revision(self) -> Revision { @history.size() }

// Returns none if there's no such revision yet.
pub fn State.version(self, revision: Revision) -> Version? {
  if revision > @revision() { return none }
  Version { revision, digest: @digest(revision).hex(16) }
}

fn State.digest(self, revision: Revision) -> u64 {
  if revision == 0 { return 0 }
  @history.get(revision)?.digest else panic("the history has no gaps")
}

// Decides an edit the first time that it's sent, and repeats that answer from then on. A refusal is
// kept too, or a late copy could apply after its author had been told that it didn't.
pub fn State.submit(edit self, author: Name, submission: Submission) -> Outcome {
  spec key = (author, submission.id)

  // **At most once.** An id that's been used changes nothing, and the same edit gets the same
  // answer.
  claim if (old @receipts).row(key) is some(first) {
    identical(self, old self)
      and if first.base == submission.base and first.action == submission.action {
        result == first.outcome
      }
  }

  // A new id is recorded with its answer, and no other receipt changes.
  claim if (old @receipts).row(key) is none {
    @receipts.row(key)
      == Receipt { base: submission.base, action: submission.action, outcome: result }
  }

  claim @receipts.differs_only_at(old @receipts, key)

  claim if (old self).is_valid() { @is_valid() }

  // An edit that's refused leaves the score and its history as they were.
  claim if result is :refused(_) {
    identical(@history, old @history) and identical(@cache, old @cache)
  }

  Submission { id, base, action } = submission
  if @receipts.get((author, id)) is some(receipt) {
    is_resent = receipt.base == base and receipt.action == action
    return if is_resent { receipt.outcome } else { :refused(:id_reused) }
  }

  outcome = Outcome.applied(@add_revision(author, submission)) catch reason { :refused(reason) }
  @receipts.insert((author, id), Receipt { base, action, outcome })
  outcome
}

fn State.add_revision(edit self, author: Name, submission: Submission) -> Revision fails Refusal {
  spec earlier = @history
  action = @bring_up_to_date(submission.action, submission.base)
  var edited = @score().into_owned()
  edited.apply(action)
  @cache.put(score_key, Frozen.of(edited))

  digest = xxh.xxh64("{@digest(@revision())} {author} {submission.id} {json.encode(action)}")
  @history.insert(@revision() + 1, Entry { author, id: submission.id, action, digest })
  proof later_rows_are_ignored(earlier, @history, earlier.size())
  @revision()
}

// Transforms an edit past each revision since `base`.
fn State.bring_up_to_date(self, original: Edit, base: Revision) -> Edit fails Refusal {
  if base > @revision() { fail Refusal.no_such_revision }
  var action = original
  for row in @history.all().after(base) {
    applied = row.value().action
    action = transform(action, applied) else {
      deletion = Deletion { revision: row.key() }
      fail if applied is :delete_bar(_) {
        Refusal.bar_deleted(deletion)
      } else {
        Refusal.note_deleted(deletion)
      }
    }
  }

  action
}

// ## Terms for the claims

// Returns the score that the first edits of a history make, or none if one doesn't apply.
pub spec fn score_at(history: History, revision: Revision) -> Score? {
  if revision == 0 { return Score.new() }
  (try score_at(history, revision - 1)).after(try history.row(revision)?.action)
}

// The revisions count up from 1 with no gaps, and each applies to the score before it.
spec fn is_sound(history: History) -> Bool {
  score_at(history, history.size()) is not none and every revision: Revision {
    (history.row(revision) is not none) == (1 <= revision <= history.size())
  }
}

pub spec fn State.is_valid(self) -> Bool {
  is_sound(@history)
    and @cache.row(score_key) is some(latest)
    and score_at(@history, @revision()) == latest.value
}
