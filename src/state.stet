// What the server keeps, and the rules for every change to it. The history of edits is saved, and
// the score is rebuilt from it at each start, so that an edit writes very little to the disk.
part state/history, state/replay, state/deciding, state/terms, proofs/state

import json
import xxh
import server/saved_state
import server/store
import ./corrections { Tracker, actions_of, is_fair_after }
import ./edits { Correction, Edit, Step, Steps }
import ./meaning { is_allowed, is_in_range, is_true_reason, steps_of }
import ./origins { is_meant_correction, is_meant_single_edit, voids_single_edit }
import ./protocol { Change, Name, Revision, Submission, Version }
import ./refusals { Refusal, StepRefusal }
import ./score { Score, after_edit }
import ./staff { Staff, earlier_steps_apply, staff_after }
import ./tombstones { PlacedStep, Tombstones }
import ./transform { keeps_range, transform }

const cache_key = 0

pub type Outcome = applied(Revision) | refused(Refusal) | refused_step(StepRefusal)

// An edit as it was sent, and what became of it.
data Receipt { base: Revision, action: Edit, outcome: Outcome }

// All that's worked out from the history, and so isn't saved.
pub data Cache {
  score: Frozen<Score>,            // at the latest revision
  tombstones: Frozen<Tombstones>,  // among that score's bars and notes

  // The `trailing_tombstones` that an older server didn't save, indexed by revision. It has to be
  // small, since that server's history may have all but filled the memory.
  recounts: Frozen<List<u32>>,
}

pub type State {
  pub readonly history: store.Table<Revision, Entry> = store.Table(),
  receipts: store.Table<(Name, Name), Receipt> = store.Table(),    // by author and id
  step_counts: store.Table<Revision, List<Size>> = store.Table(),  // of each correction

  // This is empty until the first edit after a start, and then has one row. It's a table so that
  // it's rolled back with the history.
  cache: store.Table<Int, Cache, store.Unsaved> = store.Table(),
}

pub State is store.Tables

pub const database = saved_state.Database<State>.new()

pub State is saved_state.Stored {
  fn rules(before: State, after: State, edit tx: saved_state.Tx) {
    history_is_fixed = after.history.all_old_rows(before.history, _ => false)
    kept_history = tx.keeps_rule("a revision is never changed or removed", history_is_fixed)
    proved require kept_history

    counts_are_fixed = after.step_counts.all_old_rows(before.step_counts, _ => false)
    kept_counts = tx.keeps_rule("a correction's counts are never changed", counts_are_fixed)
    proved require kept_counts

    receipts_are_fixed = after.receipts.all_old_rows(before.receipts, _ => false)
    kept_receipts = tx.keeps_rule("a receipt is never changed or removed", receipts_are_fixed)
    proved require kept_receipts

    // A receipt names one revision, so with the rules above, no edit can have two.
    each_has_receipt = after.history.all_changes(before.history, (revision, _, added) => {
      added is some(entry)
        and after.receipts.get((entry.author, entry.id))?.outcome == some(:applied(revision))
    })

    kept_once = tx.keeps_rule("an edit is applied only once", each_has_receipt)
    proved require kept_once

    if not tx.skips_proof {
      // **One score.** Once it's loaded, the score is always the one that the history replays to.
      proved require if before.is_valid() { after.is_valid() }

      // Until then the history can't change, so it's still the one that the start replayed.
      proved require if before.cache.row(cache_key) is none {
        identical(after.history, before.history)
      }
    }
  }
}

// Takes the cache that a start has replayed, unless another session has already loaded that.
pub fn State.load(edit self, replayed: Cache) {
  if not @cache.has(cache_key) { @cache.put(cache_key, replayed) }
}

// Returns none until it has been loaded.
pub fn State.cached(self) -> Cache? { @cache.get(cache_key) }

fn State.loaded(self) -> Cache {
  @cached() else panic("the score was needed before it was loaded")
}

pub fn State.score(self) -> Frozen<Score> { @loaded().score }

pub fn State.revision(self) -> Revision { @history.size() }

// Returns none if there's no such revision yet.
pub fn State.version(self, revision: Revision) -> Version? {
  claim (result is none) == (revision > @revision())
  claim if result is some(version) { version.revision == revision }

  if revision > @revision() { return none }
  Version { revision, digest: @digest(revision).hex(16) }
}

// Returns a revision as clients are sent it.
pub fn State.change(self, revision: Revision) -> Change {
  claim result.revision == revision
  claim if is_sound(@history) {
    @version(revision) == Version { revision, digest: result.digest }
  }

  claim @history.row(revision) is some(entry)
    and (result.author, result.id, result.action) == (entry.author, entry.id, entry.action)

  Entry { author, id, action, digest, .. } =
    @history.get(revision) else panic("only a saved revision is sent")
  Change { revision, digest: digest.hex(16), author, id, action }
}

fn State.digest(self, revision: Revision) -> u64 {
  if revision == 0 { return 0 }
  @history.get(revision)?.digest else panic("the history has no gaps")
}

// Decides an edit the first time that it's sent, and repeats that answer from then on. A refusal is
// kept too, or a late copy could apply after its author had been told that it didn't.
pub fn State.submit(edit self, author: Name, submission: Submission) -> Outcome {
  spec key = (author, submission.id)

  // **At most once.** An id that's been used changes nothing, and the same edit gets the same
  // answer. Any other is refused.
  claim if (old @receipts).row(key) is some(first) {
    identical(self, old self)
      and if first.base == submission.base and first.action == submission.action {
        result == first.outcome
      } else {
        result == :refused(:id_reused)
      }
  }

  // A new id is recorded with its answer, and no other receipt changes.
  claim if (old @receipts).row(key) is none {
    @receipts.row(key)
      == Receipt { base: submission.base, action: submission.action, outcome: result }
  }

  claim @receipts.differs_only_at(old @receipts, key)

  claim if (old self).is_valid() { @is_valid() }

  // **An edit lands where it was aimed,** as the next revision, or it's refused for a true reason.
  claim if (old self).is_valid() and (old @receipts).row(key) is none {
    is_fair_outcome(result, author, submission, old @history, @history)
  }

  // An edit that's refused leaves the score and its history as they were.
  claim if result is not :applied(_) { identical(self, State { ..old self, receipts: @receipts }) }

  if @repeat_answer(author, submission) is some(outcome) { return outcome }
  Submission { id, base, action } = submission
  outcome = @decide(author, submission)
  @receipts.insert((author, id), Receipt { base, action, outcome })
  outcome
}

// Returns none if the id hasn't been used.
pub fn State.repeat_answer(self, author: Name, submission: Submission) -> Outcome? {
  claim match @receipts.row((author, submission.id)) {
    some(first) if first.base == submission.base and first.action == submission.action =>
      result == first.outcome
    some(_) => result == Outcome.refused(:id_reused)
    none => result is none
  }

  receipt = try @receipts.get((author, submission.id))
  is_resent = receipt.base == submission.base and receipt.action == submission.action
  if is_resent { receipt.outcome } else { Outcome.refused(:id_reused) }
}
