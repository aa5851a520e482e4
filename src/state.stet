// What the server keeps, and the rules for every change to it. The history of edits is saved, and
// the score is rebuilt from it at each start, so that an edit writes very little to the disk.
part state/history, state/replay, proofs/state

import json
import xxh
import server/saved_state
import server/store
import ./corrections { Tracker, actions_of, is_fair_after }
import ./edits { Correction, Edit, Step, Steps }
import ./meaning { is_allowed, is_in_range, is_true_reason, steps_of }
import ./origins { voids_single_edit, is_meant_correction, is_meant_single_edit }
import ./protocol { Change, Name, Revision, Submission, Version }
import ./refusals { Refusal, StepRefusal }
import ./score { Score, after_edit }
import ./staff { Staff, earlier_steps_apply, staff_after }
import ./tombstones { PlacedStep, Tombstones }
import ./transform { keeps_range, transform }

const cache_key = 0

pub type Outcome = applied(Revision) | refused(Refusal) | refused_step(StepRefusal)

// An edit as it was sent, and what became of it.
data Receipt { base: Revision, action: Edit, outcome: Outcome }

// All that's worked out from the history, and so isn't saved.
pub data Cache {
  score: Frozen<Score>,            // at the latest revision
  tombstones: Frozen<Tombstones>,  // among that score's bars and notes

  // The `trailing_tombstones` that an older server didn't save, indexed by revision. It has to be
  // small, since that server's history may have all but filled the memory.
  recounts: Frozen<List<u32>>,
}

pub type State {
  pub readonly history: store.Table<Revision, Entry> = store.Table(),
  receipts: store.Table<(Name, Name), Receipt> = store.Table(),    // by author and id
  step_counts: store.Table<Revision, List<Size>> = store.Table(),  // of each correction

  // This is empty until the first edit after a start, and then has one row. It's a table so that
  // it's rolled back with the history.
  cache: store.Table<Int, Cache, store.Unsaved> = store.Table(),
}

pub State is store.Tables

pub const database = saved_state.Database<State>.new()

pub State is saved_state.Stored {
  fn rules(before: State, after: State, edit tx: saved_state.Tx) {
    history_is_fixed = after.history.all_old_rows(before.history, _ => false)
    kept_history = tx.keeps_rule("a revision is never changed or removed", history_is_fixed)
    proved require kept_history

    counts_are_fixed = after.step_counts.all_old_rows(before.step_counts, _ => false)
    kept_counts = tx.keeps_rule("a correction's counts are never changed", counts_are_fixed)
    proved require kept_counts

    receipts_are_fixed = after.receipts.all_old_rows(before.receipts, _ => false)
    kept_receipts = tx.keeps_rule("a receipt is never changed or removed", receipts_are_fixed)
    proved require kept_receipts

    // A receipt names one revision, so with the rules above, no edit can have two.
    each_has_receipt = after.history.all_changes(before.history, (revision, _, added) => {
      added is some(entry)
        and after.receipts.get((entry.author, entry.id))?.outcome == some(:applied(revision))
    })

    kept_once = tx.keeps_rule("an edit is applied only once", each_has_receipt)
    proved require kept_once

    if not tx.skips_proof {
      // **One score.** Once it's loaded, the score is always the one that the history replays to.
      proved require if before.is_valid() { after.is_valid() }

      // Until then the history can't change, so it's still the one that the start replayed.
      proved require if before.cache.row(cache_key) is none {
        identical(after.history, before.history)
      }
    }
  }
}

// Takes the cache that a start has replayed, unless another session has already loaded that.
pub fn State.load(edit self, replayed: Cache) {
  if not @cache.has(cache_key) { @cache.put(cache_key, replayed) }
}

// Returns none until it has been loaded.
pub fn State.cached(self) -> Cache? { @cache.get(cache_key) }

fn State.loaded(self) -> Cache {
  @cached() else panic("the score was needed before it was loaded")
}

pub fn State.score(self) -> Frozen<Score> { @loaded().score }

pub fn State.revision(self) -> Revision { @history.size() }

// Returns none if there's no such revision yet.
pub fn State.version(self, revision: Revision) -> Version? {
  claim (result is none) == (revision > @revision())
  claim if result is some(version) { version.revision == revision }

  if revision > @revision() { return none }
  Version { revision, digest: @digest(revision).hex(16) }
}

// Returns a revision as clients are sent it.
pub fn State.change(self, revision: Revision) -> Change {
  claim result.revision == revision
  claim if is_sound(@history) {
    @version(revision) == Version { revision, digest: result.digest }
  }

  claim @history.row(revision) is some(entry)
    and (result.author, result.id, result.action) == (entry.author, entry.id, entry.action)

  Entry { author, id, action, digest, .. } =
    @history.get(revision) else panic("only a saved revision is sent")
  Change { revision, digest: digest.hex(16), author, id, action }
}

fn State.digest(self, revision: Revision) -> u64 {
  if revision == 0 { return 0 }
  @history.get(revision)?.digest else panic("the history has no gaps")
}

// Decides an edit the first time that it's sent, and repeats that answer from then on. A refusal is
// kept too, or a late copy could apply after its author had been told that it didn't.
pub fn State.submit(edit self, author: Name, submission: Submission) -> Outcome {
  spec key = (author, submission.id)

  // **At most once.** An id that's been used changes nothing, and the same edit gets the same
  // answer. Any other is refused.
  claim if (old @receipts).row(key) is some(first) {
    identical(self, old self)
      and if first.base == submission.base and first.action == submission.action {
        result == first.outcome
      } else {
        result == :refused(:id_reused)
      }
  }

  // A new id is recorded with its answer, and no other receipt changes.
  claim if (old @receipts).row(key) is none {
    @receipts.row(key)
      == Receipt { base: submission.base, action: submission.action, outcome: result }
  }

  claim @receipts.differs_only_at(old @receipts, key)

  claim if (old self).is_valid() { @is_valid() }

  // **An edit lands where it was aimed,** as the next revision, or it's refused for a true reason.
  claim if (old self).is_valid() and (old @receipts).row(key) is none {
    is_fair_outcome(result, author, submission, old @history, @history)
  }

  // An edit that's refused leaves the score and its history as they were.
  claim if result is not :applied(_) { identical(self, State { ..old self, receipts: @receipts }) }

  if @repeat_answer(author, submission) is some(outcome) { return outcome }
  Submission { id, base, action } = submission
  outcome = @decide(author, submission)
  @receipts.insert((author, id), Receipt { base, action, outcome })
  outcome
}

// Returns none if the id hasn't been used.
pub fn State.repeat_answer(self, author: Name, submission: Submission) -> Outcome? {
  claim match @receipts.row((author, submission.id)) {
    some(first) if first.base == submission.base and first.action == submission.action =>
      result == first.outcome
    some(_) => result == Outcome.refused(:id_reused)
    none => result is none
  }

  receipt = try @receipts.get((author, submission.id))
  is_resent = receipt.base == submission.base and receipt.action == submission.action
  if is_resent { receipt.outcome } else { Outcome.refused(:id_reused) }
}

fn State.decide(edit self, author: Name, submission: Submission) -> Outcome {
  claim if (old self).is_valid() { @is_valid() }
  claim if (old self).is_valid() {
    is_fair_outcome(result, author, submission, old @history, @history)
  }

  Submission { id, base, action } = submission
  if base > @revision() { return :refused(:no_such_revision) }
  accepted = if action is :correction(correction) {
    @try_correction(correction.steps, base) catch refusal { return :refused_step(refusal) }
  } else {
    @try_step(action.only_step(), base) catch reason { return :refused(reason) }
  }

  :applied(@add_revision(author, id, accepted))
}

// An edit as it applies to the latest score, and what it leaves.
data Accepted { action: Edit, counts: List<Size>, score: Score, tombstones: Tombstones }

fn State.add_revision(edit self, author: Name, id: Name, take accepted: Accepted) -> Revision {
  proved require if @is_valid() { @leads_to(accepted) }
  claim if (old self).is_valid() { @is_valid() }

  spec before = @history
  Accepted { action, counts, score: edited, tombstones: counted } = take accepted
  @cache.put(cache_key, Cache {
    ..@loaded(),
    score: Frozen.of(edited),
    tombstones: Frozen.of(counted),
  })

  @append(author, id, action, counts)
  proof later_rows_are_ignored(before, @history, before.size())
  @revision()
}

fn State.try_step(self, sent: Step, base: Revision) -> Accepted fails Refusal {
  proved require base <= @revision()
  claim if @is_valid() and succeeds {
    @leads_to(result)
      and result.action is not :correction(_)
      and step_lands_as(result.action.only_step(), sent, base, @history)
  }

  claim if @is_valid() and fails reason { is_fair_to_step(reason, sent, base, @history) }

  placed = @bring_up_to_date(sent, base)
  var edited = @score().into_owned(), counted = @loaded().tombstones.into_owned()
  edited.apply_step(placed.action)
  PlacedStep { action, trailing_tombstones } = counted.apply(placed)
  Accepted {
    action: Edit.of(action),
    counts: [trailing_tombstones],
    score: edited,
    tombstones: counted,
  }
}

// Transforms a single edit past each step since its base.
fn State.bring_up_to_date(self, sent: Step, base: Revision) -> PlacedStep fails Refusal {
  proved require base <= @revision()
  claim if is_sound(@history) and succeeds { is_up_to_date(result.action, sent, base, @history) }

  claim if is_sound(@history) and fails reason { is_true_loss(reason, sent, base, @history) }

  var pending = PlacedStep { action: sent }, passed = Passed {}
  @each_step_since(base, edit passed, (applied, revision) => {
    invariant keeps_aim(pending.action, sent, staff_at(@history, base), passed.steps)

    spec before = pending.action
    if not transform(edit pending, applied) {
      proof origins.loss_chains(sent, before, passed.steps, applied.action)
      fail Refusal.lost_to(applied.action, revision)
    }

    proof aim_chains(
      sent,
      before,
      pending.action,
      staff_at(@history, base),
      passed.steps,
      applied.action,
    )
  })

  proof missed_steps_replay(@history, base, @revision())
  pending
}

fn State.try_correction(self, sent: Steps, base: Revision) -> Accepted fails StepRefusal {
  proved require base <= @revision()
  claim if @is_valid() and succeeds {
    @leads_to(result)
      and result.action is :correction(applied)
      and is_meant_correction(sent, applied.steps, steps_between(@history, base, @revision()))
  }

  claim if @is_valid() and fails refusal { is_fair_to_correction(refusal, sent, base, @history) }

  corrected = @track(sent, base).correct(sent, @score().value, @loaded().tombstones.into_owned())
  Accepted {
    action: :correction(Correction { steps: Steps(corrected.steps.map(step => step.action)) }),
    counts: corrected.steps.map(step => step.trailing_tombstones),
    score: corrected.score,
    tombstones: corrected.tombstones,
  }
}

// Follows all of a correction's targets in one pass over the history, which may be long.
fn State.track(self, sent: [Step], base: Revision) -> Tracker {
  proved require base <= @revision()
  claim if is_sound(@history) { result.missed == steps_between(@history, base, @revision()) }
  claim if is_sound(@history) {
    result.revisions == revisions_between(@history, base, @revision())
  }

  var tracker = Tracker(sent), passed = Passed {}
  @each_step_since(base, edit passed, (applied, revision) => {
    invariant tracker.missed == passed.steps and tracker.revisions == passed.revisions

    tracker.follow(applied, revision)
  })

  tracker
}

// ## Terms for the claims

// Returns the staff that the first edits of a history make, or none if one doesn't apply.
pub spec fn staff_at(history: History, revision: Revision) -> Staff? {
  if revision == 0 { return Staff.new() }
  after_edit(try staff_at(history, revision - 1), try history.row(revision)?.action)
}

// The revisions count up from 1 with no gaps, and each applies to the score before it.
spec fn is_sound(history: History) -> Bool {
  staff_at(history, history.size()) is not none and every revision: Revision {
    (history.row(revision) is not none) == (1 <= revision <= history.size())
  }
}

pub spec fn State.is_valid(self) -> Bool {
  is_sound(@history)
    and @cache.row(cache_key) is some(cache)
    and staff_at(@history, @revision()) == cache.score.value.staff
}

spec fn is_fair_outcome(
  outcome: Outcome,
  author: Name,
  submission: Submission,
  before: History,
  after: History,
) -> Bool {
  match outcome {
    :applied(revision) => revision == before.size() + 1
      and revision == after.size()
      and after.differs_only_at(before, revision)
      and after.row(revision) is some(entry)
      and (entry.author, entry.id) == (author, submission.id)
      and lands_as(entry.action, submission, before)
    :refused(reason) => is_fair_refusal(reason, submission, before)
    :refused_step(refusal) => submission.action is :correction(sent)
      and is_fair_to_correction(refusal, sent.steps, submission.base, before)
  }
}

spec fn State.leads_to(self, accepted: Accepted) -> Bool {
  staff_at(@history, @revision()) is some(latest)
    and after_edit(latest, accepted.action) == accepted.score.staff
}

spec fn steps_in(history: History, revision: Revision) -> [Step] {
  entry = history.row(revision) else return []
  steps_of(entry.action)
}

// Returns the steps that turned revision `base` into `revision`.
spec fn steps_between(history: History, base: Revision, revision: Revision) -> [Step] {
  if revision <= base { return [] }
  steps_between(history, base, revision - 1) + steps_in(history, revision)
}

// Returns the revision of each of those steps.
spec fn revisions_between(history: History, base: Revision, revision: Revision) -> [Revision] {
  if revision <= base { return [] }
  revisions_between(history, base, revision - 1)
    + repeated(revision, steps_in(history, revision).size)
}

spec fn repeated(revision: Revision, count: Int) -> [Revision] {
  if count <= 0 { return [] }
  repeated(revision, count - 1) + [revision]
}

// Every bar, note or gap that the edit names was in the score that its author was looking at.
spec fn was_in_range(sent: Step, base: Revision, history: History) -> Bool {
  staff_at(history, base) is some(seen) and is_in_range(sent, seen.bars)
}

// On the latest score, `action` asks for just what was sent. A position that named nothing still
// names nothing.
spec fn is_up_to_date(action: Step, sent: Step, base: Revision, history: History) -> Bool {
  is_meant_single_edit(sent, action, steps_between(history, base, history.size()))
    and staff_at(history, history.size()) is some(latest)
    and is_in_range(action, latest.bars) == was_in_range(sent, base, history)
}

spec fn step_lands_as(action: Step, sent: Step, base: Revision, history: History) -> Bool {
  is_up_to_date(action, sent, base, history) and was_in_range(sent, base, history)
}

spec fn lands_as(action: Edit, submission: Submission, history: History) -> Bool {
  base = submission.base
  base <= history.size() and match (submission.action, action) {
    (:correction(sent), :correction(applied)) =>
      is_meant_correction(sent.steps, applied.steps, steps_between(history, base, history.size()))
    (:correction(_), _) | (_, :correction(_)) => false
    else => step_lands_as(action.only_step(), submission.action.only_step(), base, history)
  }
}

// Any other refusal of a correction names a step.
spec fn is_fair_refusal(reason: Refusal, submission: Submission, history: History) -> Bool {
  if submission.base > history.size() { return reason is :no_such_revision }
  submission.action is not :correction(_)
    and is_fair_to_step(reason, submission.action.only_step(), submission.base, history)
}

spec fn is_fair_to_correction(
  refusal: StepRefusal,
  sent: [Step],
  base: Revision,
  history: History,
) -> Bool {
  missed = steps_between(history, base, history.size())
  revisions = revisions_between(history, base, history.size())
  base <= history.size()
    and staff_at(history, history.size()) is some(latest)
    and any done: List<PlacedStep> {
      is_fair_after(actions_of(done), refusal, sent, latest, missed, revisions)
    }
}

// Something that the edit names has been deleted, or the edit isn't valid on the latest score.
spec fn is_fair_to_step(reason: Refusal, sent: Step, base: Revision, history: History) -> Bool {
  if is_true_loss(reason, sent, base, history) { return true }
  staff_at(history, history.size()) is some(latest) and any action: Step {
    is_up_to_date(action, sent, base, history)
      and not is_allowed(action, latest.bars, latest.slurs)
      and is_true_reason(reason, action, latest.bars, latest.slurs)
  }
}

// A step of the revision that the reason gives deleted a bar or a note that the edit names, or
// split a bar that it needs whole.
spec fn is_true_loss(reason: Refusal, sent: Step, base: Revision, history: History) -> Bool {
  revision = match reason {
    :bar_deleted(loss) | :note_deleted(loss) | :bar_split(loss) => loss.revision
    else => return false
  }

  steps = steps_in(history, revision)
  revision > base and any i in 0..steps.size {
    voids_single_edit(steps[i], sent, steps_between(history, base, revision - 1) + steps[..i])
      and (steps[i] is :delete_bar(_)) == (reason is :bar_deleted(_))
      and (steps[i] is :split_bar(_)) == (reason is :bar_split(_))
  }
}
