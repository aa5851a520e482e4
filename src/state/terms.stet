// What a history means, and what makes an answer fair, in terms for the claims. Nothing here runs.
part of state

// Returns the staff that the first edits of a history make, or none if one doesn't apply.
pub spec fn staff_at(history: History, revision: Revision) -> Staff? {
  if revision == 0 { return Staff.new() }
  after_edit(try staff_at(history, revision - 1), try history.row(revision)?.action)
}

// The revisions count up from 1 with no gaps, and each applies to the score before it.
spec fn is_sound(history: History) -> Bool {
  staff_at(history, history.size()) is not none and every revision: Revision {
    (history.row(revision) is not none) == (1 <= revision <= history.size())
  }
}

pub spec fn State.is_valid(self) -> Bool {
  is_sound(@history)
    and @cache.row(cache_key) is some(cache)
    and staff_at(@history, @revision()) == cache.score.value.staff
}

spec fn is_fair_outcome(
  outcome: Outcome,
  author: Name,
  submission: Submission,
  before: History,
  after: History,
) -> Bool {
  match outcome {
    :applied(revision) => revision == before.size() + 1
      and revision == after.size()
      and after.differs_only_at(before, revision)
      and after.row(revision) is some(entry)
      and (entry.author, entry.id) == (author, submission.id)
      and lands_as(entry.action, submission, before)
    :refused(reason) => is_fair_refusal(reason, submission, before)
    :refused_step(refusal) => submission.action is :correction(sent)
      and is_fair_to_correction(refusal, sent.steps, submission.base, before)
  }
}

spec fn State.leads_to(self, accepted: Accepted) -> Bool {
  staff_at(@history, @revision()) is some(latest)
    and after_edit(latest, accepted.action) == accepted.score.staff
}

spec fn steps_in(history: History, revision: Revision) -> [Step] {
  entry = history.row(revision) else return []
  steps_of(entry.action)
}

// Returns the steps that turned revision `base` into `revision`.
spec fn steps_between(history: History, base: Revision, revision: Revision) -> [Step] {
  if revision <= base { return [] }
  steps_between(history, base, revision - 1) + steps_in(history, revision)
}

// Returns the revision of each of those steps.
spec fn revisions_between(history: History, base: Revision, revision: Revision) -> [Revision] {
  if revision <= base { return [] }
  revisions_between(history, base, revision - 1)
    + repeated(revision, steps_in(history, revision).size)
}

spec fn repeated(revision: Revision, count: Int) -> [Revision] {
  if count <= 0 { return [] }
  repeated(revision, count - 1) + [revision]
}

// Every bar, note or gap that the edit names was in the score that its author was looking at.
spec fn was_in_range(sent: Step, base: Revision, history: History) -> Bool {
  staff_at(history, base) is some(seen) and is_in_range(sent, seen.bars)
}

// On the latest score, `action` asks for just what was sent. A position that named nothing still
// names nothing.
spec fn is_up_to_date(action: Step, sent: Step, base: Revision, history: History) -> Bool {
  is_meant_single_edit(sent, action, steps_between(history, base, history.size()))
    and staff_at(history, history.size()) is some(latest)
    and is_in_range(action, latest.bars) == was_in_range(sent, base, history)
}

spec fn single_edit_lands_as(action: Step, sent: Step, base: Revision, history: History) -> Bool {
  is_up_to_date(action, sent, base, history) and was_in_range(sent, base, history)
}

spec fn lands_as(action: Edit, submission: Submission, history: History) -> Bool {
  base = submission.base
  base <= history.size() and match (submission.action, action) {
    (:correction(sent), :correction(applied)) =>
      is_meant_correction(sent.steps, applied.steps, steps_between(history, base, history.size()))
    (:correction(_), _) | (_, :correction(_)) => false
    else => single_edit_lands_as(action.only_step(), submission.action.only_step(), base, history)
  }
}

// Any other refusal of a correction names a step.
spec fn is_fair_refusal(reason: Refusal, submission: Submission, history: History) -> Bool {
  if submission.base > history.size() { return reason is :no_such_revision }
  submission.action is not :correction(_)
    and is_fair_to_single_edit(reason, submission.action.only_step(), submission.base, history)
}

spec fn is_fair_to_correction(
  refusal: StepRefusal,
  sent: [Step],
  base: Revision,
  history: History,
) -> Bool {
  missed = steps_between(history, base, history.size())
  revisions = revisions_between(history, base, history.size())
  base <= history.size()
    and staff_at(history, history.size()) is some(latest)
    and any done: List<PlacedStep> {
      is_fair_after(actions_of(done), refusal, sent, latest, missed, revisions)
    }
}

// Something that the edit names has been deleted or split, or it isn't valid on the latest score.
spec fn is_fair_to_single_edit(
  reason: Refusal,
  sent: Step,
  base: Revision,
  history: History,
) -> Bool {
  if is_true_loss(reason, sent, base, history) { return true }
  staff_at(history, history.size()) is some(latest) and any action: Step {
    is_up_to_date(action, sent, base, history)
      and not is_allowed(action, latest.bars, latest.slurs)
      and is_true_reason(reason, action, latest.bars, latest.slurs)
  }
}

// A step of the revision that the reason gives deleted a bar or a note that the edit names, or
// split a bar that it needs whole.
spec fn is_true_loss(reason: Refusal, sent: Step, base: Revision, history: History) -> Bool {
  revision = match reason {
    :bar_deleted(loss) | :note_deleted(loss) | :bar_split(loss) => loss.revision
    else => return false
  }

  steps = steps_in(history, revision)
  revision > base and any i in 0..steps.size {
    voids_single_edit(steps[i], sent, steps_between(history, base, revision - 1) + steps[..i])
      and (steps[i] is :delete_bar(_)) == (reason is :bar_deleted(_))
      and (steps[i] is :split_bar(_)) == (reason is :bar_split(_))
  }
}
