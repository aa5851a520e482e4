// Brings a correction up to date, and tries it on the latest score.
//
// Its steps can't be adjusted one at a time, as a single edit is, since their positions count the
// earlier ones. A slur may even join a note of the base revision to one that a step inserted. So
// each target is traced back through the earlier steps, to the base revision or to the step that
// inserted it. From there it's followed through the steps that its author missed, and then through
// the correction's own, as they were applied.
part proofs/corrections

import ./edits { AtBar, AtNote, BarMeter, NewLength, NewNote, Place, Split, Step }
import ./meaning { is_first_overflow, is_possible, is_true_obstacle }
import ./origins {
  bar_origin, holds_gap, holds_note, is_meant_bar, is_meant_bar_gap, is_meant_correction,
  is_meant_correction_step, is_meant_note, is_meant_note_gap, is_same_note, voids_correction_step,
}
import ./refusals { Refusal, StepRefusal }
import ./score { Score }
import ./staff { Staff, staff_after }
import ./targets { Target, bar_target, retarget, targets_of }
import ./tombstones { PlacedStep, Tombstones }

// A target in the base revision, and where it is now, unless it has been deleted or split.
data Followed { was: Target, now: Target? }

data LostTarget { was: Target, reason: Refusal }

// What has become of all that a correction names in its base revision.
pub type Tracker {
  followed: List<Followed>,
  losses: List<LostTarget> = [],  // earliest first
  pub readonly missed: ProofOnly<List<Step>> = proof_only([]),
  pub readonly revisions: ProofOnly<List<Size>> = proof_only([]),  // that of each missed step
}
  claim @revisions.size == @missed.size
  claim every loss in @losses { is_truly_lost(loss, @missed, @revisions) }
  claim every target in @followed {
    if target.now is some(now) { is_meant(target.was, now, [], @missed) }
  }

pub fn Tracker.new(sent: [Step]) -> Tracker {
  claim result.missed == [] and result.revisions == []

  var found = List<Target>()
  for index, step in sent {
    for target in targets_of(step) {
      if target.origin(sent[..index]) is some(was) { found.push_unique(was) }
    }
  }

  Tracker { followed: found.map(was => Followed { was, now: was }) }
}

// Call this with each step since the base revision, in order.
pub fn Tracker.follow(edit self, applied: PlacedStep, revision: Size) {
  claim @missed == old @missed + [applied.action] and @revisions == old @revisions + [revision]

  spec earlier = @missed
  spec earlier_revisions = @revisions
  @missed = proof_only(@missed + [applied.action])
  @revisions = proof_only(@revisions + [revision])

  // This runs for every step that was missed, so it skips the bars in which nothing can move.
  (first_bar, last_bar) = match applied.action {
    :insert_bar(BarMeter { bar, .. }) | :delete_bar(AtBar { bar }) => (bar, Int.max_value())
    :split_bar(Split { at, .. }) => (at.bar, Int.max_value())
    :insert_note(NewNote { at, .. }) | :delete_note(AtNote { at }) => (at.bar, Int(at.bar))
    :set_meter(_) | :set_pitch(_) | :set_length(_) | :add_slur(_) | :remove_slur(_) => return
  }

  for index, edit target in @followed {
    invariant every i in 0..index {
      if @followed[i].now is some(now) { is_meant(@followed[i].was, now, [], @missed) }
    }

    now = target.now else continue
    if not (first_bar <= now.at.bar <= last_bar) { continue }
    proof passes_missed_step(target.was, now, earlier, applied)
    proof is_newly_lost(target.was, now, earlier, earlier_revisions, applied, revision)
    target.now = now.after(applied)
    if target.now is none {
      @losses.push(LostTarget {
        was: target.was,
        reason: Refusal.lost_to(applied.action, revision),
      })
    }
  }
}

// The steps as they were applied, and what they left.
pub data Corrected { steps: List<PlacedStep>, score: Score, tombstones: Tombstones }

pub fn Tracker.correct(self, sent: [Step], latest: Score, take counted: Tombstones) -> Corrected
    fails StepRefusal {
  // **Each step lands where it was aimed,** and the new score is what those steps make.
  claim if succeeds { is_meant_correction(sent, actions_of(result.steps), @missed) }
  claim if succeeds {
    staff_after(latest.staff, actions_of(result.steps)) == result.score.staff
  }

  // **A refusal names the first step that fails,** with a true reason.
  claim if fails refusal {
    any done: List<PlacedStep> {
      is_fair_after(actions_of(done), refusal, sent, latest.staff, @missed, @revisions)
    }
  }

  var draft = copy latest.staff, applied = List<PlacedStep>()
  for step in 0..sent.size {
    invariant is_meant_correction(sent[..step], actions_of(applied), @missed)
    invariant staff_after(latest.staff, actions_of(applied)) == draft

    placed = @transform(sent[step], sent[..step], applied) catch reason {
      fail StepRefusal { step, reason }
    }

    draft.apply(placed.action) catch reason { fail StepRefusal { step, reason } }
    proof lands_one_more(sent[..step], actions_of(applied), @missed, sent[step], placed.action)
    applied.push(counted.apply(placed))
  }

  corrected = Score.of(draft) catch overfull {
    fail StepRefusal {
      step: last_to_fill(overfull.bar, applied),
      reason: :overflow(overfull.figures),
    }
  }

  Corrected { steps: applied, score: corrected, tombstones: counted }
}

// `earlier` is the steps before this one as they were sent, and `applied` is as they were applied.
fn Tracker.transform(self, step: Step, earlier: [Step], applied: [PlacedStep]) -> PlacedStep
    fails Refusal {
  proved require is_meant_correction(earlier, actions_of(applied), @missed)
  claim if succeeds {
    is_meant_correction_step(step, result.action, earlier, @missed + actions_of(applied))
  }

  claim if fails reason { is_lost_step(reason, step, earlier, @missed, @revisions) }

  if not @losses.is_empty() {
    named = targets_of(step).map(target => target.origin(earlier))
    if @losses.first_where(it => named.has(it.was)) is some(loss) { fail loss.reason }
  }

  var placed = PlacedStep { action: step }
  _ = retarget(edit placed, target => @locate(target, earlier, applied))  // None is lost by now.
  placed
}

fn Tracker.locate(self, target: Target, earlier: [Step], applied: [PlacedStep]) -> Target {
  proved require is_meant_correction(earlier, actions_of(applied), @missed)
  claim is_meant(target, result, earlier, @missed + actions_of(applied))
  decreases earlier.size

  if earlier.is_empty() {
    found = @followed.first_where(it => it.was == target) else panic("each target is followed")
    return found.now else panic("a step whose target is lost has been refused")
  }

  last = earlier.size - 1
  spec since = @missed + actions_of(applied[..last])
  proof splits_last(earlier, applied, @missed)
  was = target.before(earlier[last]) else {
    proof finds_own_insertion(target, earlier[..last], since, earlier[last], applied[last].action)
    return target.moved_to(earlier[last], applied[last].action)
  }

  // allow(deep-input): a correction has at most 256 steps.
  now = @locate(was, earlier[..last], applied[..last])
  proof passes_own_step(target, was, now, earlier[..last], since, earlier[last], applied[last])
  if target.half_of(earlier[last]) is some(half) {
    return now.half_after(applied[last].action, half)
  }

  now.after(applied[last]) else panic("a step can't name what an earlier one deleted")
}

// Returns the last step that inserted a note into the bar, set a length in it or set its meter. A
// split sets the meter of both halves.
fn last_to_fill(overfull: Size, applied: [PlacedStep]) -> Size {
  var target = bar_target(overfull)
  for index, step in reverse applied {
    if fills(step.action, target.at.bar) { return index }
    target = target.before(step.action) else break
  }

  panic("a bar is overfull only if a step has filled it")
}

fn fills(step: Step, filled: Size) -> Bool {
  match step {
    :set_meter(BarMeter { bar, .. }) => bar == filled
    :insert_note(NewNote { at, .. }) | :set_length(NewLength { at, .. }) => at.bar == filled
    :split_bar(Split { at, .. }) => at.bar == filled or at.bar + 1 == filled
    else => false
  }
}

// ## Terms for the claims

pub spec fn actions_of(steps: [PlacedStep]) -> [Step] { steps.map(step => step.action) }

// The steps before the refused one apply as `done`, and that one can't. For an overflow, all of
// them apply, and leave a bar overfull. This doesn't say which step an overflow is blamed on.
pub spec fn is_fair_after(
  done: [Step],
  refusal: StepRefusal,
  sent: [Step],
  latest: Staff,
  missed: [Step],
  revisions: [Size],
) -> Bool {
  StepRefusal { step, reason } = refusal
  draft = staff_after(latest, done) else return false
  if reason is :overflow(figures) {
    return is_meant_correction(sent, done, missed)
      and any bar: Size { is_first_overflow(bar, figures, draft.bars) }
  }

  if step >= sent.size or not is_meant_correction(sent[..step], done, missed) { return false }
  is_lost_step(reason, sent[step], sent[..step], missed, revisions) or any action: Step {
    is_meant_correction_step(sent[step], action, sent[..step], missed + done)
      and not is_possible(action, draft.bars, draft.slurs)
      and is_true_obstacle(reason, action, draft.bars, draft.slurs)
  }
}

// A missed step, of the revision that the reason gives, deleted or split what this one names.
spec fn is_lost_step(
  reason: Refusal,
  step: Step,
  own: [Step],
  missed: [Step],
  revisions: [Size],
) -> Bool {
  any i in 0..missed.size {
    voids_correction_step(missed[i], step, own, missed[..i])
      and reports(reason, missed[i], revisions.get(i))
  }
}

spec fn reports(reason: Refusal, applied: Step, revision: Size?) -> Bool {
  match (reason, applied) {
    (:bar_deleted(told), :delete_bar(_))
      | (:note_deleted(told), :delete_note(_))
      | (:bar_split(told), :split_bar(_)) => revision == told.revision
    else => false
  }
}
