// Brings a correction up to date, and tries it on the latest score.
//
// Each target is traced back through the correction's earlier steps, to the base revision or to the
// step that inserted it. From there it's followed as a single edit would be: through the steps that
// its author missed, and then through the correction's own, as they were applied.
import ./edits { AtBar, AtNote, BarMeter, NewLength, NewNote, Place, Step }
import ./refusals { Refusal, StepRefusal }
import ./score { Score }
import ./targets { Target, aimed_at, targets_of }
import ./tombstones { PlacedStep, Tombstones }

// A target in the base revision, and where it is now, unless it has been deleted.
data Followed { was: Target, now: Target? }

data Loss { was: Target, reason: Refusal }

// What has become of all that a correction names in its base revision.
pub type Tracker {
  followed: List<Followed>,
  losses: List<Loss> = [],  // earliest first
}

pub fn Tracker.new(sent: [Step]) -> Tracker {
  var origins = List<Target>()
  for index, step in sent {
    (first, last) = targets_of(step)
    if first.origin(sent[..index]) is some(was) { origins.push_unique(was) }
    if last.origin(sent[..index]) is some(was) { origins.push_unique(was) }
  }

  Tracker { followed: origins.map(was => Followed { was, now: was }) }
}

// Call this with each step since the base revision, in order.
pub fn Tracker.follow(edit self, applied: PlacedStep, revision: Size) {
  // This runs for every step that was missed, so it skips the bars in which nothing can move.
  (first_bar, last_bar) = match applied.action {
    :insert_bar(BarMeter { bar, .. }) | :delete_bar(AtBar { bar }) => (bar, Int.max_value())
    :insert_note(NewNote { at, .. }) | :delete_note(AtNote { at }) => (at.bar, Int(at.bar))
    :set_meter(_) | :set_pitch(_) | :set_length(_) | :add_slur(_) | :remove_slur(_) => return
  }

  for edit target in @followed {
    now = target.now else continue
    if not (first_bar <= now.at.bar <= last_bar) { continue }
    target.now = now.after(applied)
    if target.now is none {
      @losses.push(Loss { was: target.was, reason: Refusal.deleted_by(applied.action, revision) })
    }
  }
}

// The steps as they were applied, and what they left.
pub data Corrected { steps: List<PlacedStep>, score: Score, tombstones: Tombstones }

pub fn Tracker.correct(self, sent: [Step], latest: Score, take counted: Tombstones) -> Corrected
    fails StepRefusal {
  var draft = copy latest.staff, applied = List<PlacedStep>()
  for step in 0..sent.size {
    placed = @transform(sent[step], sent[..step], applied) catch reason {
      fail StepRefusal { step, reason }
    }

    draft.apply(placed.action) catch reason { fail StepRefusal { step, reason } }
    applied.push(counted.apply(placed))
  }

  corrected = Score.of(draft) catch overfull {
    fail StepRefusal {
      step: last_to_fill(overfull.bar, applied),
      reason: :overflow(overfull.figures),
    }
  }

  Corrected { steps: applied, score: corrected, tombstones: counted }
}

// `earlier` is the steps before this one as they were sent, and `applied` is as they were applied.
fn Tracker.transform(self, step: Step, earlier: [Step], applied: [PlacedStep]) -> PlacedStep
    fails Refusal {
  (first, last) = targets_of(step)
  origins = [first.origin(earlier), last.origin(earlier)]
  if @losses.first_where(it => origins.has(it.was)) is some(loss) { fail loss.reason }

  Target { at, deleted_after, .. } = @locate(first, earlier, applied)
  PlacedStep { action: aimed_at(step, at, @locate(last, earlier, applied).at), deleted_after }
}

fn Tracker.locate(self, target: Target, earlier: [Step], applied: [PlacedStep]) -> Target {
  decreases earlier.size

  if earlier.is_empty() {
    found = @followed.first_where(it => it.was == target) else panic("each target is followed")
    return found.now else panic("a step whose target is lost has been refused")
  }

  last = earlier.size - 1
  was = target.before(earlier[last]) else return target.moved_to(applied[last].action)
  @locate(was, earlier[..last], applied[..last]).after(applied[last])
    else panic("a step can't name what an earlier one deleted")
}

// Returns the last step that inserted a note into the bar, set a length in it or set its meter.
fn last_to_fill(overfull: Size, applied: [PlacedStep]) -> Size {
  var target = Target { kind: :bar, at: Place { bar: overfull, note: 0 } }
  for index, step in reverse applied {
    if bar_filled_by(step.action) == target.at.bar { return index }
    target = target.before(step.action) else break
  }

  panic("a bar is overfull only if a step has filled it")
}

fn bar_filled_by(step: Step) -> Size? {
  match step {
    :set_meter(BarMeter { bar, .. }) => bar
    :insert_note(NewNote { at, .. }) | :set_length(NewLength { at, .. }) => at.bar
    else => none
  }
}
