// Decides a new edit. It's brought up to date and tried on a copy of the latest score, and if it
// applies, that becomes the next revision.
part of state

fn State.decide(edit self, author: Name, submission: Submission) -> Outcome {
  claim if (old self).is_valid() { @is_valid() }
  claim if (old self).is_valid() {
    is_fair_outcome(result, author, submission, old @history, @history)
  }

  Submission { id, base, action } = submission
  if base > @revision() { return :refused(:no_such_revision) }
  accepted = if action is :correction(correction) {
    @try_correction(correction.steps, base) catch refusal { return :refused_step(refusal) }
  } else {
    @try_single_edit(action.only_step(), base) catch reason { return :refused(reason) }
  }

  :applied(@add_revision(author, id, accepted))
}

// An edit as it applies to the latest score, and what it leaves.
data Accepted { action: Edit, counts: List<Size>, score: Score, tombstones: Tombstones }

fn State.add_revision(edit self, author: Name, id: Name, take accepted: Accepted) -> Revision {
  proved require if @is_valid() { @leads_to(accepted) }
  claim if (old self).is_valid() { @is_valid() }

  spec before = @history
  Accepted { action, counts, score: edited, tombstones: counted } = take accepted
  @cache.put(cache_key, Cache {
    ..@loaded(),
    score: Frozen.of(edited),
    tombstones: Frozen.of(counted),
  })

  @append(author, id, action, counts)
  proof later_rows_are_ignored(before, @history, before.size())
  @revision()
}

fn State.try_single_edit(self, sent: Step, base: Revision) -> Accepted fails Refusal {
  proved require base <= @revision()
  claim if @is_valid() and succeeds {
    @leads_to(result)
      and result.action is not :correction(_)
      and single_edit_lands_as(result.action.only_step(), sent, base, @history)
  }

  claim if @is_valid() and fails reason { is_fair_to_single_edit(reason, sent, base, @history) }

  placed = @bring_up_to_date(sent, base)
  var edited = @score().into_owned(), counted = @loaded().tombstones.into_owned()
  edited.apply_step(placed.action)
  PlacedStep { action, trailing_tombstones } = counted.apply(placed)
  Accepted {
    action: Edit.of(action),
    counts: [trailing_tombstones],
    score: edited,
    tombstones: counted,
  }
}

// Transforms a single edit past each step since its base.
fn State.bring_up_to_date(self, sent: Step, base: Revision) -> PlacedStep fails Refusal {
  proved require base <= @revision()
  claim if is_sound(@history) and succeeds { is_up_to_date(result.action, sent, base, @history) }
  claim if is_sound(@history) and fails reason { is_true_loss(reason, sent, base, @history) }

  spec seen = staff_at(@history, base)
  var pending = PlacedStep { action: sent }, passed = Passed {}
  @each_step_since(base, edit passed, (applied, revision) => {
    invariant keeps_aim(pending.action, sent, seen, passed.steps)

    spec before = pending.action
    if not transform(edit pending, applied) {
      proof origins.loss_chains(sent, before, passed.steps, applied.action)
      fail Refusal.lost_to(applied.action, revision)
    }

    proof aim_chains(sent, before, pending.action, seen, passed.steps, applied.action)
  })

  proof missed_steps_replay(@history, base, @revision())
  pending
}

fn State.try_correction(self, sent: Steps, base: Revision) -> Accepted fails StepRefusal {
  proved require base <= @revision()
  claim if @is_valid() and succeeds {
    @leads_to(result)
      and result.action is :correction(applied)
      and is_meant_correction(sent, applied.steps, steps_between(@history, base, @revision()))
  }

  claim if @is_valid() and fails refusal { is_fair_to_correction(refusal, sent, base, @history) }

  corrected = @track(sent, base).correct(sent, @score().value, @loaded().tombstones.into_owned())
  Accepted {
    action: :correction(Correction { steps: Steps(corrected.steps.map(step => step.action)) }),
    counts: corrected.steps.map(step => step.trailing_tombstones),
    score: corrected.score,
    tombstones: corrected.tombstones,
  }
}

// Follows all of a correction's targets in one pass over the history, which may be long.
fn State.track(self, sent: [Step], base: Revision) -> Tracker {
  proved require base <= @revision()
  claim if is_sound(@history) { result.missed == steps_between(@history, base, @revision()) }
  claim if is_sound(@history) {
    result.revisions == revisions_between(@history, base, @revision())
  }

  var tracker = Tracker(sent), passed = Passed {}
  @each_step_since(base, edit passed, (applied, revision) => {
    invariant tracker.missed == passed.steps and tracker.revisions == passed.revisions

    tracker.follow(applied, revision)
  })

  tracker
}
