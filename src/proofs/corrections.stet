part of corrections

spec fn is_meant(was: Target, now: Target, own: [Step], since: [Step]) -> Bool {
  now.kind == was.kind and match was.kind {
    :bar => is_meant_bar(was.at.bar, now.at.bar, own, since)
    :note =>
      is_meant_note(was.at, now.at, own, since) and is_meant_note_gap(was.at, now.at, own, since)
    :bar_gap => is_meant_bar_gap(was.at.bar, now.at.bar, own, since)
    :note_gap => is_meant_note_gap(was.at, now.at, own, since)
  }
}

proof fn passes_missed_step(was: Target, now: Target, missed: [Step], applied: PlacedStep) {
  require is_meant(was, now, [], missed)
  claim if now.after(applied) returns some(next) {
    is_meant(was, next, [], missed + [applied.action])
  }
}

proof fn passes_own_step(
  target: Target,
  was: Target,
  now: Target,
  own: [Step],
  since: [Step],
  sent: Step,
  applied: PlacedStep,
) {
  require is_meant(was, now, own, since)
  claim if target.before(sent) returns some(traced)
      and traced == was
      and target.half_of(sent) returns none
      and now.after(applied) returns some(next) {
    is_meant(target, next, own + [sent], since + [applied.action])
  }
}

proof fn finds_own_insertion(
  target: Target,
  own: [Step],
  since: [Step],
  sent: Step,
  applied: Step,
) {
  require is_meant_correction_step(sent, applied, own, since)
  claim if target.before(sent) returns none and target.moved_to(sent, applied) returns next {
    is_meant(target, next, own + [sent], since + [applied])
  }
}

proof fn lands_one_more(own: [Step], applied: [Step], missed: [Step], sent: Step, moved: Step) {
  require is_meant_correction(own, applied, missed),
    is_meant_correction_step(sent, moved, own, missed + applied)
  claim is_meant_correction(own + [sent], applied + [moved], missed)
}

proof fn splits_last(own: [Step], applied: [PlacedStep], missed: [Step]) {
  require own.size > 0,
    applied.size == own.size,
    is_meant_correction(own, actions_of(applied), missed)

  spec last = own.size - 1
  spec before = actions_of(applied[..last])
  claim is_meant_correction(own[..last], before, missed)
  claim is_meant_correction_step(own[last], applied[last].action, own[..last], missed + before)
  claim own == own[..last] + [own[last]]
  claim missed + actions_of(applied) == missed + before + [applied[last].action]
}

// ## Deleted targets

spec fn voids_target(applied: Step, was: Target, missed: [Step]) -> Bool {
  match applied {
    :delete_bar(AtBar { bar }) => match was.kind {
      :bar => bar_origin(bar, missed) == was.at.bar
      :note => holds_note(bar, was.at, missed)
      :bar_gap => false
      :note_gap => holds_gap(bar, was.at, missed)
    }
    :split_bar(Split { at, .. }) => was.kind is :bar and bar_origin(at.bar, missed) == was.at.bar
    :delete_note(AtNote { at }) => was.kind is :note and is_same_note(was.at, at, missed)
    else => false
  }
}

spec fn is_truly_lost(loss: LostTarget, missed: [Step], revisions: [Size]) -> Bool {
  any i in 0..missed.size {
    voids_target(missed[i], loss.was, missed[..i])
      and reports(loss.reason, missed[i], revisions.get(i))
  }
}

proof fn is_newly_lost(
  was: Target,
  now: Target,
  missed: [Step],
  revisions: [Size],
  applied: PlacedStep,
  revision: Size,
) {
  require is_meant(was, now, [], missed), revisions.size == missed.size

  spec loss = LostTarget { was, reason: Refusal.lost_to(applied.action, revision) }
  claim if now.after(applied) returns none {
    is_truly_lost(loss, missed + [applied.action], revisions + [revision])
  }
}
