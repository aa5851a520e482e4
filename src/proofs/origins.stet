part of origins

// No two notes have one origin, and no two bars are the same part of one. So only one can be the
// one that an author was looking at.
pub proof fn origins_are_unique(one: Spot, other: Spot, steps: [Step]) {
  claim if bar_origin(one.bar, steps) is some(was)
      and bar_origin(other.bar, steps) == was
      and bar_part(one.bar, steps) == bar_part(other.bar, steps) {
    one.bar == other.bar
  }

  claim if note_origin(one, steps) is some(was) and note_origin(other, steps) == was {
    one == other
  }

  last = steps.last() else return
  earlier = steps[..steps.size - 1]
  if (bar_before(one.bar, last), bar_before(other.bar, last)) is (some(first), some(second)) {
    origins_are_unique(Spot { ..one, bar: first }, Spot { ..other, bar: second }, earlier)
  }

  if (note_before(one, last), note_before(other, last)) is (some(first), some(second)) {
    origins_are_unique(first, second, earlier)
  }
}

// What's true of one step is true of the whole way from the original edit.
pub proof fn meaning_chains(
  original: Step,
  action: Step,
  moved: Step,
  missed: [Step],
  applied: Step,
) {
  require is_meant_single_edit(original, action, missed),
    is_meant_single_edit(action, moved, [applied])
  claim is_meant_single_edit(original, moved, missed + [applied])
}

pub proof fn loss_chains(original: Step, action: Step, missed: [Step], applied: Step) {
  require is_meant_single_edit(original, action, missed), voids_single_edit(applied, action, [])
  claim voids_single_edit(applied, original, missed)
}
