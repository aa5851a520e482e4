part of staff

// No step moves two notes to one place, so it can't make two slurs the same.
proof fn slurs_stay_distinct(slurs: [Slur], applied: Step) {
  require slurs.all_distinct(slur => slur)
  require every slur in slurs { follow_slur(slur, applied) returns _ }
  claim slurs.filter_map(slur => follow_slur(slur, applied)).all_distinct(slur => slur)

  last = slurs.last() else return
  earlier = slurs[..slurs.size - 1]
  slurs_stay_distinct(earlier, applied)
  if follow_slur(last, applied) is some(moved) {
    prove every slur in earlier { follow_slur(slur, applied) != moved }
    distinct_push(earlier.filter_map(slur => follow_slur(slur, applied)), moved, slur => slur)
  }
}

pub proof fn earlier_steps_apply(start: Staff, steps: [Step], count: Int) {
  require 0 <= count <= steps.size
  claim if staff_after(start, steps) is not none { staff_after(start, steps[..count]) is not none }

  if count < steps.size { earlier_steps_apply(start, steps[..steps.size - 1], count) }
}

proof fn split_keeps_notes(action: Step, before: [Frozen<Bar>], after: [Frozen<Bar>]) {
  require is_carried_out(action, before, after)
  claim if action is :split_bar(_) { notes_of(after) == notes_of(before) }

  :split_bar(Split { at, .. }) = action else return
  if at.bar < before.size - 1 {
    split_keeps_notes(action, before[..before.size - 1], after[..after.size - 1])
  }
}
