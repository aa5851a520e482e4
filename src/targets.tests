import ./helpers { step_of }
import ./transform { transform }

// Tries each step that can move a position, at each place in a small score.
fn any_move() -> Step {
  bar = each(0..2)
  step_of(match each(0..5) {
    0 => "insert_bar {bar} 4/4"
    1 => "delete_bar {bar}"
    2 => "insert_note {bar}.{each(0..2)} C4 1/4"
    3 => "split_bar {bar}.{each(0..2)} 2/4 2/4"
    else => "delete_note {bar}.{each(0..2)}"
  })
}

test "a step that's aimed at its own targets is the same step" (step: Step) {
  (first, last) = targets_of(step)
  expect aimed_at(step, first.at, last.at) == step
}

test "a target moves as a single edit does" {
  pending = PlacedStep { action: any_move(), trailing_tombstones: each(0, 1) }
  applied = PlacedStep { action: any_move() }
  (first, last) = targets_of(pending.action)
  target = Target { ..first, trailing_tombstones: pending.trailing_tombstones }
  followed = if last.after(applied) is none { none } else { target.after(applied) }
  expect transform(pending, applied) == followed.map(now => PlacedStep {
    action: aimed_at(pending.action, now.at, now.at),
    trailing_tombstones: now.trailing_tombstones,
  })
}

test "tracing a target back and then following it finds it again" {
  target = targets_of(any_move()).0
  action = any_move()
  match target.before(action) {
    some(was) if target.half_of(action) is some(half) =>
      expect was.half_after(action, half) == target
    some(was) => expect was.after(PlacedStep { action }) == target
    none => expect target.moved_to(action, action) == target
  }
}

test "a gap is traced back with the note that it's directly before" {
  own = [step_of("delete_note 0.0"), step_of("insert_note 0.0 C4 1/4")]
  expect targets_of(step_of("insert_note 0.0 D4 1/4")).0.origin(own) is none
  expect targets_of(step_of("insert_note 0.1 D4 1/4")).0.origin(own)?.at.note == 1
}
