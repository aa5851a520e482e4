import ./helpers { step_of }
import ./transform { transform }

// Tries each step that can move a position, at each place in a small score.
fn any_move() -> Step {
  bar = each(0..2)
  step_of(match each(0..5) {
    0 => "insert_bar {bar} 4/4"
    1 => "delete_bar {bar}"
    2 => "insert_note {bar}.{each(0..2)} C4 1/4"
    3 => "split_bar {bar}.{each(0..2)} 2/4 2/4"
    else => "delete_note {bar}.{each(0..2)}"
  })
}

fn placed_targets(step: PlacedStep) -> List<Target> {
  targets_of(step.action).map(it => Target { ..it, trailing_tombstones: step.trailing_tombstones })
}

test "a step that's aimed at its own targets is the same step" (action: Step) {
  var same = PlacedStep { action }, asked = List<Target>()
  is_kept = retarget(edit same, target => {
    asked.push(target)
    target
  })

  expect is_kept and same == PlacedStep { action }
  expect Set.of(asked) == Set.of(targets_of(action))
}

test "a step moves just as its targets do, and is lost with any of them" {
  var pending = PlacedStep { action: any_move(), trailing_tombstones: each(0, 1) }
  applied = PlacedStep { action: any_move() }
  followed = placed_targets(pending).map(target => target.after(applied))
  if transform(edit pending, applied) {
    expect followed == placed_targets(pending).map(target => some(target))
  } else {
    expect followed.any(target => target is none)
  }
}

test "tracing a target back and then following it finds it again" {
  target = targets_of(any_move())[0]
  action = any_move()
  match target.before(action) {
    some(was) if target.half_of(action) is some(half) =>
      expect was.half_after(action, half) == target
    some(was) => expect was.after(PlacedStep { action }) == target
    none => expect target.moved_to(action, action) == target
  }
}

test "a gap is traced back with the note that it's directly before" {
  own = [step_of("delete_note 0.0"), step_of("insert_note 0.0 C4 1/4")]
  expect targets_of(step_of("insert_note 0.0 D4 1/4"))[0].origin(own) is none
  expect targets_of(step_of("insert_note 0.1 D4 1/4"))[0].origin(own)?.at.note == 1
}
