// How an edit is written to the history and read back. Each of its steps has a count, which is its
// `trailing_tombstones`. Only `append` and `read_steps` know where to find that:
// - A single edit's is in its Entry.
// - A correction's are in `step_counts`, since a list in each Entry would make single edits larger.
// - Older servers saved none, so theirs read as 0. That's right for an insertion, which counts as
//   made from the revision just before it. For a deletion, a replay puts the count in `recounts`.
part of state

// An edit as it was applied, after it was transformed.
pub data Entry { author: Name, id: Name, action: Edit, digest: u64, trailing_tombstones: Size = 0 }

Entry is store.Row { trailing_tombstones as "deleted_after" }

type History = store.Table<Revision, Entry>

// Adds the next revision. `counts` has one for each step.
fn State.append(edit self, author: Name, id: Name, take action: Edit, take counts: List<Size>) {
  revision = @revision() + 1
  digest = xxh.xxh64("{@digest(@revision())} {author} {id} {json.encode(action)}")
  if action is :correction(_) {
    @history.insert(revision, Entry { author, id, action, digest })
    @step_counts.insert(revision, counts)
  } else {
    @history.insert(revision, Entry { author, id, action, digest, trailing_tombstones: counts[0] })
  }
}

// Puts a revision's steps in `steps`. A walk over the history reuses that list, since making one
// for each single edit would slow it by a quarter.
fn State.read_steps(
  self,
  revision: Revision,
  take entry: Entry,
  recounts: [u32],
  edit steps: List<PlacedStep>,
) {
  claim actions_of(steps) == steps_of((old entry).action)

  steps.clear()
  if entry.action is :correction(correction) {
    counts = @step_counts.get(revision) else panic("a correction was saved without its counts")
    for index, action in correction.steps {
      invariant actions_of(steps) == correction.steps[..index]

      steps.push(PlacedStep { action, trailing_tombstones: counts[index] })
    }
  } else {
    count = recounts.get(revision).map(recount => Size(recount)) else entry.trailing_tombstones
    steps.push(PlacedStep { action: entry.action.only_step(), trailing_tombstones: count })
  }
}

// The steps that a walk has passed, and the revision of each, for a visitor's invariant to refer
// to.
type Passed {
  steps: ProofOnly<List<Step>> = proof_only([]),
  revisions: ProofOnly<List<Revision>> = proof_only([]),
}

// Calls `visit` with each step since the base, in order, and with the revision that it's in.
inline fn State.each_step_since<E>(
  self,
  base: Revision,
  edit passed: Passed,
  visit: fn(PlacedStep, Revision) fails E,
) fails E {
  proved require base <= @revision() and passed.steps == [] and passed.revisions == []

  recounts = @loaded().recounts
  var saved = List<PlacedStep>()
  spec var done: Int = base
  for row in @history.all().after(base) {
    invariant if is_sound(@history) {
      base <= done <= @revision()
        and has_rows_after(_rest.rows_left(), @history, done)
        and passed.steps == steps_between(@history, base, done)
        and passed.revisions == revisions_between(@history, base, done)
    }

    @read_steps(row.key(), row.value(), recounts.value, edit saved)
    prove if is_sound(@history) {
      row.key() == done + 1
        and done < @revision()
        and actions_of(saved) == steps_in(@history, done + 1)
    }

    spec earlier = passed
    for index, applied in saved {
      invariant passed.steps == earlier.steps + actions_of(saved)[..index]
      invariant passed.revisions == earlier.revisions + repeated(row.key(), index)

      visit(applied, row.key())
      passed.steps = proof_only(passed.steps + [applied.action])
      passed.revisions = proof_only(passed.revisions + [row.key()])
    }

    spec done += 1
  }

  prove if is_sound(@history) { done == @revision() }
}
