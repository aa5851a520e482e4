// How an edit is written to the history and read back. Each of its steps has a count, which is its
// `trailing_tombstones`. Only `append` and `each_step` know where to find that:
// - A single edit's is in its Entry.
// - A correction's are in `step_counts`, since a list in each Entry would make single edits larger.
// - Older servers saved none, so theirs read as 0. That's right for an insertion, which counts as
//   made from the revision just before it. For a deletion, a replay puts the count in `recounts`.
part of state

// An edit as it was applied, after it was transformed.
pub data Entry { author: Name, id: Name, action: Edit, digest: u64, trailing_tombstones: Size = 0 }

Entry is store.Row { trailing_tombstones as "deleted_after" }

type History = store.Table<Revision, Entry>

// Adds the next revision. `counts` has one for each step.
fn State.append(edit self, author: Name, id: Name, take action: Edit, take counts: List<Size>) {
  revision = @revision() + 1
  digest = xxh.xxh64("{@digest(@revision())} {author} {id} {json.encode(action)}")
  if action is :correction(_) {
    @history.insert(revision, Entry { author, id, action, digest })
    @step_counts.insert(revision, counts)
  } else {
    @history.insert(revision, Entry { author, id, action, digest, trailing_tombstones: counts[0] })
  }
}

// Calls `visit` with each of a revision's steps and its index. Making a list of them would slow a
// walk over the history by a quarter.
inline fn State.each_step<E>(
  self,
  revision: Revision,
  entry: Entry,
  recounts: [u32],
  visit: fn(Int, PlacedStep) fails E,
) fails E {
  match entry.action {
    :correction(Correction { steps }) => {
      counts = @step_counts.get(revision) else panic("a correction was saved without its counts")
      for index, action in steps {
        visit(index, PlacedStep { action, trailing_tombstones: counts[index] })
      }
    }
    single => {
      count = recounts.get(revision).map(recount => Size(recount)) else entry.trailing_tombstones
      visit(0, PlacedStep { action: single.only_step(), trailing_tombstones: count })
    }
  }
}

// The steps that a walk has passed, and the revision of each. It's only for a caller's invariant.
type Passed {
  steps: ProofOnly<List<Step>> = proof_only([]),
  revisions: ProofOnly<List<Revision>> = proof_only([]),
}

fn Passed.add(edit self, applied: PlacedStep, revision: Revision) {
  @steps = proof_only(@steps + [applied.action])
  @revisions = proof_only(@revisions + [revision])
}

// Calls `visit` with each step since the base, in order, and with the revision that it's in.
inline fn State.each_step_since<E>(
  self,
  base: Revision,
  edit passed: Passed,
  visit: fn(PlacedStep, Revision) fails E,
) fails E {
  proved require base <= @revision() and passed.steps == [] and passed.revisions == []

  recounts = @loaded().recounts
  var done = base  // Counting is quicker than reading each row's key.
  for row in @history.all().after(base) {
    invariant if is_sound(@history) {
      base <= done <= @revision()
        and has_rows_after(_rest.rows_left(), @history, done)
        and passed.steps == steps_between(@history, base, done)
        and passed.revisions == revisions_between(@history, base, done)
    }

    revision = Revision(done + 1)
    entry = row.value()
    spec steps = steps_of(entry.action)
    prove if is_sound(@history) {
      revision <= @revision() and @history.row(revision) is not none
    }

    prove if is_sound(@history) {
      row.key() == revision and steps == steps_in(@history, revision)
    }

    spec earlier = passed
    @each_step(revision, entry, recounts.value, (index, applied) => {
      invariant passed.steps == earlier.steps + steps[..index]
      invariant passed.revisions == earlier.revisions + repeated(revision, index)

      visit(applied, revision)
      passed.add(applied, revision)
    })

    done = revision
  }

  prove if is_sound(@history) { done == @revision() }
}
