// Works out the Cache from the history, in no more memory than it took before the server stopped.
part of state

// Returns none if an edit in the history doesn't apply.
pub fn State.replay_history(self) -> Cache? {
  claim if is_sound(@history) { result?.score.value.staff == staff_at(@history, @revision()) }

  var rebuilt = Score.new(), counted = Tombstones.new(), recounts = List<u32>()
  spec var done = 0
  for row in @history.all() {
    invariant if is_sound(@history) {
      0 <= done <= @revision()
        and has_rows_after(_rest.rows_left(), @history, done)
        and staff_at(@history, done) == rebuilt.staff
    }

    proof earlier_revisions_replay(@history, done + 1, @revision())
    entry = row.value()
    rebuilt.apply(entry.action) catch _ { return none }
    @each_step(row.key(), entry, [], (_, applied) => {
      recount = counted.apply(applied).trailing_tombstones
      if recount != applied.trailing_tombstones {
        recounts.grow_to(row.key(), 0)  // The entries that this skips are old too, and rightly 0.
        recounts.push(u32(recount))
      }
    })

    spec done += 1
  }

  Cache.packed(rebuilt, counted, recounts)
}

// A server that had nearly filled its memory has to start again under the same limit. But a replay
// would take more than the running server did, in two ways:
// - Spare room. What a change freezes is copied at its exact size, but in a replay a Frozen keeps
//   the spare room in its lists, which can be half of them. So wherever a bar's notes or counts are
//   edited or decoded, they're trimmed by `shrink_to_fit`.
// - Holes. The bars that are left are scattered among the places of those that were deleted, and
//   all of that counts as memory in use. So each `pack` encodes what it holds, frees the originals,
//   and then decodes them side by side. Only that needs Bar and Tombstones to be Bytes.
//
// test/out_of_memory.py checks both.
fn Cache.packed(take rebuilt: Score, take counted: Tombstones, take recounts: List<u32>) -> Cache {
  claim result.score.value == old rebuilt

  rebuilt.pack()
  counted.pack()
  recounts.shrink_to_fit()
  Cache { score: Frozen.of(rebuilt), tombstones: Frozen.of(counted), recounts: Frozen.of(recounts) }
}
