// A start replays the history into a Cache, and the first edit moves that into the store. A start
// can't do that itself, since a store that has no room may refuse every change, and clients still
// have to be sent the score. So until then, the cache waits here.
import server/rules
import ./protocol { Revision }
import ./score { Score }
import ./state { Cache, database }

pub shared port Startup = Replayed { waiting, forget }

pub type Replayed { cache: Cache? }

// Call this once the store is open. A long history takes seconds, which is too long for a change.
pub fn replay() -> Replayed {
  cache = database.state().replay_history() else panic("an edit in the history no longer applies")
  Replayed { cache }
}

fn Replayed.waiting(self) -> Cache? { @cache }

fn Replayed.forget(edit self) { @cache = none }

// Call this before each change that submits an edit. Several sessions may do so at once.
pub fn hand_over() {
  cache = Startup.waiting() else return
  database.change(rules.no_caller(), (state, tx) => {
    tx.allow_when_full()  // It adds nothing, and the edit that follows may free some memory.
    state.load(cache)
  })

  Startup.forget()  // Or else each bar that's edited would be in memory twice.
}

// Returns the latest saved revision and its score, wherever the cache is.
pub fn saved_score() -> (Revision, Frozen<Score>) {
  saved = database.state()
  cache = saved.cached() else Startup.waiting() else panic("the cache went missing in its handover")
  (saved.revision(), cache.score)
}
