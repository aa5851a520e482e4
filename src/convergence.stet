// Puts the server and a client together, with no network between them. Only tests run this.
import ./protocol { BarContents, Name, Submission }
import ./replica { OutOfStep, Replica }
import ./state { State, earlier_revisions_replay, staff_at }

// Returns a new client's copy of the score.
pub fn join(server: State) -> Replica fails OutOfStep {
  // **A new client has the server's score.**
  claim if server.is_valid() {
    succeeds and result.version.revision == server.revision() and is_in_step(result, server)
  }

  latest = server.score()
  version = server.version(server.revision()) else panic("the latest revision exists")
  Replica(version, latest.staff.bars.map(bar => BarContents.of(bar.value)), latest.staff.slurs)
}

// Gives a client each change that it has missed.
pub fn catch_up(edit client: Replica, server: State) fails OutOfStep {
  // **Everyone converges.** From any revision, a client accepts each change, and ends with the
  // server's score.
  claim if server.is_valid() and is_in_step(old client, server) {
    succeeds
      and client.score == server.score().value
      and client.version.revision == server.revision()
  }

  spec start = client
  while client.version.revision < server.revision() {
    invariant if server.is_valid() and is_in_step(start, server) { is_in_step(client, server) }

    proof earlier_revisions_replay(server.history, client.version.revision + 1, server.revision())
    client.apply(server.change(client.version.revision + 1))
  }
}

// A client that's away stays in step with its own revision, whatever is submitted meanwhile.
pub fn submit_elsewhere(edit server: State, author: Name, submission: Submission, away: Replica) {
  claim if (old server).is_valid() and is_in_step(away, old server) {
    server.is_valid() and is_in_step(away, server)
  }

  spec before = server.history
  _ = server.submit(author, submission)
  proof state.later_rows_are_ignored(before, server.history, away.version.revision)
}

// The client has the score that the server had at the client's revision.
spec fn is_in_step(client: Replica, server: State) -> Bool {
  client.version.revision <= server.revision()
    and staff_at(server.history, client.version.revision) == client.score.staff
}
