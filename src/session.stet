// Serves one client. Nobody hears of an edit until it's on disk.
//
// A session has no outbox. It reads what its client hasn't yet been sent from the history, so every
// client gets the same changes in the same order, and a slow one holds up nobody else.
import json
import net
import tasks
import server/listener
import server/rules
import server/saved_state
import ./protocol {
  Applied, BarContents, Message, Name, Problem, Refused, Request, Revision, Submission, Version,
  max_request_size,
}
import ./refusals { StepRefusal }
import ./startup
import ./state { Outcome, State, database }

// Changes are sent in batches of about this many bytes, since a stalled client keeps one in memory.
const batch_size = 8 << 10

pub const options: listener.Options = listener.Options {
  request_read_timeout: 30s,
  shutdown_timeout: 4s,
  files_per_connection: 0,

  // While a client reads a snapshot, it keeps that revision's lists of bars and slurs in memory.
  memory_per_connection: 1_536 << 10,
}

// `sent` is the latest revision that the client has been sent.
type Session { author: Name, sent: Revision }

pub fn handle_connection(edit connection: listener.Connection) {
  converse(edit connection) catch Problem(problem) {
    connection.send(Message.error(problem).line())
  }
}

fn converse(edit connection: listener.Connection) {
  var session = greet(edit connection)
  connection.idle_timeout = forever  // A client may only listen. TCP keepalive drops a dead one.
  session.respond(edit connection, :sync)
  loop {
    session.send_changes(edit connection)
    next = Revision(session.sent + 1)
    news = database.watch(state => state.history.has(next)) catch _ {
      fail listener.EndReason.aborted
    }

    connection.mark_idle()
    line = connection.read_line_or(max_request_size, news.key, () => news.is_due()) else continue
    session.respond(edit connection, parse(line))
  }
}

fn greet(edit connection: listener.Connection) -> Session {
  connection.mark_idle()
  :hello(hello) = parse(connection.read_line(max_request_size))
    else fail Problem { code: :bad_request, message: "the first request has to be hello" }

  seen = hello.seen else return Session { author: hello.name, sent: send_score(edit connection) }
  if database.state().version(seen.revision) != seen {
    fail Problem { code: :unknown_version, message: "that version isn't in this score's history" }
  }

  Session { author: hello.name, sent: seen.revision }
}

fn parse(line: [u8]) -> Request {
  // allow(mass-assignment): an edit is saved as its author wrote it.
  json.decode_strict<Request>(line) catch e { fail Problem { code: :bad_request, message: "{e}" } }
}

// A reply comes after every change that it could refer to.
fn Session.respond(edit self, edit connection: listener.Connection, request: Request) {
  // An edit is submitted in this client's name, and its answer is sent.
  claim if succeeds and request is :submit(submission) {
    last submit(old @author, submission) returned reply
      and last listener.Connection.send(_, bytes) returned _
      and bytes == reply.line().bytes
  }

  match request {
    :hello(_) => fail Problem { code: :bad_request, message: "you've already said hello" }
    :submit(submission) => {
      connection.flush()  // Earlier replies shouldn't wait for the disk.
      reply = submit(@author, submission)
      @send_changes(edit connection)
      connection.send(reply.line())
    }
    :sync => {
      @send_changes(edit connection)
      connection.send(Message.synced(version_at(@sent)).line())
    }
  }
}

fn submit(author: Name, submission: Submission) -> Message {
  // **The author hears what was decided,** with its reason and figures. That's a new answer, or one
  // from the state that has been saved.
  claim if succeeds {
    any save(name, sent) returned outcome {
      name == author and sent == submission and is_answer(result, submission.id, outcome)
    }
      or any State.repeat_answer(asked, name, sent) returned some(outcome) {
        name == author
          and sent == submission
          and is_answer(result, submission.id, outcome)
          and any saved_state.Database<State>.state(_) returned saved {
            identical(asked, saved.value)
          }
      }
  }

  // A repeat is answered without a change, which a store that has no room may refuse.
  outcome = database.state().repeat_answer(author, submission) else save(author, submission)
  match outcome {
    :applied(revision) => :applied(Applied { id: submission.id, revision })
    :refused(reason) => :refused(Refused { id: submission.id, reason, message: reason.explain() })
    :refused_step(StepRefusal { step, reason }) =>
      :refused(Refused { id: submission.id, reason, message: reason.explain(), step })
  }
}

fn save(author: Name, submission: Submission) -> Outcome {
  // It returns what was decided for this edit,
  claim if succeeds {
    any State.submit(_, name, sent) returned outcome {
      name == author and sent == submission and outcome == result
    }
  }

  // and only once the store has saved that.
  claim if succeeds {
    any saved_state.Database<State>.change<Outcome>(_, _) returned outcome { outcome == result }
  }

  // Near the memory limit, a task that asks for much is stopped. That mustn't be the session.
  tasks.isolated(() => {
    startup.hand_over()
    database.change(rules.no_caller(), (state, _) => state.submit(author, submission))
  }) catch e {
    Log.line("can't save an edit: {e}")
    fail Problem {
      code: :unavailable,
      message: "the edit may not have been saved, so send it again",
    }
  }
}

spec fn is_answer(reply: Message, id: Name, outcome: Outcome) -> Bool {
  match (reply, outcome) {
    (:applied(told), :applied(revision)) => told.id == id and told.revision == revision
    (:refused(told), :refused(reason)) =>
      told.id == id and told.reason == reason and told.step is none
    (:refused(told), :refused_step(refusal)) =>
      told.id == id and told.reason == refusal.reason and told.step == refusal.step
    else => false
  }
}

// Sends the whole score, and returns its revision.
fn send_score(edit connection: listener.Connection) -> Revision {
  (revision, latest) = startup.saved_score()
  for bar in latest.staff.bars {
    connection.send(Message.bar(BarContents.of(bar.value)).line())
  }

  for slur in latest.staff.slurs { connection.send(Message.slur(slur).line()) }
  connection.send(Message.snapshot(version_at(revision)).line())
  revision
}

// Sends the changes that had been saved when it was called.
fn Session.send_changes(edit self, edit connection: listener.Connection) {
  latest = database.state().revision()
  while @sent < latest {
    (lines, last) = change_lines(@sent, latest)
    connection.send(lines)
    @sent = last
  }
}

// Returns the next batch, and its last revision.
fn change_lines(after: Revision, latest: Revision) -> (Text, Revision) {
  saved = database.state()
  var lines = "", last = after
  while last < latest and lines.size < batch_size {
    last += 1
    lines.add(Message.change(saved.change(last)).line())
  }

  (lines, last)
}

fn version_at(revision: Revision) -> Version {
  database.state().version(revision) else panic("a session only reaches revisions that are saved")
}

// The listener calls this when it ends a connection.
pub fn send_goodbye(socket: net.Conn, reason: listener.EndReason) {
  problem = match reason {
    :full => Problem { code: :unavailable, message: "the server is full" }
    :draining => Problem { code: :unavailable, message: "the server is stopping" }
    :too_long => Problem { code: :bad_request, message: "the line is too long" }
    :idle | :stopped(_) | :closed | :aborted => return
  }

  _ = Net.write(socket, Message.error(problem).line())
}
