// Serves one client. Nobody hears of an edit until it's on disk.
import json
import net
import server/listener
import server/rules
import ./protocol {
  Applied, Message, Name, Problem, Refused, Request, Submission, max_request_size,
}
import ./state { database }

pub const options: listener.Options = listener.Options {
  request_read_timeout: 30s,
  shutdown_timeout: 4s,
  files_per_connection: 0,
}

pub fn handle_connection(edit connection: listener.Connection) {
  converse(edit connection) catch Problem(problem) {
    connection.send(Message.error(problem).line())
  }
}

fn converse(edit connection: listener.Connection) {
  connection.mark_idle()
  :hello(hello) = parse(connection.read_line(max_request_size))
    else fail Problem { code: :bad_request, message: "the first request has to be hello" }

  loop {
    connection.mark_idle()
    reply = respond(hello.name, parse(connection.read_line(max_request_size)))
    connection.send(reply.line())
  }
}

fn parse(line: [u8]) -> Request {
  // allow(mass-assignment): an edit is saved as its author wrote it.
  json.decode_strict<Request>(line) catch e { fail Problem { code: :bad_request, message: "{e}" } }
}

fn respond(author: Name, request: Request) -> Message {
  match request {
    :hello(_) => fail Problem { code: :bad_request, message: "you've already said hello" }
    :submit(submission) => submit(author, submission)
  }
}

fn submit(author: Name, submission: Submission) -> Message {
  outcome = database.change(
    rules.no_caller(),
    (state, _) => state.submit(author, submission),
  ) catch e {
    Log.line("can't save an edit: {e}")
    fail Problem {
      code: :unavailable,
      message: "the edit may not have been saved, so send it again",
    }
  }

  match outcome {
    :applied(revision) => :applied(Applied { id: submission.id, revision })
    :refused(reason) => :refused(Refused { id: submission.id, reason, message: reason.explain() })
  }
}

// The listener calls this when it ends a connection.
pub fn send_goodbye(socket: net.Conn, reason: listener.EndReason) {
  problem = match reason {
    :full => Problem { code: :unavailable, message: "the server is full" }
    :draining => Problem { code: :unavailable, message: "the server is stopping" }
    :too_long => Problem { code: :bad_request, message: "the line is too long" }
    :idle | :stopped(_) | :closed | :aborted => return
  }

  _ = Net.write(socket, Message.error(problem).line())
}
