// Serves one client. Nobody hears of an edit until it's on disk.
import error
import json
import net
import server/listener
import server/rules
import ./protocol { Applied, Message, Problem, Refused, Request, Submission }
import ./refusals { Refusal }
import ./state { database }

pub const options: listener.Options = listener.Options {
  request_read_timeout: 30s,
  shutdown_timeout: 4s,
  files_per_connection: 0,
}

pub fn handle_connection(edit connection: listener.Connection) {
  converse(edit connection) catch Problem(problem) {
    connection.send(Message.error(problem).line())
  }
}

fn converse(edit connection: listener.Connection) {
  loop {
    connection.mark_idle()
    :submit(submission) = parse(connection.read_line(protocol.max_request_size))
    connection.send(submit(submission).line())
  }
}

fn parse(line: [u8]) -> Request {
  // allow(mass-assignment): an edit is saved as its author wrote it.
  json.decode_strict<Request>(line) catch e { fail Problem { code: :bad_request, message: "{e}" } }
}

fn submit(submission: Submission) -> Message {
  revision = database.change(rules.no_caller(), (state, _) => state.submit(submission)) catch e {
    match e {
      Refusal(reason) => return :refused(Refused { reason, message: reason.explain() })
      error.Error(failure) => {
        Log.line("can't save an edit: {failure}")
        fail Problem { code: :unavailable, message: "the edit may not have been saved" }
      }
    }
  }

  :applied(Applied { revision })
}

// The listener calls this when it ends a connection.
pub fn send_goodbye(socket: net.Conn, reason: listener.EndReason) {
  problem = match reason {
    :full => Problem { code: :unavailable, message: "the server is full" }
    :draining => Problem { code: :unavailable, message: "the server is stopping" }
    :too_long => Problem { code: :bad_request, message: "the line is too long" }
    :idle | :stopped(_) | :closed | :aborted => return
  }

  _ = Net.write(socket, Message.error(problem).line())
}
