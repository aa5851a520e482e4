// A client's connection to the server.
import json
import net
import settings
import tasks
import server/listener
import ./protocol { Message, Problem, Request }

const reply_timeout = 30s
const never_woken = tasks.Notify.new()
const max_message_size = 64 << 10  // The longest message, a correction, is about 30 KB.

// `socket` keeps the connection open until the Link is dropped.
pub unique type Link { socket: net.Conn, connection: listener.Connection }

// The connection failed in a way that another one might not.
pub data Disconnected { why: Text }

pub Disconnected is Shown {
  fn text(self) -> LogLine { "can't reach the server: {@why}" }
}

// The server turned the client away, or doesn't speak the protocol. Trying again won't help.
pub data Rejected { why: Text }

pub Rejected is Shown {
  fn text(self) -> LogLine { "can't work with the server: {@why}" }
}

pub fn Link.open(server: settings.Peer) -> Link fails Disconnected {
  socket = net.connect(server.host, server.port) catch e { fail Disconnected { why: "{e}" } }
  connection = listener.wrap_outgoing(socket.id(), reply_timeout)
  Link { socket, connection }
}

pub fn Link.send(edit self, request: Request) fails Disconnected {
  @connection.send("{json.encode(request)}\n") catch e { fail Disconnected { why: "{e}" } }
}

// Returns false if the server has sent nothing by the end of that time.
pub fn Link.wait_for_message(edit self, timeout: Duration) -> Bool fails Disconnected {
  outcome = @connection.wait_for_input_or(never_woken, timeout, () => false) catch e {
    fail Disconnected { why: "{e}" }
  }

  outcome is not :timed_out
}

// Returns the next message. An `error` from the server becomes a failure.
pub fn Link.receive(edit self) -> Message fails Disconnected | Rejected {
  line = @connection.read_line(max_message_size) catch e { fail Disconnected { why: "{e}" } }

  // allow(mass-assignment): the client saves nothing.
  message = json.decode<Message>(line) catch e { fail Rejected { why: "{e}" } }
  match message {
    :error(Problem { code: :unavailable, message: why }) => fail Disconnected { why }
    :error(problem) => fail Rejected { why: problem.message }
    else => message
  }
}
