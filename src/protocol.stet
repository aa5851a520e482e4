// The messages that clients and the server send, each as one line of JSON.
import json { Json }
import ./edits { Edit }
import ./refusals { Refusal }
import ./score { max_bars }

pub const max_request_size = 1_024

// The number of edits that have been applied. The empty score is revision 0.
pub type Revision = Size

// ## From a client

pub type Request = | submit(Submission)

pub Request is Json { tag = :member("type") }

// The edit's positions are those of the score at revision `base`.
pub data Submission { base: Revision, action: Edit }
  where action.largest_position() <= max_bars, "has a position that's beyond any score"

// ## From the server

pub type Message = applied(Applied) | refused(Refused) | error(Problem)

pub Message is Json { tag = :member("type") }

pub data Applied { revision: Revision }
pub data Refused { reason: Refusal, message: Text }

// The server closes the connection after this.
pub data Problem { code: ProblemCode, message: Text }

pub type ProblemCode =
  | bad_request  // The line isn't a request that's allowed here.
  | unavailable  // The server is full, is stopping or can't save. Connect again later.

pub fn Message.line(self) -> Text { "{json.encode(self)}\n" }
