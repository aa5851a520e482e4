// The messages that clients and the server send, each as one line of JSON.
import json { Json }
import ./bars { Bar }
import ./edits { Edit, Slur }
import ./notation { Meter, Note }
import ./refusals { Refusal }
import ./staff { max_bars }

pub const max_request_size = 32_768

// The number of edits that have been applied. The empty score is revision 0.
pub type Revision = Size

// The digest is a hash of the history up to that revision. It tells a returning client's revision 7
// from another score's, or from the one that a server reached after it was restored from a backup.
pub data Version { revision: Revision, digest: Text }

// An engraver's name, or the id that they gave to an edit.
pub type Name = Text where is_name(it), "must be 1 to 64 letters, digits, dashes or underscores"

fn is_name(text: Str) -> Bool {
  1 <= text.size <= 64
    and text.bytes.all(byte => byte.is_letter() or byte.is_digit() or byte is '-' | '_')
}

// ## From a client

pub type Request = hello(Hello) | submit(Submission) | sync

pub Request is Json { tag = :member("type") }

// This comes first on each connection. A returning client says which version it last saw.
pub data Hello { name: Name, seen: Version? = none }

// The edit's positions are those of the score at revision `base`.
pub data Submission { id: Name, base: Revision, action: Edit }
  where action.steps().all(step => step.largest_position() <= max_bars),
    "has a position that's beyond any score"

pub Submission is Json { action as "edit" }

// ## From the server

pub type Message =
  | bar(BarContents)   // A new client is sent each bar in order,
  | slur(Slur)         // then each slur,
  | snapshot(Version)  // and then the version that they make up.
  | change(Change)
  | synced(Version)  // This ends the answer to `hello` or `sync`.
  | applied(Applied)
  | refused(Refused)
  | error(Problem)

pub Message is Json { tag = :member("type") }

pub data BarContents { meter: Meter, notes: List<Note> }

pub fn BarContents.of(bar: Bar) -> BarContents {
  BarContents { meter: bar.meter, notes: bar.notes }
}

// An edit as it was applied. Its positions are those of the revision before it.
pub data Change { revision: Revision, digest: Text, author: Name, id: Name, action: Edit }

pub Change is Json { action as "edit" }

pub data Applied { id: Name, revision: Revision }

// `step` says which of a correction's steps was at fault, if one was.
pub data Refused { id: Name, reason: Refusal, message: Text, step: Size? = none }

// The server closes the connection after this.
pub data Problem { code: ProblemCode, message: Text }

pub type ProblemCode =
  | bad_request      // The line isn't a request that's allowed here.
  | unknown_version  // The version in `hello` isn't in this server's history.
  | unavailable      // The server is full, is stopping or can't save. Connect again later.

pub fn Message.line(self) -> Text { "{json.encode(self)}\n" }
