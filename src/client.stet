// The test client, which runs a command from each line of its input. It reads from the server only
// while a command is waiting for something, so that it's easy to make edits from an old revision.
import io
import settings
import ./edits { Edit, Slur }
import ./link { Link, Rejected }
import ./protocol { BarContents, Hello, Message, Name, Revision, Submission }
import ./replica { Replica }
import ./score { max_bars }
import ./shorthand { edit_text }

type Command = submit(Edit) | show | sync | wait_for(Revision)

unique type Client { link: Link, replica: Replica }

// Returns whether every line was understood.
pub fn run(server: settings.Peer, name: Name) -> Bool {
  var client = Client.join(server, name), is_understood = true
  io.each_stdin_line(bytes => {
    line = bytes.utf8_lossy()
    if line.is_blank() { return }
    if parse_command(line) is some(command) {
      client.run(command)
    } else {
      Log.line("that isn't a command: {line}")
      is_understood = false
    }
  })

  is_understood
}

fn parse_command(line: Str) -> Command? {
  match line.words().list() {
    ["show"] => :show
    ["sync"] => :sync
    ["wait", revision] => :wait_for(try shorthand.parse_number(revision))
    else => {
      action = try shorthand.parse_edit(line)
      if action.largest_position() <= max_bars { :submit(action) } else { none }
    }
  }
}

// Connects as a new client, and downloads the score.
fn Client.join(server: settings.Peer, name: Name) -> Client {
  var opened = Link.open(server), contents = List<BarContents>(), slurs = List<Slur>()
  opened.send(:hello(Hello { name }))
  loop {
    match opened.receive() {
      :bar(bar) => contents.push(bar)
      :slur(slur) => slurs.push(slur)
      :snapshot(version) => {
        var client = Client { link: opened, replica: Replica(version, contents, slurs) }
        client.read_until_synced()
        return client
      }
      else => fail unexpected()
    }
  }
}

fn Client.run(edit self, command: Command) {
  match command {
    :submit(action) => {
      id = Name(Random.bytes(12).map(byte => byte.hex(2)).join(""))
      @submit(Submission { id, base: @replica.version.revision, action })
    }
    :show => {
      Console.print("revision {@replica.version.revision}")
      for line in shorthand.score_lines(@replica.score) { Console.print(line) }
    }
    :sync => {
      @link.send(:sync)
      @read_until_synced()
    }
    :wait_for(revision) => while @replica.version.revision < revision {
      :change(change) = @link.receive(forever) else fail unexpected()
      @apply(change)
    }
  }
}

fn Client.submit(edit self, submission: Submission) {
  @link.send(:submit(submission))
  match @next_reply() {
    :applied(applied) if applied.id == submission.id =>
      Console.print("applied as revision {applied.revision}")
    :refused(refused) if refused.id == submission.id =>
      Console.print("refused {edit_text(submission.action)}: {refused.message}")
    else => fail unexpected()
  }
}

fn Client.read_until_synced(edit self) {
  reply = @next_reply()
  if reply != :synced(@replica.version) { fail unexpected() }
}

// Applies the changes that come before the next reply, and returns that reply.
fn Client.next_reply(edit self) -> Message {
  loop {
    message = @link.receive()
    :change(change) = message else return message
    @apply(change)
  }
}

fn Client.apply(edit self, change: protocol.Change) {
  @replica.apply(change)
  Console.print("{change.revision} {change.author}: {edit_text(change.action)}")
}

fn unexpected() -> Rejected { Rejected { why: "it sent a message out of turn" } }
