// The test client, which runs a command from each line of its input. It reads from the server only
// while a command is waiting for something, so that it's easy to make edits from an old revision.
import io
import settings
import ./commands { Action, CommandReader, NewEdit }
import ./edits { Edit, Slur }
import ./link { Disconnected, Link, Rejected }
import ./protocol { BarContents, Change, Hello, Message, Name, Revision, Submission }
import ./replica { Replica }
import ./retries { Retries }
import ./shorthand { edit_text, step_text }

const max_silence = 10s

// What to wait for, once each edit has been answered.
type Goal = answered | synced | revision(Revision)

unique type Client {
  server: settings.Peer,
  name: Name,
  replica: Replica,
  link: Link? = none,
  is_offline: Bool = false,
  unanswered: Deque<Submission> = Deque(),
  last_submission: Submission? = none,
}

// Returns whether every line was understood.
pub fn run(server: settings.Peer, name: Name) -> Bool {
  var client = Client.join(server, name), reader = CommandReader()
  io.each_stdin_line(line => {
    if reader.read(line.utf8_lossy(), client.replica.version.revision) is some(action) {
      client.run(action)
    }
  })

  reader.finish()
  if not client.unanswered.is_empty() { client.reach(:answered) }
  reader.is_understood
}

fn Client.run(edit self, action: Action) {
  match action {
    :submit(new_edit) => @submit_new(new_edit)
    :resend => match copy @last_submission {
      some(submission) => @submit(submission)
      none => Console.print("there's no edit to resend")
    }
    :show => {
      Console.print("revision {@replica.version.revision}")
      for line in shorthand.score_lines(@replica.score) { Console.print(line) }
    }
    :offline => {
      @is_offline = true
      @link = none
    }
    :sync => @reach(:synced)
    :wait_for(revision) => @reach(:revision(revision))
  }
}

fn Client.submit_new(edit self, new_edit: NewEdit) {
  // allow(slow-guard): an id is 24 bytes.
  id = Name(Random.bytes(12).map(byte => byte.hex(2)).join(""))

  // allow(slow-guard): a correction has at most 256 steps.
  @submit(Submission { id, base: new_edit.base, action: new_edit.action })
}

fn Client.submit(edit self, submission: Submission) {
  @last_submission = submission
  @unanswered.push_back(submission)
  if not @is_offline { @reach(:answered) }
}

// ## Talking to the server

// Connects as a new client, and starts again if the connection fails.
fn Client.join(server: settings.Peer, name: Name) -> Client {
  var retries = Retries()
  loop {
    return Client.download_score(server, name) catch Disconnected(failure) {
      retries.wait_or_fail(failure)
      continue
    }
  }
}

fn Client.download_score(server: settings.Peer, name: Name) -> Client {
  var opened = Link.open(server), contents = List<BarContents>(), slurs = List<Slur>()
  opened.send(:hello(Hello { name }))
  loop {
    match opened.receive() {
      :bar(bar) => contents.push(bar)
      :slur(slur) => slurs.push(slur)
      :snapshot(version) => {
        var client = Client { server, name, replica: Replica(version, contents, slurs) }
        client.read_until_synced(edit opened)
        client.link = opened
        return client
      }
      else => fail unexpected()
    }
  }
}

// Connects as a returning client, and catches up.
fn Client.rejoin(edit self) -> Link {
  var opened = Link.open(@server)
  opened.send(:hello(Hello { name: @name, seen: @replica.version }))
  @read_until_synced(edit opened)
  opened
}

// Goes online, and reconnects as often as it takes while there's progress.
fn Client.reach(edit self, goal: Goal) {
  @is_offline = false
  var retries = Retries()
  loop {
    before = @replica.version.revision
    @attempt(goal, edit retries) catch Disconnected(failure) {
      if @replica.version.revision > before { retries.reset() }
      retries.wait_or_fail(failure)
      continue
    }

    return
  }
}

// An edit stays in `unanswered` until its answer arrives, so a later attempt sends it again.
fn Client.attempt(edit self, goal: Goal, edit retries: Retries) {
  var current = @link.take() else @rejoin()
  while @unanswered.first() is some(submission) {
    @exchange(edit current, submission)
    _ = @unanswered.pop_front()
    retries.reset()
  }

  match goal {
    :answered => {}
    :synced => @sync(edit current)
    :revision(revision) => {
      retries.reset()  // The server is back, however long the revision takes to come.
      while @replica.version.revision < revision { @listen(edit current) }
    }
  }

  @link = current
}

fn Client.exchange(edit self, edit current: Link, submission: Submission) {
  current.send(:submit(submission))
  match @next_reply(edit current) {
    :applied(applied) if applied.id == submission.id =>
      Console.print("applied as revision {applied.revision}")
    :refused(refused) if refused.id == submission.id =>
      Console.print("refused {refused_part(submission.action, refused.step)}: {refused.message}")
    else => fail unexpected()
  }
}

fn refused_part(sent: Edit, step: Size?) -> Text {
  index = step else return edit_text(sent)
  steps = sent.steps()
  "step {index}, {step_text(steps.get(index) else fail unexpected())}"
}

// Waits for the next change. If none comes, checks that the connection hasn't gone dead.
fn Client.listen(edit self, edit current: Link) {
  if not current.wait_for_message(max_silence) { return @sync(edit current) }
  :change(change) = current.receive() else fail unexpected()
  @apply(change)
}

fn Client.sync(edit self, edit current: Link) {
  current.send(:sync)
  @read_until_synced(edit current)
}

fn Client.read_until_synced(edit self, edit current: Link) {
  reply = @next_reply(edit current)
  if reply != :synced(@replica.version) { fail unexpected() }
}

// Applies the changes that come before the next reply, and returns that reply.
fn Client.next_reply(edit self, edit current: Link) -> Message {
  loop {
    message = current.receive()
    :change(change) = message else return message
    @apply(change)
  }
}

fn Client.apply(edit self, change: Change) {
  @replica.apply(change)
  Console.print("{change.revision} {change.author}: {edit_text(change.action)}")
}

fn unexpected() -> Rejected { Rejected { why: "it sent a message out of turn" } }
