// What the tests in scenes/ share. They run the real main on a simulated network, disk and clock.
import json
import server/scenarios {
  CommandResult, HostProcess, Reply, power_loss, start, write_bytes, write_bytes_until,
}
import ./helpers { edit_of }
import ./protocol { Hello, Message, Name, Refused, Request, Revision, Submission, Version }
import ./shorthand { edit_text }

pub fn with_server(scenario: fn()) {
  scenarios.run(main, settings: ["serve", "--listen", ":8090"], scenario)
}

// ## Requests

pub fn hello(name: Name, seen: Version? = none) -> Text {
  "{json.encode(Request.hello(Hello { name, seen }))}\n"
}

pub fn submit(id: Name, base: Revision, line: Str) -> Text {
  "{json.encode(Request.submit(Submission { id, base, action: edit_of(line) }))}\n"
}

// ## Connections

// Writes to the named connection, which stays open. Returns a summary of each message that arrives.
pub fn send(connection: Str, text: Str) -> List<Text> {
  summaries(write_bytes(connection, text, 5s))
}

// Like `send`, but reads on through pauses, such as a slow disk's, until an edit is confirmed.
pub fn send_until_applied(connection: Str, text: Str) -> List<Text> {
  summaries(write_bytes_until(connection, text, 10s, reply => reply.bytes().contains(`"applied"`)))
}

pub fn receive(connection: Str) -> List<Text> { send(connection, "") }

// Connects as the engraver of that name, and discards the greeting.
pub fn join(name: Name) { _ = send(name, hello(name)) }

pub fn latest_version(connection: Str) -> Version {
  reply = write_bytes(connection, `{"type":"sync"}` + "\n", 1s).bytes().utf8_lossy()
  some(:synced(version)) =
    json.try_decode<Message>(reply) else panic("the reply should be `synced`")
  version
}

fn summaries(reply: Reply) -> List<Text> { summaries_of(reply.bytes()) }

pub fn summaries_of(bytes: [u8]) -> List<Text> {
  lines = bytes.utf8_lossy()
  lines.lines().map(line => summary(json.try_decode<Message>(line) else panic("not a message")))
}

fn summary(message: Message) -> Text {
  match message {
    :bar(bar) => "bar of {bar.notes.size}"
    :slur(_) => "slur"
    :snapshot(version) => "snapshot {version.revision}"
    :change(change) => "{change.revision} {change.author}: {edit_text(change.action)}"
    :synced(version) => "synced {version.revision}"
    :applied(applied) => "applied {applied.id} as {applied.revision}"
    :refused(refused) => refusal_summary(refused)
    :error(problem) => "error {problem.code.name}"
  }
}

// The message stands for the reason's code and revision, but it leaves out an overflow's figures.
fn refusal_summary(refused: Refused) -> Text {
  Refused { id, reason, message, step } = refused
  expect message == reason.explain()
  blame = if step is some(index) { " at step {index}" } else { "" }
  figures = if reason is :overflow(ticks) { " ({ticks.needed} > {ticks.length})" } else { "" }
  "refused {id}{blame}: {message}{figures}"
}

// ## Setting the scene

// Has Ann make each edit from its base, with the ids `id-0`, `id-1` and so on. Returns the last
// change that she's sent.
pub fn apply_all(id: Str, edits: [(Revision, Str)]) -> Text {
  var last_change = ""
  for index, (base, line) in edits {
    [change, answer] =
      send("ann", submit("{id}-{index}", base, line)) else panic("the edit should apply")
    expect answer == "applied {id}-{index} as {change.cut(' ').0}"
    last_change = change
  }

  last_change
}

// Has Ann write two bars, each with one quarter note and room for another. That's revision 4.
pub fn write_opening() {
  join("ann")
  last = apply_all("opening", [
    (0, "insert_bar 0 2/4"),
    (1, "insert_bar 1 2/4"),
    (2, "insert_note 0.0 C4 1/4"),
    (3, "insert_note 1.0 D4 1/4"),
  ])
  expect last == "4 ann: insert_note 1.0 D4 1/4"
}

// Has Ann make one edit of each kind, as revisions 1 to 9. They leave `bar 0 2/4 F#4:1/4`.
pub fn write_every_kind() {
  join("ann")
  lines = [
    "[insert_bar 0 4/4; insert_note 0.0 C4 1/4; insert_note 0.1 D4 1/4; insert_note 0.2 E4 1/4]",
    "add_slur 0.0 0.2",
    "set_pitch 0.1 F#4",
    "set_length 0.2 1/8",
    "split_bar 0.2 2/4 2/4",
    "set_meter 1 3/8",
    "remove_slur 0.0 1.0",
    "delete_note 0.0",
    "delete_bar 1",
  ]
  for base, line in lines {
    id = Name("e{base + 1}")  // The digests depend on these.
    expect send("ann", submit(id, base, line)).last() == "applied {id} as {base + 1}"
  }
}

pub const two_full_bars = "[insert_bar 0 4/4; insert_note 0.0 C4 1/4; insert_note 0.1 D4 1/4; "
  + "insert_note 0.2 E4 1/4; insert_note 0.3 F4 1/4; "
  + "insert_bar 1 4/4; insert_note 1.0 G4 1/2; insert_note 1.1 A4 1/2]"

// ## Restarts

pub type Stop = clean | killed | power_cut

pub fn restart(stop: Stop) {
  match stop {
    :clean => scenarios.send_sigterm()
    :killed => scenarios.kill()
    :power_cut => power_loss()
  }

  start([])
}

// Connects again after a crash, which left nothing more on the old connection.
pub fn rejoin(name: Name) {
  expect receive(name) == []
  join(name)
}

// ## The test client

fn client_arguments(name: Str) -> Text {
  "client --server {scenarios.main_host().address()}:8090 --name {name}"
}

// Runs a client on a machine of its own, until its input ends.
pub fn run_client(name: Str, input: Str) -> CommandResult {
  scenarios.host(name).run_command(client_arguments(name), input)
}

// Starts a client that waits for `type_text`.
pub fn start_client(name: Str) -> HostProcess {
  started = scenarios.host(name).start_command(client_arguments(name))
  scenarios.wait(1s)
  started
}

// Starts a client that has the score as it is now, and hears nothing more until it's told to sync.
pub fn start_offline_client(name: Str) -> HostProcess {
  started = start_client(name)
  started.type_text("offline\n")
  started
}

// Returns all that the client printed.
pub fn finish(process: HostProcess, input: Str) -> Text {
  process.type_text(input)
  process.close_input()
  expect process.wait_for_exit(5m) == 0
  process.stdout()
}

pub fn shown_to_newcomer() -> Text { run_client("cy", "show\n").stdout }

// Both a new client and one that has been offline end with that score.
pub fn expect_everyone_shows(away: HostProcess, score_text: Str) {
  expect shown_to_newcomer() == score_text
  expect finish(away, "sync\nshow\n").ends_with(score_text)
}
