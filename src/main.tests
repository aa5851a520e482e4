// These tests run the real main on a simulated network, disk and clock.
import json
import tasks
import server/scenarios {
  CommandResult, HostProcess, Reply, power_loss, set_disk_fault, start, write_bytes,
  write_bytes_until,
}
import ./helpers { edit_of }
import ./protocol { Hello, Message, Name, Refused, Request, Revision, Submission, Version }
import ./refusals { Deletion, Overflow, Refusal }
import ./shorthand { edit_text }

with scenarios

pub fn with_server(scenario: fn()) {
  scenarios.run(main, settings: ["serve", "--listen", ":8090"], scenario)
}

// Writes to the named connection, which stays open. Returns a summary of each message that arrives.
pub fn send(connection: Str, text: Str) -> List<Text> {
  summaries(write_bytes(connection, text, 5s))
}

// Like `send`, but reads on through pauses, such as a slow disk's, until an edit is confirmed.
pub fn send_until_applied(connection: Str, text: Str) -> List<Text> {
  summaries(write_bytes_until(connection, text, 10s, reply => reply.bytes().contains(`"applied"`)))
}

fn summaries(reply: Reply) -> List<Text> { summaries_of(reply.bytes()) }

pub fn summaries_of(bytes: [u8]) -> List<Text> {
  lines = bytes.utf8_lossy()
  lines.lines().map(line => summary(json.try_decode<Message>(line) else panic("not a message")))
}

fn summary(message: Message) -> Text {
  match message {
    :bar(bar) => "bar of {bar.notes.size}"
    :slur(_) => "slur"
    :snapshot(version) => "snapshot {version.revision}"
    :change(change) => "{change.revision} {change.author}: {edit_text(change.action)}"
    :synced(version) => "synced {version.revision}"
    :applied(applied) => "applied {applied.id} as {applied.revision}"
    :refused(Refused { id, message: why, step: some(step), .. }) =>
      "refused {id} at step {step}: {why}"
    :refused(refused) => "refused {refused.id}: {refused.message}"
    :error(problem) => "error {problem.code.name}"
  }
}

pub fn hello(name: Name, seen: Version? = none) -> Text {
  "{json.encode(Request.hello(Hello { name, seen }))}\n"
}

pub fn submit(id: Name, base: Revision, line: Str) -> Text {
  "{json.encode(Request.submit(Submission { id, base, action: edit_of(line) }))}\n"
}

pub fn receive(connection: Str) -> List<Text> { send(connection, "") }

// Connects as the engraver of that name, and discards the greeting.
pub fn join(name: Name) { _ = send(name, hello(name)) }

// Has Ann write two bars, each with one quarter note and room for another. That's revision 4.
pub fn write_opening() {
  join("ann")
  lines = [
    "insert_bar 0 2/4",
    "insert_bar 1 2/4",
    "insert_note 0.0 C4 1/4",
    "insert_note 1.0 D4 1/4",
  ]
  for base, line in lines {
    expect send("ann", submit("opening-{base}", base, line)).last()
      == "applied opening-{base} as {base + 1}"
  }
}

pub fn latest_version(connection: Str) -> Version {
  reply = write_bytes(connection, `{"type":"sync"}` + "\n", 1s).bytes().utf8_lossy()
  some(:synced(version)) =
    json.try_decode<Message>(reply) else panic("the reply should be `synced`")
  version
}

pub type Stop = clean | killed | power_cut

pub fn restart(stop: Stop) {
  match stop {
    :clean => scenarios.send_sigterm()
    :killed => scenarios.kill()
    :power_cut => power_loss()
  }

  start([])
}

// Connects again after a crash, which left nothing more on the old connection.
pub fn rejoin(name: Name) {
  expect receive(name) == []
  join(name)
}

// ## The test client

fn client_arguments(name: Str) -> Text {
  "client --server {scenarios.main_host().address()}:8090 --name {name}"
}

// Runs a client on a machine of its own, until its input ends.
pub fn run_client(name: Str, input: Str) -> CommandResult {
  scenarios.host(name).run_command(client_arguments(name), input)
}

// Starts a client that waits for `type_text`.
pub fn start_client(name: Str) -> HostProcess {
  started = scenarios.host(name).start_command(client_arguments(name))
  scenarios.wait(1s)
  started
}

// Starts a client that has the score as it is now, and hears nothing more until it's told to sync.
pub fn start_offline_client(name: Str) -> HostProcess {
  started = start_client(name)
  started.type_text("offline\n")
  started
}

// Returns all that the client printed.
pub fn finish(process: HostProcess, input: Str) -> Text {
  process.type_text(input)
  process.close_input()
  expect process.wait_for_exit(5m) == 0
  process.stdout()
}

// ## Deleted neighbors

// Has Ann make each edit from its base, and returns the last change that she's sent.
pub fn apply_all(id: Str, edits: [(Revision, Str)]) -> Text {
  var last_change = ""
  for index, (base, line) in edits {
    [change, answer] =
      send("ann", submit("{id}-{index}", base, line)) else panic("the edit should apply")
    expect answer.starts_with("applied")
    last_change = change
  }

  last_change
}

pub fn shown_to_newcomer() -> Text { run_client("cy", "show\n").stdout }

// Both a new client and one that has been offline end with that score.
pub fn expect_everyone_shows(away: HostProcess, score_text: Str) {
  expect shown_to_newcomer() == score_text
  expect finish(away, "sync\nshow\n").ends_with(score_text)
}

test "a deleted note or bar keeps its place in the order, even across a restart" {
  with_server(() => {
    join("ann")
    _ = apply_all("start", [(0, "insert_bar 0 4/4"), (1, "insert_note 0.0 D4 1/4")])
    away = start_client("dee")
    away.type_text("offline\n")

    last = apply_all("sides", [
      (2, "delete_note 0.0"),
      (2, "insert_note 0.1 E4 1/4"),
      (2, "insert_note 0.0 C4 1/4"),
    ])
    expect last == "5 ann: insert_note 0.0 C4 1/4"
    expect shown_to_newcomer() == "revision 5\nbar 0 4/4 C4:1/4 E4:1/4\n"

    _ = apply_all("bars", [
      (5, "insert_bar 1 6/8"),
      (6, "insert_bar 2 5/4"),
      (7, "delete_bar 1"),
      (8, "insert_bar 1 3/4"),
    ])
    join("bob")
    expect send("bob", submit("a", 7, "insert_bar 1 2/4"))
      == ["10 bob: insert_bar 1 2/4", "applied a as 10"]
    expect receive("ann") == ["10 bob: insert_bar 1 2/4"]
    other_bars = "bar 1 2/4\nbar 2 3/4\nbar 3 5/4\n"
    expect shown_to_newcomer() == "revision 10\nbar 0 4/4 C4:1/4 E4:1/4\n{other_bars}"

    _ = apply_all("run", [
      (10, "delete_note 0.0"),
      (10, "delete_note 0.1"),
      (10, "insert_note 0.2 B4 1/8"),
      (10, "insert_note 0.1 A4 1/8"),
      (10, "insert_note 0.0 F4 1/8"),
      (10, "insert_note 0.0 G4 1/8"),
    ])
    expect shown_to_newcomer() == "revision 16\nbar 0 4/4 F4:1/8 G4:1/8 A4:1/8 B4:1/8\n{other_bars}"

    power_loss()
    start([])
    expect receive("ann") == []
    join("ann")
    expect apply_all("late", [(2, "insert_note 0.0 C5 1/8")]) == "17 ann: insert_note 0.2 C5 1/8"
    expect send("ann", submit("sides-2", 2, "insert_note 0.0 C4 1/4")) == ["applied sides-2 as 5"]
    expect send("ann", submit("a", 2, "insert_note 0.0 D5 1/2"))
      == ["refused a: the bar would overflow by 1/8 of a whole note"]
    expect send("ann", submit("b", 7, "insert_note 1.0 C4 1/4"))
      == ["refused b: the bar was deleted in revision 8"]
    expect shown_to_newcomer()
      == "revision 17\nbar 0 4/4 F4:1/8 G4:1/8 C5:1/8 A4:1/8 B4:1/8\n{other_bars}"

    _ = apply_all("slur", [(17, "add_slur 0.0 0.4"), (10, "insert_note 0.1 D5 1/8")])
    notes = "F4:1/8 G4:1/8 C5:1/8 A4:1/8 D5:1/8 B4:1/8"
    final_score = "revision 19\nbar 0 4/4 {notes}\n{other_bars}slur 0.0 0.5\n"
    expect shown_to_newcomer() == final_score
    expect finish(away, "sync\nshow\n").ends_with(final_score)
  })
}

// ## Corrections

// Submits an edit on the engraver's own connection, and returns what that brings.
fn propose(name: Name, id: Name, base: Revision, line: Str) -> List<Text> {
  _ = receive(name)
  send(name, submit(id, base, line))
}

// ## Splits

fn refusal_to_ann(id: Name, base: Revision, line: Str) -> (Refusal, Size?) {
  reply = write_bytes("ann", submit(id, base, line), 5s).bytes().utf8_lossy()
  some(:refused(refused)) = json.try_decode<Message>(reply) else panic("it should be refused")
  (refused.reason, refused.step)
}

fn overflow(length: Size, needed: Size) -> Refusal { :overflow(Overflow { length, needed }) }

test "a bar is split in one edit, or in a correction, and stays split across a restart" {
  with_server(() => {
    join("ann")
    opening = "[insert_bar 0 4/4; insert_note 0.0 C4 1/4; insert_note 0.1 D4 1/4; "
      + "insert_note 0.2 E4 1/4; insert_note 0.3 F4 1/4; insert_bar 1 4/4; insert_note 1.0 G4 1/2; "
      + "insert_note 1.1 rest 1/4; add_slur 0.0 0.3; add_slur 0.3 1.0]"
    expect propose("ann", "a", 0, opening).last() == "applied a as 1"
    join("bob")
    away = start_client("dee")
    away.type_text("offline\n")

    split = `{"op":"split_bar","at":{"bar":0,"note":3},`
      + `"first":{"beats":3,"unit":4},"second":{"beats":1,"unit":4}}`
    request = `{"type":"submit","id":"b","base":1,"edit":` + split + "}\n"
    expect send("ann", request) == ["2 ann: split_bar 0.3 3/4 1/4", "applied b as 2"]
    heard = write_bytes("bob", "", 5s).bytes().utf8_lossy()
    expect heard.lines().size == 1 and heard.ends_with(`"edit":` + split + "}\n")
    after_split = """
      revision 2
      bar 0 3/4 C4:1/4 D4:1/4 E4:1/4
      bar 1 1/4 F4:1/4
      bar 2 4/4 G4:1/2 rest:1/4
      slur 0.0 1.0
      slur 1.0 2.0

      """
    expect shown_to_newcomer() == after_split

    expect refusal_to_ann("c", 2, "split_bar 0.1 1/4 1/4") == (overflow(20_160, 40_320), none)
    expect refusal_to_ann("d", 2, "split_bar 0.1 1/8 1/4") == (overflow(10_080, 20_160), none)
    expect refusal_to_ann("e", 2, "split_bar 0.3 3/4 1/4") == (:no_such_note, none)
    expect refusal_to_ann("f", 2, "split_bar 3.0 3/4 1/4") == (:no_such_bar, none)
    expect shown_to_newcomer() == after_split

    _ = apply_all("g", [(2, "split_bar 2.1 2/4 3/8"), (3, "split_bar 0.0 1/4 3/4")])
    first_bars = "bar 0 1/4\nbar 1 3/4 C4:1/4 D4:1/4 E4:1/4\nbar 2 1/4 F4:1/4\nbar 3 2/4 G4:1/2\n"
    slurs = "slur 1.0 2.0\nslur 2.0 3.0\n"
    expect shown_to_newcomer() == "revision 4\n{first_bars}bar 4 3/8 rest:1/4\n{slurs}"

    overfull_between =
      "[insert_note 3.1 A4 1/4; split_bar 3.1 2/4 2/4; insert_note 4.1 B4 1/4; add_slur 4.0 4.1]"
    expect propose("ann", "h", 4, overfull_between).last() == "applied h as 5"
    expect refusal_to_ann("i", 5, "[set_length 4.1 1/2; split_bar 4.1 1/4 1/4; set_pitch 5.0 C5]")
      == (overflow(20_160, 40_320), some(1))

    power_loss()
    start([])
    expect receive("ann") == []
    join("ann")
    expect send("ann", request) == ["applied b as 2"]
    final_score =
      "revision 5\n{first_bars}bar 4 2/4 A4:1/4 B4:1/4\nbar 5 3/8 rest:1/4\n{slurs}slur 4.0 4.1\n"
    expect shown_to_newcomer() == final_score
    expect finish(away, "sync\nshow\n").ends_with(final_score)

    expect run_client("ann", "split_bar 4.1 1/4 1/4\nshow\n").stdout == """
      6 ann: split_bar 4.1 1/4 1/4
      applied as revision 6
      revision 6
      {first_bars}bar 4 1/4 A4:1/4
      bar 5 1/4 B4:1/4
      bar 6 3/8 rest:1/4
      {slurs}slur 4.0 5.0

      """
  })
}

pub const two_full_bars = "[insert_bar 0 4/4; insert_note 0.0 C4 1/4; insert_note 0.1 D4 1/4; "
  + "insert_note 0.2 E4 1/4; insert_note 0.3 F4 1/4; "
  + "insert_bar 1 4/4; insert_note 1.0 G4 1/2; insert_note 1.1 A4 1/2]"

fn split_in(revision: Revision) -> Refusal { :bar_split(Deletion { revision }) }

test "a split that missed another split of its bar is refused, even across a restart" {
  with_server(() => {
    join("ann")
    _ = apply_all("a", [(0, two_full_bars), (1, "split_bar 0.3 3/4 1/4")])
    before = shown_to_newcomer()
    expect refusal_to_ann("b", 1, "split_bar 0.3 3/4 1/4") == (split_in(2), none)
    expect refusal_to_ann("c", 1, "split_bar 0.1 1/4 3/4") == (split_in(2), none)
    expect refusal_to_ann("d", 1, "[set_pitch 1.0 B4; split_bar 0.1 1/4 3/4]")
      == (split_in(2), some(1))
    expect shown_to_newcomer() == before

    join("bob")
    expect apply_all("e", [(1, "split_bar 1.1 2/4 2/4")]) == "3 ann: split_bar 2.1 2/4 2/4"
    expect receive("bob") == ["3 ann: split_bar 2.1 2/4 2/4"]
    _ = apply_all("f", [(2, "[split_bar 0.1 1/4 2/4; split_bar 1.1 1/4 1/4]")])
    expect shown_to_newcomer() == """
      revision 4
      bar 0 1/4 C4:1/4
      bar 1 1/4 D4:1/4
      bar 2 1/4 E4:1/4
      bar 3 1/4 F4:1/4
      bar 4 2/4 G4:1/2
      bar 5 2/4 A4:1/2

      """

    scenarios.kill()
    start([])
    expect receive("ann") == []
    join("ann")
    new_bar =
      "[insert_bar 6 4/4; insert_note 6.0 B4 1/4; insert_note 6.1 C5 1/4; insert_note 6.2 D5 1/4]"
    last = apply_all("g", [
      (4, new_bar),
      (5, "delete_note 6.2"),
      (6, "split_bar 6.1 1/4 1/4"),
      (7, "delete_note 7.0"),
    ])
    expect last == "8 ann: delete_note 7.0"
    expect refusal_to_ann("h", 5, "split_bar 6.2 2/4 2/4")
      == (:note_deleted(Deletion { revision: 6 }), none)
    expect refusal_to_ann("i", 5, "split_bar 6.1 1/4 3/4") == (split_in(7), none)
  })
}
