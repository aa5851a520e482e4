// These tests run the real main on a simulated network, disk and clock.
import json
import tasks
import server/scenarios { power_loss, start, write_bytes }
import ./helpers { edit_of }
import ./protocol { Hello, Message, Name, Request, Revision, Submission }

with scenarios

fn with_server(scenario: fn()) {
  scenarios.run(main, settings: ["serve", "--listen", "127.0.0.1:8090"], scenario)
}

// Writes to the named connection, which stays open. Returns a summary of each message that arrives.
fn send(connection: Str, text: Str) -> List<Text> {
  received = write_bytes(connection, text, 5s).bytes().utf8_lossy()
  received.lines().map(line => summary(json.try_decode<Message>(line) else panic("not a message")))
}

fn summary(message: Message) -> Text {
  match message {
    :applied(applied) => "applied {applied.id} as {applied.revision}"
    :refused(refused) => "refused {refused.id}: {refused.message}"
    :error(problem) => "error {problem.code.name}"
  }
}

fn hello(name: Name) -> Text { "{json.encode(Request.hello(Hello { name }))}\n" }

fn submit(id: Name, base: Revision, line: Str) -> Text {
  "{json.encode(Request.submit(Submission { id, base, action: edit_of(line) }))}\n"
}

test "a confirmed edit survives a power failure" {
  with_server(() => {
    expect send("before", hello("ann") + submit("a", 0, "insert_bar 0 4/4")) == ["applied a as 1"]
    power_loss()
    start([])
    expect send("after", hello("ann") + submit("b", 1, "delete_bar 0")) == ["applied b as 2"]
  })
}

test "an edit that's sent on several connections at once applies once" {
  with_server(() => {
    request = hello("ann") + submit("a", 0, "insert_bar 0 4/4")
    replies = simulate(only: [], () => tasks.map_index(3, i => send("ann-{i}", request)))
    expect replies.all(reply => reply == ["applied a as 1"])
  })
}

// This runs many times, with a crash, a power loss or a failing disk at each step in turn.
test "whatever fails, an edit that's sent again applies exactly once" {
  with_server(() => {
    request = hello("ann") + submit("a", 0, "insert_bar 0 4/4")
    _ = simulate(() => send("first", request))
    expect send("second", request) == ["applied a as 1"]
  })
}

test "a line that isn't a request closes the connection, and the lines after it aren't run" {
  with_server(() => {
    good = submit("a", 0, "insert_bar 0 4/4")
    bad = each(
      good,  // It has no hello before it.
      hello("ann") + hello("ann"),
      hello("ann").replace("ann", "a b"),
      hello("ann") + good.replace(`"unit":4`, `"unit":3`),
      hello("ann") + good.replace(`"bar":0`, `"bar":10001`),
      hello("ann") + good.replace(`"base":0`, `"base":-1`),
      hello("ann") + "x".repeat(2_000),
    )
    reply = write_bytes("stranger", bad + good, 1s)
    expect reply.bytes().contains(`{"type":"error","code":"bad_request"`)
    expect reply.is_closed()
    expect send("bob", hello("bob") + good) == ["applied a as 1"]
  })
}
