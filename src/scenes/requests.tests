// What the server takes as a request, and when it ends a connection.
import json
import server/scenarios { write_bytes }
import ../main { hello, join, receive, send, submit, with_server, write_opening }
import ../helpers { edit_of }

with scenarios

test "the session in README.md gets just those replies, with the refusal's code and figures" {
  with_server(() => {
    requests = """
      \{"type":"hello","name":"ann"}
      \{"type":"submit","id":"a","base":0,"edit":\{"op":"insert_bar","bar":0,"meter":\{"beats":4,"unit":4}}}
      \{"type":"submit","id":"b","base":1,"edit":\{"op":"insert_note","at":\{"bar":0,"note":0},"pitch":"C4","ticks":120960}}

      """
    expect write_bytes("ann", requests, 5s).bytes().utf8_lossy() == """
      \{"type":"snapshot","revision":0,"digest":"0000000000000000"}
      \{"type":"synced","revision":0,"digest":"0000000000000000"}
      \{"type":"change","revision":1,"digest":"21b8dadf8cdacde2","author":"ann","id":"a","edit":\{"op":"insert_bar","bar":0,"meter":\{"beats":4,"unit":4}}}
      \{"type":"applied","id":"a","revision":1}
      \{"type":"refused","id":"b","reason":\{"code":"overflow","length":80640,"needed":120960},"message":"the bar would overflow by 1/2 of a whole note"}

      """
  })
}

test "a request may take 32,768 bytes" {
  with_server(() => {
    join("ann")
    expect send("ann", submit("a", 0, "insert_bar 0 4/4").pad_start(32_769)).last()
      == "applied a as 1"
  })
}

fn correction_request(steps: [Text]) -> Text {
  `{"type":"submit","id":"c","base":0,"edit":{"op":"correction","steps":[`
    + steps.join(",")
    + "]}}\n"
}

test "a line that isn't a request closes the connection, and the lines after it aren't run" {
  with_server(() => {
    good = submit("a", 0, "insert_bar 0 4/4")
    new_note = json.encode(edit_of("insert_note 0.0 C4 1/384"))
    split = submit("s", 0, "split_bar 0.0 3/4 1/8")
    bad = each(
      good,  // It has no hello before it.
      hello("ann") + hello("ann"),
      hello("ann").replace("ann", "a b"),
      hello("ann") + good.replace(`"unit":4`, `"unit":3`),
      hello("ann") + good.replace(`"bar":0`, `"bar":10001`),
      hello("ann") + good.replace(`"base":0`, `"base":-1`),
      hello("ann") + split.replace(`,"second":{"beats":1,"unit":8}`, ""),
      hello("ann") + split.replace(`"unit":4`, `"unit":5`),
      hello("ann") + split.replace(`"note":0`, `"note":10001`),
      hello("ann") + "x".repeat(2_000),
      hello("ann") + good.pad_start(32_770),
      hello("ann") + correction_request([]),
      hello("ann") + correction_request(List.filled(257, new_note)),
      hello("ann") + correction_request([json.encode(edit_of("[delete_bar 0]"))]),
      hello("ann") + correction_request([new_note, `{"op":"delete_bar"}`]),
      hello("ann") + correction_request([new_note, `{"op":"delete_bar","bar":10001}`]),
    )
    reply = write_bytes("stranger", bad + good, 1s)
    expect reply.bytes().contains(`{"type":"error","code":"bad_request"`)
    expect reply.is_closed()
    expect send("bob", hello("bob")) == ["snapshot 0", "synced 0"]
  })
}

test "a client that only listens stays connected" {
  with_server(() => {
    join("bob")
    scenarios.wait(1h, jumps: 10)
    write_opening()
    expect receive("bob").size == 4
  })
}

// Returns whether the server has closed the connection by now, which it has to do with no message.
fn is_dropped(connection: Str) -> Bool {
  reply = write_bytes(connection, "", 1ms)
  expect reply.bytes().is_empty()
  reply.is_closed()
}

test "a client has a minute to say hello and 30 seconds to finish a line, but may then be silent" {
  with_server(() => {
    expect not is_dropped("mute")
    join("bob")
    _ = write_bytes("ann", hello("ann") + `{"type":`, 1s)

    scenarios.wait(28s)
    expect not is_dropped("ann")
    scenarios.wait(3s)
    expect is_dropped("ann")

    scenarios.wait(27s)
    expect not is_dropped("mute")
    scenarios.wait(3s)
    expect is_dropped("mute")

    scenarios.wait(5s)
    expect send("bob", `{"type":"sync"}` + "\n") == ["synced 0"]
  })
}
