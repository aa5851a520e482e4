// These tests run the real main on a simulated network, disk and clock.
import server/scenarios { power_loss, start, write_bytes }

with scenarios

fn with_server(scenario: fn()) {
  scenarios.run(main, settings: ["serve", "--listen", "127.0.0.1:8090"], scenario)
}

// Sends a line on the named connection, which stays open, and returns what comes back.
fn send_line(connection: Str, line: Str) -> Text {
  write_bytes(connection, "{line}\n", 10s).bytes().utf8_lossy().trim_end()
}

const first_bar =
  `{"type":"submit","base":0,"action":{"op":"insert_bar","bar":0,"meter":{"beats":4,"unit":4}}}`

test "a confirmed edit survives a power failure" {
  with_server(() => {
    expect send_line("before", first_bar) == `{"type":"applied","revision":1}`
    power_loss()
    start([])
    expect send_line("after", `{"type":"submit","base":1,"action":{"op":"delete_bar","bar":0}}`)
      == `{"type":"applied","revision":2}`
  })
}

test "a line that isn't a request closes the connection, and the lines after it aren't run" {
  with_server(() => {
    bad_line = each(
      "hello",
      first_bar.replace(`"unit":4`, `"unit":3`),
      first_bar.replace(`"bar":0`, `"bar":10001`),
      "x".repeat(2_000),
    )
    reply = write_bytes("stranger", "{bad_line}\n{first_bar}\n", 1s)
    expect reply.bytes().starts_with(`{"type":"error","code":"bad_request"`)
    expect reply.is_closed()
    expect send_line("ann", first_bar) == `{"type":"applied","revision":1}`
  })
}
