// Everyone ends with the same score, whenever they join and however slowly they read.
import server/scenarios { HostProcess, write_bytes, write_bytes_until }
import ../main {
  finish, hello, join, latest_version, receive, run_client, send, send_until_applied, start_client,
  submit, summaries_of, with_server, write_every_kind, write_opening,
}
import ../protocol { Version }

with scenarios

test "a new client is sent the score, and then each change as it was transformed" {
  with_server(() => {
    write_opening()
    expect send("ann", submit("a", 4, "add_slur 0.0 1.0"))
      == ["5 ann: add_slur 0.0 1.0", "applied a as 5"]
    expect send("bob", hello("bob")) == ["bar of 1", "bar of 1", "slur", "snapshot 5", "synced 5"]

    _ = send("ann", submit("b", 5, "insert_bar 0 4/4"))
    expect receive("bob") == ["6 ann: insert_bar 0 4/4"]
    expect send("bob", submit("a", 5, "set_pitch 1.0 E4"))
      == ["7 bob: set_pitch 2.0 E4", "applied a as 7"]
    expect receive("ann") == ["7 bob: set_pitch 2.0 E4"]
  })
}

test "every kind of edit leads to the digest that clients already know" {
  with_server(() => {
    write_every_kind()
    expect latest_version("ann") == Version { revision: 9, digest: "f1fe13232e3e68c0" }
    expect run_client("bob", "show\n").stdout == "revision 9\nbar 0 2/4 F#4:1/4\n"
  })
}

test "a client that last saw some other history is turned away before it can edit" {
  with_server(() => {
    write_opening()
    seen = Version { ..latest_version("ann"), revision: each(3, 5) }
    expect send("bob", hello("bob", seen) + submit("a", 3, "delete_bar 0"))
      == ["error unknown_version"]
    expect receive("ann") == []
  })
}

test "a client that stops reading holds up nobody, and misses nothing" {
  with_server(() => {
    join("ann")
    join("bob")

    // That's more than the network will hold for Bob.
    for batch in 0..6 {
      edits = List.filled_by(100, i => submit("e{batch}-{i}", 0, "insert_bar 0 4/4"))
      expect send("ann", edits.join("")).last() == "applied e{batch}-99 as {100 * (batch + 1)}"
    }

    expect receive("bob") == List.filled_by(600, i => "{i + 1} ann: insert_bar {i} 4/4")
  })
}

// Has Ann add 1,500 bars. A snapshot of them is more than the network will hold for a client.
fn write_long_score() {
  join("ann")
  for batch in 0..15 {
    edits = List.filled_by(100, i => submit("e{batch}-{i}", 100 * batch, "insert_bar 0 4/4"))
    expect send("ann", edits.join("")).last() == "applied e{batch}-99 as {100 * (batch + 1)}"
  }
}

// Sends the text, and has Ann make an edit before the reply has been read.
fn send_during_edit(connection: Str, text: Str, request: Str) -> List<Text> {
  first_part = write_bytes_until(connection, text, 0s, _ => true).bytes()
  scenarios.wait(1s)
  _ = send("ann", request)
  summaries_of(first_part + write_bytes(connection, "", 5s).bytes())
}

test "an edit that's made while a client is reading a snapshot comes after it" {
  with_server(() => {
    write_long_score()
    heard = send_during_edit("bob", hello("bob"), submit("a", 1_500, "insert_note 1499.0 C4 1/4"))
    expect heard[..1_500] == List.filled(1_500, "bar of 0")
    expect heard[1_500..] == ["snapshot 1500", "1501 ann: insert_note 1499.0 C4 1/4", "synced 1501"]
  })
}

test "an edit that's made while a client is catching up comes once, after the others" {
  with_server(() => {
    write_long_score()
    empty = Version { revision: 0, digest: "0000000000000000" }
    heard = send_during_edit("bob", hello("bob", empty), submit("a", 1_500, "delete_bar 0"))
    expect heard[..1_500] == List.filled_by(1_500, i => "{i + 1} ann: insert_bar {i % 100} 4/4")
    expect heard[1_500..] == ["synced 1500", "1501 ann: delete_bar 0"]
  })
}

// The simulation can end a client by SIGKILL or SIGTERM.
fn was_killed(process: HostProcess) -> Bool { process.exit_code() is some(137 | 143) }

// The clients have read their commands before the faults begin, and Ann's first edit sets them off.
test "whatever fails, each client's edit applies once, and they end with the same score" {
  with_server(() => {
    write_opening()
    opening = latest_version("ann")
    clients = ["bob", "cy"].map(name => (name, start_client(name)))
    for (_, process) in clients { process.type_text("wait 5\ninsert_bar 0 3/4\nwait 8\n") }
    scenarios.wait(1s)

    signal = hello("ann") + submit("go", 4, "set_length 1.0 1/8")
    simulate(() => {
      _ = send("first", signal)
      scenarios.wait(1s)
    })

    expect send_until_applied("second", signal).has("applied go as 5")
    scenarios.wait(1m)
    _ = send("third", hello("ann"))
    for id in 0..3 { _ = send("third", submit("end-{id}", 4, "set_pitch 0.0 A4")) }

    history = send("reader", hello("dee", opening))
    final_score = run_client("dee", "show\n").stdout
    expect final_score.ends_with("2/4 D4:1/8\n")
    for (name, process) in clients {
      times_applied = history.count(line => line.contains(" {name}: "))
      if was_killed(process) {
        expect times_applied <= 1  // A fault may have killed it before it sent its edit.
      } else {
        expect times_applied == 1
        expect finish(process, "sync\nshow\n").ends_with(final_score)
      }
    }
  })
}
