// An edit that's sent again never applies twice, and gets its first answer.
import tasks
import server/scenarios { set_disk_fault }
import ../main {
  hello, join, receive, send, send_until_applied, submit, with_server, write_opening,
}

with scenarios

test "an edit that's sent on several connections at once applies once" {
  with_server(() => {
    join("bob")
    request = hello("ann") + submit("a", 0, "insert_bar 0 4/4")
    replies = simulate(only: [], () => tasks.map_index(3, i => send("ann-{i}", request)))
    expect replies.all(reply => reply.last() == "applied a as 1")
    expect receive("bob") == ["1 ann: insert_bar 0 4/4"]
  })
}

test "nobody hears of an edit that couldn't be saved, and it can be sent again" {
  with_server(() => {
    write_opening()
    join("bob")
    request = submit("a", 4, "delete_bar 0")
    set_disk_fault(:full)
    expect send("ann", request) == ["error unavailable"]
    expect receive("bob") == []

    set_disk_fault(:ok)
    expect send("again", hello("ann") + request)
      == ["bar of 1", "bar of 1", "snapshot 4", "synced 4", "5 ann: delete_bar 0", "applied a as 5"]
  })
}

test "a resent edit gets its first answer, even when the disk is full" {
  with_server(() => {
    write_opening()
    set_disk_fault(:full)
    expect send("ann", submit("a", 4, "delete_bar 0")) == ["error unavailable"]
    expect send("again", hello("ann") + submit("opening-0", 0, "insert_bar 0 2/4")).last()
      == "applied opening-0 as 1"
  })
}

// This runs many times, with a crash, a power loss or a failing disk at each step in turn.
test "whatever fails, an edit that's sent again applies exactly once" {
  with_server(() => {
    request = hello("ann") + submit("a", 0, "insert_bar 0 4/4")
    _ = simulate(() => send_until_applied("first", request))
    expect send_until_applied("second", request).last() == "applied a as 1"
    expect send("bob", hello("bob")) == ["bar of 0", "snapshot 1", "synced 1"]
  })
}

test "whatever fails, all of a correction is saved or none, and it applies exactly once" {
  with_server(() => {
    request = hello("ann") + submit("a", 0, "[insert_bar 0 4/4; insert_note 0.0 C4 1/4]")
    whole: List<Text> = ["bar of 1", "snapshot 1", "synced 1"]
    _ = simulate(() => send_until_applied("first", request))
    meanwhile = send("cy", hello("cy"))
    expect meanwhile == whole or meanwhile == ["snapshot 0", "synced 0"]
    expect send_until_applied("second", request).last() == "applied a as 1"
    expect send("bob", hello("bob")) == whole
  })
}
