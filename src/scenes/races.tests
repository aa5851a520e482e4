// Edits that clash, sent at the same moment. Each test runs with the sessions in every order.
import tasks
import server/scenarios
import ../main {
  apply_all, hello, join, receive, send, submit, two_full_bars, with_server, write_opening,
}
import ../protocol { Name }

with scenarios

// Has Bob and Cy send one request at once, in either order. Just one may apply, and they and Ann
// have to hear of that same change. Returns their answers, sorted.
fn race_bob_and_cy(request: Str) -> List<Text> {
  names: List<Name> = ["bob", "cy"]
  for name in names { join(name) }
  replies = simulate(only: [], () => tasks.map(names, name => send(name, request)))
  [change] = receive("ann") else panic("Ann should hear of exactly one change")
  expect replies.all(reply => reply.size == 2 and reply[0] == change)
  replies.map(reply => copy reply[1]).sorted()
}

test "when two clients fill the same space at once, one is refused and told why" {
  with_server(() => {
    write_opening()
    expect race_bob_and_cy(submit("a", 4, "insert_note 0.1 G4 1/4")) == [
      "applied a as 5",
      "refused a: the bar would overflow by 1/4 of a whole note (60480 > 40320)",
    ]
  })
}

test "of two corrections that fill the same space at once, nobody sees any of the later" {
  with_server(() => {
    write_opening()
    expect race_bob_and_cy(submit("a", 4, "[insert_bar 0 3/4; insert_note 1.1 G4 1/4]")) == [
      "applied a as 5",
      "refused a at step 1: the bar would overflow by 1/4 of a whole note (60480 > 40320)",
    ]
    expect send("dee", hello("dee"))
      == ["bar of 0", "bar of 2", "bar of 1", "snapshot 5", "synced 5"]
  })
}

test "of two splits of one bar at once, just one applies" {
  with_server(() => {
    join("ann")
    _ = apply_all("a", [(0, two_full_bars)])
    expect race_bob_and_cy(submit("a", 1, "split_bar 0.3 3/4 1/4"))
      == ["applied a as 2", "refused a: the bar was split in revision 2"]
  })
}

test "when a bar is split and deleted at once, all of its notes stay or none" {
  with_server(() => {
    write_opening()
    _ = send("ann", submit("a", 4, "insert_note 1.1 E4 1/4"))
    join("bob")
    (split, deletion) = simulate(
      only: [],
      () => tasks.all(
        () => send("ann", submit("b", 5, "split_bar 1.1 1/4 1/4")),
        () => send("bob", submit("b", 5, "delete_bar 1")),
      ),
    )
    bar_count = send("cy", hello("cy")).count(line => line == "bar of 1")
    if split.last() == "applied b as 6" {
      expect deletion.last() == "refused b: the bar was split in revision 6" and bar_count == 3
    } else {
      expect split.last() == "refused b: the bar was deleted in revision 6" and bar_count == 1
    }
  })
}

test "a slur that's drawn while its bar is removed is never left behind" {
  with_server(() => {
    write_opening()
    join("bob")
    _ = simulate(
      only: [],
      () => tasks.all(
        () => send("ann", submit("a", 4, "add_slur 0.0 1.0")),
        () => send("bob", submit("a", 4, "delete_bar 1")),
      ),
    )
    expect send("cy", hello("cy")).filter(line => line.starts_with("bar") or line == "slur")
      == ["bar of 1"]
  })
}
