// How long the test client waits for a server that it can't use.
import server/scenarios { HostProcess, power_loss, set_disk_fault, start }
import ../main { finish, start_client, with_server, write_opening }

with scenarios

// The ways in which the server can be of no use to Bob for a while.
type Outage = down | frozen | cut_off | disk_full

fn during_outage(outage: Outage, length: Duration, at_start: fn()) {
  match outage {
    :down => power_loss()
    :frozen => scenarios.main_host().pause(length)
    :cut_off => scenarios.partition([scenarios.host("bob")])
    :disk_full => set_disk_fault(:full, optional: true)
  }

  at_start()
  scenarios.wait(length)
  match outage {
    :down => start([])
    :frozen => {}
    :cut_off => scenarios.heal_network()
    :disk_full => set_disk_fault(:ok)
  }
}

// Has Bob's client, started before an outage or during it, meet it with an edit to make.
fn client_in_outage(length: Duration) -> HostProcess {
  var bob = if each(true, false) { some(start_client("bob")) } else { none }
  during_outage(each(Outage.all), length, () => {
    process = bob else start_client("bob")
    process.type_text(each("", "sync\n", "offline\n") + "insert_bar 0 4/4\nsync\n")
    bob = process
  })

  bob else panic("the client has been started")
}

test "a client that's started while the server is restarting waits for it" {
  with_server(() => {
    power_loss()
    bob = start_client("bob")
    scenarios.wait(20s)
    start([])
    expect finish(bob, "insert_bar 0 4/4\n") == "1 bob: insert_bar 0 4/4\napplied as revision 1\n"
  })
}

test "the client outlasts any outage of three minutes, whatever it was doing" {
  with_server(() => {
    expect finish(client_in_outage(3m), "") == "1 bob: insert_bar 0 4/4\napplied as revision 1\n"
  })
}

test "the client has given up after six minutes of any outage, whatever it was doing" {
  with_server(() => { expect client_in_outage(6m).exit_code() == 1 })
}

test "an outage that's over doesn't count against the next one" {
  with_server(() => {
    bob = start_client("bob")
    bob.type_text("wait 1\n")
    for _ in 0..2 {
      during_outage(each(Outage.all), 3m, () => {})
      scenarios.wait(1m)
    }

    write_opening()
    expect finish(bob, "") == "1 ann: insert_bar 0 2/4\n"
  })
}

test "the client gives up if the server stays away" {
  with_server(() => {
    bob = start_client("bob")
    power_loss()
    bob.type_text("insert_bar 0 4/4\n")
    expect bob.wait_for_exit(8m) == 1
    expect bob.stderr().contains("can't reach the server")
  })
}

test "the client gives up on a server that hangs as soon as on one that's down" {
  with_server(() => {
    bob = start_client("bob")
    scenarios.main_host().pause(1h)
    bob.type_text("insert_bar 0 4/4\n")
    expect bob.wait_for_exit(8m) == 1
  })
}

test "a client that's waiting for a revision outlasts any number of short outages" {
  with_server(() => {
    bob = start_client("bob")
    bob.type_text("wait 1\n")
    for _ in 0..8 {
      during_outage(:down, 1m, () => {})
      scenarios.wait(6s)
    }

    write_opening()
    expect finish(bob, "") == "1 ann: insert_bar 0 2/4\n"
  })
}
