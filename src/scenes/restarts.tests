// What a server keeps when it stops, however that happens, and how it starts on a full disk.
import tasks
import server/scenarios { set_disk_fault, start }
import ../main {
  Stop, apply_all, expect_everyone_shows, hello, join, latest_version, receive, rejoin, restart,
  send, shown_to_newcomer, start_offline_client, submit, two_full_bars, with_server,
  write_every_kind, write_opening,
}
import ../protocol { Version }

with scenarios

test "a confirmed edit survives a power failure" {
  with_server(() => {
    write_opening()
    restart(:power_cut)
    expect send("bob", hello("bob")) == ["bar of 1", "bar of 1", "snapshot 4", "synced 4"]
  })
}

test "a returning client is sent just what it missed, even after a restart" {
  with_server(() => {
    write_opening()
    seen = latest_version("ann")
    join("bob")
    _ = send("bob", submit("a", 4, "delete_bar 0") + submit("b", 4, "set_pitch 1.0 rest"))
    restart(:power_cut)
    expect send("back", hello("ann", seen))
      == ["5 bob: delete_bar 0", "6 bob: set_pitch 0.0 rest", "synced 6"]
    expect send("back", submit("a", 4, "set_length 1.0 1/8"))
      == ["7 ann: set_length 0.0 1/8", "applied a as 7"]
  })
}

test "if the first edit after a start is refused, the score is still sent and the next one applies" {
  with_server(() => {
    write_every_kind()
    restart(:killed)
    rejoin("ann")
    expect send("ann", submit("a", 1, "set_pitch 0.0 G4"))
      == ["refused a: the note was deleted in revision 8"]
    expect shown_to_newcomer() == "revision 9\nbar 0 2/4 F#4:1/4\n"
    join("bob")
    expect latest_version("bob") == Version { revision: 9, digest: "f1fe13232e3e68c0" }

    expect send("ann", submit("b", 1, "insert_note 0.0 B3 1/4")).last() == "applied b as 10"
    expect latest_version("ann") == Version { revision: 10, digest: "62911feda844137c" }
    expect shown_to_newcomer() == "revision 10\nbar 0 2/4 B3:1/4 F#4:1/4\n"
  })
}

test "several first edits after a start all apply, and a newcomer meanwhile gets a whole revision" {
  with_server(() => {
    write_opening()
    restart(:clean)
    heard = simulate(only: [], () => tasks.map_index(4, i => {
      request = if i < 3 { submit("e{i}", 4, "insert_bar 2 4/4") } else { "" }
      send("bob-{i}", hello("bob") + request)
    }))

    bar_count = heard[3].count(line => line.starts_with("bar"))
    expect heard[3].has("snapshot {bar_count + 2}")
    expect send("cy", hello("cy"))[2..]
      == ["bar of 0", "bar of 0", "bar of 0", "snapshot 7", "synced 7"]
  })
}

test "corrections and their answers outlast a restart, and later edits follow their steps" {
  with_server(() => {
    write_opening()
    away = start_offline_client("dee")
    new_bar = submit("a", 4, "[insert_bar 1 2/4; insert_note 1.0 E4 1/4; add_slur 1.0 2.0]")
    too_full = submit("b", 4, "[set_pitch 0.0 rest; insert_note 1.1 B4 3/8; set_pitch 1.0 D#4]")
    refusal = "refused b at step 1: the bar would overflow by 1/8 of a whole note (50400 > 40320)"
    _ = apply_all("c", [(4, "insert_bar 0 3/4")])
    expect send("ann", new_bar).last() == "applied a as 6"
    expect send("ann", too_full) == [refusal]
    _ = apply_all("d", [(6, "[set_length 3.0 1/8; delete_note 2.0; insert_note 2.0 A4 1/8]")])

    restart(:power_cut)
    rejoin("ann")
    expect send("ann", new_bar) == ["applied a as 6"]
    expect send("ann", too_full) == [refusal]
    expect apply_all("e", [(4, "set_pitch 1.0 Db4")]) == "8 ann: set_pitch 3.0 Db4"
    expect_everyone_shows(
      away,
      "revision 8\nbar 0 3/4\nbar 1 2/4 C4:1/4\nbar 2 2/4 A4:1/8\nbar 3 2/4 Db4:1/8\n",
    )
  })
}

test "a bar stays split across a restart, and a split that missed that is still refused" {
  with_server(() => {
    join("ann")
    _ = apply_all("a", [(0, two_full_bars), (1, "add_slur 0.0 0.3")])
    away = start_offline_client("dee")
    request = submit("b", 2, "split_bar 0.3 3/4 1/4")
    expect send("ann", request).last() == "applied b as 3"
    _ = apply_all("c", [(3, "[split_bar 2.1 2/4 2/4; add_slur 2.0 3.0]")])

    restart(each(Stop.killed, :power_cut))
    rejoin("ann")
    expect send("ann", request) == ["applied b as 3"]
    expect send("ann", submit("d", 2, "split_bar 0.1 1/4 3/4"))
      == ["refused d: the bar was split in revision 3"]
    _ = apply_all("e", [(4, "split_bar 0.1 1/4 2/4"), (5, "delete_note 1.0")])
    expect_everyone_shows(away, """
      revision 6
      bar 0 1/4 C4:1/4
      bar 1 2/4 E4:1/4
      bar 2 1/4 F4:1/4
      bar 3 2/4 G4:1/2
      bar 4 2/4 A4:1/2
      slur 0.0 2.0
      slur 3.0 4.0

      """)
  })
}

test "deleted notes and bars keep their places in the order across a restart" {
  with_server(() => {
    join("ann")
    away = start_offline_client("dee")
    _ = apply_all("a", [
      (0, "insert_bar 0 4/4"),
      (1, "insert_note 0.0 D4 1/4"),
      (2, "delete_note 0.0"),
      (2, "insert_note 0.1 E4 1/4"),
      (2, "insert_note 0.0 C4 1/4"),
      (5, "insert_bar 1 6/8"),
      (6, "delete_bar 1"),
      (7, "delete_note 0.0"),
      (7, "delete_note 0.1"),
      (7, "insert_note 0.2 B4 1/8"),
      (7, "insert_note 0.1 A4 1/8"),
      (7, "insert_note 0.0 F4 1/8"),
      (7, "insert_note 0.0 G4 1/8"),
    ])

    restart(:power_cut)
    rejoin("ann")
    expect apply_all("b", [(2, "insert_note 0.0 C5 1/8")]) == "14 ann: insert_note 0.2 C5 1/8"
    expect send("ann", submit("a-4", 2, "insert_note 0.0 C4 1/4")) == ["applied a-4 as 5"]
    expect send("ann", submit("c", 2, "insert_note 0.0 D5 1/2"))
      == ["refused c: the bar would overflow by 1/8 of a whole note (90720 > 80640)"]
    expect send("ann", submit("d", 6, "insert_note 1.0 C4 1/4"))
      == ["refused d: the bar was deleted in revision 7"]
    expect shown_to_newcomer() == "revision 14\nbar 0 4/4 F4:1/8 G4:1/8 C5:1/8 A4:1/8 B4:1/8\n"

    _ = apply_all("e", [(14, "add_slur 0.0 0.4"), (7, "insert_note 0.1 D5 1/8")])
    notes = "F4:1/8 G4:1/8 C5:1/8 A4:1/8 D5:1/8 B4:1/8"
    expect_everyone_shows(away, "revision 16\nbar 0 4/4 {notes}\nslur 0.0 0.5\n")
  })
}

// ## On a full disk

test "a server whose disk is full still starts, and sends the score" {
  with_server(() => {
    write_opening()
    scenarios.send_sigterm()
    expect receive("ann") == ["error unavailable"]

    set_disk_fault(:full, optional: true)
    start([])
    expect send("bob", hello("bob")) == ["bar of 1", "bar of 1", "snapshot 4", "synced 4"]
  })
}

test "after a power loss on a full disk, a server sends the score, and edits wait for room" {
  with_server(() => {
    write_opening()
    set_disk_fault(:full, optional: true)
    restart(:power_cut)
    request = submit("a", 4, "delete_bar 0")
    expect send("bob", hello("bob")) == ["bar of 1", "bar of 1", "snapshot 4", "synced 4"]
    expect send("bob", request) == ["error unavailable"]

    set_disk_fault(:ok)
    if each(true, false) { restart(:clean) } else { scenarios.wait(1m) }
    expect send("again", hello("bob") + request).last() == "applied a as 5"
  })
}

test "however it stops, and whenever the disk fills, a server comes back with its score and answers" {
  with_server(() => {
    write_opening()
    var latest = 4
    for round in 0..2 {
      is_full = each(false, true)
      set_disk_fault(if is_full { :full } else { :ok }, optional: true)
      restart(each(Stop.all))

      ann = "ann-{round}"
      expect send(ann, hello("ann"))
        == ["bar of 1", "bar of 1", "snapshot {latest}", "synced {latest}"]
      expect send(ann, submit("opening-0", 0, "insert_bar 0 2/4")) == ["applied opening-0 as 1"]
      expect send(ann, submit("opening-0", 0, "delete_bar 0"))
        == ["refused opening-0: you've used that id for a different edit"]

      answer = send(ann, submit("e{round}", 4, "set_pitch 0.0 E4")).last()
      if not is_full { latest += 1 }
      expect answer == if is_full { "error unavailable" } else { "applied e{round} as {latest}" }
    }
  })
}
