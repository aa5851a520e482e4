import ./edits { Place }
import ./helpers { edit_of, shown }
import ./notation { Meter, Note }

const seventh = Version { revision: 7, digest: "" }
const first_two = Slur { from: Place { bar: 0, note: 0 }, to: Place { bar: 0, note: 1 } }

fn bar_of(quarters: Size) -> BarContents {
  notes = List.filled(quarters, Note { pitch: "C4", ticks: 20_160 })
  BarContents { meter: Meter { beats: 2, unit: 4 }, notes }
}

fn change(revision: Size, line: Str) -> Change {
  Change { revision, digest: "", author: "ann", id: "a", action: edit_of(line) }
}

test "a replica starts from a snapshot, and follows each change" {
  var replica = Replica(seventh, [bar_of(2)], [first_two])
  replica.apply(change(8, "insert_bar 0 3/4"))
  expect shown(replica.score) == "bar 0 3/4; bar 1 2/4 C4:1/4 C4:1/4; slur 1.0 1.1"
  expect replica.version.revision == 8
}

test "a change that's repeated, early or impossible isn't applied" {
  var replica = Replica(seventh, [bar_of(2)], [])
  wrong = each(change(7, "delete_bar 0"), change(9, "delete_bar 0"), change(8, "delete_bar 1"))
  expect replica.apply(wrong) fails OutOfStep {}
  expect replica.version == seventh and replica.score.staff.bars.size == 1
}

test "a replica applies all of a correction, or none of it" {
  var replica = Replica(seventh, [bar_of(2)], [first_two])
  wrong = change(8, "[set_pitch 0.0 rest; {each("delete_bar 1", "set_length 0.0 3/8")}]")
  expect replica.apply(wrong) fails OutOfStep {}
  replica.apply(change(8, "[set_length 0.0 3/8; set_length 0.1 1/8]"))
  expect shown(replica.score) == "bar 0 2/4 C4:3/8 C4:1/8; slur 0.0 0.1"
}

test "a snapshot with an overfull bar or a hanging slur isn't accepted" {
  expect Replica(seventh, [bar_of(each(1, 3))], [first_two]) fails OutOfStep {}
}

test "a snapshot that has the same slur twice isn't accepted" {
  expect Replica(seventh, [bar_of(2)], [first_two, first_two]) fails OutOfStep {}
}
