import ./helpers { edit_of, score_of, shown }

// Returns the score after the edit, or else why the edit was refused.
fn after(before: Score, line: Str) -> Text {
  var edited = copy before
  edited.apply(edit_of(line)) catch reason {
    expect edited == before
    return reason.explain()
  }

  shown(edited)
}

test "bars are inserted, deleted and given a new meter" {
  two_bars = score_of(["insert_bar 0 4/4", "insert_bar 1 3/4"])
  expect after(two_bars, "insert_bar 1 6/8") == "bar 0 4/4; bar 1 6/8; bar 2 3/4"
  expect after(two_bars, "delete_bar 0") == "bar 0 3/4"
  expect after(two_bars, "set_meter 1 2/2") == "bar 0 4/4; bar 1 2/2"
  expect after(two_bars, each("insert_bar 3 4/4", "delete_bar 2", "set_meter 2 4/4"))
    == "there's no such bar"
}

test "a score has room for 10,000 bars" {
  var long = Score.new()
  for bar in 0..10_000 { long.apply(edit_of("insert_bar {bar} 4/4")) }
  expect long.apply(edit_of("insert_bar 0 4/4")) fails :too_many_bars
}
