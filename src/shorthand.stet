// A short way to write edits and scores, for people to type and read.
import ./edits {
  AtBar, AtNote, BarMeter, Edit, NewLength, NewNote, NewPitch, Place, Slur, Split, Step,
}
import ./notation { BeatUnit, Beats, Meter, Pitch, Ticks, length_text, ticks_per_whole }
import ./score { Score }

// ## Reading

pub fn parse_step(line: Str) -> Step? {
  match line.words().list() {
    ["insert_bar", bar, meter] =>
      :insert_bar(BarMeter { bar: try parse_number(bar), meter: try parse_meter(meter) })
    ["delete_bar", bar] => :delete_bar(AtBar { bar: try parse_number(bar) })
    ["set_meter", bar, meter] =>
      :set_meter(BarMeter { bar: try parse_number(bar), meter: try parse_meter(meter) })
    ["insert_note", at, pitch, length] => :insert_note(NewNote {
      at: try parse_place(at),
      pitch: try Pitch.of(pitch),
      ticks: try parse_length(length),
    })
    ["delete_note", at] => :delete_note(AtNote { at: try parse_place(at) })
    ["set_pitch", at, pitch] =>
      :set_pitch(NewPitch { at: try parse_place(at), pitch: try Pitch.of(pitch) })
    ["set_length", at, length] =>
      :set_length(NewLength { at: try parse_place(at), ticks: try parse_length(length) })
    ["split_bar", at, first, second] => :split_bar(Split {
      at: try parse_place(at),
      first: try parse_meter(first),
      second: try parse_meter(second),
    })
    ["add_slur", from, to] => :add_slur(try parse_slur(from, to))
    ["remove_slur", from, to] => :remove_slur(try parse_slur(from, to))
    else => none
  }
}

pub fn parse_number(word: Str) -> Size? { Size.of(try word.parse_digits(10)) }

fn parse_pair(word: Str, separator: Str) -> (Size, Size)? {
  (first, second) = word.cut_text(separator)
  (try parse_number(first), try parse_number(try second))
}

fn parse_place(word: Str) -> Place? {
  (bar, note) = try parse_pair(word, ".")
  Place { bar, note }
}

fn parse_slur(from: Str, to: Str) -> Slur? {
  Slur { from: try parse_place(from), to: try parse_place(to) }
}

// Reads a fraction of a whole note, which has to be an exact number of ticks.
fn parse_length(word: Str) -> Ticks? {
  (count, unit) = try parse_pair(word, "/")
  scaled = try count.checked_mul(ticks_per_whole)
  if unit == 0 or scaled % unit != 0 { return none }
  Ticks.of(scaled / unit)
}

fn parse_meter(word: Str) -> Meter? {
  (beats, unit) = try parse_pair(word, "/")
  Meter { beats: try Beats.of(beats), unit: try BeatUnit.of(unit) }
}

// ## Writing

pub fn edit_text(action: Edit) -> Text { action.steps().map(step => step_text(step)).join("; ") }

pub fn step_text(action: Step) -> Text {
  match action {
    :insert_bar(BarMeter { bar, meter }) => "insert_bar {bar} {meter_text(meter)}"
    :delete_bar(AtBar { bar }) => "delete_bar {bar}"
    :set_meter(BarMeter { bar, meter }) => "set_meter {bar} {meter_text(meter)}"
    :insert_note(NewNote { at, pitch, ticks }) =>
      "insert_note {place_text(at)} {pitch} {length_text(ticks)}"
    :delete_note(AtNote { at }) => "delete_note {place_text(at)}"
    :set_pitch(NewPitch { at, pitch }) => "set_pitch {place_text(at)} {pitch}"
    :set_length(NewLength { at, ticks }) => "set_length {place_text(at)} {length_text(ticks)}"
    :split_bar(Split { at, first, second }) =>
      "split_bar {place_text(at)} {meter_text(first)} {meter_text(second)}"
    :add_slur(slur) => "add_slur {slur_text(slur)}"
    :remove_slur(slur) => "remove_slur {slur_text(slur)}"
  }
}

// Returns a line for each bar, and then one for each slur.
pub fn score_lines(shown: Score) -> List<Text> {
  var lines = List<Text>()
  for index, bar in shown.staff.bars {
    notes = bar.notes.map(note => " {note.pitch}:{length_text(note.ticks)}").join("")
    lines.push("bar {index} {meter_text(bar.meter)}{notes}")
  }

  for slur in shown.staff.slurs { lines.push("slur {slur_text(slur)}") }
  lines
}

fn slur_text(slur: Slur) -> Text { "{place_text(slur.from)} {place_text(slur.to)}" }

fn place_text(at: Place) -> Text { "{at.bar}.{at.note}" }

fn meter_text(meter: Meter) -> Text { "{meter.beats}/{meter.unit}" }

test "an edit reads back as it was written" (action: Step) {
  expect parse_step(step_text(action)) == action
}

test "a malformed edit isn't read" {
  expect parse_step(each("", "delete_bar", "delete_bar -1", "insert_bar 0 4/3", "set_meter 0 4"))
    is none
  expect parse_step(each("delete_note 1", "set_pitch 0.0 H4")) is none
  expect parse_step("set_length 0.0 {each("0/4", "1/0", "1/11", "65/1")}") is none
}
