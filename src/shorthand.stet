// A short way to write edits and scores, for people to type and read.
import ./edits { AtBar, BarMeter, Edit }
import ./notation { BeatUnit, Beats, Meter }
import ./score { Score }

// ## Reading

pub fn parse_edit(line: Str) -> Edit? {
  match line.words().list() {
    ["insert_bar", bar, meter] =>
      :insert_bar(BarMeter { bar: try parse_number(bar), meter: try parse_meter(meter) })
    ["delete_bar", bar] => :delete_bar(AtBar { bar: try parse_number(bar) })
    ["set_meter", bar, meter] =>
      :set_meter(BarMeter { bar: try parse_number(bar), meter: try parse_meter(meter) })
    else => none
  }
}

pub fn parse_number(word: Str) -> Size? { Size.of(try word.parse_digits(10)) }

// Reads two numbers that are joined by a slash.
fn parse_fraction(word: Str) -> (Size, Size)? {
  (top, bottom) = word.cut('/')
  (try parse_number(top), try parse_number(try bottom))
}

fn parse_meter(word: Str) -> Meter? {
  (beats, unit) = try parse_fraction(word)
  Meter { beats: try Beats.of(beats), unit: try BeatUnit.of(unit) }
}

// ## Writing

pub fn edit_text(action: Edit) -> Text {
  match action {
    :insert_bar(BarMeter { bar, meter }) => "insert_bar {bar} {meter_text(meter)}"
    :delete_bar(AtBar { bar }) => "delete_bar {bar}"
    :set_meter(BarMeter { bar, meter }) => "set_meter {bar} {meter_text(meter)}"
  }
}

// Returns a line for each bar.
pub fn score_lines(shown: Score) -> List<Text> {
  var lines = List<Text>()
  for index, bar in shown.bars { lines.push("bar {index} {meter_text(bar.meter)}") }
  lines
}

fn meter_text(meter: Meter) -> Text { "{meter.beats}/{meter.unit}" }

test "an edit reads back as it was written" (action: Edit) {
  expect parse_edit(edit_text(action)) == action
}

test "a malformed edit isn't read" {
  expect parse_edit(each("", "delete_bar", "delete_bar -1", "insert_bar 0 4/3", "set_meter 0 4"))
    is none
}
