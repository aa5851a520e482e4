// The values that a score is written in.
import json { Json }

// Musical time is counted in ticks. This number divides evenly into 256th notes, and into
// triplets, quintuplets and septuplets.
pub const ticks_per_whole = 80_640

// Returns a length as a fraction of a whole note, such as 3/8.
pub fn length_text(ticks: Int) -> Text {
  common = ticks.gcd(ticks_per_whole)
  "{ticks / common}/{ticks_per_whole / common}"
}

expect length_text(30_240) == "3/8"

// ## Bars

pub const max_beats = 64

pub type Beats = Int where 1 <= it <= max_beats
pub type BeatUnit = Int where it is 1 | 2 | 4 | 8 | 16 | 32 | 64, "must be a power of two up to 64"

// A time signature, such as 3/4.
pub data Meter is Json { beats: Beats, unit: BeatUnit }

// Returns the number of ticks that a bar in this meter holds.
pub fn Meter.length(self) -> Int {
  claim result * @unit == @beats * ticks_per_whole

  @beats * (ticks_per_whole / @unit)
}

expect Meter { beats: 3, unit: 4 }.length() == 60_480
expect Meter { beats: 6, unit: 8 }.length() == 60_480

// ## Notes

// No bar could hold a longer note.
pub type Ticks = Int where 1 <= it <= max_beats * ticks_per_whole

// A pitch keeps its spelling, since C#4 and Db4 are printed differently.
pub type Pitch = Text where is_pitch(it), "must be a pitch such as C4, F#5 or Bb3, or rest"

pub const rest: Pitch = "rest"

// A note or a rest.
pub data Note is Json { pitch: Pitch, ticks: Ticks }

fn is_pitch(text: Str) -> Bool {
  match text.bytes {
    ['A'..='G', '0'..='9']
      | ['A'..='G', '#' | 'b', '0'..='9']
      | ['A'..='G', '#', '#', '0'..='9']
      | ['A'..='G', 'b', 'b', '0'..='9'] => true
    else => text == "rest"
  }
}

expect ["C4", "F#5", "Bbb0", "G##9", "rest"].all(text => is_pitch(text))
expect not ["", "C", "H4", "c4", "C#b4", "C44"].any(text => is_pitch(text))
