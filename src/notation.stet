// The values that a score is written in.
import json { Json }

// Musical time is counted in ticks. This number divides evenly into 256th notes, and into
// triplets, quintuplets and septuplets.
pub const ticks_per_whole = 80_640

pub type Beats = Int where 1 <= it <= 64
pub type BeatUnit = Int where it is 1 | 2 | 4 | 8 | 16 | 32 | 64, "must be a power of two up to 64"

// A time signature, such as 3/4.
pub data Meter is Json { beats: Beats, unit: BeatUnit }

// Returns the number of ticks that a bar in this meter holds.
pub fn Meter.length(self) -> Int { @beats * (ticks_per_whole / @unit) }

expect Meter { beats: 3, unit: 4 }.length() == 60_480
expect Meter { beats: 6, unit: 8 }.length() == 60_480
