// The edits that can be made to a score. Bars count from 0.
import json { Json }
import ./notation { Meter }

pub type Edit = insert_bar(BarMeter)  // The new bar is empty, and takes this position.

pub Edit is Json { tag = :member("op") }

pub data BarMeter is Json { bar: Size, meter: Meter }
