// The edits that can be made to a score. Bars count from 0.
import json { Json }
import ./notation { Meter }

pub type Edit =
  | insert_bar(BarMeter)  // The new bar is empty, and takes this position.
  | delete_bar(AtBar)
  | set_meter(BarMeter)

pub Edit is Json { tag = :member("op") }

pub data AtBar is Json { bar: Size }
pub data BarMeter is Json { bar: Size, meter: Meter }
