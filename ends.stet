// What a closure's sheet says about the closure, and about one end of a sheath.

import ./rolls { Roll, Slot, Tube }

// A line of a sheet, counted from 1. A sheet goes by its path within the project folder.
pub data Place { sheet: Text, line: Size }

Place is Shown {
  fn text(self) -> LogLine { "{@sheet}:{@line}" }
}

// The closure that a sheet says it's for, and where it first says so.
pub data Closure { name: Text, place: Place }

// A spare fiber has an empty name.
pub data Fiber { name: Text, line: Size }

// The roll counts from the end that records it to the far end.
pub data RecordedRoll { roll: Roll, line: Size }

pub data End {
  sheath: Text,
  place: Place,  // where the sheet first mentions the sheath
  fibers: Map<Slot, Fiber> = Map(),
  rolls: Map<Tube, RecordedRoll> = Map(),
}
