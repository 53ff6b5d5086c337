// What a closure's sheet says about the closure, and about one end of a sheath.

import ./rolls { Roll, Slot, Tube }

// A line of a sheet, counted from 1. A sheet goes by its path within the project folder.
pub data Place { sheet: Text, line: Size }

Place is Shown {
  fn text(self) -> LogLine { "{@sheet}:{@line}" }
}

// The closure that a sheet says it's for, and where it first says so.
pub data Closure { name: Text, place: Place }

// A spare fiber has an empty name.
pub data Fiber { name: Text, line: Size }

// The roll counts from the end that records it to the far end.
pub data RecordedRoll { roll: Roll, line: Size }

// A sheath that passes through a closure has an end on each side of it.
pub data End {
  sheath: Text,
  toward: Text? = none,   // the next closure along the sheath, or none for a plain end
  closure: Text? = none,  // the closure that the end is at, if its sheet names one
  place: Place,           // the end's first row
  fibers: Map<Slot, Fiber> = Map(),
  rolls: Map<Tube, RecordedRoll> = Map(),
}
