// What can be wrong with a sheet, so that it can't be compared with others.

import csv

pub type Fault =
  | not_csv(csv.ErrorKind)
  | missing_column(Text)
  | repeated_column(Text)
  | no_sheath
  | bad_tube(Text)
  | bad_color(Text)
  | bad_roll(Text)
  | repeated_fiber(earlier_line: Size)
  | different_roll(earlier_line: Size)

Fault is Shown {
  fn text(self) -> LogLine {
    match self {
      :not_csv(kind) => "{kind.message()}"
      :missing_column(name) => "there's no {name} column"
      :repeated_column(name) => "there's more than one {name} column"
      :no_sheath => "the sheath is blank"
      :bad_tube(cell) => "the tube {cell} isn't a standard color or a number from 1 up"
      :bad_color(cell) => "the color {cell} isn't a standard color"
      :bad_roll(cell) => "the roll {cell} isn't a whole number from -11 to 11"
      :repeated_fiber(line) => "this sheath, tube and color are already on line {line}"
      :different_roll(line) => "this tube has a different roll on line {line}"
    }
  }
}

// The line is none if the fault is with the whole file.
pub data Problem { sheet: Text, line: Size?, fault: Fault }

Problem is Shown {
  fn text(self) -> LogLine {
    if @line is some(line) { "{@sheet}:{line}: {@fault}" } else { "{@sheet}: {@fault}" }
  }
}
