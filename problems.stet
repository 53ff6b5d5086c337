// What can keep a project folder from being checked.

import csv
import io

pub type CheckError =
  | unreadable_folder(io.Error)
  | folder_changed
  | no_sheets
  | bad_sheets(List<Problem>)

CheckError is Shown {
  fn text(self) -> LogLine {
    match self {
      :unreadable_folder(error) => "the project folder can't be listed: {error}"
      :folder_changed => "the project folder changed during the check, so check it again"
      :no_sheets => "the project folder has no .csv sheets"
      :bad_sheets(problems) => "some sheets can't be checked: {problems}"
    }
  }
}

pub type Fault =
  | link
  | same_file(earlier_sheet: Text)
  | same_closure(closure: Text, earlier_sheet: Text)
  | unreadable(io.Error)
  | not_utf8
  | not_csv(csv.ErrorKind)
  | joined_rows
  | header_under_title
  | missing_column(Text)
  | repeated_column(Text)
  | no_sheath
  | bad_tube(Text)
  | bad_color(Text)
  | bad_roll(Text)
  | repeated_fiber(earlier_line: Size)
  | different_roll(earlier_line: Size)
  | different_closure(earlier_line: Size)
  | missing_toward(earlier_line: Size)
  | unexpected_toward(earlier_line: Size)
  | toward_own_closure
  | toward_without_closure

Fault is Shown {
  fn text(self) -> LogLine {
    match self {
      :link => "it's a link, and links aren't followed"
      :same_file(sheet) => {
        path: LogLine = "{sheet}"  // On its own it's always quoted, as paths are elsewhere.
        "it's the same file as {path}, so it can't be another closure"
      }
      :same_closure(closure, sheet) => {
        path: LogLine = "{sheet}"
        "it names closure {closure}, as {path} does"
      }
      :unreadable(error) => "{error}"
      :not_utf8 => "it isn't UTF-8 text, so save it as CSV UTF-8"
      :not_csv(kind) => "{kind.message()}"
      :joined_rows => "a stray quote may have joined rows into one cell"
      :header_under_title => "this is a sheet's header, so remove what's above it"
      :missing_column(name) => "there's no {name} column"
      :repeated_column(name) => "there's more than one {name} column"
      :no_sheath => "the sheath is blank"
      :bad_tube(cell) => "the tube {cell} isn't a standard color or a number from 1 up"
      :bad_color(cell) => "the color {cell} isn't a standard color"
      :bad_roll(cell) => "the roll {cell} isn't a whole number from -11 to 11"
      :repeated_fiber(line) => "this sheath, tube and color are already on line {line}"
      :different_roll(line) => "this tube has a different roll on line {line}"
      :different_closure(line) => "this sheet names a different closure on line {line}"
      :missing_toward(line) => "this row lacks the toward that its sheath has on line {line}"
      :unexpected_toward(line) => "this row gives toward, which its sheath lacks on line {line}"
      :toward_own_closure => "this row points toward the sheet's own closure"
      :toward_without_closure => "this row gives toward, but the sheet names no closure"
    }
  }
}

// The line is none if the fault is with the whole file.
pub data Problem { sheet: Text, line: Size?, fault: Fault }

Problem is Shown {
  fn text(self) -> LogLine {
    if @fault is :unreadable(error) { return "{error}" }  // It names the sheet itself.
    if @line is some(line) { "{@sheet}:{line}: {@fault}" } else { "{@sheet}: {@fault}" }
  }
}
