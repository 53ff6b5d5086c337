// Checks a sheet's `toward` column, whose rules each involve more than one row.

import unicode
import ./problems { Fault }

// What the rows so far have said. Both maps go by `name_key`, and each list of lines is in order.
pub data Directions {
  first_rows: Map<Text, FirstRow> = Map(),      // for each sheath
  lines_toward: Map<Text, List<Size>> = Map(),  // for each closure that's pointed toward
}

pub data FirstRow { gives_toward: Bool, line: Size }

// Takes note of a row, and returns its fault if it breaks with its sheath's first row.
pub fn Directions.note(edit self, sheath: Str, toward: Str?, line: Size) -> Fault? {
  if toward is some(name) {
    @lines_toward.get_or_insert(unicode.name_key(name), []).push(line)
  }

  gives_toward = toward is not none
  first = @first_rows.get_or_insert(unicode.name_key(sheath), FirstRow { gives_toward, line })
  if gives_toward == first.gives_toward { return none }
  if gives_toward { :unexpected_toward(first.line) } else { :missing_toward(first.line) }
}

// Returns the line of the first row that gives `toward`.
pub fn Directions.first_line(self) -> Size? {
  claim (result is none) == @lines_toward.is_empty()

  @lines_toward.map((_, lines) => lines[0]).min()
}

pub fn Directions.lines_pointing_at(self, closure: Str) -> List<Size> {
  @lines_toward.get(unicode.name_key(closure)) else []
}
