// Reads a closure's splice sheet, which is a CSV file with a row for each fiber.

import csv
import system
import unicode
import ./colors { Position }
import ./directions { Directions }
import ./ends { Closure, End, Fiber, Place, RecordedRoll }
import ./problems { Fault, Problem }
import ./rolls { Roll, Shift, Slot, Tube }
import ./rows {
  heading_in, headings_in, is_ready, is_rest_csv, next_row, rows_in, rows_left, trimmed,
}
import ./spans

part sheet_rules, proofs/sheet_steps

// There's an end for each sheath and `toward` on the sheet, in order of their first rows. The
// closure is none if no row names it.
pub data Sheet { closure: Closure?, ends: List<End> }

// A bad sheet may still have named its closure, which no other sheet can then have.
pub data BadSheet { problems: List<Problem>, closure: Closure? = none } where problems.size > 0

// Returns what the sheet says, or fails with every row that's wrong.
pub fn parse(sheet: Str, text: Str, separator: csv.Separator) -> Sheet fails BadSheet {
  claim succeeds == is_good_sheet(text, separator)
  claim if succeeds { is_reading_of(result, sheet, text, separator) }

  var reader = csv.reader(text, separator)
  spec is_csv = is_rest_csv(reader)
  var closure: Closure? = none, ends = Map<EndKey, End>(), problems = List<Problem>()
  var directions = Directions {}

  // Nothing can be read past a bad header or a misplaced quote.
  {
    columns = read_header(edit reader, separator)
    spec header = reader.row
    spec var said: [Statement] = []
    while next_row(edit reader) {
      invariant statements_in(text, separator)
        == said + statements_under(header, rows_left(reader), separator)
      invariant is_ready(reader) and is_rest_csv(reader) == is_csv
      invariant problems.is_empty()
        == (are_good_rows(said) and names_one_closure(said) and gives_toward_alike(said))
      invariant if problems.is_empty() { is_closure_of(closure, sheet, said) }
      invariant if problems.is_empty() { are_gathered(ends, sheet, said) }
      invariant if problems.is_empty() { are_directions_of(directions, columns, said) }

      spec before = said
      spec next = statement_under(header, reader.row, separator)
      spec said = said + [next]
      prove identical(columns.statement_in(reader.row), next)
      proof good_rows_grow_by_one(before, next)
      proof closures_grow_by_one(closure, sheet, before, next)
      proof directions_grow_by_one(directions, columns, before, next)
      spec noted = directions
      break_with_first_row = columns.note_direction(edit directions, reader.row, reader.line)

      proof a_direction_is_noted(directions, noted, columns, before, next)

      {
        // This comes first, since it would be the cause of the row's other faults.
        if joins_rows(reader.row, columns.count, separator) {
          if closure is none {
            note_closure(edit closure, columns.closure_in_joined(reader.row), sheet, reader.line)
          }

          fail Fault.joined_rows
        }

        prove columns.cell_in(reader.row, columns.closure)
          == if next.fits_header { next.closure } else { "" }
        prove if problems.is_empty() {
          names_one_closure(said) == not is_other_closure(closure, next.closure)
        } by {
          closures_grow_by_one(closure, sheet, before, next)
        }

        note_closure(edit closure, columns.cell_in(reader.row, columns.closure), sheet, reader.line)
        prove if next.fits_header { columns.cell_in(reader.row, columns.closure) == next.closure }
        row = columns.parse_row(reader.row, reader.line)
        if break_with_first_row is some(fault) { fail fault }
        prove next.fits_header and not breaks_with_first_row(noted, columns, next)
        prove if problems.is_empty() { names_one_closure(said) }

        spec earlier = ends
        proof a_clash_is_with_an_earlier_row(ends, sheet, row, before, next)
        add_row(edit ends, sheet, row)
        proof a_row_is_gathered(ends, earlier, sheet, row, before, next)
      } catch fault {
        problems.push(Problem { sheet, line: reader.line, fault })
      }
    }

    prove said == statements_in(text, separator)
    proof directions_are_checked(directions, columns, closure, sheet, said)

    // Only a sheet that was read to its end is known to name no closure.
    if closure is none and directions.first_line() is some(line) {
      problems.push(Problem { sheet, line, fault: :toward_without_closure })
    }
  } catch e {
    problems.push(match e {
      Fault(fault) => Problem { sheet, line: reader.line, fault }
      csv.ParseError(error) => Problem { sheet, line: error.line, fault: :not_csv(error.kind) }
    })
  }

  // A row may point toward the closure before any row has named it.
  if closure is some(own) {
    lines = directions.lines_pointing_at(own.name)
    problems.append(lines.map(line => Problem { sheet, line, fault: :toward_own_closure }))
  }

  if not problems.is_empty() { fail BadSheet { problems, closure } }
  prove are_gathered(ends, sheet, statements_in(text, separator))
  all_ends = ends_at(closure, ends)
  proof gathered_ends_are_a_reading(
    all_ends,
    ends,
    closure?.name,
    sheet,
    statements_in(text, separator),
  )
  Sheet { closure, ends: all_ends }
}

// Any row may be the one that names the closure, so the ends are only given it once all are read.
fn ends_at(closure: Closure?, ends: Map<EndKey, End>) -> List<End> {
  claim result.size == ends.size
  claim every at, entry in ends.entry_list() {
    identical(result[at], End { ..entry.value, closure: closure?.name })
  }

  ends.map((_, end) => End { ..end, closure: closure?.name })
}

// Two ditto marks make one quoted cell of all that's between them, which is valid CSV. It's told
// from a note of several lines by having a whole row's separators.
fn may_hold_row(cell: Str, width: Int, separator: csv.Separator) -> Bool {
  cell.bytes.any(byte => byte is '\n' | '\r')
    and cell.bytes.count(byte => byte == separator) >= width - 1
}

fn joins_rows(cells: [Text], width: Int, separator: csv.Separator) -> Bool {
  claim result == has_joined_cell(cells, width, separator)

  cells.any(cell => may_hold_row(cell, width, separator))
}

// The index of each column that matters, how many there are in all, and what's between them.
data Columns {
  sheath: Size,
  tube: Size,
  color: Size,
  name: Size,
  roll: Size?,
  closure: Size?,
  toward: Size?,
  count: Size,
  separator: csv.Separator,
}

fn read_header(edit reader: csv.Reader, separator: csv.Separator) -> Columns {
  proved require is_ready(reader)
  spec rows = rows_left(old reader)
  claim if is_rest_csv(old reader) and rows.size > 0 and is_good_header(rows[0], separator) {
    succeeds
  }

  claim if succeeds {
    is_ready(reader) and is_rest_csv(reader) == is_rest_csv(old reader)
  }

  claim if succeeds { rows_left(old reader) == [reader.row] + rows_left(reader) }
  claim if succeeds {
    is_good_header(reader.row, separator)
      and result.are_named_in(reader.row)
      and result.separator == separator
  }

  if not next_row(edit reader) { fail Fault.missing_column("sheath") }
  if joins_rows(reader.row, reader.row.size, separator) { fail Fault.joined_rows }
  headings = headings_in(reader.row)
  prove headings == reader.row.map(cell => heading_in(cell))

  Columns {
    sheath: required_column(headings, "sheath"),
    tube: required_column(headings, "tube"),
    color: required_column(headings, "color"),
    name: required_column(headings, "name"),
    roll: find_column(headings, "roll"),
    closure: find_column(headings, "closure"),
    toward: find_column(headings, "toward"),
    count: headings.size,
    separator,
  }
}

fn find_column(headings: [Text], name: Str) -> Size? {
  if headings.count(heading => heading == name) > 1 { fail Fault.repeated_column(name) }
  headings.find_where(heading => heading == name)
}

fn required_column(headings: [Text], name: Str) -> Size {
  find_column(headings, name) else fail Fault.missing_column(name)
}

// Returns a cell without the spaces around it. It's empty if the sheet has no such column, or if
// the row's cells may be under the wrong headings.
fn Columns.cell_in(self, cells: [Text], column: Size?) -> Str {
  claim result == if cells.size == @count { cell_at(cells, column) } else { "" }

  if column is some(at) and cells.size == @count { unicode.trim(cells[at]) } else { "" }
}

// A joined row still names its closure, unless that's the cell that was joined.
fn Columns.closure_in_joined(self, cells: [Text]) -> Str {
  column = @closure else return ""
  cell = cells.get(column) else return ""
  if may_hold_row(cell, @count, @separator) { "" } else { @cell_in(cells, column) }
}

// Keeps the first name that the sheet gives its closure, and fails if a later one differs.
fn note_closure(edit closure: Closure?, name: Str, sheet: Str, line: Size) {
  claim fails == is_other_closure(old closure, name)
  claim is_noted(closure, old closure, sheet, name)

  if name.is_empty() { return }
  first = closure else {
    closure = Closure { name, place: Place { sheet, line } }
    return
  }

  // Nearly all rows spell it alike, and those don't need a key.
  if name != first.name and unicode.name_key(name) != unicode.name_key(first.name) {
    fail Fault.different_closure(first.place.line)
  }
}

// Even a row that's bad in another way is noted, so that its fault doesn't hide or cause others.
fn Columns.note_direction(self, edit directions: Directions, cells: [Text], line: Size) -> Fault? {
  spec next = @statement_in(cells)
  claim if next.fits_header {
    (result is not none) == breaks_with_first_row(old directions, self, next)
  }

  claim if next.fits_header { is_direction_noted(directions, old directions, self, next) }

  if @toward is none { return none }
  directions.note(@cell_in(cells, @sheath), @toward_in(cells), line)
}

data Row { sheath: Str, toward: Str?, slot: Slot, name: Str, roll: Roll?, line: Size }

fn Columns.parse_row(self, cells: [Text], line: Size) -> Row {
  proved require not has_joined_cell(cells, @count, @separator)
  claim succeeds == is_well_formed(@statement_in(cells))
  claim if succeeds { result.says(@statement_in(cells)) and result.line == line }

  // A separator inside an unquoted name would put the rest of the row under the wrong headings.
  if cells.size != @count { fail Fault.not_csv(:wrong_cell_count) }

  sheath = unicode.trim(cells[@sheath])
  if sheath.is_empty() { fail Fault.no_sheath }
  tube = parse_tube(unicode.trim(cells[@tube]))
  position = parse_color(unicode.trim(cells[@color]))
  roll = if @roll is some(column) { parse_roll(unicode.trim(cells[column])) } else { none }
  name = unicode.trim(cells[@name])
  Row { sheath, toward: @toward_in(cells), slot: Slot { tube, position }, name, roll, line }
}

fn Columns.toward_in(self, cells: [Text]) -> Str? {
  toward = @cell_in(cells, @toward)
  if toward.is_empty() { none } else { toward }
}

fn parse_tube(cell: Str) -> Tube {
  if colors.position_of(cell.lower_ascii()) is some(position) { return position }
  number = cell.to_int() else fail Fault.bad_tube(cell)
  Tube.of(number) else fail Fault.bad_tube(cell)
}

fn parse_color(cell: Str) -> Position {
  colors.position_of(cell.lower_ascii()) else fail Fault.bad_color(cell)
}

fn parse_roll(cell: Str) -> Roll? {
  if cell.is_empty() { return none }
  number = cell.to_int() else fail Fault.bad_roll(cell)
  Roll { shift: Shift.of(number) else fail Fault.bad_roll(cell) }
}

// The `name_key` of a sheath, and of any closure that it points toward.
type EndKey = (Text, Text?)

fn Row.end_key(self) -> EndKey {
  claim result == key_of_row(self)

  (unicode.name_key(@sheath), @toward.map(name => unicode.name_key(name)))
}

fn add_row(edit ends: Map<EndKey, End>, sheet: Str, row: Row) {
  claim fails == clashes(end_for(old ends, sheet, row), row)
  claim if succeeds { is_added(ends, old ends, sheet, row) }

  edit end = ends.get_or_insert_by(row.end_key(), () => {
    End { sheath: row.sheath, toward: row.toward, place: Place { sheet, line: row.line } }
  })

  // If one row replaced another, the fiber on the first would never be checked.
  if end.fibers.get(row.slot) is some(earlier) { fail Fault.repeated_fiber(earlier.line) }
  end.fibers[row.slot] = Fiber { name: row.name, line: row.line }

  roll = row.roll else return
  recorded = end.rolls.get_or_insert(row.slot.tube, RecordedRoll { roll, line: row.line })
  if not recorded.roll.is_equivalent(roll) { fail Fault.different_roll(recorded.line) }
}
