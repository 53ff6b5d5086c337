// Reads a closure's splice sheet, which is a CSV file with a row for each fiber.

import csv
import system
import unicode
import ./colors { Position }
import ./directions { Directions }
import ./ends { Closure, End, Fiber, Place, RecordedRoll }
import ./problems { Fault, Problem }
import ./rolls { Roll, Shift, Slot, Tube }
import ./rows {
  heading_in, headings_in, is_ready, is_rest_csv, next_row, rows_in, rows_left, trimmed,
}
import ./spans

part sheet_rules, proofs/sheet_steps

// There's an end for each sheath and `toward` on the sheet, in order of their first rows. The
// closure is none if no row names it.
pub data Sheet { closure: Closure?, ends: List<End> }

// A bad sheet may still have named its closure, which no other sheet can then have.
pub data BadSheet { problems: List<Problem>, closure: Closure? = none } where problems.size > 0

// Returns what the sheet says, or fails with every row that's wrong.
pub fn parse(sheet: Str, text: Str, separator: csv.Separator) -> Sheet fails BadSheet {
  claim succeeds == is_good_sheet(text, separator)
  claim if succeeds { is_reading_of(result, sheet, text, separator) }

  // Nothing can be read past a bad header or a misplaced quote.
  var reader = csv.reader(text, separator)
  columns = read_header(edit reader, separator) catch e {
    problem = match e {
      Fault(fault) => Problem { sheet, line: reader.line, fault }
      csv.ParseError(error) => Problem { sheet, line: error.line, fault: :not_csv(error.kind) }
    }

    fail BadSheet { problems: [problem] }
  }

  proof rows_are_read_by_their_columns(columns, reader.row, rows_left(reader))
  var draft = Draft { sheet, columns }, is_read_to_end = true
  draft.read_rows(edit reader) catch e {
    draft.refuse(e.line, :not_csv(e.kind))
    is_read_to_end = false
  }

  spec said = statements_in(text, separator)
  proof directions_are_checked(draft.directions, columns, draft.closure, sheet, said)
  draft.check_directions(is_read_to_end)
  if not draft.problems.is_empty() {
    fail BadSheet { problems: draft.problems, closure: draft.closure }
  }

  all_ends = ends_at(draft.closure, draft.ends)
  proof gathered_ends_are_a_reading(all_ends, draft.ends, draft.closure?.name, sheet, said)
  Sheet { closure: draft.closure, ends: all_ends }
}

// A sheet, as far as it has been read.
data Draft {
  sheet: Str,
  columns: Columns,
  closure: Closure? = none,
  ends: Map<EndKey, End> = Map(),
  directions: Directions = Directions {},
  problems: List<Problem> = [],
}

fn Draft.refuse(edit self, line: Size, take fault: Fault) {
  @problems.push(Problem { sheet: @sheet, line, fault })
}

// A bad row gets a problem, and the rows below it are still read.
fn Draft.read_rows(edit self, edit reader: csv.Reader) fails csv.ParseError {
  proved require is_ready(reader) and @is_blank()
  claim @is_for_same_sheet(old self)
  claim succeeds == is_rest_csv(old reader)
  claim if succeeds { @is_draft_of(@columns.statements_in(rows_left(old reader))) }

  spec var said: [Statement] = []
  while next_row(edit reader) {
    invariant is_ready(reader) and is_rest_csv(reader) == is_rest_csv(old reader)
    invariant @columns.statements_in(rows_left(old reader))
      == said + @columns.statements_in(rows_left(reader))

    // The draft holds just what the rows so far have said, unless one of them is bad.
    invariant @is_for_same_sheet(old self) and @is_draft_of(said)

    spec before = self
    @add_row(reader.row, reader.line) catch fault { @refuse(reader.line, fault) }
    proof a_row_extends_the_draft(self, before, said, reader.row)
    spec said = said + [@columns.statement_in(reader.row)]
  }
}

// Adds a row's fiber to its end, or fails with the row's first fault.
fn Draft.add_row(edit self, cells: [Text], line: Size) fails Fault {
  claim @is_for_same_sheet(old self) and identical(@problems, old @problems)
  claim if succeeds { @has_added(old self, cells) } else { (old self).must_refuse(cells) }

  is_joined = joins_rows(cells, @columns.count, @columns.separator)

  // Even a row that's bad in another way is noted, so that its fault doesn't hide or cause others.
  closure_fault = note_closure(edit @closure, @columns.closure_in(cells, is_joined), @sheet, line)
  toward_fault = @columns.note_direction(edit @directions, cells, line)

  // This comes first, since it would be the cause of the row's other faults.
  if is_joined { fail Fault.joined_rows }
  if closure_fault is some(fault) { fail fault }
  row = @columns.parse_row(cells, line)
  if toward_fault is some(fault) { fail fault }

  proof a_clash_is_refused(@ends, @sheet, row, @columns.statement_in(cells))
  add_fiber(edit @ends, @sheet, row)
  proof a_fiber_is_added(@ends, old @ends, @sheet, row, @columns.statement_in(cells))
}

// This waits for the last row, since a row may give `toward` before any has named the closure.
fn Draft.check_directions(edit self, is_read_to_end: Bool) {
  if @closure is some(own) {
    for line in @directions.lines_pointing_at(own.name) { @refuse(line, :toward_own_closure) }
  } else if is_read_to_end and @directions.first_line() is some(line) {
    // Only a sheet that was read to its end is known to name no closure.
    @refuse(line, :toward_without_closure)
  }
}

// Any row may be the one that names the closure, so the ends are only given it once all are read.
fn ends_at(closure: Closure?, ends: Map<EndKey, End>) -> List<End> {
  claim result.size == ends.size
  claim every at, entry in ends.entry_list() {
    identical(result[at], End { ..entry.value, closure: closure?.name })
  }

  ends.map((_, end) => End { ..end, closure: closure?.name })
}

// Two ditto marks make one quoted cell of all that's between them, which is valid CSV. It's told
// from a note of several lines by having a whole row's separators.
fn may_hold_row(cell: Str, width: Int, separator: csv.Separator) -> Bool {
  cell.bytes.any(byte => byte is '\n' | '\r')
    and cell.bytes.count(byte => byte == separator) >= width - 1
}

fn joins_rows(cells: [Text], width: Int, separator: csv.Separator) -> Bool {
  claim result == has_joined_cell(cells, width, separator)

  cells.any(cell => may_hold_row(cell, width, separator))
}

// The index of each column that matters, how many there are in all, and what's between them.
data Columns {
  sheath: Size,
  tube: Size,
  color: Size,
  name: Size,
  roll: Size?,
  closure: Size?,
  toward: Size?,
  count: Size,
  separator: csv.Separator,
}

fn read_header(edit reader: csv.Reader, separator: csv.Separator) -> Columns {
  proved require is_ready(reader)
  spec rows = rows_left(old reader)
  claim if is_rest_csv(old reader) and rows.size > 0 and is_good_header(rows[0], separator) {
    succeeds
  }

  claim if succeeds {
    is_ready(reader) and is_rest_csv(reader) == is_rest_csv(old reader)
  }

  claim if succeeds { rows_left(old reader) == [reader.row] + rows_left(reader) }
  claim if succeeds {
    is_good_header(reader.row, separator)
      and result.are_named_in(reader.row)
      and result.separator == separator
  }

  if not next_row(edit reader) { fail Fault.missing_column("sheath") }
  if joins_rows(reader.row, reader.row.size, separator) { fail Fault.joined_rows }
  headings = headings_in(reader.row)
  prove headings == reader.row.map(cell => heading_in(cell))

  Columns {
    sheath: required_column(headings, "sheath"),
    tube: required_column(headings, "tube"),
    color: required_column(headings, "color"),
    name: required_column(headings, "name"),
    roll: find_column(headings, "roll"),
    closure: find_column(headings, "closure"),
    toward: find_column(headings, "toward"),
    count: headings.size,
    separator,
  }
}

fn find_column(headings: [Text], name: Str) -> Size? {
  if headings.count(heading => heading == name) > 1 { fail Fault.repeated_column(name) }
  headings.find_where(heading => heading == name)
}

fn required_column(headings: [Text], name: Str) -> Size {
  find_column(headings, name) else fail Fault.missing_column(name)
}

// Returns a cell without the spaces around it. It's empty if the sheet has no such column, or if
// the row's cells may be under the wrong headings.
fn Columns.cell_in(self, cells: [Text], column: Size?) -> Str {
  claim result == if cells.size == @count { cell_at(cells, column) } else { "" }

  if column is some(at) and cells.size == @count { unicode.trim(cells[at]) } else { "" }
}

// A cell that may have joined rows names no closure.
fn Columns.closure_in(self, cells: [Text], is_joined: Bool) -> Str {
  claim if cells.size == @count and not is_joined { result == cell_at(cells, @closure) }

  column = @closure else return ""
  cell = cells.get(column) else return ""
  if is_joined and may_hold_row(cell, @count, @separator) { "" } else { @cell_in(cells, column) }
}

// Keeps the first name that the sheet gives its closure, and returns a fault if this one differs.
fn note_closure(edit closure: Closure?, name: Str, sheet: Str, line: Size) -> Fault? {
  claim (result is not none) == is_other_closure(old closure, name)
  claim is_noted(closure, old closure, sheet, name)

  if name.is_empty() { return none }
  first = closure else {
    closure = Closure { name, place: Place { sheet, line } }
    return none
  }

  // Nearly all rows spell it alike, and those don't need a key.
  is_same = name == first.name or unicode.name_key(name) == unicode.name_key(first.name)
  if is_same { none } else { :different_closure(first.place.line) }
}

// Returns a fault if the row breaks with its sheath's first row.
fn Columns.note_direction(self, edit directions: Directions, cells: [Text], line: Size) -> Fault? {
  spec next = @statement_in(cells)
  claim if next.fits_header {
    (result is not none) == breaks_with_first_row(old directions, self, next)
  }

  claim if next.fits_header { is_direction_noted(directions, old directions, self, next) }

  if @toward is none { return none }
  directions.note(@cell_in(cells, @sheath), @toward_in(cells), line)
}

data Row { sheath: Str, toward: Str?, slot: Slot, name: Str, roll: Roll?, line: Size }

// This and `add_fiber` run for every row, and calling them costs a few percent of a check.
inline fn Columns.parse_row(self, cells: [Text], line: Size) -> Row {
  proved require not has_joined_cell(cells, @count, @separator)
  claim succeeds == is_well_formed(@statement_in(cells))
  claim if succeeds { result.says(@statement_in(cells)) and result.line == line }

  // A separator inside an unquoted name would put the rest of the row under the wrong headings.
  if cells.size != @count { fail Fault.not_csv(:wrong_cell_count) }

  sheath = unicode.trim(cells[@sheath])
  if sheath.is_empty() { fail Fault.no_sheath }
  tube = parse_tube(unicode.trim(cells[@tube]))
  position = parse_color(unicode.trim(cells[@color]))
  roll = if @roll is some(column) { parse_roll(unicode.trim(cells[column])) } else { none }
  name = unicode.trim(cells[@name])
  Row { sheath, toward: @toward_in(cells), slot: Slot { tube, position }, name, roll, line }
}

fn Columns.toward_in(self, cells: [Text]) -> Str? {
  toward = @cell_in(cells, @toward)
  if toward.is_empty() { none } else { toward }
}

fn parse_tube(cell: Str) -> Tube {
  if colors.position_of(cell.lower_ascii()) is some(position) { return position }
  number = cell.to_int() else fail Fault.bad_tube(cell)
  Tube.of(number) else fail Fault.bad_tube(cell)
}

fn parse_color(cell: Str) -> Position {
  colors.position_of(cell.lower_ascii()) else fail Fault.bad_color(cell)
}

fn parse_roll(cell: Str) -> Roll? {
  if cell.is_empty() { return none }
  number = cell.to_int() else fail Fault.bad_roll(cell)
  Roll { shift: Shift.of(number) else fail Fault.bad_roll(cell) }
}

// The `name_key` of a sheath, and of any closure that it points toward.
type EndKey = (Text, Text?)

fn Row.end_key(self) -> EndKey {
  claim result == key_of_row(self)

  (unicode.name_key(@sheath), @toward.map(name => unicode.name_key(name)))
}

inline fn add_fiber(edit ends: Map<EndKey, End>, sheet: Str, row: Row) {
  claim fails == clashes(end_for(old ends, sheet, row), row)
  claim if succeeds { is_added(ends, old ends, sheet, row) }

  edit end = ends.get_or_insert_by(row.end_key(), () => {
    End { sheath: row.sheath, toward: row.toward, place: Place { sheet, line: row.line } }
  })

  // If one row replaced another, the fiber on the first would never be checked.
  if end.fibers.get(row.slot) is some(earlier) { fail Fault.repeated_fiber(earlier.line) }
  end.fibers[row.slot] = Fiber { name: row.name, line: row.line }

  roll = row.roll else return
  recorded = end.rolls.get_or_insert(row.slot.tube, RecordedRoll { roll, line: row.line })
  if not recorded.roll.is_equivalent(roll) { fail Fault.different_roll(recorded.line) }
}
