// What a sheet says, stated apart from the code that reads it.

part of sheets

// A good sheet is CSV, with a good header and good rows under it.
pub spec fn is_good_sheet(text: Str, separator: u8) -> Bool {
  body = csv.without_bom(text, true)
  rows = rows_in(body, separator)
  csv.is_table(body, separator, system.no_limit)
    and rows.size > 0
    and is_good_header(rows[0], separator)
    and are_good_rows(statements_in(text, separator))
    and names_one_closure(statements_in(text, separator))
    and gives_toward_alike(statements_in(text, separator))
    and points_elsewhere(statements_in(text, separator))
}

spec fn is_good_header(header: [Text], separator: u8) -> Bool {
  not has_joined_cell(header, header.size, separator)
    and columns_named(header, "sheath") == 1
    and columns_named(header, "tube") == 1
    and columns_named(header, "color") == 1
    and columns_named(header, "name") == 1
    and columns_named(header, "roll") <= 1
    and columns_named(header, "closure") <= 1
    and columns_named(header, "toward") <= 1
}

// A cell has a line break, and as many separators as stand between a header's `width` cells.
spec fn has_joined_cell(cells: [Text], width: Int, separator: u8) -> Bool {
  opaque

  any cell in cells {
    (cell.has('\n') or cell.has('\r')) and cell.bytes.count(byte => byte == separator) + 1 >= width
  }
}

spec fn columns_named(header: [Text], heading: Str) -> Int {
  header.map(cell => heading_in(cell)).count(cell => cell == heading)
}

spec fn are_good_rows(said: [Statement]) -> Bool {
  opaque

  every j in 0..said.size {
    is_well_formed(said[j]) and every i in 0..j { not are_at_odds(said[i], said[j]) }
  }
}

spec fn is_well_formed(row: Statement) -> Bool {
  row.fits_header
    and not row.is_joined
    and row.sheath != ""
    and (row.tube else 0) >= 1
    and row.position is not none
    and (not row.has_roll or (row.shift is some(shift) and -11 <= shift <= 11))
}

// Two rows of one end list the same fiber, or give one tube different rolls.
spec fn are_at_odds(a: Statement, b: Statement) -> Bool {
  key_of(a) == key_of(b)
    and a.tube == b.tube
    and (a.position == b.position
      or (a.shift is some(one) and b.shift is some(other) and (one - other) % 12 != 0))
}

spec fn names_one_closure(said: [Statement]) -> Bool {
  opaque

  every j in 0..said.size {
    every i in 0..j {
      said[i].closure == ""
        or said[j].closure == ""
        or key_for(said[i].closure) == key_for(said[j].closure)
    }
  }
}

// A sheath gives `toward` on all of its rows or on none.
spec fn gives_toward_alike(said: [Statement]) -> Bool {
  opaque

  every a in said {
    every b in said {
      key_for(a.sheath) != key_for(b.sheath) or (a.toward is none) == (b.toward is none)
    }
  }
}

// If a row gives `toward`, the sheet names its closure, and the row points toward another.
spec fn points_elsewhere(said: [Statement]) -> Bool {
  opaque

  every row in said {
    if row.toward is some(name) {
      any other in said {
        other.closure != "" and key_for(other.closure) != key_for(name)
      }
    }
  }
}

pub spec fn is_reading_of(reading: Sheet, sheet: Str, text: Str, separator: u8) -> Bool {
  is_closure_of(reading.closure, sheet, statements_in(text, separator))
    and are_the_ends(reading.ends, sheet, statements_in(text, separator))
    and every end in reading.ends { end.closure == reading.closure?.name }
}

// So a sheet has no ends just when it has no rows under its header, apart from blank ones.
pub proof fn only_a_blank_sheet_has_no_ends(reading: Sheet, sheet: Str, text: Str, separator: u8) {
  require is_reading_of(reading, sheet, text, separator)
  claim reading.ends.is_empty() == (statements_in(text, separator).size == 0)

  ends_need_rows(reading.ends, sheet, statements_in(text, separator))
}

// So a good sheet's ends are fit to be paired.
pub proof fn a_good_sheets_ends_are_sound(reading: Sheet, sheet: Str, text: Str, separator: u8) {
  require is_good_sheet(text, separator), is_reading_of(reading, sheet, text, separator)
  claim spans.are_sound(reading.ends)

  good_rows_have_sound_ends(reading, sheet, statements_in(text, separator))
}

// The closure is one that a row names, and no row names any other.
spec fn is_closure_of(held: Closure?, sheet: Str, said: [Statement]) -> Bool {
  opaque

  closure = held else return every row in said { row.closure == "" }
  closure.place.sheet == sheet
    and closure.name != ""
    and (any row in said { row.closure == closure.name })
    and every row in said {
      row.closure == "" or key_for(row.closure) == unicode.name_key(closure.name)
    }
}

// The rows with the same sheath and `toward` are one end, which holds all that they say and nothing
// else.
spec fn are_the_ends(ends: [End], sheet: Str, said: [Statement]) -> Bool {
  opaque

  none_is_lost = every key: EndKey {
    if end_rows(said, key).size > 0 {
      any end in ends { key_of_end(end) == key }
    }
  }

  none_is_split = every j in 0..ends.size {
    every i in 0..j { key_of_end(ends[i]) != key_of_end(ends[j]) }
  }

  none_is_lost and none_is_split and every end in ends {
    end.place.sheet == sheet and holds_just(end, end_rows(said, key_of_end(end)))
  }
}

spec fn holds_just(end: End, said: [Statement]) -> Bool {
  opaque

  said.size > 0
    and end.sheath == said[0].sheath
    and end.toward == said[0].toward
    and (every slot: Slot { holds_fiber(end.fibers.get(slot), fiber_rows(said, slot)) })
    and (every tube: Tube { holds_roll(end.rolls.get(tube), roll_rows(said, tube)) })
}

spec fn holds_fiber(held: Fiber?, rows: [Statement]) -> Bool {
  if held is some(fiber) { rows.size == 1 and rows[0].name == fiber.name } else { rows.size == 0 }
}

spec fn holds_roll(held: RecordedRoll?, rows: [Statement]) -> Bool {
  recorded = held else return rows.size == 0
  rows.size > 0 and every row in rows { ((row.shift else 0) - recorded.roll.shift) % 12 == 0 }
}

spec fn end_rows(said: [Statement], key: EndKey) -> [Statement] {
  said.filter(row => key_of(row) == key)
}

spec fn fiber_rows(said: [Statement], slot: Slot) -> [Statement] {
  said.filter(row => row.tube == slot.tube and row.position == slot.position)
}

spec fn roll_rows(said: [Statement], tube: Tube) -> [Statement] {
  said.filter(row => row.tube == tube and row.shift is not none)
}

// What one row says. A number is none if its cell doesn't hold one, and `toward` if it's blank.
spec data Statement {
  closure: Text,
  sheath: Text,
  toward: Text?,
  tube: Int?,
  position: Int?,
  name: Text,
  shift: Int?,
  has_roll: Bool,     // The roll's cell isn't blank.
  fits_header: Bool,  // The row has as many cells as the header.
  is_joined: Bool,    // A stray quote may have made it of several rows.
}

// The first row that isn't blank is the header, and each later one makes a statement.
spec fn statements_in(text: Str, separator: u8) -> [Statement] {
  rows = rows_in(csv.without_bom(text, true), separator)
  if rows.size == 0 { [] } else { statements_under(rows[0], rows[1..], separator) }
}

spec fn statements_under(header: [Text], rows: [List<Text>], separator: u8) -> [Statement] {
  rows.map(cells => statement_under(header, cells, separator))
}

spec fn statement_under(header: [Text], cells: [Text], separator: u8) -> Statement {
  opaque

  statement_of(
    cell_at(cells, column_of(header, "closure")),
    cell_at(cells, column_of(header, "sheath")),
    cell_at(cells, column_of(header, "toward")),
    cell_at(cells, column_of(header, "tube")),
    cell_at(cells, column_of(header, "color")),
    cell_at(cells, column_of(header, "name")),
    cell_at(cells, column_of(header, "roll")),
    cells.size == header.size,
    has_joined_cell(cells, header.size, separator),
  )
}

// Takes the cells of a row, without the spaces around them.
spec fn statement_of(
  closure: Str,
  sheath: Str,
  toward: Str,
  tube: Str,
  color: Str,
  name: Str,
  roll: Str,
  fits_header: Bool,
  is_joined: Bool,
) -> Statement {
  Statement {
    closure,
    sheath,
    toward: if toward == "" { none } else { toward },
    tube: if colors.position_of(tube.lower_ascii()) is some(number) {
      number
    } else {
      tube.to_int()
    },
    position: colors.position_of(color.lower_ascii()),
    name,
    shift: roll.to_int(),
    has_roll: roll != "",
    fits_header,
    is_joined,
  }
}

spec fn column_of(header: [Text], heading: Str) -> Int? {
  header.map(cell => heading_in(cell)).find_where(cell => cell == heading)
}

spec fn cell_at(cells: [Text], column: Int?) -> Str {
  if column is some(at) and 0 <= at < cells.size { trimmed(cells[at]) } else { "" }
}

spec fn clashes(end: End, row: Row) -> Bool {
  end.fibers.has(row.slot)
    or (row.roll is some(roll)
      and end.rolls.get(row.slot.tube) is some(recorded)
      and (roll.shift - recorded.roll.shift) % 12 != 0)
}

// A proof's texts have no limit on their size, and real ones always pass this test.
spec fn key_for(name: Str) -> Text {
  if name.size <= Size.max_items() { unicode.name_key(name) } else { "" }
}

spec fn key_of(row: Statement) -> EndKey {
  (key_for(row.sheath), if row.toward is some(name) { key_for(name) } else { none })
}

spec fn key_of_end(end: End) -> EndKey {
  (key_for(end.sheath), if end.toward is some(name) { key_for(name) } else { none })
}
