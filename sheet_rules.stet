// What a sheet says, stated apart from the code that reads it.

part of sheets

// What one row says. A number is none if its cell doesn't hold one.
spec data Statement { sheath: Text, tube: Int?, position: Int?, name: Text, shift: Int? }

// Takes the cells of a row, without the spaces around them.
spec fn statement_of(sheath: Str, tube: Str, color: Str, name: Str, roll: Str) -> Statement {
  Statement {
    sheath,
    tube: if colors.position_of(tube.lower_ascii()) is some(number) {
      number
    } else {
      tube.to_int()
    },
    position: colors.position_of(color.lower_ascii()),
    name,
    shift: roll.to_int(),
  }
}

spec fn Columns.statement_in(self, cells: [Text]) -> Statement {
  statement_of(
    cell_at(cells, @sheath),
    cell_at(cells, @tube),
    cell_at(cells, @color),
    cell_at(cells, @name),
    cell_at(cells, @roll),
  )
}

spec fn cell_at(cells: [Text], column: Size?) -> Str {
  if column is some(at) and at < cells.size { trimmed(cells[at]) } else { "" }
}

spec fn Columns.is_good_row(self, cells: [Text]) -> Bool {
  said = @statement_in(cells)
  cells.size == @count
    and said.sheath != ""
    and (said.tube else 0) >= 1
    and said.position is not none
    and (cell_at(cells, @roll) == "" or (said.shift is some(shift) and -11 <= shift <= 11))
}

spec fn Row.says(self, said: Statement) -> Bool {
  @sheath == said.sheath
    and said.tube == @slot.tube
    and said.position == @slot.position
    and @name == said.name
    and if @roll is some(roll) { said.shift == roll.shift } else { said.shift is none }
}

// The rows of some CSV text, apart from blank ones.
spec fn rows_in(text: [u8], separator: u8) -> [List<Text>] {
  filled_rows(csv.table_of(text, separator))
}

spec fn filled_rows(table: [List<List<u8>>]) -> [List<Text>] {
  table.map(cells => as_texts(cells)).filter(cells => is_filled(cells))
}

spec fn is_filled(cells: [Text]) -> Bool {
  any cell in cells { trimmed(cell) != "" }
}

proof fn a_row_counts_if_filled(cells: List<List<u8>>, rest: [List<List<u8>>]) {
  claim filled_rows([cells] + rest)
    == if is_filled(as_texts(cells)) {
      [as_texts(cells)] + filled_rows(rest)
    } else {
      filled_rows(rest)
    }

  map_join([cells], rest, row => as_texts(row))
  filter_join([as_texts(cells)], rest.map(row => as_texts(row)), row => is_filled(row))
}

spec fn rows_left(reader: csv.Reader) -> [List<Text>] {
  rows_in(reader.remaining(), reader.separator_byte())
}

spec fn as_texts(cells: [List<u8>]) -> List<Text> { cells.map(cell => as_text(cell)) }

// csv describes a cell by its bytes. Those of a real sheet always pass this test.
spec fn as_text(cell: [u8]) -> Text {
  if cell.size <= 1 << 48 and is_utf8(cell) { cell } else { "" }
}

spec fn column_of(header: [Text], heading: Str) -> Int? {
  header.map(cell => heading_in(cell)).find_where(cell => cell == heading)
}

spec fn Columns.are_named_in(self, header: [Text]) -> Bool {
  column_of(header, "sheath") == @sheath
    and column_of(header, "tube") == @tube
    and column_of(header, "color") == @color
    and column_of(header, "name") == @name
    and column_of(header, "roll") == @roll
    and header.size == @count
}

spec fn trimmed(cell: Str) -> Str {
  if cell.size <= Size.max_items() { unicode.trim(cell) } else { "" }
}

spec fn heading_in(cell: Str) -> Text {
  if cell.size <= Size.max_items() { unicode.trim(cell).lower_ascii() } else { "" }
}
