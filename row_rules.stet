// What a CSV file's rows are, stated apart from the code that reads them.

part of rows

// The rows of some CSV text, apart from blank ones.
pub spec fn rows_in(text: [u8], separator: u8) -> [List<Text>] {
  filled_rows(csv.table_of(text, separator))
}

spec fn filled_rows(table: [List<List<u8>>]) -> [List<Text>] {
  table.map(cells => as_texts(cells)).filter(cells => is_filled(cells))
}

spec fn is_filled(cells: [Text]) -> Bool {
  any cell in cells { trimmed(cell) != "" }
}

pub spec fn headings_of(text: Str, separator: u8) -> [Text] {
  first_row(csv.without_bom(text, true), separator).map(cell => heading_in(cell))
}

// The first row that isn't blank. It has no cells if the text isn't CSV as far as that row's end.
spec fn first_row(text: [u8], separator: u8) -> [Text] {
  decreases text.size

  row = csv.table_of(text, separator).first() else return []
  cells = as_texts(row)
  rest = csv.after_records(text, separator, false, 1)
  is_readable = csv.is_next_row(cells, text, separator, false) and cells.size <= system.no_limit
  if not is_readable or rest.size >= text.size { return [] }
  if is_filled(cells) { cells } else { first_row(rest, separator) }
}

pub spec fn rows_left(reader: csv.Reader) -> [List<Text>] {
  rows_in(reader.remaining(), reader.separator_byte())
}

spec fn first_row_left(reader: csv.Reader) -> [Text] {
  first_row(reader.remaining(), reader.separator_byte())
}

// The reader is as `csv.reader` made it, and hasn't failed.
pub spec fn is_ready(reader: csv.Reader) -> Bool {
  not reader.is_exact()
    and not reader.has_failed()
    and reader.names.size == 0
    and reader.max_cells == system.no_limit
}

pub spec fn is_rest_csv(reader: csv.Reader) -> Bool {
  csv.is_table(reader.remaining(), reader.separator_byte(), system.no_limit)
}

// A proof's texts have no limit on their size, and real ones always pass the tests below.
pub spec fn trimmed(cell: Str) -> Str {
  if cell.size <= Size.max_items() { unicode.trim(cell) } else { "" }
}

pub spec fn heading_in(cell: Str) -> Text {
  if cell.size <= Size.max_items() { unicode.trim(cell).lower_ascii() } else { "" }
}

// csv describes a cell by its bytes.
spec fn as_text(cell: [u8]) -> Text {
  if cell.size <= Size.max_items() and is_utf8(cell) { cell } else { "" }
}

spec fn as_texts(cells: [List<u8>]) -> List<Text> { cells.map(cell => as_text(cell)) }

proof fn a_row_counts_if_filled(cells: List<List<u8>>, rest: [List<List<u8>>]) {
  claim filled_rows([cells] + rest)
    == if is_filled(as_texts(cells)) {
      [as_texts(cells)] + filled_rows(rest)
    } else {
      filled_rows(rest)
    }
}
