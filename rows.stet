// Reads a CSV file's rows strictly, and skips the blank ones.

import csv
import system
import unicode

part row_rules

// Moves to the next row that isn't blank, or returns false if there's none.
pub fn next_row(edit reader: csv.Reader) -> Bool fails csv.ParseError {
  proved require is_ready(reader)
  claim if succeeds {
    is_ready(reader) and is_rest_csv(reader) == is_rest_csv(old reader)
  }

  claim if fails { not is_rest_csv(old reader) }
  claim if succeeds and not result { is_rest_csv(reader) }
  claim if succeeds and result { rows_left(old reader) == [reader.row] + rows_left(reader) }
  claim if succeeds and not result { rows_left(old reader).size == 0 }
  claim if succeeds {
    first_row_left(old reader) == if result { reader.row } else { [] }
  }

  claim if fails { first_row_left(old reader).size == 0 }

  loop {
    invariant is_ready(reader) and is_rest_csv(reader) == is_rest_csv(old reader)
    invariant rows_left(reader) == rows_left(old reader)
    invariant first_row_left(reader) == first_row_left(old reader)

    spec before = reader
    if not reader.next() { return false }
    spec cells = csv.table_of(before.remaining(), before.separator_byte())[0]
    prove as_texts(cells) == reader.row
    proof a_row_counts_if_filled(cells, csv.table_of(reader.remaining(), reader.separator_byte()))
    prove is_filled(as_texts(cells)) == not is_blank(reader.row)
    if not is_blank(reader.row) { return true }
  }
}

// Spreadsheets write an empty row as a line of separators.
fn is_blank(cells: [Text]) -> Bool { cells.all(cell => unicode.trim(cell).is_empty()) }

pub fn headings_in(cells: [Text]) -> List<Text> {
  cells.map(cell => unicode.trim(cell).lower_ascii())
}

// Returns the headings in the first row that isn't blank, or none of them if it can't be read.
pub fn first_headings(text: Str, separator: csv.Separator) -> List<Text> {
  spec body = csv.without_bom(text, true)
  spec rows = rows_in(body, separator)
  claim result == headings_of(text, separator)
  claim if csv.is_table(body, separator, system.no_limit) and rows.size > 0 {
    result == rows[0].map(cell => heading_in(cell))
  }

  var reader = csv.reader(text, separator)

  // Quotes look misplaced when it's the wrong separator.
  if not (next_row(edit reader) catch _ { false }) { return [] }
  headings_in(reader.row)
}
