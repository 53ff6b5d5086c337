import ./sheets { Piece, csv_row, spelled }
import ./tests/helpers { Separator }

// The separator that the text would be read with, if it were taken for a sheet.
pub fn separator_of(text: Str) -> csv.Separator { best_separator(text, first_rows_of(text)) }

fn is_other_list(text: Str) -> Bool { kind_of(text) is :other_list }

fn is_sheet(text: Str) -> Bool { kind_of(text) is :sheet(_) }

test "a file is another list if its header names none of sheath, tube and color" {
  expect is_other_list(
    each(
      "item",
      "closure,toward,name,roll\nA,B,Bank,2\n",
      "\u{feff}\r\n;;\r\n\"Name\";\"Phone\"\r\n",
      "sheath length\ttubes\tcolour\n",
      "item,\"sheath, tube, color\"\n",
      "item;\"size, color, weight\"\n",
      "item,qty\nsheath,300\nTube,4\ncolor\n",
      "item,qty\n2\" conduit,300\r\"Splice tray,4,spare\n",
    )
  )
}

test "one of those headings makes a file a sheet, whatever its separator" {
  heading = each("sheath", " TUBE\u{a0}", "\"Color\"")
  mark = each(Separator.all).text
  above = each<Text>("", "\u{feff}", "\n \n", "{mark}{mark}\r\n")
  cells = each<Text>(heading, "item{mark}{heading}", "{heading}{mark}size, weight; cost")
  expect is_sheet(above + cells + each("", "\n2\" conduit,300\n"))
}

test "a file with no header that can be read isn't taken for another list" {
  above = each("", "\u{feff}", "\n \n", ",,,\n", ";\u{a0};\r\n", "\t|\n", "\"\",\"\"\n")
  header_row = each("", "item,2\" duct\n", "\"item,qty\n", "\"item\" ,qty\n", "item,qty\rtray,4\r")
  expect is_sheet(above + header_row)
}

test "a sheet's header isn't hidden by a quote that only fits another separator" {
  expect is_sheet("sheath,tube,color,name,note;\"old\"\nS1,1,blue,A,\n")
}

test "a list's rows may mention a sheet's columns" {
  expect is_other_list(
    "date,note\n" + each(
      "sheath,tube\ntube,color\ncolor,sheath\n",
      "May 1,\"Fill in closure, sheath, tube, color, name\"\n",
    )
  )
}

// The rows are left unquoted, so they may be ragged or have stray quotes.
test "a drawn file is told by its header, in any layout and whatever marks its rows have" (
  cells: List<List<Piece>>,
  rows: List<Piece>,
) {
  separator = each(Separator.all).text
  heading = each("closure", "name", "sheath", "tube", "color")
  header_row = csv_row(cells.map(cell => spelled(cell)) + [Text(heading)], separator)
  text = header_row + "\n" + spelled(rows)
  expect if heading is "closure" | "name" { is_other_list(text) } else { is_sheet(text) }
}
