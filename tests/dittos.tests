// Checks that quotes typed as ditto marks never hide a row.
import system { FakeDisk }
import ./helpers { Separator, check, complaints, save }

with Fs, Disk, FileInfo, FileControl = FakeDisk.new()

const notes_header = "closure,sheath,tube,color,name,notes\n"

fn joined_at(path: Str, line: Int) -> Text {
  "\"{path}\":{line}: a stray quote may have joined rows into one cell"
}

test "two ditto marks at both ends don't hide a mismatch" {
  save("a.csv", notes_header + "A,F-1,blue,blue,Bank,\"\nA,F-1,blue,orange,School,\"\n")
  save("b.csv", notes_header + "B,F-1,blue,blue,Bank,\"\nB,F-1,blue,orange,Fire Station,\"\n")
  expect complaints() == [joined_at("a.csv", 2), joined_at("b.csv", 2)]
}

test "a real note of two lines is accepted" {
  save("a.csv", notes_header + "A,F-1,blue,blue,Bank,\"Respliced, tested,\nsee photo\"\n")
  save("b.csv", notes_header + "B,F-1,blue,blue,Bank,\"Respliced, tested,\nsee photo\"\n")
  expect check().is_clean()
}

test "a note is refused just when it has a line break and a row's worth of its sheet's separators" {
  separator = each(Separator.all).text
  (mark, count, gap) = (each(Separator.all).text, each(4, 5, 6), each(" ", "\n", "\r\n", "\r"))
  note = "\"see{mark.repeat(count)}{gap}photo\"\n"
  save("a.csv", (notes_header + "A,F-1,blue,blue,Bank,").replace(",", separator) + note)
  is_joined = mark == separator and count >= 5 and gap != " "
  expect complaints() == if is_joined { [joined_at("a.csv", 2)] } else { [] }
}

test "a joined row's other faults aren't blamed, and the rows below are still checked" {
  rows = """
    A,F-1,blue,blue,Bank,
    B,F-1,blue,teal,"
    A,F-1,blue,red,Mill,
    A,F-1,blue,rose,Farm,"
    A,F-1,blue,gray,Shop,
    """

  save("a.csv", notes_header + rows)
  expect complaints() == [joined_at("a.csv", 3), `"a.csv":6: the color gray isn't a standard color`]
}

test "a joined row still names its sheet's closure" {
  save("a.csv", notes_header + "A,F-1,blue,blue,Bank,\"\n,F-1,blue,orange,School,\"\n")
  save("b.csv", notes_header + "A,F-1,blue,blue,Bank,\n")
  expect complaints() == [joined_at("a.csv", 2), `"b.csv":2: it names closure A, as "a.csv" does`]
}

type Column = Int where 0 <= it < 7
type Count = Int where 0 <= it <= 3

// Row 0 is the header. `turn` moves the columns around, so that any of them may come last.
data Dittos { row: Count, rows_between: Count, column: Column, turn: Column }

// A header only has its mark over the notes, since it needs its other headings to be a sheet's.
fn Dittos.first_column(self) -> Column {
  if @row == 0 { 6 } else { @column }
}

fn typed_sheet(dittos: Dittos, second_column: Column, separator: Separator, line_end: Str) -> Text {
  var rows: List<List<Text>> = [["closure", "sheath", "toward", "tube", "color", "name", "notes"]]
  for tube in 1..=9 { rows.push(["A", "F-1", "B", "{tube}", "blue", "Bank", ""]) }
  rows[dittos.row][dittos.first_column()] = "\""
  rows[dittos.row + dittos.rows_between + 1][second_column] = "\""

  turned = rows.map(cells => cells[dittos.turn..] + cells[..dittos.turn])
  turned.map(cells => cells.join(separator.text) + line_end).join("")
}

test "wherever two rows have a ditto mark, the sheet is refused" (
  dittos: Dittos,
  second_column: Column,
  separator: Separator,
) {
  save("a.csv", typed_sheet(dittos, second_column, separator, each("\n", "\r\n")))
  expect check() fails :bad_sheets(_)
}

test "ditto marks in one column are one problem, which names the cause" (
  dittos: Dittos,
  separator: Separator,
) {
  save("a.csv", typed_sheet(dittos, dittos.first_column(), separator, each("\n", "\r\n")))
  expect complaints() == [joined_at("a.csv", dittos.row + 1)]
}
