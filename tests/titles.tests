// Checks that a sheet under a title is refused at its header, whatever the title holds.
import system { FakeDisk }
import ./helpers { Separator, check, complaints, header, save, save_good_pair }

with Fs, Disk, FileInfo, FileControl = FakeDisk.new()

const sheet = header + "C,F-1,blue,blue,Mill\n"

// Returns what the user is told about a file beside a good pair, which is nothing if there's a
// report.
fn complaints_about(text: Str) -> List<Text> {
  save_good_pair()
  save("c.csv", text)
  complaints()
}

fn expect_header_at(line: Int, text: Str) {
  expect complaints_about(text)
    == ["\"c.csv\":{line}: this is a sheet's header, so remove what's above it"]
}

test "sheets with a title above the header can't drop out of a clean report" {
  save_good_pair()
  save("c.csv", "Splice sheet,,,,\n" + header + "C,F-2,blue,blue,Bank\n")
  save("d.csv", "Splice sheet,,,,\n" + header + "D,F-2,blue,blue,Mill\n")
  expect complaints() == [
    `"c.csv":2: this is a sheet's header, so remove what's above it`,
    `"d.csv":2: this is a sheet's header, so remove what's above it`,
  ]
}

test "a sheet with a title above its header isn't taken for another list" {
  title = each("MH-7\n", "Closure,MH-7,,\n\nCrew;Night\n", "MH-7\n48\" vault\n", ";;;\n")
  row = each(
    "sheath,tube,color,name",
    "\"Color\", \"Sheath\" , TUBE",
    "sheath,tube,color,name,2\" duct",
    "\"loss\n(dB)\",sheath,tube,color,name",
  )

  text = title + row.replace(",", each(Separator.all).text) + "\nS1,1,blue,A\n"
  expect complaints_about(text).size == 1
}

test "a sheet is refused at its header, whatever quotes its title has" {
  second = each(`Tested by,"`, `Duct,"2"" HDPE" orange`, "Tested by,Joe")
  expect_header_at(3, "Spliced by,Joe\n{second}\n{sheet}")
  expect_header_at(4, "Splice sheet\n\"Main\nSt\" north\n{sheet}")
}

test "a header under a title may begin with a byte-order mark, or end in a lone CR" {
  expect_header_at(2, "Splice sheet\n\u{feff}sheath,tube,color,name\nF-1,blue,blue,Mill\n")
  expect_header_at(2, "Splice sheet\nsheath,name,tube,color\rF-1,Mill,blue,blue\r")
}

test "a list with a header's line stops the check, even if that's inside a note" {
  expect_header_at(3, "date,note\nMay 1,\"Use this header:\nsheath,tube,color,name\n\"\n")
}

test "a note is taken for a header if a separator other than its list's splits it into one" {
  materials = "item,notes\nLabels,\"print: closure; sheath; tube; color; name\"\n"
  expect_header_at(2, materials)

  expect complaints_about(materials.replace(";", ",")).is_empty()
  expect check().is_clean() and check().passed_over.map(file => file.path) == ["c.csv"]
}

test "a header is found far below a quote that's never closed" {
  expect_header_at(100_003, "pole,height\nP-30,\"\n" + "P-31,35\n".repeat(100_000) + header)
}

test "a header under a title is found though a heading has a line break" {
  expect_header_at(2, "Splice sheet\nsheath,\"loss\n(dB)\",tube,color,name\n")
  expect_header_at(3, "Splice sheet\n\"loss\n(dB)\",sheath,tube,color,name\n")
}

test "a row of another separator is a title, and so is one that names a column" {
  expect_header_at(2, each(";;;;\n", "Sheath,F-1\n", "48\" vault\n") + sheet)
}

test "blank lines are a title if they keep a good header from being read" {
  expect_header_at(2, each("\n\u{feff}", "\r") + "sheath,tube,color,name\nF-1,blue,blue,Mill\n")
}

test "a header with only blank rows above it is refused for its own fault" {
  expect complaints_about(",,,\nsheath,tube,color,name,2\" duct\n")
    == [`"c.csv":2: an unquoted cell contains a quote`]
  expect complaints_about(sheet.replace("\n", "\r")) == [`"c.csv":1: a CR isn't followed by an LF`]
}

test "a sheet's own rows aren't taken for a title" {
  expect complaints_about(sheet + "closure,sheath,tube,color,name\n")
    == [`"c.csv":3: this sheet names a different closure on line 2`]
  expect complaints_about("sheath,tube,color\nF-1,1,blue\nsheath,tube,color\n")
    == [`"c.csv":1: there's no name column`]
  expect complaints_about(header + "C,F-2,blue,blue,\"Mill\nsheath;tube;color\"\n").is_empty()
}

table LineEnd | text: Str {
  lf          | "\n"
  crlf        | "\r\n"
  cr          | "\r"
}

table Piece | text: Str {
  word      | "Joe"
  heading   | "Sheath"
  quote     | "\""
  space     | " "
  comma     | ","
  semicolon | ";"
  tab       | "\t"
  bar       | "|"
  mark      | "\u{feff}"
}

table Headings | text: Str {
  usual        | "closure,sheath,tube,color,name"
  just_three   | "color,sheath,tube"
  spaced       | " SHEATH , Tube\u{a0},Color "
  quoted       | `"Color", "Sheath" ,"a, b"," tube "`
  inch_mark    | `2" duct,sheath,tube,color`
  ditto_last   | `sheath,tube,color,"`
}

data Line { pieces: List<Piece>, end: LineEnd }
data Header { has_mark: Bool, headings: Headings, separator: Separator, end: LineEnd }

// No line is empty, so that a CR and the next line's LF don't make one line break.
fn written(lines: [Line]) -> Text {
  lines.map(line => line.pieces.map(piece => piece.text).join("") + " " + line.end.text).join("")
}

fn Header.text(self) -> Text {
  mark = if @has_mark { "\u{feff}" } else { "" }
  mark + @headings.text.replace(",", @separator.text) + @end.text
}

test "a drawn header is found under any drawn title" (
  first: Line,
  above: List<Line>,
  drawn: Header,
  below: List<Line>,
) {
  title = [Line { ..first, pieces: first.pieces + [Piece.word] }] + above
  expect_header_at(title.size + 1, written(title) + drawn.text() + written(below) + each("", sheet))
}
