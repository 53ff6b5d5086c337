// Checks that a file with a sheet's colors keeps a report from being clean, whatever its headings.
import asbuilt { Color }
import system { FakeDisk }
import ./helpers { Separator, check, save, save_good_pair }

with Fs, Disk, FileInfo, FileControl = FakeDisk.new()

// Expects the file to be listed once, as unchecked if it may be a sheet, and else as passed over.
fn expect_listing(text: Str, may_be_sheet: Bool) {
  save_good_pair()
  save("c.csv", text)
  report = check()
  paths = (report.unchecked.map(file => file.path), report.passed_over.map(file => file.path))
  expect paths.0 + paths.1 == ["c.csv"] and paths.1.is_empty() == may_be_sheet
  expect report.is_clean() != may_be_sheet
  expect report.sheets == ["a.csv", "b.csv"] and report.paired == 1
}

table LineEnd | text: Str {
  lf          | "\n"
  crlf        | "\r\n"
  cr          | "\r"
  marked      | "\n\u{feff}"
}

type Spelling = plain | capitals | spaced | quoted | quoted_and_spaced

// Only the first case is just a color.
type Cell = color(Color, Spelling) | phrase(Color) | quoted_colors | inches | number | blank

data Line { after: LineEnd, separator: Separator, cells: List<Cell> }

fn spelled(cell: Cell, separator: Str) -> Text {
  match cell {
    :color(color, :plain) => color.name
    :color(color, :capitals) => color.name.upper_ascii()
    :color(color, :spaced) => " {color.name}\u{a0}"
    :color(color, :quoted) => "\"{color.name}\""
    :color(color, :quoted_and_spaced) => " \" {color.name} \" "
    :phrase(color) => "{color.name} tape"
    :quoted_colors => `"2"" duct, red, rose, aqua"`.replace(",", separator)
    :inches => `2" duct`
    :number => "13"
    :blank => ""
  }
}

fn written(line: Line) -> Text {
  separator = line.separator.text
  line.after.text + line.cells.map(cell => spelled(cell, separator)).join(separator)
}

fn colors_on(line: Line) -> List<Color> {
  line.cells.filter_map(cell => if cell is :color(color, _) { color } else { none })
}

fn expect_listing_by_colors(lines: [Line]) {
  has_two = lines.any(line => colors_on(line).size >= 2)
  has_all = Color.all.all(color => lines.any(line => colors_on(line).has(color)))
  expect_listing("Cable,Buffer,Fiber\n" + lines.map(written).join(""), has_two or has_all)
}

test "a drawn file is unchecked just when it has a sheet's colors" (lines: List<Line>) {
  expect_listing_by_colors(lines)
}

// Drawn files seldom have all twelve colors, or eleven, with one to a line.
test "one color to a line takes all twelve" (layouts: [Line; 12], spellings: [Spelling; 12]) {
  var lines = List<Line>()
  for at, layout in layouts {
    others = layout.cells.filter(cell => cell is not :color(_, _))
    lines.push(Line { ..layout, cells: others + [Cell.color(Color.all[at], spellings[at])] })
  }

  expect_listing_by_colors(lines)
  for at in 0..12 {
    expect_listing_by_colors(lines[..at] + lines[at + 1..] + [lines[(at + 1) % 12]])
  }
}

fn may_be_sheet(path: Str) -> asbuilt.Unchecked {
  asbuilt.Unchecked { path, reason: :may_be_sheet }
}

const materials = "item,qty\nOrange marker tape,6\n\"Innerduct, blue, orange, green\",300\n"
const reworded = "Closure,Sheath ID,Tube Color,Fiber Color,Name\nC,F-2,blue,blue,Mill\n"

test "lists that only mention colors are passed over, and aren't exports" {
  save_good_pair()
  save("materials.csv", materials)
  save("office/crew.csv", "first,last\nAnn,White\nJoe,Green\n")
  report = check()
  expect report.is_clean() and report.paired == 1
  expect report.passed_over.map(file => file.path) == ["materials.csv", "office/crew.csv"]

  save("materials.xlsx", "")
  expect check() == asbuilt.Report {
    ..report,
    unchecked: [asbuilt.Unchecked { path: "materials.xlsx", reason: :workbook }],
  }
}

test "sheets with other headings, or with none, are listed as unchecked" {
  save_good_pair()
  save("c.csv", reworded)
  save("d.csv", "D;F-2; Blue ;ORANGE;Farm\n")
  save("e.csv", "Splice sheet\nclosure,sheath,tube,colour,name\nE,F-2,blue,blue,Mill\n")
  expect check() == asbuilt.Report {
    sheets: ["a.csv", "b.csv"],
    paired: 1,
    unchecked: [may_be_sheet("c.csv"), may_be_sheet("d.csv"), may_be_sheet("e.csv")],
  }

  expect "{check().unchecked[0]}"
    == `"c.csv": it may be a sheet, so give it a sheet's headings or move it out`
}

test "a numbered tube's twelve colors may be a sheet, and eleven are passed over" {
  count = each(11, 12)
  rows = Color.all[..count].map(color => "F-2,13,{color.name}\n")
  expect_listing("Cable,Buffer,Fiber\n" + rows.join(""), count == 12)
}

test "a stray quote hides no colors, on its own line or below" {
  rows = each("\",F-2,blue,blue,Mill\n", "C,\"\nC,F-2,blue,blue,Mill\nC,\"\n")
  expect_listing("Cable,Buffer,Fiber\n" + rows, true)
}

test "two colors only count if one separator parts both from the rest of the line" {
  expect_listing("item,colors,qty\nMarker tape,blue|orange,6\n", false)
}

test "a long list is searched for colors to its end" {
  poles = "pole,height\n" + "P-31,35\n".repeat(100_000)
  expect_listing(poles, false)
  expect_listing(poles + "C,F-2,blue,blue,Mill\n", true)
}

test "quotes only keep colors together under the separator that comes before them" {
  expect_listing("qty;item\n6;\"duct, blue, red, rose\"\n", true)
  expect_listing("qty,item\n6,\"duct, blue, red, rose\"\n", false)
}

test "a header is only read with the separators that its quotes fit" {
  expect_listing("sheath,loss;\"dB\"\nF-1,4\n", false)
  expect_listing("sheath,loss;\"dB\"\nF-1,blue,blue\n", true)
}

test "a file that may be a sheet isn't a workbook's export" {
  save_good_pair()
  save("c.csv", reworded)
  save("c.xlsx", "")
  expect check().unchecked
    == [may_be_sheet("c.csv"), asbuilt.Unchecked { path: "c.xlsx", reason: :workbook }]
}

test "a folder has no sheets if its files only may be sheets" {
  save("materials.csv", materials)
  save("c.csv", reworded)
  expect check() fails :no_sheets
}
