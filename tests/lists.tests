// Checks, through whole folders, that other lists are passed over, and that no sheet is.
import asbuilt
import file_details
import system { FakeDisk }
import ./helpers { check, complaints, header, save, save_good_pair }

with Fs, Disk, FileInfo, FileControl = FakeDisk.new()

const materials = "item,qty\nSplice tray,4\n"
const poles = "closure,pole,height\nA,P-31,35\nB,P-32,40\n"

fn listed(paths: [Str]) -> List<asbuilt.PassedOver> {
  paths.map(path => asbuilt.PassedOver { path })
}

fn expect_just_the_good_pair(lists: [Str]) {
  expect check()
    == asbuilt.Report { sheets: ["a.csv", "b.csv"], paired: 1, passed_over: listed(lists) }
  expect check().is_clean()
}

test "a materials list is passed over, and the report says so" {
  save_good_pair()
  save("materials.csv", materials)
  expect_just_the_good_pair(["materials.csv"])
  expect check().passed_over.map(file => "{file}")
    == [`"materials.csv": it was passed over, since it doesn't look like a sheet`]
}

test "lists are given in order of path, apart from hidden ones" {
  save_good_pair()
  for path in ["n/b.csv", "n.csv", "n/.c.csv", "n-2/a.csv", "Z.csv"] { save(path, materials) }
  expect_just_the_good_pair(["Z.csv", "n-2/a.csv", "n.csv", "n/b.csv"])
}

test "a list is passed over though it has a name column, or no rows" {
  save_good_pair()
  save("office/Crew.CSV", "\nName;Phone\nNight crew;555-0100\n")
  save("notes.csv", "date,note\n")
  expect_just_the_good_pair(["notes.csv", "office/Crew.CSV"])
}

test "a list with ragged rows and inch marks doesn't hide a mismatch" {
  save_good_pair()
  save("b.csv", header + "B,F-1,blue,blue,Mill\n")
  save("materials.csv", "item,qty\n2\" conduit,300\nSplice tray,4,spare\nTotal\n")

  report = check()
  expect report.mismatches.map(mismatch => "{mismatch}")
    == [`sheath F-1, tube blue: "a.csv":2 has Bank on blue, but "b.csv":2 has Mill on blue`]
  expect report == asbuilt.Report {
    sheets: ["a.csv", "b.csv"],
    paired: 1,
    mismatches: report.mismatches,
    passed_over: listed(["materials.csv"]),
  }
}

test "a list with a closure column isn't a second sheet for that closure" {
  save_good_pair()
  save("poles.csv", poles)
  expect_just_the_good_pair(["poles.csv"])
}

test "a list that names one of a sheet's three columns is still refused" {
  save_good_pair()
  save("materials.csv", "item, Color ,qty\nMarker tape,orange,6\n")
  save("readings.csv", "sheath;loss\nF-1;0.3\n")
  expect complaints()
    == [`"materials.csv":1: there's no sheath column`, `"readings.csv":1: there's no tube column`]
}

test "an empty file is still refused, and the list beside it isn't blamed" {
  save_good_pair()
  save("materials.csv", materials)
  save("c.csv", each("", "\n", ",,,\n"))
  expect complaints() == [`"c.csv":1: there's no sheath column`]
}

test "a folder of lists alone has no sheets" {
  save("materials.csv", materials)
  save("poles.csv", poles)
  expect check() fails :no_sheets
}

test "a list is still refused if its header can't be read, or it's a symbolic link" {
  save_good_pair()
  save("c.csv", concat([materials, [0xe9]]))
  save("d.csv", "item,2\" duct\n")
  save("e.csv", materials)
  file_details.chmod("route/e.csv", 0)
  save("materials.csv", materials)
  file_details.make_symlink("materials.csv", "route/f.csv")
  expect check() fails :bad_sheets([
    asbuilt.Problem { sheet: "c.csv", fault: :not_utf8, .. },
    asbuilt.Problem { sheet: "d.csv", fault: :not_csv(:bare_quote), .. },
    asbuilt.Problem { sheet: "e.csv", fault: :unreadable(_), .. },
    asbuilt.Problem { sheet: "f.csv", fault: :link, .. },
  ])
}

test "a list may be a hard link to another, though a bad sheet may not" {
  save_good_pair()
  save("materials.csv", materials)
  file_details.make_hard_link("route/materials.csv", "route/order.csv")
  expect_just_the_good_pair(["materials.csv", "order.csv"])

  save("c.csv", "sheath;loss\n")
  file_details.make_hard_link("route/c.csv", "route/d.csv")
  expect complaints() == [
    `"c.csv":1: there's no tube column`,
    `"d.csv": it's the same file as "c.csv", so it can't be another closure`,
  ]
}

test "a list isn't a workbook's export, since the splices may be on another tab" {
  save_good_pair()
  save("c.xlsx", [0xff])
  save("c.csv", materials)
  expect check().unchecked == [asbuilt.Unchecked { path: "c.xlsx", reason: :workbook }]
}

test "a list changes nothing else in a report with every kind of finding, wherever it's put" {
  mid_span = "closure,sheath,toward,tube,color,name\n"
  save("a.csv", mid_span + "A,F-1,,1,blue,Bank\nA,F-2,,1,blue,\nA,F-3,D,1,blue,\n")
  save("b.csv", header + "B,F-1,1,blue,Mill\nB,F-2,1,blue,\n")
  save("north/c.csv", header + "C,F-2,1,blue,\n")
  save("north/e.csv", header)
  save("north/f.xlsx", [0xff])
  before = check()
  expect before.mismatches.size == 1 and before.one_ended.size == 1
  expect before.ambiguous.size == 1 and before.unchecked.size == 2

  path = each("0.csv", "A.csv", "d.csv", "north/f.csv", "z/z.CSV")
  save(path, each(materials, poles, "closure|toward|name|roll\nD|A|Bank|2\n", "date\tnote"))

  expect check() == asbuilt.Report { ..before, passed_over: listed([path]) }
}

test "sheets that disagree under other headings, or under none, don't get a clean report" {
  save_good_pair()
  above = each(
    "Closure,Sheath ID,Tube Color,Fiber Color,Name\n",
    "",
    "Splice sheet\nclosure,sheath,tube,colour,name\n",
  )

  save("c.csv", above + "C,F-2,blue,blue,Mill\n")
  save("d.csv", above + "D,F-2,blue,blue,Farm\n")
  expect not check().is_clean()
}

// Writes ASCII text with `width` bytes to a character, and no byte-order mark.
fn widened(text: Str, width: Size, is_big_endian: Bool) -> List<u8> {
  zeros = List.filled(width - 1, u8(0))
  text.bytes.flat_map(byte => if is_big_endian { zeros + [byte] } else { [byte] + zeros })
}

const not_utf8 = `"c.csv": it isn't UTF-8 text, so save it as CSV UTF-8`

test "a sheet in UTF-16 or UTF-32 is refused, though it has no byte-order mark" {
  save_good_pair()
  save("c.csv", widened(header + "C,F-1,blue,blue,Mill\n", each(2, 4), each(false, true)))
  expect complaints() == [not_utf8]
}

test "a file that's all zero bytes is refused" {
  save_good_pair()
  save("c.csv", List.filled(200, u8(0)))
  expect complaints() == [not_utf8]
}

test "a zero byte anywhere gets any kind of file refused" {
  save_good_pair()
  text = each<Text>(
    header + "C,F-2,blue,blue,Mill\n",
    materials,
    "C,F-2,blue,blue\n",
    "Title\n" + header,
  )
  at = each(0..=text.size)
  save("c.csv", concat([text[..at], [0], text[at..]]))
  expect complaints() == [not_utf8]
}
