// Checks, through whole folders, that one closure is never taken for both ends of a sheath.
import asbuilt
import system { FakeDisk }
import ./helpers { check, complaints, save, save_rows }

with Fs, Disk, FileInfo, FileControl = FakeDisk.new()

test "a stray copy can't stand in for the far end" {
  for path in ["mh7.csv", "old/mh7.csv"] { save_rows(path, ["MH-7,F-1,blue,blue,Bank"]) }
  expect complaints() == [`"old/mh7.csv":2: it names closure MH-7, as "mh7.csv" does`]
}

test "sheets that name one closure are refused, even if their rows aren't alike" {
  save_rows("a.csv", ["MH-7,F-1,blue,blue,Bank"])
  save_rows("b.csv", [",F-2,blue,blue,Mill", " mh-7 ,F-2,blue,orange,"])
  save_rows("c.csv", ["MH-7,F-3,blue,blue,"])
  expect complaints() == [
    `"b.csv":3: it names closure mh-7, as "a.csv" does`,
    `"c.csv":2: it names closure MH-7, as "a.csv" does`,
  ]
}

test "closures with nearly the same name are different closures" {
  save_rows("a.csv", ["MH-7,F-1,blue,blue,Bank"])
  save_rows("b.csv", [",F-2,blue,blue,Mill", "MH7,F-2,blue,orange,"])
  save_rows("c.csv", ["MH-8,F-3,blue,blue,"])
  expect check().one_ended.map(found => found.sheath) == ["F-1", "F-2", "F-3"]
}

test "a sheet can't name two closures" {
  save_rows("a.csv", ["MH-7,F-1,blue,blue,Bank", ",F-1,blue,orange,", "MH-8,F-1,blue,green,"])
  expect complaints() == [`"a.csv":4: this sheet names a different closure on line 2`]
}

test "a sheet that names no closure is a closure of its own" {
  unnamed = "closure,sheath,tube,color,name\n,F-1,blue,blue,Bank"
  named = "closure,sheath,tube,color,name\nMH-7,F-1,blue,blue,Bank"
  no_column = "sheath,tube,color,name\nF-1,blue,blue,Bank"
  save("a.csv", each(unnamed, named, no_column))
  save("b.csv", each(unnamed, no_column))
  expect check() == asbuilt.Report { sheets: ["a.csv", "b.csv"], paired: 1 }
  expect check().is_clean()
}

// Spellings with the same number name one closure, and a blank cell has 0. A message quotes a name
// that isn't ASCII.
table Spelling | text: Str       | closure: Int | in_message: Str {
  empty        | ""              | 0            | ""
  spaces       | " \u{a0}"       | 0            | ""
  mh_7         | "MH-7"          | 1            | "MH-7"
  padded       | " mh-7\u{a0}"   | 1            | "mh-7"
  mh7          | "MH7"           | 2            | "MH7"
  pole         | "Pôle-3"        | 3            | "\"Pôle-3\""
  decomposed   | "PO\u{302}LE-3" | 3            | "\"PO\u{302}LE-3\""
}

// In sorted order, which isn't the order of their depths or of their last parts.
const paths: List<Text> = ["Z/z.csv", "a.csv", "a/a.csv", "b.csv"]

// A row's closure cell, and whether its color is a good one.
type Row = (Spelling, Bool)
type Rows = List<Row> where it.size <= 3

// Returns the line where a sheet first names a closure, and how it's spelled there.
fn first_name(rows: [Row]) -> (Int, Spelling)? {
  at = try rows.find_where(row => row.0.closure != 0)
  (at + 2, rows[at].0)
}

fn expected_complaints(folder: [Rows; 4], sheet: Int) -> List<Text> {
  var expected = List<Text>()
  for at, (spelling, is_good) in folder[sheet] {
    place = "\"{paths[sheet]}\":{at + 2}"
    if spelling.closure != 0 and first_name(folder[sheet]) is some((line, first)) {
      if spelling.closure != first.closure {
        expected.push("{place}: this sheet names a different closure on line {line}")
        continue
      }

      owner = folder.find_where(rows => first_name(rows).map(it => it.1.closure) == first.closure)
      if line == at + 2 and owner is some(earlier) and earlier != sheet {
        expected.push("{place}: it names closure {first.in_message}, as \"{paths[earlier]}\" does")
      }
    }

    if not is_good {
      expected.push("{place}: the color teal isn't a standard color")
    }
  }

  expected
}

test "a folder is refused at each second claim to a closure, whatever else is wrong with it" (
  drawn: [Rows; 4],
) {
  has_bad_colors = each(false, true)
  var folder = copy drawn
  for sheet, edit rows in folder {
    var lines = List<Text>()
    for at in 0..rows.size {
      if not has_bad_colors { rows[at].1 = true }
      (spelling, is_good) = rows[at]
      lines.push("{spelling.text},F-1,{at + 1},{if is_good { "blue" } else { "teal" }},Bank")
    }

    save_rows(paths[sheet], lines.map(line => line[..]))
  }

  expect complaints() == [0, 1, 2, 3].flat_map(sheet => expected_complaints(folder, sheet))
}
