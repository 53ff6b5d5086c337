// Checks, through whole folders, that one closure is never taken for both ends of a sheath.
import asbuilt
import grants
import system { FakeDisk }

with Fs, Disk, FileInfo, FileControl = FakeDisk.new()

// The first row is on line 2.
fn save(path: Str, rows: [Str]) {
  Fs.write_file("route/{path}", "closure,sheath,tube,color,name\n" + rows.join("\n"))
}

fn check() -> asbuilt.Report { asbuilt.check_folder(grants.readable("route")) }

// Returns nothing if there's a report.
fn complaints() -> List<Text> {
  _ = check() catch e {
    return if e is :bad_sheets(found) { found.map(problem => "{problem}") } else { ["{e}"] }
  }

  []
}

test "a stray copy can't stand in for the far end" {
  for path in ["mh7.csv", "old/mh7.csv"] { save(path, ["MH-7,F-1,blue,blue,Bank"]) }
  expect complaints() == [`"old/mh7.csv":2: it names closure MH-7, as "mh7.csv" does`]
}

test "sheets that name one closure are refused, even if their rows aren't alike" {
  save("a.csv", ["MH-7,F-1,blue,blue,Bank"])
  save("b.csv", [",F-2,blue,blue,Mill", " mh-7 ,F-2,blue,orange,"])
  save("c.csv", ["MH-7,F-3,blue,blue,"])
  expect complaints() == [
    `"b.csv":3: it names closure mh-7, as "a.csv" does`,
    `"c.csv":2: it names closure MH-7, as "a.csv" does`,
  ]
}

test "closures with nearly the same name are different closures" {
  save("a.csv", ["MH-7,F-1,blue,blue,Bank"])
  save("b.csv", [",F-2,blue,blue,Mill", "MH7,F-2,blue,orange,"])
  save("c.csv", ["MH-8,F-3,blue,blue,"])
  expect check().one_ended.map(found => found.sheath) == ["F-1", "F-2", "F-3"]
}

test "a sheet can't name two closures" {
  save("a.csv", ["MH-7,F-1,blue,blue,Bank", ",F-1,blue,orange,", "MH-8,F-1,blue,green,"])
  expect complaints() == [`"a.csv":4: this sheet names a different closure on line 2`]
}

test "a sheet that names no closure is a closure of its own" {
  unnamed = "closure,sheath,tube,color,name\n,F-1,blue,blue,Bank"
  named = "closure,sheath,tube,color,name\nMH-7,F-1,blue,blue,Bank"
  no_column = "sheath,tube,color,name\nF-1,blue,blue,Bank"
  Fs.write_file("route/a.csv", each(unnamed, named, no_column))
  Fs.write_file("route/b.csv", each(unnamed, no_column))
  expect check() == asbuilt.Report { sheets: ["a.csv", "b.csv"], paired: 1 }
  expect check().is_clean()
}
