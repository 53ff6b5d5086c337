import file_details
import system { FakeDisk }
import ./tests/helpers { check, complaints, save }

with Fs, Disk, FileInfo, FileControl = FakeDisk.new()

const roll_header = "sheath,tube,color,name,roll\n"

test "sheets are paired across subfolders, and the folder is left as it was" {
  save("hub.csv", roll_header + "S1,blue,blue,Bank,1\nS1,blue,red,Mill,\nS2,blue,blue,Farm,\n")
  save("north/mh-1.CSV", roll_header + "S1,blue,black,Mall,\nS1,blue,orange,Bank,\n")
  before = copy Fs.files
  changes = Fs.changes_tried

  expect check() == Report {
    sheets: ["hub.csv", "north/mh-1.CSV"],
    paired: 1,
    mismatches: [
      Mismatch {
        sheath: "S1",
        tube: 1,
        first: Place { sheet: "hub.csv", line: 3 },
        second: Place { sheet: "north/mh-1.CSV", line: 2 },
        difference: :fibers(
          Listing { color: :red, name: "Mill" },
          Listing { color: :black, name: "Mall" },
        ),
      },
    ],
    one_ended: [OneEnded { sheath: "S2", place: Place { sheet: "hub.csv", line: 4 } }],
  }

  expect Fs.files == before and Fs.changes_tried == changes
}

test "a sheet is read however deep it lies" {
  deep = "north/".repeat(each(2, 3, 40)) + "b.csv"
  save("a.csv", roll_header + "S1,blue,blue,Bank,\n")
  save(deep, roll_header + "S1,blue,blue,Bank,\n")
  expect check() == Report { sheets: ["a.csv", deep], paired: 1 }
}

test "a sheet isn't left out for having an odd name, or the name of one in another folder" {
  path = each("north/a.csv", "v1.2/b.rev.Csv", "_old/~b.csv", "Pôle 7/b copy.csv", "tmp/b..csv")
  save("a.csv", roll_header + "S1,blue,blue,Bank,\n")
  save(path, roll_header + "S1,blue,blue,Bank,\n")
  expect check() == Report { sheets: [Text("a.csv"), path].sorted(), paired: 1 }
}

test "a subfolder that can't be listed fails the check, unless it's hidden" {
  for path in ["a.csv", "north/.old/b.csv", "north/east/c.csv"] { save(path, roll_header) }
  file_details.chmod("route/north/.old", 0)
  expect check().sheets == ["a.csv", "north/east/c.csv"]
  file_details.chmod("route/north/east", 0)
  expect check() fails :unreadable_folder(_)
}

test "an empty file is a bad sheet, and so is a link, at any depth" {
  save("a.csv", roll_header)
  save("north/east/b.csv", "")
  file_details.make_symlink("../../a.csv", "route/north/east/c")
  expect complaints() == [
    `"north/east/b.csv":1: there's no sheath column`,
    `"north/east/c": it's a link, and links aren't followed`,
  ]
}

test "hidden files and other kinds of file are left out" {
  for path in ["a.csv", "old.csv/b.csv"] { save(path, roll_header + "S1,blue,blue,Bank,\n") }
  for path in ["._a.csv", ".git/c.csv", "north/.d.csv", "map.pdf", "a.csv.bak"] {
    save(path, [0xff])
  }

  expect check() == Report { sheets: ["a.csv", "old.csv/b.csv"], paired: 1 }
}

test "a folder with no sheets isn't called clean" {
  expect check() fails :unreadable_folder(_)
  save("a.xlsx", "")
  expect check() fails :no_sheets
  expect complaints() == ["the project folder has no .csv sheets"]
}

test "the problems of all bad sheets are reported together" {
  save("a.csv", roll_header + "S1,blue,teal,Bank,\n")
  save("b.csv", roll_header + "S1,blue,blue,Bank,\n")
  save("c.csv", [0xe9])
  save("d.csv", roll_header)
  file_details.chmod("route/d.csv", 0)

  expect complaints() == [
    `"a.csv":2: the color teal isn't a standard color`,
    `"c.csv": it isn't UTF-8 text, so save it as CSV UTF-8`,
    `"d.csv": access is denied`,
  ]
}

test "a link can't stand in for the far end, or hide a folder of sheets" {
  save("a.csv", roll_header + "S1,blue,blue,Bank,\n")
  file_details.make_symlink("a.csv", "route/b.csv")
  file_details.make_symlink("../south", "route/south")
  expect complaints() == [
    `"b.csv": it's a link, and links aren't followed`,
    `"south": it's a link, and links aren't followed`,
  ]
}

test "a hard link can't stand in for the far end" {
  save("a.csv", roll_header + "S1,blue,blue,Bank,\n")
  file_details.make_hard_link("route/a.csv", "route/b.csv")
  expect complaints() == [`"b.csv": it's the same file as "a.csv", so it can't be another closure`]
}

test "a sheet may have other names, as long as they aren't sheets" {
  for path in ["a.csv", "b.csv"] { save(path, roll_header + "S1,blue,blue,Bank,\n") }
  file_details.make_hard_link("route/a.csv", "route/{each(".a.csv", "a.bak")}")
  file_details.make_hard_link("route/b.csv", "backup.csv")
  expect check() == Report { sheets: ["a.csv", "b.csv"], paired: 1 }
}

test "a failing disk never gives a report on part of the folder" {
  save("a.csv", roll_header + "S1,blue,blue,Bank,\n")
  save("north/b.csv", roll_header + "S1,blue,blue,Mill,\n")
  whole = check()
  simulate(() => {
    report = check() catch _ { return }
    expect report == whole
  })
}
