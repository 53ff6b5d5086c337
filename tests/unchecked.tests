// Checks that a folder isn't called clean when part of it went unchecked.
import asbuilt
import grants
import system { FakeDisk }

with Fs, Disk, FileInfo, FileControl = FakeDisk.new()

const header = "closure,sheath,tube,color,name\n"

fn save(path: Str, contents: [u8]) { Fs.write_file("route/{path}", contents) }

fn save_good_pair() {
  save("a.csv", header + "A,F-1,blue,blue,Bank\n")
  save("b.csv", header + "B,F-1,blue,blue,Bank\n")
}

fn check() -> asbuilt.Report { asbuilt.check_folder(grants.readable("route")) }

test "sheets that were saved as workbooks keep a report from being clean" {
  save_good_pair()
  for path in ["c.xlsx", "north/a.ods", "north/d.XLS"] { save(path, [0xff]) }
  expect not check().is_clean()
}

test "workbooks that were exported, lock files, hidden files and other papers are passed over" {
  save_good_pair()
  for path in ["A.XLSX", "b.xls", "~$c.xlsx", ".old/c.xlsx", "route.pdf", "lid.jpg"] {
    save(path, [0xff])
  }

  expect check() == asbuilt.Report { sheets: ["a.csv", "b.csv"], paired: 1 }
  expect check().is_clean()
}

test "a folder of workbooks alone has no sheets" {
  save("c.xlsx", [0xff])
  expect check() fails :no_sheets
}
