// Checks that a folder isn't called clean when part of it went unchecked.
import asbuilt
import file_details
import system { FakeDisk }
import ./helpers { check, header, save, save_good_pair }

with Fs, Disk, FileInfo, FileControl = FakeDisk.new()

fn workbook(path: Str) -> asbuilt.Unchecked { asbuilt.Unchecked { path, reason: :workbook } }

fn no_fibers(path: Str) -> asbuilt.Unchecked { asbuilt.Unchecked { path, reason: :no_fibers } }

test "sheets that were saved as workbooks keep a report from being clean" {
  save_good_pair()
  for path in ["c.xlsx", "north/a.ods", "north/d.XLS"] { save(path, [0xff]) }
  expect not check().is_clean()
  expect check() == asbuilt.Report {
    sheets: ["a.csv", "b.csv"],
    paired: 1,
    unchecked: [workbook("c.xlsx"), workbook("north/a.ods"), workbook("north/d.XLS")],
  }
}

test "workbooks that were exported, lock files, hidden files and other papers aren't listed" {
  save_good_pair()
  for path in ["A.XLSX", "b.xls", "~$c.xlsx", ".old/c.xlsx", "route.pdf", "lid.jpg"] {
    save(path, [0xff])
  }

  expect check() == asbuilt.Report { sheets: ["a.csv", "b.csv"], paired: 1 }
  expect check().is_clean()
}

test "a sheet with another ending, or whose name begins with a dot, isn't listed" {
  save_good_pair()
  for path in ["c.xlsb", "d.numbers", "e.tsv", "f.csv.txt", ".5 mile.csv"] {
    save(path, header + "C,F-1,blue,blue,Mill\n")
  }

  expect check() == asbuilt.Report { sheets: ["a.csv", "b.csv"], paired: 1 }
  expect check().is_clean()
}

test "a folder of workbooks alone has no sheets" {
  save("c.xlsx", [0xff])
  expect check() fails :no_sheets
}

test "a workbook is never opened, and its message says what to do" {
  save_good_pair()
  save("c.xlsx", [0xff])
  file_details.chmod("route/c.xlsx", 0)
  expect check().unchecked.map(file => "{file}")
    == [`"c.xlsx": it's a workbook and wasn't checked, so save it as CSV UTF-8`]
}

test "a folder isn't a workbook or an export, whatever its name" {
  save_good_pair()
  for path in ["c.xlsx/lid.jpg", "d.csv/lid.jpg", "d.xlsx"] { save(path, [0xff]) }
  expect check().unchecked == [workbook("d.xlsx")]
}

test "a link with a workbook's name still fails the check" {
  save_good_pair()
  file_details.make_symlink("../south", "route/{each("a.xlsx", "c.xlsx", "~$c.xlsx")}")
  expect check() fails :bad_sheets([asbuilt.Problem { fault: :link, .. }])
}

// The parts of a drawn path. Their columns say what a check should make of them.
table Folder  | text: Str     | is_hidden: Bool {
  top         | ""            | false
  north       | "north/"      | false
  capital     | "North/"      | false
  dotted      | "c.d/"        | false
  like_a_lock | "~$c/"        | false
  hidden      | "north/.old/" | true
}

// Stems with the same number differ only in case.
table Stem         | text: Str | number: Int {
  c                | "c"       | 1
  capital          | "C"       | 1
  spaced           | "c "      | 2
  dotted           | "c.d"     | 3
  accented         | "pôle-ß"  | 4
  accented_capital | "PÔLE-SS" | 4
  lock             | "~$c"     | 5
  not_a_lock       | "c~$"     | 6
  hidden           | ".c"      | 7
}

type Kind = sheet | blank | workbook | other

table Ending  | text: Str   | kind: Kind {
  csv         | ".csv"      | :sheet
  blank_csv   | ".Csv"      | :blank
  capital_csv | ".CSV"      | :sheet
  xlsx        | ".xlsx"     | :workbook
  xlsm        | ".XlsM"     | :workbook
  xls         | ".xls"      | :workbook
  ods         | ".ODS"      | :workbook
  backup      | ".xlsx.bak" | :other
  no_dot      | "xls"       | :other
}

data File { folder: Folder, stem: Stem, ending: Ending }

fn path_of(file: File) -> Text { file.folder.text + file.stem.text + file.ending.text }

// Saves the files beside the good pair, and expects each blank sheet to be listed, and each
// workbook that has no export.
fn expect_listing(drawn: [File]) {
  save_good_pair()
  var files = List<File>()
  for file in drawn { files.push_unique(file) }
  for at, file in files {
    save(
      path_of(file),
      if file.ending.kind == :blank { header } else { header + ",S{at},blue,blue,\n" },
    )
  }

  shown = files.filter(file => not file.folder.is_hidden and file.stem != :hidden)
  sheets = shown.filter(file => file.ending.kind is :sheet | :blank)
  var expected = List<asbuilt.Unchecked>()
  for file in shown.sorted_by(path_of) {
    is_exported =
      sheets.any(sheet => sheet.folder == file.folder and sheet.stem.number == file.stem.number)
    if file.ending.kind == :workbook and file.stem != :lock and not is_exported {
      expected.push(workbook(path_of(file)))
    }

    if file.ending.kind == :blank { expected.push(no_fibers(path_of(file))) }
  }

  report = check()
  expect report.unchecked == expected
  expect report.paired == 1 and report.sheets.size == 2 + sheets.size
  expect report.one_ended.size == sheets.count(file => file.ending.kind == :sheet)
  expect report.is_clean() == (expected.is_empty() and sheets.is_empty())
}

test "a drawn folder has just its unchecked files listed, in order of path" (files: List<File>) {
  expect_listing(files)
}

// Drawn files seldom meet their namesakes.
test "a workbook is only let off by a sheet with its own name, in its own folder" {
  folders = each(
    (Folder.top, Folder.top),
    (:north, :north),
    (:dotted, :dotted),
    (:top, :north),
    (:north, :top),
    (:north, :capital),
  )
  expect_listing([
    File { folder: folders.0, stem: each(Stem.all), ending: :xlsx },
    File { folder: folders.1, stem: each(Stem.all), ending: :capital_csv },
  ])
}

test "blank templates keep a report from being clean" {
  save("a.csv", header)
  save("b.csv", header + ",,,,\n")
  expect not check().is_clean()
  expect check() == asbuilt.Report {
    sheets: ["a.csv", "b.csv"],
    unchecked: [no_fibers("a.csv"), no_fibers("b.csv")],
  }
}

test "workbooks and blank sheets share one list, and the other findings are still given" {
  save("a.csv", header + "A,F-1,blue,blue,Bank\n")
  save("b.csv", header + "B,F-1,blue,blue,Mill\n")
  save("d.csv", header)
  for path in ["c.xlsx", "d.xlsx", "e.xlsm"] { save(path, [0xff]) }

  report = check()
  expect report.mismatches.map(mismatch => "{mismatch}")
    == [`sheath F-1, tube blue: "a.csv":2 has Bank on blue, but "b.csv":2 has Mill on blue`]
  expect report.unchecked == [workbook("c.xlsx"), no_fibers("d.csv"), workbook("e.xlsm")]
}
