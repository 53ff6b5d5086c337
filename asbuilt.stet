// Checks that the splice sheets at the two ends of every sheath name the same fibers in the same
// positions, unless a roll is recorded. One that runs through several closures goes span by span.
//
//     report = asbuilt.check_folder(grants.readable("route-7"))
//     for mismatch in report.mismatches { Console.print("{mismatch}") }

pub module

must be proved

import grants
import io
import system
import unicode
import ./colors
import ./ends { Closure, End }
import ./folders {
  are_alike, counts, have_same_records, list_folder, needs_checking, paths_that_count,
}
import ./kinds
import ./mismatches
import ./problems
import ./reports
import ./rolls
import ./sheets
import ./spans
import ./workbooks {
  export_key, export_keys, is_exported, is_workbook, is_workbook_file, no_workbook_is_left_out,
  not_exported, workbook_paths,
}

part folder_rules

pub type Report = reports.Report
pub type OneEnded = reports.OneEnded
pub type Ambiguous = reports.Ambiguous
pub type Unchecked = reports.Unchecked
pub type UncheckedReason = reports.UncheckedReason
pub type PassedOver = reports.PassedOver
pub type Mismatch = mismatches.Mismatch
pub type Difference = mismatches.Difference
pub type Listing = mismatches.Listing
pub type Place = ends.Place

pub type CheckError = problems.CheckError
pub type Problem = problems.Problem
pub type Fault = problems.Fault

pub type Color = colors.Color
pub type Position = colors.Position
pub type Tube = rolls.Tube
pub type Slot = rolls.Slot
pub type Roll = rolls.Roll

// Checks the .csv sheets in the folder and its subfolders, apart from hidden ones. Other .csv
// files, such as a materials list, are listed as passed over. Workbooks aren't opened, and any that
// has no sheet as its export is listed as unchecked. So is a sheet with no fibers, and a file that
// lacks a sheet's headings but has its colors.
//
// If any sheet is bad, this fails with the problems of all of them. A report on the rest would
// leave sheaths unchecked, and would list others as having one end when both are on file. It
// also fails if .csv files or workbooks come, go or move while it runs.
pub fn check_folder(folder: grants.Readable) -> Report fails CheckError uses files.read {
  claim never uses files except [files.read]

  // No .csv file drops out of a report without a word, even if only one of two walks finds it.
  claim if succeeds { grants.Readable.walk.calls.size == 2 }
  claim if succeeds {
    every grants.Readable.walk returned entries { names_all(result, paths_that_count(entries)) }
  }

  // Each .csv file that the walk found is read once. A report covers all those that are sheets, and
  // all of their ends.
  claim if succeeds {
    any grants.Readable.walk returned entries { are_all_read(paths_that_count(entries)) }
  }

  claim if succeeds { are_the_sheets(result.sheets) and result.sheets.size > 0 }
  claim if succeeds and are_all_sheets() {
    any grants.Readable.walk returned entries { result.sheets == paths_that_count(entries) }
  }

  claim if succeeds {
    every key: Text {
      reports.accounts_for(result, key, reports.ends_of(ends_read(), key))
    }
  }

  // Those ends meet the condition under which a span is proved to join the right closures.
  claim if succeeds { spans.are_sound(ends_read()) }

  // No file is taken for two closures, whatever names it has.
  claim before read_csv(_, entry) {
    every read_csv(_, earlier) returned found {
      found is not :sheet(_) or not earlier.stat.is_same_file(entry.stat)
    }
  }

  // Sheets that name the same closure are never taken for the two ends of a sheath.
  claim if succeeds { are_different(closures_read()) }

  // A report lists just the files that went unchecked.
  claim if succeeds {
    are_the_blank_sheets(paths_listed(result.unchecked, :no_fibers))
  }

  claim if succeeds {
    were_found_as(paths_listed(result.unchecked, :may_be_sheet), :may_be_sheet)
  }

  claim if succeeds { were_found_as(paths_of(result.passed_over), :other_list) }
  claim if succeeds {
    any grants.Readable.walk returned entries {
      paths_listed(result.unchecked, :workbook)
        == not_exported(workbook_paths(entries), result.sheets)
    }
  }

  // A report is never clean while there's a workbook that went unchecked.
  claim if succeeds and result.is_clean() {
    any grants.Readable.walk returned entries {
      every entry in entries {
        not is_workbook_file(entry) or is_exported(entry.name, result.sheets)
      }
    }
  }

  // Nor while there's a sheet with no fibers.
  claim if succeeds and result.is_clean() {
    every read_csv(_, _) returned found { not is_blank_sheet(found) }
  }

  // Nor while a file that may be a sheet went unread.
  claim if succeeds and result.is_clean() { read_csv never returned :may_be_sheet }

  // A folder isn't refused without a reason.
  claim if fails {
    grants.Readable.walk failed
      or read_csv failed
      or not are_different(closures_read())
      or any grants.Readable.walk returned first {
        any grants.Readable.walk returned second { not are_alike(first, second) }
      }
      or any grants.Readable.walk returned entries {
        (are_all_read(paths_that_count(entries)) and are_the_sheets([])) or has_second_name(entries)
      }
  }

  entries = list_folder(folder)
  var paths = List<Text>(), all_ends = List<End>(), all_problems = List<Problem>()
  var path_by_file = Map<FileId, Text>(), closures = List<Closure>(), unchecked = List<Unchecked>()
  var passed_over = List<PassedOver>()
  for at, entry in entries {
    invariant paths_listed(unchecked, :workbook) == workbook_paths(entries[..at])
    invariant if all_problems.is_empty() { are_all_read(paths_that_count(entries[..at])) }
    invariant are_the_sheets(paths)
    invariant if all_problems.is_empty() and are_all_sheets() {
      paths == paths_that_count(entries[..at])
    }

    invariant identical(all_ends, ends_read())
    invariant if all_problems.is_empty() and are_different(closures) {
      are_sound_at(all_ends, closures)
    }

    invariant are_the_blank_sheets(paths_listed(unchecked, :no_fibers))
    invariant were_found_as(paths_listed(unchecked, :may_be_sheet), :may_be_sheet)
    invariant were_found_as(paths_of(passed_over), :other_list)
    invariant if all_problems.is_empty() { closures == closures_read() }
    invariant all_problems.is_empty() or read_csv failed or has_second_name(entries)
    invariant every read_csv(_, other) returned found {
      found is not :sheet(_) or path_by_file.has(file_id(other))
    }

    invariant read_csv failed or every id, _ in path_by_file {
      any i in 0..at { is_read_as_sheet(entries[i]) and file_id(entries[i]) == id }
    }

    if is_workbook(entry) {
      unchecked.push(Unchecked { path: entry.name, reason: :workbook })
    }

    if not needs_checking(entry) { continue }

    // A second name for a sheet, such as a hard link, would have its ends agree with themselves.
    if path_by_file.get(file_id(entry)) is some(earlier) {
      all_problems.push(Problem { sheet: entry.name, line: none, fault: :same_file(earlier) })
      continue
    }

    found = read_csv(folder, entry) catch e {
      path_by_file[file_id(entry)] = entry.name
      all_problems.append(e.problems)
      if e.closure is some(closure) { closures.push(closure) }
      continue
    }

    sheet = match take found {
      :sheet(read) => read
      :may_be_sheet => {
        unchecked.push(Unchecked { path: entry.name, reason: :may_be_sheet })
        continue
      }
      :other_list => {
        passed_over.push(PassedOver { path: entry.name })
        continue
      }
    }

    path_by_file[file_id(entry)] = entry.name
    paths.push(entry.name)
    proof a_sheet_keeps_the_ends_sound(all_ends, closures, sheet)
    if sheet.closure is some(closure) { closures.push(closure) }
    if sheet.ends.is_empty() {
      unchecked.push(Unchecked { path: entry.name, reason: :no_fibers })
    }

    all_ends.append(sheet.ends)
  }

  all_problems = repeated_closures(closures) + all_problems
  all_problems.sort_by(problem => (problem.sheet[..], problem.line else 0))
  if not all_problems.is_empty() { fail :bad_sheets(all_problems) }

  // A listing misses whatever is moved while it's being made, without a word.
  if not have_same_records(entries, list_folder(folder)) { fail :folder_changed }

  // Otherwise the wrong folder would get a clean report.
  if paths.is_empty() { fail :no_sheets }
  unchecked = without_exported(unchecked, paths)
  proof no_workbook_is_left_out(entries, paths)
  report = Report { ..reports.report_on(all_ends), sheets: paths, unchecked, passed_over }
  prove every read_csv(_, entry) returned _ { names(report, entry.name) }
  prove names_all(report, paths_that_count(entries))
  report
}

// A copy of a sheet would agree with the original, and so hide a far end that isn't on file.
// Returns a problem for each closure that has the name of an earlier one.
fn repeated_closures(closures: [Closure]) -> List<Problem> {
  claim result.is_empty() == are_different(closures)

  var sheet_by_key = Map<Text, Text>(), found = List<Problem>()
  for at, closure in closures {
    // The map has every name so far, so a repeat is found as soon as it comes.
    invariant found.is_empty() == are_different(closures[..at])
    invariant every other: Text {
      sheet_by_key.has(other) == any i in 0..at { unicode.name_key(closures[i].name) == other }
    }

    key = unicode.name_key(closure.name)
    if sheet_by_key.get(key) is some(earlier) {
      fault = Fault.same_closure(closure.name, earlier)
      found.push(Problem { sheet: closure.place.sheet, line: closure.place.line, fault })
    } else {
      sheet_by_key[key] = closure.place.sheet
    }
  }

  found
}

// A device and an inode, which a file has whatever its name.
type FileId = (Int, Int)

fn file_id(entry: io.Entry) -> FileId { (entry.stat.device, entry.stat.inode) }

// Leaves out each workbook that has one of these sheets as its export.
fn without_exported(files: [Unchecked], sheet_paths: [Text]) -> List<Unchecked> {
  claim paths_listed(result, :no_fibers) == paths_listed(files, :no_fibers)
  claim paths_listed(result, :may_be_sheet) == paths_listed(files, :may_be_sheet)
  claim paths_listed(result, :workbook) == not_exported(paths_listed(files, :workbook), sheet_paths)

  exports = export_keys(sheet_paths)
  var kept = List<Unchecked>()
  for at, file in files {
    invariant paths_listed(kept, :no_fibers) == paths_listed(files[..at], :no_fibers)
    invariant paths_listed(kept, :may_be_sheet) == paths_listed(files[..at], :may_be_sheet)
    invariant paths_listed(kept, :workbook)
      == not_exported(paths_listed(files[..at], :workbook), sheet_paths)

    has_export = file.reason is :workbook and exports.has(export_key(file.path))
    prove has_export == (file.reason is :workbook and is_exported(file.path, sheet_paths))
    if not has_export { kept.push(file) }
  }

  kept
}

// What a .csv file turned out to be. Only the first has a sheet's headings.
type Contents = sheet(sheets.Sheet) | may_be_sheet | other_list

fn read_csv(folder: grants.Readable, entry: io.Entry) -> Contents fails sheets.BadSheet {
  claim if entry.stat.kind is :link { fails }
  claim if succeeds {
    any grants.Readable.read(_, name, _) returned bytes {
      name == entry.name
        and not bytes.has(0)
        and bytes.utf8() is some(text)
        and are_contents_of(result, name, text)
    }
  }

  claim if succeeds and result is :sheet(sheet) {
    spans.are_sound(sheet.ends) and every end in sheet.ends { end.closure == sheet.closure?.name }
  }

  // A good sheet is read, whatever its size.
  claim before grants.Readable.read(_, _, max_bytes) { max_bytes == system.no_limit }
  claim if fails {
    entry.stat.kind is :link
      or grants.Readable.read(_, entry.name, _) failed
      or any grants.Readable.read(_, name, _) returned bytes {
        name == entry.name
          and not (bytes.utf8() is some(text) and not bytes.has(0) and is_sheet_or_list(text))
      }
  }

  // A link to another sheet would have that sheet's ends agree with themselves.
  if entry.stat.kind is :link { fail bad_file(entry.name, :link) }
  bytes = folder.read(entry.name) catch e { fail bad_file(entry.name, :unreadable(e)) }

  // UTF-16 with no byte-order mark can be valid UTF-8, and so can a file that a crash has zeroed.
  if bytes.has(0) { fail bad_file(entry.name, :not_utf8) }
  text = bytes.utf8() else fail bad_file(entry.name, :not_utf8)
  match kinds.kind_of(text) {
    :sheet(separator) => {
      sheet = sheets.parse(entry.name, text, separator)
      proof sheets.a_good_sheets_ends_are_sound(sheet, entry.name, text, separator)
      :sheet(sheet)
    }
    // What's wrong with a title as a header would send the user to the wrong line.
    :under_title(line) => fail bad_file(entry.name, :header_under_title, line)
    :may_be_sheet => :may_be_sheet
    :other_list => :other_list
  }
}

fn bad_file(sheet: Str, take fault: Fault, line: Size? = none) -> sheets.BadSheet {
  sheets.BadSheet { problems: [Problem { sheet, line, fault }] }
}
