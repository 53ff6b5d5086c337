// Checks that the splice sheets at the two ends of every sheath name the same fibers in the same
// positions, unless a roll is recorded. One that runs through several closures goes span by span.
//
//     report = asbuilt.check_folder(grants.readable("route-7"))
//     for mismatch in report.mismatches { Console.print("{mismatch}") }

pub module

must be proved

import grants
import ./colors
import ./ends
import ./folders { are_alike, paths_that_count }
import ./mismatches
import ./problems
import ./records {
  are_all_read, are_different, closures_on, ends_on, files_read, has_second_name, is_blank_sheet,
  paths_listed, paths_of_blank_sheets, paths_of_sheets, paths_with, read_csv,
}
import ./reports
import ./rolls
import ./spans
import ./workbooks { is_exported, is_workbook_file, not_exported, workbook_paths }

part folder_rules

pub type Report = reports.Report
pub type OneEnded = reports.OneEnded
pub type Ambiguous = reports.Ambiguous
pub type Unchecked = reports.Unchecked
pub type UncheckedReason = reports.UncheckedReason
pub type PassedOver = reports.PassedOver
pub type Mismatch = mismatches.Mismatch
pub type Difference = mismatches.Difference
pub type Listing = mismatches.Listing
pub type Place = ends.Place

pub type CheckError = problems.CheckError
pub type Problem = problems.Problem
pub type Fault = problems.Fault

pub type Color = colors.Color
pub type Position = colors.Position
pub type Tube = rolls.Tube
pub type Slot = rolls.Slot
pub type Roll = rolls.Roll

// Checks the .csv sheets in the folder and its subfolders, apart from hidden ones. Other .csv
// files, such as a materials list, are listed as passed over. Workbooks aren't opened, and any that
// has no sheet as its export is listed as unchecked. So is a sheet with no fibers, and a file that
// lacks a sheet's headings but has its colors.
//
// If any sheet is bad, this fails with the problems of all of them. A report on the rest would
// leave sheaths unchecked, and would list others as having one end when both are on file. It
// also fails if .csv files or workbooks come, go or move while it runs.
pub fn check_folder(folder: grants.Readable) -> Report fails CheckError uses files.read {
  claim never uses files except [files.read]

  // No .csv file drops out of a report without a word, even if only one of two walks finds it.
  claim if succeeds { grants.Readable.walk.calls.size == 2 }
  claim if succeeds {
    every grants.Readable.walk returned entries { names_all(result, paths_that_count(entries)) }
  }

  // Each .csv file that the walk found is read once. A report covers all those that are sheets, and
  // all of their ends.
  claim if succeeds {
    any grants.Readable.walk returned entries { are_all_read(paths_that_count(entries)) }
  }

  claim if succeeds {
    result.sheets == paths_of_sheets(files_read()) and result.sheets.size > 0
  }

  claim if succeeds {
    every key: Text {
      reports.accounts_for(result, key, reports.ends_of(ends_on(files_read()), key))
    }
  }

  // Those ends meet the condition under which a span is proved to join the right closures.
  claim if succeeds { spans.are_sound(ends_on(files_read())) }

  // No file is taken for two closures, whatever names it has.
  claim before read_csv(_, entry) { records.is_new_file(entry) }

  // Sheets that name the same closure are never taken for the two ends of a sheath.
  claim if succeeds { are_different(closures_on(files_read())) }

  // A report lists just the files that went unchecked.
  claim if succeeds {
    paths_listed(result.unchecked, :no_fibers) == paths_of_blank_sheets(files_read())
  }

  claim if succeeds {
    paths_listed(result.unchecked, :may_be_sheet) == paths_with(files_read(), :may_be_sheet)
  }

  claim if succeeds {
    paths_of(result.passed_over) == paths_with(files_read(), :other_list)
  }

  claim if succeeds {
    any grants.Readable.walk returned entries {
      paths_listed(result.unchecked, :workbook)
        == not_exported(workbook_paths(entries), result.sheets)
    }
  }

  // A report is never clean while there's a workbook that went unchecked.
  claim if succeeds and result.is_clean() {
    any grants.Readable.walk returned entries {
      every entry in entries {
        not is_workbook_file(entry) or is_exported(entry.name, result.sheets)
      }
    }
  }

  // Nor while there's a sheet with no fibers.
  claim if succeeds and result.is_clean() {
    every read_csv(_, _) returned file { not is_blank_sheet(file.contents) }
  }

  // Nor while a file that may be a sheet went unread.
  claim if succeeds and result.is_clean() {
    every read_csv(_, _) returned file { file.contents is not :may_be_sheet }
  }

  // A folder isn't refused without a reason.
  claim if fails {
    grants.Readable.walk failed
      or read_csv failed
      or not are_different(closures_on(files_read()))
      or any grants.Readable.walk returned first {
        any grants.Readable.walk returned second { not are_alike(first, second) }
      }
      or any grants.Readable.walk returned entries {
        (are_all_read(paths_that_count(entries)) and paths_of_sheets(files_read()).size == 0)
          or has_second_name(entries)
      }
  }

  entries = folders.list_folder(folder)
  found = records.read_all(folder, entries)
  prove records.is_all_that_was_read(found, entries) by { records.workbooks_add_nothing(found) }
  files = records.unless_bad(found)

  // A listing misses whatever is moved while it's being made, without a word.
  if not folders.have_same_records(entries, folders.list_folder(folder)) { fail :folder_changed }

  // Otherwise the wrong folder would get a clean report.
  sheets = records.sheets_in(files)
  if sheets.is_empty() { fail :no_sheets }

  unchecked = records.unchecked_in(files, sheets)
  passed_over = records.passed_over_in(files)
  proof records.different_closures_have_sound_ends(files)
  report = Report { ..reports.report_on(records.into_ends(files)), sheets, unchecked, passed_over }

  proof workbooks.no_workbook_is_left_out(entries, report.sheets)
  proof records.each_file_is_listed(files_read())
  prove every file in files_read() { names(report, file.path) }
  prove names_all(report, paths_that_count(entries))
  report
}
