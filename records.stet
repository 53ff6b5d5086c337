// Reads the files that hold a project's records, and sorts out what they turned out to be.

import grants
import io
import system
import unicode
import ./ends { Closure, End }
import ./folders { counts, needs_checking, paths_that_count }
import ./kinds
import ./problems { CheckError, Fault, Problem }
import ./reports { PassedOver, Unchecked, UncheckedReason }
import ./sheets
import ./spans
import ./workbooks { Exports, is_workbook, not_exported, workbook_paths }

part record_rules, proofs/record_steps

pub data File { path: Text, contents: Contents }

pub type Contents =
  | sheet(sheets.Sheet)
  | may_be_sheet
  | other_list
  | workbook
  // It keeps the folder from being checked.
  | bad(sheets.BadSheet)

// Returns each .csv file, link and workbook, in the order of the entries. Workbooks aren't opened.
pub fn read_all(folder: grants.Readable, entries: [io.Entry]) -> List<File> {
  claim are_files_of(result, entries)
  claim are_none_bad(result) or read_csv failed or has_second_name(entries)
  claim has_each_file_read(result)
  claim before read_csv(_, entry) { is_new_file(entry) }

  var files = List<File>(), path_by_id = Map<FileId, Text>()
  for at, entry in entries {
    invariant are_files_of(files, entries[..at])
    invariant are_none_bad(files) or read_csv failed or has_second_name(entries)
    invariant has_each_file_read(files)
    invariant are_the_sheets_ids(path_by_id, entries[..at])

    proof only_a_link_is_both(entry)
    if needs_checking(entry) {
      files.push(read_once(folder, entry, edit path_by_id))
    } else if is_workbook(entry) {
      files.push(File { path: entry.name, contents: :workbook })
    }
  }

  files
}

// A device and an inode, which a file has whatever its name.
type FileId = (Int, Int)

fn file_id(entry: io.Entry) -> FileId { (entry.stat.device, entry.stat.inode) }

// A second name for a sheet, such as a hard link, would have its ends agree with themselves. So
// `path_by_id` keeps the first name of each file that's read, unless it's a list.
fn read_once(folder: grants.Readable, entry: io.Entry, edit path_by_id: Map<FileId, Text>) -> File {
  path = entry.name
  if path_by_id.get(file_id(entry)) is some(earlier) {
    return File { path, contents: :bad(bad_file(path, :same_file(earlier))) }
  }

  file = read_csv(folder, entry) catch e { File { path, contents: :bad(e) } }
  if file.contents is :sheet(_) | :bad(_) { path_by_id[file_id(entry)] = path }
  file
}

pub fn read_csv(folder: grants.Readable, entry: io.Entry) -> File fails sheets.BadSheet {
  claim if entry.stat.kind is :link { fails }
  claim if succeeds {
    any grants.Readable.read(_, name, _) returned bytes {
      name == entry.name
        and not bytes.has(0)
        and bytes.utf8() is some(text)
        and are_contents_of(result.contents, name, text)
    }
  }

  claim if succeeds {
    result.path == entry.name and result.contents is not :workbook | :bad(_)
  }

  claim if succeeds and result.contents is :sheet(sheet) { is_sound(sheet) }

  // A good sheet is read, whatever its size.
  claim before grants.Readable.read(_, _, max_bytes) { max_bytes == system.no_limit }
  claim if fails {
    entry.stat.kind is :link
      or grants.Readable.read(_, entry.name, _) failed
      or any grants.Readable.read(_, name, _) returned bytes {
        name == entry.name
          and not (bytes.utf8() is some(text) and not bytes.has(0) and is_sheet_or_list(text))
      }
  }

  // A link to another sheet would have that sheet's ends agree with themselves.
  if entry.stat.kind is :link { fail bad_file(entry.name, :link) }
  bytes = folder.read(entry.name) catch e { fail bad_file(entry.name, :unreadable(e)) }

  // UTF-16 with no byte-order mark can be valid UTF-8, and so can a file that a crash has zeroed.
  if bytes.has(0) { fail bad_file(entry.name, :not_utf8) }
  text = bytes.utf8() else fail bad_file(entry.name, :not_utf8)
  contents: Contents = match kinds.kind_of(text) {
    :sheet(separator) => {
      sheet = sheets.parse(entry.name, text, separator)
      proof sheets.a_good_sheets_ends_are_sound(sheet, entry.name, text, separator)
      :sheet(sheet)
    }
    // What's wrong with a title as a header would send the user to the wrong line.
    :under_title(line) => fail bad_file(entry.name, :header_under_title, line)
    :may_be_sheet => :may_be_sheet
    :other_list => :other_list
  }

  File { path: entry.name, contents }
}

fn bad_file(sheet: Str, take fault: Fault, line: Size? = none) -> sheets.BadSheet {
  sheets.BadSheet { problems: [Problem { sheet, line, fault }] }
}

// Returns the same files, or fails with all of their problems, in order of path and then of line.
pub fn unless_bad(take files: List<File>) -> List<File> fails CheckError {
  claim succeeds == (are_none_bad(old files) and are_different(closures_on(old files)))
  claim if succeeds { identical(result, old files) }

  var found = repeated_closures(closures_named(files))
  if found.is_empty() and files.all(file => file.contents is not :bad(_)) { return files }

  for file in take files {
    if take file.contents is :bad(bad) { found.append(bad.problems) }
  }

  found.sort_by(problem => (problem.sheet[..], problem.line else 0))
  fail :bad_sheets(found)
}

fn closures_named(files: [File]) -> List<Closure> {
  claim if are_none_bad(files) { result == closures_on(files) }

  var closures = List<Closure>()
  for file in files {
    if file.closure() is some(closure) { closures.push(closure) }
  }

  closures
}

fn File.closure(self) -> Closure? {
  match @contents {
    :sheet(sheet) => sheet.closure
    :bad(bad) => bad.closure
    :may_be_sheet | :other_list | :workbook => none
  }
}

// A copy of a sheet would agree with the original, and so hide a far end that isn't on file.
// Returns a problem for each closure that has the name of an earlier one.
fn repeated_closures(closures: [Closure]) -> List<Problem> {
  claim result.is_empty() == are_different(closures)

  var sheet_by_key = Map<Text, Text>(), found = List<Problem>()
  for at, closure in closures {
    // The map has every name so far, so a repeat is found as soon as it comes.
    invariant found.is_empty() == are_different(closures[..at])
    invariant every other: Text {
      sheet_by_key.has(other) == any i in 0..at { unicode.name_key(closures[i].name) == other }
    }

    key = unicode.name_key(closure.name)
    if sheet_by_key.get(key) is some(earlier) {
      fault = Fault.same_closure(closure.name, earlier)
      found.push(Problem { sheet: closure.place.sheet, line: closure.place.line, fault })
    } else {
      sheet_by_key[key] = closure.place.sheet
    }
  }

  found
}

pub fn sheets_in(files: [File]) -> List<Text> {
  claim result == paths_of_sheets(files)

  files.filter_map(file => if file.contents is :sheet(_) { file.path } else { none })
}

pub fn passed_over_in(files: [File]) -> List<PassedOver> {
  claim result.map(file => file.path) == paths_with(files, :other_list)

  files.filter_map(file => if file.contents is :other_list {
    PassedOver { path: file.path }
  } else {
    none
  })
}

pub fn unchecked_in(files: [File], sheet_paths: [Text]) -> List<Unchecked> {
  claim are_the_unchecked(result, files, sheet_paths)

  exports = Exports.of(sheet_paths)
  var unchecked = List<Unchecked>()
  for at, file in files {
    invariant are_the_unchecked(unchecked, files[..at], sheet_paths)

    if file.why_unchecked(exports) is some(reason) {
      unchecked.push(Unchecked { path: file.path, reason })
    }
  }

  unchecked
}

fn File.why_unchecked(self, exports: Exports) -> UncheckedReason? {
  match @contents {
    :sheet(sheet) => if sheet.ends.is_empty() { :no_fibers } else { none }
    :workbook => if exports.has_one_for(@path) { none } else { :workbook }
    :may_be_sheet => :may_be_sheet
    :other_list | :bad(_) => none
  }
}

// This moves the ends, where `flat_map` would copy each one's fibers.
pub fn into_ends(take files: List<File>) -> List<End> {
  claim identical(result, ends_on(old files))

  var all_ends = List<End>()
  for file in take files {
    if take file.contents is :sheet(sheet) { all_ends.append(sheet.ends) }
  }

  all_ends
}
