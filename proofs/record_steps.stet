// The steps by which a report is proved to follow from the files that were read.

part of records

// What `check_folder` needs to know of the files, in terms of the calls that it has made.
pub spec fn is_all_that_was_read(files: [File], entries: [io.Entry]) -> Bool {
  are_files_of(files, entries)
    and if are_none_bad(files) {
      have_same_lists(files_read(), files)
    } else {
      read_csv failed or has_second_name(entries)
    }
}

spec fn are_none_bad(files: [File]) -> Bool {
  every file in files { file.contents is not :bad(_) }
}

// Unless one is bad, these are the entries' workbooks, and what reading their .csv files gave.
spec fn are_files_of(files: [File], entries: [io.Entry]) -> Bool {
  if are_none_bad(files) {
    are_all_read(paths_that_count(entries))
      and identical(without_workbooks(files), files_read())
      and paths_with(files, :workbook) == workbook_paths(entries)
      and are_all_sound(files)
  }
}

spec fn has_each_file_read(files: [File]) -> Bool {
  every read_csv(_, _) returned file {
    any other in files { identical(other, file) }
  }
}

proof fn only_a_link_is_both(entry: io.Entry) {
  claim if counts(entry) and workbooks.is_workbook_file(entry) { entry.stat.kind is :link }
}

spec fn without_workbooks(files: [File]) -> [File] {
  files.filter(file => file.contents is not :workbook)
}

// The map has each sheet that's been read, and nothing else unless one was bad.
spec fn are_the_sheets_ids(path_by_id: Map<FileId, Text>, entries: [io.Entry]) -> Bool {
  none_is_lost = every read_csv(_, entry) returned file {
    file.contents is not :sheet(_) or path_by_id.has(file_id(entry))
  }

  none_is_added = every id, _ in path_by_id {
    any entry in entries { is_read_as_sheet(entry) and file_id(entry) == id }
  }

  none_is_lost and (read_csv failed or none_is_added)
}

spec fn are_the_unchecked(unchecked: [Unchecked], files: [File], sheet_paths: [Text]) -> Bool {
  paths_listed(unchecked, :no_fibers) == paths_of_blank_sheets(files)
    and paths_listed(unchecked, :may_be_sheet) == paths_with(files, :may_be_sheet)
    and paths_listed(unchecked, :workbook)
      == not_exported(paths_with(files, :workbook), sheet_paths)
}

spec fn is_sound(sheet: sheets.Sheet) -> Bool {
  spans.are_sound(sheet.ends) and every end in sheet.ends { end.closure == sheet.closure?.name }
}

spec fn are_all_sound(files: [File]) -> Bool {
  every file in files {
    if file.contents is :sheet(sheet) { is_sound(sheet) }
  }
}

// The ends are fit to be paired, and none is at a closure other than these.
spec fn are_sound_at(ends: [End], closures: [Closure]) -> Bool {
  opaque

  spans.are_sound(ends) and every end in ends {
    end.closure is none or any closure in closures { end.closure == closure.name }
  }
}

proof fn a_sheet_keeps_the_ends_sound(ends: [End], closures: [Closure], sheet: sheets.Sheet) {
  require is_sound(sheet)

  spec all = if sheet.closure is some(closure) { closures + [closure] } else { closures }
  claim if are_different(all) { are_different(closures) }
  claim if are_different(all) and are_sound_at(ends, closures) {
    are_sound_at(ends + sheet.ends, all)
  }
}

pub proof fn different_closures_have_sound_ends(files: [File]) {
  require are_all_sound(files), are_different(closures_on(files))
  claim are_sound_at(ends_on(files), closures_on(files)) and spans.are_sound(ends_on(files))

  last = files.last() else return
  spec before = files[..files.size - 1]
  prove identical(files, before + [last])
  if last.contents is :sheet(sheet) {
    a_sheet_keeps_the_ends_sound(ends_on(before), closures_on(before), sheet)
  }

  different_closures_have_sound_ends(before)
}

spec fn have_same_lists(a: [File], b: [File]) -> Bool {
  paths_of_sheets(a) == paths_of_sheets(b)
    and paths_of_blank_sheets(a) == paths_of_blank_sheets(b)
    and paths_with(a, :may_be_sheet) == paths_with(b, :may_be_sheet)
    and paths_with(a, :other_list) == paths_with(b, :other_list)
    and identical(ends_on(a), ends_on(b))
    and closures_on(a) == closures_on(b)
}

pub proof fn workbooks_add_nothing(files: [File]) {
  claim have_same_lists(without_workbooks(files), files)

  // Each list is the same before the last file, and a workbook adds to none of them.
  last = files.last() else return
  spec before = files[..files.size - 1]
  prove identical(files, before + [last])
  workbooks_add_nothing(before)
}

pub proof fn each_file_is_listed(files: [File]) {
  claim every file in files {
    match file.contents {
      :sheet(_) => paths_of_sheets(files).has(file.path)
      :may_be_sheet => paths_with(files, :may_be_sheet).has(file.path)
      :other_list => paths_with(files, :other_list).has(file.path)
      :workbook | :bad(_) => true
    }
  }

  claim every file in files {
    if is_blank_sheet(file.contents) { paths_of_blank_sheets(files).has(file.path) }
  }
}
