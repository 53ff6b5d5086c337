// What a folder's files hold, stated apart from the code that reads them and sorts them out.

part of records

spec fn are_contents_of(found: Contents, path: Str, text: Str) -> Bool {
  kind = kinds.kind_of(text)
  match found {
    :sheet(sheet) => kind is :sheet(separator)
      and sheets.is_good_sheet(text, separator)
      and sheets.is_reading_of(sheet, path, text, separator)
    :may_be_sheet => kind is :may_be_sheet
    :other_list => kind is :other_list
    :workbook | :bad(_) => false
  }
}

// `kind_of` claims that no good sheet is taken for one under a title.
spec fn is_sheet_or_list(text: Str) -> Bool {
  match kinds.kind_of(text) {
    :sheet(separator) => sheets.is_good_sheet(text, separator)
    :under_title(_) => false
    :may_be_sheet | :other_list => true
  }
}

// The .csv files that have been read so far, apart from bad ones.
pub spec fn files_read() -> [File] {
  read_csv.calls.flat_map(call => if call.result is some(file) { [file] } else { [] })
}

// Each of these files has been read once, as a sheet or as another list, and no other file has.
pub spec fn are_all_read(paths: [Text]) -> Bool {
  read_csv never failed and files_read().map(file => file.path) == paths
}

// No sheet that has been read is this file, under any name.
pub spec fn is_new_file(entry: io.Entry) -> Bool {
  every read_csv(_, earlier) returned file {
    file.contents is not :sheet(_) or not earlier.stat.is_same_file(entry.stat)
  }
}

spec fn is_read_as_sheet(entry: io.Entry) -> Bool {
  any read_csv(_, other) returned file { other == entry and file.contents is :sheet(_) }
}

// A sheet is in the listing again, under another name that counts.
pub spec fn has_second_name(entries: [io.Entry]) -> Bool {
  any j in 0..entries.size {
    counts(entries[j]) and any i in 0..j {
      is_read_as_sheet(entries[i]) and entries[i].stat.is_same_file(entries[j].stat)
    }
  }
}

pub spec fn paths_of_sheets(files: [File]) -> [Text] {
  files.filter(file => file.contents is :sheet(_)).map(file => file.path)
}

pub spec fn paths_of_blank_sheets(files: [File]) -> [Text] {
  files.filter(file => is_blank_sheet(file.contents)).map(file => file.path)
}

pub spec fn is_blank_sheet(found: Contents) -> Bool {
  found is :sheet(sheet) and sheet.ends.is_empty()
}

pub spec fn paths_with(files: [File], contents: Contents) -> [Text] {
  files.filter(file => identical(file.contents, contents)).map(file => file.path)
}

pub spec fn ends_on(files: [File]) -> [End] {
  files.flat_map(file => if file.contents is :sheet(sheet) { sheet.ends } else { [] })
}

pub spec fn closures_on(files: [File]) -> [Closure] {
  files.flat_map(file => if file.contents is :sheet(sheet) and sheet.closure is some(closure) {
    [closure]
  } else {
    []
  })
}

pub spec fn are_different(closures: [Closure]) -> Bool {
  every j in 0..closures.size {
    every i in 0..j {
      unicode.name_key(closures[i].name) != unicode.name_key(closures[j].name)
    }
  }
}

pub spec fn paths_listed(unchecked: [Unchecked], reason: UncheckedReason) -> [Text] {
  unchecked.filter(file => file.reason == reason).map(file => file.path)
}
