// What a workbook and its export are, stated apart from the code that finds them.

part of workbooks

pub spec fn is_workbook_file(entry: io.Entry) -> Bool {
  path = entry.name.lower_ascii()
  entry.stat.kind is not :folder
    and not has_hidden_part(entry.name)
    and not entry.name[name_start(entry.name)..].starts_with("~$")
    and (path.ends_with(".xlsx")
      or path.ends_with(".xlsm")
      or path.ends_with(".xls")
      or path.ends_with(".ods"))
}

pub spec fn workbook_paths(entries: [io.Entry]) -> [Text] {
  entries.filter(entry => is_workbook_file(entry)).map(entry => entry.name)
}

// A workbook holds records that go unchecked, unless one of the sheets is its export.
pub spec fn not_exported(workbooks: [Text], sheet_paths: [Text]) -> [Text] {
  workbooks.filter(path => not is_exported(path, sheet_paths))
}

pub spec fn is_exported(workbook: Str, sheet_paths: [Text]) -> Bool {
  opaque

  has_sheet_named(sheet_paths, folder_of(workbook), folded_stem(workbook))
}

pub spec fn Exports.are_of(self, sheet_paths: [Text]) -> Bool {
  every key: ExportKey { @keys.has(key) == has_sheet_named(sheet_paths, key.0, key.1) }
}

spec fn has_sheet_named(sheet_paths: [Text], folder: Str, stem: Str) -> Bool {
  any path in sheet_paths { folder_of(path) == folder and folded_stem(path) == stem }
}

spec fn folder_of(path: Str) -> Str {
  opaque

  path[..name_start(path)]
}

// The path without its ending or its case.
spec fn folded_stem(path: Str) -> Text {
  opaque

  unicode.fold_full(path.cut_last('.').0)
}

// Where the last part of the path begins.
spec fn name_start(path: Str) -> Int {
  if path.find_last('/') is some(at) { at + 1 } else { 0 }
}

pub proof fn no_workbook_is_left_out(entries: [io.Entry], sheet_paths: [Text]) {
  spec listed = not_exported(workbook_paths(entries), sheet_paths)
  claim every entry in entries {
    if is_workbook_file(entry) {
      is_exported(entry.name, sheet_paths) or listed.has(entry.name)
    }
  }
}
