// Tells workbooks by their names, and finds the sheets that are their exports.

import io
import unicode
import ./folders { has_hidden_part, is_hidden }

part workbook_rules

const workbook_endings: List<Text> = [".xlsx", ".xlsm", ".xls", ".ods"]

pub fn is_workbook(entry: io.Entry) -> Bool {
  claim result == is_workbook_file(entry)

  if is_hidden(entry.name) or entry.stat.kind is :folder { return false }

  // A spreadsheet keeps a lock file beside each workbook that it has open.
  if folder_and_name(entry.name).1.starts_with("~$") { return false }
  path = entry.name.lower_ascii()
  workbook_endings.any(ending => path.ends_with(ending))
}

// A folder's sheets, any of which may be a workbook's export.
pub type Exports { keys: Set<ExportKey> }

pub fn Exports.of(sheet_paths: [Text]) -> Exports {
  claim result.are_of(sheet_paths)

  var keys = Set<ExportKey>()
  for path in sheet_paths { keys.add(export_key(path)) }

  Exports { keys }
}

pub fn Exports.has_one_for(self, workbook: Str) -> Bool {
  claim every sheet_paths: [Text] {
    if @are_of(sheet_paths) { result == is_exported(workbook, sheet_paths) }
  }

  @keys.has(export_key(workbook))
}

// A workbook and its export have the same key. The folder is kept as it's spelled, since north/ and
// North/ can both exist.
type ExportKey = (Text, Text)

fn export_key(path: Str) -> ExportKey {
  claim result.0 == folder_of(path) and result.1 == folded_stem(path)

  (folder_and_name(path).0, unicode.fold_full(path.cut_last('.').0))
}

fn folder_and_name(path: Str) -> (Str, Str) {
  slash = path.find_last('/') else return ("", path)
  (path[..slash + 1], path[slash + 1..])
}
