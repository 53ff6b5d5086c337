// Lists a project folder, and says which of its entries may hold records.

import grants
import io
import ./problems { CheckError }
import ./workbooks { is_workbook, workbook_paths }

part entry_rules

pub fn list_folder(folder: grants.Readable) -> List<io.Entry> fails CheckError {
  folder.walk(path => {
    claim result == not has_hidden_part(path)

    not is_hidden(path)
  }) catch e {
    fail :unreadable_folder(e)
  }
}

// Other files may come and go, as photos do.
pub fn have_same_records(before: [io.Entry], after: [io.Entry]) -> Bool {
  claim result == are_alike(before, after)

  paths_to_check(before) == paths_to_check(after) and workbooks_in(before) == workbooks_in(after)
}

fn paths_to_check(entries: [io.Entry]) -> List<Text> {
  claim result == paths_that_count(entries)

  entries.filter(needs_checking).map(entry => entry.name)
}

fn workbooks_in(entries: [io.Entry]) -> List<Text> {
  claim result == workbook_paths(entries)

  entries.filter(is_workbook).map(entry => entry.name)
}

// A link counts whatever its name, since it may lead to a folder of sheets.
pub fn needs_checking(entry: io.Entry) -> Bool {
  claim result == counts(entry)

  if is_hidden(entry.name) or entry.stat.kind is :folder { return false }
  entry.stat.kind is :link or entry.name.lower_ascii().ends_with(".csv")
}

pub fn is_hidden(path: Str) -> Bool {
  claim result == has_hidden_part(path)

  prove every at in 1..path.size {
    if path[at - 1] == '/' and path[at] == '.' { appears_at(path, "/.", at - 1) }
  }

  path.starts_with(".") or path.contains("/.")
}
