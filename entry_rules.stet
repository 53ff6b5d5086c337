// Which of a folder's entries count, stated apart from the code that picks them out.

part of folders

pub spec fn has_hidden_part(path: Str) -> Bool {
  any at in 0..path.size { path[at] == '.' and (at == 0 or path[at - 1] == '/') }
}

// Each of these has to be read, as a sheet or as another list, or else fail the check.
pub spec fn counts(entry: io.Entry) -> Bool {
  not has_hidden_part(entry.name) and match entry.stat.kind {
    :folder => false
    :link => true
    else => entry.name.lower_ascii().ends_with(".csv")
  }
}

pub spec fn paths_that_count(entries: [io.Entry]) -> [Text] {
  entries.filter(entry => counts(entry)).map(entry => entry.name)
}

// Two listings have the same .csv files, links and workbooks.
pub spec fn are_alike(a: [io.Entry], b: [io.Entry]) -> Bool {
  paths_that_count(a) == paths_that_count(b) and workbook_paths(a) == workbook_paths(b)
}
