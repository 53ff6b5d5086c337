// Which of a folder's entries count, stated apart from the code that reads them.

part of asbuilt

spec fn has_hidden_part(path: Str) -> Bool {
  any at in 0..path.size { path[at] == '.' and (at == 0 or path[at - 1] == '/') }
}

// Each of these has to be read as a sheet, or else fail the check.
spec fn counts(entry: io.Entry) -> Bool {
  not has_hidden_part(entry.name) and match entry.stat.kind {
    :folder => false
    :link => true
    else => entry.name.lower_ascii().ends_with(".csv")
  }
}

spec fn paths_that_count(entries: [io.Entry]) -> [Text] {
  entries.filter(entry => counts(entry)).map(entry => entry.name)
}

spec fn are_separate_files(entries: [io.Entry]) -> Bool {
  every j in 0..entries.size {
    every i in 0..j {
      not (counts(entries[i])
        and counts(entries[j])
        and entries[i].stat.is_same_file(entries[j].stat))
    }
  }
}

// The ends on all the sheets that have been read so far.
spec fn ends_read() -> [End] { read_sheet.calls.flat_map(call => call.result?.ends else []) }

// The closures that those sheets name.
spec fn closures_read() -> [Closure] {
  read_sheet.calls.flat_map(
    call => if call.result is some(sheet) and sheet.closure is some(closure) {
      [closure]
    } else {
      []
    }
  )
}

spec fn are_different(closures: [Closure]) -> Bool {
  every j in 0..closures.size {
    every i in 0..j {
      unicode.name_key(closures[i].name) != unicode.name_key(closures[j].name)
    }
  }
}
