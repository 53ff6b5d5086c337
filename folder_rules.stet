// What a report has to say about a folder's files, stated apart from the code that reads them.

part of asbuilt

spec fn names_all(report: Report, paths: [Text]) -> Bool {
  every path in paths { names(report, path) }
}

spec fn names(report: Report, path: Text) -> Bool {
  report.sheets.has(path)
    or paths_listed(report.unchecked, :may_be_sheet).has(path)
    or paths_of(report.passed_over).has(path)
}

spec fn paths_of(files: [PassedOver]) -> [Text] { files.map(file => file.path) }

spec fn are_contents_of(found: Contents, path: Str, text: Str) -> Bool {
  kind = kinds.kind_of(text)
  match found {
    :sheet(sheet) => kind is :sheet(separator)
      and sheets.is_good_sheet(text, separator)
      and sheets.is_reading_of(sheet, path, text, separator)
    :may_be_sheet => kind is :may_be_sheet
    :other_list => kind is :other_list
  }
}

// `kind_of` claims that no good sheet is taken for one under a title.
spec fn is_sheet_or_list(text: Str) -> Bool {
  match kinds.kind_of(text) {
    :sheet(separator) => sheets.is_good_sheet(text, separator)
    :under_title(_) => false
    :may_be_sheet | :other_list => true
  }
}

// Each of these files has been read once, as a sheet or as another list, and no other file has.
spec fn are_all_read(paths: [Text]) -> Bool {
  read_csv.calls.size == paths.size and read_csv never failed and every path in paths {
    any read_csv(_, entry) returned _ { entry.name == path }
  }
}

// These are the paths of just those files that turned out to be sheets.
spec fn are_the_sheets(paths: [Text]) -> Bool {
  none_is_lost = every read_csv(_, entry) returned found {
    found is not :sheet(_) or paths.has(entry.name)
  }

  none_is_added = every path in paths {
    any read_csv(_, entry) returned :sheet(_) { entry.name == path }
  }

  none_is_lost
    and none_is_added
    and paths.size == read_csv.calls.count(call => call.result is some(:sheet(_)))
}

// These are the paths of just those files that turned out to have these contents.
spec fn were_found_as(paths: [Text], contents: Contents) -> Bool {
  none_is_lost = every read_csv(_, entry) returned found {
    if identical(found, contents) { paths.has(entry.name) }
  }

  none_is_added = every path in paths {
    any read_csv(_, entry) returned found { entry.name == path and identical(found, contents) }
  }

  none_is_lost and none_is_added
}

spec fn are_all_sheets() -> Bool {
  every read_csv(_, _) returned found { found is :sheet(_) }
}

spec fn is_read_as_sheet(entry: io.Entry) -> Bool {
  any read_csv(_, other) returned :sheet(_) { other == entry }
}

// A sheet is in the listing again, under another name that counts.
spec fn has_second_name(entries: [io.Entry]) -> Bool {
  any j in 0..entries.size {
    counts(entries[j]) and any i in 0..j {
      is_read_as_sheet(entries[i]) and entries[i].stat.is_same_file(entries[j].stat)
    }
  }
}

spec fn paths_listed(unchecked: [Unchecked], reason: UncheckedReason) -> [Text] {
  unchecked.filter(file => file.reason == reason).map(file => file.path)
}

// The ends on all the sheets that have been read so far.
spec fn ends_read() -> [End] {
  read_csv.calls.flat_map(call => if call.result is some(:sheet(sheet)) { sheet.ends } else { [] })
}

spec fn is_blank_sheet(found: Contents) -> Bool { found is :sheet(sheet) and sheet.ends.is_empty() }

// These are the paths of just those sheets that have no fibers.
spec fn are_the_blank_sheets(paths: [Text]) -> Bool {
  none_is_lost = every read_csv(_, entry) returned found {
    if is_blank_sheet(found) { paths.has(entry.name) }
  }

  none_is_added = every path in paths {
    any read_csv(_, entry) returned found { entry.name == path and is_blank_sheet(found) }
  }

  none_is_lost and none_is_added
}

// The closures that those sheets name.
spec fn closures_read() -> [Closure] {
  read_csv.calls.flat_map(
    call => if call.result is some(:sheet(sheet)) and sheet.closure is some(closure) {
      [closure]
    } else {
      []
    }
  )
}

spec fn are_different(closures: [Closure]) -> Bool {
  every j in 0..closures.size {
    every i in 0..j {
      unicode.name_key(closures[i].name) != unicode.name_key(closures[j].name)
    }
  }
}

// The ends are fit to be paired, and none is at a closure other than these.
spec fn are_sound_at(ends: [End], closures: [Closure]) -> Bool {
  opaque

  spans.are_sound(ends) and every end in ends {
    end.closure is none or any closure in closures { end.closure == closure.name }
  }
}

proof fn a_sheet_keeps_the_ends_sound(ends: [End], closures: [Closure], sheet: sheets.Sheet) {
  require spans.are_sound(sheet.ends),
    every end in sheet.ends { end.closure == sheet.closure?.name }

  spec all = if sheet.closure is some(closure) { closures + [closure] } else { closures }
  claim if are_different(all) { are_different(closures) }
  claim if are_different(all) and are_sound_at(ends, closures) {
    are_sound_at(ends + sheet.ends, all)
  }
}
