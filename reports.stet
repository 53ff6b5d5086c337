// Pairs the ends of sheaths across closures, and reports on the whole project.

import unicode
import ./ends { End, Place }
import ./mismatches { Mismatch }
import ./rolls { Slot }
import ./spans { are_in_order, are_of_sheath, are_sound }

part report_rules, proofs/report_steps

// The findings are in order of the sheaths' names, and the files in order of path.
pub data Report {
  sheets: List<Text> = [],  // the path of each sheet that was read
  paired: Size = 0,         // how many spans had their two ends compared
  mismatches: List<Mismatch> = [],
  one_ended: List<OneEnded> = [],
  ambiguous: List<Ambiguous> = [],
  unchecked: List<Unchecked> = [],
  passed_over: List<PassedOver> = [],
}

// An end with no other end to compare it with.
pub data OneEnded {
  sheath: Text,
  place: Place,
  toward: Text? = none,        // the closure that it points toward, if any
  toward_sheet: Text? = none,  // the path of the sheet that names that closure, if there is one
}

// Three or more ends of a sheath, where nothing says which two are a span. So none are compared.
pub data Ambiguous { sheath: Text, places: List<Place> }

// A file that may stand for a closure, but that gave nothing to compare.
pub data Unchecked { path: Text, reason: UncheckedReason }

pub type UncheckedReason = workbook | no_fibers | may_be_sheet

// A .csv file that was taken for another list, such as materials. It leaves a report clean.
pub data PassedOver { path: Text }

// Returns true if every span has two ends on file, they agree, and no file went unchecked.
pub fn Report.is_clean(self) -> Bool {
  @mismatches.is_empty()
    and @one_ended.is_empty()
    and @ambiguous.is_empty()
    and @unchecked.is_empty()
}

pub fn report_on(take ends: List<End>) -> Report {
  proved require are_sound(ends)
  claim every key: Text { accounts_for(result, key, ends_of(old ends, key)) }

  // With the ends in order of their sheets, it makes no difference which was read first.
  ends.sort_by(end => end.place.sheet[..])
  spec sorted = ends
  sheet_by_closure = sheets_by_closure(ends)
  report = report_on_sheaths(group_by_sheath(ends), sheet_by_closure)
  prove every key: Text { accounts_for(report, key, ends_of(old ends, key)) } by {
    the_order_of_reading_is_ignored(report, key, sorted, old ends)
  }

  report
}

// Goes by `name_key`. A sheet that names its closure has a row, and so has an end.
fn sheets_by_closure(ends: [End]) -> Map<Text, Text> {
  var sheets = Map<Text, Text>()
  for end in ends {
    if end.closure is some(name) { sheets[unicode.name_key(name)] = end.place.sheet }
  }

  sheets
}

// This moves the ends, where `group_by` would copy each one's fibers.
fn group_by_sheath(take ends: List<End>) -> Map<Text, List<End>> {
  claim every key: Text { identical(result.get(key) else [], ends_of(old ends, key)) }
  claim every key, group in result { is_sheath(key, group) }
  proved require are_in_order(ends) and are_sound(ends)

  var by_sheath = Map<Text, List<End>>()
  for at, end in take ends {
    invariant every key: Text {
      identical(by_sheath.get(key) else [], ends_of((old ends)[..at], key))
    }

    invariant every _, group in by_sheath { group.size > 0 }

    by_sheath.get_or_insert(unicode.name_key(end.sheath), []).push(end)
  }

  prove every key, group in by_sheath { is_sheath(key, group) } by {
    prove identical(group, ends_of(old ends, key))
    a_sheaths_ends_stay_in_order(old ends, key)
    a_sheaths_ends_are_sound(old ends, key)
  }

  by_sheath
}

fn report_on_sheaths(
  take by_sheath: Map<Text, List<End>>,
  sheet_by_closure: Map<Text, Text>,
) -> Report {
  proved require every key, group in by_sheath { is_sheath(key, group) }
  claim every key: Text { accounts_for(result, key, (old by_sheath).get(key) else []) }

  spec given = by_sheath
  keys = by_sheath.keys().sorted()
  prove every i in 0..keys.size { not keys[..i].has(keys[i]) }
  var report = Report {}
  for at, key in keys {
    invariant every other: Text {
      if keys[..at].has(other) {
        accounts_for(report, other, given[other])
      } else {
        has_no_findings(report, other) and identical(by_sheath.get(other), given.get(other))
      }
    }

    prove has_no_findings(report, key)
    prove identical(by_sheath[key], given[key])
    prove unicode.name_key(given[key][0].sheath) == key
    report.add_sheath(replace(edit by_sheath[key], []), sheet_by_closure)
    prove accounts_for(report, key, given[key])
  }

  report
}

fn Report.add_sheath(edit self, take ends: List<End>, sheet_by_closure: Map<Text, Text>) {
  proved require ends.size > 0 and is_sheath(unicode.name_key(ends[0].sheath), ends)
  spec key = unicode.name_key((old ends)[0].sheath)
  claim if has_no_findings(old self, key) { accounts_for(self, key, old ends) }
  claim every other: Text { other == key or has_same_findings(self, old self, other) }

  if ends.all(end => end.toward is none) {
    @add_group(ends, sheet_by_closure)
    return
  }

  groups = spans.groups_of(ends)
  spec var done: [ReportedGroup] = []
  for at, group in groups {
    invariant identical(done.map(reported => reported.ends), groups[..at])
    invariant every reported in done { is_report_on_group(reported.findings, reported.ends) }
    invariant has_added(self, old self, key, findings_in(done))

    spec before = self
    @add_group(group, sheet_by_closure)
    spec next = ReportedGroup { ends: group, findings: added(self, before) }
    spec done = done + [next]
  }
}

fn Report.add_group(edit self, ends: [End], sheet_by_closure: Map<Text, Text>) {
  proved require ends.size > 0 and are_in_order(ends)
  spec key = unicode.name_key(ends[0].sheath)
  claim is_report_on_group(added(self, old self), ends)
  claim has_added(self, old self, key, added(self, old self))
  claim every other: Text { other == key or has_same_findings(self, old self, other) }

  match ends {
    [] => panic("a group is only known from one of its ends")
    [only] => @one_ended.push(OneEnded {
      sheath: only.sheath,
      place: only.place,
      toward: only.toward,
      toward_sheet: if only.toward is some(name) {
        sheet_by_closure.get(unicode.name_key(name))
      } else {
        none
      },
    })
    [first, second] => {
      @paired += 1
      @mismatches.append(mismatches.compare(first, second))
    }
    [first, ..] => {
      @ambiguous.push(Ambiguous { sheath: first.sheath, places: ends.map(end => end.place) })
    }
  }
}

OneEnded is Shown {
  fn text(self) -> LogLine {
    closure = @toward else return "sheath {@sheath} has only one end on file, at {@place}"
    reason: LogLine = if @toward_sheet is some(sheet) {
      path: LogLine = "{sheet}"  // On its own it's always quoted, as paths are elsewhere.
      "that closure's sheet, {path}, lacks the matching end"
    } else {
      "that closure's sheet is missing, or doesn't name it"
    }

    "sheath {@sheath} toward {closure} has only one end on file, at {@place}: {reason}"
  }
}

Ambiguous is Shown {
  fn text(self) -> LogLine {
    "sheath {@sheath} has {@places.size} ends on file, at {@places}, so fill in toward to pair them"
  }
}

Unchecked is Shown {
  fn text(self) -> LogLine {
    match @reason {
      :workbook => "{@path}: it's a workbook and wasn't checked, so save it as CSV UTF-8"
      :no_fibers => "{@path}: it has no fibers, so there was nothing to check"
      :may_be_sheet => "{@path}: it may be a sheet, so give it a sheet's headings or move it out"
    }
  }
}

PassedOver is Shown {
  fn text(self) -> LogLine {
    "{@path}: it was passed over, since it doesn't look like a sheet"
  }
}
