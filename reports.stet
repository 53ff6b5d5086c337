// Pairs the ends of sheaths across closures, and reports on the whole project.

import unicode
import ./ends { End, Place }
import ./mismatches { Mismatch }

// The findings are in order of the sheaths' names.
pub data Report {
  sheets: List<Text> = [],  // the path of each sheet that was read
  paired: Size = 0,         // how many sheaths had their two ends compared
  mismatches: List<Mismatch> = [],
  one_ended: List<OneEnded> = [],
  ambiguous: List<Ambiguous> = [],
}

// A sheath that's on only one sheet.
pub data OneEnded { sheath: Text, place: Place }

// A sheath that's on three or more sheets. Nothing says which are its ends, so none are compared.
pub data Ambiguous { sheath: Text, places: List<Place> }

// Returns true if every sheath has two ends on file, and they agree.
pub fn Report.is_clean(self) -> Bool {
  @mismatches.is_empty() and @one_ended.is_empty() and @ambiguous.is_empty()
}

pub fn report_on(take ends: List<End>) -> Report {
  // With the ends in order of their sheets, it makes no difference which was read first.
  ends.sort_by(end => end.place.sheet[..])

  var by_sheath = Map<Text, List<End>>()
  for end in take ends {
    by_sheath.get_or_insert(unicode.name_key(end.sheath), []).push(end)
  }

  var report = Report {}
  for key in by_sheath.keys().sorted() { report.add_sheath(by_sheath[key]) }
  report
}

fn Report.add_sheath(edit self, ends: [End]) {
  match ends {
    [] => panic("a sheath is only known from one of its ends")
    [only] => @one_ended.push(OneEnded { sheath: only.sheath, place: only.place })
    [first, second] => {
      @paired += 1
      @mismatches.append(mismatches.compare(first, second))
    }
    [first, ..] => {
      @ambiguous.push(Ambiguous { sheath: first.sheath, places: ends.map(end => end.place) })
    }
  }
}

OneEnded is Shown {
  fn text(self) -> LogLine { "sheath {@sheath} has only one end on file, at {@place}" }
}

Ambiguous is Shown {
  fn text(self) -> LogLine {
    "sheath {@sheath} has {@places.size} ends on file, at {@places}"
  }
}
