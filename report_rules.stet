// What a report has to say about each sheath, stated apart from the code that pairs the ends.
// A sheath goes by the `name_key` of its name.

part of reports

// The report says all that it should about the sheath that has these ends, once, and no more.
pub spec fn accounts_for(report: Report, key: Text, ends: [End]) -> Bool {
  opaque

  is_compared_if_paired(mismatches_of(report, key), ends)
    and is_listed_if_alone(one_ended_of(report, key), ends)
    and is_listed_if_ambiguous(ambiguous_of(report, key), ends)
}

spec fn is_compared_if_paired(found: [Mismatch], ends: [End]) -> Bool {
  if ends.size != 2 { return found.size == 0 }
  is_compared(found, ends[0], ends[1]) or is_compared(found, ends[1], ends[0])
}

spec fn is_compared(found: [Mismatch], first: End, second: End) -> Bool {
  first.place.sheet <= second.place.sheet and mismatches.are_the_mismatches(found, first, second)
}

spec fn is_listed_if_alone(listed: [OneEnded], ends: [End]) -> Bool {
  if ends.size != 1 { return listed.size == 0 }
  listed.size == 1 and listed[0].sheath == ends[0].sheath and listed[0].place == ends[0].place
}

spec fn is_listed_if_ambiguous(listed: [Ambiguous], ends: [End]) -> Bool {
  if ends.size <= 2 { return listed.size == 0 }
  listed.size == 1 and is_permutation(listed[0].places, ends.map(end => end.place))
}

pub spec fn ends_of(ends: [End], key: Text) -> [End] {
  ends.filter(end => unicode.name_key(end.sheath) == key)
}

spec fn mismatches_of(report: Report, key: Text) -> [Mismatch] {
  report.mismatches.filter(found => unicode.name_key(found.sheath) == key)
}

spec fn one_ended_of(report: Report, key: Text) -> [OneEnded] {
  report.one_ended.filter(found => unicode.name_key(found.sheath) == key)
}

spec fn ambiguous_of(report: Report, key: Text) -> [Ambiguous] {
  report.ambiguous.filter(found => unicode.name_key(found.sheath) == key)
}

spec fn has_same_findings(a: Report, b: Report, key: Text) -> Bool {
  identical(mismatches_of(a, key), mismatches_of(b, key))
    and identical(one_ended_of(a, key), one_ended_of(b, key))
    and identical(ambiguous_of(a, key), ambiguous_of(b, key))
}

spec fn is_group(key: Text, ends: [End]) -> Bool {
  ends.size > 0 and unicode.name_key(ends[0].sheath) == key and are_in_order(ends)
}

proof fn a_sheaths_ends_stay_in_order(ends: [End], key: Text) {
  require are_in_order(ends)
  claim are_in_order(ends_of(ends, key))
}

// What a report has to say is the same whichever end is read first.
pub proof fn the_order_of_reading_is_ignored(report: Report, key: Text, a: [End], b: [End]) {
  require is_permutation(a, b), accounts_for(report, key, ends_of(a, key))
  claim accounts_for(report, key, ends_of(b, key))

  permutation_filter(a, b, end => unicode.name_key(end.sheath) == key)
  spec ours = ends_of(a, key)
  spec theirs = ends_of(b, key)
  permutation_map(ours, theirs, end => end.place)
}

// The harm is a clean report on records that would have a repair cut the wrong customer. So if a
// report is clean, each sheath has two ends, and whoever is on a fiber at one is at the other too.
pub proof fn a_clean_report_can_be_trusted(ends: List<End>, end: End, slot: Slot) {
  require ends.any(other => identical(other, end))

  spec key = unicode.name_key(end.sheath)
  spec both = ends_of(ends, key)
  claim if report_on(ends).is_clean() {
    both.size == 2
      and mismatches.is_at_far_end(both[0], both[1], slot)
      and mismatches.is_at_far_end(both[1], both[0], slot)
  }

  spec report = report_on(ends)
  if report.is_clean() {
    prove accounts_for(report, key, both)
    spec found = mismatches_of(report, key)
    if is_compared(found, both[0], both[1]) {
      mismatches.no_mismatch_means_no_move(found, both[0], both[1], slot)
    } else {
      mismatches.no_mismatch_means_no_move(found, both[1], both[0], slot)
    }
  }
}
