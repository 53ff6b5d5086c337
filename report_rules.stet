// What a report has to say about each sheath, stated apart from the code that pairs the ends.
// A sheath goes by the `name_key` of its name.

part of reports

// The report says all that it should about the sheath that has these ends, once, and no more.
pub spec fn accounts_for(report: Report, key: Text, ends: [End]) -> Bool {
  opaque

  is_report_on_sheath(findings_of(report, key), ends)
}

// A sheath whose ends are all plain is one span.
spec fn is_report_on_sheath(findings: Findings, ends: [End]) -> Bool {
  opaque

  if are_all_plain(ends) { return is_report_on_group(findings, ends) }
  any groups: List<ReportedGroup> { is_report_by_span(findings, groups, ends) }
}

spec fn are_all_plain(ends: [End]) -> Bool {
  every end in ends { end.toward is none }
}

spec data Findings {
  mismatches: List<Mismatch>,
  one_ended: List<OneEnded>,
  ambiguous: List<Ambiguous>,
}

spec data ReportedGroup { ends: List<End>, findings: Findings }

// The ends are divided as span_rules.stet says, and the findings are those of each group in turn.
spec fn is_report_by_span(findings: Findings, groups: [ReportedGroup], ends: [End]) -> Bool {
  opaque

  spans.are_the_groups(groups.map(group => group.ends), ends)
    and (every group in groups { is_report_on_group(group.findings, group.ends) })
    and identical(findings, findings_in(groups))
}

spec fn findings_in(groups: [ReportedGroup]) -> Findings {
  Findings {
    mismatches: groups.flat_map(group => group.findings.mismatches),
    one_ended: groups.flat_map(group => group.findings.one_ended),
    ambiguous: groups.flat_map(group => group.findings.ambiguous),
  }
}

spec fn is_report_on_group(findings: Findings, ends: [End]) -> Bool {
  opaque

  is_compared_if_paired(findings.mismatches, ends)
    and is_listed_if_alone(findings.one_ended, ends)
    and is_listed_if_ambiguous(findings.ambiguous, ends)
}

spec fn is_compared_if_paired(found: [Mismatch], ends: [End]) -> Bool {
  if ends.size != 2 { return found.size == 0 }
  is_compared(found, ends[0], ends[1]) or is_compared(found, ends[1], ends[0])
}

spec fn is_compared(found: [Mismatch], first: End, second: End) -> Bool {
  first.place.sheet <= second.place.sheet and mismatches.are_the_mismatches(found, first, second)
}

spec fn is_listed_if_alone(listed: [OneEnded], ends: [End]) -> Bool {
  if ends.size != 1 { return listed.size == 0 }
  listed.size == 1
    and listed[0].sheath == ends[0].sheath
    and listed[0].place == ends[0].place
    and listed[0].toward == ends[0].toward
}

spec fn is_listed_if_ambiguous(listed: [Ambiguous], ends: [End]) -> Bool {
  if ends.size <= 2 { return listed.size == 0 }
  listed.size == 1 and is_permutation(listed[0].places, ends.map(end => end.place))
}

pub spec fn ends_of(ends: [End], key: Text) -> [End] {
  ends.filter(end => unicode.name_key(end.sheath) == key)
}

spec fn findings_of(report: Report, key: Text) -> Findings {
  opaque

  Findings {
    mismatches: report.mismatches.filter(found => unicode.name_key(found.sheath) == key),
    one_ended: report.one_ended.filter(found => unicode.name_key(found.sheath) == key),
    ambiguous: report.ambiguous.filter(found => unicode.name_key(found.sheath) == key),
  }
}

// What a report has to say is the same whichever end is read first.
pub proof fn the_order_of_reading_is_ignored(report: Report, key: Text, a: [End], b: [End]) {
  require is_permutation(a, b), accounts_for(report, key, ends_of(a, key))
  claim accounts_for(report, key, ends_of(b, key))

  spec ours = ends_of(a, key)
  spec theirs = ends_of(b, key)
  prove are_all_plain(ours) == are_all_plain(theirs)
  if are_all_plain(ours) {
    a_group_may_be_reordered(findings_of(report, key), ours, theirs)
  } else {
    prove every groups: List<ReportedGroup> {
      if is_report_by_span(findings_of(report, key), groups, ours) {
        is_report_by_span(findings_of(report, key), groups, theirs)
      }
    } by {
      spans.groups_ignore_the_order(groups.map(group => group.ends), ours, theirs)
    }
  }
}

// The harm is a clean report on records that would have a repair cut the wrong customer. So if a
// report is clean, each end has a far end, and whoever is on a fiber at one is at the other too.
// `check_folder` claims the first two conditions of the ends that it read.
pub proof fn a_clean_report_can_be_trusted(
  report: Report,
  ends: [End],
  key: Text,
  end: End,
  slot: Slot,
) {
  require are_sound(ends), accounts_for(report, key, ends_of(ends, key))
  require report.is_clean(), ends_of(ends, key).count_of(end) > 0

  spec ours = ends_of(ends, key)
  claim if are_all_plain(ours) {
    ours.size == 2
      and mismatches.is_at_far_end(ours[0], ours[1], slot)
      and mismatches.is_at_far_end(ours[1], ours[0], slot)
  } else {
    has_far_end(ours, end, slot)
  }

  spec findings = findings_of(report, key)
  if are_all_plain(ours) {
    a_clean_group_is_a_span(findings, ours, slot)
  } else {
    a_sheaths_ends_are_sound(ends, key)
    prove every groups: List<ReportedGroup> {
      if is_report_by_span(findings, groups, ours) { has_far_end(ours, end, slot) }
    } by {
      clean_groups_have_far_ends(findings, groups, ours, key, end, slot)
    }
  }
}

spec fn has_far_end(ends: [End], end: End, slot: Slot) -> Bool {
  opaque

  any far in ends {
    spans.may_be_compared(end, far) and mismatches.is_at_far_end(end, far, slot)
  }
}
