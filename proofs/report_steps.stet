// The steps by which `report_on` is proved to follow report_rules.stet.

part of reports

spec fn has_same_findings(a: Report, b: Report, key: Text) -> Bool {
  identical(findings_of(a, key), findings_of(b, key))
}

spec fn has_no_findings(report: Report, key: Text) -> Bool {
  opaque

  is_empty(findings_of(report, key))
}

spec fn has_added(after: Report, before: Report, key: Text, findings: Findings) -> Bool {
  opaque

  identical(findings_of(after, key), joined(findings_of(before, key), findings))
}

spec fn is_empty(findings: Findings) -> Bool {
  findings.mismatches.size == 0 and findings.one_ended.size == 0 and findings.ambiguous.size == 0
}

spec fn joined(a: Findings, b: Findings) -> Findings {
  Findings {
    mismatches: a.mismatches + b.mismatches,
    one_ended: a.one_ended + b.one_ended,
    ambiguous: a.ambiguous + b.ambiguous,
  }
}

// What `after` has that `before` didn't.
spec fn added(after: Report, before: Report) -> Findings {
  Findings {
    mismatches: after.mismatches[min(before.mismatches.size, after.mismatches.size)..],
    one_ended: after.one_ended[min(before.one_ended.size, after.one_ended.size)..],
    ambiguous: after.ambiguous[min(before.ambiguous.size, after.ambiguous.size)..],
  }
}

spec fn is_sheath(key: Text, ends: [End]) -> Bool {
  spans.is_group(key, ends) and are_of_sheath(ends, key) and are_sound(ends)
}

proof fn a_sheaths_ends_stay_in_order(ends: [End], key: Text) {
  require are_in_order(ends)
  claim are_in_order(ends_of(ends, key))
}

proof fn a_sheaths_ends_are_sound(ends: [End], key: Text) {
  require are_sound(ends)
  claim are_sound(ends_of(ends, key))
}

proof fn a_group_may_be_reordered(findings: Findings, a: [End], b: [End]) {
  require is_permutation(a, b), is_report_on_group(findings, a)
  claim is_report_on_group(findings, b)
}

proof fn a_clean_group_is_a_span(findings: Findings, ends: [End], slot: Slot) {
  require is_empty(findings), is_report_on_group(findings, ends), ends.size > 0
  claim ends.size == 2
    and mismatches.is_at_far_end(ends[0], ends[1], slot)
    and mismatches.is_at_far_end(ends[1], ends[0], slot)

  // Either end may have been taken first.
  if is_compared(findings.mismatches, ends[0], ends[1]) {
    mismatches.no_mismatch_means_no_move(findings.mismatches, ends[0], ends[1], slot)
  } else {
    mismatches.no_mismatch_means_no_move(findings.mismatches, ends[1], ends[0], slot)
  }
}

proof fn no_finding_is_lost(groups: [ReportedGroup]) {
  require is_empty(findings_in(groups))
  claim every group in groups { is_empty(group.findings) }
}

proof fn clean_groups_have_far_ends(
  findings: Findings,
  groups: [ReportedGroup],
  ends: [End],
  key: Text,
  end: End,
  slot: Slot,
) {
  require is_empty(findings), is_report_by_span(findings, groups, ends), ends.count_of(end) > 0
  require are_sound(ends), are_of_sheath(ends, key)
  claim has_far_end(ends, end, slot)

  spec all = groups.map(group => group.ends)
  no_finding_is_lost(groups)
  spans.every_end_is_grouped(all, ends, end)
  if all.find_where(group => group.count_of(end) > 0) is some(at) {
    spec span = all[at]
    a_clean_group_is_a_span(groups[at].findings, span, slot)
    spans.a_span_joins_the_right_closures(all, ends, key, at)
    spans.a_group_is_of_its_ends(all, ends, at)
  }
}
