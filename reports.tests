import ./sheets

// Each sheet is a name and its rows, which start on line 2.
fn report_of(project: [(Str, Str)]) -> Report {
  report_on(
    project.flat_map(
      ((name, rows)) => sheets.parse(name, "sheath,tube,color,name\n{rows}", ',').ends
    )
  )
}

test "a ring of closures that agree is clean" {
  report = report_of([
    ("a", "AB,1,blue,X\nCA,1,red,Y"),
    ("b", "ab,1,blue,X\nBC,1,rose,X"),
    ("c", "BC,1,rose,X\nCA,1,red,Y"),
  ])

  expect report == Report { paired: 3 } and report.is_clean()
}

test "a mismatch is reported once, and in the same way whichever end is read first" {
  a = ("a", "S1,1,blue,X")
  b = ("b", "s1,1,blue,Y")
  report = report_of(each([a, b], [b, a]))
  expect report.mismatches.map(mismatch => "{mismatch}")
    == [`sheath S1, tube blue: "a":2 has X on blue, but "b":2 has Y on blue`]
  expect not report.is_clean()
}

test "sheaths with one end are listed once each, by name" {
  report =
    report_of([("a", "S1,1,blue,X\nS3,1,blue,X\nS3,1,red,Y"), ("b", "S1,1,blue,X\nS2,1,red,")])
  expect report.one_ended.map(sheath => "{sheath}") == [
    `sheath S2 has only one end on file, at "b":3`,
    `sheath S3 has only one end on file, at "a":3`,
  ]

  expect report.paired == 1 and report.mismatches.is_empty() and not report.is_clean()
}

test "a sheath with three ends isn't passed, even if they agree" {
  report = report_of([("c", "S1,1,blue,X"), ("a", "S1,1,blue,X"), ("b", "S1,1,blue,X")])
  expect report.ambiguous.map(sheath => "{sheath}")
    == [`sheath S1 has 3 ends on file, at ["a":2, "b":2, "c":2], so fill in toward to pair them`]
  expect report.paired == 0 and report.one_ended.is_empty() and not report.is_clean()
}

test "a sheath with more than three ends is listed with all of them" {
  count = each(4, 5, 6, 300)
  names = List.filled_by(count, index => "{index.zero_pad(3)}.csv")
  report = report_of(names.map(name => (name[..], "S1,1,blue,X")))
  expect report == Report {
    ambiguous: [Ambiguous { sheath: "S1", places: names.map(sheet => Place { sheet, line: 2 }) }],
  }
}
