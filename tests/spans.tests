// Checks, through whole folders, sheaths that run through several closures under one name.
import asbuilt
import system { FakeDisk }
import ./helpers { check, save, save_mid_span_rows }

with Fs, Disk, FileInfo, FileControl = FakeDisk.new()

fn save_route() {
  save_mid_span_rows("co.csv", ["CO,F-1,MH-1,blue,blue,Bank,"])
  save_mid_span_rows("mh1.csv", ["MH-1,F-1,CO,blue,blue,Bank,", "MH-1,F-1,MH-2,blue,blue,Mill,"])
  save_mid_span_rows("mh2.csv", ["MH-2,F-1,MH-1,blue,blue,Mill,"])
}

fn at(sheet: Str, line: Size) -> asbuilt.Place { asbuilt.Place { sheet, line } }

fn mismatches() -> List<Text> { check().mismatches.map(mismatch => "{mismatch}") }

fn one_ended(place: asbuilt.Place, toward: Text? = none, sheet: Text? = none) -> asbuilt.OneEnded {
  asbuilt.OneEnded { sheath: "F-1", place, toward, toward_sheet: sheet }
}

fn expect_clean(spans: Int) { expect check().is_clean() and check().paired == spans }

test "a sheath that's opened mid-span is compared span by span" {
  save_route()
  expect_clean(2)
  save_mid_span_rows("mh2.csv", ["MH-2,F-1, mh-1 ,blue,blue,Mill,"])
  expect_clean(2)
}

test "a plain end is compared with the one end that points toward it" {
  save_route()
  save_mid_span_rows("co.csv", ["CO,F-1,,blue,blue,Bank,"])
  save_mid_span_rows("mh2.csv", ["MH-2,F-1,,blue,blue,Mill,"])
  expect_clean(2)
}

test "a roll applies to its own span alone" {
  save_route()
  save_mid_span_rows("mh1.csv", ["MH-1,F-1,CO,blue,blue,Bank,0", "MH-1,F-1,MH-2,blue,blue,Mill,+2"])
  save_mid_span_rows("mh2.csv", ["MH-2,F-1,MH-1,blue,green,Mill,"])
  expect_clean(2)

  save_mid_span_rows("mh2.csv", ["MH-2,F-1,MH-1,blue,green,Mill,+2"])
  expect mismatches() == [
    `sheath F-1, tube blue: "mh1.csv":3 records a roll of 2, but "mh2.csv":2 records 2, which isn't its reverse`,
  ]
}

test "an end that doesn't list a fiber is cited at its own first row" {
  save_route()
  save_mid_span_rows("co.csv", ["CO,F-1,MH-1,blue,blue,Shop,"])
  save_mid_span_rows("mh2.csv", [
    "MH-2,F-1,MH-1,blue,blue,Mill,", "MH-2,F-1,MH-1,blue,orange,Farm,",
  ])
  expect mismatches() == [
    `sheath F-1, tube blue: "co.csv":2 has Shop on blue, but "mh1.csv":2 has Bank on blue`,
    `sheath F-1, tube blue: "mh1.csv":3 doesn't list orange, but "mh2.csv":3 has Farm on orange`,
  ]
}

test "mismatches go span by span, in order of path and not of line or of closure" {
  save_mid_span_rows("a.csv", ["M,F-1,A,1,blue,Bank,", "M,F-1,Z,2,blue,Mill,"])
  save_mid_span_rows("b.csv", ["Z,F-1,M,2,blue,,"])
  save_mid_span_rows("c.csv", ["A,F-1,M,1,blue,,"])
  expect check().mismatches.map(found => (found.first, found.second))
    == [(at("a.csv", 3), at("b.csv", 2)), (at("a.csv", 2), at("c.csv", 2))]
}

test "an end is one-ended if its closure has no sheet, or no end that points back" {
  save_route()
  _ = Fs.files.swap_remove("route/mh2.csv")
  expect check().paired == 1
  expect check().one_ended == [one_ended(at("mh1.csv", 3), "MH-2")]

  save_mid_span_rows("mh2.csv", ["MH-2,F-1,MH-3,blue,blue,Mill,"])
  expect check().paired == 1
  expect check().one_ended
    == [one_ended(at("mh1.csv", 3), "MH-2", "mh2.csv"), one_ended(at("mh2.csv", 2), "MH-3")]
  expect check().one_ended.map(found => "{found}") == [
    `sheath F-1 toward MH-2 has only one end on file, at "mh1.csv":3: that closure's sheet, "mh2.csv", lacks the matching end`,
    `sheath F-1 toward MH-3 has only one end on file, at "mh2.csv":2: that closure's sheet is missing, or doesn't name it`,
  ]
}

test "a closure's sheet is found even if it doesn't have the sheath" {
  save_mid_span_rows("a.csv", ["A,F-1,mh-2,blue,blue,Bank,"])
  save_mid_span_rows("b.csv", [",F-2,,blue,blue,,", "MH-2,F-2,,blue,red,,"])
  expect check().one_ended[0] == one_ended(at("a.csv", 2), "mh-2", "b.csv")
}

test "a closure's sheet is found however the closure's name is spelled" {
  save("a.csv", "closure,sheath,toward,tube,color,name\nA,F-1,PÔLE-3,blue,blue,Bank\n")
  save("b.csv", "closure,sheath,toward,tube,color,name\nPôle-3,F-2,,blue,blue,Mill\n")
  expect check().one_ended == [
    one_ended(at("a.csv", 2), "PÔLE-3", "b.csv"),
    asbuilt.OneEnded { sheath: "F-2", place: at("b.csv", 2) },
  ]
}

test "a plain end that several point toward is ambiguous, and other spans are still compared" {
  save_route()
  save_mid_span_rows("mh1.csv", ["MH-1,F-1,,blue,blue,Bank,"])
  save_mid_span_rows("mh2.csv", ["MH-2,F-1,MH-1,blue,blue,Mill,", "MH-2,F-1,MH-3,blue,blue,Mill,"])
  save_mid_span_rows("mh3.csv", ["MH-3,F-1,MH-2,blue,blue,Farm,"])

  report = check()
  expect report.ambiguous.map(found => found.places)
    == [[at("co.csv", 2), at("mh1.csv", 2), at("mh2.csv", 2)]]
  expect report.paired == 1 and report.one_ended.is_empty()
  expect mismatches()
    == [`sheath F-1, tube blue: "mh2.csv":3 has Mill on blue, but "mh3.csv":2 has Farm on blue`]
}

test "ambiguous findings go by their first ends, which may be on one sheet" {
  save_mid_span_rows("a.csv", ["A,F-1,D,blue,blue,,", "A,F-1,C,blue,blue,,"])
  save_mid_span_rows("b.csv", ["B,F-1,C,blue,blue,,"])
  save_mid_span_rows("c.csv", ["C,F-1,,blue,blue,,"])
  save_mid_span_rows("d.csv", ["D,F-1,,blue,blue,,"])
  save_mid_span_rows("e.csv", ["E,F-1,D,blue,blue,,"])
  expect check().ambiguous.map(found => found.places) == [
    [at("a.csv", 2), at("d.csv", 2), at("e.csv", 2)],
    [at("a.csv", 3), at("b.csv", 2), at("c.csv", 2)],
  ]
}

test "a closure never goes by its file's name" {
  save_route()
  save_mid_span_rows("co.csv", [",F-1,,blue,blue,Bank,"])
  save_mid_span_rows("mh2.csv", [",F-1,,blue,blue,Mill,"])
  expect check().paired == 0
  expect check().one_ended == [
    one_ended(at("co.csv", 2)),
    one_ended(at("mh1.csv", 2), "CO"),
    one_ended(at("mh1.csv", 3), "MH-2"),
    one_ended(at("mh2.csv", 2)),
  ]
}

test "a ring may have one name all the way around" {
  save_mid_span_rows("a.csv", ["A,F-1,B,blue,blue,Bank,", "A,F-1,C,blue,blue,Bank,"])
  save_mid_span_rows("b.csv", ["B,F-1,A,blue,blue,Bank,", "B,F-1,C,blue,blue,Bank,"])
  save_mid_span_rows("c.csv", ["C,F-1,A,blue,blue,Bank,", "C,F-1,B,blue,blue,Bank,"])
  expect_clean(3)

  save_mid_span_rows("d.csv", ["D,F-1,A,blue,blue,Bank,"])
  expect check().paired == 3
  expect check().one_ended == [one_ended(at("d.csv", 2), "A", "a.csv")]
}
