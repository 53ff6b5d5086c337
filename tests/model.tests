// Checks whole folders against a plain model of the spec, which shares no code with the package.
import asbuilt
import system { FakeDisk }
import ./helpers { check, save }

with Fs, Disk, FileInfo, FileControl = FakeDisk.new()

const color_names: List<Text> = [
  "blue", "orange", "green", "brown", "slate", "white", "red", "black", "yellow", "violet", "rose",
  "aqua",
]

// One for each closure, in sorted order.
const paths: List<Text> = ["1.csv", "2/1.csv", "3/x/1.csv", "3/x/y/2.csv", "4.csv"]

// There are few of each thing, so that generated rows often meet.
type Closure = a | b | c | d | e

table Sheath | text: Str {
  s1         | "F-1-12"
  s2         | "F-11-2"
}

table Tube | text: Str | number: Int {
  blue     | "blue"    | 1
  orange   | "orange"  | 2
  extra    | "13"      | 13
}

table Name | text: Str {
  bank     | "CKT-1-12"
  mill     | "CKT-11-2"
  spare    | ""
}

type Shift = Int where -11 <= it <= 11
type Index = Int where 0 <= it < 12

data Row {
  closure: Closure,
  sheath: Sheath,
  toward: Closure? = none,
  tube: Tube,
  color: Index,
  name: Name,
  roll: Shift?,
}

fn in_one_end(a: Row, b: Row) -> Bool {
  a.closure == b.closure and a.sheath == b.sheath and a.toward == b.toward
}

fn in_one_tube(a: Row, b: Row) -> Bool { in_one_end(a, b) and a.tube == b.tube }

// Drops a repeated fiber, a second roll or a misused `toward`, which could get a sheet refused.
// sheets.tests and toward.tests have those.
fn made_valid(rows: [Row]) -> List<Row> {
  var kept = List<Row>()
  for row in rows {
    first = kept.first_where(other => other.closure == row.closure and other.sheath == row.sheath)
    if row.toward == row.closure { continue }
    if first is some(other) and (other.toward is none) != (row.toward is none) { continue }
    tube = kept.filter(other => in_one_tube(row, other))
    if tube.any(other => other.color == row.color) { continue }
    has_roll = tube.any(other => other.roll is not none)
    kept.push(Row { ..row, roll: if has_roll { none } else { row.roll } })
  }

  kept
}

fn has_rows(rows: [Row], closure: Closure) -> Bool { rows.any(row => row.closure == closure) }

// If a folder uses `toward`, its sheets name their closures, apart from e's when it needn't.
fn is_named(rows: [Row], closure: Closure) -> Bool {
  rows.any(row => row.toward is not none and (closure != :e or row.closure == :e))
    and has_rows(rows, closure)
}

// Only the closures that are `on_file` get a sheet.
fn check_rows(rows: [Row], on_file: [Closure], file_names: [Text]) -> asbuilt.Report {
  Fs.files.clear()
  for closure in on_file {
    has_name = is_named(rows, closure)
    var text = "sheath,tube,color,name,roll\n"
    if has_name { text.insert(0, "closure,toward,") }
    for row in rows.filter(row => row.closure == closure) {
      if has_name {
        text.add("{closure.name.upper_ascii()},{row.toward?.name else ""},")
      }

      roll = row.roll.map(shift => "{shift}") else ""
      color = color_names[row.color]
      text.add("{row.sheath.text},{row.tube.text},{color},{row.name.text},{roll}\n")
    }

    save(file_names[Int(closure)], text)
  }

  check()
}

// A sheet and a line.
type Place = (Text, Int)

fn place_of(rows: [Row], row: Row, file_names: [Text]) -> Place {
  index = rows.filter(other => other.closure == row.closure).find(row) else panic("it's a row")
  (file_names[Int(row.closure)], index + 2)
}

fn plain(place: asbuilt.Place) -> Place { (place.sheet, place.line) }

// Returns a tube's twelve positions as a roll leaves them, by moving one place at a time.
fn rolled(shift: Int) -> List<Int> {
  var order = List.filled_by(12, index => Int(index))
  for _ in 0..shift { order.push(order.remove(0)) }
  for _ in shift..0 { order.insert(0, order.remove(11)) }
  order
}

// A mismatch's sheath, its tube, and the sheet and line of each end.
data Finding { sheath: Text, tube: Int, places: List<Place> }

Finding is Ordered

fn expected_in_tube(
  rows: [Row],
  near: [Row],
  far: [Row],
  tube: Tube,
  file_names: [Text],
) -> List<Finding> {
  near_tube = near.filter(row => row.tube == tube)
  far_tube = far.filter(row => row.tube == tube)
  near_roll = near_tube.first_where(row => row.roll is not none)
  far_roll = far_tube.first_where(row => row.roll is not none)
  forward = near_roll?.roll else -(far_roll?.roll else 0)

  var pairs = List<(Row, Row)>()
  if near_roll is some(here)
      and far_roll is some(there)
      and rolled(forward + (there.roll else 0)) != rolled(0) {
    pairs.push((here, there))
  } else {
    for color, far_color in rolled(forward) {
      here = near_tube.first_where(row => row.color == color)
      there = far_tube.first_where(row => row.color == far_color)
      if here?.name != there?.name { pairs.push((here else near[0], there else far[0])) }
    }
  }

  pairs.map(((here, there)) => Finding {
    sheath: here.sheath.text,
    tube: tube.number,
    places: [here, there].map(row => place_of(rows, row, file_names)).sorted(),
  })
}

fn finding_of(mismatch: asbuilt.Mismatch) -> Finding {
  places = [mismatch.first, mismatch.second].map(plain)
  Finding { sheath: mismatch.sheath, tube: mismatch.tube, places }
}

// An end goes by its first row. Returns it and the ends that it's compared or listed with.
fn group_of(rows: [Row], ends: [Row], end: Row) -> List<Row> {
  if ends.all(other => other.toward is none) { return ends }
  toward = end.toward else return ends.filter(
    other => other == end or (other.toward == end.closure and is_named(rows, end.closure))
  )

  there = ends.filter(other => other.closure == toward and is_named(rows, toward))
  if there.first_where(other => other.toward is none) is some(plain_end) {
    return group_of(rows, ends, plain_end)
  }

  ends.filter(other => other == end or (there.has(other) and other.toward == end.closure))
}

fn one_ended_finding(rows: [Row], end: Row, file_names: [Text]) -> asbuilt.OneEnded {
  (sheet, line) = place_of(rows, end, file_names)
  var found = asbuilt.OneEnded { sheath: end.sheath.text, place: asbuilt.Place { sheet, line } }
  if end.toward is some(toward) {
    found.toward = toward.name
    if is_named(rows, toward) { found.toward_sheet = file_names[Int(toward)] }
  }

  found
}

fn span_of(found: Finding) -> (Text, Text, Text) {
  (found.sheath, found.places[0].0, found.places[1].0)
}

fn expect_what_the_model_finds(rows: [Row]) {
  file_names = each(paths, paths.reversed())
  var expected = List<Finding>(), paired = 0
  var one_ended = List<asbuilt.OneEnded>(), ambiguous = List<(Text, List<Place>)>()
  for sheath in Sheath.all {
    ends = rows
      .filter(
        row => row.sheath == sheath and rows.first_where(other => in_one_end(row, other)) == row
      )
      .sorted_by(end => place_of(rows, end, file_names))

    for end in ends {
      group = group_of(rows, ends, end)
      if end != group[0] { continue }
      if group.size == 1 { one_ended.push(one_ended_finding(rows, end, file_names)) }
      if group.size > 2 {
        ambiguous.push((sheath.text, group.map(other => place_of(rows, other, file_names))))
      }

      if group.size != 2 { continue }
      paired += 1
      near = rows.filter(row => in_one_end(row, group[0]))
      far = rows.filter(row => in_one_end(row, group[1]))
      for tube in Tube.all {
        expected.append(expected_in_tube(rows, near, far, tube, file_names))
      }
    }
  }

  // A closure with no rows has a blank sheet or none. A folder needs one sheet to get a report.
  has_blanks = each(true, false) or rows.is_empty()
  on_file = Closure.all.filter(closure => has_blanks or has_rows(rows, closure))
  blank = on_file.filter(closure => not has_rows(rows, closure))

  report = check_rows(rows, on_file, file_names)
  expect report.sheets == on_file.map(closure => file_names[Int(closure)]).sorted()
  expect report.unchecked
    == blank
      .map(closure => file_names[Int(closure)])
      .sorted()
      .map(path => asbuilt.Unchecked { path, reason: :no_fibers })
  expect report.mismatches.map(finding_of) == expected.sorted_by(span_of)
  expect report.one_ended == one_ended
  expect report.ambiguous.map(found => (found.sheath, found.places.map(plain))) == ambiguous
  expect report.paired == paired
  expect report.is_clean()
    == (expected.is_empty() and one_ended.is_empty() and ambiguous.is_empty() and blank.is_empty())
}

test "a report agrees with the model, whichever sheet is read first" (generated: List<Row>) {
  // Among few closures a sheath mostly has two ends, and among many it has more.
  closures = each(3, 5)
  rows = generated.map(row => Row { ..row, closure: among(closures, row.closure), toward: none })
  expect_what_the_model_finds(made_valid(rows))
}

fn among(count: Int, closure: Closure) -> Closure { Closure.all[Int(closure) % count] }

test "a report agrees with the model when ends point toward closures" (generated: List<Row>) {
  closures = each(3, 5)
  rows = generated.map(row => Row {
    ..row,
    closure: among(closures, row.closure),
    toward: row.toward.map(toward => among(closures, toward)),
  })

  expect_what_the_model_finds(made_valid(rows))
}

// Each closure lists a different fiber, so that every span has mismatches to be put in order.
test "a report agrees with the model for every way that three closures can list a sheath" {
  var rows = List<Row>()
  for (closure, one, other) in [(Closure.a, Closure.e, Closure.b), (:b, :a, :e), (:e, :b, :a)] {
    towards = each<List<Closure?>>([], [none], [one], [other], [one, other])
    for toward in towards {
      rows.push(Row {
        closure,
        sheath: :s1,
        toward,
        tube: :blue,
        color: Int(closure),
        name: :bank,
        roll: none,
      })
    }
  }

  expect_what_the_model_finds(rows)
}

// What a crew can get wrong on a row.
type Slip = left_out | renamed(Name) | roll_changed(Shift?) | copied_to(Closure)
type Slips = List<(u8, Slip)> where it.size <= 3

// Returns the rows of sheaths that run from closure a to b, and are rolled as `shifts` says.
fn sound_route(fibers: [(Sheath, Tube, Index, Name)], shifts: [Shift; 3]) -> List<Row> {
  near = made_valid(fibers.map(((sheath, tube, color, name)) => {
    Row { closure: :a, sheath, tube, color, name, roll: shifts[Int(tube)] }
  }))

  far = near.map(row => {
    Row { ..row, closure: :b, color: rolled(shifts[Int(row.tube)])[row.color], roll: none }
  })

  near + far.reversed()
}

test "a sound route is clean, and after a few slips its report agrees with the model" (
  fibers: List<(Sheath, Tube, Index, Name)>,
  shifts: [Shift; 3],
  slips: Slips,
) {
  var rows = sound_route(fibers, shifts)
  expect check_rows(rows, [:a, :b], paths).is_clean() == not fibers.is_empty()
  for (pick, slip) in slips {
    if rows.is_empty() { break }
    at = pick % rows.size
    match slip {
      :left_out => _ = rows.remove(at)
      :renamed(name) => rows[at].name = name
      :roll_changed(roll) => rows[at].roll = roll
      :copied_to(closure) => rows.push(Row { ..rows[at], closure })
    }
  }

  expect_what_the_model_finds(made_valid(rows))
}

// Generated rows seldom fill a tube, so this starts from a full one whose ends agree.
test "one wrong name in a rolled tube is one mismatch, wherever it is" {
  shift = each(-11..12)
  wrong = each(0..12)
  recorder = each(Closure.a, Closure.b)
  var text_a = "sheath,tube,color,name,roll\n", text_b = "sheath,tube,color,name,roll\n"
  for color, far_color in rolled(shift) {
    (forward, back) = if recorder == :a { ("{shift}", "") } else { ("", "{-shift}") }
    name = if color == wrong { "wrong" } else { "customer {color}" }
    text_a.add("S1,blue,{color_names[color]},customer {color},{forward}\n")
    text_b.add("S1,blue,{color_names[far_color]},{name},{back}\n")
  }

  save("a.csv", text_a)
  save("b.csv", text_b)
  expect check().mismatches.map(finding_of)
    == [Finding { sheath: "S1", tube: 1, places: [("a.csv", wrong + 2), ("b.csv", wrong + 2)] }]
}
