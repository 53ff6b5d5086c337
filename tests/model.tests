// Checks whole folders against a plain model of the spec, which shares no code with the package.
import asbuilt
import grants
import system { FakeDisk }

with Fs, Disk, FileInfo, FileControl = FakeDisk.new()

const color_names: List<Text> = [
  "blue", "orange", "green", "brown", "slate", "white", "red", "black", "yellow", "violet", "rose",
  "aqua",
]

// There are few of each thing, so that generated rows often meet.
type Closure = a | b | c
type Sheath = s1 | s2
type TubeColor = blue | orange
type Name = bank | mill | spare
type Shift = Int where -11 <= it <= 11
type Index = Int where 0 <= it < 12

data Row {
  closure: Closure,
  sheath: Sheath,
  tube: TubeColor,
  color: Index,
  name: Name,
  roll: Shift?,
}

fn in_one_tube(a: Row, b: Row) -> Bool {
  a.closure == b.closure and a.sheath == b.sheath and a.tube == b.tube
}

// Drops a repeated fiber or a second roll, which could get a sheet refused. sheets.tests has those.
fn made_valid(rows: [Row]) -> List<Row> {
  var kept = List<Row>()
  for row in rows {
    tube = kept.filter(other => in_one_tube(row, other))
    if tube.any(other => other.color == row.color) { continue }
    has_roll = tube.any(other => other.roll is not none)
    kept.push(Row { ..row, roll: if has_roll { none } else { row.roll } })
  }

  kept
}

fn check_rows(rows: [Row], file_names: [Str]) -> asbuilt.Report {
  for closure in Closure.all {
    var text = "sheath,tube,color,name,roll\n"
    for row in rows.filter(row => row.closure == closure) {
      roll = row.roll.map(shift => "{shift}") else ""
      name = if row.name is :spare { "" } else { row.name.name }
      text.add("{row.sheath},{row.tube},{color_names[row.color]},{name},{roll}\n")
    }

    Fs.write_file("route/{file_names[Int(closure)]}", text)
  }

  asbuilt.check_folder(grants.readable("route"))
}

fn line_of(rows: [Row], row: Row) -> Int {
  2 + (rows.filter(other => other.closure == row.closure).find(row) else panic("it's a row"))
}

// Returns a tube's twelve positions as a roll leaves them, by moving one place at a time.
fn rolled(shift: Int) -> List<Int> {
  var order = List.filled_by(12, index => Int(index))
  for _ in 0..shift { order.push(order.remove(0)) }
  for _ in shift..0 { order.insert(0, order.remove(11)) }
  order
}

// A mismatch's sheath, its tube, and the sheet and line of each end.
data Finding { sheath: Text, tube: Int, places: List<(Text, Int)> }

Finding is Ordered

fn expected_in_tube(
  rows: [Row],
  near: [Row],
  far: [Row],
  tube: TubeColor,
  file_names: [Str],
) -> List<Finding> {
  near_tube = near.filter(row => row.tube == tube)
  far_tube = far.filter(row => row.tube == tube)
  near_roll = near_tube.first_where(row => row.roll is not none)
  far_roll = far_tube.first_where(row => row.roll is not none)
  forward = near_roll?.roll else -(far_roll?.roll else 0)

  var pairs = List<(Row, Row)>()
  if near_roll is some(here)
      and far_roll is some(there)
      and rolled(forward + (there.roll else 0)) != rolled(0) {
    pairs.push((here, there))
  } else {
    for color, far_color in rolled(forward) {
      here = near_tube.first_where(row => row.color == color)
      there = far_tube.first_where(row => row.color == far_color)
      if here?.name != there?.name { pairs.push((here else near[0], there else far[0])) }
    }
  }

  pairs.map(((here, there)) => Finding {
    sheath: "{here.sheath}",
    tube: Int(tube) + 1,
    places: [here, there]
      .map(row => (Text(file_names[Int(row.closure)]), line_of(rows, row)))
      .sorted(),
  })
}

fn finding_of(mismatch: asbuilt.Mismatch) -> Finding {
  places = [mismatch.first, mismatch.second].map(place => (place.sheet, Int(place.line)))
  Finding { sheath: mismatch.sheath, tube: mismatch.tube, places }
}

test "a report agrees with the model, whichever sheet is read first" (generated: List<Row>) {
  rows = made_valid(generated)
  file_names = each(["1.csv", "2.csv", "3.csv"], ["3.csv", "2.csv", "1.csv"])
  var expected = List<Finding>(), one_ended = List<Text>(), ambiguous = List<Text>(), paired = 0
  for sheath in Sheath.all {
    ends = Closure.all
      .map(closure => rows.filter(row => row.closure == closure and row.sheath == sheath))
      .filter(end => not end.is_empty())

    if ends.size == 1 { one_ended.push("{sheath}") }
    if ends.size > 2 { ambiguous.push("{sheath}") }
    if ends.size != 2 { continue }
    paired += 1
    for tube in TubeColor.all {
      expected.append(expected_in_tube(rows, ends[0], ends[1], tube, file_names))
    }
  }

  report = check_rows(rows, file_names)
  expect report.mismatches.map(finding_of).sorted() == expected.sorted()
  expect report.one_ended.map(found => found.sheath) == one_ended
  expect report.ambiguous.map(found => found.sheath) == ambiguous
  expect report.paired == paired
}

// Generated rows seldom agree, so this starts from a full tube whose ends do.
test "one wrong name in a rolled tube is one mismatch, wherever it is" {
  shift = each(-11..12)
  wrong = each(0..12)
  recorder = each(Closure.a, Closure.b)
  var text_a = "sheath,tube,color,name,roll\n", text_b = "sheath,tube,color,name,roll\n"
  for color, far_color in rolled(shift) {
    (forward, back) = if recorder == :a { ("{shift}", "") } else { ("", "{-shift}") }
    name = if color == wrong { "wrong" } else { "customer {color}" }
    text_a.add("S1,blue,{color_names[color]},customer {color},{forward}\n")
    text_b.add("S1,blue,{color_names[far_color]},{name},{back}\n")
  }

  Fs.write_file("route/a.csv", text_a)
  Fs.write_file("route/b.csv", text_b)
  expect asbuilt.check_folder(grants.readable("route")).mismatches.map(finding_of)
    == [Finding { sheath: "S1", tube: 1, places: [("a.csv", wrong + 2), ("b.csv", wrong + 2)] }]
}
