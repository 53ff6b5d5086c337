import ./kinds { separator_of }
import ./tests/helpers { Separator, mid_span_header }

const roll_header = "sheath,tube,color,name,roll\n"

fn sheet_in(text: Str) -> Sheet { parse("a.csv", text, separator_of(text)) }

// Returns what the user is told about a sheet, which is nothing if it's good.
fn problems_in(text: Str) -> List<Text> {
  _ = sheet_in(text) catch e { return e.problems.map(problem => "{problem}") }
  []
}

test "rows are gathered by sheath, with their lines" {
  ends =
    sheet_in(roll_header + "S1,blue,green,Bank,\nS2,14,aqua,,-2\n\ns1,orange,blue,Mill,\n").ends
  expect ends == [
    End {
      sheath: "S1",
      place: Place { sheet: "a.csv", line: 2 },
      fibers: Map.of_pairs([
        (Slot { tube: 1, position: 3 }, Fiber { name: "Bank", line: 2 }),
        (Slot { tube: 2, position: 1 }, Fiber { name: "Mill", line: 5 }),
      ]),
    },
    End {
      sheath: "S2",
      place: Place { sheet: "a.csv", line: 3 },
      fibers: Map.of_pairs([(Slot { tube: 14, position: 12 }, Fiber { name: "", line: 3 })]),
      rolls: Map.of_pairs([(14, RecordedRoll { roll: Roll { shift: -2 }, line: 3 })]),
    },
  ]
}

test "a sheet is read however a spreadsheet saved it" {
  text = each(
    "\u{feff}sheath,tube,color,name\r\nS1,blue,green,\"Smith, J\"\r\n,,,\r\n",
    "sheath;tube;color;name\nS1;1;green;Smith, J",
    "sheath\ttube\tcolor\tname\nS1\tblue\tgreen\tSmith, J\n  \n",
    "Name , COLOR,Notes,Notes,Tube,Sheath\n\"Smith, J\",Green\u{a0},\"two\nlines\",, BLUE, S1 \n",
  )

  expect sheet_in(text) == sheet_in(roll_header + `S1,blue,green,"Smith, J",`)
}

test "marks in the cells aren't mistaken for the separator" {
  text = each(
    "sheath|tube|color|note|name\n  \nS1|1|blue||\nS1|2|blue|\"\t\n\tBank\"|\n",
    "sheath;tube;color;name\n  \nS1;1;blue;Smith, J\nS1;2;blue;Jones, K\n",
    "sheath;tube;color;name;address, name\nS1;1;blue;Bank;\n",
  )

  expect problems_in(text).is_empty()
}

test "lines are counted past blank rows and line breaks in cells" {
  text = ",,,,\nsheath,tube,color,name,notes\nS1,blue,blue,A,\"two\nlines\"\nS1,blue,teal,B,\n"
  expect problems_in(text) == [`"a.csv":5: the color teal isn't a standard color`]
}

test "a roll may be repeated on the rows of its tube" {
  ends = sheet_in(roll_header + "S1,1,blue,A,\nS1,1,red,B,+3\nS1,1,rose,C,3\nS1,1,aqua,D,-9\n").ends
  expect ends[0].rolls == Map.of_pairs([(1, RecordedRoll { roll: Roll { shift: 3 }, line: 3 })])
}

test "a sheet's closure is the first name that it gives, on any or all of its rows" {
  last = each("", "MH-7", "mh-7")
  text = "sheath,tube,color,name, Closure\nS1,1,blue,A, \nS1,2,blue,B, MH-7\nS1,3,blue,C,{last}"
  expect sheet_in(text).closure
    == Closure { name: "MH-7", place: Place { sheet: "a.csv", line: 3 } }
  expect sheet_in(roll_header + "S1,1,blue,A,").closure is none
}

test "each row that differs from the first closure is refused, unless its cells are out of place" {
  rows = """
    sheath,tube,color,name,closure
    S1,1,blue,Smith, J,MH-7
    S1,2,blue,A,MH-7
    S1,3,blue,B,MH-8
    S1,4,blue,C,MH-8
    S1,5,blue,D,MH-7
    ,,,,MH-7
    """

  expect problems_in(rows) == [
    `"a.csv":2: a row has a different number of cells than the header`,
    `"a.csv":4: this sheet names a different closure on line 3`,
    `"a.csv":5: this sheet names a different closure on line 3`,
    `"a.csv":7: the sheath is blank`,
  ]
}

test "rows with the same sheath and toward are one end, with fibers and rolls of its own" {
  rows = """
    ,S1,CO,1,blue,Bank,0
    ,S1,MH-2,1,blue,Mill,2
    MH-1,S2, ,1,blue,Farm,
    ,s1, co ,1,red,Shop,
    """

  ends = sheet_in(mid_span_header + rows).ends
  expect ends.map(end => (end.sheath, end.toward, end.place.line))
    == [("S1", "CO", 2), ("S1", "MH-2", 3), ("S2", none, 4)]
  expect ends.map(end => end.fibers.map((_, fiber) => fiber.line)) == [[2, 5], [3], [4]]
  expect ends.map(end => end.rolls.get(1)?.roll.shift) == [0, 2, none]
  expect ends.all(end => end.closure == "MH-1")
}

test "a fiber or a roll is only refused for clashing with its own end" {
  rows = "A,S1,B,1,blue,,1\nA,S1,C,1,blue,,2\nA,S1,c,1,blue,,\nA,S1,b,1,red,,2"
  expect problems_in(mid_span_header + rows) == [
    `"a.csv":4: this sheath, tube and color are already on line 3`,
    `"a.csv":5: this tube has a different roll on line 2`,
  ]
}

test "a header needs each of its columns once" {
  expect problems_in("") == [`"a.csv":1: there's no sheath column`]
  expect problems_in("\nsheath,tube,color\n") == [`"a.csv":2: there's no name column`]
  expect problems_in("sheath,tube,color,name,roll,Roll\n")
    == [`"a.csv":1: there's more than one roll column`]
  expect problems_in("closure,sheath,tube,color,name,Closure\n")
    == [`"a.csv":1: there's more than one closure column`]
  expect problems_in("toward,sheath,tube,color,name, TOWARD\n")
    == [`"a.csv":1: there's more than one toward column`]
  expect problems_in("sheath;tube;name\n") == [`"a.csv":1: there's no color column`]
  expect problems_in(`"pole";"height"`) == [`"a.csv":1: there's no sheath column`]
  expect sheet_in(roll_header).ends.is_empty()
}

test "marks in the cells don't get the wrong column blamed" {
  text = "sheath|tube|colour|name\nS1|1|blue|Smith, J|\nS1|2|blue|Jones, K|\n"
  expect problems_in(text) == [`"a.csv":1: there's no color column`]
}

test "every bad row is reported" {
  rows = """
    S1,blue,blue,A,2
    ,blue,red,B,
    S1,0,red,B,
    S1,99999999999999999999,red,B,
    S1,blue,7,B,
    S1,blue,red,B,12
    S1,blue,red,B,yes
    s1,1,BLUE,C,
    S1,blue,red,B,3
    S1,blue,rose,Smith, J,
    S1,blue,rose
    S1,blue,aqua,"B,
    """

  expect problems_in(roll_header + rows) == [
    `"a.csv":3: the sheath is blank`,
    `"a.csv":4: the tube 0 isn't a standard color or a number from 1 up`,
    `"a.csv":5: the tube 99999999999999999999 isn't a standard color or a number from 1 up`,
    `"a.csv":6: the color 7 isn't a standard color`,
    `"a.csv":7: the roll 12 isn't a whole number from -11 to 11`,
    `"a.csv":8: the roll yes isn't a whole number from -11 to 11`,
    `"a.csv":9: this sheath, tube and color are already on line 2`,
    `"a.csv":10: this tube has a different roll on line 2`,
    `"a.csv":11: a row has a different number of cells than the header`,
    `"a.csv":12: a row has a different number of cells than the header`,
    `"a.csv":13: a quote isn't closed`,
  ]
}

test "a long sheet has all of its bad rows reported" {
  found = problems_in(roll_header + "S1,blue,teal,A,\n".repeat(1200))
  expect found.size == 1200
  expect found.last() == `"a.csv":1201: the color teal isn't a standard color`
}

// The proofs don't cover the choice of separator, the line numbers, or the reason for a refusal.
// So these tests write sheets in many layouts, and read them back.
pub type Piece = word | digit | quote | line_break | mark(Separator)
type Gap = empty_line | empty_cells | spaces
data Written { gap: Gap?, name: List<Piece>, note: List<Piece> }

pub fn spelled(pieces: [Piece]) -> Text {
  texts = pieces.map(piece => match piece {
    :word => Text("Bank")
    :digit => "7"
    :quote => "\""
    :line_break => "\n"
    :mark(separator) => separator.text
  })

  texts.join("")
}

// Quotes only the cells that need it, as a spreadsheet does.
pub fn csv_row(cells: [Text], separator: Str) -> Text {
  written = cells.map(cell => {
    needs_quotes = cell.contains(separator) or cell.has('"') or cell.has('\n')
    if needs_quotes { "\"" + cell.replace("\"", "\"\"") + "\"" } else { cell }
  })

  written.join(separator)
}

// Returns a sheet's text, the fibers that were written on it, and the lines of the rows that look
// joined.
fn written_sheet(
  headings: [Text],
  rows: [Written],
  is_reversed: Bool,
) -> (Text, List<Fiber>, List<Size>) {
  separator = each(Separator.all).text
  line_end = each("\n", "\r\n")
  var text = "", fibers = List<Fiber>(), joined = List<Size>()
  for index in 0..=rows.size {
    var cells: List<Text> = copy headings
    if rows.get(index - 1) is some(row) {
      if row.gap is some(gap) {
        text.add(match gap {
          :empty_line => Text("")
          :empty_cells => separator.repeat(4)
          :spaces => "  "
        })

        text.add(line_end)
      }

      name = spelled(row.name)
      cells = ["S1", "{index}", "blue", spelled(row.note), name]
      line = text.count("\n") + 1
      fibers.push(Fiber { name: name.trim(), line })
      if cells.any(cell => cell.has('\n') and cell.count(separator) >= 4) { joined.push(line) }
    }

    if is_reversed { cells.reverse() }
    text.add(csv_row(cells, separator) + line_end)
  }

  (text, fibers, joined)
}

const good_headings: List<Text> = ["sheath", "tube", "color", "note", "name"]

test "a good sheet is read in any layout, and each fiber has the line that its row starts on" (
  rows: List<Written>,
  is_reversed: Bool,
) {
  (text, fibers, joined) = written_sheet(good_headings, rows, is_reversed)
  expect problems_in(text) == joined.map(line => "\"a.csv\":{line}: {Fault.joined_rows}")
  if joined.is_empty() {
    expect sheet_in(text).ends.flat_map(end => end.fibers.values()) == fibers
  }
}

test "a bad header is refused for what's wrong with it, in any layout" (
  rows: List<Written>,
  is_reversed: Bool,
) {
  heading = each("sheath", "tube", "color", "name")
  (from, to, complaint) = each(
    (heading, "other", "there's no {heading} column"),
    ("note", heading, "there's more than one {heading} column"),
  )

  (text, _, _) = written_sheet(good_headings.map(cell => cell.replace(from, to)), rows, is_reversed)
  expect problems_in(text) == ["\"a.csv\":1: {complaint}"]
}
