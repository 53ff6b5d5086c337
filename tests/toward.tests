// Checks, through whole folders, which uses of the `toward` column are refused.
import asbuilt
import system { FakeDisk }
import ./helpers { check, complaints, save_mid_span_rows }

with Fs, Disk, FileInfo, FileControl = FakeDisk.new()

// Returns nothing if there's a report.
fn problems() -> List<asbuilt.Problem> {
  _ = check() catch :bad_sheets(found) { return found }
  []
}

test "each misuse of toward is refused at its own line" {
  save_mid_span_rows("a.csv", [
    "A,F-1,B,blue,blue,Bank,",
    "A,F-1,,blue,orange,,",
    "A,F-1,b,blue,blue,Mill,",
    "A,F-2,,blue,blue,,",
  ])

  save_mid_span_rows("b.csv", [",F-1,b,blue,blue,Bank,", "B,F-2,,blue,blue,,"])
  save_mid_span_rows("c.csv", [",F-3,,blue,blue,,", ",F-4,A,blue,blue,,", ",F-4,A,blue,orange,,"])
  expect complaints() == [
    `"a.csv":3: this row lacks the toward that its sheath has on line 2`,
    `"a.csv":4: this sheath, tube and color are already on line 2`,
    `"b.csv":2: this row points toward the sheet's own closure`,
    `"c.csv":3: this row gives toward, but the sheet names no closure`,
  ]
}

test "every row that breaks with its sheath's first row is refused, even if that row is bad" {
  save_mid_span_rows("a.csv", [
    "A,F-1,,1,teal,,", "A,f-1,B,1,blue,,", "A,F-1,,1,blue,,", "A,F-1,C,1,blue,,",
  ])
  expect complaints() == [
    `"a.csv":2: the color teal isn't a standard color`,
    `"a.csv":3: this row gives toward, which its sheath lacks on line 2`,
    `"a.csv":5: this row gives toward, which its sheath lacks on line 2`,
  ]
}

test "a row whose cells are out of place says nothing about toward" {
  save_mid_span_rows("a.csv", [",F-1,B,1,blue,Smith, J,", ",F-1,,1,red,,"])
  expect complaints() == [`"a.csv":2: a row has a different number of cells than the header`]
}

test "a sheet that can't be read to its end isn't blamed for naming no closure" {
  save_mid_span_rows("a.csv", [",F-1,B,1,blue,,", `,F-1,B,1,red,"Bank,`, "A,F-1,B,1,rose,,"])
  save_mid_span_rows("b.csv", ["B,F-1,B,1,blue,,", `,F-1,A,1,red,"Bank,`])
  expect complaints() == [
    `"a.csv":3: a quote isn't closed`,
    `"b.csv":2: this row points toward the sheet's own closure`,
    `"b.csv":3: a quote isn't closed`,
  ]
}

// Spellings with the same number name one closure, and a blank cell has 0.
table Spelling | text: Str        | closure: Int {
  empty        | ""               | 0
  spaces       | " \u{a0}"        | 0
  pole         | "Pôle-3"         | 1
  decomposed   | " PO\u{302}LE-3" | 1
  other        | "Pôle3"          | 2
}

data Row { closure: Spelling, is_feeder: Bool, toward: Spelling, is_good: Bool }

// Returns the faults that one row should be refused with.
fn expected_faults(rows: [Row], at: Int) -> List<asbuilt.Fault> {
  row = rows[at]
  gives_toward = row.toward.closure != 0
  named_at = rows.find_where(other => other.closure.closure != 0)
  first = rows.find_where(other => other.is_feeder == row.is_feeder) else panic("it's a row")

  var faults = List<asbuilt.Fault>()
  if named_at is some(named)
      and row.closure.closure != 0
      and row.closure.closure != rows[named].closure.closure {
    faults.push(:different_closure(named + 2))
  } else if not row.is_good {
    faults.push(:bad_color("teal"))
  } else if gives_toward and rows[first].toward.closure == 0 {
    faults.push(:unexpected_toward(first + 2))
  } else if not gives_toward and rows[first].toward.closure != 0 {
    faults.push(:missing_toward(first + 2))
  }

  if named_at is some(named) {
    if row.toward.closure == rows[named].closure.closure { faults.push(:toward_own_closure) }
  } else if rows.find_where(other => other.toward.closure != 0) == at {
    faults.push(:toward_without_closure)
  }

  faults
}

type Rows = List<Row> where it.size <= 6

test "a drawn sheet is refused at just the rows that misuse toward" (drawn: Rows) {
  names_closure = each(true, false)
  rows = drawn.map(row => Row { ..row, closure: if names_closure { row.closure } else { :empty } })
  var lines = List<Text>(), expected = List<asbuilt.Problem>()
  for at, row in rows {
    sheath = if row.is_feeder { "F-1" } else { "D-1" }
    color = if row.is_good { "blue" } else { "teal" }
    lines.push("{row.closure.text},{sheath},{row.toward.text},{at + 1},{color},,")
    for fault in expected_faults(rows, at) {
      expected.push(asbuilt.Problem { sheet: "a.csv", line: at + 2, fault })
    }
  }

  save_mid_span_rows("a.csv", lines.map(line => line[..]))
  expect problems() == expected
}
