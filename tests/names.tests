// Checks, through whole folders, which names count as the same. Circuits and sheaths are numbered
// in series, so their names often differ only in a mark or in where it stands.
import asbuilt
import system { FakeDisk }
import ./helpers { check, save }

with Fs, Disk, FileInfo, FileControl = FakeDisk.new()

// Each row is a sheath, a color in the blue tube, and a name.
fn save_fibers(sheet: Str, rows: [(Str, Str, Str)]) {
  lines = rows.map(((sheath, color, name)) => "{quoted(sheath)},blue,{color},{quoted(name)}\n")
  save(sheet, "sheath,tube,color,name\n" + lines.join(""))
}

fn quoted(cell: Str) -> Text { "\"" + cell.replace("\"", "\"\"") + "\"" }

// Returns pairs of names that are nearly the same, with the one that sorts first on the left.
fn near_misses() -> List<(Text, Text)> {
  long = "Feeder ".repeat(100)
  var pairs: List<(Text, Text)> = [
    ("CKT-1-12", "CKT-11-2"),
    ("F-1-12", "F-11-2"),
    ("F-1", "F_1"),
    ("F-01", "F-1"),
    ("01", "1"),
    ("F-1", "F-12"),
    ("F-12", "F-21"),
    ("F  1", "F 1"),
    ("First Bank", "First\u{a0}Bank"),
    ("Cafe", "Café"),
    ("北-1", "南-1"),
    ("{long}1", "{long}2"),
  ]

  // No character is ignored, whatever it is.
  for code in 0x20..0x7f { pairs.push(("F{Char(u8(code))}é", "Fé")) }
  pairs
}

// Returns pairs that differ only in case, in spaces around them, or in how an accent was typed.
fn respellings() -> List<(Text, Text)> {
  [("F-1a", "f-1A"), ("F-1", " F-1\u{a0}"), ("École", "éCOLE"), ("Café", "Cafe\u{301}")]
}

test "fibers with nearly the same name are a mismatch, which spells both as the sheets do" {
  (one, other) = each(near_misses())
  save_fibers("a.csv", [("S1", "red", one)])
  save_fibers("b.csv", [("S1", "red", other)])
  expect check().mismatches.map(mismatch => mismatch.difference) == [
    :fibers(
      asbuilt.Listing { color: :red, name: one },
      asbuilt.Listing { color: :red, name: other },
    ),
  ]
}

test "sheaths with nearly the same name stay apart, on one sheet or on two" {
  (one, other) = each(near_misses())
  if each(true, false) {
    // The colors differ, so that the sheet would still be accepted if the sheaths were merged.
    save_fibers("a.csv", [(one, "red", "Bank"), (other, "rose", "Mill")])
  } else {
    save_fibers("a.csv", [(one, "red", "Bank")])
    save_fibers("b.csv", [(other, "red", "Bank")])
  }

  report = check()
  expect report.one_ended.map(found => found.sheath) == [one, other]
  expect report.paired == 0
}

test "another spelling is the same fiber and the same sheath, on one sheet or on two" {
  (one, other) = each(respellings())
  save_fibers("a.csv", [(one, "red", one), (other, "rose", other)])
  save_fibers("b.csv", [(other, "red", other), (one, "rose", one)])
  expect check() == asbuilt.Report { sheets: ["a.csv", "b.csv"], paired: 1 }
}

test "a fiber's name never passes for a spare" {
  name = each("-", "0", "?", "spare", "n/a")
  save_fibers("a.csv", [("S1", "red", name)])
  save_fibers("b.csv", [("S1", "red", "")])
  expect check().mismatches.size == 1
}
