// Checks that quotes typed as ditto marks never hide a row.
import asbuilt
import grants
import system { FakeDisk }

with Fs, Disk, FileInfo, FileControl = FakeDisk.new()

const header = "closure,sheath,tube,color,name,notes\n"

fn save(path: Str, contents: [u8]) { Fs.write_file("route/{path}", contents) }

fn check() -> asbuilt.Report { asbuilt.check_folder(grants.readable("route")) }

// Returns nothing if there's a report.
fn complaints() -> List<Text> {
  _ = check() catch e {
    return if e is :bad_sheets(found) { found.map(problem => "{problem}") } else { ["{e}"] }
  }

  []
}

fn joined_at(path: Str, line: Int) -> Text {
  "\"{path}\":{line}: a stray quote may have joined rows into one cell"
}

test "two ditto marks at both ends don't hide a mismatch" {
  save("a.csv", header + "A,F-1,blue,blue,Bank,\"\nA,F-1,blue,orange,School,\"\n")
  save("b.csv", header + "B,F-1,blue,blue,Bank,\"\nB,F-1,blue,orange,Fire Station,\"\n")
  expect complaints() == [joined_at("a.csv", 2), joined_at("b.csv", 2)]
}

test "a real note of two lines is accepted" {
  save("a.csv", header + "A,F-1,blue,blue,Bank,\"Respliced, tested,\nsee photo\"\n")
  save("b.csv", header + "B,F-1,blue,blue,Bank,\"Respliced, tested,\nsee photo\"\n")
  expect check().is_clean()
}
