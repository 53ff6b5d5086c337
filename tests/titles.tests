// Checks that a sheet under a title is refused at its header, whatever the title holds.
import asbuilt
import grants
import system { FakeDisk }

with Fs, Disk, FileInfo, FileControl = FakeDisk.new()

const header = "closure,sheath,tube,color,name\n"
const sheet = header + "C,F-1,blue,blue,Mill\n"

fn save(path: Str, contents: [u8]) { Fs.write_file("route/{path}", contents) }

// Returns what the user is told about a file beside a good pair, which is nothing if there's a
// report.
fn complaints(text: Str) -> List<Text> {
  save("a.csv", header + "A,F-1,blue,blue,Bank\n")
  save("b.csv", header + "B,F-1,blue,blue,Bank\n")
  save("c.csv", text)
  _ = asbuilt.check_folder(grants.readable("route")) catch e {
    return if e is :bad_sheets(found) { found.map(problem => "{problem}") } else { ["{e}"] }
  }

  []
}

fn expect_header_at(line: Int, text: Str) {
  expect complaints(text)
    == ["\"c.csv\":{line}: this is a sheet's header, so remove what's above it"]
}

test "a sheet is refused at its header, whatever quotes its title has" {
  second = each(`Tested by,"`, `Duct,"2"" HDPE" orange`, "Tested by,Joe")
  expect_header_at(3, "Spliced by,Joe\n{second}\n{sheet}")
  expect_header_at(4, "Splice sheet\n\"Main\nSt\" north\n{sheet}")
}

test "a header under a title may begin with a byte-order mark, or end in a lone CR" {
  expect_header_at(2, "Splice sheet\n\u{feff}sheath,tube,color,name\nF-1,blue,blue,Mill\n")
  expect_header_at(2, "Splice sheet\nsheath,name,tube,color\rF-1,Mill,blue,blue\r")
}
