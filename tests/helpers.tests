// What the tests share. The project folder is route/, on a fake disk.
import asbuilt
import grants
import system { FakeDisk }

with Fs, Disk, FileInfo, FileControl = FakeDisk.new()

pub const header = "closure,sheath,tube,color,name\n"
pub const mid_span_header = "closure,sheath,toward,tube,color,name,roll\n"

pub table Separator | text: Str {
  comma             | ","
  semicolon         | ";"
  tab               | "\t"
  bar               | "|"
}

pub fn save(path: Str, contents: [u8]) { Fs.write_file("route/{path}", contents) }

// Saves a sheet under `header`. The first row is on line 2.
pub fn save_rows(path: Str, rows: [Str]) { save(path, header + rows.join("\n")) }

// The same, under `mid_span_header`.
pub fn save_mid_span_rows(path: Str, rows: [Str]) { save(path, mid_span_header + rows.join("\n")) }

// Saves the two ends of one span, which agree.
pub fn save_good_pair() {
  save("a.csv", header + "A,F-1,blue,blue,Bank\n")
  save("b.csv", header + "B,F-1,blue,blue,Bank\n")
}

pub fn check() -> asbuilt.Report { asbuilt.check_folder(grants.readable("route")) }

// Returns what the user is told when the folder is refused, which is nothing if there's a report.
pub fn complaints() -> List<Text> {
  _ = check() catch e {
    return if e is :bad_sheets(found) { found.map(problem => "{problem}") } else { ["{e}"] }
  }

  []
}
