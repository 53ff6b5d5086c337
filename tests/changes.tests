// Checks that no sheet is lost when someone changes the folder during the check.
import asbuilt
import grants
import io
import system { FakeDisk }
import tasks

with Fs, Disk, FileInfo, FileControl = FakeDisk.new()

const header = "closure,sheath,tube,color,name\n"

fn save(path: Str, contents: [u8]) { Fs.write_file("route/{path}", contents) }

// The two sheets in north disagree.
fn save_route() {
  save("a.csv", header + "A,F-1,blue,blue,Bank\n")
  save("b.csv", header + "B,F-1,blue,blue,Bank\n")
  save("north/c.csv", header + "C,F-2,blue,blue,Bank\n")
  save("north/d.csv", header + "D,F-2,blue,blue,Mill\n")
  save("photos/1.jpg", "")
}

// Returns none if the check fails.
fn check() -> asbuilt.Report? {
  asbuilt.check_folder(grants.readable("route")) catch _ { none }
}

test "a subfolder that's renamed during the check has its mismatch reported, or fails it" {
  save_route()
  (found, _) = simulate(only: [], () => tasks.all(check, () => {
    _ = io.list("route")
    io.rename("route/north", "route/north-done")
  }))

  if found is some(report) {
    expect report.mismatches.map(mismatch => mismatch.sheath) == ["F-2"]
  }
}
