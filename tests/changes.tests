// Checks that no sheet is lost when someone changes the folder during the check.
import asbuilt
import io
import system { At, FakeDisk }
import tasks
import ./helpers { check, complaints, header, save, save_good_pair }

with Fs, Disk, FileInfo, FileControl = FakeDisk.new()

// The two sheets in north disagree.
fn save_route() {
  save_good_pair()
  save("north/c.csv", header + "C,F-2,blue,blue,Bank\n")
  save("north/d.csv", header + "D,F-2,blue,blue,Mill\n")
  save("photos/1.jpg", "")
}

// Returns none if the check fails.
fn try_check() -> asbuilt.Report? {
  check() catch _ { none }
}

test "a subfolder that's renamed during the check has its mismatch reported, or fails it" {
  save_route()
  (found, _) = simulate(only: [], () => tasks.all(try_check, () => {
    _ = io.list("route")
    io.rename("route/north", "route/north-done")
  }))

  if found is some(report) {
    expect report.mismatches.map(mismatch => mismatch.sheath) == ["F-2"]
  }
}

type Change =
  | move(from: Text, to: Text)
  | add(Text)
  | rewrite(path: Text, contents: Text)
  | remove(Text)

// Makes its change just before one of the check's listings, counted from 0.
type Meddler { change: Change, listings_left: Int }

Meddler is Fs {
  forward begin, read, write, list, stat_path, prefetch, mkdir, mkdir_above, rename, remove

  fn list_with_stat(edit self, at: At) -> Fs.list_with_stat {
    if @listings_left == 0 {
      make(@change) catch e { panic("the test's change failed: {e}") }
    }

    @listings_left -= 1
    Fs.list_with_stat(at)
  }
}

fn in_route(path: Str) -> Path {
  route: Path = "route"
  route.inside(path) else panic("the test's paths are all relative")
}

fn make(change: Change) {
  match change {
    :move(from, to) => io.rename(in_route(from), in_route(to))
    :add(path) => save(path, "")
    :rewrite(path, contents) => save(path, contents)
    :remove(path) => io.remove(in_route(path))
  }
}

// Tries the change before each listing, and returns none if the check fails.
fn check_during(change: Change) -> asbuilt.Report? {
  save_route()
  save("north/east/e.csv", header + "E,F-3,blue,blue,Farm\n")
  save("office/materials.csv", "item,qty\n")
  save("vault/f.xlsx", "")
  with Fs = Meddler { change, listings_left: each(0..12) } { try_check() }
}

fn expect_every_file(report: asbuilt.Report) {
  expect report.sheets.size == 5 and report.unchecked.size == 1 and report.passed_over.size == 1
  expect report.mismatches.size == 1 and report.one_ended.size == 1
}

test "whatever is moved, and whenever, a report has every file" {
  from = each("north", "north/east", "north/east/e.csv", "a.csv", "office", "vault", "vault/f.xlsx")
  to = each("", "photos/") + each("0-", "z-") + from.replace("/", "-")
  if check_during(:move(from, to)) is some(report) { expect_every_file(report) }
}

test "photos, lock files and hidden files may come and go" {
  change = each<Change>(
    :add("2.jpg"),
    :add("north/2.jpg"),
    :add("photos/2.jpg"),
    :add("photos/day-2/1.jpg"),
    :add("vault/~$f.xlsx"),
    :add("north/.c.csv"),
    :remove("photos/1.jpg"),
    :move("photos", "pictures"),
  )

  report = check_during(change) else panic("the check failed")
  expect_every_file(report)
}

test "a check that missed a subfolder says to try again" {
  save_route()
  with Fs = Meddler { change: :move("north", "north-done"), listings_left: 1 } {
    expect check() fails :folder_changed
  }

  expect "{asbuilt.CheckError.folder_changed}"
    == "the project folder changed during the check, so check it again"
  expect check().mismatches.size == 1
}

// With no subfolders, listing 1 is the one that's made after the sheets are read.
test "a workbook that's added during the check fails it, though a bad sheet is blamed first" {
  save_good_pair()
  has_bad_sheet = each(false, true)
  if has_bad_sheet { save("c.csv", header + "C,F-2,blue,teal,Mill\n") }
  with Fs = Meddler { change: :add("d.xlsx"), listings_left: 1 } {
    if has_bad_sheet {
      expect complaints() == [`"c.csv":2: the color teal isn't a standard color`]
    } else {
      expect check() fails :folder_changed
    }
  }
}

test "a sheet that's rewritten after it's read is checked as it was" {
  save_good_pair()
  change = Change.rewrite("a.csv", header + "A,F-1,blue,blue,Mill\n")
  with Fs = Meddler { change, listings_left: 1 } { expect check().is_clean() }
  expect check().mismatches.size == 1
}
