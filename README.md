# asbuilt
After crews splice a fiber route, the records have to match what's in the ground, or a later repair will cut the wrong customer. This package checks a project's splice records against each other.

- A **closure** is a sealed case in which fibers are spliced, as in a manhole or on a pole. Each closure has a **sheet**, which lists the fibers that enter it.
- A **sheath** is a length of cable. It holds tubes of twelve fibers, and a fiber's color gives its position in its tube.
- A **span** is the stretch of a sheath from one closure to the next. It has an **end** at each of them, on that closure's sheet.
- A **roll** is a deliberate shift of all the positions in a tube, from one end of a span to the other.

The package pairs the two ends of every span, and checks that they name the same fibers in the same positions, unless a roll is recorded. It reports each mismatch with both sheets and lines, and lists the ends that it couldn't pair. It never writes to the project folder.

## Checking a folder
Run these commands from this package's folder. They make a new program in a temporary folder, give it a copy of the sample route, and let it and the package read that.

```sh
asbuilt=$PWD
cd "$(mktemp -d)"
stet new records tool empty
cd records
cp -R "$asbuilt/demo/route" route
echo "  may read route" >>package.stet
stet add "$asbuilt" acme/asbuilt
echo "  may use files.read" >>package.stet
```

Put this in src/main.stet:

```stet
import acme/asbuilt
import grants

fn main() -> u8 {
  report = asbuilt.check_folder(grants.readable("route"))
  for mismatch in report.mismatches { Console.print("{mismatch}") }
  for sheath in report.one_ended { Console.print("{sheath}") }
  for sheath in report.ambiguous { Console.print("{sheath}") }
  for file in report.unchecked { Console.print("{file}") }
  for file in report.passed_over { Console.print("{file}") }
  if report.is_clean() { 0 } else { 1 }
}
```

Then `stet run src/main.stet` prints the sample's two faults:

    sheath F-200, tube blue: "manhole-7.csv":8 has "High School" on green, but "pole-31.csv":4 has "Fire Station" on slate
    sheath D-310 has only one end on file, at "pole-31.csv":5

| A report's field | What it holds |
|-|-|
| `mismatches` | Each place where a span's ends disagree about a fiber, or record rolls that contradict each other |
| `one_ended` | The ends that have no far end on file |
| `ambiguous` | Each group of three or more ends of a sheath, where nothing says which two are a span |
| `unchecked` | The workbooks that weren't exported, the sheets with no fibers, and the files that only may be sheets |
| `passed_over` | The .csv files that were taken for other lists, such as materials |
| `sheets`, `paired` | The sheets that were read, and how many spans were compared |

A report is **clean** if the first four are empty. Read [the limits](#limits) before you trust one.

`check_folder` never reports on just some of a folder's sheets. If any is bad, it fails with `:bad_sheets`, which has the problems of all of them. It can also fail with `:unreadable_folder`, `:no_sheets` or `:folder_changed`.

`stet doc asbuilt.stet` shows each type's fields. The modules `acme/asbuilt/colors` and `acme/asbuilt/rolls` have the arithmetic of colors and rolls. demo/main.stet is a small records tool to start from, which you can try with `stet run demo/main.stet -- demo/route`.

## Writing a sheet
A sheet is a .csv file in UTF-8, in the folder or a subfolder. It has a header, and then a row for each fiber of each sheath that enters the closure. Its separator may be a comma, a semicolon, a tab or a bar, and the header shows which.

    closure,sheath,tube,color,name,roll
    MH-7,F-200,blue,blue,First Bank,+2
    MH-7,F-200,blue,orange,Grain Mill,
    MH-7,F-200,orange,blue,,

| Column | What it holds |
|-|-|
| `closure` (optional) | The name of the sheet's own closure, on any or all of its rows |
| `sheath` | The sheath's name, which is the same at both ends |
| `toward` (optional) | The next closure along the sheath, for one that runs through several |
| `tube` | The tube's color, or its number from 1 up |
| `color` | The fiber's color: blue, orange, green, brown, slate, white, red, black, yellow, violet, rose or aqua, which are positions 1 to 12 |
| `name` | The circuit or customer on the fiber, or a blank for a spare |
| `roll` (optional) | How many places the whole tube shifts from this end to the far end, from -11 to 11, wrapping from 12 to 1. It can be on any of the tube's rows |

Above, First Bank has to be on green at the far end, and Grain Mill on brown. The far end may record the roll as -2, or leave it blank.

Columns may come in any order, and others are ignored. So are case, and spaces around a cell's text. **Name the closure on every sheet,** so that a stray copy can't pass for the far end. The folder is refused if a sheet names two closures, or two sheets name one.

### Sheaths that run through several closures
Where a sheath passes through a closure under one name, list each side with the closure that it runs `toward`:

    closure,sheath,toward,tube,color,name,roll
    MH-1,F-1,CO,blue,blue,First Bank,
    MH-1,F-1,MH-2,blue,blue,Grain Mill,+2
    MH-1,D-310,,blue,blue,First Bank,

A sheet's rows with the same sheath and the same `toward` are one end, so the roll above only applies between MH-1 and MH-2. An end whose `toward` is blank is **plain**.

A sheath whose ends are all plain is one span. Two such ends are compared, one is one-ended, and more are ambiguous. For any other sheath:
- An end at A toward B is compared with the end at B toward A.
- A plain end at B is compared with the end that points toward B. If several do, it and they are ambiguous, and the other spans are still compared.
- Every other end is one-ended. Closures go by the `closure` column, and never by a file's name.

A sheet that uses `toward` has to name its own closure, and can't point toward it. Each sheath on it gives `toward` on all of its rows or on none.

## Other files in the folder
**Other lists** can stay in the folder. A .csv file's header is its first row that isn't blank. If that names none of `sheath`, `tube` and `color`, the file is passed over, even if its other rows are ragged or have stray quotes.

A sheet with other headings, or with none, starts as a list does. So such a file **may be a sheet** if one line has two cells that are each just a fiber color, or if all twelve colors are cells somewhere in it. It's then listed as unchecked instead.

**Workbooks** are the files that end in .xlsx, .xlsm, .xls or .ods, and are never opened. One is listed as unchecked unless its own folder has its **export**, which is a sheet of the same name, apart from the ending and the case. A list is never an export, since the splices may be on another tab.

A report doesn't list photos, drawings or other papers. Nor does it list hidden files and folders, whose names begin with a dot, or a spreadsheet's lock files, whose names begin with `~$`.

## Limits
### What a clean report can miss
- **A sheet with another ending, or with a name that begins with a dot, is left out without a word.** That goes for .xlsb, .numbers, .tsv and .csv.txt, and for `.5 mile.csv`. Check that `sheets` has all that you expect.
- **A sheet with other headings is passed over if it lacks a sheet's colors,** as one with numbered tubes and eleven colors does. Check that `passed_over` has no sheet in it.
- **A header is only read with the separators that its quotes fit.** So `sheath,loss;"dB"` is taken for two cells with a semicolon between them, and its file is passed over unless it has a sheet's colors.
- **An export counts however old it is,** since copying a folder changes its dates. Later edits to the workbook go unchecked, and so do its other tabs.
- **A sheet that names no closure counts as a closure of its own.** A stray copy of it agrees with the original, and can hide a far end that isn't on file.
- **A misspelled heading for `roll`, `closure` or `toward` is ignored without a word,** as any other column is.
- **The two sides of one closure aren't compared with each other,** since a fiber may be cut there.
- **Two ditto marks (`"`) in a column make one cell of all the rows between them.** The sheet is refused if a cell has a line break and as many separators as stand between the header's cells, but a hidden row that's short of cells can go unnoticed.
- **Some changes during a check go unnoticed.** The folder is listed before and after the sheets are read, and the check fails if the paths of its .csv files, links or workbooks differ. That misses a file that's edited or replaced under the same name, one that both listings miss because it's being moved, and any later change.

### What can stop a check, or mislead you
- **A list whose header names `sheath`, `tube` or `color` is refused as a bad sheet.** Rename the column, or move the file out. A list that has a sheet's colors has to be moved out to get a clean report.
- **A list with a later line that names all three is refused,** as a sheet with a title above its header is. Each line is tried by itself with each separator, even inside a quoted note. So `Labels,"print: closure; sheath; tube; color; name"` stops the check, though it wouldn't with commas in the note.
- **Any .csv file is refused if it's empty, isn't UTF-8, or has a header that can't be read.** So is a symbolic link, whatever its name, unless it's hidden.
- **A real note with a line break and a row's worth of separators has to be reworded,** since it looks like ditto marks.
- **Two spans between the same two closures need different sheath names.**
- **A mismatch can show two names that look the same,** as when one has a no-break space between its words.
- **The whole project is held in memory.** 5,000 closures on 864-fiber cable, or 8.6 million rows, took 2 to 4 seconds and 800 MB. Another list takes up to a second for each million rows.

## What's proved, and what's only tested
These are proved for every input:
- Colors convert to their standard positions and back. A roll's reverse undoes it, and a roll never moves a fiber to another tube.
- A report names every .csv file that either listing finds, unless it's hidden. Its unchecked files are just the sheets with no fibers, the workbooks with no export, and the lists that were found to have a sheet's colors.
- There's no report if a sheet is bad, is a link, or is the same file or closure as another, or if a .csv file isn't UTF-8. A folder is only refused for one of those reasons, or because it can't be read, has no sheets, or changed.
- A file is never passed over if no separator can read its header, or if one that can finds `sheath`, `tube` or `color` there. So no good sheet is.
- Once its separator is chosen, a sheet is accepted just when it follows the rules for sheets, and is read as it's written. No row is lost or added.
- Every end is accounted for exactly once, by the rules above, whichever sheet is read first. It's never compared with an end at its own closure, or at a closure other than the one that it points toward.
- Each disagreement between a span's ends is reported exactly once, with both sheets, and nothing else is.
- If a report is clean, every end that was read has a far end. Each of its fibers has the same name in the same tube there, and on the same color unless a roll is recorded.

The compiler also checks that `check_folder` only reads files. The exact rules are in the files that end in `_rules.stet`. The proofs rely on Stet's libraries to list the folder, split CSV, and compare names and files, and they say nothing about a call that panics or runs out of memory.

**It isn't proved that a file that's passed over is really another list.** These are only tested:
- Every file in the folder is found, at any depth, and one that's moved during the check is reported on or fails it.
- The right separator is chosen, and a row of separators isn't taken for a header.
- A header under a title is found, and so are the colors that say a file may be a sheet.
- Names that differ in a digit or a mark count as different, and those that differ only in case don't.
- A bad folder is refused with the right problems.
- A report has the right line numbers, order, wording, count of spans and `toward_sheet`.

The tests compare generated folders with a plain model, and try generated layouts, titles and lists, a failing disk, files that move, and large routes through the built demo. They also run the example above. Run them with `stet test --scripts`, and the proofs with `stet prove`.
