# asbuilt
Checks a project folder of closure splice sheets. It pairs the two ends of every sheath, span by span where it runs through several closures, and checks that they name the same fibers in the same positions, unless a roll is recorded. It returns each mismatch with both sheets and lines, and lists the ends that have no far end on file.

## Using it
Add the package with `stet add DIR acme/asbuilt`, where DIR is this folder. In your package.stet, put `may use files.read` under its entry, and `may read route` in your program's limits.

```stet
import acme/asbuilt
import grants

fn main() -> u8 {
  report = asbuilt.check_folder(grants.readable("route"))
  for mismatch in report.mismatches { Console.print("{mismatch}") }
  for sheath in report.one_ended { Console.print("{sheath}") }
  for sheath in report.ambiguous { Console.print("{sheath}") }
  for file in report.unchecked { Console.print("{file}") }
  for file in report.passed_over { Console.print("{file}") }
  if report.is_clean() { 0 } else { 1 }
}
```

With a copy of demo/route as the folder, that prints:

    sheath F-200, tube blue: "manhole-7.csv":8 has "High School" on green, but "pole-31.csv":4 has "Fire Station" on slate
    sheath D-310 has only one end on file, at "pole-31.csv":5

demo/main.stet is a small records tool to start from. Run it with `stet run demo/main.stet -- demo/route`.

| A report's field | What it holds |
|-|-|
| `mismatches` | Each has its `sheath` and `tube`, the `sheet` and `line` of its `first` and `second` ends, and the `difference`: two `:fibers` that should be the same, or two `:rolls` that contradict each other |
| `one_ended` | The ends with nothing to compare them with. Each has its `sheath` and `place`, the closure that it points `toward`, if any, and `toward_sheet`, the path of that closure's sheet, if there is one |
| `ambiguous` | Each has the `places` of three or more ends of a `sheath`, which weren't compared since nothing says which two are a span |
| `unchecked` | The files that gave nothing to compare, in order of `path`. The `reason` is `:workbook`, `:no_fibers` or `:may_be_sheet`. A report with any of these isn't clean |
| `passed_over` | The .csv files that were taken for other lists, in order of `path`. They leave a report clean |
| `sheets`, `paired` | The sheets that were read, and how many spans were compared |

`check_folder` never reports on just some of a folder's sheets. It fails with `:unreadable_folder`, with `:folder_changed`, with `:no_sheets`, or with `:bad_sheets`, which lists the problems of all the sheets that can't be read or that name another sheet's closure.

The modules `acme/asbuilt/colors` and `acme/asbuilt/rolls` have the arithmetic: `colors.position_of("slate")` is 5, `colors.name_at(5)` is "slate", and a `Roll` has `apply` and `reverse`.

## Sheets
Each closure has one CSV file in UTF-8, in the folder or a subfolder, with a row for each fiber of each sheath that enters it.

    closure,sheath,tube,color,name,roll
    MH-7,F-200,blue,blue,First Bank,+2
    MH-7,F-200,blue,orange,Grain Mill,
    MH-7,F-200,orange,blue,,

| Column | What it holds |
|-|-|
| `closure` | The name of the sheet's own closure, on any or all of its rows. A blank cell says nothing, and a row that differs from the first name is refused. The column is optional |
| `sheath` | The sheath's name, which is the same at both ends |
| `toward` | The next closure along the sheath, for one that's opened mid-span. The column is optional |
| `tube` | The tube's color, or its number from 1 up, for cables with more than 12 |
| `color` | The fiber's color: blue, orange, green, brown, slate, white, red, black, yellow, violet, rose or aqua, which are positions 1 to 12 |
| `name` | The circuit or customer on the fiber. It's blank for a spare |
| `roll` | How many places the **whole tube** shifts from this end to the far end, from -11 to 11, wrapping from 12 to 1. Put it on any of the tube's rows. The column is optional |

Above, First Bank has to be on green at the far end, and Grain Mill on brown. The far end may record the roll as -2, or leave it blank.

If sheets name the same closure, the folder is refused, whether or not their rows are alike. Each but the one whose path sorts first gets a problem, at the line where it first gives the name.

**A sheet that names no closure counts as a closure of its own,** since a sound route of two closures can have identical sheets. So a stray copy of such a sheet agrees with its original, and can hide a far end that isn't on file. Name the closure on every sheet to rule that out.

Columns may come in any order, and others are ignored. So are case, and spaces around a cell's text.

Two ditto marks (`"`) typed in a column make one quoted cell of all that's between them, which would hide rows. So a row, even the header, is refused with `:joined_rows` if one of its cells has both a line break and at least as many of the sheet's separators as stand between the header's cells. Other notes of several lines are accepted. The limit cuts both ways: **a real note with a line break and that many separators has to be reworded, and a hidden row that's short of cells can still go unnoticed.**

## Sheaths that run through several closures
Where a sheath passes through a closure under one name, list each side with the closure that it runs `toward`:

    closure,sheath,toward,tube,color,name,roll
    MH-1,F-1,CO,blue,blue,First Bank,
    MH-1,F-1,MH-2,blue,blue,Grain Mill,+2
    MH-1,D-310,,blue,blue,First Bank,

A sheet's rows with the same sheath and the same `toward` are one end, and may be mingled with other rows. An end whose `toward` is blank is *plain*. Repeated fibers and rolls are judged within an end, so the roll above only applies between MH-1 and MH-2.

A sheath whose ends are all plain is one span. Two such ends are compared, one is one-ended, and more are ambiguous. For any other sheath:
- An end at A toward B is compared with the end at B toward A.
- A plain end at B is compared with the end that points toward B, if there's just one. If there are several, it and they are listed together as ambiguous, and the other spans are still compared.
- Every other end is one-ended. Closures go by the `closure` column alone, and never by a file's name.

Within a sheath, mismatches go span by span, by the first end's path and then the second's. The other findings go by path and then line.

| A sheet is refused at | With the fault |
|-|-|
| Each row that lacks `toward` when its sheath's first row has it, or the reverse | `:missing_toward` or `:unexpected_toward`, with the first row's line |
| Each row that points toward the sheet's own closure | `:toward_own_closure` |
| The first row that gives `toward`, if the sheet names no closure | `:toward_without_closure` |

There are two limits:
- **The two sides of one closure aren't compared with each other,** since a fiber may be cut there.
- **Two spans between the same two closures still need different sheath names.**

## Other CSV files
A materials list, crew contacts or pole locations can stay in the folder. A file's header is its first row that isn't blank, and if that names none of `sheath`, `tube` and `color`, the file is passed over. Other headings, even `name` or `closure`, don't make it a sheet. It gets no problem, even if its other rows are ragged or have stray inch marks. It's listed in `passed_over` and not among the `sheets`, and doesn't keep the report from being clean.

A sheet with no header, or with other headings, starts as a list does. So a file that would be passed over *may be a sheet* if one line has two cells that are each just a fiber color, or if all twelve colors are cells somewhere in it. Each line is taken by itself, with commas, semicolons, tabs or bars, ignoring case and the spaces around a cell. Such a file is listed as unchecked instead, with `:may_be_sheet`, and the report isn't clean.

There are some limits:
- **A sheet with other headings that misses that rule is only listed as passed over,** as one with numbered tubes and eleven colors is. The report can still be clean, so read that list.
- **A list that meets the rule has to be moved out** to get a clean report.
- **A list whose header names one of those three columns still stops the check,** as a materials list with a `color` column does. Rename the column, or move the file out.
- So does a file that's empty, isn't UTF-8, has a misplaced quote or a lone CR in its header, or is a symbolic link. Any .csv file with a zero byte counts as not UTF-8, which catches UTF-16 with no byte-order mark.
- **So does a list with a later line that names all three columns,** even inside a quoted note. It's taken for a sheet with a title above its header, and gets one problem, `:header_under_title`, at the first such line. Each line is taken by itself, whatever comes before it. A lone CR ends a line too, and a byte-order mark may begin one.
- A file that's passed over, or that only may be a sheet, isn't a workbook's export, since the splices may be on another tab. So materials.xlsx is listed as unchecked, even beside materials.csv.

## Unchecked files
A file whose name ends in .xlsx, .xlsm, .xls or .ods, in any case, is never opened. It's listed as a `:workbook`, with a message that says to save it as CSV UTF-8. It isn't listed if its own folder has a sheet of the same name, apart from the ending and the case, since that's its export. Nor is it if it's hidden, or if its name begins with `~$`, as a spreadsheet's lock file does.

**An export counts however old it is,** since copying a folder changes its dates. So a workbook that was edited after it was exported, or that has other tabs, can still get a clean report.

A sheet with a good header and no fiber rows is listed with `:no_fibers`. It still counts among the `sheets` that were read.

Photos, drawings and other files are left out. A folder with no .csv sheet fails with `:no_sheets`, even if it has workbooks or other lists.

## Changes during a check
The folder is listed before the sheets are read, and again afterward. If the two listings differ in the path of any .csv file, link or workbook, as when a subfolder of sheets is renamed, the check fails with `:folder_changed`. A sheet that's gone when its turn comes fails it as unreadable. Photos, hidden files and other papers may come and go.

These can still go unnoticed:
- **A file that's edited or replaced under the same name.** It's checked as it was when it was read.
- **A file or subfolder that both listings miss,** because it's moved during each of them, or is only there between them.
- **A change that's made after the second listing has looked at that place.**

## What's proved, and what's tested
Proved, for every input:
- The colors are in the standard order, and converting a color's name to its position and back returns the original.
- A roll and then its reverse leave every position where it started, and a roll never moves a fiber to another tube.
- Every .csv file that either listing of the folder finds is in a report's sheets, unchecked files or passed-over files, unless it's hidden. If one of the sheets is bad or can't be read, or is a symbolic link, or is the same file as another sheet, or names the same closure as another, there's no report. Nor is there if a .csv file isn't UTF-8 or has a zero byte.
- A folder is only refused for one of those reasons, or because it can't be listed, has no sheets, or has different .csv files, links or workbooks in its two listings.
- A file is never passed over as another list if its first row that isn't blank, read as UTF-8, has the heading `sheath`, `tube` or `color`. Nor is one that's empty, or whose first row is bad CSV whichever separator is tried. A file that's passed over, or that only may be a sheet, adds no sheet, end or closure to what's checked.
- A sheet that's accepted is read as it's written. Each row's fiber, with its name, tube, color and any roll, goes to the end for that row's sheath and `toward`. Only blank rows are skipped, and nothing is added. If any row names a closure, that's the closure of the sheet and of all its ends.
- Once its separator is chosen, a sheet is accepted just when it's good, however long it is. It has to be valid CSV, with a header that names each column once, though `closure`, `toward` and `roll` may be left out. No row may have a bad cell or the wrong number of cells, repeat a fiber of its end, contradict its tube's roll there, or name a second closure. Neither a row nor the header may have a cell with a line break and a row's worth of separators. A sheath has to give `toward` on all its rows or on none, and a row may only give it if the sheet names its closure and the row points toward another.
- Every end that was read is accounted for exactly once, however many there are, and whichever sheet was read first. It's compared with one other end, or listed as one-ended or as ambiguous, just as the rules above say. So a sheath with no `toward` is always taken as one span.
- An end that points toward a closure is never compared with an end at any other closure, and the two sides of one closure are never compared.
- Each disagreement between a span's two ends is reported exactly once, with both sheets, and nothing else is. Taking the ends in the other order finds the same disagreements. If the ends record rolls that contradict each other, that's reported in place of the tube's fibers.
- A report's unchecked files are just the sheets with no fibers, the workbooks that the rules above list, and the files that were found to have a sheet's colors. If there are any, it isn't clean. Its passed-over files are just the other lists. Finding the colors is only tested.
- If a report is clean, every end that was read is in a span with two ends. Every fiber at either end has its name in the same tube at the other, and on the same color unless that tube has a recorded roll.

**It isn't proved that a file that's passed over is really another list.** If a sheet is taken for one, none of this covers its fibers, and the report can still be clean. So check that a report's `passed_over` has no sheet in it.

The rules behind the proofs are in the files that end in `_rules.stet`. The compiler checks that `check_folder` only reads files, and the grant that it takes can't write.

The proofs rely on Stet's libraries to list the folder, to say which names are the same file, to split a path at its last slash or dot, to split CSV into cells, to trim them, and to say which names differ only in case. They say nothing about a call that panics or runs out of memory. These are only tested:
- That every file in the folder is found, at any depth, and that one that's moved during the check is reported on or fails it.
- That names which differ in a hyphen, a digit or any other mark count as different, and those which differ only in case don't.
- Choosing a sheet's separator.
- That the line numbers in a report are those of the right rows.
- Noticing a sheet's header under a title, and telling a row of separators from a header. Apart from those two checks, it's proved that a file is passed over if its header can be read and names none of the three columns.
- Finding the colors that say a file may be a sheet.
- Which problems a bad folder is refused with.
- That a one-ended finding's `toward_sheet` is that closure's sheet.
- The order of the findings and of the unchecked and passed-over files, the count in `paired`, the wording of messages, and the demo.

The tests include generated folders with and without `toward`, which are compared with a plain model and read in both orders, generated mixes of closure names, of misused `toward` and of workbooks, generated sheets and other lists in many layouts, generated titles, ditto marks and lists with colors, files that are moved before each listing, a failing disk, a sheath through 2,000 closures, and a report of 259,200 mismatches from the built demo.

The whole project is held in memory. 5,000 closures on 864-fiber cable, or 8.6 million rows, took 2 seconds and 800 MB. As one sheath with `toward` on every row, they took 3.5 seconds and the same memory. Another list is searched to its end for a sheet's header and colors, which took under half a second for each million rows, or about a second if it has the words `sheath`, `tube` and `color`. Listing 100,000 photos twice took under half a second.
