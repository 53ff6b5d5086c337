# Notes

## Open questions
There are none.

## Rules that must always hold
1. If the two ends of a span disagree about a fiber, and no recorded roll explains it, I'm told, with both sheets and lines. I'm told once, whichever end is read first. If they agree, I'm not told.
2. No sheath goes unchecked without my being told. Every .csv file that isn't hidden is in a report's sheets, unchecked files or passed-over files, or else the check fails. Every end on those sheets is accounted for exactly once, whichever sheet is read first: compared with one other end, one-ended, or ambiguous.
3. A color name turns into its position from 1 to 12 in the standard order, and back into the same name.
4. A roll and then its reverse leave every position where it started, and a roll never moves a fiber to another tube.
5. Nothing in my project folder is ever written to.
6. Two sheets that name the same closure are never taken for the two ends of a sheath.
7. An end that points toward a closure is never compared with an end at any other closure.
8. A report is never clean while the folder has a sheet with no fibers, a file that may be a sheet, or a workbook that wasn't exported, apart from hidden ones and lock files.
9. A file is never passed over if its header names `sheath`, `tube` or `color` when it's read with a separator that its quotes fit. Nor is it if a later line names all three, whatever comes before that line. It's read as a sheet, or refused.
10. Putting another list in the folder, such as materials or crew contacts, changes none of its mismatches, one-ended findings or ambiguous findings.

## Other rules
### Files
- The ending of a .csv file or a workbook may be in any case.
- Other headings, even `name` or `closure`, don't make a file a sheet. Another list isn't among the sheets that were read, and is no closure's sheet. Nor is a file that only may be a sheet, and that's no export either. A folder with only such files and workbooks has no sheets.
- A sheet with a good header and no fibers still counts among the sheets that were read.
- Two sheets that are hard links to one file fail the check, since the sheet would agree with itself. Another list may have hard links, and so may a file that only may be a sheet.
- A workbook's name and its export's are compared by Unicode's case alone, so spaces count, and so does how an accent was typed. Their folders have to be spelled alike.
- A file with only separators and spaces counts as empty. One with a zero byte counts as not UTF-8, which catches UTF-16 with no byte-order mark. A header can't be read if it has a misplaced quote or a lone CR.
- A sheet that's gone when its turn comes fails the check as unreadable. Photos, hidden files and other papers may come and go.
- A folder that has bad sheets is refused for those, even if it also changed during the check.
- A folder's problems are in order of path, and then of line.

### Colors and titles
- Colors and later headers are looked for on each line by itself, ignoring case and the spaces around a cell. A lone CR ends a line too, and a byte-order mark may begin one.
- Such a line is split at each separator in turn, so `tape,blue|orange,6` has no two colors. The same color twice counts as two, and the twelve may be under different separators.
- On such a line, a cell that begins with a quote keeps the separators inside it, unless the line doesn't close the quote. So `6;"duct, blue, red, rose"` may be a sheet: split at commas, its quote begins no cell.
- A header under a title is its file's one problem, `:header_under_title`, at the first such line. That's so even if the title names one or two of the three columns, or has a misplaced quote or a lone CR. Blank rows are no title, unless their separator isn't the header's, or a byte-order mark or a lone CR keeps the header from being read.
- A header under a title is also refused if a heading's line break leaves no one line with all three columns. The problem is then at its row's first line.
- If a file's first row names all three columns, a second header is judged as any other row is, since removing what's above it would lose fibers.

### Sheets
- Blank rows are skipped, and every other row needs as many cells as the header.
- A sheet is refused if a line ends in a lone CR, or a quote is misplaced, as in `12" duct` without quotes around the cell, or with a space outside them.
- A row that a stray quote may have joined to others, even the header, gets `:joined_rows` in place of a problem about its cells. Other notes of several lines are accepted. A lone CR inside a cell counts as a line break. A blank row is skipped even so, and nothing is read past a joined header.
- Only the twelve standard color names are accepted, so "gray" and "BL" are refused.
- A row that names a closure and nothing else isn't blank, and is refused for having no sheath.
- An end's rows may be mingled with others. Its first row gives its line, and the spelling of its sheath and its `toward`.
- A sheet is refused if one end lists a tube and color twice, or gives one tube two different rolls.
- A misuse of `toward` is reported at each row that differs in that from its sheath's first row, at each row that points toward the sheet's own closure, and just at the first row that gives it if the sheet names no closure.
- Those three count a row that's bad in another way, unless it has the wrong number of cells. The last two add their problem to any other that the row has.
- A sheet that can't be read past a misplaced quote isn't said to name no closure, since it may name one further down.
- A sheet's closure is the first name that it gives, even on a row that's bad in another way, unless that row has the wrong number of cells, or the name is in a cell that may have joined rows. A blank cell says nothing, and each row that gives another name is refused.
- Of the sheets that name one closure, each but the one whose path sorts first gets a problem, at the line where it first gives the name, and spelled as it is there. That's so whether or not their rows are alike, and even if one is refused for something else.

### Findings
- Names of fibers, sheaths and closures are the same if they differ only in case, in spaces around them, or in how an accent was typed. Case follows Unicode, so ß is the same as ss. Every other character counts, so F-1-12, F-11-2 and F112 are three sheaths.
- A fiber that only one end lists is a mismatch, even if it's a spare. The line given for the other end is that end's first row.
- A mismatch is about one position, so two swapped fibers are two mismatches, and an unrecorded roll is up to twelve. Moving one fiber to a spare, or swapping two, can't be recorded as a roll.
- If both ends record a roll, one has to be the reverse of the other. Rolls that contradict each other are reported in place of that tube's fibers, so a misnamed fiber there shows up once the rolls are mended.
- A roll of 0 says that the tube isn't rolled, and so contradicts a roll at the other end. A blank doesn't. Rolls that land in the same place, such as 3 and -9, count as the same.
- A one-ended finding gives the closure that its end points toward, and that closure's sheet, if there is one. A plain end that nothing points toward gets the same message as a sheath with one end, even if its sheath has other spans.
- A mismatch's first end is the one whose sheet's path sorts first, and that end gives the spelling of the sheath's name. The same goes for an ambiguous finding, whose ends are in order of path.
- Findings go by sheath. Within a sheath, mismatches go span by span, by the first end's path and then the second's. One-ended findings go by path and then line, and so do ambiguous ones, by their first ends. Unchecked and passed-over files go by path.
