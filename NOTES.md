# Notes

## Open questions
- **Should a second header in a sheet be refused as a header under a title?** For now it isn't, if the first row names all of `sheath`, `tube` and `color`. Removing what's above it would lose fibers, so it's judged as any other row is.
- **Which separator counts when a line's quotes only fit one of them?** For now, a later line is tried with each, so a list with the quoted cell `"print: closure; sheath; tube; color; name"` after a comma stops the check. A first row is only read with those that fit, so the header `sheath,loss;"dB"` is taken for two cells with a semicolon between them, and is listed as passed over. That bends rule 12.
- **Should materials.csv count as the export of materials.xlsx, if it's passed over?** For now it doesn't, and the workbook is listed as unchecked. An export holds just one tab, and the splices may be on another.

## Rules that must always hold
1. If the two ends of a span disagree about a fiber, and no recorded roll explains it, I'm told, with both sheets and lines. If they agree, I'm not.
2. Each mismatch is reported once, whichever end is read first.
3. No sheath goes unchecked without my being told: not one with a single end on file, nor one with too many, nor one on a sheet that can't be read.
4. A color name turns into its position from 1 to 12 in the standard order, and back into the same name.
5. A roll and then its reverse leave every position where it started, and a roll never moves a fiber to another tube.
6. Nothing in my project folder is ever written to.
7. Two sheets that name the same closure are never taken for the two ends of a sheath.
8. A report is never clean while the folder has a sheet with no fibers, or a workbook that wasn't exported, apart from hidden ones and lock files.
9. Every end on file is accounted for exactly once, whichever sheet is read first: compared with one other end, one-ended, or ambiguous.
10. An end that points toward a closure is never compared with an end at any other closure.
11. A folder with no `toward` column has each sheath taken as one span: one end is one-ended, two are compared, and more are ambiguous.
12. A file whose header names `sheath`, `tube` or `color` is never passed over. It's read as a sheet, or refused.
13. Putting another list in the folder, such as materials or crew contacts, changes none of its mismatches, one-ended findings or ambiguous findings.
14. Every .csv file that isn't hidden is in a report's sheets, unchecked files or passed-over files, or else the check fails.
15. A report is never clean while a file that may be a sheet went unread.
16. A file with a later line that names all of `sheath`, `tube` and `color` is never passed over, whatever comes before that line.

## Other rules
- A sheet is any file whose name ends in `.csv`, in upper or lower case, unless it's another list. Hidden files and folders are passed over, and so are files that are neither sheets nor workbooks.
- Another list is a .csv file whose header, the first row that isn't blank, names none of `sheath`, `tube` and `color`, whichever separator splits it. It gets no problem, isn't among the sheets that were read, is no closure's sheet and no workbook's export, and may be a hard link to another list. A folder with only such lists has no sheets. All that goes for one that may be a sheet too, though it's listed as unchecked.
- A line that's taken by itself is split at each separator in turn, so `tape,blue|orange,6` has no two colors. The same color twice counts as two, and the twelve may be under different separators.
- On such a line, a cell that begins with a quote keeps the separators inside it, unless the line doesn't close the quote. So `6;"duct, blue, red, rose"` may be a sheet: split at commas, its quote begins no cell.
- A file has to have a header that can be read to be passed over. So it's refused if it's empty, has only separators and spaces, isn't UTF-8, has a zero byte, or has a misplaced quote or a lone CR in its header.
- A header under a title is its file's one problem, even if the title names one or two of the three columns, or has a misplaced quote or a lone CR. Blank rows are no title, unless their separator isn't the header's, or a byte-order mark or a lone CR keeps the header from being read.
- A header under a title is also refused if a heading's line break leaves no one line with all three columns. The problem is then at its row's first line.
- A workbook's name and its export's are compared by Unicode's case alone, so spaces count, and so does how an accent was typed. Their folders have to be spelled alike.
- An export counts however old it is, since copying a folder changes its dates.
- A symbolic link that isn't hidden fails the check, even with a workbook's name, since it could make a sheet agree with itself or hide a folder of sheets. So do two sheets that are hard links to one file.
- Cells may be separated by commas, semicolons, tabs or bars, and the header shows which. Blank rows are skipped, and every other row needs as many cells as the header.
- Any other column is ignored without a word, even one whose heading is a misspelling of `roll`, `closure` or `toward`.
- A sheet is refused if a line ends in a lone CR, or a quote is misplaced, as in `12" duct` without quotes around the cell, or with a space outside them.
- A row that a stray quote may have joined to others gets that problem in place of one about its cells. A lone CR inside a cell counts as a line break. A blank row is skipped even so, and nothing is read past a joined header.
- A sheet's rows with the same sheath and the same `toward` are one end, which is plain if `toward` is blank. Its first row gives its line, and the spelling of both names.
- A sheet is refused if one end lists a tube and color twice, or gives one tube two different rolls.
- A sheet is refused at each row that gives `toward` when its sheath's first row doesn't, or the reverse, and at each row that points toward the sheet's own closure. If it gives `toward` and names no closure, it's refused once, at the first row that gives it.
- Those three rules count a row that's bad in another way, unless it has the wrong number of cells. The last two add their problem to any other that the row has.
- A sheet that can't be read past a misplaced quote isn't said to name no closure, since it may name one further down.
- A sheet's closure is the first name that it gives, even on a row that's bad in another way, unless that row has the wrong number of cells, or the name is in a cell that may have joined rows. So a sheet that's refused for something else still takes part in the check for two sheets of one closure. The problem spells the closure as its own sheet does.
- A row that names a closure and nothing else isn't blank, and is refused for having no sheath.
- A folder that has bad sheets is refused for those, even if it also changed during the check.
- A folder's problems are in order of path, and then of line.
- Names of fibers, sheaths and closures are the same if they differ only in case, in spaces around them, or in how an accent was typed. Case follows Unicode, so ß is the same as ss. Every other character counts, so F-1-12, F-11-2 and F112 are three sheaths.
- Only the twelve standard color names are accepted, so "gray" and "BL" are refused.
- A sheath whose ends are all plain is one span. In any other, an end at A toward B is compared with the end at B toward A, and a plain end at B with the one end that points toward B. If several do, it and they are one ambiguous finding. Every other end is one-ended, so two plain ends of such a sheath are never compared.
- A plain end that nothing points toward gets the same message as a sheath with one end, even if its sheath has other spans.
- A fiber that only one end lists is a mismatch, even if it's a spare. The line given for the other end is that end's first row.
- A mismatch is about one position, so two swapped fibers are two mismatches, and an unrecorded roll is up to twelve.
- A roll shifts the whole tube, and wraps at 12. Moving one fiber to a spare, or swapping two, can't be recorded as a roll, and is reported as a mismatch.
- Either end may record a roll, counting from itself to the far end. If both do, one has to be the reverse of the other.
- Rolls that contradict each other are reported in place of that tube's fibers, so a misnamed fiber there shows up once the rolls are mended.
- A roll of 0 says that the tube isn't rolled, and so contradicts a roll at the other end. A blank doesn't. Rolls that land in the same place, such as 3 and -9, count as the same.
- A mismatch's first end is the one whose sheet's path sorts first, and that end gives the spelling of the sheath's name. The same goes for an ambiguous finding, whose ends are in order of path.
- Within a sheath, mismatches go span by span, by the first end's path and then the second's. One-ended findings go by path and then line, and so do ambiguous ones, by their first ends.
