# Reviews

## 2027-01-07, at 705ced3
I found three bugs. In each, a splice sheet is taken for another list, and the folder gets a clean report with no word of it. The demo as of 349a96f, before lists were passed over, refused all three.

### Bugs, worst first
Each starts from this folder:

    H=closure,sheath,tube,color,name
    printf "$H\nA,F-1,blue,blue,Bank\n" >a.csv
    printf "$H\nB,F-1,blue,blue,Bank\n" >b.csv

Each adds a c.csv with a third end of F-1, which has Mill in place of Bank. Written as an ordinary sheet, it makes F-1 ambiguous, and the demo exits with 1.

**1. A sheet in UTF-16 with no byte-order mark is passed over.**

    printf "$H\nC,F-1,blue,blue,Mill\n" | iconv -t UTF-16LE >c.csv

- Right answer: the folder is refused. The ticket, README.md and NOTES.md all say that a file that isn't UTF-8 is refused, and rules 3 and 12 rule out losing this one. It's refused if it has the mark, or if it's in Latin-1 with an accent.
- What it did: printed `Compared 1 span on 2 sheets.`, and exited with 0. UTF-16BE and UTF-32LE do the same. So did two such sheets that were the two ends of another sheath, and disagreed.

**2. A sheet under a title is passed over if the title has an unclosed quote, such as a ditto mark.**

    printf "Spliced by,Joe\nTested by,\"\n$H\nC,F-1,blue,blue,Mill\n" >c.csv

- Right answer: the folder is refused, as it is with `Tested by,Joe`. README.md and NOTES.md say that a file with a later row that names all three columns still stops the check, and line 3 names them.
- What it did: printed `Compared 1 span on 2 sheets.`, and exited with 0. A second line of `"Main St` does the same.

**3. A sheet under a title is passed over if it has a byte-order mark and begins with `sheath`.** That's what comes of joining a title to a spreadsheet's CSV UTF-8 export with `cat`.

    printf 'Splice sheet\n\357\273\277sheath,tube,color,name\nF-1,blue,blue,Mill\n' >c.csv

- Right answer: the folder is refused, as in 2. The mark can't be seen, and the same file is refused if `closure` is its first column.
- What it did: printed `Compared 1 span on 2 sheets.`, and exited with 0.

### For the owner to decide
These follow the written rules, but each gave a clean report on a folder that wasn't fully checked.

A report doesn't say which .csv files were passed over. If it did, as NOTES.md asks, the bugs above and these five would no longer be silent:
- **A sheet with a title and one heading worded differently,** such as `colour`, is passed over. Either slip alone is refused. The same goes for such a header with commas, under a blank row of `;;;;`.
- **A sheet with no header, or with three reworded headings,** such as `Sheath ID,Tube Color,Fiber Color`, is passed over.
- **A sheet that's all in one column** is passed over, as when each whole line is in quotes, or spaces separate its cells.
- **A sheet with single quotes around its cells** is passed over.
- **A damaged sheet** is passed over if it's all zero bytes, as after a crash, or is cut short at `closure,she`. An empty one is refused.

The others:
- **A stray copy of a sheet that names no closure stands in for the far end.** a.csv and `a - Copy.csv` alone are clean.
- **A workbook that's newer than its export isn't listed,** so edits made since the export go unchecked.
- **A misspelled `roll` heading is ignored.** With `rolls` holding 2 and the fiber on blue at both ends, the report is clean, though the records disagree.
- **A sheet saved as .xlsb, .numbers or .tsv isn't listed as unchecked,** as one saved as .xlsx is.

### What else I tried
Nothing below gave a wrong answer.
- 4,000 random folders against a model that I wrote from README.md and NOTES.md, comparing every printed line in order. They mixed `toward`, rolls, unnamed closures, all four separators, CRLF, blank rows, line breaks in cells, and a ragged list.
- File names with Latin-1 bytes, backslashes and line breaks, a sheet 300 folders deep, a named pipe, a linked photo, and a project folder that's hidden or reached by a link.
- 1,500 checks while a sheet was being rewritten and replaced. Each found its mismatch or refused the folder.
- Lists of 200,000 rows with stray quotes, sheets with 200,000 sheaths, tubes, columns, bad rows or `toward` names, and 30,000 sheets beside their workbooks. Each took under a second.
- README.md's example in a new project, on a sheet with 300 bad rows.

One message could be clearer: for a project folder that doesn't exist, the demo names it as `"."`, and not by the path that was given.
