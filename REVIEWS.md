# Reviews

## 2027-01-07, at 705ced3
I found three bugs. In each, a splice sheet is taken for another list, and the folder gets a clean report with no word of it. The demo as of 349a96f, before lists were passed over, refused all three.

### Bugs, worst first
Each starts from this folder:

    H=closure,sheath,tube,color,name
    printf "$H\nA,F-1,blue,blue,Bank\n" >a.csv
    printf "$H\nB,F-1,blue,blue,Bank\n" >b.csv

Each adds a c.csv with a third end of F-1, which has Mill in place of Bank. Written as an ordinary sheet, it makes F-1 ambiguous, and the demo exits with 1.

**1. A sheet in UTF-16 with no byte-order mark is passed over.**

    printf "$H\nC,F-1,blue,blue,Mill\n" | iconv -t UTF-16LE >c.csv

- Right answer: the folder is refused. The ticket, README.md and NOTES.md all say that a file that isn't UTF-8 is refused, and rules 3 and 12 rule out losing this one. It's refused if it has the mark, or if it's in Latin-1 with an accent.
- What it did: printed `Compared 1 span on 2 sheets.`, and exited with 0. UTF-16BE and UTF-32LE do the same. So did two such sheets that were the two ends of another sheath, and disagreed.

**2. A sheet under a title is passed over if the title has an unclosed quote, such as a ditto mark.**

    printf "Spliced by,Joe\nTested by,\"\n$H\nC,F-1,blue,blue,Mill\n" >c.csv

- Right answer: the folder is refused, as it is with `Tested by,Joe`. README.md and NOTES.md say that a file with a later row that names all three columns still stops the check, and line 3 names them.
- What it did: printed `Compared 1 span on 2 sheets.`, and exited with 0. A second line of `"Main St` does the same.

**3. A sheet under a title is passed over if it has a byte-order mark and begins with `sheath`.** That's what comes of joining a title to a spreadsheet's CSV UTF-8 export with `cat`.

    printf 'Splice sheet\n\357\273\277sheath,tube,color,name\nF-1,blue,blue,Mill\n' >c.csv

- Right answer: the folder is refused, as in 2. The mark can't be seen, and the same file is refused if `closure` is its first column.
- What it did: printed `Compared 1 span on 2 sheets.`, and exited with 0.

### For the owner to decide
These follow the written rules, but each gave a clean report on a folder that wasn't fully checked.

A report doesn't say which .csv files were passed over. If it did, as NOTES.md asks, the bugs above and these five would no longer be silent:
- **A sheet with a title and one heading worded differently,** such as `colour`, is passed over. Either slip alone is refused. The same goes for such a header with commas, under a blank row of `;;;;`.
- **A sheet with no header, or with three reworded headings,** such as `Sheath ID,Tube Color,Fiber Color`, is passed over.
- **A sheet that's all in one column** is passed over, as when each whole line is in quotes, or spaces separate its cells.
- **A sheet with single quotes around its cells** is passed over.
- **A damaged sheet** is passed over if it's all zero bytes, as after a crash, or is cut short at `closure,she`. An empty one is refused.

The others:
- **A stray copy of a sheet that names no closure stands in for the far end.** a.csv and `a - Copy.csv` alone are clean.
- **A workbook that's newer than its export isn't listed,** so edits made since the export go unchecked.
- **A misspelled `roll` heading is ignored.** With `rolls` holding 2 and the fiber on blue at both ends, the report is clean, though the records disagree.
- **A sheet saved as .xlsb, .numbers or .tsv isn't listed as unchecked,** as one saved as .xlsx is.

### What else I tried
Nothing below gave a wrong answer.
- 4,000 random folders against a model that I wrote from README.md and NOTES.md, comparing every printed line in order. They mixed `toward`, rolls, unnamed closures, all four separators, CRLF, blank rows, line breaks in cells, and a ragged list.
- File names with Latin-1 bytes, backslashes and line breaks, a sheet 300 folders deep, a named pipe, a linked photo, and a project folder that's hidden or reached by a link.
- 1,500 checks while a sheet was being rewritten and replaced. Each found its mismatch or refused the folder.
- Lists of 200,000 rows with stray quotes, sheets with 200,000 sheaths, tubes, columns, bad rows or `toward` names, and 30,000 sheets beside their workbooks. Each took under a second.
- README.md's example in a new project, on a sheet with 300 bad rows.

One message could be clearer: for a project folder that doesn't exist, the demo names it as `"."`, and not by the path that was given.

## 2027-01-07, second review, at f2183a9
I found four bugs. The first needs a change to the folder during the check, and the other three need unusual text. The code is as it was for the review above, so its three bugs are still open.

### Bugs, worst first
Each starts from the a.csv and b.csv of the review above, with the same `$H`. `demo` is the built demo/main.stet.

**1. If a subfolder is renamed during the check, its sheets are left out, and the report can be clean.**

    mkdir north photos
    printf "$H\nC,F-2,blue,blue,Bank\n" >north/c.csv
    printf "$H\nD,F-2,blue,blue,Mill\n" >north/d.csv
    for n in $(seq 50000); do : >photos/$n.jpg; done
    (sleep 0.03; mv north north-done) & demo .

- Right answer: F-2's mismatch under either of the folder's names, or a failure. Both sheets were in the project the whole time. README.md says that `check_folder` never reports on just some of a folder's sheets, and rules 1 and 3 rule it out too.
- What it did: printed `Compared 1 span on 2 sheets.`, and exited with 0, in 10 runs of 10. With no rename it reports the mismatch. With the folder named `zone`, the same rename gets a failure, as it should.
- The photos only make the check last long enough to hit, about 0.14 seconds here. With none, and a rename about every millisecond, 42 of 1,500 checks were clean.

**2. A sheet under a title is passed over even when the title's quotes are all closed.** This is near bug 2 above, but mending just unclosed quotes would leave it.

    printf "Splice sheet\nDuct,\"2\"\" HDPE\" orange\n$H\nC,F-1,blue,blue,Mill\n" >c.csv

- Right answer: the folder is refused, since line 3 names all three columns. It is refused if line 2 is `Duct,"2" HDPE"`.
- What it did: printed `Compared 1 span on 2 sheets.`, and exited with 0. So it did with the title cell `"Main\nSt" north`, and with `Splice sheet\nsheath,name,tube,color\rF-1,Mill,blue,blue\r`, which is a sheet with lone CRs under a title.

**3. A list stops the check if one of its cells mentions the three columns.**

    printf 'item,notes\nLabels,"print: closure; sheath; tube; color; name"\n' >materials.csv

- Right answer: a clean report on two sheets. The ticket passes a file over if its header names none of the three columns. README.md's exception is for a row that names all three as columns, as a sheet's header does. This is valid CSV with commas, and the words are inside one quoted cell.
- What it did: printed `"materials.csv":1: there's no sheath column`, and exited with 2, which is what the ticket set out to stop. Nothing points to line 2. A quoted note with `sheath`, `tube` and `color` between tabs, on a line of its own, does the same.

**4. A file with a misplaced quote in its header is passed over if another separator comes just before the quote.**

    printf 'sheath,loss;"dB"\nF-1,4\n' >readings.csv

- Right answer: the folder is refused. The ticket, README.md and NOTES.md all say so of a misplaced quote in the header, and this header also begins with `sheath` (rule 12).
- What it did: printed `Compared 1 span on 2 sheets.`, and exited with 0.

### For the owner to decide
- **Two ditto marks in a column that's ignored hide the rows after the first, up to and including the second.** They make one quoted cell with line breaks, which is valid CSV, so the sheet is accepted. One ditto mark alone is refused. A spreadsheet would quote the marks, so this takes a sheet that was typed or edited as text. This a.csv is clean beside b.csv, though D-9 has one end. With the marks on the same rows at both ends, School against Fire Station was clean too.

      closure,sheath,tube,color,name,notes
      A,F-1,blue,blue,Bank,"
      A,D-9,blue,blue,School,"

- **A sheet named `c.csv.txt`, as a text editor may save it, or `.5 mile.csv`, is left out without a word.** That follows the written rules, as .tsv does above.
- **A mismatch can show two names that look the same,** as when one `First Bank` has a no-break space, or a name has a zero-width space. It's right by NOTES.md, but the message doesn't show what to mend.

### What else I tried
Nothing below gave a wrong answer.
- 5,000 random folders, of which 4,306 were bad, against a model of the refusals, comparing each problem's sheet, line, fault and order. They had several faults to a row, misused `toward`, repeated closures, stray quotes, blank rows and line breaks in cells.
- 187,642 pairs of names, made from every assigned character of Unicode 14 in its other cases and forms, against Python's case folding.
- The order of paths such as `n.csv`, `n-2/a.xlsx` and `n/b.csv`, workbooks with dots or Latin-1 bytes in their names, and sheets named `CON.csv`, `a:b.csv` or `x../c.csv`.
- Renaming a sheet during the check, seven times. Each check read it or refused the folder.
- Lists with a million blank rows, lone CRs or open quotes, a row of five million cells, a name with 400,000 accents, and 30,000 ends that point toward one plain end. Each took under two seconds.
- A new project that imports `colors` and `rolls`, tries every roll on every position, and reads a mismatch's fields. It also used one grant twice, and grants for a file, for chosen files and with a size limit.
