# Notes

## Open questions
- **What does a sheet look like?** SPEC.md gives no format, and there were no real sheets to try. We read a CSV file for each closure, with a row for each fiber: its sheath, tube, color and name, and any roll.
- **Does a roll shift the whole tube?** We take it that it does, and that it wraps from 12 to 1. Moving one fiber to a spare, or swapping two, can't be recorded as a roll, and is reported as a mismatch.
- **Which end records a roll, and which way does it count?** Either end may, counting from itself to the far end. If both do, one has to be the reverse of the other. Crews that write the same number at both ends will get a mismatch.
- **Can a sheath pass through a closure uncut?** We take a sheath to be one span between two different closures, so each span needs its own name.

## Rules that must always hold
1. If the two ends of a sheath disagree about a fiber, and no recorded roll explains it, I'm told, with both sheets and lines. If they agree, I'm not.
2. Each mismatch is reported once, whichever end is read first.
3. No sheath goes unchecked without my being told: not one with a single end on file, nor one with too many, nor one on a sheet that can't be read.
4. A color name turns into its position from 1 to 12 in the standard order, and back into the same name.
5. A roll and then its reverse leave every position where it started, and a roll never moves a fiber to another tube.
6. Nothing in my project folder is ever written to.
