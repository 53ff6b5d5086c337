# asbuilt
Checks a project folder of closure splice sheets. It pairs the two ends of every sheath, and checks that they name the same fibers in the same positions, unless a roll is recorded. It returns each mismatch with both sheets and lines, and lists the sheaths that have only one end on file.

## Using it
Add the package with `stet add DIR acme/asbuilt`, where DIR is this folder. In your package.stet, put `may use files.read` under its entry, and `may read route` in your program's limits.

```stet
import acme/asbuilt
import grants

fn main() -> u8 {
  report = asbuilt.check_folder(grants.readable("route"))
  for mismatch in report.mismatches { Console.print("{mismatch}") }
  for sheath in report.one_ended { Console.print("{sheath}") }
  for sheath in report.ambiguous { Console.print("{sheath}") }
  if report.is_clean() { 0 } else { 1 }
}
```

With a copy of demo/route as the folder, that prints:

    sheath F-200, tube blue: "manhole-7.csv":8 has "High School" on green, but "pole-31.csv":4 has "Fire Station" on slate
    sheath D-310 has only one end on file, at "pole-31.csv":5

demo/main.stet is a small records tool to start from. Run it with `stet run demo/main.stet -- demo/route`.

| A report's field | What it holds |
|-|-|
| `mismatches` | Each has its `sheath` and `tube`, the `sheet` and `line` of its `first` and `second` ends, and the `difference`: two `:fibers` that should be the same, or two `:rolls` that contradict each other |
| `one_ended` | The sheaths that are on only one sheet |
| `ambiguous` | The sheaths that are on three or more sheets, and so weren't compared |
| `sheets`, `paired` | The sheets that were read, and how many sheaths were compared |

`check_folder` never reports on part of a folder. It fails with `:unreadable_folder`, with `:no_sheets`, or with `:bad_sheets`, which lists the problems of all the sheets that can't be read.

The modules `acme/asbuilt/colors` and `acme/asbuilt/rolls` have the arithmetic: `colors.position_of("slate")` is 5, `colors.name_at(5)` is "slate", and a `Roll` has `apply` and `reverse`.

## Sheets
Each closure has one CSV file in UTF-8, in the folder or a subfolder, with a row for each fiber of each sheath that enters it.

    sheath,tube,color,name,roll
    F-200,blue,blue,First Bank,+2
    F-200,blue,orange,Grain Mill,
    F-200,orange,blue,,

| Column | What it holds |
|-|-|
| `sheath` | The sheath's name, which is the same at both ends |
| `tube` | The tube's color, or its number from 1 up, for cables with more than 12 |
| `color` | The fiber's color: blue, orange, green, brown, slate, white, red, black, yellow, violet, rose or aqua, which are positions 1 to 12 |
| `name` | The circuit or customer on the fiber. It's blank for a spare |
| `roll` | How many places the **whole tube** shifts from this end to the far end, from -11 to 11, wrapping from 12 to 1. Put it on any of the tube's rows. The column is optional |

Above, First Bank has to be on green at the far end, and Grain Mill on brown. The far end may record the roll as -2, or leave it blank.

Columns may come in any order, and others are ignored. So are case, and spaces around a cell.

## What's proved, and what's tested
Proved, for every input:
- The colors are in the standard order, and converting a color's name to its position and back returns the original.
- A roll and then its reverse leave every position where it started, and a roll never moves a fiber to another tube.
- Once a sheath's two ends have been read and paired, each disagreement between them is reported exactly once, with both sheets and lines, and nothing else is. Taking the ends in the other order finds the same disagreements. If the ends record rolls that contradict each other, that's reported in place of the tube's fibers.
- If two paired ends have no mismatch, every fiber at either end has its name in the same tube at the other, and on the same color unless that tube has a recorded roll.

The compiler checks that `check_folder` only reads files, and the grant that it takes can't write.

Finding and reading the sheets, pairing the ends, listing sheaths with too few or too many, and the wording of messages are only tested. The tests include generated folders, which are compared with a plain model and read in both orders.

The whole project is held in memory. 5,000 closures on 864-fiber cable, or 8.6 million rows, took 4 seconds and 800 MB.
