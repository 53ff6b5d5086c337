// A small records tool that uses the package. Try it on demo/route.
//
// It exits with 0 if the folder is clean, 1 if it isn't, and 2 if it couldn't be checked.
import asbuilt
import cli
import grants

// Checks a project folder of splice sheets.
data Options { folder: cli.File }

Options is cli.Cli { folder as "FOLDER" }

fn main() -> u8 {
  options = cli.read<Options>("asbuilt") catch e { return cli.report(e) }
  report = asbuilt.check_folder(grants.readable(options.folder.path())) catch e {
    if e is :bad_sheets(problems) {
      for problem in problems { Log.line("{problem}") }
    } else {
      Log.line("{e}")
    }

    return 2
  }

  for mismatch in report.mismatches { Console.print("{mismatch}") }
  for sheath in report.one_ended { Console.print("{sheath}") }
  for sheath in report.ambiguous { Console.print("{sheath}") }
  for file in report.unchecked { Console.print("{file}") }
  for file in report.passed_over { Console.print("{file}") }
  compared = report.paired.with_noun("span", "spans")
  Console.print("Compared {compared} on {report.sheets.size.with_noun("sheet", "sheets")}.")
  if report.is_clean() { 0 } else { 1 }
}
