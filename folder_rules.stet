// What it means for a report to account for a file.

part of asbuilt

spec fn names_all(report: Report, paths: [Text]) -> Bool {
  every path in paths { names(report, path) }
}

spec fn names(report: Report, path: Text) -> Bool {
  report.sheets.has(path)
    or paths_listed(report.unchecked, :may_be_sheet).has(path)
    or paths_of(report.passed_over).has(path)
}

spec fn paths_of(files: [PassedOver]) -> [Text] { files.map(file => file.path) }
