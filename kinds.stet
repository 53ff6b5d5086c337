// Decides what kind of file a .csv file is, and so whether it's read as a sheet.

import csv
import unicode
import ./colors { Position }
import ./lines { cells_of, lines_of }
import ./rows { first_headings, headings_in, headings_of }
import ./sheets

part kind_rules

pub type Kind =
  // It has to be a good sheet with this separator, or else be refused.
  | sheet(csv.Separator)
  // It has a sheet's header on this line, with something above it.
  | under_title(line: Size)
  // It starts as another list does, but has a sheet's colors.
  | may_be_sheet
  // It's a materials list, crew contacts or the like.
  | other_list

const separators: [csv.Separator; 4] = [',', ';', '\t', '|']

// Other lists have a `name` or a `closure` too, so those don't make a file a sheet.
const telling_headings: List<Text> = ["sheath", "tube", "color"]

pub fn kind_of(text: Str) -> Kind {
  claim (result is :other_list) == (is_list(text) and not has_sheet_colors(text))
  claim (result is :may_be_sheet) == (is_list(text) and has_sheet_colors(text))
  claim if result is :sheet(separator) { separators.has(separator) }

  // No sheet that could have been checked is taken for anything else.
  claim every separator in separators {
    if sheets.is_good_sheet(text, separator) { result is :sheet(_) }
  }

  first_rows = first_rows_of(text)

  // What's under a header is the sheet's own rows, even if one of them is a second header.
  if not first_rows.any(row => is_header(row.headings)) {
    match find_header(text) {
      :under_title(line) => return :under_title(line)
      // Something on the header's own line keeps it from being read, and the refusal will say what.
      :at_top => {}
      :nowhere => if starts_as_list(first_rows) {
        return if has_sheet_colors(text) { :may_be_sheet } else { :other_list }
      }
    }
  }

  :sheet(best_separator(text, first_rows))
}

// The first row that isn't blank, as one separator splits it. It has no headings if its quotes
// don't fit that separator.
data FirstRow { separator: csv.Separator, headings: List<Text> }

fn first_rows_of(text: Str) -> List<FirstRow> {
  claim result.size == 4
  claim every at in 0..4 {
    result[at].separator == separators[at]
      and result[at].headings == headings_of(text, separators[at])
  }

  claim every at in 0..4 {
    if sheets.is_good_sheet(text, separators[at]) { is_header(result[at].headings) }
  }

  separators.map(separator => FirstRow { separator, headings: first_headings(text, separator) })
}

// It takes all three headings, since a list may have an item `tube`.
fn is_header(headings: [Text]) -> Bool { telling_headings.all(heading => headings.has(heading)) }

// A file whose first row can't be read may be a sheet, so it doesn't start as a list.
fn starts_as_list(first_rows: [FirstRow]) -> Bool {
  first_rows.any(row => row.headings.any(has_words))
    and not first_rows.any(row => telling_headings.any(heading => row.headings.has(heading)))
}

const separator_marks = ascii_set_where(byte => separators.any(separator => separator == byte))

// Under the wrong separator, a blank row such as `,,,` looks like one heading.
fn has_words(heading: Text) -> Bool {
  heading.split_in(separator_marks).any(piece => not unicode.trim(piece).is_empty())
}

const required_headings: List<Text> = telling_headings + ["name"]

// The header decides, since a guess from the rows can be misled by the marks in their names.
fn best_separator(text: Str, first_rows: [FirstRow]) -> csv.Separator {
  claim if first_rows.all(row => separators.has(row.separator)) { separators.has(result) }

  var best: csv.Separator? = none, most = 0
  for row in first_rows {
    found = required_headings.count(heading => row.headings.has(heading))
    if found > most {
      best = row.separator
      most = found
    }
  }

  // With none of the headings the sheet will be refused, and a guess gives the best reason.
  best else csv.guess_separator(text)
}

type HeaderPlace = under_title(line: Size) | at_top | nowhere

// Searches a whole file for a sheet's header, with each separator, and forgives bad quotes. A sheet
// under a title starts as a list does, and its sheaths would go unchecked.
fn find_header(text: Str) -> HeaderPlace {
  // Few lists have all three words anywhere, and that's far quicker to tell.
  if not has_telling_words(text) { return :nowhere }

  lines = lines_of(text)
  var is_found = false, by_line = List<Size>(), by_row = List<Size>()
  for separator in separators {
    as_lines = header_lines(lines, separator)
    as_rows = header_rows(text, separator)
    if as_lines.is_empty() and as_rows.is_empty() { continue }

    is_found = true
    by_line.extend(under_a_title(as_lines, lines, separator))
    by_row.extend(under_a_title(as_rows, lines, separator))
  }

  // A line is the surer place to point to, since a stray quote can make a row start too early.
  if (by_line.min() else by_row.min()) is some(line) { return :under_title(line) }
  if is_found { :at_top } else { :nowhere }
}

fn has_telling_words(text: Str) -> Bool {
  lowered = text.lower_ascii()
  telling_headings.all(heading => lowered.contains(heading))
}

// The lines that are headers when each is taken by itself.
fn header_lines(lines: [Str], separator: csv.Separator) -> List<Size> {
  var found = List<Size>()
  for at, line in lines {
    if is_header(cells_of(line, separator).map(cell => cell.lower_ascii())) { found.push(at + 1) }
  }

  found
}

// The lines where a header's row starts. If a heading has a line break, no one line may have all
// three. This can't see past a quote that can't be repaired.
fn header_rows(text: Str, separator: csv.Separator) -> List<Size> {
  leniency = csv.Leniency { quotes: :allow_stray, trim_around_quotes: true, allow_lone_cr: true }
  repaired = csv.repair(text, separator, leniency)
  var reader = csv.reader(repaired, separator), found = List<Size>()
  while reader.next() catch _ { false } {
    if is_header(headings_in(reader.row)) { found.push(reader.line) }
  }

  found
}

// Takes the lines that headers are on, and keeps those with something above them to remove.
fn under_a_title(headers: [Size], lines: [Str], separator: csv.Separator) -> List<Size> {
  blanks =
    lines.find_where(line => cells_of(line, separator).any(cell => cell != "")) else return []
  first_filled = blanks + 1

  // Blank lines are a title too, if a byte-order mark or a lone CR is all that hides the header.
  are_blanks_a_title = blanks > 0 and is_header(first_headings(lines[blanks], separator))
  headers.filter(line => line > first_filled or (line == first_filled and are_blanks_a_title))
}

// A sheet with other headings, or with none, can only be told from a list by its colors. Its rows
// have a tube's color and a fiber's, or else its tubes are numbered and have all twelve fibers.
fn has_sheet_colors(text: Str) -> Bool {
  var seen = Set<Position>()
  for line in lines_of(text) {
    for separator in separators {
      found = cells_of(line, separator).filter_map(cell => colors.position_of(cell.lower_ascii()))
      seen.extend(found)
      if found.size >= 2 or seen.size == colors.Color.all.size { return true }
    }
  }

  false
}
