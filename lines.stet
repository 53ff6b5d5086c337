// Takes each line of a CSV file by itself, so that a stray quote on one can't hide any other.

import csv
import unicode

// A line ends in LF, CR LF or a lone CR. Any line may have a byte-order mark, as when two files are
// joined, and that's left out.
pub fn lines_of(text: Str) -> List<Str> {
  var lines = List<Str>()
  for stretch in text.lines() {
    for line in stretch.split('\r') { lines.push(line.trim_prefix("\u{feff}")) }
  }

  lines
}

// Returns a line's cells, without the spaces and quotes around them. No line is refused.
pub fn cells_of(line: Str, separator: csv.Separator) -> List<Str> {
  var cells = List<Str>(), rest = line
  loop {
    end = cell_end(rest, separator)
    cells.push(unquoted(unicode.trim(rest[..end])))
    if end == rest.size { return cells }
    rest = rest[end + 1..]
  }
}

// A cell that begins with a quote goes on past the separators inside it. A quote that the line
// doesn't close, such as a ditto mark, is ordinary text.
fn cell_end(text: Str, separator: csv.Separator) -> Size {
  claim result <= text.size

  plain_end = text.find_or_end(separator)
  if not unicode.trim(text[..plain_end]).starts_with("\"") { return plain_end }

  var is_open = false
  for at, byte in text.bytes {
    if byte == '"' { is_open = not is_open }
    if byte == separator and not is_open { return at }
  }

  if is_open { plain_end } else { text.size }
}

fn unquoted(cell: Str) -> Str {
  opened = cell.strip_prefix("\"") else return cell
  unicode.trim(opened.strip_suffix("\"") else cell)
}
