// What makes a file another list, stated apart from the code that decides.

part of kinds

// Another list has a header that can be read, and that names none of the three columns under any
// separator. No other line or row of it is a sheet's header.
spec fn is_list(text: Str) -> Bool {
  names_no_column(text, ',')
    and names_no_column(text, ';')
    and names_no_column(text, '\t')
    and names_no_column(text, '|')
    and find_header(text) is :nowhere
    and any separator in separators {
      any heading in headings_of(text, separator) { has_words(heading) }
    }
}

spec fn names_no_column(text: Str, separator: csv.Separator) -> Bool {
  headings = headings_of(text, separator)
  not (headings.has("sheath") or headings.has("tube") or headings.has("color"))
}
