// The steps by which `parse` is proved to follow sheet_rules.stet, a row at a time.

part of sheets

spec fn rows_left(reader: csv.Reader) -> [List<Text>] {
  rows_in(reader.remaining(), reader.separator_byte())
}

proof fn a_row_counts_if_filled(cells: List<List<u8>>, rest: [List<List<u8>>]) {
  claim filled_rows([cells] + rest)
    == if is_filled(as_texts(cells)) {
      [as_texts(cells)] + filled_rows(rest)
    } else {
      filled_rows(rest)
    }
}

spec fn Columns.are_named_in(self, header: [Text]) -> Bool {
  column_of(header, "sheath") == @sheath
    and column_of(header, "tube") == @tube
    and column_of(header, "color") == @color
    and column_of(header, "name") == @name
    and column_of(header, "roll") == @roll
    and header.size == @count
}

spec fn Columns.statement_in(self, cells: [Text]) -> Statement {
  statement_of(
    cell_at(cells, @sheath),
    cell_at(cells, @tube),
    cell_at(cells, @color),
    cell_at(cells, @name),
    cell_at(cells, @roll),
  )
}

spec fn Row.says(self, said: Statement) -> Bool {
  @sheath == said.sheath
    and said.tube == @slot.tube
    and said.position == @slot.position
    and @name == said.name
    and if @roll is some(roll) { said.shift == roll.shift } else { said.shift is none }
}

// The end that a row belongs to, which starts out empty.
spec fn end_for(ends: Map<Text, End>, sheet: Str, row: Row) -> End {
  ends.get(unicode.name_key(row.sheath))
    else End { sheath: row.sheath, place: Place { sheet, line: row.line } }
}

spec fn is_added(after: Map<Text, End>, before: Map<Text, End>, sheet: Str, row: Row) -> Bool {
  key = unicode.name_key(row.sheath)
  after.get(key) is some(end)
    and has_row_added(end, end_for(before, sheet, row), row)
    and every other: Text {
      other == key or identical(after.get(other), before.get(other))
    }
}

// `after` is `before` with the row's fiber, and with its roll if the tube had none.
spec fn has_row_added(after: End, before: End, row: Row) -> Bool {
  fiber = Fiber { name: row.name, line: row.line }
  after.sheath == before.sheath
    and after.place == before.place
    and (every slot: Slot {
      after.fibers.get(slot) == if slot == row.slot { fiber } else { before.fibers.get(slot) }
    })
    and every tube: Tube {
      if tube == row.slot.tube and row.roll is some(roll) and not before.rolls.has(tube) {
        after.rolls.get(tube) == RecordedRoll { roll, line: row.line }
      } else {
        after.rolls.get(tube) == before.rolls.get(tube)
      }
    }
}

// The ends that have been gathered so far hold just what these rows say.
spec fn are_gathered(ends: Map<Text, End>, sheet: Str, said: [Statement]) -> Bool {
  opaque

  every key: Text {
    is_gathered(ends.get(key), sheet, key, sheath_rows(said, key))
  }
}

spec fn is_gathered(held: End?, sheet: Str, key: Text, said: [Statement]) -> Bool {
  end = held else return said.size == 0
  end.place.sheet == sheet and unicode.name_key(end.sheath) == key and holds_just(end, said)
}

proof fn a_row_joins_its_end(
  after: End,
  before: End,
  row: Row,
  said: [Statement],
  next: Statement,
) {
  require row.says(next), not clashes(before, row), has_row_added(after, before, row)
  require holds_just(before, said)
    or (said.size == 0
      and before.sheath == row.sheath
      and before.fibers.is_empty()
      and before.rolls.is_empty())
  claim holds_just(after, said + [next])
}

proof fn a_row_is_gathered(
  after: Map<Text, End>,
  before: Map<Text, End>,
  sheet: Str,
  row: Row,
  said: [Statement],
  next: Statement,
) {
  require row.says(next),
    not clashes(end_for(before, sheet, row), row),
    is_added(after, before, sheet, row)
  claim if are_gathered(before, sheet, said) { are_gathered(after, sheet, said + [next]) }

  if are_gathered(before, sheet, said) {
    spec key = unicode.name_key(row.sheath)
    a_row_joins_its_end(after[key], end_for(before, sheet, row), row, sheath_rows(said, key), next)
  }
}

proof fn gathered_ends_are_a_reading(ends: Map<Text, End>, sheet: Str, said: [Statement]) {
  require are_gathered(ends, sheet, said)
  claim are_the_ends(ends.entry_list().map(entry => entry.value), sheet, said)
}
