// The steps by which `parse` is proved to follow sheet_rules.stet, a row at a time.

part of sheets

spec fn Columns.are_named_in(self, header: [Text]) -> Bool {
  column_of(header, "sheath") == @sheath
    and column_of(header, "tube") == @tube
    and column_of(header, "color") == @color
    and column_of(header, "name") == @name
    and column_of(header, "roll") == @roll
    and column_of(header, "closure") == @closure
    and column_of(header, "toward") == @toward
    and header.size == @count
}

spec fn Columns.statement_in(self, cells: [Text]) -> Statement {
  opaque

  statement_of(
    cell_at(cells, @closure),
    cell_at(cells, @sheath),
    cell_at(cells, @toward),
    cell_at(cells, @tube),
    cell_at(cells, @color),
    cell_at(cells, @name),
    cell_at(cells, @roll),
    cells.size == @count,
    has_joined_cell(cells, @count, @separator),
  )
}

spec fn Columns.statements_in(self, rows: [List<Text>]) -> [Statement] {
  rows.map(cells => @statement_in(cells))
}

proof fn rows_are_read_by_their_columns(columns: Columns, header: [Text], rows: [List<Text>]) {
  require columns.are_named_in(header)
  claim columns.statements_in(rows) == statements_under(header, rows, columns.separator)
}

spec fn Draft.is_blank(self) -> Bool {
  @closure is none
    and @ends.is_empty()
    and @directions.first_rows.is_empty()
    and @directions.lines_toward.is_empty()
    and @problems.is_empty()
}

spec fn Draft.is_for_same_sheet(self, other: Draft) -> Bool {
  identical(@sheet, other.sheet) and identical(@columns, other.columns)
}

// The draft has a problem if these rows do, and otherwise holds just what they say.
spec fn Draft.is_draft_of(self, said: [Statement]) -> Bool {
  opaque

  are_good = are_good_rows(said) and names_one_closure(said) and gives_toward_alike(said)
  @problems.is_empty() == are_good
    and if are_good {
      is_closure_of(@closure, @sheet, said)
        and are_gathered(@ends, @sheet, said)
        and are_directions_of(@directions, @columns, said)
    }
}

// The row is bad in itself, or is at odds with what the draft holds.
spec fn Draft.must_refuse(self, cells: [Text]) -> Bool {
  opaque

  next = @columns.statement_in(cells)
  not is_well_formed(next)
    or is_other_closure(@closure, next.closure)
    or breaks_with_first_row(@directions, @columns, next)
    or is_clash(@ends, @sheet, next)
}

// The row is good, and the draft is `before` with what the row says.
spec fn Draft.has_added(self, before: Draft, cells: [Text]) -> Bool {
  opaque

  next = @columns.statement_in(cells)
  is_well_formed(next)
    and not is_other_closure(before.closure, next.closure)
    and is_noted(@closure, before.closure, @sheet, next.closure)
    and not breaks_with_first_row(before.directions, @columns, next)
    and is_direction_noted(@directions, before.directions, @columns, next)
    and is_addition(@ends, before.ends, @sheet, next)
}

// An `every` over this covers lists of any size, and one over `[Statement]` doesn't.
spec data Above { said: List<Statement> }

// Whatever rows the ends were gathered from, one of them is at odds with this one.
spec fn is_clash(ends: Map<EndKey, End>, sheet: Str, next: Statement) -> Bool {
  opaque

  every above: Above {
    if are_gathered(ends, sheet, above.said) { is_at_odds_with(above.said, next) }
  }
}

// None of them is, and the ends have now gathered this row too.
spec fn is_addition(
  after: Map<EndKey, End>,
  before: Map<EndKey, End>,
  sheet: Str,
  next: Statement,
) -> Bool {
  opaque

  every above: Above {
    if are_gathered(before, sheet, above.said) {
      not is_at_odds_with(above.said, next) and are_gathered(after, sheet, above.said + [next])
    }
  }
}

proof fn a_clash_is_refused(ends: Map<EndKey, End>, sheet: Str, row: Row, next: Statement) {
  require row.says(next)
  claim if clashes(end_for(ends, sheet, row), row) { is_clash(ends, sheet, next) }

  prove every above: Above {
    if are_gathered(ends, sheet, above.said) {
      clashes(end_for(ends, sheet, row), row) == is_at_odds_with(above.said, next)
    }
  } by {
    a_clash_is_with_an_earlier_row(ends, sheet, row, above.said, next)
  }
}

proof fn a_fiber_is_added(
  after: Map<EndKey, End>,
  before: Map<EndKey, End>,
  sheet: Str,
  row: Row,
  next: Statement,
) {
  require row.says(next),
    not clashes(end_for(before, sheet, row), row),
    is_added(after, before, sheet, row)
  claim is_addition(after, before, sheet, next)

  prove every above: Above {
    if are_gathered(before, sheet, above.said) {
      not is_at_odds_with(above.said, next) and are_gathered(after, sheet, above.said + [next])
    }
  } by {
    a_clash_is_with_an_earlier_row(before, sheet, row, above.said, next)
    a_row_is_gathered(after, before, sheet, row, above.said, next)
  }
}

spec fn Draft.is_one_row_past(self, before: Draft, cells: [Text]) -> Bool {
  @is_for_same_sheet(before)
    and ((@has_added(before, cells) and identical(@problems, before.problems))
      or (before.must_refuse(cells) and not @problems.is_empty()))
}

proof fn a_row_extends_the_draft(after: Draft, before: Draft, said: [Statement], cells: [Text]) {
  spec next = before.columns.statement_in(cells)

  require before.is_draft_of(said), after.is_one_row_past(before, cells)

  claim after.is_draft_of(said + [next])

  spec sheet = before.sheet
  good_rows_grow_by_one(said, next)
  closures_grow_by_one(before.closure, sheet, said, next)
  directions_grow_by_one(before.directions, before.columns, said, next)
  a_direction_is_noted(after.directions, before.directions, before.columns, said, next)
  spec above = Above { said }
  prove if is_clash(before.ends, sheet, next) and are_gathered(before.ends, sheet, above.said) {
    is_at_odds_with(above.said, next)
  }

  if before.problems.is_empty() and after.has_added(before, cells) {
    prove not is_at_odds_with(above.said, next)
    prove is_noted(after.closure, before.closure, sheet, next.closure)
    prove not is_other_closure(before.closure, next.closure)
    a_closure_is_noted(after.closure, before.closure, sheet, said, next)
    prove are_gathered(after.ends, sheet, said + [next])
  }
}

spec fn Row.says(self, said: Statement) -> Bool {
  @sheath == said.sheath
    and @toward == said.toward
    and said.tube == @slot.tube
    and said.position == @slot.position
    and @name == said.name
    and if @roll is some(roll) { said.shift == roll.shift } else { said.shift is none }
}

spec fn key_of_row(row: Row) -> EndKey {
  (key_for(row.sheath), if row.toward is some(name) { key_for(name) } else { none })
}

// The end that a row belongs to, which starts out empty.
spec fn end_for(ends: Map<EndKey, End>, sheet: Str, row: Row) -> End {
  ends.get(key_of_row(row))
    else End { sheath: row.sheath, toward: row.toward, place: Place { sheet, line: row.line } }
}

spec fn is_added(after: Map<EndKey, End>, before: Map<EndKey, End>, sheet: Str, row: Row) -> Bool {
  key = key_of_row(row)
  after.get(key) is some(end)
    and has_row_added(end, end_for(before, sheet, row), row)
    and every other: EndKey {
      other == key or identical(after.get(other), before.get(other))
    }
}

// `after` is `before` with the row's fiber, and with its roll if the tube had none.
spec fn has_row_added(after: End, before: End, row: Row) -> Bool {
  fiber = Fiber { name: row.name, line: row.line }
  after.sheath == before.sheath
    and after.toward == before.toward
    and after.place == before.place
    and (every slot: Slot {
      after.fibers.get(slot) == if slot == row.slot { fiber } else { before.fibers.get(slot) }
    })
    and every tube: Tube {
      if tube == row.slot.tube and row.roll is some(roll) and not before.rolls.has(tube) {
        after.rolls.get(tube) == RecordedRoll { roll, line: row.line }
      } else {
        after.rolls.get(tube) == before.rolls.get(tube)
      }
    }
}

// The ends that have been gathered so far hold just what these rows say.
spec fn are_gathered(ends: Map<EndKey, End>, sheet: Str, said: [Statement]) -> Bool {
  opaque

  every key: EndKey { is_gathered(ends.get(key), sheet, key, end_rows(said, key)) }
}

spec fn is_gathered(held: End?, sheet: Str, key: EndKey, said: [Statement]) -> Bool {
  end = held else return said.size == 0
  end.place.sheet == sheet and key_of_end(end) == key and holds_just(end, said)
}

proof fn a_row_joins_its_end(
  after: End,
  before: End,
  row: Row,
  said: [Statement],
  next: Statement,
) {
  require row.says(next), not clashes(before, row), has_row_added(after, before, row)
  require holds_just(before, said)
    or (said.size == 0
      and before.sheath == row.sheath
      and before.toward == row.toward
      and before.fibers.is_empty()
      and before.rolls.is_empty())
  claim holds_just(after, said + [next])
}

proof fn a_row_is_gathered(
  after: Map<EndKey, End>,
  before: Map<EndKey, End>,
  sheet: Str,
  row: Row,
  said: [Statement],
  next: Statement,
) {
  require row.says(next),
    not clashes(end_for(before, sheet, row), row),
    is_added(after, before, sheet, row)
  claim if are_gathered(before, sheet, said) { are_gathered(after, sheet, said + [next]) }

  if are_gathered(before, sheet, said) {
    spec key = key_of_row(row)
    a_row_joins_its_end(after[key], end_for(before, sheet, row), row, end_rows(said, key), next)
  }
}

proof fn gathered_ends_are_a_reading(
  reading: [End],
  ends: Map<EndKey, End>,
  closure: Text?,
  sheet: Str,
  said: [Statement],
) {
  require are_gathered(ends, sheet, said), reading.size == ends.size
  require every at, entry in ends.entry_list() {
    identical(reading[at], End { ..entry.value, closure })
  }

  claim are_the_ends(reading, sheet, said)
}

spec fn is_at_odds_with(said: [Statement], next: Statement) -> Bool {
  any earlier in said { are_at_odds(earlier, next) }
}

proof fn good_rows_grow_by_one(said: [Statement], next: Statement) {
  claim are_good_rows(said + [next])
    == (are_good_rows(said) and is_well_formed(next) and not is_at_odds_with(said, next))
}

proof fn a_clash_is_with_an_earlier_row(
  ends: Map<EndKey, End>,
  sheet: Str,
  row: Row,
  said: [Statement],
  next: Statement,
) {
  require row.says(next)
  claim if are_gathered(ends, sheet, said) {
    clashes(end_for(ends, sheet, row), row) == is_at_odds_with(said, next)
  }

  if are_gathered(ends, sheet, said) {
    spec key = key_of_row(row)
    spec ours = end_rows(said, key)
    if ends.get(key) is some(end) { an_end_clashes_as_its_rows_do(end, row, ours, next) }
  }
}

proof fn an_end_clashes_as_its_rows_do(end: End, row: Row, said: [Statement], next: Statement) {
  require row.says(next), holds_just(end, said)
  require every earlier in said { key_of(earlier) == key_of(next) }
  claim clashes(end, row) == is_at_odds_with(said, next)

  spec fibers = fiber_rows(said, row.slot)
  spec tube_rolls = roll_rows(said, row.slot.tube)
  prove holds_fiber(end.fibers.get(row.slot), fibers)
  prove holds_roll(end.rolls.get(row.slot.tube), tube_rolls)
}

spec fn is_other_closure(held: Closure?, name: Str) -> Bool {
  name != "" and held is some(first) and key_for(name) != unicode.name_key(first.name)
}

spec fn is_noted(after: Closure?, before: Closure?, sheet: Str, name: Str) -> Bool {
  if name == "" or before is not none { return after == before }
  after is some(closure) and closure.name == name and closure.place.sheet == sheet
}

proof fn closures_grow_by_one(held: Closure?, sheet: Str, said: [Statement], next: Statement) {
  claim if names_one_closure(said + [next]) { names_one_closure(said) }
  claim if is_closure_of(held, sheet, said) {
    names_one_closure(said + [next]) == not is_other_closure(held, next.closure)
  }
}

proof fn a_closure_is_noted(
  after: Closure?,
  before: Closure?,
  sheet: Str,
  said: [Statement],
  next: Statement,
) {
  require is_closure_of(before, sheet, said), not is_other_closure(before, next.closure)
  require is_noted(after, before, sheet, next.closure)
  claim is_closure_of(after, sheet, said + [next])
}

// The directions hold just what these rows say, and are left empty if there's no `toward` column.
spec fn are_directions_of(directions: Directions, columns: Columns, said: [Statement]) -> Bool {
  opaque

  if columns.toward is none {
    return directions.lines_toward.is_empty() and every row in said { row.toward is none }
  }

  (every row in said {
    directions.first_rows.get(key_for(row.sheath))?.gives_toward == (row.toward is not none)
  })
    and (every key, _ in directions.first_rows {
      any row in said { key_for(row.sheath) == key }
    })
    and (every key: Text { directions.lines_toward.get(key)?.size != 0 })
    and every key: Text {
      directions.lines_toward.has(key) == any row in said { points_toward(row, key) }
    }
}

spec fn points_toward(row: Statement, key: Text) -> Bool {
  row.toward is some(name) and key_for(name) == key
}

spec fn breaks_with_first_row(directions: Directions, columns: Columns, next: Statement) -> Bool {
  opaque

  columns.toward is not none
    and directions.first_rows.get(key_for(next.sheath)) is some(first)
    and first.gives_toward != (next.toward is not none)
}

spec fn is_direction_noted(
  after: Directions,
  before: Directions,
  columns: Columns,
  next: Statement,
) -> Bool {
  opaque

  if columns.toward is none { return identical(after, before) }

  (every key: Text {
    after.first_rows.get(key)?.gives_toward
      == if key == key_for(next.sheath) and not before.first_rows.has(key) {
        next.toward is not none
      } else {
        before.first_rows.get(key)?.gives_toward
      }
  })
    and every key: Text {
      if points_toward(next, key) {
        after.lines_toward.get(key) is some(lines) and lines.size > 0
      } else {
        after.lines_toward.get(key) == before.lines_toward.get(key)
      }
    }
}

proof fn directions_grow_by_one(
  directions: Directions,
  columns: Columns,
  said: [Statement],
  next: Statement,
) {
  require columns.toward is not none or next.toward is none
  claim if gives_toward_alike(said + [next]) { gives_toward_alike(said) }
  claim if are_directions_of(directions, columns, said) {
    gives_toward_alike(said + [next]) == not breaks_with_first_row(directions, columns, next)
  }
}

proof fn a_direction_is_noted(
  after: Directions,
  before: Directions,
  columns: Columns,
  said: [Statement],
  next: Statement,
) {
  require columns.toward is not none or next.toward is none
  claim if are_directions_of(before, columns, said)
      and not breaks_with_first_row(before, columns, next)
      and is_direction_noted(after, before, columns, next) {
    are_directions_of(after, columns, said + [next])
  }
}

proof fn directions_are_checked(
  directions: Directions,
  columns: Columns,
  held: Closure?,
  sheet: Str,
  said: [Statement],
) {
  claim if are_directions_of(directions, columns, said) and is_closure_of(held, sheet, said) {
    points_elsewhere(said)
      == if held is some(own) {
        (directions.lines_toward.get(unicode.name_key(own.name)) else []).size == 0
      } else {
        directions.lines_toward.is_empty()
      }
  }

  if are_directions_of(directions, columns, said) {
    prove every row in said {
      if row.toward is some(name) { directions.lines_toward.has(key_for(name)) }
    }
  }
}

proof fn ends_need_rows(ends: [End], sheet: Str, said: [Statement]) {
  require are_the_ends(ends, sheet, said)
  claim (ends.size == 0) == (said.size == 0)

  if said.size > 0 { prove end_rows(said, key_of(said[0])).size > 0 }

  if ends.size > 0 {
    prove holds_just(ends[0], end_rows(said, key_of_end(ends[0])))
  }
}

proof fn good_rows_have_sound_ends(reading: Sheet, sheet: Str, said: [Statement]) {
  require gives_toward_alike(said), points_elsewhere(said)
  require is_closure_of(reading.closure, sheet, said), are_the_ends(reading.ends, sheet, said)
  require every end in reading.ends { end.closure == reading.closure?.name }
  claim spans.are_sound(reading.ends)

  spec ends = reading.ends
  prove every end in ends {
    any row in said { row.sheath == end.sheath and row.toward == end.toward }
  }
}
