// What a sheet says, stated apart from the code that reads it.

part of sheets

// What one row says. A number is none if its cell doesn't hold one.
spec data Statement { sheath: Text, tube: Int?, position: Int?, name: Text, shift: Int? }

// Takes the cells of a row, without the spaces around them.
spec fn statement_of(sheath: Str, tube: Str, color: Str, name: Str, roll: Str) -> Statement {
  Statement {
    sheath,
    tube: if colors.position_of(tube.lower_ascii()) is some(number) {
      number
    } else {
      tube.to_int()
    },
    position: colors.position_of(color.lower_ascii()),
    name,
    shift: roll.to_int(),
  }
}

spec fn Columns.statement_in(self, cells: [Text]) -> Statement {
  statement_of(
    cell_at(cells, @sheath),
    cell_at(cells, @tube),
    cell_at(cells, @color),
    cell_at(cells, @name),
    cell_at(cells, @roll),
  )
}

spec fn cell_at(cells: [Text], column: Size?) -> Str {
  if column is some(at) and at < cells.size { unicode.trim(cells[at]) } else { "" }
}

spec fn Columns.is_good_row(self, cells: [Text]) -> Bool {
  said = @statement_in(cells)
  cells.size == @count
    and said.sheath != ""
    and (said.tube else 0) >= 1
    and said.position is not none
    and (cell_at(cells, @roll) == "" or (said.shift is some(shift) and -11 <= shift <= 11))
}

spec fn Row.says(self, said: Statement) -> Bool {
  @sheath == said.sheath
    and said.tube == @slot.tube
    and said.position == @slot.position
    and @name == said.name
    and if @roll is some(roll) { said.shift == roll.shift } else { said.shift is none }
}
