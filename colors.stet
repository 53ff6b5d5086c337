// The standard color order (TIA-598), which numbers the fibers in a tube and the tubes in a sheath.

pub module

pub type Position = Int where 1 <= it <= 12

// The order of the cases is the standard order.
pub type Color =
  | blue
  | orange
  | green
  | brown
  | slate
  | white
  | red
  | black
  | yellow
  | violet
  | rose
  | aqua

pub fn Color.position(self) -> Position { Int(self) + 1 }

pub fn Color.at(position: Position) -> Color { Color.all[position - 1] }

// Returns none unless `name` is one of the twelve names, in lower case.
pub fn position_of(name: Str) -> Position? { (try Color.from_name(name)).position() }

pub fn name_at(position: Position) -> Str { Color.at(position).name }

pub proof fn a_name_converts_back(name: Str) {
  claim if position_of(name) is some(position) { name_at(position) == name }
}

pub proof fn a_position_converts_back(position: Position) {
  claim position_of(name_at(position)) == position
}

// The order is written out a second time, so that moving a case of Color can't go unnoticed.
pub proof fn the_order_is_standard() {
  claim name_at(1) == "blue" and name_at(2) == "orange" and name_at(3) == "green"
  claim name_at(4) == "brown" and name_at(5) == "slate" and name_at(6) == "white"
  claim name_at(7) == "red" and name_at(8) == "black" and name_at(9) == "yellow"
  claim name_at(10) == "violet" and name_at(11) == "rose" and name_at(12) == "aqua"
}
