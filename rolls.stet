// A fiber's slot in a sheath, and the rolls that move it between one end and the other.

pub module

import ./colors { Color, Position }

// Tubes 1 to 12 go by the standard colors, but a large cable has more.
pub type Tube = Int where it >= 1

pub data Slot { tube: Tube, position: Position }

pub fn Slot.color(self) -> Color { Color.at(@position) }

pub type Shift = Int where -11 <= it <= 11

// A deliberate shift of all the positions in a tube, which wraps from 12 to 1. Under a shift of 2,
// the fiber that's blue at this end is green at the far end, and the aqua one is orange.
pub data Roll { shift: Shift }

pub const straight: Roll = Roll { shift: 0 }

// Returns the slot at the far end of the fiber that's in `slot` at this end.
pub fn Roll.apply(self, slot: Slot) -> Slot {
  claim result.tube == slot.tube
  claim (result.position - slot.position - @shift) % 12 == 0

  Slot { tube: slot.tube, position: (slot.position - 1 + @shift).floor_mod(12) + 1 }
}

// Returns the same roll as the far end sees it.
pub fn Roll.reverse(self) -> Roll { Roll { shift: -@shift } }

// Rolls can differ and still be equivalent, since 3 forward is the same as 9 back.
pub fn Roll.is_equivalent(self, other: Roll) -> Bool { (@shift - other.shift) % 12 == 0 }

pub proof fn the_reverse_undoes_a_roll(roll: Roll, slot: Slot) {
  claim roll.reverse().apply(roll.apply(slot)) == slot
  claim roll.apply(roll.reverse().apply(slot)) == slot
}

pub proof fn no_two_fibers_land_in_one_slot(roll: Roll, a: Slot, b: Slot) {
  claim if a != b { roll.apply(a) != roll.apply(b) }
}

pub proof fn equivalent_rolls_move_fibers_alike(a: Roll, b: Roll, slot: Slot) {
  claim a.is_equivalent(b) == (a.apply(slot) == b.apply(slot))
}
