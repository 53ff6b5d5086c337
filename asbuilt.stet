// Checks that the splice sheets at the two ends of every sheath agree.

pub module

must be proved

import ./colors
import ./rolls

pub type Color = colors.Color
pub type Position = colors.Position
pub type Tube = rolls.Tube
pub type Slot = rolls.Slot
pub type Roll = rolls.Roll
