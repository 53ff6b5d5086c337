// Checks that the splice sheets at the two ends of every sheath agree.

pub module

must be proved

import ./colors

pub type Color = colors.Color
pub type Position = colors.Position
