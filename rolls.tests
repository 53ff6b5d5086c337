fn rolled(color: Color, shift: Shift) -> Color {
  Roll { shift }.apply(Slot { tube: 3, position: color.position() }).color()
}

test rolled {
  :blue, 0    => :blue
  :blue, 2    => :green
  :aqua, 2    => :orange
  :blue, -1   => :aqua
  :aqua, 11   => :rose
  :green, -11 => :brown
}

test "a roll and then its reverse leave a fiber where it was" (roll: Roll, slot: Slot) {
  expect roll.reverse().apply(roll.apply(slot)) == slot
}

test "3 forward is the same as 9 back, and not as 3 back" {
  expect Roll { shift: 3 }.is_equivalent(Roll { shift: -9 })
  expect not Roll { shift: 3 }.is_equivalent(Roll { shift: -3 })
}
