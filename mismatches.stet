// Compares the two ends of one span.

import unicode
import ./colors { Color }
import ./ends { End, Fiber, Place }
import ./rolls { Roll, Slot, Tube }

part mismatch_rules

// One disagreement between the two ends of a span. If an end has no row for the fiber, its place
// is that of the end's first row.
pub data Mismatch { sheath: Text, tube: Tube, first: Place, second: Place, difference: Difference }

pub type Difference =
  // These should be the same fiber. Their colors differ if the tube is rolled.
  | fibers(first: Listing, second: Listing)
  // Neither roll is the reverse of the other, so the tube's fibers couldn't be paired.
  | rolls(first: Roll, second: Roll)

// The name is empty for a spare, and none if the sheet has no row for this color.
pub data Listing { color: Color, name: Text? }

// Returns the mismatches in order of tube, and then of position at the first end.
pub fn compare(first: End, second: End) -> List<Mismatch> {
  claim are_the_mismatches(result, first, second)
  claim every mismatch in result { mismatch.sheath == first.sheath }

  tubes = tubes_of(first, second)
  var found = List<Mismatch>()
  for at, tube in tubes {
    invariant every slot: Slot {
      fiber_reports(found, slot)
        == if tubes[..at].has(slot.tube) and fiber_differs(first, second, slot) { 1 } else { 0 }
    }

    invariant every other: Tube {
      roll_reports(found, other)
        == if tubes[..at].has(other) and rolls_conflict(first, second, other) { 1 } else { 0 }
    }

    found.append(compare_tube(first, second, tube))
  }

  found
}

fn tubes_of(first: End, second: End) -> List<Tube> {
  claim every slot, _ in first.fibers { result.has(slot.tube) }
  claim every slot, _ in second.fibers { result.has(slot.tube) }
  claim every tube, _ in first.rolls { result.has(tube) }
  claim every i in 0..result.size { not result[..i].has(result[i]) }

  var tubes = Set.of(first.rolls.keys())
  tubes.extend(first.fibers.map((slot, _) => slot.tube))
  tubes.extend(second.fibers.map((slot, _) => slot.tube))
  tubes.keys().sorted()
}

fn compare_tube(first: End, second: End, tube: Tube) -> List<Mismatch> {
  claim every slot: Slot {
    fiber_reports(result, slot)
      == if slot.tube == tube and fiber_differs(first, second, slot) { 1 } else { 0 }
  }

  claim every other: Tube {
    roll_reports(result, other)
      == if other == tube and rolls_conflict(first, second, tube) { 1 } else { 0 }
  }

  claim every mismatch in result { cites_its_rows(mismatch, first, second) }

  if compare_rolls(first, second, tube) is some(mismatch) { return [mismatch] }

  roll = roll_between(first, second, tube)
  var found = List<Mismatch>()
  for position in 1..13 {
    invariant every slot: Slot {
      fiber_reports(found, slot)
        == if slot.tube == tube
            and slot.position < position
            and fiber_differs(first, second, slot) {
              1
            } else {
              0
            }
    }

    invariant every mismatch in found {
      mismatch.difference is :fibers(_, _) and cites_its_rows(mismatch, first, second)
    }

    near = Slot { tube, position }
    if compare_fibers(first, near, second, roll.apply(near)) is some(mismatch) {
      found.push(mismatch)
    }
  }

  found
}

fn compare_rolls(first: End, second: End, tube: Tube) -> Mismatch? {
  forward = try first.rolls.get(tube)
  back = try second.rolls.get(tube)
  if forward.roll.is_equivalent(back.roll.reverse()) { return none }

  Mismatch {
    sheath: first.sheath,
    tube,
    first: Place { sheet: first.place.sheet, line: forward.line },
    second: Place { sheet: second.place.sheet, line: back.line },
    difference: :rolls(forward.roll, back.roll),
  }
}

// Returns the roll from the first end to the second, whichever of them records it.
fn roll_between(first: End, second: End, tube: Tube) -> Roll {
  if first.rolls.get(tube) is some(recorded) { return recorded.roll }
  if second.rolls.get(tube) is some(recorded) { return recorded.roll.reverse() }
  rolls.straight
}

fn compare_fibers(first: End, near: Slot, second: End, far: Slot) -> Mismatch? {
  if agree(first, near, second, far) { return none }

  Mismatch {
    sheath: first.sheath,
    tube: near.tube,
    first: place_of(first, near),
    second: place_of(second, far),
    difference: :fibers(listing_of(first, near), listing_of(second, far)),
  }
}

fn agree(first: End, near: Slot, second: End, far: Slot) -> Bool {
  here = first.fibers.get(near) else return not second.fibers.has(far)
  there = second.fibers.get(far) else return false

  // Nearly all names are spelled alike, and those don't need a key.
  here.name == there.name or unicode.name_key(here.name) == unicode.name_key(there.name)
}

fn place_of(end: End, slot: Slot) -> Place {
  Place { sheet: end.place.sheet, line: end.fibers.get(slot)?.line else end.place.line }
}

fn listing_of(end: End, slot: Slot) -> Listing {
  Listing { color: slot.color(), name: end.fibers.get(slot)?.name }
}

Mismatch is Shown {
  fn text(self) -> LogLine {
    detail: LogLine = match @difference {
      :fibers(here, there) => "{@first} {here}, but {@second} {there}"
      :rolls(forward, back) => {
        "{@first} records a roll of {forward.shift}, but {@second} records {back.shift}, which isn't its reverse"
      }
    }

    "sheath {@sheath}, tube {tube_name(@tube)}: {detail}"
  }
}

Listing is Shown {
  fn text(self) -> LogLine {
    name = @name else return "doesn't list {@color.name}"
    if name.is_empty() { "has a spare on {@color.name}" } else { "has {name} on {@color.name}" }
  }
}

fn tube_name(tube: Tube) -> Text {
  if tube <= 12 { colors.name_at(tube) } else { "{tube}" }
}
