// What counts as a mismatch, stated apart from the code that finds them.

part of mismatches

// Each disagreement is reported once, and nothing else is.
pub spec fn are_the_mismatches(found: [Mismatch], first: End, second: End) -> Bool {
  opaque

  fibers_once = every slot: Slot {
    fiber_reports(found, slot) == if fiber_differs(first, second, slot) { 1 } else { 0 }
  }

  rolls_once = every tube: Tube {
    roll_reports(found, tube) == if rolls_conflict(first, second, tube) { 1 } else { 0 }
  }

  fibers_once and rolls_once and every mismatch in found { cites_its_rows(mismatch, first, second) }
}

// How many places a tube's fibers move from one end to the other, by the records.
spec fn recorded_shift(from: End, to: End, tube: Tube) -> Int {
  if from.rolls.get(tube) is some(forward) { return forward.roll.shift }
  if to.rolls.get(tube) is some(back) { -back.roll.shift } else { 0 }
}

// Going there and back by the records doesn't bring a fiber to where it started.
spec fn rolls_conflict(first: End, second: End, tube: Tube) -> Bool {
  (recorded_shift(first, second, tube) + recorded_shift(second, first, tube)) % 12 != 0
}

spec fn far_slot(from: End, to: End, slot: Slot) -> Slot {
  moved = slot.position + recorded_shift(from, to, slot.tube)
  position = if moved > 12 { moved - 12 } else if moved < 1 { moved + 12 } else { moved }
  Slot { tube: slot.tube, position }
}

spec fn name_in(end: End, slot: Slot) -> Text? { unicode.name_key((try end.fibers.get(slot)).name) }

spec fn fiber_differs(from: End, to: End, slot: Slot) -> Bool {
  not rolls_conflict(from, to, slot.tube)
    and name_in(from, slot) != name_in(to, far_slot(from, to, slot))
}

// Counts the mismatches that are about this slot of the first end.
spec fn fiber_reports(found: [Mismatch], slot: Slot) -> Int {
  found.count(
    mismatch => mismatch.tube == slot.tube
      and mismatch.difference is :fibers(here, _)
      and here.color.position() == slot.position
  )
}

spec fn roll_reports(found: [Mismatch], tube: Tube) -> Int {
  found.count(mismatch => mismatch.tube == tube and mismatch.difference is :rolls(_, _))
}

spec fn cites_its_rows(mismatch: Mismatch, first: End, second: End) -> Bool {
  if mismatch.sheath != first.sheath { return false }
  if mismatch.first.sheet != first.place.sheet or mismatch.second.sheet != second.place.sheet {
    return false
  }

  match mismatch.difference {
    :fibers(here, there) => {
      near = Slot { tube: mismatch.tube, position: here.color.position() }
      far = far_slot(first, second, near)
      there.color.position() == far.position
        and cites_fiber(first, near, mismatch.first, here)
        and cites_fiber(second, far, mismatch.second, there)
    }
    :rolls(forward, back) => {
      first.rolls.get(mismatch.tube) is some(here)
        and here.roll == forward
        and here.line == mismatch.first.line
        and second.rolls.get(mismatch.tube) is some(there)
        and there.roll == back
        and there.line == mismatch.second.line
    }
  }
}

spec fn cites_fiber(end: End, slot: Slot, place: Place, listing: Listing) -> Bool {
  fiber = end.fibers.get(slot) else return listing.name is none and place.line == end.place.line
  listing.name == fiber.name and place.line == fiber.line
}

// Taking the ends in the other order finds the same mismatches, each seen from its other end.
pub proof fn either_end_may_be_first(a: End, b: End, slot: Slot) {
  claim rolls_conflict(a, b, slot.tube) == rolls_conflict(b, a, slot.tube)
  claim fiber_differs(a, b, slot) == fiber_differs(b, a, far_slot(a, b, slot))
}

// The harm is a repair that cuts the wrong customer. So if a span has no mismatch, whoever is on a
// fiber at either end is in the same tube at the other, and on the same color unless it's rolled.
pub proof fn no_mismatch_means_no_move(found: [Mismatch], a: End, b: End, slot: Slot) {
  require found.size == 0, are_the_mismatches(found, a, b)
  claim is_at_far_end(a, b, slot) and is_at_far_end(b, a, slot)

  // Mismatches go by their slot at the first end, so a slot of `b` is traced back to one of `a`.
  spec near = far_slot(b, a, slot)
  prove far_slot(a, b, near) == slot
}

pub spec fn is_at_far_end(from: End, to: End, slot: Slot) -> Bool {
  opaque

  if from.rolls.has(slot.tube) or to.rolls.has(slot.tube) {
    any other: Slot {
      other.tube == slot.tube and name_in(to, other) == name_in(from, slot)
    }
  } else {
    name_in(to, slot) == name_in(from, slot)
  }
}
