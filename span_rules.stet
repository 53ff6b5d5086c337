// Which of a sheath's ends belong together, stated apart from the code that groups them.

part of spans

// Each end is in one group, with just the ends that it belongs with.
pub spec fn are_the_groups(groups: [List<End>], ends: [End]) -> Bool {
  opaque

  (every end: End {
    groups.sum(group => group.count_of(end)) == ends.count_of(end)
  })
    and every group in groups {
      group.size > 0 and is_permutation(group, fellows(ends, group[0]))
    }
}

spec fn fellows(ends: [End], end: End) -> [End] {
  ends.filter(other => belong_together(ends, end, other))
}

// Two ends point toward each other, or each is the same plain end or points toward it.
spec fn belong_together(ends: [End], a: End, b: End) -> Bool {
  opaque

  identical(a, b)
    or (points_at(a, b) and points_at(b, a))
    or any plain in ends { meets(a, plain) and meets(b, plain) }
}

spec fn meets(end: End, plain: End) -> Bool {
  if plain.toward is not none { return false }
  if end.toward is not none { return points_at(end, plain) }

  // A sheet that names no closure counts as a closure of its own.
  is_same_name(end.closure, plain.closure)
    or (end.closure is none and plain.closure is none and end.place.sheet == plain.place.sheet)
}

pub spec fn points_at(from: End, to: End) -> Bool { is_same_name(from.toward, to.closure) }

pub spec fn is_same_name(a: Text?, b: Text?) -> Bool {
  a is some(one) and b is some(other) and unicode.name_key(one) == unicode.name_key(other)
}

// What pairing relies on, and what holds for the ends of any folder that isn't refused.
pub spec fn are_sound(ends: [End]) -> Bool {
  opaque

  every j in 0..ends.size {
    points_away(ends[j]) and every i in 0..j { not overlap(ends[i], ends[j]) }
  }
}

pub spec fn points_away(end: End) -> Bool {
  end.toward is none or (end.closure is not none and not points_at(end, end))
}

// Two ends could be the same side of one closure.
pub spec fn overlap(a: End, b: End) -> Bool {
  unicode.name_key(a.sheath) == unicode.name_key(b.sheath)
    and is_same_name(a.closure, b.closure)
    and (a.toward is none or b.toward is none or is_same_name(a.toward, b.toward))
}

// The ends are in order of path, and the first spells this sheath's name.
pub spec fn is_group(key: Text, ends: [End]) -> Bool {
  ends.size > 0 and unicode.name_key(ends[0].sheath) == key and are_in_order(ends)
}

pub spec fn are_of_sheath(ends: [End], key: Text) -> Bool {
  every end in ends { unicode.name_key(end.sheath) == key }
}

pub spec fn are_in_order(ends: [End]) -> Bool {
  every j in 0..ends.size {
    every i in 0..j { ends[i].place.sheet <= ends[j].place.sheet }
  }
}

// The harm is an end that passes by agreeing with the wrong closure, or with the other side of its
// own. So two ends that are compared are at different closures, and neither points toward a third.
pub proof fn a_span_joins_the_right_closures(groups: [List<End>], ends: [End], key: Text, at: Int) {
  require are_sound(ends), are_of_sheath(ends, key), are_the_groups(groups, ends)
  require 0 <= at < groups.size, groups[at].size == 2
  claim may_be_compared(groups[at][0], groups[at][1])
  claim may_be_compared(groups[at][1], groups[at][0])

  spec group = groups[at]
  spec others = fellows(ends, group[0])
  permutation_has_same_items(group, others)
  fellows_are_sound(ends, group[0])
  sound_ends_may_be_reordered(others, group)
  prove not overlap(group[0], group[1])
  prove belong_together(ends, group[0], group[1])
  prove every plain in ends {
    if meets(group[0], plain) { identical(plain, group[0]) or identical(plain, group[1]) }
  } by {
    prove meets(plain, plain)
    prove belong_together(ends, group[0], plain)
  }
}

pub spec fn may_be_compared(a: End, b: End) -> Bool {
  opaque

  (a.toward is none or points_at(a, b))
    and (b.toward is none or points_at(b, a))
    and not is_same_name(a.closure, b.closure)
}
