// The steps by which `groups_of` is proved to follow span_rules.stet.

part of spans

proof fn fellows_are_sound(ends: [End], end: End) {
  require are_sound(ends)
  claim are_sound(fellows(ends, end))
}

pub proof fn sound_ends_may_be_reordered(a: [End], b: [End]) {
  require are_sound(a), is_permutation(b, a)
  claim are_sound(b)
}

spec fn are_the_plain_closures(plain_at: Set<Text>, ends: [End]) -> Bool {
  every key: Text {
    plain_at.has(key) == any end in ends {
      end.toward is none and end.closure is some(name) and unicode.name_key(name) == key
    }
  }
}

spec fn key_of(end: End, plain_at: Set<Text>) -> GroupKey {
  opaque

  closure = end.closure else return :unnamed(end.place.sheet)
  here = unicode.name_key(closure)
  toward = end.toward else return :plain_end(here)
  there = unicode.name_key(toward)
  if plain_at.has(there) { return :plain_end(there) }
  if here < there { :between(here, there) } else { :between(there, here) }
}

spec fn ends_with_key(ends: [End], plain_at: Set<Text>, key: GroupKey) -> [End] {
  ends.filter(end => key_of(end, plain_at) == key)
}

proof fn a_key_is_shared_by_fellows(
  ends: [End],
  sheath: Text,
  plain_at: Set<Text>,
  i: Int,
  j: Int,
) {
  require are_sound(ends), are_of_sheath(ends, sheath), are_the_plain_closures(plain_at, ends)
  require 0 <= i < ends.size, 0 <= j < ends.size
  claim (key_of(ends[i], plain_at) == key_of(ends[j], plain_at))
    == belong_together(ends, ends[i], ends[j])

  prove points_away(ends[i]) and points_away(ends[j])
  prove every k in 0..ends.size { k == i or not overlap(ends[k], ends[i]) }
  prove every k in 0..ends.size { k == j or not overlap(ends[k], ends[j]) }
}

spec fn is_group_in(ends: [End], group: [End]) -> Bool {
  opaque

  group.size > 0 and identical(group, fellows(ends, group[0])) and are_in_order(group)
}

proof fn a_key_gathers_a_group(ends: [End], sheath: Text, plain_at: Set<Text>, key: GroupKey) {
  require are_sound(ends), are_of_sheath(ends, sheath), are_the_plain_closures(plain_at, ends)
  require are_in_order(ends), ends_with_key(ends, plain_at, key).size > 0
  claim is_group_in(ends, ends_with_key(ends, plain_at, key))

  prove every i in 0..ends.size {
    every j in 0..ends.size {
      (key_of(ends[i], plain_at) == key_of(ends[j], plain_at))
        == belong_together(ends, ends[i], ends[j])
    }
  } by {
    a_key_is_shared_by_fellows(ends, sheath, plain_at, i, j)
  }
}

// The groups are the same whichever end is read first.
pub proof fn groups_ignore_the_order(groups: [List<End>], a: [End], b: [End]) {
  require is_permutation(a, b), are_the_groups(groups, a)
  claim are_the_groups(groups, b)

  prove every group in groups { is_permutation(group, fellows(b, group[0])) }
}

pub proof fn every_end_is_grouped(groups: [List<End>], ends: [End], end: End) {
  require are_the_groups(groups, ends), ends.count_of(end) > 0
  claim any group in groups { group.count_of(end) > 0 }
}

pub proof fn a_group_is_of_its_ends(groups: [List<End>], ends: [End], at: Int) {
  require are_the_groups(groups, ends), 0 <= at < groups.size
  claim every end in groups[at] {
    any other in ends { identical(other, end) }
  }
}
