// Sorts out which of a sheath's ends belong together, where it runs through several closures.

import unicode
import ./ends { End }

part span_rules, proofs/span_steps

// Takes the ends of a sheath that gives `toward` somewhere, in order of path and then line, and
// puts each in one group. A group of two is a span, an end that's alone is one-ended, and a larger
// group is ambiguous.
//
// The groups are in the order that their findings are reported.
pub fn groups_of(take ends: List<End>) -> List<List<End>> {
  spec sheath = unicode.name_key((old ends)[0].sheath)
  proved require ends.size > 0 and are_of_sheath(ends, unicode.name_key(ends[0].sheath))
  proved require are_sound(ends) and are_in_order(ends)
  claim are_the_groups(result, old ends)
  claim every group in result { is_group(sheath, group) }

  plain_at = closures_with_plain_ends(ends)
  var by_key = Map<GroupKey, List<End>>()
  for at, end in take ends {
    invariant every key: GroupKey {
      identical(by_key.get(key) else [], ends_with_key((old ends)[..at], plain_at, key))
    }

    invariant every _, group in by_key { group.size > 0 }
    invariant every other: End {
      by_key.values().sum(group => group.count_of(other)) == (old ends)[..at].count_of(other)
    }

    by_key.get_or_insert(group_key(end, plain_at), []).push(end)
  }

  prove every key, group in by_key { is_group_in(old ends, group) } by {
    prove identical(group, ends_with_key(old ends, plain_at, key))
    a_key_gathers_a_group(old ends, sheath, plain_at, key)
  }

  // Spans go by both of their paths. The sort is stable, so other groups stay in order of line.
  var groups = into_groups(by_key)
  prove every group in groups { is_group_in(old ends, group) }
  groups.sort_by(group => {
    (group[0].place.sheet[..], if group.size == 2 { group[1].place.sheet[..] } else { "" })
  })

  prove every group in groups { is_group_in(old ends, group) }
  groups
}

// One sheath may hold a whole route's fibers, and `values` would copy them.
fn into_groups(take by_key: Map<GroupKey, List<End>>) -> List<List<End>> {
  claim identical(result, (old by_key).values())

  var groups = List<List<End>>()
  for _, group in take by_key { groups.push(group) }
  groups
}

fn closures_with_plain_ends(ends: [End]) -> Set<Text> {
  claim are_the_plain_closures(result, ends)

  var closures = Set<Text>()
  for end in ends {
    if end.toward is none and end.closure is some(name) { closures.add(unicode.name_key(name)) }
  }

  closures
}

// What the ends of a group have in common. A closure goes by the `name_key` of its name.
type GroupKey =
  // Each is at one of these closures and points toward the other. The lesser name is first.
  | between(Text, Text)
  // Each is the plain end at this closure, or points toward it.
  | plain_end(closure: Text)
  // Nothing can point toward a sheet that names no closure.
  | unnamed(sheet: Text)

fn group_key(end: End, plain_at: Set<Text>) -> GroupKey {
  claim result == key_of(end, plain_at)

  here = unicode.name_key(end.closure else return :unnamed(end.place.sheet))
  there = unicode.name_key(end.toward else return :plain_end(here))
  if plain_at.has(there) { return :plain_end(there) }
  if here < there { :between(here, there) } else { :between(there, here) }
}
