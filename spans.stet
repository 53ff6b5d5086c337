// Sorts out which of a sheath's ends belong together, where it runs through several closures.

import unicode
import ./ends { End }

// Takes one sheath's ends in order of path and then line, and puts each in one group. A group of
// two is a span, an end that's alone is one-ended, and a larger group is ambiguous.
//
// The groups are in the order that their findings are reported.
pub fn groups_of(take ends: List<End>) -> List<List<End>> {
  if ends.all(end => end.toward is none) { return [ends] }

  plain_at = closures_with_plain_ends(ends)
  var by_key = Map<GroupKey, List<End>>()
  for end in take ends { by_key.get_or_insert(group_key(end, plain_at), []).push(end) }

  // One sheath may hold a whole route's fibers, and `values` would copy them.
  var groups = List<List<End>>()
  for _, group in take by_key { groups.push(group) }

  // Spans go by both of their paths. The sort is stable, so other groups stay in order of line.
  groups.sort_by(group => {
    (group[0].place.sheet[..], if group.size == 2 { group[1].place.sheet[..] } else { "" })
  })

  groups
}

fn closures_with_plain_ends(ends: [End]) -> Set<Text> {
  var closures = Set<Text>()
  for end in ends {
    if end.toward is none and end.closure is some(name) { closures.add(unicode.name_key(name)) }
  }

  closures
}

// What the ends of a group have in common. A closure goes by the `name_key` of its name.
type GroupKey =
  // Each is at one of these closures and points toward the other. The lesser name is first.
  | between(Text, Text)
  // Each is the plain end at this closure, or points toward it.
  | plain_end(closure: Text)
  // Nothing can point toward a sheet that names no closure.
  | unnamed(sheet: Text)

fn group_key(end: End, plain_at: Set<Text>) -> GroupKey {
  here = unicode.name_key(end.closure else return :unnamed(end.place.sheet))
  there = unicode.name_key(end.toward else return :plain_end(here))
  if plain_at.has(there) { return :plain_end(there) }
  if here < there { :between(here, there) } else { :between(there, here) }
}
