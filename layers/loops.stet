// Finds the loops among effects that wait for each other.
//
// An effect is a position in `waits`, which lists the others that each one waits for.
part proofs/loops

import graph { Graph }

// Whether there's a chain of waits from one effect to the other. It may have no links at all.
internal spec fn leads_to(waits: [List<Int>], from: Int, to: Int) -> Bool {
  opaque
  any limit: Limit { leads_within(waits, from, to, limit.links) }
}

spec data Limit { links: Int }  // A plain Int would stop at 64 bits.

spec fn leads_within(waits: [List<Int>], from: Int, to: Int, links: Int) -> Bool {
  decreases max(links, 0)

  from == to
    or (links > 0 and any next in row(waits, from) { leads_within(waits, next, to, links - 1) })
}

internal spec fn row(lists: [List<Int>], at: Int) -> [Int] { lists.get(at) else [] }

internal spec fn share_a_loop(waits: [List<Int>], a: Int, b: Int) -> Bool {
  leads_to(waits, a, b) and leads_to(waits, b, a)
}

internal spec fn are_groups_of(groups: [u32], waits: [List<Int>]) -> Bool {
  groups.size == waits.size and every a, of_a in groups {
    every b, of_b in groups { (of_a == of_b) == share_a_loop(waits, a, b) }
  }
}

// Returns a number for each effect's group, which is its loop, or else just itself.
internal fn group(waits: [List<Int>]) -> List<u32> {
  claim are_groups_of(result, waits)

  // This is the usual case, and it needs no search and no check.
  if waits.all(awaited => awaited.is_empty()) { return List.filled_by(waits.size, at => u32(at)) }

  // The graph library doesn't prove its components, so its answer is checked.
  groups = Graph.of_lists(waits).strongly_connected_components().labels
  if not is_grouped_by_loop(waits, groups) { panic("the graph library found the wrong loops") }
  groups
}

// Whether the groups are just the loops, with each numbered above those that it waits for.
fn is_grouped_by_loop(waits: [List<Int>], groups: [u32]) -> Bool {
  require groups.size == waits.size

  claim if result { are_groups_of(groups, waits) }

  // If no wait leads up to a higher group, no loop can span two of them.
  var waiters = List.filled(waits.size, List<Int>())
  for waiter, awaited in waits {
    invariant waiters.size == waits.size and is_reversed_from(waiters, waits)
    invariant every a in 0..waiter {
      every b in waits[a] { 0 <= b < groups.size and groups[b] <= groups[a] }
    }

    for other in awaited {
      if groups[other] > groups[waiter] { return false }
      if groups[other] == groups[waiter] { waiters[other].push(waiter) }
    }
  }

  // A group is one loop if a single member, its leader, leads to and from all the others.
  var leaders = List.filled(groups.size, 0)
  for at, group in groups { leaders[group] = at }
  if not leads_to_all(waits, groups, leaders) or not leads_to_all(waiters, groups, leaders) {
    return false
  }

  proof checked_groups_are_loops(waits, waiters, groups, leaders)
  true
}

// Whether each group's leader leads to all its members, without leaving the group.
fn leads_to_all(links: [List<Int>], groups: [u32], leaders: [Int]) -> Bool {
  require links.size == groups.size

  claim if result {
    every at in 0..groups.size { is_led(links, groups, leaders, at) }
  }

  var is_reached = List.filled(groups.size, false), to_visit = List<Int>()
  for start, group in groups {
    invariant every at, reached in is_reached {
      if reached { is_led(links, groups, leaders, at) }
    }

    if leaders[group] != start { continue }
    to_visit.push(start)
    while to_visit.pop() is some(at) {
      decreases (is_reached.count(reached => not reached), to_visit.size)

      if is_reached[at] { continue }
      is_reached[at] = true
      for next in links[at] {
        invariant every other in to_visit { is_led(links, groups, leaders, other) }

        if groups[next] == groups[at] and not is_reached[next] {
          proof chain_grows(links, leaders[groups[at]], at, next)
          to_visit.push(next)
        }
      }
    }
  }

  is_reached.all(reached => reached)
}
