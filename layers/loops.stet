// Finds the loops among effects that wait for each other.
//
// An effect is a position in `graph`, which lists the others that each one waits for. Its
// component is its loop, or just itself if it isn't in one.
part proofs/loops

import graph { Graph }

// Whether there's a chain of waits from one effect to the other. It may have no links at all.
internal spec fn leads_to(graph: [List<Int>], from: Int, to: Int) -> Bool {
  opaque
  any limit: Limit { leads_within(graph, from, to, limit.links) }
}

spec data Limit { links: Int }  // A plain Int would stop at 64 bits.

spec fn leads_within(graph: [List<Int>], from: Int, to: Int, links: Int) -> Bool {
  decreases max(links, 0)

  from == to
    or (links > 0 and any next in row(graph, from) { leads_within(graph, next, to, links - 1) })
}

internal spec fn row(lists: [List<Int>], at: Int) -> [Int] { lists.get(at) else [] }

internal spec fn share_a_loop(graph: [List<Int>], a: Int, b: Int) -> Bool {
  leads_to(graph, a, b) and leads_to(graph, b, a)
}

internal spec fn are_components_of(components: [u32], graph: [List<Int>]) -> Bool {
  components.size == graph.size and every a, of_a in components {
    every b, of_b in components { (of_a == of_b) == share_a_loop(graph, a, b) }
  }
}

// Returns a number for each effect's component.
internal fn components_of(graph: [List<Int>]) -> List<u32> {
  claim are_components_of(result, graph)

  // This is the usual case, and it needs no search and no check.
  if graph.all(awaited => awaited.is_empty()) { return List.filled_by(graph.size, at => u32(at)) }

  // The graph library doesn't prove its components, so its answer is checked.
  components = Graph.of_lists(graph).strongly_connected_components().labels
  if not are_the_components(graph, components) { panic("the graph library found the wrong loops") }
  components
}

// Whether the components are just the loops, with each numbered above those that it waits for.
fn are_the_components(graph: [List<Int>], components: [u32]) -> Bool {
  require components.size == graph.size

  claim if result { are_components_of(components, graph) }

  // If no wait leads up to a higher component, no loop can span two of them.
  var waiters = List.filled(graph.size, List<Int>())
  for waiter, awaited in graph {
    invariant waiters.size == graph.size and is_reversed_from(waiters, graph)
    invariant every a in 0..waiter {
      every b in graph[a] { 0 <= b < components.size and components[b] <= components[a] }
    }

    for other in awaited {
      if components[other] > components[waiter] { return false }
      if components[other] == components[waiter] { waiters[other].push(waiter) }
    }
  }

  // A component is one loop if a single member, its leader, leads to and from all the others.
  var leaders = List.filled(components.size, 0)
  for at, component in components { leaders[component] = at }
  if not leads_to_all(graph, components, leaders)
      or not leads_to_all(waiters, components, leaders) {
    return false
  }

  proof checked_components_are_loops(graph, waiters, components, leaders)
  true
}

// Whether each component's leader leads to all its members, without leaving the component.
fn leads_to_all(links: [List<Int>], components: [u32], leaders: [Int]) -> Bool {
  require links.size == components.size

  claim if result {
    every at in 0..components.size { is_led(links, components, leaders, at) }
  }

  var is_reached = List.filled(components.size, false), to_visit = List<Int>()
  for start, component in components {
    invariant every at, reached in is_reached {
      if reached { is_led(links, components, leaders, at) }
    }

    if leaders[component] != start { continue }
    to_visit.push(start)
    while to_visit.pop() is some(at) {
      decreases (is_reached.count(reached => not reached), to_visit.size)

      if is_reached[at] { continue }
      is_reached[at] = true
      for next in links[at] {
        invariant every other in to_visit { is_led(links, components, leaders, other) }

        if components[next] == components[at] and not is_reached[next] {
          proof chain_grows(links, leaders[components[at]], at, next)
          to_visit.push(next)
        }
      }
    }
  }

  is_reached.all(reached => reached)
}
