// Facts about chains of waits.
part of loops

spec fn is_led(links: [List<Int>], components: [u32], leaders: [Int], at: Int) -> Bool {
  components.get(at) is some(component)
    and leaders.get(component) is some(leader)
    and leads_to(links, leader, at)
}

// Whether each link of `backward` is one of `forward`'s, turned round.
spec fn is_reversed_from(backward: [List<Int>], forward: [List<Int>]) -> Bool {
  every a in 0..backward.size {
    every b in backward[a] { row(forward, b).has(a) }
  }
}

spec fn only_leads_down(graph: [List<Int>], components: [u32]) -> Bool {
  components.size == graph.size and every a in 0..graph.size {
    every b in graph[a] { 0 <= b < components.size and components[b] <= components[a] }
  }
}

proof fn checked_components_are_loops(
  graph: [List<Int>],
  waiters: [List<Int>],
  components: [u32],
  leaders: [Int],
) {
  require only_leads_down(graph, components), is_reversed_from(waiters, graph)
  require every at in 0..components.size {
    is_led(graph, components, leaders, at) and is_led(waiters, components, leaders, at)
  }

  claim are_components_of(components, graph)

  prove every a in 0..components.size {
    every b in 0..components.size {
      if components[a] == components[b] { leads_to(graph, a, b) }
    }
  } by {
    if components[a] == components[b] {
      chain_turns_round(waiters, graph, leaders[components[a]], a)
      chains_join(graph, a, leaders[components[a]], b)
    }
  }

  prove every a in 0..components.size {
    every b in 0..components.size {
      if leads_to(graph, a, b) { components[b] <= components[a] }
    }
  } by {
    chain_stays_inside(graph, components.map(component => component <= components[a]), a, b)
  }
}

proof fn chain_is_found(graph: [List<Int>], a: Int, b: Int, limit: Limit) {
  claim if leads_within(graph, a, b, limit.links) { leads_to(graph, a, b) }
}

proof fn chain_grows(graph: [List<Int>], a: Int, b: Int, c: Int) {
  claim if leads_to(graph, a, b) and row(graph, b).has(c) { leads_to(graph, a, c) }

  chains_join(graph, a, b, c)
}

proof fn link_then_chain(graph: [List<Int>], a: Int, b: Int, c: Int) {
  claim if row(graph, a).has(b) and leads_to(graph, b, c) { leads_to(graph, a, c) }

  unfold leads_to(graph, b, c)
  prove every limit: Limit {
    if row(graph, a).has(b) and leads_within(graph, b, c, limit.links) { leads_to(graph, a, c) }
  } by {
    prove leads_within(graph, b, c, max(limit.links, 0)) == leads_within(graph, b, c, limit.links)
    chain_is_found(graph, a, c, Limit { links: max(limit.links, 0) + 1 })
  }
}

internal proof fn chains_join(graph: [List<Int>], a: Int, b: Int, c: Int) {
  claim if leads_to(graph, a, b) and leads_to(graph, b, c) { leads_to(graph, a, c) }

  prove every limit: Limit {
    if leads_within(graph, a, b, limit.links) and leads_to(graph, b, c) { leads_to(graph, a, c) }
  } by {
    joins_within(graph, a, b, c, limit.links)
  }
}

proof fn joins_within(graph: [List<Int>], a: Int, b: Int, c: Int, links: Int) {
  decreases max(links, 0)
  claim if leads_within(graph, a, b, links) and leads_to(graph, b, c) { leads_to(graph, a, c) }

  if links > 0 {
    prove every next in row(graph, a) {
      if leads_within(graph, next, b, links - 1) and leads_to(graph, b, c) { leads_to(graph, a, c) }
    } by {
      joins_within(graph, next, b, c, links - 1)
      link_then_chain(graph, a, next, c)
    }
  }
}

proof fn chain_turns_round(backward: [List<Int>], forward: [List<Int>], a: Int, b: Int) {
  require is_reversed_from(backward, forward)

  claim if leads_to(backward, a, b) { leads_to(forward, b, a) }

  prove every limit: Limit {
    if leads_within(backward, a, b, limit.links) { leads_to(forward, b, a) }
  } by {
    turns_within(backward, forward, a, b, limit.links)
  }
}

proof fn turns_within(backward: [List<Int>], forward: [List<Int>], a: Int, b: Int, links: Int) {
  require is_reversed_from(backward, forward)
  decreases max(links, 0)

  claim if leads_within(backward, a, b, links) { leads_to(forward, b, a) }

  if links > 0 {
    prove every next in row(backward, a) {
      if leads_within(backward, next, b, links - 1) { leads_to(forward, b, a) }
    } by {
      turns_within(backward, forward, next, b, links - 1)
      chain_grows(forward, b, next, a)
    }
  }
}

// Whether the marked effects only wait for each other.
internal spec fn is_closed(graph: [List<Int>], is_inside: [Bool]) -> Bool {
  every a in 0..is_inside.size {
    if is_inside[a] {
      every b in row(graph, a) { is_inside.get(b) == true }
    }
  }
}

internal proof fn chain_stays_inside(graph: [List<Int>], is_inside: [Bool], a: Int, b: Int) {
  require is_closed(graph, is_inside), is_inside.get(a) == true

  claim if leads_to(graph, a, b) { is_inside.get(b) == true }

  prove every limit: Limit {
    if leads_within(graph, a, b, limit.links) { is_inside.get(b) == true }
  } by {
    stays_within(graph, is_inside, a, b, limit.links)
  }
}

proof fn stays_within(graph: [List<Int>], is_inside: [Bool], a: Int, b: Int, links: Int) {
  require is_closed(graph, is_inside), is_inside.get(a) == true
  decreases max(links, 0)

  claim if leads_within(graph, a, b, links) { is_inside.get(b) == true }

  if links > 0 {
    prove every next in row(graph, a) {
      if leads_within(graph, next, b, links - 1) { is_inside.get(b) == true }
    } by {
      stays_within(graph, is_inside, next, b, links - 1)
    }
  }
}

internal proof fn same_links_same_chains(
  partial: [List<Int>],
  graph: [List<Int>],
  is_inside: [Bool],
  a: Int,
  b: Int,
) {
  require is_closed(graph, is_inside), is_inside.get(a) == true
  require every at in 0..is_inside.size {
    if is_inside[at] { row(partial, at) == row(graph, at) }
  }

  claim leads_to(partial, a, b) == leads_to(graph, a, b)

  prove every limit: Limit {
    leads_within(partial, a, b, limit.links) == leads_within(graph, a, b, limit.links)
  } by {
    same_within(partial, graph, is_inside, a, b, limit.links)
  }
}

proof fn same_within(
  partial: [List<Int>],
  graph: [List<Int>],
  is_inside: [Bool],
  a: Int,
  b: Int,
  links: Int,
) {
  require is_closed(graph, is_inside), is_inside.get(a) == true
  require every at in 0..is_inside.size {
    if is_inside[at] { row(partial, at) == row(graph, at) }
  }

  decreases max(links, 0)

  claim leads_within(partial, a, b, links) == leads_within(graph, a, b, links)

  if links > 0 {
    prove every next in row(graph, a) {
      leads_within(partial, next, b, links - 1) == leads_within(graph, next, b, links - 1)
    } by {
      same_within(partial, graph, is_inside, next, b, links - 1)
    }
  }
}
