// Facts about chains of waits.
part of loops

spec fn is_led(links: [List<Int>], groups: [u32], leaders: [Int], at: Int) -> Bool {
  groups.get(at) is some(group)
    and leaders.get(group) is some(leader)
    and leads_to(links, leader, at)
}

// Whether each link of `backward` is one of `forward`'s, turned round.
spec fn is_reversed_from(backward: [List<Int>], forward: [List<Int>]) -> Bool {
  every a in 0..backward.size {
    every b in backward[a] { row(forward, b).has(a) }
  }
}

spec fn only_leads_down(waits: [List<Int>], groups: [u32]) -> Bool {
  groups.size == waits.size and every a in 0..waits.size {
    every b in waits[a] { 0 <= b < groups.size and groups[b] <= groups[a] }
  }
}

proof fn checked_groups_are_loops(
  waits: [List<Int>],
  waiters: [List<Int>],
  groups: [u32],
  leaders: [Int],
) {
  require only_leads_down(waits, groups), is_reversed_from(waiters, waits)
  require every at in 0..groups.size {
    is_led(waits, groups, leaders, at) and is_led(waiters, groups, leaders, at)
  }

  claim are_groups_of(groups, waits)

  prove every a in 0..groups.size {
    every b in 0..groups.size {
      if groups[a] == groups[b] { leads_to(waits, a, b) }
    }
  } by {
    if groups[a] == groups[b] {
      chain_turns_round(waiters, waits, leaders[groups[a]], a)
      chains_join(waits, a, leaders[groups[a]], b)
    }
  }

  prove every a in 0..groups.size {
    every b in 0..groups.size {
      if leads_to(waits, a, b) { groups[b] <= groups[a] }
    }
  } by {
    chain_stays_inside(waits, groups.map(group => group <= groups[a]), a, b)
  }
}

proof fn chain_is_found(waits: [List<Int>], a: Int, b: Int, limit: Limit) {
  claim if leads_within(waits, a, b, limit.links) { leads_to(waits, a, b) }
}

internal proof fn leads_to_itself(waits: [List<Int>], a: Int) { claim leads_to(waits, a, a) }

internal proof fn link_is_a_chain(waits: [List<Int>], a: Int, b: Int) {
  claim if row(waits, a).has(b) { leads_to(waits, a, b) }

  prove leads_within(waits, b, b, 0)

  chain_is_found(waits, a, b, Limit { links: 1 })
}

proof fn chain_grows(waits: [List<Int>], a: Int, b: Int, c: Int) {
  claim if leads_to(waits, a, b) and row(waits, b).has(c) { leads_to(waits, a, c) }

  chains_join(waits, a, b, c)
}

proof fn link_then_chain(waits: [List<Int>], a: Int, b: Int, c: Int) {
  claim if row(waits, a).has(b) and leads_to(waits, b, c) { leads_to(waits, a, c) }

  unfold leads_to(waits, b, c)
  prove every limit: Limit {
    if row(waits, a).has(b) and leads_within(waits, b, c, limit.links) { leads_to(waits, a, c) }
  } by {
    prove leads_within(waits, b, c, max(limit.links, 0)) == leads_within(waits, b, c, limit.links)
    chain_is_found(waits, a, c, Limit { links: max(limit.links, 0) + 1 })
  }
}

internal proof fn chains_join(waits: [List<Int>], a: Int, b: Int, c: Int) {
  claim if leads_to(waits, a, b) and leads_to(waits, b, c) { leads_to(waits, a, c) }

  prove every limit: Limit {
    if leads_within(waits, a, b, limit.links) and leads_to(waits, b, c) { leads_to(waits, a, c) }
  } by {
    joins_within(waits, a, b, c, limit.links)
  }
}

proof fn joins_within(waits: [List<Int>], a: Int, b: Int, c: Int, links: Int) {
  decreases max(links, 0)
  claim if leads_within(waits, a, b, links) and leads_to(waits, b, c) { leads_to(waits, a, c) }

  if links > 0 {
    prove every next in row(waits, a) {
      if leads_within(waits, next, b, links - 1) and leads_to(waits, b, c) { leads_to(waits, a, c) }
    } by {
      joins_within(waits, next, b, c, links - 1)
      link_then_chain(waits, a, next, c)
    }
  }
}

proof fn chain_turns_round(backward: [List<Int>], forward: [List<Int>], a: Int, b: Int) {
  require is_reversed_from(backward, forward)

  claim if leads_to(backward, a, b) { leads_to(forward, b, a) }

  prove every limit: Limit {
    if leads_within(backward, a, b, limit.links) { leads_to(forward, b, a) }
  } by {
    turns_within(backward, forward, a, b, limit.links)
  }
}

proof fn turns_within(backward: [List<Int>], forward: [List<Int>], a: Int, b: Int, links: Int) {
  require is_reversed_from(backward, forward)
  decreases max(links, 0)

  claim if leads_within(backward, a, b, links) { leads_to(forward, b, a) }

  if links > 0 {
    prove every next in row(backward, a) {
      if leads_within(backward, next, b, links - 1) { leads_to(forward, b, a) }
    } by {
      turns_within(backward, forward, next, b, links - 1)
      chain_grows(forward, b, next, a)
    }
  }
}

// Whether the marked effects only wait for each other.
internal spec fn is_closed(waits: [List<Int>], is_inside: [Bool]) -> Bool {
  every a in 0..is_inside.size {
    if is_inside[a] {
      every b in row(waits, a) { is_inside.get(b) == true }
    }
  }
}

internal proof fn chain_stays_inside(waits: [List<Int>], is_inside: [Bool], a: Int, b: Int) {
  require is_closed(waits, is_inside), is_inside.get(a) == true

  claim if leads_to(waits, a, b) { is_inside.get(b) == true }

  prove every limit: Limit {
    if leads_within(waits, a, b, limit.links) { is_inside.get(b) == true }
  } by {
    stays_within(waits, is_inside, a, b, limit.links)
  }
}

proof fn stays_within(waits: [List<Int>], is_inside: [Bool], a: Int, b: Int, links: Int) {
  require is_closed(waits, is_inside), is_inside.get(a) == true
  decreases max(links, 0)

  claim if leads_within(waits, a, b, links) { is_inside.get(b) == true }

  if links > 0 {
    prove every next in row(waits, a) {
      if leads_within(waits, next, b, links - 1) { is_inside.get(b) == true }
    } by {
      stays_within(waits, is_inside, next, b, links - 1)
    }
  }
}

internal proof fn same_links_same_chains(
  some_waits: [List<Int>],
  waits: [List<Int>],
  is_inside: [Bool],
  a: Int,
  b: Int,
) {
  require is_closed(waits, is_inside), is_inside.get(a) == true
  require every at in 0..is_inside.size {
    if is_inside[at] { row(some_waits, at) == row(waits, at) }
  }

  claim leads_to(some_waits, a, b) == leads_to(waits, a, b)

  prove every limit: Limit {
    leads_within(some_waits, a, b, limit.links) == leads_within(waits, a, b, limit.links)
  } by {
    same_within(some_waits, waits, is_inside, a, b, limit.links)
  }
}

proof fn same_within(
  some_waits: [List<Int>],
  waits: [List<Int>],
  is_inside: [Bool],
  a: Int,
  b: Int,
  links: Int,
) {
  require is_closed(waits, is_inside), is_inside.get(a) == true
  require every at in 0..is_inside.size {
    if is_inside[at] { row(some_waits, at) == row(waits, at) }
  }

  decreases max(links, 0)

  claim leads_within(some_waits, a, b, links) == leads_within(waits, a, b, links)

  if links > 0 {
    prove every next in row(waits, a) {
      leads_within(some_waits, next, b, links - 1) == leads_within(waits, next, b, links - 1)
    } by {
      same_within(some_waits, waits, is_inside, next, b, links - 1)
    }
  }
}
