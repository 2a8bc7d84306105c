// Why asking about only some of the effects gives the same turn as asking about them all.
part of queue

// Whether `graph` is `full` for the first `count` effects and for all that they lead to, and stops
// early only if one of those first effects may go.
spec fn is_enough_of(graph: [List<Int>], full: [List<Int>], is_asked: [Bool], count: Int) -> Bool {
  graph.size == full.size
    and is_asked.size == full.size
    and 0 < count <= full.size
    and (count == full.size or any at in 0..count { may_go(graph, at) })
    and (every at in 0..count { is_asked[at] })
    and is_closed(full, is_asked)
    and every at in 0..full.size {
      if is_asked[at] { graph[at] == full[at] }
    }
}

proof fn early_stop_is_safe(
  graph: [List<Int>],
  full: [List<Int>],
  is_asked: [Bool],
  count: Int,
  components: [u32],
  chosen: Int,
) {
  require is_enough_of(graph, full, is_asked, count), are_components_of(components, graph)
  require every awaited in graph {
    every other in awaited { 0 <= other < graph.size }
  }

  require 0 <= chosen < components.size
    and not waits_for_outsider(components[chosen], graph, components)
  require every older in 0..chosen { waits_for_outsider(components[older], graph, components) }

  claim chosen < count and oldest_to_go(full) == chosen
  claim every a in 0..count {
    every b in 0..components.size { (components[a] == components[b]) == share_a_loop(full, a, b) }
  }

  claim every a in 0..count {
    every b in 0..components.size {
      if components[a] == components[b] { graph[b] == full[b] }
    }
  }

  prove every a in 0..count {
    every b in 0..components.size {
      leads_to(graph, a, b) == leads_to(full, a, b)
        and if leads_to(full, a, b) {
          is_asked[b] and leads_to(graph, b, a) == leads_to(full, b, a)
        }
    }
  } by {
    same_links_same_chains(graph, full, is_asked, a, b)
    chain_stays_inside(full, is_asked, a, b)
  }

  prove every at in 0..count { may_go(full, at) == may_go(graph, at) }
  prove every at in 0..count {
    may_go(graph, at) == not waits_for_outsider(components[at], graph, components)
  } by {
    ready_component_may_go(graph, components, at)
  }

  prove range_list(0, full.size)[chosen] == chosen
}

proof fn free_effect_may_go(graph: [List<Int>], at: Int) {
  require row(graph, at).is_empty()

  claim may_go(graph, at)

  prove every other in 0..graph.size {
    if leads_to(graph, at, other) { other == at }
  }
}

proof fn ready_component_may_go(graph: [List<Int>], components: [u32], at: Int) {
  require are_components_of(components, graph), 0 <= at < components.size
  require every awaited in graph {
    every other in awaited { 0 <= other < graph.size }
  }

  claim may_go(graph, at) == not waits_for_outsider(components[at], graph, components)

  if may_go(graph, at) {
    prove every member in 0..graph.size {
      every other in graph[member] {
        if components[member] == components[at] { components[other] == components[at] }
      }
    } by {
      chains_join(graph, at, member, other)
    }
  }

  if not waits_for_outsider(components[at], graph, components) {
    prove every other in 0..graph.size {
      if leads_to(graph, at, other) { components[other] == components[at] }
    } by {
      chain_stays_inside(graph, components.map(component => component == components[at]), at, other)
    }
  }
}

proof fn lists_the_true_flags(listed: [Int], flags: [Bool]) {
  require every b in 0..listed.size {
    every a in 0..b { listed[a] < listed[b] }
  }

  require every at in listed { 0 <= at < flags.size and flags[at] }
  require every at, flag in flags {
    if flag { listed.has(at) }
  }

  claim listed == where_true(flags)
}

// The chosen effect waits for nothing but its own loop, and is the oldest in that.
proof fn turn_is_fair(before: Standing, lists: [List<Int>], chosen: Int, members: [Int]) {
  spec full = before.graph(lists)

  require is_sound(before), 0 <= chosen < before.pending.size
  require every other in full[chosen] { members.has(before.pending[other]) and other >= chosen }
  require members.has(before.pending[chosen])
  require every member in members {
    before.pending.has(member) and member >= before.pending[chosen]
  }

  spec effect = before.pending[chosen]
  spec after = before.after(effect, members)

  claim is_sound(after)
  claim is_fair_pick(effect, lists, after)

  prove every at, other in before.pending {
    full[chosen].has(at) == before.waits_for(lists, effect, other)
  }

  prove every other in before.pending {
    if before.waits_for(lists, effect, other) { members.has(other) and other >= effect }
  }

  prove every other in before.pending { after.pending.has(other) == (other != effect) }
}

proof fn holdups_follow_the_rules(
  holdups: [Holdup],
  by_position: [Holdup],
  before: Standing,
  lists: [List<Int>],
  graph: [List<Int>],
  components: [u32],
  chosen: Int,
) {
  spec full = before.graph(lists)
  spec pending = before.pending

  require components.size == pending.size, graph.size == pending.size, 0 <= chosen < pending.size
  require every b in 0..pending.size {
    every a in 0..b { pending[a] < pending[b] }
  }

  require oldest_to_go(full) == chosen, are_holdups_before(by_position, chosen, graph, components)
  require every awaited in graph {
    every other in awaited { 0 <= other < graph.size }
  }

  require every older in 0..chosen { waits_for_outsider(components[older], graph, components) }
  require every a in 0..=chosen {
    every b in 0..components.size {
      (components[a] == components[b]) == share_a_loop(full, a, b)
        and if components[a] == components[b] { graph[b] == full[b] }
    }
  }

  require holdups.size == by_position.size
  require every at, holdup in by_position {
    pending.get(holdup.delayed) == Int(holdups[at].delayed)
      and pending.get(holdup.waiter) == Int(holdups[at].waiter)
      and pending.get(holdup.awaited) == Int(holdups[at].awaited)
  }

  claim are_holdups_of(holdups, before, lists)
  claim every older in pending {
    if older < pending[chosen] {
      any holdup in holdups { holdup.delayed == older }
    }
  }

  claim every holdup in holdups {
    before.waits_for(lists, holdup.waiter, holdup.awaited)
      and are_mates(before.after_turn(lists).loops, holdup.waiter, holdup.awaited)
        == are_mates(before.loops, holdup.waiter, holdup.awaited)
  }

  prove every at in 0..pending.size { pending.find(pending[at]) == at }
  prove every delayed in 0..pending.size {
    every waiter in 0..pending.size {
      every awaited in 0..pending.size {
        before.has_holdup(lists, pending[delayed], pending[waiter], pending[awaited])
          == (delayed < chosen
            and leaves_component(components[delayed], waiter, awaited, graph, components))
      }
    }
  } by {
    unfold before.has_holdup(lists, pending[delayed], pending[waiter], pending[awaited])
  }

  prove every delayed in 0..pending.size {
    every awaited in 0..pending.size {
      if lists_holdup(by_position, delayed, awaited) {
        lists_holdup(holdups, pending[delayed], pending[awaited])
      }
    }
  }

  prove every at in 0..pending.size {
    before.next_loop(lists).has(pending[at]) == (components[at] == components[chosen])
  }

  prove every holdup in by_position { full[holdup.waiter].has(holdup.awaited) }
  prove every holdup in by_position {
    before.waits_for(lists, pending[holdup.waiter], pending[holdup.awaited])
  }

  prove every holdup in holdups {
    not (before.next_loop(lists).has(holdup.waiter) and before.next_loop(lists).has(holdup.awaited))
  }
}

proof fn chosen_component_is_the_next_loop(
  members: [Int],
  before: Standing,
  lists: [List<Int>],
  graph: [List<Int>],
  components: [u32],
  chosen: Int,
) {
  spec full = before.graph(lists)
  spec pending = before.pending

  require components.size == pending.size, graph.size == pending.size, 0 <= chosen < pending.size
  require every b in 0..pending.size {
    every a in 0..b { pending[a] < pending[b] }
  }

  require oldest_to_go(full) == chosen, graph[chosen] == full[chosen]
  require every b in 0..components.size {
    (components[chosen] == components[b]) == share_a_loop(full, chosen, b)
  }

  require every older in 0..chosen { components[older] != components[chosen] }
  require every other in graph[chosen] { components.get(other) == components[chosen] }
  require members == where_true(components.map(other => other == components[chosen]))
    .map(at => pending.get(at) else 0)

  claim members == before.next_loop(lists) and members.has(pending[chosen])
  claim every other in full[chosen] { members.has(pending[other]) and other >= chosen }
  claim every member in members { pending.has(member) and member >= pending[chosen] }

  prove components.map(other => other == components[chosen])
    == range_list(0, components.size).map(at => share_a_loop(full, at, chosen))
}
