// Decides whose turn is next among one layer's effects, by dependency and age.
//
// Effects are only numbers here, from 0 for the oldest. The caller says which depend on which, and
// may give other answers at each turn.
part proofs/queue

import ./loops {
  are_components_of, chain_stays_inside, chains_join, is_closed, leads_to, row,
  same_links_same_chains, share_a_loop,
}
import ./order { Standing, are_mates, first_standing, may_go, oldest_to_go, where_true }
import ./started { StartedLoops }

// Says which effects would change which, as things stand. It may keep a cache, so long as asking
// changes no answer.
internal trait Dependencies {
  // For each effect, those that would change it.
  spec lists(self) -> [List<Int>]

  // A few effects, in any order, among which are all that would change the waiter. With none, any
  // effect might.
  suspects(self, waiter: Size) -> [Size]?
    claim if result is some(suspects) {
      every other in row(@lists(), waiter) { suspects.has(other) }
    }

  depends(edit self, waiter: Size, other: Size) -> Bool
    claim result == row(@lists(), waiter).has(other)
    claim @lists() == (old self).lists()
}

internal type Queue {
  internal readonly pending: List<Size>,  // the effects that haven't had a turn, oldest first
  internal readonly started: StartedLoops,
}
  claim every b in 0..@pending.size {
    every a in 0..b { @pending[a] < @pending[b] }
  }
  claim every effect in @pending { effect < @started.effect_count() }
  claim is_sound(Standing { pending: @pending, loops: @started.list })

// Whether no effect has gone before an older mate.
spec fn is_sound(standing: Standing) -> Bool {
  opaque
  every older in standing.pending {
    every members in standing.loops {
      every mate in members {
        if members.has(older) and older < mate { standing.pending.has(mate) }
      }
    }
  }
}

// Whether the effect that has just gone left behind only younger mates and nothing else that would
// change it.
internal spec fn is_fair_pick(effect: Int, lists: [List<Int>], after: Standing) -> Bool {
  (every members in after.loops {
    every mate in members {
      if members.has(effect) { after.pending.has(mate) == (mate > effect) }
    }
  })
    and every other in after.pending {
      if row(lists, effect).has(other) { are_mates(after.loops, effect, other) }
    }
}

internal spec fn Queue.standing(self) -> Standing {
  Standing { pending: @pending, loops: @started.list }
}

// `holdups` says why each older effect was passed over.
internal data Turn { effect: Size, holdups: List<Holdup> }

// `delayed` couldn't go, as `waiter` waits for `awaited`. The waiter is the delayed effect itself,
// or another in its loop.
internal data Holdup { delayed: Size, waiter: Size, awaited: Size }

// Whether each holdup is real, and there's one for everything that each delayed effect awaits.
internal spec fn are_holdups_of(holdups: [Holdup], standing: Standing, lists: [List<Int>]) -> Bool {
  opaque
  (every holdup in holdups {
    standing.has_holdup(lists, holdup.delayed, holdup.waiter, holdup.awaited)
  })
    and every delayed in standing.pending {
      every waiter in standing.pending {
        every awaited in standing.pending {
          if standing.has_holdup(lists, delayed, waiter, awaited) {
            lists_holdup(holdups, delayed, awaited)
          }
        }
      }
    }
}

internal spec fn lists_holdup(holdups: [Holdup], delayed: Int, awaited: Int) -> Bool {
  any holdup in holdups { holdup.delayed == delayed and holdup.awaited == awaited }
}

internal fn Queue.new(count: Size) -> Queue {
  claim result.standing() == first_standing(count) and result.started.effect_count() == count

  Queue { pending: positions(count), started: StartedLoops(count) }
}

// Removes the next effect from the queue.
internal fn Queue.next(edit self, edit dependencies: any Dependencies) -> Turn {
  require not @pending.is_empty()
  spec before = (old self).standing()
  spec lists = (old dependencies).lists()

  claim result.effect == before.next(lists) and @standing() == before.after_turn(lists)
  claim dependencies.lists() == lists and @started.effect_count() == (old @started).effect_count()
  claim is_fair_pick(result.effect, lists, @standing())
  claim are_holdups_of(result.holdups, before, lists)
  claim every older in old @pending {
    if older < result.effect {
      any holdup in result.holdups { holdup.delayed == older }
    }
  }

  // A holdup's reason can still be looked up after the turn.
  claim every holdup in result.holdups {
    before.waits_for(lists, holdup.waiter, holdup.awaited)
      and are_mates(before.after_turn(lists).loops, holdup.waiter, holdup.awaited)
        == are_mates(before.loops, holdup.waiter, holdup.awaited)
  }

  claim is_permutation(@pending + [result.effect], old @pending)

  // From here on, an effect is known by its position in `pending`. A component is a loop, or a
  // single effect that isn't in one.
  search = @search(edit dependencies)
  graph = search.graph
  components = loops.components_of(graph)
  chosen = oldest_ready(graph, components)
  proof early_stop_is_safe(
    graph,
    before.graph(lists),
    search.is_asked,
    search.done,
    components,
    chosen,
  )
  by_position = holdups_before(chosen, graph, components)
  holdups = by_position.map(holdup => holdup.by_age(@pending))
  proof holdups_follow_the_rules(holdups, by_position, before, lists, graph, components, chosen)

  members = members_of(components[chosen], components).map(at => @pending[at])
  proof chosen_component_is_the_next_loop(members, before, lists, graph, components, chosen)
  proof turn_is_fair(before, lists, chosen, before.next_loop(lists))
  Turn { effect: @give_turn(chosen, members), holdups }
}

// Takes out the effect at this position, and remembers that these members were its loop.
fn Queue.give_turn(edit self, at: Size, members: [Size]) -> Size {
  require at < @pending.size
  spec after = (old self).standing().after(old @pending[at], members)
  proved require is_sound(after) and every member in members { @pending.has(member) }

  claim result == old @pending[at] and @standing() == after
  claim @started.effect_count() == (old @started).effect_count()
  claim is_permutation(@pending + [result], old @pending)

  if members.size > 1 { @started.add(members) }
  prove @pending.without(at) == after.pending
  @pending.remove(at)
}

fn members_of(component: u32, components: [u32]) -> List<Size> {
  claim result == where_true(components.map(other => other == component))

  members = positions(components.size).filter(at => components[at] == component)
  proof lists_the_true_flags(members, components.map(other => other == component))
  members
}

// Finds what the oldest effects wait for. Asking is the costly part of resolving a board, so this
// stops once it finds an effect that may go, since no younger one can be next.
fn Queue.search(self, edit dependencies: any Dependencies) -> Search {
  require not @pending.is_empty()
  spec lists = (old dependencies).lists()
  spec full = @standing().graph(lists)

  claim dependencies.lists() == lists
  claim is_enough_of(result.graph, full, result.is_asked, result.done)
  claim every awaited in result.graph {
    every other in awaited { 0 <= other < full.size }
  }

  var search = Search(@pending.size), backoff = Backoff {}
  while search.done < @pending.size {
    decreases @pending.size - search.done
    invariant dependencies.lists() == lists and search.is_part_of(full)

    @extend_search(edit search, edit dependencies)
    if search.can_stop(edit backoff) { break }
  }

  search
}

// Asks about the next oldest effect, and about all that it waits for, however indirectly.
fn Queue.extend_search(self, edit search: Search, edit dependencies: any Dependencies) {
  spec lists = (old dependencies).lists()
  spec full = @standing().graph(lists)
  proved require search.is_part_of(full) and search.done < @pending.size

  claim dependencies.lists() == lists
  claim search.is_part_of(full) and search.done == old search.done + 1

  var to_ask: List<Int> = [search.done]
  while to_ask.pop() is some(at) {
    decreases (search.is_asked.count(was_asked => not was_asked), to_ask.size)
    invariant dependencies.lists() == lists and search.agrees_with(full)
    invariant search.is_asked[search.done] or to_ask.has(search.done)
    invariant every a in 0..full.size {
      if search.is_asked[a] {
        every b in full[a] { search.is_asked.get(b) == true or to_ask.has(b) }
      }
    }

    if search.is_asked[at] {
      search.revisits += 1
      continue
    }

    search.is_asked[at] = true
    search.graph[at] = @awaited_by(at, edit dependencies)
    to_ask.extend(search.graph[at])
  }

  search.done += 1
}

// As much of the graph as has been asked about.
data Search {
  graph: List<List<Int>>,  // An effect that hasn't been asked about has an empty list.
  is_asked: List<Bool>,
  done: Size = 0,     // how many of the oldest effects it has started from
  revisits: Int = 0,  // how often it has come back to an effect that was already asked about
}

fn Search.new(count: Size) -> Search {
  Search { graph: List.filled(count, List<Int>()), is_asked: List.filled(count, false) }
}

spec fn Search.agrees_with(self, full: [List<Int>]) -> Bool {
  @graph.size == full.size
    and @is_asked.size == full.size
    and @done <= full.size
    and (every at in 0..@done { @is_asked[at] })
    and every at in 0..full.size {
      @graph[at] == if @is_asked[at] { full[at] } else { [] }
    }
}

// Whether it also has all that its effects wait for.
spec fn Search.is_part_of(self, full: [List<Int>]) -> Bool {
  @agrees_with(full) and is_closed(full, @is_asked)
}

// This is only true if one of the effects that the search has started from may go.
fn Search.can_stop(self, edit backoff: Backoff) -> Bool {
  proved require 0 < @done <= @graph.size and every awaited in @graph {
    every other in awaited { 0 <= other < @graph.size }
  }

  claim if result {
    any at in 0..@done { may_go(@graph, at) }
  }

  // The latest of them waits for nothing.
  if @graph[@done - 1].is_empty() {
    proof free_effect_may_go(@graph, @done - 1)
    return true
  }

  // Or a loop is ready to start. That's only worth looking for while there's more to ask.
  if not backoff.is_due(@revisits) or not @is_asked.has(false) { return false }
  components = loops.components_of(@graph)
  oldest = oldest_ready(@graph, components)
  proof ready_component_may_go(@graph, components, oldest)
  oldest < @done
}

// Says when a search should look for a loop. There can't be one until it has revisited an effect.
// Looking goes through all the effects, so after that it's done less and less often.
type Backoff { due_at: Int = 1 }

fn Backoff.is_due(edit self, revisits: Int) -> Bool {
  if revisits < @due_at { return false }
  @due_at = 8 * revisits
  true
}

fn Queue.awaited_by(self, at: Size, edit dependencies: any Dependencies) -> List<Int> {
  require at < @pending.size
  spec lists = (old dependencies).lists()

  claim dependencies.lists() == lists and result == @standing().graph(lists)[at]

  spec flags = @pending.map(other => @standing().waits_for(lists, @pending[at], other))
  candidates = @candidates(@pending[at], dependencies)
  var awaited = List<Int>()
  for done, other in candidates {
    invariant dependencies.lists() == lists
    invariant awaited == candidates[..done].filter(earlier => flags[earlier])

    if @waits_for(@pending[at], @pending[other], edit dependencies) { awaited.push(other) }
  }

  proof lists_the_true_flags(awaited, flags)
  awaited
}

// Returns the positions of the effects that the waiter might wait for, in order.
fn Queue.candidates(self, waiter: Size, dependencies: any Dependencies) -> List<Size> {
  claim every at in result { at < @pending.size }
  claim every b in 0..result.size {
    every a in 0..b { result[a] < result[b] }
  }

  claim every at, other in @pending {
    if @standing().waits_for(dependencies.lists(), waiter, other) { result.has(at) }
  }

  suspects = dependencies.suspects(waiter) else return positions(@pending.size)
  others = suspects + @started.mates_of(waiter)
  prove every other in @pending {
    if @standing().waits_for(dependencies.lists(), waiter, other) { others.has(other) }
  }

  @positions_of(others)
}

// Returns the positions of those that are pending, in order and without repeats.
fn Queue.positions_of(self, effects: [Size]) -> List<Size> {
  claim every at in result { at < @pending.size }
  claim every b in 0..result.size {
    every a in 0..b { result[a] < result[b] }
  }

  claim every at, effect in @pending {
    if effects.has(effect) { result.has(at) }
  }

  var found = effects.filter_map(effect => @position_of(effect))
  prove every at, effect in @pending {
    if effects.has(effect) { found.has(at) }
  }

  found.sort()
  found.dedup()
  found
}

fn Queue.position_of(self, effect: Size) -> Size? {
  claim if result is some(at) { @pending.get(at) == effect } else { not @pending.has(effect) }

  at = @pending.partition_point(other => other < effect)
  if @pending.get(at) == effect { at } else { none }
}

fn Queue.waits_for(self, waiter: Size, other: Size, edit dependencies: any Dependencies) -> Bool {
  if @started.are_mates(waiter, other) { return other < waiter }
  other != waiter and dependencies.depends(waiter, other)
}

spec fn waits_for_outsider(component: u32, graph: [List<Int>], components: [u32]) -> Bool {
  any member in 0..graph.size {
    components.get(member) == component
      and any other in graph[member] { components.get(other) != component }
  }
}

// Returns the oldest effect whose component waits for nothing outside itself.
fn oldest_ready(graph: [List<Int>], components: [u32]) -> Size {
  require graph.size == components.size

  claim result < components.size and not waits_for_outsider(components[result], graph, components)
  claim every older in 0..result { waits_for_outsider(components[older], graph, components) }

  // Nothing that the chosen effect waits for is left behind, unless that's younger and in its loop.
  claim every other in graph[result] {
    components.get(other) == components[result] and other >= result
  }

  var blocked = Set<u32>()
  for waiter, awaited in graph {
    invariant every component: u32 {
      blocked.has(component) == waits_for_outsider(component, graph[..waiter], components)
    }

    if awaited.any(other => components[other] != components[waiter]) {
      blocked.add(components[waiter])
    }
  }

  components.find_where(component => not blocked.has(component))
    else panic("components can't wait for each other in a circle, or they'd be one component")
}

// Whether the waiter is in this component, and the awaited effect is an outsider that it waits for.
spec fn leaves_component(
  component: u32,
  waiter: Int,
  awaited: Int,
  graph: [List<Int>],
  components: [u32],
) -> Bool {
  components.get(waiter) == component
    and row(graph, waiter).has(awaited)
    and components.get(awaited) is some(other)
    and other != component
}

spec fn are_holdups_before(
  holdups: [Holdup],
  chosen: Int,
  graph: [List<Int>],
  components: [u32],
) -> Bool {
  0 <= chosen <= components.size
    and (every holdup in holdups {
      holdup.delayed < chosen
        and leaves_component(
          components[holdup.delayed],
          holdup.waiter,
          holdup.awaited,
          graph,
          components,
        )
    })
    and every delayed in 0..chosen {
      every waiter in 0..graph.size {
        every awaited in graph[waiter] {
          if leaves_component(components[delayed], waiter, awaited, graph, components) {
            lists_holdup(holdups, delayed, awaited)
          }
        }
      }
    }
}

fn holdups_before(chosen: Size, graph: [List<Int>], components: [u32]) -> List<Holdup> {
  require chosen < components.size and graph.size == components.size

  claim are_holdups_before(result, chosen, graph, components)

  outsiders = outsiders_of(graph, components)
  var holdups = List<Holdup>()
  for at in 0..chosen {
    invariant are_holdups_before(holdups, at, graph, components)

    spec earlier = holdups
    found = outsiders[components[at]].map((awaited, member) => {
      waiter = if member == at or graph[at].has(awaited) { at } else { member }
      Holdup { delayed: at, waiter, awaited }
    })

    prove every holdup in found {
      holdup.delayed == at
        and leaves_component(components[at], holdup.waiter, holdup.awaited, graph, components)
    }

    holdups.append(found)
  }

  holdups
}

// For each component, the outsiders that it waits for, each with the oldest member that does so.
fn outsiders_of(graph: [List<Int>], components: [u32]) -> List<Map<Int, Int>> {
  require graph.size == components.size

  claim are_outsiders(result, graph.size, graph, components)

  var outsiders = List.filled(components.size, Map<Int, Int>())
  for waiter, awaited in graph {
    for done, other in awaited {
      invariant are_outsiders(outsiders, waiter, graph, components)
      invariant every b in awaited[..done] {
        if leaves_component(components[waiter], waiter, b, graph, components) {
          outsiders.get(components[waiter]) is some(found) and found.has(b)
        }
      }

      if components[other] != components[waiter] {
        _ = outsiders[components[waiter]].get_or_insert(other, waiter)
      }
    }
  }

  outsiders
}

// Whether each entry is a wait that leaves its component, and none of the first waiters' is
// missing.
spec fn are_outsiders(
  outsiders: [Map<Int, Int>],
  waiters: Int,
  graph: [List<Int>],
  components: [u32],
) -> Bool {
  (every component in components {
    if outsiders.get(component) is some(found) {
      every awaited, waiter in found {
        leaves_component(component, waiter, awaited, graph, components)
      }
    }
  })
    and every waiter, component in components {
      every awaited in row(graph, waiter) {
        if waiter < waiters and leaves_component(component, waiter, awaited, graph, components) {
          outsiders.get(component) is some(found) and found.has(awaited)
        }
      }
    }
}

fn Holdup.by_age(self, pending: [Size]) -> Holdup {
  Holdup { delayed: pending[@delayed], waiter: pending[@waiter], awaited: pending[@awaited] }
}

fn positions(count: Size) -> List<Size> { List.filled_by(count, at => at) }
