// Decides whose turn is next among one layer's effects, by dependency and age.
//
// Effects are only numbers here, from 0 for the oldest. The caller says which depend on which, and
// may give other answers at each turn.
import ./loops

internal type Queue {
  internal readonly pending: List<Size>,  // the effects that haven't had a turn, oldest first

  // For each effect, the others that it has started a loop with. This is remembered because taking
  // the oldest out of a loop often breaks it, and the rest still have to go oldest first.
  loop_mates: List<Set<Size>>,
}

// `holdups` says why each older effect was passed over.
internal data Turn { effect: Size, holdups: List<Holdup> }

// `delayed` couldn't go, as `waiter` waits for `awaited`. The waiter is the delayed effect itself,
// or another in its loop.
internal data Holdup { delayed: Size, waiter: Size, awaited: Size }

internal fn Queue.new(count: Size) -> Queue {
  claim result.pending == range_list(0, count)

  Queue { pending: positions(count), loop_mates: List.filled(count, Set()) }
}

// Removes the next effect from the queue. `depends(a, b)` says whether b would change a.
internal fn Queue.next(edit self, depends: fn(Size, Size) -> Bool) -> Turn {
  require not @pending.is_empty()

  claim is_permutation(@pending + [result.effect], old @pending)

  // From here on, an effect is known by its position in `pending`. A group is a loop, or a single
  // effect that isn't in one.
  waits = @find_waits(depends)
  groups = loops.group(waits)
  chosen = oldest_ready(waits, groups)
  holdups = @holdups_before(chosen, waits, groups)

  members = positions(groups.size).filter(at => groups[at] == groups[chosen])
  @remember_loop(members.map(at => @pending[at]))
  Turn { effect: @pending.remove(chosen), holdups }
}

internal fn Queue.are_loop_mates(self, a: Size, b: Size) -> Bool { @loop_mates[a].has(b) }

// Returns the others in the effect's loop, oldest first.
internal fn Queue.loop_of(self, effect: Size) -> List<Size> { @loop_mates[effect].keys().sorted() }

fn Queue.remember_loop(edit self, members: [Size]) {
  for member in members {
    @loop_mates[member].extend(members.filter(other => other != member))
  }
}

// Returns what each effect waits for. Asking is the costly part of resolving a board, so this stops
// at the oldest effect that waits for nothing, since no younger one can be next. Of the younger
// ones, it only asks about those that are waited for, and leaves the other lists empty.
fn Queue.find_waits(self, depends: fn(Size, Size) -> Bool) -> List<List<Int>> {
  count = @pending.size
  var waits = List.filled(count, List<Int>()), is_asked = List.filled(count, false)
  for start in 0..count {
    var to_ask: List<Int> = [start]
    while to_ask.pop() is some(at) {
      decreases (is_asked.count(was_asked => not was_asked), to_ask.size)

      if is_asked[at] { continue }
      is_asked[at] = true
      for other in 0..count {
        if @waits_for(@pending[at], @pending[other], depends) { waits[at].push(other) }
      }

      to_ask.extend(waits[at])
    }

    if waits[start].is_empty() { break }
  }

  waits
}

fn Queue.waits_for(self, waiter: Size, other: Size, depends: fn(Size, Size) -> Bool) -> Bool {
  if @are_loop_mates(waiter, other) { return other < waiter }
  other != waiter and depends(waiter, other)
}

spec fn waits_for_outsider(group: u32, waits: [List<Int>], groups: [u32]) -> Bool {
  any member in 0..waits.size {
    groups.get(member) == group and any other in waits[member] { groups.get(other) != group }
  }
}

// Returns the oldest effect whose group waits for nothing outside itself.
fn oldest_ready(waits: [List<Int>], groups: [u32]) -> Size {
  require waits.size == groups.size

  claim result < groups.size and not waits_for_outsider(groups[result], waits, groups)
  claim every older in 0..result { waits_for_outsider(groups[older], waits, groups) }

  // Nothing that the chosen effect waits for is left behind, unless that's younger and in its loop.
  claim every other in waits[result] { groups.get(other) == groups[result] and other >= result }

  var blocked = Set<u32>()
  for waiter, awaited in waits {
    invariant every group: u32 {
      blocked.has(group) == waits_for_outsider(group, waits[..waiter], groups)
    }

    if awaited.any(other => groups[other] != groups[waiter]) { blocked.add(groups[waiter]) }
  }

  groups.find_where(group => not blocked.has(group))
    else panic("groups can't wait for each other in a circle, or they'd be one group")
}

fn Queue.holdups_before(self, chosen: Size, waits: [List<Int>], groups: [u32]) -> List<Holdup> {
  // For each group, the outsiders that it waits for, each with the oldest member that does so.
  var outsiders = List.filled(groups.size, Map<Int, Int>())
  for waiter, awaited in waits {
    for other in awaited {
      if groups[other] != groups[waiter] {
        _ = outsiders[groups[waiter]].get_or_insert(other, waiter)
      }
    }
  }

  var holdups = List<Holdup>()
  for at in 0..chosen {
    for awaited, member in outsiders[groups[at]] {
      waiter = if member == at or waits[at].has(awaited) { at } else { member }
      holdups.push(Holdup {
        delayed: @pending[at],
        waiter: @pending[waiter],
        awaited: @pending[awaited],
      })
    }
  }

  holdups
}

fn positions(count: Size) -> List<Size> { List.filled_by(count, at => at) }
