// The rules for the order of a layer's effects, in the plainest terms. Like meaning.stet, this is
// only for claims. An effect is known by its age, from 0 for the oldest, and `dependencies` lists
// the effects that would change each one if they went now.
import ./loops { leads_to, row, share_a_loop }

internal spec data Standing {
  pending: List<Int>,      // the effects that haven't had a turn, oldest first
  mates: List<List<Int>>,  // for each effect, the others that it has started a loop with
}

internal spec fn first_standing(count: Int) -> Standing {
  Standing { pending: range_list(0, count), mates: range_list(0, count).map(_ => []) }
}

// The positions of the true flags, in order.
internal spec fn where_true(flags: [Bool]) -> [Int] {
  claim every at in result { 0 <= at < flags.size and flags[at] }
  claim every at, flag in flags { result.has(at) == flag }
  claim every b in 0..result.size {
    every a in 0..b { result[a] < result[b] }
  }

  last = flags.last() else return []
  where_true(flags[..flags.size - 1]) + if last { [flags.size - 1] } else { [] }
}

// In a loop that has started, age takes the place of dependency.
internal spec fn Standing.waits_for(
  self,
  dependencies: [List<Int>],
  waiter: Int,
  other: Int,
) -> Bool {
  if row(@mates, waiter).has(other) {
    other < waiter
  } else {
    other != waiter and row(dependencies, waiter).has(other)
  }
}

// What each pending effect waits for, all by their positions in `pending`.
internal spec fn Standing.waits(self, dependencies: [List<Int>]) -> [List<Int>] {
  @pending.map(waiter => {
    where_true(@pending.map(other => @waits_for(dependencies, waiter, other)))
  })
}

// An effect may go if all that it waits for, however indirectly, is waiting for it too.
internal spec fn may_go(waits: [List<Int>], at: Int) -> Bool {
  every other in 0..waits.size {
    if leads_to(waits, at, other) { leads_to(waits, other, at) }
  }
}

// The code panics if no effect may go, so no claim depends on these two defaults.
internal spec fn oldest_to_go(waits: [List<Int>]) -> Int {
  range_list(0, waits.size).find_where(at => may_go(waits, at)) else 0
}

internal spec fn Standing.next(self, dependencies: [List<Int>]) -> Int {
  @pending.get(oldest_to_go(@waits(dependencies))) else 0
}

// The next effect, with any others that are in a loop with it now.
internal spec fn Standing.next_loop(self, dependencies: [List<Int>]) -> [Int] {
  waits = @waits(dependencies)
  where_true(range_list(0, waits.size).map(at => share_a_loop(waits, at, oldest_to_go(waits))))
    .map(at => @pending.get(at) else 0)
}

internal spec fn with_loop(mates: [List<Int>], members: [Int]) -> [List<Int>] {
  range_list(0, mates.size).map(a => {
    where_true(
      range_list(0, mates.size)
        .map(b => row(mates, a).has(b) or (a != b and members.has(a) and members.has(b)))
    )
  })
}

internal spec fn Standing.after_turn(self, dependencies: [List<Int>]) -> Standing {
  Standing {
    pending: @pending.filter(effect => effect != @next(dependencies)),
    mates: with_loop(@mates, @next_loop(dependencies)),
  }
}
