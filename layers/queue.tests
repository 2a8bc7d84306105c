// Each pair (a, b) means that a depends on b.
type Pairs { pairs: List<(Int, Int)>, asked_about: Set<Int> = Set() }

Pairs is Dependencies {
  spec fn lists(self) -> [List<Int>] {
    count = (@pairs.map(pair => pair.0).max() else 0) + 1
    range_list(0, count).map(a => @pairs.filter(pair => pair.0 == a).map(pair => pair.1))
  }

  fn suspects(self, _waiter: Size) -> [Size]? { none }
  fn depends(edit self, waiter: Size, other: Size) -> Bool {
    @asked_about.add(waiter)
    @pairs.has((waiter, other))
  }
}

fn Queue.next_given(edit self, pairs: [(Int, Int)]) -> Turn {
  var dependencies = Pairs { pairs }
  @next(edit dependencies)
}

// Returns the order of `count` effects, if their dependencies never change.
fn order_of(count: Size, dependencies: [(Int, Int)]) -> List<Int> {
  var queue = Queue.new(count), order = List<Int>()
  while not queue.pending.is_empty() { order.push(queue.next_given(dependencies).effect) }

  order
}

test "an effect waits for what it depends on, and the others keep their places" {
  expect order_of(0, []).is_empty()
  expect order_of(3, []) == [0, 1, 2]
  expect order_of(3, [(0, 1), (1, 2)]) == [2, 1, 0]
  expect order_of(4, [(0, 2)]) == [1, 2, 0, 3]
}

test "a whole loop goes oldest first, whichever way it runs" {
  expect order_of(2, [(0, 1), (1, 0)]) == [0, 1]
  expect order_of(3, [(0, 1), (1, 2), (2, 0)]) == [0, 1, 2]
  expect order_of(3, [(1, 0), (2, 1), (0, 2)]) == [0, 1, 2]
}

test "a loop doesn't overtake an unrelated effect, but does one that depends on it" {
  expect order_of(3, [(0, 2), (2, 0)]) == [0, 1, 2]
  expect order_of(3, [(0, 1), (0, 2), (1, 2), (2, 1)]) == [1, 2, 0]
}

test "a whole loop waits for an outsider that one member depends on" {
  expect order_of(3, [(0, 1), (1, 0), (0, 2)]) == [2, 0, 1]

  var queue = Queue.new(3)
  turn = queue.next_given([(0, 1), (1, 0), (1, 2)])
  expect turn == Turn {
    effect: 2,
    holdups: [
      Holdup { delayed: 0, waiter: 1, awaited: 2 },
      Holdup { delayed: 1, waiter: 1, awaited: 2 },
    ],
  }
}

test "a loop that has started still waits for a new outsider, and stays in order" {
  var queue = Queue.new(4)
  expect queue.next_given(List.filled_by(9, n => (n / 3, n % 3))).effect == 0
  expect queue.started.loops_of(1) == [[0, 2]]
  expect queue.next_given([(1, 3)]).effect == 3
  expect queue.next_given([(1, 2)]).effect == 1
}

test "once a loop can start, nothing is asked about younger effects that it doesn't wait for" {
  var queue = Queue.new(6)
  var dependencies = Pairs { pairs: [(0, 3), (3, 0), (1, 4), (4, 1), (2, 5), (5, 2)] }
  expect queue.next(edit dependencies).effect == 0
  expect dependencies.asked_about == Set.of([0, 3])
}

// A queue of four, in which 0, 1 and 2 formed a ring, and 0 has gone.
fn started_ring() -> Queue {
  var queue = Queue.new(4)
  expect queue.next_given([(0, 1), (1, 2), (2, 0)]).effect == 0
  queue
}

test "in a loop that has started, an older member doesn't wait for what a younger one needs" {
  var queue = started_ring()
  expect queue.next_given([(2, 3)]).effect == 1
  expect queue.next_given([(2, 3)]).effect == 3
}

test "an outsider joins a started loop if it has to go before one member and after a younger one" {
  var queue = started_ring()
  expect List.filled_by(3, _ => queue.next_given([(1, 3), (3, 2)]).effect) == [1, 2, 3]
  expect queue.started.loops_of(3) == [[1, 2]] and queue.started.loops_of(2) == [[0, 1], [1, 3]]
}

test "the two rules hold for every way that four effects can depend on each other" {
  pairs = positions(16).map(n => (n / 4, n % 4)).filter(((a, b)) => a != b)
  for chosen in 0..1 << 12 {
    dependencies = positions(12).filter(bit => ((chosen >> bit) & 1) == 1).map(bit => pairs[bit])
    var reaches = Set.of(dependencies)
    for via in 0..4 {
      for (a, b) in pairs {
        if reaches.has((a, via)) and reaches.has((via, b)) { reaches.add((a, b)) }
      }
    }

    order = order_of(4, dependencies)
    expect order.sorted() == [0, 1, 2, 3]
    for (a, b) in pairs {
      is_a_first = (order.find(a) else panic("missing")) < (order.find(b) else panic("missing"))
      if reaches.has((a, b)) and reaches.has((b, a)) {
        expect is_a_first == (a < b)
      } else if dependencies.has((a, b)) {
        expect not is_a_first
      }

      if a < b and not dependencies.any(((waiter, _)) => waiter == a) { expect is_a_first }
    }
  }
}
