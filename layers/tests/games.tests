// Plays random games. They have few pieces, attributes and values, so that effects often collide.
import random { Rng }
import ../layers {
  Action, Amount, Arithmetic, Board, Comparison, Condition, Countdown, Effect, Filter, Rules, Step,
  Wait, WordChange,
}
import ./model

const piece_names: List<Text> = ["ant", "bee", "cat"]
const number_names: List<Text> = ["strength", "speed"]
const word_names: List<Text> = ["color", "aura"]  // They share their words, so a mix-up shows.
const colors: List<Text> = ["red", "green", "blue"]
const event_names: List<Text> = ["turn", "combat"]
const group_names: List<Text> = ["weather", "stance", ""]
const games_per_seed = 20

fn pick<T: Copy + Owned>(edit rng: Rng, choices: [T]) -> T { choices[rng.below(choices.size)] }
fn small_number(edit rng: Rng) -> Int { rng.below(6) - 1 }

fn some_colors(edit rng: Rng) -> List<Text> {
  List.filled_by(rng.below(3), _ => pick(edit rng, colors))
}

// This is usually 2, and may be 0.
fn list_size(edit rng: Rng) -> Size { pick(edit rng, [0, 1, 2, 2, 2, 3]) }

fn random_filter(edit rng: Rng) -> Filter {
  match rng.below(12) {
    0 => :every_piece
    1..=2 => :named(pick(edit rng, piece_names))
    3..=5 => :has(pick(edit rng, word_names), pick(edit rng, colors))
    6..=8 =>
      :compare(pick(edit rng, number_names), pick(edit rng, Comparison.all), small_number(edit rng))
    9 => :unless(random_filter(edit rng))
    10 => :all_of(List.filled_by(list_size(edit rng), _ => random_filter(edit rng)))
    else => :any_of(List.filled_by(list_size(edit rng), _ => random_filter(edit rng)))
  }
}

fn random_action(edit rng: Rng) -> Action {
  if rng.below(3) == 0 {
    return :words(pick(edit rng, word_names), pick(edit rng, WordChange.all), some_colors(edit rng))
  }

  amount: Amount = match rng.below(6) {
    0 => :own(pick(edit rng, number_names))
    1 => :piece(pick(edit rng, piece_names), pick(edit rng, number_names))
    2 => :count(random_filter(edit rng))
    else => :fixed(small_number(edit rng))
  }

  :number(pick(edit rng, number_names), pick(edit rng, Arithmetic.all), amount)
}

fn random_duration(edit rng: Rng) -> Countdown {
  Countdown {
    count: pick(edit rng, [1, 2, 3, Int.max_value()]),
    event: pick(edit rng, event_names),
  }
}

fn random_condition(edit rng: Rng) -> Condition {
  filter = random_filter(edit rng)
  if rng.below(2) == 0 { return Condition { filter } }
  Condition { filter, comparison: pick(edit rng, Comparison.all), count: small_number(edit rng) }
}

fn random_effect(edit rng: Rng, name: Str) -> Effect {
  Effect {
    name,
    layer: if rng.below(5) == 0 { "early" } else { "late" },
    targets: random_filter(edit rng),
    actions: List.filled_by(list_size(edit rng), _ => random_action(edit rng)),
    source: if rng.below(5) == 0 { pick(edit rng, piece_names) } else { none },
    duration: if rng.below(3) == 0 { random_duration(edit rng) } else { none },
    condition: if rng.below(3) == 0 { random_condition(edit rng) } else { none },
  }
}

fn add_random_piece(edit rng: Rng, edit board: Board, name: Str) {
  board.add_piece(name)
  for attribute in word_names { board.set_words(name, attribute, some_colors(edit rng)) }
  for attribute in number_names {
    number = match rng.below(100) {
      0..=1 => Int.max_value()
      2 => Int.min_value()
      else => small_number(edit rng)
    }

    board.set_number(name, attribute, number)
  }
}

fn random_board(edit rng: Rng) -> Board {
  var board = Board(Rules {
    layers: ["early", "late"],
    numbers: number_names,
    words: word_names,
    events: event_names,
  })

  for name in piece_names { add_random_piece(edit rng, edit board, name) }

  // Long loops, and loops that wait, need many effects.
  most_effects = if rng.below(4) == 0 { 20 } else { 10 }
  for age in 0..rng.below(most_effects) {
    board.add_effect(random_effect(edit rng, "e{age.zero_pad(2)}"))
  }

  // An effect that's added again is the youngest, so its name no longer gives its age.
  if not board.effects.is_empty() and rng.below(4) == 0 {
    renewed = pick(edit rng, board.effects)
    board.remove_effect(renewed.name)
    board.add_effect(renewed)
  }

  for name in piece_names {
    if rng.below(4) != 0 { continue }
    board.remove_piece(name)
    if rng.below(2) == 0 { add_random_piece(edit rng, edit board, name) }
  }

  board
}

fn maybe_grouped(edit rng: Rng, effect: Effect) -> Effect {
  Effect { ..effect, group: if rng.below(2) == 0 { pick(edit rng, group_names) } else { none } }
}

// Groups leave fewer effects to collide, so games are played both with and without them.
type Game = without_groups | with_groups

fn Game.board(self, edit rng: Rng) -> Board {
  var board = random_board(edit rng)
  if self is :without_groups { return board }
  for effect in copy board.effects {
    // One that names a piece that was removed is refused, and so is left out.
    board.remove_effect(effect.name)
    board.add_effect(maybe_grouped(edit rng, effect)) catch _ {}
  }

  board
}

// Returns the name of any effect that the move replaced. A move that's refused is ignored.
fn Game.make_move(self, edit rng: Rng, edit board: Board) -> Text? {
  match rng.below(8) {
    0 => board.end_event(pick(edit rng, event_names))
    1 => board.remove_piece(pick(edit rng, piece_names)) catch _ {}
    2 => board.add_piece(pick(edit rng, piece_names)) catch _ {}
    3 => board.remove_effect("e{rng.below(12).zero_pad(2)}") catch _ {}
    else => {
      var effect = random_effect(edit rng, "e{rng.below(12).zero_pad(2)}")
      if self is :with_groups { effect = maybe_grouped(edit rng, effect) }
      return board.add_effect(effect) catch _ { none }
    }
  }

  none
}

fn answer_of(board: Board) -> model.Answer {
  resolution = board.resolve() catch e { return :failed(e) }
  :resolved(resolution.layers, model.tokens_of(resolution.pieces))
}

test "the pieces, the whole explanation and any failure match the plain model's" (seed: u64) {
  var rng = random.new(seed)
  for game in Game.all {
    for _ in 0..games_per_seed {
      board = game.board(edit rng)
      expect board.active_effects() == model.active_effects(board)
      expect answer_of(board) == model.resolve(board)
    }
  }
}

test "an effect that came and went leaves no trace, even if it replaced another" (seed: u64) {
  var rng = random.new(seed)
  for game in Game.all {
    for _ in 0..games_per_seed {
      var without = game.board(edit rng)
      var visited = copy without, visitor = random_effect(edit rng, "visitor")

      // It either meets every piece, or is in a group where it may replace another.
      match game {
        :without_groups => visitor.targets = :every_piece
        :with_groups => visitor.group = pick(edit rng, group_names)
      }

      visited.add_effect(visitor) catch _ { continue }
      for move in 0..8 {
        if move % 3 == 0 { _ = answer_of(visited) }  // Resolving mustn't leave a trace either.
        var same_rng = copy rng
        _ = game.make_move(edit rng, edit without)
        _ = game.make_move(edit same_rng, edit visited)
      }

      if visited.has_effect("visitor") { visited.remove_effect("visitor") }
      expect visited == without and answer_of(visited) == answer_of(without)
    }
  }
}

test "a move reports just the effect that stayed on the board but stopped being active" (
  seed: u64,
) {
  var rng = random.new(seed)
  var board = Game.with_groups.board(edit rng)
  for _ in 0..60 {
    before = model.active_effects(board).map(effect => effect.name)
    reported = Game.with_groups.make_move(edit rng, edit board)
    after = model.active_effects(board).map(effect => effect.name)
    stopped = before.filter(name => board.has_effect(name) and not after.has(name))
    expect stopped.size <= 1 and reported == stopped.first()
  }
}

// The second board's effects have no source or duration, and this test removes them by hand.
test "effects end just when a game that did the bookkeeping would remove them" (seed: u64) {
  var rng = random.new(seed)
  var board = random_board(edit rng)
  for effect in copy board.effects { board.remove_effect(effect.name) }
  var by_hand = copy board, ended_events = List<Text>()

  // Each effect as it was added, and how many events had ended by then.
  var book = List<(Effect, Int)>()
  for _ in 0..60 {
    var reported = List<Text>()
    match rng.below(4) {
      0 => {
        event = pick(edit rng, event_names)
        reported = board.end_event(event)
        ended_events.push(event)
      }
      1 => {
        piece = pick(edit rng, piece_names)
        if board.base.has(piece) {
          reported = board.remove_piece(piece)
          by_hand.remove_piece(piece)
        } else {
          board.add_piece(piece)
          by_hand.add_piece(piece)
        }
      }
      else => {
        effect = random_effect(edit rng, "e{rng.below(20)}")
        board.add_effect(effect) catch _ { continue }  // Its name is in use, or a piece is missing.
        by_hand.add_effect(Effect { ..effect, source: none, duration: none })
        book.push((effect, ended_events.size))
      }
    }

    over = book.filter(((effect, start)) => is_over(effect, ended_events[start..], by_hand))
    expect reported == over.map(((effect, _)) => effect.name)
    for name in reported { by_hand.remove_effect(name) }
    book.retain(entry => not over.has(entry))
    expect board.base == by_hand.base
    expect board.effects.map(effect => Effect { ..effect, source: none, duration: none })
      == by_hand.effects
  }
}

fn is_over(effect: Effect, events_since: [Text], board: Board) -> Bool {
  if effect.source is some(source) and not board.base.has(source) { return true }
  effect.duration is some(given)
    and events_since.count(event => event == given.event) == given.count
}

// The same game, in which each piece also has gold that no effect reads. Some effects multiply or
// divide it by a rate, which starts as given, and which the youngest effect in each layer sets.
fn with_gold(board: Board, spenders: Set<Text>, how: Arithmetic, rate: Int) -> Board {
  rates = board.rules.layers.map(layer => "{layer}_rate")
  var golden = Board(Rules { ..board.rules, numbers: number_names + ["gold"] + rates })
  for name in piece_names { golden.add_piece(name) }
  for effect in board.effects {
    var actions = effect.actions
    if spenders.has(effect.name) {
      actions.insert(actions.size / 2, :number("gold", how, :own("{effect.layer}_rate")))
    }

    golden.add_effect(Effect { ..effect, actions })
  }

  for name in piece_names {
    piece = board.base.get(name) else {
      golden.remove_piece(name)
      continue
    }

    golden.set_number(name, "gold", 12)
    for attribute in rates { golden.set_number(name, attribute, rate) }
    for attribute, value in piece.attributes {
      match value {
        :number(number) => golden.set_number(name, attribute, number)
        :words(words) => golden.set_words(name, attribute, words)
      }
    }
  }

  for at, layer in board.rules.layers {
    actions: List<Action> = [:number(rates[at], :set, :fixed(2))]
    golden.add_effect(Effect { name: rates[at], layer, targets: :every_piece, actions })
  }

  golden
}

// This doesn't use the model, so it doesn't share its idea of a dependency.
test "a number that's replaced before it's used makes no difference" (seed: u64) {
  var rng = random.new(seed)
  for _ in 0..games_per_seed {
    board = random_board(edit rng)
    spenders = Set.of(board.effects.filter(_ => rng.below(3) == 0).map(effect => effect.name))
    (how, bad_rate) =
      pick(edit rng, [(Arithmetic.divide, 0), (Arithmetic.multiply, Int.max_value())])
    expected = with_gold(board, spenders, how, 1).resolve() catch _ { continue }
    expect with_gold(board, spenders, how, bad_rate).resolve().pieces == expected.pieces
  }
}

test "the explanation's changes lead from the base values to the result" (seed: u64) {
  var rng = random.new(seed)
  for _ in 0..games_per_seed {
    board = random_board(edit rng)
    resolution = board.resolve() catch _ { continue }
    var pieces = board.base
    for step in resolution.layers.flat_map(layer => layer.steps) {
      for change in step.changes {
        edit value = pieces[change.piece].attributes[change.attribute]
        expect value == change.before and change.after != change.before
        value = change.after
      }
    }

    expect pieces == resolution.pieces
  }
}

fn age_of(board: Board, name: Str) -> Int {
  board.effects.find_where(effect => effect.name == name) else panic("no such effect")
}

test "an effect says what it waited for exactly if it was overtaken, and loops go by age" (
  seed: u64,
) {
  var rng = random.new(seed)
  for _ in 0..games_per_seed {
    board = random_board(edit rng)
    resolution = board.resolve() catch _ { continue }
    for layer in resolution.layers {
      for at, step in layer.steps {
        age = age_of(board, step.effect)
        earlier = layer.steps[..at].map(other => other.effect)
        expect earlier.any(other => age_of(board, other) > age) == not step.waits.is_empty()
        for mates in step.loops {
          expect mates.all(mate => earlier.has(mate) == (age_of(board, mate) < age))
        }
      }
    }
  }
}

// The ages of all the effects in each loop that the step lists, oldest first.
fn whole_loops(step: Step, board: Board) -> List<List<Int>> {
  step.loops.map(mates => (mates + [step.effect]).map(name => age_of(board, name)).sorted())
}

// Whether each member waits for all the others, however indirectly. Two that already share a loop
// wait by age.
fn is_circle(members: [Int], started: [List<Int>], board: Board, tokens: [model.Token]) -> Bool {
  links = members.flat_map(a => members.map(b => (a, b))).filter(((a, b)) => {
    if started.any(earlier => earlier.has(a) and earlier.has(b)) { return b < a }
    model.depends(board.effects[a], board.effects[b], tokens)
  })

  model.chains_of(links, members).size == members.size * members.size
}

test "each listed loop started as one circle, went oldest first and is listed by all of it" (
  seed: u64,
) {
  var rng = random.new(seed)
  for _ in 0..games_per_seed {
    board = random_board(edit rng)
    resolution = board.resolve() catch _ { continue }
    steps = resolution.layers.flat_map(layer => layer.steps)
    order = steps.map(step => age_of(board, step.effect))
    var tokens = model.tokens_of(board.base), started = List<List<Int>>()
    for turn, step in steps {
      listed = whole_loops(step, board)
      if listed.first_where(members => members[0] == order[turn]) is some(members) {
        expect is_circle(members, started, board, tokens)
        expect order.filter(age => members.has(age)) == members
        started.push(members)
      }

      expect listed == started.filter(members => members.has(order[turn]))
      tokens = model.applied(board.effects[order[turn]], tokens)
    }
  }
}

// Whether the wait's reason was true of these pieces.
fn is_true_reason(wait: Wait, board: Board, steps: [Step], tokens: [model.Token]) -> Bool {
  waiter = board.effects[age_of(board, wait.waiter)]
  awaited = board.effects[age_of(board, wait.awaited)]
  match wait.reason {
    :older_in_loop => age_of(board, wait.awaited) < age_of(board, wait.waiter)
      and steps.any(step => step.effect == wait.waiter and step.loops.flatten().has(wait.awaited))
    :changes_targets(piece) => {
      afterward = model.tried(awaited, tokens)
      at = tokens.find_where(token => token.name == piece) else return false
      model.applies(waiter, tokens[at], tokens) != model.applies(waiter, afterward[at], afterward)
    }
    :changes_amount(attribute) => {
      actions =
        waiter.actions.filter(action => action is :number(changed, _, _) and changed == attribute)
      model.depends(Effect { ..waiter, actions }, awaited, tokens)
    }
  }
}

test "each reason for a wait was true at an earlier turn" (seed: u64) {
  var rng = random.new(seed)
  for _ in 0..games_per_seed {
    board = random_board(edit rng)
    resolution = board.resolve() catch _ { continue }
    var tokens = model.tokens_of(board.base), history = List<List<model.Token>>()
    steps = resolution.layers.flat_map(layer => layer.steps)
    for step in steps {
      for wait in step.waits {
        expect history.any(earlier => is_true_reason(wait, board, steps, earlier))
      }

      history.push(tokens)
      tokens = model.applied(board.effects[age_of(board, step.effect)], tokens)
    }
  }
}

test "the random games have empty lists, and pieces and effects that came back" {
  var rng = random.new(1), seen = Set<Text>()
  for _ in 0..2000 {
    board = random_board(edit rng)
    if board.base.is_empty() { seen.add("no pieces") }
    if not board.base.keys().is_sorted() { seen.add("piece came back") }
    if not board.effects.map(effect => effect.name).is_sorted() { seen.add("effect came back") }
    for effect in board.effects {
      if effect.actions.is_empty() { seen.add("no actions") }
      if effect.targets is :all_of([]) { seen.add("empty all_of") }
      if effect.targets is :any_of([]) { seen.add("empty any_of") }
    }
  }

  expect seen.keys().sorted() == [
    "effect came back", "empty all_of", "empty any_of", "no actions", "no pieces",
    "piece came back",
  ]
}

// Without this, the tests above could pass on games in which nothing happens.
test "the random games have long loops, each kind of wait, and failures" {
  var rng = random.new(1), seen = Set<Text>()
  for _ in 0..2000 {
    board = random_board(edit rng)
    expect answer_of(board) == model.resolve(board)
    resolution = board.resolve() catch e {
      seen.add(e.fault.name)
      continue
    }

    for step in resolution.layers.flat_map(layer => layer.steps) {
      if step.loops.any(mates => mates.size >= 6) { seen.add("long loop") }
      if step.loops.size >= 2 { seen.add("two loops") }
      if step.waits.size >= 5 { seen.add("many waits") }
      if step.is_off and not step.loops.is_empty() { seen.add("off in a loop") }
      for wait in step.waits {
        if wait.waiter != step.effect { seen.add("with its loop") }

        // Only its condition can change which pieces such an effect applies to.
        if wait.waiter == step.effect
            and wait.reason is :changes_targets(_)
            and board.effects[age_of(board, step.effect)].targets is :every_piece {
          seen.add(if step.is_off { "switched off" } else { "switched on" })
        }

        seen.add(match wait.reason {
          :changes_targets(_) => "targets"
          :changes_amount(_) => "amount"
          :older_in_loop => "older in loop"
        })
      }
    }
  }

  expect seen.keys().sorted() == [
    "amount", "division_by_zero", "long loop", "many waits", "off in a loop", "older in loop",
    "overflow", "switched off", "switched on", "targets", "two loops", "with its loop",
  ]
}
