// A slow, plain resolver, written from the spec and NOTES.md. It shares only the library's data
// types. At each turn it tries every effect against every other, on a whole copy of the pieces.
import ../layers {
  Amount, Arithmetic, Board, Change, Effect, Filter, Layer, Reason, Step, Unresolvable, Value, Wait,
}

pub data Token { name: Text, numbers: Map<Text, Int>, words: Map<Text, Set<Text>> }
pub type Answer = resolved(List<Layer>, List<Token>) | failed(Unresolvable)

pub fn tokens_of(pieces: Map<Text, layers.Piece>) -> List<Token> {
  pieces.map((name, piece) => {
    var token = Token { name, numbers: Map(), words: Map() }
    for attribute, value in piece.attributes {
      match value {
        :number(number) => token.numbers[attribute] = number
        :words(words) => token.words[attribute] = Set.of(words)
      }
    }

    token
  })
}

pub fn resolve(board: Board) -> Answer {
  var tokens = tokens_of(board.base), explained = List<Layer>()
  for name in board.rules.layers {
    effects = active_effects(board).filter(effect => effect.layer == name)
    steps = apply_layer(edit tokens, effects) catch e { return :failed(e) }
    explained.push(Layer { name, steps })
  }

  :resolved(explained, tokens)
}

pub fn active_effects(board: Board) -> List<Effect> {
  var active = List<Effect>()
  for added in board.effects {
    if added.group is some(group) { active.retain(older => older.group != group) }
    active.push(added)
  }

  active
}

// Here an effect is known by its age, from 0 for the oldest.
fn apply_layer(edit tokens: List<Token>, effects: [Effect]) -> List<Step> fails Unresolvable {
  var left = List.filled_by(effects.size, at => at), looped = Set<(Int, Int)>()
  var steps = List<Step>(), waited = List.filled(effects.size, List<Wait>())
  var loops = List.filled(effects.size, List<List<Text>>())
  while not left.is_empty() {
    var reasons = Map<(Int, Int), Reason>()
    for a in left {
      for b in left {
        if looped.has((a, b)) {
          if b < a { reasons[(a, b)] = :older_in_loop }
        } else if a != b and depends(effects[a], effects[b], tokens) {
          reasons[(a, b)] = reason_for(effects[a], tokens, tried(effects[b], tokens))
        }
      }
    }

    // An effect may go if all that it waits for, however indirectly, is waiting for it too.
    reaches = chains_of(reasons.keys(), left)
    next = left.first_where(a => left.all(b => not reaches.has((a, b)) or reaches.has((b, a))))
      else panic("some effect can always go")

    // Each older effect notes whatever is outside its loop, and that it or its loop waits for.
    for delayed in left.filter(a => a < next) {
      members = left.filter(a => reaches.has((a, delayed)) and reaches.has((delayed, a)))
      for (member, b), _ in reasons {
        if not members.has(member) or members.has(b) { continue }
        if waited[delayed].any(wait => wait.awaited == effects[b].name) { continue }
        a = if reasons.has((delayed, b)) { delayed } else { member }
        waited[delayed].push(Wait {
          waiter: effects[a].name,
          awaited: effects[b].name,
          reason: reasons[(a, b)],
        })
      }
    }

    mates = left.filter(other => reaches.has((next, other)))
    for a in mates {
      others = mates.filter(b => b != a)
      for b in others { looped.add((a, b)) }
      if not others.is_empty() { loops[a].push(others.map(b => effects[b].name)) }
    }

    afterward = applied(effects[next], tokens)
    steps.push(Step {
      effect: effects[next].name,
      waits: waited[next],
      loops: loops[next],
      changes: changes_between(tokens, afterward),
      source: effects[next].source,
      duration: effects[next].duration,
      is_off: is_off(effects[next], tokens),
      group: effects[next].group,
    })

    tokens = afterward
    left = left.filter(other => other != next)
  }

  steps
}

// Returns each pair that's joined by a chain of any number of links, even none.
pub fn chains_of(links: [(Int, Int)], nodes: [Int]) -> Set<(Int, Int)> {
  var chains = Set.of(links)
  for via in nodes {
    chains.add((via, via))
    for a in nodes {
      if not chains.has((a, via)) { continue }
      for b in nodes {
        if chains.has((via, b)) { chains.add((a, b)) }
      }
    }
  }

  chains
}

fn changes_between(tokens: [Token], afterward: [Token]) -> List<Change> {
  var changes = List<Change>()
  for at, token in tokens {
    for attribute, before in values_of(token) {
      after = values_of(afterward[at])[attribute]
      if after != before {
        changes.push(Change { piece: token.name, attribute, before, after })
      }
    }
  }

  changes
}

fn values_of(token: Token) -> Map<Text, Value> {
  var values = Map<Text, Value>()
  for attribute, number in token.numbers { values[attribute] = :number(number) }
  for attribute, words in token.words { values[attribute] = :words(words.keys().sorted()) }
  values
}

pub fn depends(effect: Effect, other: Effect, tokens: [Token]) -> Bool {
  intent(effect, tokens) != intent(effect, tried(other, tokens))
}

// The first target that's gained or lost, or else the first action whose amount changes.
fn reason_for(effect: Effect, tokens: [Token], afterward: [Token]) -> Reason {
  for at, token in tokens {
    if applies(effect, token, tokens) != applies(effect, afterward[at], afterward) {
      return :changes_targets(token.name)
    }
  }

  for action in effect.actions {
    :number(attribute, _, _) = action else continue
    alone = Effect { ..effect, actions: [action] }
    if intent(alone, tokens) != intent(alone, afterward) { return :changes_amount(attribute) }
  }

  panic("the effect isn't changed")
}

// What an effect applies to and what it does: each target, with the amount of each action.
fn intent(effect: Effect, tokens: [Token]) -> List<(Text, List<Int?>)> {
  tokens.filter(token => applies(effect, token, tokens)).map(token => {
    amounts = effect.actions.map(action => match action {
      :number(_, _, amount) => value_of(amount, token, tokens)
      :words(_, _, _) => none
    })

    (token.name, amounts)
  })
}

pub fn applied(effect: Effect, tokens: [Token]) -> List<Token> fails Unresolvable {
  (changed, failures) = run_actions(effect, tokens)
  if failures.first() is some(failure) { fail failure }
  changed
}

// Before its turn, an effect does as much as it can.
pub fn tried(effect: Effect, tokens: [Token]) -> List<Token> { run_actions(effect, tokens).0 }

fn run_actions(effect: Effect, tokens: [Token]) -> (List<Token>, List<Unresolvable>) {
  var changed = copy tokens, failures = List<Unresolvable>()
  for at, token in tokens {
    if not applies(effect, token, tokens) { continue }
    edit target = changed[at]
    for action in effect.actions {
      match action {
        :number(attribute, arithmetic, amount) => if value_of(amount, token, tokens) is some(n) {
          match calculate(target.numbers[attribute], arithmetic, n) {
            some(answer) => target.numbers[attribute] = answer
            none => failures.push(Unresolvable {
              effect: effect.name,
              piece: token.name,
              attribute,
              fault: if n == 0 { :division_by_zero } else { :overflow },
            })
          }
        }
        :words(attribute, :set, words) => target.words[attribute] = Set.of(words)
        :words(attribute, :add, words) => target.words[attribute].extend(words)
        :words(attribute, :remove, words) => target.words[attribute].remove_all(Set.of(words))
      }
    }
  }

  (changed, failures)
}

fn calculate(left: Int, arithmetic: Arithmetic, right: Int) -> Int? {
  a = i128(left)
  b = i128(right)
  Int.of(match arithmetic {
    :set => b
    :add => a + b
    :subtract => a - b
    :multiply => a * b
    :divide if b == 0 => return none
    :divide => if a % b != 0 and (a < 0) != (b < 0) { a / b - 1 } else { a / b }
  })
}

fn value_of(amount: Amount, target: Token, tokens: [Token]) -> Int? {
  match amount {
    :fixed(number) => number
    :own(attribute) => target.numbers[attribute]
    :piece(name, attribute) =>
      (try tokens.first_where(token => token.name == name)).numbers[attribute]
    :count(filter) => tokens.count(token => passes(filter, token))
  }
}

pub fn applies(effect: Effect, token: Token, tokens: [Token]) -> Bool {
  passes(effect.targets, token) and not is_off(effect, tokens)
}

fn is_off(effect: Effect, tokens: [Token]) -> Bool {
  condition = effect.condition else return false
  surplus = i128(tokens.count(token => passes(condition.filter, token))) - i128(condition.count)
  match condition.comparison {
    :below => surplus >= 0
    :at_most => surplus > 0
    :equal => surplus != 0
    :not_equal => surplus == 0
    :at_least => surplus < 0
    :above => surplus <= 0
  }
}

fn passes(filter: Filter, token: Token) -> Bool {
  match filter {
    :every_piece => true
    :named(name) => name == token.name
    :has(attribute, word) => token.words[attribute].has(word)
    :compare(attribute, :below, limit) => token.numbers[attribute] < limit
    :compare(attribute, :at_most, limit) => not (token.numbers[attribute] > limit)
    :compare(attribute, :equal, limit) => token.numbers[attribute] == limit
    :compare(attribute, :not_equal, limit) => not (token.numbers[attribute] == limit)
    :compare(attribute, :at_least, limit) => not (token.numbers[attribute] < limit)
    :compare(attribute, :above, limit) => token.numbers[attribute] > limit
    :unless(inner) => not passes(inner, token)
    :all_of(filters) => filters.count(inner => passes(inner, token)) == filters.size
    :any_of(filters) => filters.count(inner => passes(inner, token)) > 0
  }
}
