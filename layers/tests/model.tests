// A slow, plain resolver, written from the spec and NOTES.md. It shares only the library's data
// types. At each turn it tries every effect against every other, on a whole copy of the pieces.
import ../layers { Amount, Arithmetic, Board, Effect, Filter }

pub data Token { name: Text, numbers: Map<Text, Int>, colors: Set<Text> }
pub data Answer { order: List<Text>, tokens: List<Token> }

pub fn tokens_of(pieces: Map<Text, layers.Piece>) -> List<Token> {
  pieces.map((name, piece) => {
    var token = Token { name, numbers: Map(), colors: Set() }
    for attribute, value in piece.attributes {
      match value {
        :number(number) => token.numbers[attribute] = number
        :words(words) => token.colors = Set.of(words)
      }
    }

    token
  })
}

// Returns none if an effect's arithmetic has no answer on its turn.
pub fn resolve(board: Board) -> Answer? {
  var tokens = tokens_of(board.base), order = List<Text>()
  for layer in board.rules.layers {
    effects = board.effects.filter(effect => effect.layer == layer)
    var left = List.filled_by(effects.size, at => at), looped = Set<(Int, Int)>()
    while not left.is_empty() {
      var waits = Set<(Int, Int)>()
      for a in left {
        for b in left {
          is_waiting = if looped.has((a, b)) {
            b < a
          } else {
            a != b and depends(effects[a], effects[b], tokens)
          }

          if is_waiting { waits.add((a, b)) }
        }
      }

      for via in left {
        for a in left {
          for b in left {
            if waits.has((a, via)) and waits.has((via, b)) { waits.add((a, b)) }
          }
        }
      }

      // An effect may go if all that it waits for, however indirectly, is waiting for it too.
      next = left.first_where(a => left.all(b => not waits.has((a, b)) or waits.has((b, a))))
        else panic("some effect can always go")
      mates = left.filter(other => waits.has((next, other)))
      for a in mates {
        for b in mates { looped.add((a, b)) }
      }

      tokens = try applied(effects[next], tokens)
      order.push(effects[next].name)
      left = left.filter(other => other != next)
    }
  }

  Answer { order, tokens }
}

pub fn depends(effect: Effect, other: Effect, tokens: [Token]) -> Bool {
  afterward = applied(other, tokens) else return false
  intent(effect, tokens) != intent(effect, afterward)
}

// What an effect applies to and what it does: each target, with the amount of each action.
fn intent(effect: Effect, tokens: [Token]) -> List<(Text, List<Int?>)> {
  tokens.filter(token => passes(effect.targets, token)).map(token => {
    amounts = effect.actions.map(action => match action {
      :number(_, _, amount) => value_of(amount, token, tokens)
      :words(_, _, _) => none
    })

    (token.name, amounts)
  })
}

pub fn applied(effect: Effect, tokens: [Token]) -> List<Token>? {
  var changed = copy tokens
  for at, token in tokens {
    if not passes(effect.targets, token) { continue }
    edit target = changed[at]
    for action in effect.actions {
      match action {
        :number(attribute, arithmetic, amount) => if value_of(amount, token, tokens) is some(n) {
          target.numbers[attribute] = try calculate(target.numbers[attribute], arithmetic, n)
        }
        :words(_, :set, words) => target.colors = Set.of(words)
        :words(_, :add, words) => target.colors.extend(words)
        :words(_, :remove, words) => target.colors.remove_all(Set.of(words))
      }
    }
  }

  changed
}

fn calculate(left: Int, arithmetic: Arithmetic, right: Int) -> Int? {
  a = i128(left)
  b = i128(right)
  Int.of(match arithmetic {
    :set => b
    :add => a + b
    :subtract => a - b
    :multiply => a * b
    :divide if b == 0 => return none
    :divide => if a % b != 0 and (a < 0) != (b < 0) { a / b - 1 } else { a / b }
  })
}

fn value_of(amount: Amount, target: Token, tokens: [Token]) -> Int? {
  match amount {
    :fixed(number) => number
    :own(attribute) => target.numbers[attribute]
    :piece(name, attribute) =>
      (try tokens.first_where(token => token.name == name)).numbers[attribute]
    :count(filter) => tokens.count(token => passes(filter, token))
  }
}

pub fn passes(filter: Filter, token: Token) -> Bool {
  match filter {
    :every_piece => true
    :named(name) => name == token.name
    :has(_, color) => token.colors.has(color)
    :compare(attribute, :below, limit) => token.numbers[attribute] < limit
    :compare(attribute, :at_most, limit) => not (token.numbers[attribute] > limit)
    :compare(attribute, :equal, limit) => token.numbers[attribute] == limit
    :compare(attribute, :not_equal, limit) => not (token.numbers[attribute] == limit)
    :compare(attribute, :at_least, limit) => not (token.numbers[attribute] < limit)
    :compare(attribute, :above, limit) => token.numbers[attribute] > limit
    :unless(inner) => not passes(inner, token)
    :all_of(filters) => filters.count(inner => passes(inner, token)) == filters.size
    :any_of(filters) => filters.count(inner => passes(inner, token)) > 0
  }
}
