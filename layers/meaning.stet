// What effects mean, in the plainest terms. The claims on the library's code are written in these
// definitions, which never run, so they take no shortcuts and call none of that code.
import ./effect {
  Action, Amount, Arithmetic, ArithmeticFault, Comparison, Countdown, Effect, Filter, Unresolvable,
  WordChange,
}
import ./order { where_true }
import ./piece { Piece, Value }

// A piece as the claims see it. It has no Map inside, so two that are equal are interchangeable.
internal spec data Token { name: Text, slots: List<Slot> }
internal spec data Slot { attribute: Text, content: Content }
internal spec type Content = number(Int) | words(List<Text>)

internal spec fn tokens_of(pieces: Map<Text, Piece>) -> [Token] {
  pieces.entry_list().map(entry => token_of(entry.value))
}

internal spec fn token_of(piece: Piece) -> Token {
  slots = piece.attributes.entry_list().map(entry => {
    Slot { attribute: entry.key, content: content_of(entry.value) }
  })

  Token { name: piece.name, slots }
}

internal spec fn content_of(value: Value) -> Content {
  match value {
    :number(number) => :number(number)
    :words(words) => :words(words)
  }
}

internal spec fn is_keyed_by_name(pieces: Map<Text, Piece>) -> Bool {
  every name, piece in pieces { piece.name == name }
}

internal spec fn has_no_repeats(names: [Text]) -> Bool {
  every b in 0..names.size {
    every a in 0..b { names[a] != names[b] }
  }
}

internal spec fn names_of(effects: [Effect]) -> [Text] { effects.map(effect => effect.name) }

internal spec fn Token.content(self, attribute: Str) -> Content? {
  (try @slots.first_where(slot => slot.attribute == attribute)).content
}

// The code panics if it reads an undeclared attribute, so no claim depends on these two defaults.
internal spec fn Token.number(self, attribute: Str) -> Int {
  if @content(attribute) is some(:number(number)) { number } else { 0 }
}

internal spec fn Token.words(self, attribute: Str) -> [Text] {
  if @content(attribute) is some(:words(words)) { words } else { [] }
}

internal spec fn Token.with_content(self, attribute: Str, content: Content) -> Token {
  slots =
    @slots.map(slot => if slot.attribute == attribute { Slot { ..slot, content } } else { slot })
  Token { name: @name, slots }
}

internal spec fn passes(filter: Filter, token: Token) -> Bool {
  match filter {
    :every_piece => true
    :named(name) => token.name == name
    :has(attribute, word) => token.words(attribute).has(word)
    :compare(attribute, comparison, limit) => compares(token.number(attribute), comparison, limit)
    :unless(inner) => not passes(inner, token)
    :all_of(filters) => every inner in filters { passes(inner, token) }
    :any_of(filters) => any inner in filters { passes(inner, token) }
  }
}

// Whether the effect's condition holds, if it has one.
internal spec fn is_on(effect: Effect, tokens: [Token]) -> Bool {
  condition = effect.condition else return true
  compares(
    tokens.count(token => passes(condition.filter, token)),
    condition.comparison,
    condition.count,
  )
}

internal spec fn applies_to(effect: Effect, token: Token, tokens: [Token]) -> Bool {
  is_on(effect, tokens) and passes(effect.targets, token)
}

spec fn compares(number: Int, comparison: Comparison, limit: Int) -> Bool {
  if number < limit {
    comparison is :below | :at_most | :not_equal
  } else if number == limit {
    comparison is :at_most | :equal | :at_least
  } else {
    comparison is :not_equal | :at_least | :above
  }
}

// This is none if it's read from a piece that has been removed.
internal spec fn amount_for(amount: Amount, target: Token, tokens: [Token]) -> Int? {
  match amount {
    :fixed(number) => number
    :own(attribute) => target.number(attribute)
    :piece(name, attribute) =>
      (try tokens.first_where(token => token.name == name)).number(attribute)
    :count(filter) => tokens.count(token => passes(filter, token))
  }
}

// A spec function's numbers have no limit.
internal spec fn exact_answer(arithmetic: Arithmetic, number: Int, amount: Int) -> Int? {
  match arithmetic {
    :set => amount
    :add => number + amount
    :subtract => number - amount
    :multiply => number * amount
    :divide => if amount == 0 { none } else { number.floor_div(amount) }
  }
}

internal spec fn fault_in(arithmetic: Arithmetic, number: Int, amount: Int) -> ArithmeticFault? {
  answer = exact_answer(arithmetic, number, amount) else return :division_by_zero
  if Int.min_value() <= answer <= Int.max_value() { none } else { :overflow }
}

internal spec fn changed_words(change: WordChange, had: [Text], words: [Text]) -> [Text] {
  match change {
    :set => as_set(words)
    :add => as_set(had + words)
    :remove => as_set(had.filter(word => not words.has(word)))
  }
}

// The same words, each once and in byte order.
internal spec fn as_set(words: [Text]) -> [Text] {
  claim every word in result { words.has(word) }
  claim every word in words { result.has(word) }
  claim every b in 0..result.size {
    every a in 0..b { result[a] < result[b] }
  }

  last = words.last() else return []
  others = as_set(words[..words.size - 1])
  others.filter(word => word < last) + [last] + others.filter(word => word > last)
}

// The target once these actions have run in order. Every amount is read from before the first.
// An action with no answer is left out, and `fault_at` says whether there's one.
internal spec fn after_actions(actions: [Action], target: Token, tokens: [Token]) -> Token {
  claim result.name == target.name

  last = actions.last() else return target
  so_far = after_actions(actions[..actions.size - 1], target, tokens)
  match last {
    :number(attribute, arithmetic, amount) => {
      operand = amount_for(amount, target, tokens) else return so_far
      answer = exact_answer(arithmetic, so_far.number(attribute), operand) else return so_far
      if not (Int.min_value() <= answer <= Int.max_value()) { return so_far }
      so_far.with_content(attribute, :number(answer))
    }
    :words(attribute, change, words) =>
      so_far.with_content(attribute, :words(changed_words(change, so_far.words(attribute), words)))
  }
}

// What goes wrong in the action at this position, once those before it have run.
internal spec fn fault_at(
  actions: [Action],
  at: Int,
  target: Token,
  tokens: [Token],
) -> ArithmeticFault? {
  :number(attribute, arithmetic, amount) = try actions.get(at) else return none
  number = after_actions(actions[..at], target, tokens).number(attribute)
  fault_in(arithmetic, number, try amount_for(amount, target, tokens))
}

// Whether none of the first `count` actions goes wrong on this target.
internal spec fn is_faultless(
  actions: [Action],
  count: Int,
  target: Token,
  tokens: [Token],
) -> Bool {
  every at in 0..count { fault_at(actions, at, target, tokens) is none }
}

internal spec fn has_answer(effect: Effect, tokens: [Token]) -> Bool {
  every token in tokens {
    if applies_to(effect, token, tokens) {
      is_faultless(effect.actions, effect.actions.size, token, tokens)
    }
  }
}

// Whether the failure names this effect and target, and the first action that goes wrong on it.
internal spec fn is_fault_on(
  failure: Unresolvable,
  effect: Effect,
  target: Token,
  tokens: [Token],
) -> Bool {
  failure.effect == effect.name
    and failure.piece == target.name
    and any at, action in effect.actions {
      action is :number(attribute, _, _)
        and failure.attribute == attribute
        and is_faultless(effect.actions, at, target, tokens)
        and fault_at(effect.actions, at, target, tokens) == failure.fault
    }
}

internal spec fn is_fault_of(failure: Unresolvable, effect: Effect, tokens: [Token]) -> Bool {
  any token in tokens {
    applies_to(effect, token, tokens) and is_fault_on(failure, effect, token, tokens)
  }
}

// One of the tokens, once the effect has been applied to them all.
internal spec fn after_effect(effect: Effect, token: Token, tokens: [Token]) -> Token {
  claim result.name == token.name

  if applies_to(effect, token, tokens) {
    after_actions(effect.actions, token, tokens)
  } else {
    token
  }
}

internal spec fn applied(effect: Effect, tokens: [Token]) -> [Token] {
  tokens.map(token => after_effect(effect, token, tokens))
}

// Whether applying `other` now would change which tokens `effect` applies to, or an amount that it
// uses on one of them. It's no excuse that some of its arithmetic has no answer yet.
internal spec fn would_change(other: Effect, effect: Effect, tokens: [Token]) -> Bool {
  any token in tokens {
    gains_or_loses(other, effect, token, tokens)
      or (applies_to(effect, token, tokens) and any action in effect.actions {
        action is :number(_, _, amount) and changes_amount(other, amount, token, tokens)
      })
  }
}

// Whether `effect` would gain or lose this token, either by its targets or by its condition.
internal spec fn gains_or_loses(
  other: Effect,
  effect: Effect,
  token: Token,
  tokens: [Token],
) -> Bool {
  applies_to(effect, after_effect(other, token, tokens), applied(other, tokens))
    != applies_to(effect, token, tokens)
}

internal spec fn changes_targeting(
  other: Effect,
  filter: Filter,
  token: Token,
  tokens: [Token],
) -> Bool {
  passes(filter, after_effect(other, token, tokens)) != passes(filter, token)
}

internal spec fn changes_amount(
  other: Effect,
  amount: Amount,
  token: Token,
  tokens: [Token],
) -> Bool {
  amount_for(amount, after_effect(other, token, tokens), applied(other, tokens))
    != amount_for(amount, token, tokens)
}

// For each effect, the positions of those that would change it.
internal spec fn dependencies_among(effects: [Effect], tokens: [Token]) -> [List<Int>] {
  effects.map(effect => where_true(effects.map(other => would_change(other, effect, tokens))))
}

// Whether this event is the last that the effect lasts for.
internal spec fn runs_out(effect: Effect, event: Str) -> Bool {
  effect.duration is some(left) and left.event == event and left.count <= 1
}

// An effect that outlasts this event, once the event has ended.
internal spec fn counted_down(effect: Effect, event: Str) -> Effect {
  left = effect.duration else return effect
  if left.event != event or left.count <= 1 { return effect }
  Effect { ..effect, duration: Countdown { ..left, count: left.count - 1 } }
}

internal spec fn share_a_group(a: Effect, b: Effect) -> Bool {
  a.group is not none and a.group == b.group
}

// The effects that are active once these have been added in order. Each replaces the one that's
// active in its group.
internal spec fn active_among(effects: [Effect]) -> [Effect] {
  added = effects.last() else return []
  active_among(effects[..effects.size - 1]).filter(older => not share_a_group(older, added))
    + [added]
}
