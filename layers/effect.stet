// The vocabulary of effects, and what one effect does to the pieces.
//
// Effects are plain data and not callbacks, so the resolver can see what each one reads.
import ./meaning {
  Token, after_actions, after_effect, amount_for, changed_words, exact_answer, fault_in, has_answer,
  is_fault_of, is_fault_on, is_faultless, is_keyed_by_name, is_on, passes, token_of, tokens_of,
}
import ./piece { Patch, Piece, Value, no_patch, patched }
import ./reach { Span }

pub data Effect {
  name: Text,
  layer: Text,
  targets: Filter,

  // These run in order, but all their amounts are read first. So one effect can swap two numbers.
  actions: List<Action>,

  source: Text? = none,  // The effect ends when this piece is removed.
  duration: Countdown? = none,
  condition: Condition? = none,  // While this doesn't hold, the effect applies to no piece.
  group: Text? = none,           // Only a group's youngest effect is active.
}

// The effect ends once this event has ended `count` more times.
pub data Countdown { count: Int, event: Text }

// Compares the number of pieces that match with `count`. By default, it holds if any piece does.
pub data Condition { filter: Filter, comparison: Comparison = :at_least, count: Int = 1 }

pub type Filter =
  | every_piece
  | named(piece: Text)
  | has(attribute: Text, word: Text)
  | compare(attribute: Text, Comparison, Int)
  | unless(Filter)
  | all_of(List<Filter>)
  | any_of(List<Filter>)

pub type Comparison = below | at_most | equal | not_equal | at_least | above

pub type Action =
  | number(attribute: Text, Arithmetic, Amount)
  | words(attribute: Text, WordChange, words: List<Text>)

pub type Arithmetic = set | add | subtract | multiply | divide  // Division rounds down.
pub type WordChange = set | add | remove

pub type Amount =
  | fixed(Int)
  | own(attribute: Text)                // a number of the piece that's being changed
  | piece(name: Text, attribute: Text)  // If that piece has been removed, the action is skipped.
  | count(Filter)                       // how many pieces match

pub type ArithmeticFault = overflow | division_by_zero

// An effect's turn came, and its arithmetic had no answer that fits in an Int.
pub data Unresolvable { effect: Text, piece: Text, attribute: Text, fault: ArithmeticFault }

Unresolvable is Shown {
  fn text(self) -> Text {
    match @fault {
      :overflow => "{@effect} makes {@piece}'s {@attribute} overflow"
      :division_by_zero => "{@effect} divides {@piece}'s {@attribute} by zero"
    }
  }
}

internal fn Filter.matches(self, piece: Piece) -> Bool {
  claim result == passes(self, token_of(piece))

  prove patched(token_of(piece), no_patch) == token_of(piece)
  @matches_with(piece, no_patch)
}

internal fn Filter.matches_with(self, piece: Piece, patch: Patch) -> Bool {
  claim result == passes(self, patched(token_of(piece), patch))

  match self {
    :every_piece => true
    :named(name) => piece.name == name
    :has(attribute, word) => piece.declared_words(attribute, patch).has(word)
    :compare(attribute, comparison, limit) =>
      comparison.holds(piece.declared_number(attribute, patch), limit)
    :unless(filter) => not filter.matches_with(piece, patch)
    :all_of(filters) => filters.all(filter => filter.matches_with(piece, patch))
    :any_of(filters) => filters.any(filter => filter.matches_with(piece, patch))
  }
}

internal fn Filter.count_in(self, pieces: Map<Text, Piece>) -> Int {
  proved require is_keyed_by_name(pieces)
  spec tokens = tokens_of(pieces)

  claim result == tokens.count(token => passes(self, token))

  span = Span.of(self, pieces)
  var count = 0
  for at in span.from..span.to {
    invariant count == tokens[..at].count(token => passes(self, token))

    prove token_of(pieces.value_at(at)) == tokens[at]
    if @matches(pieces.value_at(at)) { count += 1 }
  }

  count
}

// Whether the condition holds when this many pieces match its filter.
internal fn Condition.holds_for(self, matching: Int) -> Bool { @comparison.holds(matching, @count) }

internal fn Effect.is_on(self, pieces: Map<Text, Piece>) -> Bool {
  proved require is_keyed_by_name(pieces)

  claim result == is_on(self, tokens_of(pieces))

  condition = @condition else return true
  condition.holds_for(condition.filter.count_in(pieces))
}

internal fn Comparison.holds(self, number: Int, limit: Int) -> Bool {
  match self {
    :below => number < limit
    :at_most => number <= limit
    :equal => number == limit
    :not_equal => number != limit
    :at_least => number >= limit
    :above => number > limit
  }
}

fn Arithmetic.apply(self, number: Int, amount: Int) -> Int fails ArithmeticFault {
  claim succeeds
    == (exact_answer(self, number, amount) is some(answer)
      and Int.min_value() <= answer <= Int.max_value())
  claim if succeeds { exact_answer(self, number, amount) == result }
  claim if fails fault { fault_in(self, number, amount) == fault }

  match self {
    :set => amount
    :add => number.checked_add(amount) else fail :overflow
    :subtract => number.checked_sub(amount) else fail :overflow
    :multiply => number.checked_mul(amount) else fail :overflow
    :divide => {
      if amount == 0 { fail :division_by_zero }
      if amount == -1 and number == Int.min_value() { fail :overflow }
      number.floor_div(amount)
    }
  }
}

fn WordChange.apply(self, had: [Text], words: [Text]) -> Value {
  claim result is :words(stored) and stored == changed_words(self, had, words)

  Value.of_words(match self {
    :set => words
    :add => had + words
    :remove => had.filter(word => not words.has(word))
  })
}

// Returns the amount, unless it differs from target to target or its piece is gone.
fn Amount.shared_value(self, pieces: Map<Text, Piece>) -> Int? {
  proved require is_keyed_by_name(pieces)

  claim if self is not :own(_) {
    result == amount_for(self, Token { name: "", slots: [] }, tokens_of(pieces))
  }

  match self {
    :fixed(number) => number
    :own(_) => none
    :piece(name, attribute) => (try pieces.get(name)).declared_number(attribute)
    :count(filter) => filter.count_in(pieces)
  }
}

// A change to the piece at this position.
internal data Update { at: Size, patch: Patch }

internal spec fn Update.before(self, tokens: [Token]) -> Token {
  tokens.get(@at) else Token { name: "", slots: [] }
}

internal spec fn Update.after(self, tokens: [Token]) -> Token { patched(@before(tokens), @patch) }

// Whether there's an update for just each token that the effect changes, in order.
internal spec fn is_outcome(updates: [Update], effect: Effect, tokens: [Token]) -> Bool {
  are_updates_by(updates, effect, tokens)
    and updates.map(update => update.before(tokens))
      == tokens.filter(token => after_effect(effect, token, tokens) != token)
}

spec fn are_updates_by(updates: [Update], effect: Effect, tokens: [Token]) -> Bool {
  every update in updates {
    update.at < tokens.size
      and update.after(tokens) == after_effect(effect, update.before(tokens), tokens)
  }
}

// What an effect would do. An action with no answer is left out and the others still run, since an
// effect that's tried early may well have an answer by its turn.
internal data Outcome {
  updates: List<Update>,   // for each piece that would change
  failure: Unresolvable?,  // for the first action with no answer
}

internal fn Effect.outcome(self, pieces: Map<Text, Piece>) -> Outcome {
  proved require is_keyed_by_name(pieces)
  spec tokens = tokens_of(pieces)

  claim is_outcome(result.updates, self, tokens)
  claim (result.failure is none) == has_answer(self, tokens)
  claim if result.failure is some(failure) { is_fault_of(failure, self, tokens) }

  if not @is_on(pieces) { return Outcome { updates: [], failure: none } }

  shared_amounts = @actions.map(action => match action {
    :number(_, _, amount) => amount.shared_value(pieces)
    :words(_, _, _) => none
  })

  var updates = List<Update>(), first_failure: Unresolvable? = none
  span = Span.of(@targets, pieces)
  for at in span.from..span.to {
    invariant (first_failure is none) == every token in tokens[..at] {
      if passes(@targets, token) { is_faultless(@actions, @actions.size, token, tokens) }
    }

    invariant if first_failure is some(failure) { is_fault_of(failure, self, tokens) }
    invariant are_updates_by(updates, self, tokens)
    invariant updates.map(update => update.before(tokens))
      == tokens[..at].filter(token => after_effect(self, token, tokens) != token)

    before = pieces.value_at(at)
    prove token_of(before) == tokens[at]
    if not @targets.matches(before) { continue }
    (patch, failure) = @apply_to(before, shared_amounts, proof_only(tokens))
    if before.is_changed_by(patch) { updates.push(Update { at, patch }) }
    if first_failure is none { first_failure = failure }
  }

  Outcome { updates, failure: first_failure }
}

fn Effect.apply_to(
  self,
  before: Piece,
  shared_amounts: [Int?],
  tokens: ProofOnly<List<Token>>,
) -> (Patch, Unresolvable?) {
  spec target = token_of(before)
  proved require shared_amounts.size == @actions.size
  proved require every at, action in @actions {
    if action is :number(_, _, amount) and amount is not :own(_) {
      shared_amounts[at] == amount_for(amount, target, tokens)
    }
  }

  claim patched(target, result.0) == after_actions(@actions, target, tokens)
  claim (result.1 is none) == is_faultless(@actions, @actions.size, target, tokens)
  claim if result.1 is some(failure) { is_fault_on(failure, self, target, tokens) }

  var patch: Patch = Map(), first_failure: Unresolvable? = none
  for at, action in @actions {
    invariant patched(target, patch) == after_actions(@actions[..at], target, tokens)
    invariant (first_failure is none) == is_faultless(@actions, at, target, tokens)
    invariant if first_failure is some(failure) { is_fault_on(failure, self, target, tokens) }

    match action {
      :number(attribute, arithmetic, amount) => {
        operand = match amount {
          :own(source) => before.declared_number(source)
          :fixed(_) | :piece(_, _) | :count(_) => shared_amounts[at] else continue
        }

        number = arithmetic.apply(before.declared_number(attribute, patch), operand) catch fault {
          if first_failure is none {
            first_failure = Unresolvable { effect: @name, piece: before.name, attribute, fault }
          }

          continue
        }

        patch[attribute] = :number(number)
      }
      :words(attribute, change, words) =>
        patch[attribute] = change.apply(before.declared_words(attribute, patch), words)
    }
  }

  (patch, first_failure)
}
