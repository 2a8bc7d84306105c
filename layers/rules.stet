// What a game declares before play begins, and the ways that a board can refuse a change.
import ./effect { Action, Amount, Effect, Filter }
import ./meaning { has_no_repeats }
import ./piece { Piece, Value }

// Attributes are declared so that a misspelled one is refused, and doesn't silently match nothing.
pub data Rules {
  layers: List<Text> = [],   // in the order that they apply
  numbers: List<Text> = [],  // attributes that hold a whole number, such as strength
  words: List<Text> = [],    // attributes that hold a set of words, such as color
  events: List<Text> = [],   // what durations are counted in, such as turns
}

pub table Kind | noun: Str {
  layer        | "layer"
  attribute    | "attribute"
  number       | "number attribute"
  words        | "word attribute"
  piece        | "piece"
  effect       | "effect"
  event        | "event"
}

pub type Refusal = unknown(Kind, name: Text) | duplicate(Kind, name: Text) | count_below_one(Int)

Refusal is Shown {
  fn text(self) -> Text {
    match self {
      :unknown(kind, name) => "there's no {kind.noun} named {name}"
      :duplicate(kind, name) => "the {kind.noun} name {name} is already in use"
      :count_below_one(count) => "a duration's count has to be at least 1, and not {count}"
    }
  }
}

internal fn Rules.check(self) fails Refusal {
  check_distinct(:layer, @layers)
  check_distinct(:attribute, @numbers + @words)
  check_distinct(:event, @events)
}

fn check_distinct(kind: Kind, names: [Text]) fails Refusal {
  claim succeeds == has_no_repeats(names)

  var seen = Set<Text>()
  for at, name in names {
    invariant has_no_repeats(names[..at])
    invariant every word: Text { seen.has(word) == names[..at].has(word) }

    if not seen.add(name) { fail :duplicate(kind, name) }
  }
}

internal fn Rules.check_number(self, attribute: Str) fails Refusal {
  if not @numbers.has(attribute) { fail :unknown(:number, attribute) }
}

internal fn Rules.check_words(self, attribute: Str) fails Refusal {
  if not @words.has(attribute) { fail :unknown(:words, attribute) }
}

internal fn Rules.check_event(self, event: Str) fails Refusal {
  if not @events.has(event) { fail :unknown(:event, event) }
}

// Whether the piece has just the declared attributes, with each number 0 and no words.
internal spec fn Rules.is_blank(self, piece: Piece) -> Bool {
  every attribute: Text {
    match piece.attributes.get(attribute) {
      some(:number(number)) => number == 0 and @numbers.has(attribute)
      some(:words(words)) => words.is_empty() and @words.has(attribute)
      none => not @numbers.has(attribute) and not @words.has(attribute)
    }
  }
}

internal fn Rules.blank_piece(self, name: Str) -> Piece {
  claim result.name == name and @is_blank(result)

  var attributes = Map<Text, Value>()
  for attribute in @numbers { attributes[attribute] = :number(0) }
  for attribute in @words { attributes[attribute] = :words([]) }
  Piece { name, attributes }
}

// Whether the effect only names layers, attributes, events and pieces that exist, and has some time
// left.
internal spec fn Rules.knows_effect(self, effect: Effect, pieces: Map<Text, Piece>) -> Bool {
  @layers.has(effect.layer)
    and (if effect.source is some(source) { pieces.has(source) })
    and (if effect.duration is some(left) { left.count >= 1 and @events.has(left.event) })
    and (if effect.condition is some(condition) { @knows_filter(condition.filter, pieces) })
    and @knows_filter(effect.targets, pieces)
    and every action in effect.actions {
      match action {
        :number(attribute, _, amount) => @numbers.has(attribute) and @knows_amount(amount, pieces)
        :words(attribute, _, _) => @words.has(attribute)
      }
    }
}

spec fn Rules.knows_filter(self, filter: Filter, pieces: Map<Text, Piece>) -> Bool {
  match filter {
    :every_piece => true
    :named(name) => pieces.has(name)
    :has(attribute, _) => @words.has(attribute)
    :compare(attribute, _, _) => @numbers.has(attribute)
    :unless(inner) => @knows_filter(inner, pieces)
    :all_of(filters) | :any_of(filters) => every inner in filters { @knows_filter(inner, pieces) }
  }
}

spec fn Rules.knows_amount(self, amount: Amount, pieces: Map<Text, Piece>) -> Bool {
  match amount {
    :fixed(_) => true
    :own(attribute) => @numbers.has(attribute)
    :piece(name, attribute) => pieces.has(name) and @numbers.has(attribute)
    :count(filter) => @knows_filter(filter, pieces)
  }
}

// This isn't given the other effects, so none of them can leave a trace by deciding whether this
// one is accepted.
internal fn Rules.check_effect(self, effect: Effect, pieces: Map<Text, Piece>) fails Refusal {
  claim succeeds == @knows_effect(effect, pieces)

  if not @layers.has(effect.layer) { fail :unknown(:layer, effect.layer) }
  if effect.source is some(source) and not pieces.has(source) { fail :unknown(:piece, source) }
  if effect.duration is some(left) {
    if left.count < 1 { fail :count_below_one(left.count) }
    @check_event(left.event)
  }

  if effect.condition is some(condition) { @check_filter(condition.filter, pieces) }
  @check_filter(effect.targets, pieces)
  for action in effect.actions { @check_action(action, pieces) }
}

fn Rules.check_filter(self, filter: Filter, pieces: Map<Text, Piece>) fails Refusal {
  claim succeeds == @knows_filter(filter, pieces)

  match filter {
    :every_piece => {}
    :named(name) => if not pieces.has(name) { fail :unknown(:piece, name) }
    :has(attribute, _) => @check_words(attribute)
    :compare(attribute, _, _) => @check_number(attribute)
    :unless(inner) => @check_filter(inner, pieces)
    :all_of(filters) | :any_of(filters) => for inner in filters { @check_filter(inner, pieces) }
  }
}

fn Rules.check_action(self, action: Action, pieces: Map<Text, Piece>) fails Refusal {
  match action {
    :number(attribute, _, amount) => {
      @check_number(attribute)
      @check_amount(amount, pieces)
    }
    :words(attribute, _, _) => @check_words(attribute)
  }
}

fn Rules.check_amount(self, amount: Amount, pieces: Map<Text, Piece>) fails Refusal {
  match amount {
    :fixed(_) => {}
    :own(attribute) => @check_number(attribute)
    :piece(name, attribute) => {
      if not pieces.has(name) { fail :unknown(:piece, name) }
      @check_number(attribute)
    }
    :count(filter) => @check_filter(filter, pieces)
  }
}
