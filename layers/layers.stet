// Works out game pieces' attributes from their base values and a stack of temporary effects.

pub module

import ./effect
import ./piece
import ./resolution
import ./resolver
import ./rules

pub type Rules = rules.Rules
pub type Kind = rules.Kind
pub type Refusal = rules.Refusal
pub type Piece = piece.Piece
pub type Value = piece.Value

pub type Effect = effect.Effect
pub type Filter = effect.Filter
pub type Comparison = effect.Comparison
pub type Action = effect.Action
pub type Arithmetic = effect.Arithmetic
pub type WordChange = effect.WordChange
pub type Amount = effect.Amount
pub type Unresolvable = effect.Unresolvable
pub type ArithmeticFault = effect.ArithmeticFault

pub type Resolution = resolution.Resolution
pub type Layer = resolution.Layer
pub type Step = resolution.Step
pub type Wait = resolution.Wait
pub type Reason = resolution.Reason
pub type Change = resolution.Change

// A board never stores what an effect did, so removing one has nothing to undo. A call that fails
// with a Refusal leaves the board as it was.
pub type Board {
  pub readonly rules: Rules,
  pub readonly base: Map<Text, Piece>,  // the pieces without any effects, by name
  pub readonly effects: List<Effect>,   // oldest first
}

pub fn Board.new(take rules: Rules) -> Board fails Refusal {
  rules.check()
  Board { rules, base: Map(), effects: [] }
}

// Adds a piece whose numbers are all 0, and which has no words.
pub fn Board.add_piece(edit self, name: Str) fails Refusal {
  if @base.has(name) { fail :duplicate(:piece, name) }
  @base[name] = @rules.blank_piece(name)
}

// Effects that name the piece stay active, and will find any later piece of the same name.
pub fn Board.remove_piece(edit self, name: Str) fails Refusal {
  @check_piece(name)
  @base.retain((other, _) => other != name)
}

// Sets a base value.
pub fn Board.set_number(edit self, name: Str, attribute: Str, number: Int) fails Refusal {
  @rules.check_number(attribute)
  edit found = @base.get(name) else fail :unknown(:piece, name)
  found.attributes[attribute] = :number(number)
}

// Sets a base value. The order of the words doesn't matter, and nor do repeats.
pub fn Board.set_words(edit self, name: Str, attribute: Str, take words: List<Text>) fails Refusal {
  @rules.check_words(attribute)
  edit found = @base.get(name) else fail :unknown(:piece, name)
  found.attributes[attribute] = Value.of_words(words)
}

// Adds an effect, which is younger than all the others.
pub fn Board.add_effect(edit self, take added: Effect) fails Refusal {
  if @has_effect(added.name) { fail :duplicate(:effect, added.name) }
  if not @rules.layers.has(added.layer) { fail :unknown(:layer, added.layer) }
  @check_filter(added.targets)
  for action in added.actions { @check_action(action) }
  @effects.push(added)
}

pub fn Board.remove_effect(edit self, name: Str) fails Refusal {
  if not @has_effect(name) { fail :unknown(:effect, name) }
  @effects.retain(active => active.name != name)
}

pub fn Board.has_effect(self, name: Str) -> Bool { @effects.any(active => active.name == name) }

// Works out every piece from its base values. Keep the answer until the board changes, since each
// call starts afresh.
pub fn Board.resolve(self) -> Resolution fails Unresolvable {
  resolver.resolve(@rules.layers, @base, @effects)
}

fn Board.check_filter(self, filter: Filter) fails Refusal {
  match filter {
    :every_piece => {}
    :named(name) => @check_piece(name)
    :has(attribute, _) => @rules.check_words(attribute)
    :compare(attribute, _, _) => @rules.check_number(attribute)
    :unless(inner) => @check_filter(inner)
    :all_of(filters) | :any_of(filters) => for inner in filters { @check_filter(inner) }
  }
}

fn Board.check_action(self, action: Action) fails Refusal {
  match action {
    :number(attribute, _, amount) => {
      @rules.check_number(attribute)
      @check_amount(amount)
    }
    :words(attribute, _, _) => @rules.check_words(attribute)
  }
}

fn Board.check_amount(self, amount: Amount) fails Refusal {
  match amount {
    :fixed(_) => {}
    :own(attribute) => @rules.check_number(attribute)
    :piece(name, attribute) => {
      @check_piece(name)
      @rules.check_number(attribute)
    }
    :count(filter) => @check_filter(filter)
  }
}

fn Board.check_piece(self, name: Str) fails Refusal {
  if not @base.has(name) { fail :unknown(:piece, name) }
}
