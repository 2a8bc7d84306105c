// Works out game pieces' attributes from their base values and a stack of temporary effects.

pub module

import ./piece
import ./rules

pub type Rules = rules.Rules
pub type Kind = rules.Kind
pub type Refusal = rules.Refusal
pub type Piece = piece.Piece
pub type Value = piece.Value

// A call that fails with a Refusal leaves the board as it was.
pub type Board {
  pub readonly rules: Rules,
  pub readonly base: Map<Text, Piece>,  // the pieces without any effects, by name
}

pub fn Board.new(take rules: Rules) -> Board fails Refusal {
  rules.check()
  Board { rules, base: Map() }
}

// Adds a piece whose numbers are all 0, and which has no words.
pub fn Board.add_piece(edit self, name: Str) fails Refusal {
  if @base.has(name) { fail :duplicate(:piece, name) }
  @base[name] = @rules.blank_piece(name)
}

pub fn Board.remove_piece(edit self, name: Str) fails Refusal {
  if not @base.has(name) { fail :unknown(:piece, name) }
  @base.retain((other, _) => other != name)
}

// Sets a base value.
pub fn Board.set_number(edit self, name: Str, attribute: Str, number: Int) fails Refusal {
  @rules.check_number(attribute)
  edit found = @base.get(name) else fail :unknown(:piece, name)
  found.attributes[attribute] = :number(number)
}

// Sets a base value. The order of the words doesn't matter, and nor do repeats.
pub fn Board.set_words(edit self, name: Str, attribute: Str, take words: List<Text>) fails Refusal {
  @rules.check_words(attribute)
  edit found = @base.get(name) else fail :unknown(:piece, name)
  found.attributes[attribute] = Value.of_words(words)
}
