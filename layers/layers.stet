// Works out game pieces' attributes from their base values and a stack of temporary effects.

pub module

part roster, proofs/groups

import ./effect
import ./fairness
import ./meaning { active_among, has_no_repeats, names_of, share_a_group }
import ./order
import ./piece
import ./resolution
import ./resolver
import ./rules

pub type Rules = rules.Rules
pub type Kind = rules.Kind
pub type Refusal = rules.Refusal
pub type Piece = piece.Piece
pub type Value = piece.Value

pub type Effect = effect.Effect
pub type Countdown = effect.Countdown
pub type Condition = effect.Condition
pub type Filter = effect.Filter
pub type Comparison = effect.Comparison
pub type Action = effect.Action
pub type Arithmetic = effect.Arithmetic
pub type WordChange = effect.WordChange
pub type Amount = effect.Amount
pub type Unresolvable = effect.Unresolvable
pub type ArithmeticFault = effect.ArithmeticFault

pub type Resolution = resolution.Resolution
pub type Layer = resolution.Layer
pub type Step = resolution.Step
pub type Wait = resolution.Wait
pub type Reason = resolution.Reason
pub type Change = resolution.Change

// A board never stores what an effect did, so removing one has nothing to undo. A call that fails
// with a Refusal leaves the board as it was.
pub type Board {
  pub readonly rules: Rules,
  pub readonly base: Map<Text, Piece>,  // the pieces without any effects, by name
  pub readonly effects: List<Effect>,   // oldest first, with any that are replaced
  sourced_count: Int = 0,               // a cache, which roster.stet keeps
}
  claim @sourced_count == @effects.count(listed => listed.source is not none)

  // No effect is in a layer that would never be applied.
  claim every listed in @effects { @rules.layers.has(listed.layer) }

  // No effect outlives its source or its count.
  claim every listed in @effects {
    if listed.source is some(source) { @base.has(source) }
  }
  claim every listed in @effects {
    if listed.duration is some(left) { left.count >= 1 }
  }

  // No two layers or effects share a name.
  claim has_no_repeats(@rules.layers)
  claim has_no_repeats(names_of(@effects))

  // No attribute holds both a number and words.
  claim every attribute in @rules.numbers { not @rules.words.has(attribute) }

  // Each piece is kept under its own name.
  claim every name, found in @base { found.name == name }

pub fn Board.new(take rules: Rules) -> Board fails Refusal {
  claim succeeds
    == (has_no_repeats(rules.layers)
      and has_no_repeats(rules.numbers + rules.words)
      and has_no_repeats(rules.events))
  claim if succeeds {
    result.rules == rules and result.base.is_empty() and result.effects.is_empty()
  }

  rules.check()
  Board { rules, base: Map(), effects: [] }
}

// Adds a piece whose numbers are all 0, and which has no words.
pub fn Board.add_piece(edit self, name: Str) fails Refusal {
  claim if fails { identical(self, old self) }
  claim identical(self, Board { ..old self, base: @base })
  claim if (old @base).has(name) { fails :duplicate(:piece, name) } else { succeeds }
  claim if succeeds {
    @base.keys() == (old @base).keys() + [name] and @rules.is_blank(@base[name])
  }

  claim keeps_others(old @base, @base, name)

  if @base.has(name) { fail :duplicate(:piece, name) }
  @base[name] = @rules.blank_piece(name)
}

// Ends the effects whose source it is, and returns their names, oldest first. Others that name the
// piece stay, and will find any later piece of the same name.
pub fn Board.remove_piece(edit self, name: Str) -> ignorable List<Text> fails Refusal {
  spec its_own = (old @effects).filter(listed => listed.source == name)
  spec others = (old @effects).filter(listed => listed.source != name)

  claim if fails { identical(self, old self) }
  claim @rules == old @rules and @effects == others
  claim if succeeds { result == its_own.map(ended => ended.name) }
  claim if (old @base).has(name) { succeeds } else { fails :unknown(:piece, name) }
  claim identical(@base.entry_list(), (old @base).entry_list().filter(entry => entry.key != name))

  if not @base.has(name) { fail :unknown(:piece, name) }
  ended = @end_effects_from(name)
  @base.retain((other, _) => other != name)
  ended
}

// Sets a base value.
pub fn Board.set_number(edit self, name: Str, attribute: Str, number: Int) fails Refusal {
  claim if fails { identical(self, old self) }
  claim identical(self, Board { ..old self, base: @base })
  claim succeeds == (@rules.numbers.has(attribute) and (old @base).has(name))
  claim if fails {
    if @rules.numbers.has(attribute) {
      fails :unknown(:piece, name)
    } else {
      fails :unknown(:number, attribute)
    }
  }

  claim keeps_other_values(old @base, @base, name, attribute)
  claim if succeeds {
    @base[name].attributes.get(attribute) == Value.number(number)
  }

  @rules.check_number(attribute)
  edit found = @base.get(name) else fail :unknown(:piece, name)
  found.attributes[attribute] = :number(number)
}

// Sets a base value. The order of the words doesn't matter, and nor do repeats.
pub fn Board.set_words(edit self, name: Str, attribute: Str, take words: List<Text>) fails Refusal {
  claim if fails { identical(self, old self) }
  claim identical(self, Board { ..old self, base: @base })
  claim succeeds == (@rules.words.has(attribute) and (old @base).has(name))
  claim if fails {
    if @rules.words.has(attribute) {
      fails :unknown(:piece, name)
    } else {
      fails :unknown(:words, attribute)
    }
  }

  claim keeps_other_values(old @base, @base, name, attribute)
  claim if succeeds {
    @base[name].attributes.get(attribute) is some(:words(stored))
      and stored == meaning.as_set(words)
  }

  @rules.check_words(attribute)
  edit found = @base.get(name) else fail :unknown(:piece, name)
  found.attributes[attribute] = Value.of_words(words)
}

// Adds an effect, which is younger than all the others. Returns the name of the one that it
// replaces, if one was active in its group.
pub fn Board.add_effect(edit self, take added: Effect) -> ignorable Text? fails Refusal {
  spec was_active = active_among(old @effects)

  claim succeeds == (not (old self).has_effect(added.name) and @rules.knows_effect(added, @base))
  claim if fails { identical(self, old self) }
  claim keeps_rules_and_pieces(old self, self)
  claim if succeeds { @effects == old @effects + [old added] }

  // It reports the effect that was active in its group, and only that one stops being active.
  claim if succeeds {
    result == was_active.first_where(listed => share_a_group(listed, old added))?.name
  }

  claim if succeeds {
    active_among(@effects) == was_active.filter(listed => result != listed.name) + [old added]
  }

  proof the_youngest_are_active(@effects)
  if @has_effect(added.name) { fail :duplicate(:effect, added.name) }
  @rules.check_effect(added, @base)
  replaced: Text? = if added.group is none {
    none
  } else {
    @effects.last_where(listed => listed.group == added.group)?.name
  }

  prove every listed in was_active { share_a_group(listed, added) == (replaced == listed.name) }
  proof filter_same(
    was_active,
    listed => not share_a_group(listed, added),
    listed => replaced != listed.name,
  )
  @push_effect(added)
  replaced
}

pub fn Board.remove_effect(edit self, name: Str) fails Refusal {
  spec others = (old @effects).filter(listed => listed.name != name)

  claim succeeds == (old self).has_effect(name)
  claim keeps_rules_and_pieces(old self, self) and @effects == others

  at = @effects.find_where(listed => listed.name == name) else fail :unknown(:effect, name)
  prove every other, listed in @effects { (listed.name == name) == (other == at) }
  prove @effects.without(at) == others
  @remove_effect_at(at)
}

// Counts down the effects that last for this event. Returns the names of those that it ends, oldest
// first.
pub fn Board.end_event(edit self, event: Str) -> ignorable List<Text> fails Refusal {
  spec expired = (old @effects).filter(listed => meaning.runs_out(listed, event))
  spec others = (old @effects).filter(listed => not meaning.runs_out(listed, event))

  claim if @rules.events.has(event) { succeeds } else { fails :unknown(:event, event) }
  claim if fails { identical(self, old self) }
  claim keeps_rules_and_pieces(old self, self)
  claim if succeeds { result == expired.map(ended => ended.name) }
  claim if succeeds {
    @effects == others.map(listed => meaning.counted_down(listed, event))
  }

  @rules.check_event(event)
  last = Countdown { count: 1, event }
  ended = @end_effects(listed => listed.duration == last)
  for edit listed in @effects {
    if edit listed.duration is some(left) and left.event == event { left.count -= 1 }
  }

  ended
}

// Whether the name is in use, even by an effect that's replaced.
pub fn Board.has_effect(self, name: Str) -> Bool {
  // The claims on adding and removing an effect call this, so they'd share a mistake in it.
  claim result == @effects.map(listed => listed.name).has(name)

  @effects.any(listed => listed.name == name)
}

// Returns the effects that aren't replaced, oldest first. A replaced one stays on the board, since
// removing the effect that replaced it has to leave things as if that had never been added.
pub fn Board.active_effects(self) -> List<Effect> {
  claim result == active_among(@effects)

  // No two effects of one group are active together.
  claim every a in result {
    every b in result { a.name == b.name or a.group is none or a.group != b.group }
  }

  // An effect is only left out for another of its own group.
  claim every listed in @effects {
    result.has(listed)
      or (listed.group is not none and result.any(other => other.group == listed.group))
  }

  var youngest = Map<Text, Text>()
  for at, listed in @effects {
    invariant every group: Text { youngest.get(group) == youngest_in(group, @effects[..at]) }

    if listed.group is some(group) { youngest[group] = listed.name }
  }

  proof the_youngest_are_active(@effects)
  @effects.filter(listed => {
    group = listed.group else return true
    youngest.get(group) == listed.name
  })
}

// Works out every piece from its base values. Keep the answer until the board changes, since each
// call starts afresh.
pub fn Board.resolve(self) -> Resolution fails Unresolvable {
  spec base = meaning.tokens_of(@base)
  spec active = active_among(@effects)

  claim if succeeds { result.layers.map(layer => layer.name) == @rules.layers }
  claim if succeeds {
    every layer in result.layers { resolver.has_one_turn_each(layer, active) }
  }

  // The steps and the pieces are just those that order.stet and meaning.stet define.
  claim if succeeds {
    order.follow_the_rules(result.layers, @rules.layers, active, base)
  }

  claim if succeeds {
    meaning.tokens_of(result.pieces) == order.after_layers(@rules.layers, active, base)
  }

  claim if succeeds { meaning.is_keyed_by_name(result.pieces) }

  // No effect goes before one that would change it, unless they're in a loop, which goes by age.
  // One that's overtaken says what it waited for, and one that's off changes nothing. The pieces
  // are what comes of applying the effects in the order that the steps give.
  claim if succeeds { fairness.are_fair(result.layers, active, base) }
  claim if succeeds {
    meaning.tokens_of(result.pieces) == fairness.replayed_layers(result.layers, active, base)
  }

  // It fails just if an effect has no answer on its turn, and then it names the first that hasn't.
  claim succeeds == order.layers_have_answers(@rules.layers.size, @rules.layers, active, base)
  claim if fails failure { order.is_first_fault(failure, @rules.layers, active, base) }

  claim terminates

  proof active_names_are_distinct(@effects)
  proof without_groups_all_are_active(@effects)

  // With no groups, there's no need to copy the effects.
  has_groups = @effects.any(listed => listed.group is not none)
  effects: [Effect] = if has_groups { @active_effects() } else { @effects }
  resolver.resolve(@rules.layers, @base, effects)
}

spec fn keeps_rules_and_pieces(before: Board, after: Board) -> Bool {
  after.rules == before.rules and identical(after.base, before.base)
}

// Whether every piece but the named one is as it was.
spec fn keeps_others(before: Map<Text, Piece>, after: Map<Text, Piece>, name: Str) -> Bool {
  every other: Text {
    other == name or identical(after.get(other), before.get(other))
  }
}

// Whether the same pieces are there in the same order, and differ in no value but this one.
spec fn keeps_other_values(
  before: Map<Text, Piece>,
  after: Map<Text, Piece>,
  name: Str,
  attribute: Str,
) -> Bool {
  after.keys() == before.keys()
    and keeps_others(before, after, name)
    and if before.get(name) is some(was) {
      after.get(name) is some(now) and every other: Text {
        other == attribute or now.attributes.get(other) == was.attributes.get(other)
      }
    }
}
