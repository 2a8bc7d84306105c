// Why a pair of effects that footprints rule out needn't be tried.
part of footprint

internal proof fn footprints_lose_nothing(other: Effect, effect: Effect, pieces: Map<Text, Piece>) {
  spec tokens = tokens_of(pieces)

  require are_apart(other, effect) or every attribute: Text {
    not (effect_reads(effect, attribute) and actions_write(other.actions, attribute))
  }

  claim not would_change(other, effect, tokens)

  if are_apart(other, effect) {
    only_what_is_looked_at_matters(other, effect, tokens)
  } else {
    only_what_is_read_matters(other, effect, tokens)
  }
}

// An effect that applies to no piece that another looks at can't change it.
proof fn only_what_is_looked_at_matters(other: Effect, effect: Effect, tokens: [Token]) {
  require every token in tokens {
    not (may_match(other.targets, token.name) and looks_at(effect, token.name))
  }

  claim not would_change(other, effect, tokens)

  // Each piece that the effect looks at stays as it is, and the rest follows from that.
  prove every token in tokens {
    if looks_at(effect, token.name) { after_effect(other, token, tokens) == token }
  } by {
    match_is_in_reach(other.targets, token)
  }

  if effect.condition is some(condition) {
    prove every token in tokens {
      not changes_targeting(other, condition.filter, token, tokens)
    } by {
      match_is_in_reach(condition.filter, after_effect(other, token, tokens))
    }
  }

  prove every token in tokens {
    not changes_targeting(other, effect.targets, token, tokens)
      and if passes(effect.targets, token) { looks_at(effect, token.name) }
  } by {
    match_is_in_reach(effect.targets, after_effect(other, token, tokens))
  }

  prove every action in effect.actions {
    every token in tokens {
      if action is :number(_, _, amount) and passes(effect.targets, token) {
        not changes_amount(other, amount, token, tokens)
      }
    }
  } by {
    unreached_amount_stays(other, action, token, tokens)
  }
}

proof fn unreached_amount_stays(other: Effect, action: Action, target: Token, tokens: [Token]) {
  require after_effect(other, target, tokens) == target
  require every token in tokens {
    if action_looks_at(action, token.name) { after_effect(other, token, tokens) == token }
  }

  claim if action is :number(_, _, amount) { not changes_amount(other, amount, target, tokens) }

  if action is :number(_, _, :count(filter)) {
    prove every token in tokens { not changes_targeting(other, filter, token, tokens) } by {
      match_is_in_reach(filter, after_effect(other, token, tokens))
    }
  }
}

// An effect that writes nothing that another reads can't change it.
proof fn only_what_is_read_matters(other: Effect, effect: Effect, tokens: [Token]) {
  require every attribute: Text {
    not (effect_reads(effect, attribute) and actions_write(other.actions, attribute))
  }

  claim not would_change(other, effect, tokens)

  if effect.condition is some(condition) {
    prove every token in tokens {
      not changes_targeting(other, condition.filter, token, tokens)
    } by {
      unwritten_filter_stays(other, condition.filter, token, tokens)
    }
  }

  prove every token in tokens { not changes_targeting(other, effect.targets, token, tokens) } by {
    unwritten_filter_stays(other, effect.targets, token, tokens)
  }

  prove every action in effect.actions {
    every token in tokens {
      if action is :number(_, _, amount) { not changes_amount(other, amount, token, tokens) }
    }
  } by {
    unwritten_amount_stays(other, action, token, tokens)
  }
}

proof fn unwritten_amount_stays(other: Effect, action: Action, target: Token, tokens: [Token]) {
  require every attribute: Text {
    not (action_reads(action, attribute) and actions_write(other.actions, attribute))
  }

  claim if action is :number(_, _, amount) { not changes_amount(other, amount, target, tokens) }

  if action is :number(_, _, :own(source)) {
    unwritten_slot_stays(other.actions, source, target, tokens)
  }

  if action is :number(_, _, :piece(_, source)) {
    prove every token in tokens {
      after_effect(other, token, tokens).content(source) == token.content(source)
    } by {
      unwritten_slot_stays(other.actions, source, token, tokens)
    }
  }

  if action is :number(_, _, :count(filter)) {
    prove every token in tokens { not changes_targeting(other, filter, token, tokens) } by {
      unwritten_filter_stays(other, filter, token, tokens)
    }
  }
}

proof fn unwritten_filter_stays(other: Effect, filter: Filter, token: Token, tokens: [Token]) {
  require every attribute: Text {
    not (filter_reads(filter, attribute) and actions_write(other.actions, attribute))
  }

  claim not changes_targeting(other, filter, token, tokens)

  if filter is :has(source, _) | :compare(source, _, _) {
    unwritten_slot_stays(other.actions, source, token, tokens)
  }

  if filter is :unless(inner) { unwritten_filter_stays(other, inner, token, tokens) }
  if filter is :all_of(filters) | :any_of(filters) {
    prove every inner in filters { not changes_targeting(other, inner, token, tokens) } by {
      unwritten_filter_stays(other, inner, token, tokens)
    }
  }
}

proof fn unwritten_slot_stays(actions: [Action], attribute: Str, token: Token, tokens: [Token]) {
  require not actions_write(actions, attribute)

  claim after_actions(actions, token, tokens).content(attribute) == token.content(attribute)

  if not actions.is_empty() {
    unwritten_slot_stays(actions[..actions.size - 1], attribute, token, tokens)
  }
}
