// Ties what the queue says of effects' ages to what the steps say of their names.
part of resolver

proof fn fair_pick_is_a_fair_step(
  step: Step,
  earlier: [Step],
  effects: [Effect],
  tokens: [Token],
  age: Int,
  after: Standing,
) {
  spec mates = row(after.mates, age)

  require have_distinct_names(effects), 0 <= age < effects.size, step.effect == effects[age].name
  require is_fair_pick(age, dependencies_among(effects, tokens), after)
  require every mate in mates { 0 <= mate < effects.size }
  require step.loop_mates == mates.map(mate => name_of(mate, effects))
  require every at, effect in effects {
    at == age or after.pending.has(at) != has_gone(effect, earlier)
  }

  claim is_fair_step(step, earlier, effects, tokens)
  claim effects.first_where(effect => effect.name == step.effect) == effects[age]

  unfold is_fair_step(step, earlier, effects, tokens)
  prove effects.find_where(effect => effect.name == step.effect) == age
  prove every at, effect in effects { step.loop_mates.has(effect.name) == mates.has(at) }
  prove every at, other in effects {
    row(dependencies_among(effects, tokens), age).has(at)
      == would_change(other, effects[age], tokens)
  }
}

// A token that an effect leaves alone has no differences to list.
proof fn only_changed_tokens_differ(effect: Effect, pieces: Map<Text, Piece>) {
  spec tokens = tokens_of(pieces)

  claim tokens.flat_map(token => differences(token, after_effect(effect, token, tokens)))
    == tokens
      .filter(token => after_effect(effect, token, tokens) != token)
      .flat_map(token => differences(token, after_effect(effect, token, tokens)))

  prove every _, piece in pieces { differences(token_of(piece), token_of(piece)).is_empty() } by {
    no_difference_from_itself(piece)
  }

  filter_flat_map(
    tokens,
    token => after_effect(effect, token, tokens) != token,
    token => differences(token, after_effect(effect, token, tokens)),
  )
}

proof fn no_difference_from_itself(piece: Piece) {
  claim differences(token_of(piece), token_of(piece)).is_empty()

  prove every slot in token_of(piece).slots {
    token_of(piece).content(slot.attribute) == slot.content
  }
}
