// Ties what the queue says of effects' ages to what the steps say of their names.
part of resolver

proof fn fair_pick_is_a_fair_step(
  step: Step,
  earlier: [Step],
  effects: [Effect],
  tokens: [Token],
  age: Int,
  after: Standing,
) {
  spec mates = row(after.mates, age)

  require have_distinct_names(effects), 0 <= age < effects.size, step.effect == effects[age].name
  require is_fair_pick(age, dependencies_among(effects, tokens), after)
  require every mate in mates { 0 <= mate < effects.size }
  require step.loop_mates == mates.map(mate => name_of(mate, effects))
  require every at, effect in effects {
    at == age or after.pending.has(at) != has_gone(effect, earlier)
  }

  claim is_fair_step(step, earlier, effects, tokens)
  claim effects.first_where(effect => effect.name == step.effect) == effects[age]

  unfold is_fair_step(step, earlier, effects, tokens)
  prove effects.find_where(effect => effect.name == step.effect) == age
  prove every at, effect in effects { step.loop_mates.has(effect.name) == mates.has(at) }
  prove every at, other in effects {
    row(dependencies_among(effects, tokens), age).has(at)
      == would_change(other, effects[age], tokens)
  }
}
