// Ties what the queue says of effects' ages to what the steps say of their names.
part of resolver

// What the queue and `apply` promise of one turn.
spec fn is_good_turn(stage: Stage, effects: [Effect]) -> Bool {
  age = stage.next(effects)
  after = stage.after_turn(effects).standing
  has_answer_at(stage, effects)
    and is_fair_pick(age, dependencies_among(effects, stage.tokens), after)
    and is_permutation(after.pending + [age], stage.standing.pending)
    and (every older in stage.standing.pending {
      if older < age { is_delayed_at(stage, older, effects) }
    })
    and are_all_below(effects.size, after.loops)
}

spec fn are_all_below(count: Int, started: [List<Int>]) -> Bool {
  every members in started {
    every member in members { 0 <= member < count }
  }
}

spec fn is_delayed_at(stage: Stage, delayed: Int, effects: [Effect]) -> Bool {
  any awaited in 0..effects.size { is_held_up_at(stage, delayed, awaited, effects) }
}

// Whether each pending effect that has been overtaken was held up at one of these turns.
spec fn explains_overtaking(turns: Int, effects: [Effect], tokens: [Token]) -> Bool {
  opaque
  pending = stage_at(turns, effects, tokens).standing.pending
  every delayed in pending {
    every younger in 0..effects.size {
      if younger > delayed and not pending.has(younger) {
        any turn in 0..turns {
          is_delayed_at(stage_at(turn, effects, tokens), delayed, effects)
        }
      }
    }
  }
}

// All that's known of a layer's steps so far.
spec fn is_history(steps: [Step], effects: [Effect], tokens: [Token]) -> Bool {
  opaque
  stage = stage_at(steps.size, effects, tokens)
  pending = stage.standing.pending
  has_answers(steps.size, effects, tokens)
    and (every turn, step in steps {
      is_step_at(stage_at(turn, effects, tokens), step, effects)
        and are_waits_at(turn, step.waits, effects, tokens)
    })
    and are_fair_steps(steps, effects, tokens)
    and explains_overtaking(steps.size, effects, tokens)
    and stage.tokens == replayed(steps, effects, tokens)
    and (every age, effect in effects { pending.has(age) != has_gone(effect, steps) })
    and is_permutation(
      steps.map(step => step.effect) + pending.map(age => name_of(age, effects)),
      effects.map(effect => effect.name),
    )
}

proof fn nothing_has_gone(effects: [Effect], tokens: [Token]) {
  claim is_history([], effects, tokens)

  prove range_list(0, effects.size).map(age => name_of(age, effects))
    == effects.map(effect => effect.name)
}

proof fn history_so_far(steps: [Step], effects: [Effect], tokens: [Token]) {
  spec stage = stage_at(steps.size, effects, tokens)

  require is_history(steps, effects, tokens)

  claim steps.size + stage.standing.pending.size == effects.size
    and has_answers(steps.size, effects, tokens)
  claim if stage.standing.pending.is_empty() {
    are_steps_of(steps, effects, tokens)
      and are_fair_steps(steps, effects, tokens)
      and stage.tokens == replayed(steps, effects, tokens)
      and is_permutation(steps.map(step => step.effect), effects.map(effect => effect.name))
  }
}

proof fn history_grows(steps: [Step], step: Step, effects: [Effect], tokens: [Token]) {
  spec stage = stage_at(steps.size, effects, tokens)

  require has_no_repeats(names_of(effects)), is_history(steps, effects, tokens)
  require is_step_at(stage, step, effects), is_good_turn(stage, effects)
  require are_waits_at(steps.size, step.waits, effects, tokens)

  claim is_history(steps + [step], effects, tokens)

  age = stage.next(effects)
  after = stage.after_turn(effects)

  prove every other in 0..effects.size {
    after.standing.pending.has(other) == (other != age and stage.standing.pending.has(other))
  }

  overtaking_is_explained(steps.size, step.waits, effects, tokens)
  fair_pick_is_a_fair_step(step, steps, effects, stage.tokens, age, after.standing)
  names_stay_the_same(steps, step, age, stage.standing.pending, after.standing.pending, effects)
}

proof fn names_stay_the_same(
  steps: [Step],
  step: Step,
  age: Int,
  before: [Int],
  after: [Int],
  effects: [Effect],
) {
  require is_permutation(after + [age], before), step.effect == name_of(age, effects)

  claim is_permutation(
    (steps + [step]).map(each => each.effect) + after.map(other => name_of(other, effects)),
    steps.map(each => each.effect) + before.map(other => name_of(other, effects)),
  )
}

proof fn fair_pick_is_a_fair_step(
  step: Step,
  earlier: [Step],
  effects: [Effect],
  tokens: [Token],
  age: Int,
  after: Standing,
) {
  require has_no_repeats(names_of(effects)),
    0 <= age < effects.size,
    step.effect == effects[age].name
  require is_fair_pick(age, dependencies_among(effects, tokens), after)
  require are_all_below(effects.size, after.loops)
  require every younger in age + 1..effects.size {
    after.pending.has(younger) or not step.waits.is_empty()
  }

  require step.changes.is_empty() or is_on(effects[age], tokens)
  require step.loops
    == others_in(after.loops, age).map(others => others.map(mate => name_of(mate, effects)))
  require every at, effect in effects {
    at == age or after.pending.has(at) != has_gone(effect, earlier)
  }

  claim is_fair_step(step, earlier, effects, tokens)
  claim effects.first_where(effect => effect.name == step.effect) == effects[age]

  prove every at, other in effects {
    are_mates(after.loops, age, at) == any names in step.loops { names.has(other.name) }
  } by {
    loops_name_the_mates(step, effects, age, at, after)
  }

  unfold is_fair_step(step, earlier, effects, tokens)
  prove effects.find_where(effect => effect.name == step.effect) == age
  prove every other in effects {
    if would_switch(other, effects[age], tokens) { would_change(other, effects[age], tokens) }
  } by {
    switching_is_a_change(other, effects[age], tokens)
  }
}

proof fn loops_name_the_mates(
  step: Step,
  effects: [Effect],
  age: Int,
  other: Int,
  after: Standing,
) {
  spec its_loops = others_in(after.loops, age)

  require has_no_repeats(names_of(effects)), 0 <= age < effects.size, 0 <= other < effects.size
  require are_all_below(effects.size, after.loops)
  require step.loops == its_loops.map(mates => mates.map(mate => name_of(mate, effects)))

  claim are_mates(after.loops, age, other)
    == any names in step.loops { names.has(effects[other].name) }

  others_are_the_rest(after.loops, age, other, effects.size)
  prove are_mates(after.loops, age, other) == any mates in its_loops { mates.has(other) }
  prove every mates in its_loops {
    every mate in mates { 0 <= mate < effects.size }
  }

  prove every at, mates in its_loops { step.loops[at].has(effects[other].name) == mates.has(other) }
}

proof fn others_are_the_rest(started: [List<Int>], age: Int, other: Int, count: Int) {
  require are_all_below(count, started)

  claim are_all_below(count, others_in(started, age))
  claim are_mates(started, age, other) == any mates in others_in(started, age) { mates.has(other) }

  if not started.is_empty() {
    others_are_the_rest(started[..started.size - 1], age, other, count)
  }
}

proof fn switching_is_a_change(other: Effect, effect: Effect, tokens: [Token]) {
  claim if would_switch(other, effect, tokens) { would_change(other, effect, tokens) }
}

// A token that an effect leaves alone has no differences to list.
proof fn only_changed_tokens_differ(effect: Effect, pieces: Map<Text, Piece>) {
  spec tokens = tokens_of(pieces)

  claim tokens.flat_map(token => differences(token, after_effect(effect, token, tokens)))
    == tokens
      .filter(token => after_effect(effect, token, tokens) != token)
      .flat_map(token => differences(token, after_effect(effect, token, tokens)))

  prove every _, piece in pieces { differences(token_of(piece), token_of(piece)).is_empty() }

  filter_flat_map(
    tokens,
    token => after_effect(effect, token, tokens) != token,
    token => differences(token, after_effect(effect, token, tokens)),
  )
}

// The differences in the first `count` slots.
spec fn differences_among(count: Int, before: Token, after: Token) -> [Difference] {
  differences(before, Token { name: after.name, slots: after.slots.first_items(max(count, 0)) })
}

proof fn unpatched_slots_are_the_same(piece: Piece, patch: Patch, from: Int, to: Int) {
  spec before = token_of(piece)
  spec after = patched(before, patch)

  require 0 <= from <= to <= piece.attributes.size
  require every at in from..to { not patch.has(piece.attributes.key_at(at)) }
  decreases to

  claim differences_among(to, before, after) == differences_among(from, before, after)

  if from < to {
    unpatched_slots_are_the_same(piece, patch, from, to - 1)
    prove before.content(after.slots[to - 1].attribute) == after.slots[to - 1].content
  }
}
