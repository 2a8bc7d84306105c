// What a player should never see, stated for claims. It's worded from a layer's steps alone,
// without order.stet's rules, so that a mistake in those doesn't excuse one here.
import ./effect { Effect }
import ./meaning { Token, applied, is_on, passes, would_change }
import ./resolution { Layer, Step }

internal spec fn are_fair(layers: [Layer], effects: [Effect], base: [Token]) -> Bool {
  last = layers.last() else return true
  earlier = layers[..layers.size - 1]
  are_fair(earlier, effects, base)
    and are_fair_steps(
      last.steps,
      effects.filter(effect => effect.layer == last.name),
      replayed_layers(earlier, effects, base),
    )
}

internal spec fn are_fair_steps(steps: [Step], effects: [Effect], tokens: [Token]) -> Bool {
  last = steps.last() else return true
  earlier = steps[..steps.size - 1]
  are_fair_steps(earlier, effects, tokens)
    and is_fair_step(last, earlier, effects, replayed(earlier, effects, tokens))
}

// The effects are a layer's, oldest first, and the tokens are as the earlier steps left them.
internal spec fn is_fair_step(
  step: Step,
  earlier: [Step],
  effects: [Effect],
  tokens: [Token],
) -> Bool {
  opaque
  age = effects.find_where(effect => effect.name == step.effect) else return false

  // An effect that was overtaken says what it waited for.
  if step.waits.is_empty() and effects[age + 1..].any(younger => has_gone(younger, earlier)) {
    return false
  }

  // An effect changes a piece only if its condition holds at its turn.
  if not step.changes.is_empty() and not is_on(effects[age], tokens) { return false }

  every other_age, other in effects {
    if any mates in step.loops { mates.has(other.name) } {
      // In a loop, no effect goes before an older one.
      has_gone(other, earlier) == (other_age < age)
    } else {
      // Outside one, no effect goes before another that would change it, or switch it on or off.
      other_age == age
        or has_gone(other, earlier)
        or not (would_change(other, effects[age], tokens)
          or would_switch(other, effects[age], tokens))
    }
  }
}

// Whether the effect would be on just before or just after `other`, and has a target then.
internal spec fn would_switch(other: Effect, effect: Effect, tokens: [Token]) -> Bool {
  after = applied(other, tokens)
  match (is_on(effect, tokens), is_on(effect, after)) {
    (true, false) => any token in tokens { passes(effect.targets, token) }
    (false, true) => any token in after { passes(effect.targets, token) }
    else => false
  }
}

internal spec fn has_gone(effect: Effect, steps: [Step]) -> Bool {
  any step in steps { step.effect == effect.name }
}

// The tokens once the steps' effects have been applied, in the order that they're listed.
internal spec fn replayed(steps: [Step], effects: [Effect], tokens: [Token]) -> [Token] {
  last = steps.last() else return tokens
  before = replayed(steps[..steps.size - 1], effects, tokens)
  if effects.first_where(effect => effect.name == last.effect) is some(effect) {
    applied(effect, before)
  } else {
    before
  }
}

internal spec fn replayed_layers(layers: [Layer], effects: [Effect], base: [Token]) -> [Token] {
  last = layers.last() else return base
  replayed(
    last.steps,
    effects.filter(effect => effect.layer == last.name),
    replayed_layers(layers[..layers.size - 1], effects, base),
  )
}
