// What makes an explanation true and complete, stated for claims.
import ./effect { Effect }
import ./meaning {
  Content, Token, after_effect, applies_to, changes_amount, content_of, dependencies_among,
  gains_or_loses,
}
import ./order { Stage, are_mates, stage_at }
import ./resolution { Change, Reason, Wait }

// A Change as the claims see it.
internal spec data Difference { piece: Text, attribute: Text, before: Content?, after: Content }

internal spec fn difference_of(change: Change) -> Difference {
  Difference {
    piece: change.piece,
    attribute: change.attribute,
    before: content_of(change.before),
    after: content_of(change.after),
  }
}

internal spec fn differences(before: Token, after: Token) -> [Difference] {
  after.slots.filter(slot => before.content(slot.attribute) != slot.content).map(slot => {
    Difference {
      piece: before.name,
      attribute: slot.attribute,
      before: before.content(slot.attribute),
      after: slot.content,
    }
  })
}

// Whether the changes list each value that the effect changes, from what and to what, and no other.
internal spec fn are_changes_of(changes: [Change], effect: Effect, tokens: [Token]) -> Bool {
  changes.map(change => difference_of(change))
    == tokens.flat_map(token => differences(token, after_effect(effect, token, tokens)))
}

// Whether the waits of the step at this turn are all true, and leave out nothing that held it up.
internal spec fn are_waits_at(
  turn: Int,
  waits: [Wait],
  effects: [Effect],
  tokens: [Token],
) -> Bool {
  opaque
  delayed = stage_at(turn, effects, tokens).next(effects)
  (every wait in waits { was_true(wait, delayed, turn + 1, effects, tokens) })
    and every awaited, effect in effects {
      if was_held_up(delayed, awaited, turn + 1, effects, tokens) {
        any wait in waits { wait.awaited == effect.name }
      }
    }
}

internal spec fn was_true(
  wait: Wait,
  delayed: Int,
  turns: Int,
  effects: [Effect],
  tokens: [Token],
) -> Bool {
  any turn in 0..turns {
    is_true_at(stage_at(turn, effects, tokens), wait, delayed, effects)
  }
}

internal spec fn was_held_up(
  delayed: Int,
  awaited: Int,
  turns: Int,
  effects: [Effect],
  tokens: [Token],
) -> Bool {
  any turn in 0..turns {
    is_held_up_at(stage_at(turn, effects, tokens), delayed, awaited, effects)
  }
}

internal spec fn is_held_up_at(
  stage: Stage,
  delayed: Int,
  awaited: Int,
  effects: [Effect],
) -> Bool {
  opaque
  any waiter in 0..effects.size {
    stage.standing.has_holdup(dependencies_among(effects, stage.tokens), delayed, waiter, awaited)
  }
}

internal spec fn is_true_at(stage: Stage, wait: Wait, delayed: Int, effects: [Effect]) -> Bool {
  opaque
  any waiter in 0..effects.size {
    any awaited in 0..effects.size { describes(stage, wait, delayed, waiter, awaited, effects) }
  }
}

// Whether this holdup is real, and the wait has its names and a true reason for it.
internal spec fn describes(
  stage: Stage,
  wait: Wait,
  delayed: Int,
  waiter: Int,
  awaited: Int,
  effects: [Effect],
) -> Bool {
  stage.standing.has_holdup(dependencies_among(effects, stage.tokens), delayed, waiter, awaited)
    and effects.get(waiter) is some(effect)
    and effects.get(awaited) is some(other)
    and wait.waiter == effect.name
    and wait.awaited == other.name
    and if are_mates(stage.standing.loops, waiter, awaited) {
      wait.reason is :older_in_loop and awaited < waiter
    } else {
      is_how_it_changes(wait.reason, other, effect, stage.tokens)
    }
}

// Whether the reason names a piece or an amount of `effect` that `other` would really change.
internal spec fn is_how_it_changes(
  reason: Reason,
  other: Effect,
  effect: Effect,
  tokens: [Token],
) -> Bool {
  any token in tokens {
    match reason {
      :changes_targets(piece) =>
        token.name == piece and gains_or_loses(other, effect, token, tokens)
      :changes_amount(attribute) => applies_to(effect, token, tokens)
        and any action in effect.actions {
          action is :number(changed, _, amount)
            and changed == attribute
            and changes_amount(other, amount, token, tokens)
        }
      :older_in_loop => false
    }
  }
}
