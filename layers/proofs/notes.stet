// Why the waits that are noted turn by turn make a true and complete list.
part of resolver

// Whether the notes hold what they did, and a true wait for each new holdup at this stage.
spec fn notes_grew(
  before: [Map<Size, Wait>],
  after: [Map<Size, Wait>],
  stage: Stage,
  effects: [Effect],
) -> Bool {
  after.size == before.size and every delayed, noted in after {
    (every awaited, _ in before[delayed] { noted.has(awaited) }) and every awaited, wait in noted {
      before[delayed].get(awaited) == wait
        or (wait.awaited == name_of(awaited, effects) and is_true_at(stage, wait, delayed, effects))
    }
  }
}

spec fn has_note(notes: [Map<Size, Wait>], delayed: Int, awaited: Int) -> Bool {
  notes.get(delayed) is some(noted) and noted.has(awaited)
}

spec fn notes_every_holdup(notes: [Map<Size, Wait>], stage: Stage, effects: [Effect]) -> Bool {
  every delayed in 0..effects.size {
    every awaited in 0..effects.size {
      if is_held_up_at(stage, delayed, awaited, effects) { has_note(notes, delayed, awaited) }
    }
  }
}

spec fn are_notes(
  notes: [Map<Size, Wait>],
  turns: Int,
  effects: [Effect],
  tokens: [Token],
) -> Bool {
  opaque
  notes.size == effects.size and every delayed, noted in notes {
    (every awaited, wait in noted {
      wait.awaited == name_of(awaited, effects) and was_true(wait, delayed, turns, effects, tokens)
    })
      and every awaited in 0..effects.size {
        if was_held_up(delayed, awaited, turns, effects, tokens) { noted.has(awaited) }
      }
  }
}

proof fn notes_stay_right(
  before: [Map<Size, Wait>],
  after: [Map<Size, Wait>],
  listed: [Wait],
  turn: Int,
  effects: [Effect],
  tokens: [Token],
) {
  spec stage = stage_at(turn, effects, tokens)

  require turn >= 0, are_notes(before, turn, effects, tokens)
  require notes_grew(before, after, stage, effects), notes_every_holdup(after, stage, effects)
  require after.get(stage.next(effects)) is some(noted)
    and listed == noted.entry_list().map(entry => entry.value)

  claim are_notes(after, turn + 1, effects, tokens) and are_waits_at(turn, listed, effects, tokens)

  prove every delayed, noted in after {
    every awaited, wait in noted {
      wait.awaited == name_of(awaited, effects)
        and was_true(wait, delayed, turn + 1, effects, tokens)
    }
  }

  prove every delayed, noted in after {
    every awaited in 0..effects.size {
      if was_held_up(delayed, awaited, turn + 1, effects, tokens) { noted.has(awaited) }
    }
  }
}

proof fn holdups_are_all_noted(
  notes: [Map<Size, Wait>],
  holdups: [Holdup],
  stage: Stage,
  effects: [Effect],
) {
  spec lists = dependencies_among(effects, stage.tokens)

  require are_holdups_of(holdups, stage.standing, lists)
  require every holdup in holdups { has_note(notes, holdup.delayed, holdup.awaited) }

  claim notes_every_holdup(notes, stage, effects)

  prove every delayed in 0..effects.size {
    every awaited in 0..effects.size {
      every waiter in 0..effects.size {
        if stage.standing.has_holdup(lists, delayed, waiter, awaited) {
          has_note(notes, delayed, awaited)
        }
      }
    }
  } by {
    unfold stage.standing.has_holdup(lists, delayed, waiter, awaited)
  }
}

proof fn overtaking_is_explained(turn: Int, waits: [Wait], effects: [Effect], tokens: [Token]) {
  spec stage = stage_at(turn, effects, tokens)
  spec age = stage.next(effects)
  spec pending = stage.standing.pending

  require turn >= 0,
    pending.has(age),
    explains_overtaking(turn, effects, tokens),
    are_waits_at(turn, waits, effects, tokens)
  require stage_at(turn + 1, effects, tokens).standing.pending
    == pending.filter(other => other != age)
  require every older in pending {
    if older < age { is_delayed_at(stage, older, effects) }
  }

  claim explains_overtaking(turn + 1, effects, tokens)
  claim every younger in 0..effects.size {
    younger <= age or pending.has(younger) or not waits.is_empty()
  }

  unfold explains_overtaking(turn, effects, tokens)
}

proof fn holdup_delays(holdup: Holdup, stage: Stage, effects: [Effect]) {
  spec lists = dependencies_among(effects, stage.tokens)

  require every effect in stage.standing.pending { 0 <= effect < effects.size }
  require stage.standing.has_holdup(lists, holdup.delayed, holdup.waiter, holdup.awaited)

  claim is_delayed_at(stage, holdup.delayed, effects)
}
