// Applies a board's effects to its pieces.
part proofs/resolver, proofs/notes

import ./dependency { Trials }
import ./effect { Effect, Unresolvable }
import ./explanation {
  Difference, are_changes_of, are_waits_at, difference_of, differences, is_held_up_at, is_true_at,
  was_held_up, was_true,
}
import ./fairness {
  are_fair, are_fair_steps, has_gone, is_fair_step, replayed, replayed_layers, would_switch,
}
import ./footprint { Footprint, are_footprints_of, footprints_of }
import ./meaning {
  Token, after_effect, applied, dependencies_among, has_answer, has_no_repeats, is_fault_of,
  is_keyed_by_name, is_on, names_of, token_of, tokens_of, would_change,
}
import ./order {
  Stage, Standing, after_layers, are_mates, are_steps_of, follow_the_rules, has_answer_at,
  has_answers, is_first_fault, is_first_fault_in, is_step_at, layers_have_answers, name_of,
  others_in, stage_at,
}
import ./piece { Patch, Piece, patched }
import ./queue { Holdup, Queue, are_holdups_of, is_fair_pick }
import ./resolution { Change, Layer, Reason, Resolution, Step, Wait }

// Whether the layer has one step for each of its effects, and no others.
internal spec fn has_one_turn_each(layer: Layer, effects: [Effect]) -> Bool {
  is_permutation(
    layer.steps.map(step => step.effect),
    effects.filter(effect => effect.layer == layer.name).map(effect => effect.name),
  )
}

// The effects are oldest first.
internal fn resolve(layer_names: [Text], base: Map<Text, Piece>, effects: [Effect]) -> Resolution
    fails Unresolvable {
  proved require is_keyed_by_name(base) and has_no_repeats(names_of(effects))
  spec tokens = tokens_of(base)

  claim if succeeds {
    follow_the_rules(result.layers, layer_names, effects, tokens)
  }

  claim if succeeds {
    tokens_of(result.pieces) == after_layers(layer_names, effects, tokens)
  }

  claim succeeds == layers_have_answers(layer_names.size, layer_names, effects, tokens)
  claim if succeeds { are_fair(result.layers, effects, tokens) }
  claim if succeeds {
    tokens_of(result.pieces) == replayed_layers(result.layers, effects, tokens)
  }

  claim if succeeds { is_keyed_by_name(result.pieces) }
  claim if fails failure { is_first_fault(failure, layer_names, effects, tokens) }
  claim if succeeds { result.layers.map(layer => layer.name) == layer_names }
  claim if succeeds {
    every layer in result.layers { has_one_turn_each(layer, effects) }
  }

  var pieces = base, layers = List<Layer>()
  for at, name in layer_names {
    invariant layers.map(layer => layer.name) == layer_names[..at]
    invariant tokens_of(pieces) == after_layers(layer_names[..at], effects, tokens)
    invariant are_fair(layers, effects, tokens)
      and tokens_of(pieces) == replayed_layers(layers, effects, tokens)
    invariant follow_the_rules(layers, layer_names, effects, tokens)
    invariant layers_have_answers(at, layer_names, effects, tokens)
    invariant is_keyed_by_name(pieces)
    invariant every layer in layers { has_one_turn_each(layer, effects) }

    steps = apply_layer(edit pieces, effects.filter(effect => effect.layer == name))
    layers.push(Layer { name, steps })
  }

  Resolution { pieces, layers }
}

fn apply_layer(edit pieces: Map<Text, Piece>, effects: [Effect]) -> List<Step> fails Unresolvable {
  proved require is_keyed_by_name(pieces) and has_no_repeats(names_of(effects))
  spec tokens = tokens_of(old pieces)

  claim if succeeds { is_keyed_by_name(pieces) }
  claim succeeds == has_answers(effects.size, effects, tokens)
  claim if succeeds { are_steps_of(result, effects, tokens) }
  claim if succeeds {
    tokens_of(pieces) == stage_at(effects.size, effects, tokens).tokens
  }

  claim if succeeds {
    are_fair_steps(result, effects, tokens)
      and tokens_of(pieces) == replayed(result, effects, tokens)
  }

  claim if fails failure { is_first_fault_in(failure, effects, tokens) }
  claim if succeeds {
    is_permutation(result.map(step => step.effect), effects.map(effect => effect.name))
  }

  footprints = footprints_of(effects)
  var queue = Queue.new(effects.size), steps = List<Step>()

  // For each effect, its first reason to wait for each of the others, which its step will list.
  var notes = List.filled(effects.size, Map<Size, Wait>())

  proof nothing_has_gone(effects, tokens)
  while not queue.pending.is_empty() {
    decreases queue.pending.size
    invariant queue.started.effect_count() == effects.size
    invariant is_keyed_by_name(pieces) and are_footprints_of(footprints, effects)
    invariant stage_of(pieces, queue) == stage_at(steps.size, effects, tokens)
    invariant is_history(steps, effects, tokens) and are_notes(notes, steps.size, effects, tokens)

    spec earlier = notes
    proof history_so_far(steps, effects, tokens)
    step = take_turn(edit pieces, edit queue, edit notes, effects, footprints)
    proof notes_stay_right(earlier, notes, step.waits, steps.size, effects, tokens)
    proof history_grows(steps, step, effects, tokens)
    steps.push(step)
  }

  proof history_so_far(steps, effects, tokens)
  steps
}

spec fn stage_of(pieces: Map<Text, Piece>, queue: Queue) -> Stage {
  Stage { tokens: tokens_of(pieces), standing: queue.standing() }
}

// Chooses the next effect, and applies it.
fn take_turn(
  edit pieces: Map<Text, Piece>,
  edit queue: Queue,
  edit notes: List<Map<Size, Wait>>,
  effects: [Effect],
  footprints: [Footprint],
) -> Step fails Unresolvable {
  proved require is_keyed_by_name(pieces) and are_footprints_of(footprints, effects)
  proved require queue.started.effect_count() == effects.size
  spec stage = stage_of(old pieces, old queue)

  claim is_keyed_by_name(pieces) and queue.pending.size < old queue.pending.size
  claim queue.started.effect_count() == effects.size
  claim if succeeds { stage_of(pieces, queue) == stage.after_turn(effects) }
  claim if succeeds {
    is_step_at(stage, result, effects) and is_good_turn(stage, effects)
  }

  claim notes_grew(old notes, notes, stage, effects) and notes_every_holdup(notes, stage, effects)
  claim if succeeds {
    notes.get(stage.next(effects)) is some(noted)
      and result.waits == noted.entry_list().map(entry => entry.value)
  }

  claim if fails failure {
    effects.get(stage.next(effects)) is some(effect) and is_fault_of(failure, effect, stage.tokens)
  }

  // Each turn changes the pieces, so dependencies are discovered afresh.
  var trials = Trials(effects, footprints, pieces)
  turn = queue.next(edit trials)
  prove turn.effect == stage.next(effects)
  note_waits(edit notes, turn.holdups, queue, edit trials, proof_only(stage))
  prove every holdup in turn.holdups { is_delayed_at(stage, holdup.delayed, effects) } by {
    holdup_delays(holdup, stage, effects)
  }

  proof holdups_are_all_noted(notes, turn.holdups, stage, effects)

  is_off = not effects[turn.effect].is_on(pieces)
  step = Step {
    effect: effects[turn.effect].name,
    waits: notes[turn.effect].values(),
    loops: queue.started.loops_of(turn.effect).map(mates => mates.map(mate => effects[mate].name)),
    changes: apply(edit pieces, effects[turn.effect]),
    source: effects[turn.effect].source,
    duration: effects[turn.effect].duration,
    is_off,
    group: effects[turn.effect].group,
  }

  prove stage.after_turn(effects) == stage_of(pieces, queue) by { unfold stage.after_turn(effects) }
  prove has_answer_at(stage, effects)
  prove is_step_at(stage, step, effects)
  step
}

// Notes a reason for each holdup that's new.
fn note_waits(
  edit notes: List<Map<Size, Wait>>,
  holdups: [Holdup],
  queue: Queue,
  edit trials: Trials,
  stage: ProofOnly<Stage>,
) {
  spec effects = old trials.effects
  spec lists = dependencies_among(effects, stage.tokens)
  proved require tokens_of(trials.pieces) == stage.tokens
  proved require every holdup in holdups {
    stage.standing.has_holdup(lists, holdup.delayed, holdup.waiter, holdup.awaited)
      and stage.standing.waits_for(lists, holdup.waiter, holdup.awaited)
      and are_mates(queue.standing().loops, holdup.waiter, holdup.awaited)
        == are_mates(stage.standing.loops, holdup.waiter, holdup.awaited)
  }

  claim notes_grew(old notes, notes, stage, effects)
  claim every holdup in holdups { has_note(notes, holdup.delayed, holdup.awaited) }

  for Holdup { delayed, waiter, awaited } in holdups {
    if notes[delayed].has(awaited) { continue }
    reason: Reason = if queue.started.are_mates(waiter, awaited) {
      :older_in_loop
    } else {
      trials.reason_to_wait(waiter, awaited)
        else panic("outside a loop, an effect only waits for one that it depends on")
    }

    notes[delayed][awaited] = Wait {
      waiter: trials.effects[waiter].name,
      awaited: trials.effects[awaited].name,
      reason,
    }
  }
}

fn apply(edit pieces: Map<Text, Piece>, effect: Effect) -> List<Change> fails Unresolvable {
  proved require is_keyed_by_name(pieces)
  spec tokens = tokens_of(old pieces)

  claim is_keyed_by_name(pieces)
  claim succeeds == has_answer(effect, tokens)
  claim if succeeds { tokens_of(pieces) == applied(effect, tokens) }
  claim if succeeds { are_changes_of(result, effect, tokens) }
  claim if succeeds { result.is_empty() or is_on(effect, tokens) }
  claim if fails failure { is_fault_of(failure, effect, tokens) }

  outcome = effect.outcome(pieces)
  if outcome.failure is some(failure) { fail failure }

  var changes = List<Change>()
  spec changed = tokens.filter(token => after_effect(effect, token, tokens) != token)
  prove changed.size == outcome.updates.size
  prove every at, update in outcome.updates { update.before(tokens) == changed[at] }

  prove every b in 0..changed.size {
    every a in 0..b { changed[a].name != changed[b].name }
  }

  for done, update in outcome.updates {
    invariant changes.map(change => difference_of(change))
      == changed[..done].flat_map(token => differences(token, after_effect(effect, token, tokens)))
    invariant is_keyed_by_name(pieces)
    invariant pieces.size == tokens.size
    invariant every at, token in tokens {
      tokens_of(pieces)[at]
        == if outcome.updates[..done].any(earlier => earlier.at == at) {
          after_effect(effect, token, tokens)
        } else {
          token
        }
    }

    prove not outcome.updates[..done].any(earlier => earlier.at == update.at)
    prove token_of(pieces.value_at(update.at)) == changed[done]
    edit piece = pieces.value_at(update.at)
    list_changes(edit changes, piece, update.patch)
    piece.apply(update.patch)
  }

  prove every at, token in tokens {
    after_effect(effect, token, tokens) == token or outcome.updates.any(update => update.at == at)
  }

  proof only_changed_tokens_differ(effect, old pieces)
  changes
}

fn list_changes(edit changes: List<Change>, piece: Piece, patch: Patch) {
  spec listed = (old changes).map(change => difference_of(change))
  spec updated = patched(token_of(piece), patch)

  claim changes.map(change => difference_of(change))
    == listed + differences(token_of(piece), updated)

  // A patch is in the order of its effect's actions, and changes are in the order of the
  // attributes.
  positions = piece.positions_in(patch)
  spec var done = 0
  for index, at in positions {
    invariant done == if index == 0 { 0 } else { positions[index - 1] + 1 }
    invariant changes.map(change => difference_of(change))
      == listed + differences_among(done, token_of(piece), updated)

    attribute = piece.attributes.key_at(at)
    before = piece.attributes.value_at(at)
    after = patch[attribute]
    prove token_of(piece).content(attribute) == meaning.content_of(before)
    proof unpatched_slots_are_the_same(piece, patch, done, at)
    if after != before {
      changes.push(Change { piece: piece.name, attribute, before, after })
    }

    spec done = at + 1
  }

  proof unpatched_slots_are_the_same(piece, patch, done, piece.attributes.size)
}
