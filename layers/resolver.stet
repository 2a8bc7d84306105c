// Applies a board's effects to its pieces.
import ./dependency { Footprint, Trials }
import ./effect { Effect, Unresolvable }
import ./meaning { after_effect, applied, has_answer, is_fault_of, is_keyed_by_name, tokens_of }
import ./piece { Piece }
import ./queue { Holdup, Queue }
import ./resolution { Change, Layer, Reason, Resolution, Step, Wait }

// Whether the layer has one step for each of its effects, and no others.
internal spec fn has_one_turn_each(layer: Layer, effects: [Effect]) -> Bool {
  is_permutation(
    layer.steps.map(step => step.effect),
    effects.filter(effect => effect.layer == layer.name).map(effect => effect.name),
  )
}

// The effects are oldest first.
internal fn resolve(layer_names: [Text], base: Map<Text, Piece>, effects: [Effect]) -> Resolution
    fails Unresolvable {
  proved require is_keyed_by_name(base)

  claim if succeeds { result.layers.map(layer => layer.name) == layer_names }
  claim if succeeds {
    every layer in result.layers { has_one_turn_each(layer, effects) }
  }

  var pieces = base, layers = List<Layer>()
  for at, name in layer_names {
    invariant layers.map(layer => layer.name) == layer_names[..at]
    invariant is_keyed_by_name(pieces)
    invariant every layer in layers { has_one_turn_each(layer, effects) }

    steps = apply_layer(edit pieces, effects.filter(effect => effect.layer == name))
    layers.push(Layer { name, steps })
  }

  Resolution { pieces, layers }
}

fn apply_layer(edit pieces: Map<Text, Piece>, effects: [Effect]) -> List<Step> fails Unresolvable {
  proved require is_keyed_by_name(pieces)

  claim if succeeds { is_keyed_by_name(pieces) }
  claim if succeeds {
    is_permutation(result.map(step => step.effect), effects.map(effect => effect.name))
  }

  footprints = effects.map(effect => Footprint.of(effect))
  var queue = Queue.new(effects.size), steps = List<Step>()

  // For each effect, its first reason to wait for each of the others.
  var waits = List.filled(effects.size, Map<Size, Wait>())

  while not queue.pending.is_empty() {
    invariant every at in queue.pending { at < effects.size }
    invariant is_keyed_by_name(pieces)
    invariant is_permutation(
      steps.map(step => step.effect) + queue.pending.map(at => effects[at].name),
      effects.map(effect => effect.name),
    )

    // Each turn changes the pieces, so dependencies are discovered afresh.
    var trials = Trials(effects, footprints, pieces)
    turn = queue.next(edit trials)

    for Holdup { delayed, waiter, awaited } in turn.holdups {
      if waits[delayed].has(awaited) { continue }
      reason: Reason = if queue.are_loop_mates(waiter, awaited) {
        :older_in_loop
      } else {
        trials.reason_to_wait(waiter, awaited)
          else panic("outside a loop, an effect only waits for one that it depends on")
      }

      waits[delayed][awaited] = Wait {
        waiter: effects[waiter].name,
        awaited: effects[awaited].name,
        reason,
      }
    }

    steps.push(Step {
      effect: effects[turn.effect].name,
      waits: waits[turn.effect].values(),
      loop_mates: queue.loop_of(turn.effect).map(mate => effects[mate].name),
      changes: apply(edit pieces, effects[turn.effect]),
    })
  }

  steps
}

fn apply(edit pieces: Map<Text, Piece>, effect: Effect) -> List<Change> fails Unresolvable {
  proved require is_keyed_by_name(pieces)
  spec tokens = tokens_of(old pieces)

  claim is_keyed_by_name(pieces)
  claim succeeds == has_answer(effect, tokens)
  claim if succeeds { tokens_of(pieces) == applied(effect, tokens) }
  claim if fails failure { is_fault_of(failure, effect, tokens) }

  var changes = List<Change>()
  outcome = effect.outcome(pieces)
  for done, updated in outcome {
    invariant is_keyed_by_name(pieces)
    invariant pieces.size == tokens.size
    invariant every at, token in tokens {
      tokens_of(pieces)[at]
        == if outcome[..done].any(piece => piece.name == token.name) {
          after_effect(effect, token, tokens)
        } else {
          token
        }
    }

    edit piece = pieces[updated.name]
    for attribute, after in updated.attributes {
      before = piece.attributes[attribute]
      if after != before {
        changes.push(Change { piece: piece.name, attribute, before, after })
      }
    }

    piece = updated
  }

  changes
}
