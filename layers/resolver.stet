// Applies a board's effects to its pieces.
import ./effect { Effect, Unresolvable }
import ./piece { Piece }
import ./resolution { Change, Layer, Resolution, Step }

// The effects are oldest first.
internal fn resolve(layer_names: [Text], base: Map<Text, Piece>, effects: [Effect]) -> Resolution
    fails Unresolvable {
  var pieces = base, layers = List<Layer>()
  for name in layer_names {
    steps = apply_layer(edit pieces, effects.filter(effect => effect.layer == name))
    layers.push(Layer { name, steps })
  }

  Resolution { pieces, layers }
}

fn apply_layer(edit pieces: Map<Text, Piece>, effects: [Effect]) -> List<Step> fails Unresolvable {
  effects.map(effect => Step { effect: effect.name, changes: apply(edit pieces, effect) })
}

fn apply(edit pieces: Map<Text, Piece>, effect: Effect) -> List<Change> fails Unresolvable {
  var changes = List<Change>()
  for updated in effect.outcome(pieces) {
    edit piece = pieces[updated.name]
    for attribute, after in updated.attributes {
      before = piece.attributes[attribute]
      if after != before {
        changes.push(Change { piece: piece.name, attribute, before, after })
      }
    }

    piece = updated
  }

  changes
}
