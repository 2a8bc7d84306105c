// Discovers whether one effect depends on another, by trying the other on the pieces at hand.
import ./effect { Action, Amount, Effect, Filter }
import ./piece { Piece }
import ./resolution { Reason }

// Returns how `effect` would be changed if the `updated` pieces replaced those in `pieces`.
//
// A filter only looks at the piece that it's testing, so the other pieces needn't be compared.
internal fn change_to(effect: Effect, pieces: Map<Text, Piece>, updated: [Piece]) -> Reason? {
  for after in updated {
    if effect.targets.matches(after) != effect.targets.matches(pieces[after.name]) {
      return :changes_targets(after.name)
    }
  }

  for action in effect.actions {
    :number(attribute, _, amount) = action else continue
    if is_amount_changed(amount, effect.targets, pieces, updated) {
      // An effect with no targets does nothing, whatever its amounts are.
      if not pieces.any((_, piece) => effect.targets.matches(piece)) { return none }
      return :changes_amount(attribute)
    }
  }

  none
}

fn is_amount_changed(
  amount: Amount,
  targets: Filter,
  pieces: Map<Text, Piece>,
  updated: [Piece],
) -> Bool {
  match amount {
    :fixed(_) => false
    :own(attribute) =>
      updated.any(after => targets.matches(after) and differs(after, pieces, attribute))
    :piece(name, attribute) =>
      updated.any(after => after.name == name and differs(after, pieces, attribute))
    :count(filter) => updated.count(after => filter.matches(after))
      != updated.count(after => filter.matches(pieces[after.name]))
  }
}

fn differs(after: Piece, pieces: Map<Text, Piece>, attribute: Str) -> Bool {
  after.declared_number(attribute) != pieces[after.name].declared_number(attribute)
}

// The attributes that an effect involves. It can only depend on one that writes what it reads,
// which rules out most pairs without trying them.
internal data Footprint { reads: Set<Text> = Set(), writes: Set<Text> = Set() }

internal fn Footprint.of(effect: Effect) -> Footprint {
  var footprint = Footprint {}
  footprint.add_filter(effect.targets)
  for action in effect.actions { footprint.add_action(action) }
  footprint
}

internal fn Footprint.may_depend_on(self, other: Footprint) -> Bool { @reads.has_any(other.writes) }

fn Footprint.add_filter(edit self, filter: Filter) {
  match filter {
    :every_piece | :named(_) => {}
    :has(attribute, _) | :compare(attribute, _, _) => @reads.add(attribute)
    :unless(inner) => @add_filter(inner)
    :all_of(filters) | :any_of(filters) => for inner in filters { @add_filter(inner) }
  }
}

fn Footprint.add_action(edit self, action: Action) {
  match action {
    :words(attribute, _, _) => @writes.add(attribute)
    :number(attribute, _, amount) => {
      @writes.add(attribute)
      match amount {
        :fixed(_) => {}
        :own(source) | :piece(_, source) => @reads.add(source)
        :count(filter) => @add_filter(filter)
      }
    }
  }
}
