// Rules out most pairs of a layer's effects without trying them. An effect can only depend on one
// that writes an attribute that it reads, on a piece that it looks at. That doesn't vary with the
// pieces' values, so it's worked out once for each layer.
part proofs/footprint

import ./effect { Action, Effect, Filter }
import ./meaning {
  Token, after_actions, after_effect, changes_amount, changes_targeting, passes, tokens_of,
  would_change,
}
import ./piece { Piece }
import ./reach { Reach, ReachIndex, match_is_in_reach, may_match }

// The attributes and pieces that an effect involves.
internal data Footprint {
  reads: Set<Text> = Set(),
  writes: Set<Text> = Set(),
  looked_at: Reach,
  targets: Reach,

  // All that it could ever depend on in its layer, if that's only a few.
  suspects: List<Size>? = none,
}

internal spec fn are_footprints_of(footprints: [Footprint], effects: [Effect]) -> Bool {
  footprints.size == effects.size and every at, effect in effects {
    footprints[at].covers(effect)
      and if footprints[at].suspects is some(suspects) { are_suspects(suspects, effect, effects) }
  }
}

spec fn are_suspects(suspects: [Size], effect: Effect, effects: [Effect]) -> Bool {
  every at, other in effects {
    if is_suspect(other, effect) { suspects.has(at) }
  }
}

// Whether neither their attributes nor their names rule out that `other` would change `effect`.
internal spec fn is_suspect(other: Effect, effect: Effect) -> Bool {
  not are_apart(other, effect) and any attribute: Text {
    effect_reads(effect, attribute) and actions_write(other.actions, attribute)
  }
}

spec fn Footprint.covers(self, effect: Effect) -> Bool {
  (every attribute: Text {
    @reads.has(attribute) == effect_reads(effect, attribute)
      and @writes.has(attribute) == actions_write(effect.actions, attribute)
  })
    and every name: Text {
      @looked_at.has(name) == looks_at(effect, name)
        and @targets.has(name) == may_match(effect.targets, name)
    }
}

spec fn effect_reads(effect: Effect, attribute: Str) -> Bool {
  filter_reads(effect.targets, attribute)
    or condition_reads(effect, attribute)
    or any action in effect.actions { action_reads(action, attribute) }
}

spec fn condition_reads(effect: Effect, attribute: Str) -> Bool {
  effect.condition is some(condition) and filter_reads(condition.filter, attribute)
}

// Whether `other` can't apply to any piece that `effect` looks at, whatever their values are.
internal spec fn are_apart(other: Effect, effect: Effect) -> Bool {
  every name: Text {
    not (may_match(other.targets, name) and looks_at(effect, name))
  }
}

spec fn looks_at(effect: Effect, name: Str) -> Bool {
  may_match(effect.targets, name)
    or (effect.condition is some(condition) and may_match(condition.filter, name))
    or any action in effect.actions { action_looks_at(action, name) }
}

// Whether the action's amount may come from this piece, even if that isn't a target.
spec fn action_looks_at(action: Action, name: Str) -> Bool {
  match action {
    :number(_, _, :piece(source, _)) => source == name
    :number(_, _, :count(filter)) => may_match(filter, name)
    :number(_, _, :fixed(_) | :own(_)) | :words(_, _, _) => false
  }
}

spec fn filter_reads(filter: Filter, attribute: Str) -> Bool {
  match filter {
    :every_piece | :named(_) => false
    :has(source, _) | :compare(source, _, _) => source == attribute
    :unless(inner) => filter_reads(inner, attribute)
    :all_of(filters) | :any_of(filters) => any inner in filters { filter_reads(inner, attribute) }
  }
}

spec fn action_reads(action: Action, attribute: Str) -> Bool {
  match action {
    :number(_, _, :own(source) | :piece(_, source)) => source == attribute
    :number(_, _, :count(filter)) => filter_reads(filter, attribute)
    :number(_, _, :fixed(_)) | :words(_, _, _) => false
  }
}

spec fn actions_write(actions: [Action], attribute: Str) -> Bool {
  any action in actions {
    match action {
      :number(written, _, _) | :words(written, _, _) => written == attribute
    }
  }
}

internal fn footprints_of(effects: [Effect]) -> List<Footprint> {
  claim are_footprints_of(result, effects)

  var footprints = effects.map(effect => Footprint.of(effect)), targeted = ReachIndex()
  for at, footprint in footprints {
    invariant every other in 0..at {
      every name: Text {
        if may_match(effects[other].targets, name) { targeted.has(other, name) }
      }
    }

    targeted.add(at, footprint.targets)
  }

  for at in 0..effects.size {
    invariant are_footprints_of(footprints, effects)

    footprints[at].suspects = suspects_of(footprints[at], footprints, targeted)
  }

  footprints
}

fn suspects_of(footprint: Footprint, footprints: [Footprint], targeted: ReachIndex) -> List<Size>? {
  proved require every at, other in footprints {
    every name: Text {
      if other.targets.has(name) { targeted.has(at, name) }
    }
  }

  claim if result is some(suspects) {
    every at, other in footprints {
      if footprint.may_depend_on(other) { suspects.has(at) }
    }
  }

  if footprint.reads.is_empty() { return [] }
  near = try targeted.near(footprint.looked_at, footprints.size)
  suspects = near.filter(other => footprint.may_depend_on(footprints[other]))

  // A longer list would save little time, and one for each effect could take a lot of memory.
  if suspects.size <= 16 + footprints.size / 32 { suspects } else { none }
}

fn Footprint.of(effect: Effect) -> Footprint {
  claim result.covers(effect) and result.suspects is none

  var footprint = Footprint {
    looked_at: pieces_looked_at(effect),
    targets: Reach.of(effect.targets),
  }

  footprint.add_filter(effect.targets)
  if effect.condition is some(condition) { footprint.add_filter(condition.filter) }
  for at, action in effect.actions {
    invariant every attribute: Text {
      footprint.reads.has(attribute)
          == (filter_reads(effect.targets, attribute)
            or condition_reads(effect, attribute)
            or any earlier in effect.actions[..at] { action_reads(earlier, attribute) })
        and footprint.writes.has(attribute) == actions_write(effect.actions[..at], attribute)
    }

    footprint.add_action(action)
  }

  footprint
}

fn pieces_looked_at(effect: Effect) -> Reach {
  claim every name: Text { result.has(name) == looks_at(effect, name) }

  var reach = Reach.of(effect.targets)
  if effect.condition is some(condition) { reach = reach.union(Reach.of(condition.filter)) }
  for action in effect.actions {
    :number(_, _, amount) = action else continue
    match amount {
      :fixed(_) | :own(_) => {}
      :piece(name, _) => reach = reach.union(Reach.of(:named(name)))
      :count(filter) => reach = reach.union(Reach.of(filter))
    }
  }

  reach
}

internal fn Footprint.may_depend_on(self, other: Footprint) -> Bool {
  @reads.has_any(other.writes) and @looked_at.overlaps(other.targets)
}

fn Footprint.add_filter(edit self, filter: Filter) {
  claim identical(self, Footprint { ..old self, reads: @reads })
  claim every attribute: Text {
    @reads.has(attribute) == ((old @reads).has(attribute) or filter_reads(filter, attribute))
  }

  match filter {
    :every_piece | :named(_) => {}
    :has(attribute, _) | :compare(attribute, _, _) => @reads.add(attribute)
    :unless(inner) => @add_filter(inner)
    :all_of(filters) | :any_of(filters) => for inner in filters { @add_filter(inner) }
  }
}

fn Footprint.add_action(edit self, action: Action) {
  match action {
    :words(attribute, _, _) => @writes.add(attribute)
    :number(attribute, _, amount) => {
      @writes.add(attribute)
      match amount {
        :fixed(_) => {}
        :own(source) | :piece(_, source) => @reads.add(source)
        :count(filter) => @add_filter(filter)
      }
    }
  }
}
