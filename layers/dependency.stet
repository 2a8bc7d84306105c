// Discovers whether one effect depends on another, by trying the other on the pieces at hand.
part proofs/dependency

import ./effect { Action, Amount, Effect, Filter, Update, is_outcome }
import ./explanation { is_how_it_changes }
import ./meaning {
  Token, after_actions, after_effect, applied, changes_amount, changes_targeting,
  dependencies_among, is_keyed_by_name, is_on, passes, token_of, tokens_of, would_change,
}
import ./piece { Piece }
import ./queue { Dependencies }
import ./reach { Reach, ReachIndex, Span, match_is_in_reach, may_match }
import ./resolution { Reason }
import ./shifts { Shifts }

// Up to this many updates are quicker to look through than to sum up.
const few_updates = 2

// What one effect would do if it went next.
data Trial { updates: List<Update>, shifts: Shifts? }

spec fn is_trial(trial: Trial, effect: Effect, tokens: [Token]) -> Bool {
  is_outcome(trial.updates, effect, tokens)
    and if trial.shifts is some(shifts) { shifts.cover_all(trial.updates, tokens) }
}

fn Trial.of(effect: Effect, pieces: Map<Text, Piece>) -> Trial {
  proved require is_keyed_by_name(pieces)

  claim is_trial(result, effect, tokens_of(pieces))

  updates = effect.outcome(pieces).updates  // A failure only counts on the effect's own turn.
  shifts: Shifts? = if updates.size > few_updates { Shifts.of(updates, pieces) } else { none }
  Trial { updates, shifts }
}

fn Trial.may_flip(self, filter: Filter) -> Bool {
  shifts = @shifts else return true
  shifts.may_flip(filter)
}

fn Trial.may_change(self, attribute: Str) -> Bool {
  shifts = @shifts else return true
  shifts.may_change(attribute)
}

// What each of a layer's effects would do if it went next. An effect is known by its position.
internal type Trials {
  internal readonly effects: [Effect],
  footprints: [Footprint],
  internal readonly pieces: read Map<Text, Piece>,
  outcomes: Map<Size, Trial>,  // of those that have been tried
  match_counts: Map<Size, Int>,  // how many pieces match the filter in each condition that was read
  first_targets: Map<Size, Text?>,  // the first piece that each effect's targets match, if needed
}
  claim is_keyed_by_name(@pieces)
  claim are_footprints_of(@footprints, @effects)

  // A remembered outcome is never stale.
  claim every at, outcome in @outcomes {
    @effects.get(at) is some(effect) and is_trial(outcome, effect, tokens_of(@pieces))
  }

  // Nor is a remembered count.
  claim every at, count in @match_counts {
    @effects.get(at) is some(effect)
      and effect.condition is some(condition)
      and count == tokens_of(@pieces).count(token => passes(condition.filter, token))
  }

  // Nor is a remembered target.
  claim every at, name in @first_targets {
    @effects.get(at) is some(effect) and is_a_match(name, effect.targets, tokens_of(@pieces))
  }

internal fn Trials.new(
  effects: [Effect],
  footprints: [Footprint],
  pieces: Map<Text, Piece>,
) -> Trials {
  proved require is_keyed_by_name(pieces) and are_footprints_of(footprints, effects)

  claim result.effects == effects and identical(result.pieces, pieces)

  Trials { effects, footprints, pieces, outcomes: Map(), match_counts: Map(), first_targets: Map() }
}

// Returns how the other effect would change the waiter, if it would.
internal fn Trials.reason_to_wait(edit self, waiter: Size, other: Size) -> Reason? {
  require waiter < @effects.size and other < @effects.size

  claim @effects == old @effects and identical(@pieces, old @pieces)
  claim (result is not none) == would_change(@effects[other], @effects[waiter], tokens_of(@pieces))
  claim if result is some(reason) {
    is_how_it_changes(reason, @effects[other], @effects[waiter], tokens_of(@pieces))
  }

  // A trial may visit every piece, so none is spent on effects whose names keep them apart.
  claim if are_apart(@effects[other], @effects[waiter]) { identical(@outcomes, old @outcomes) }

  if not @footprints[waiter].may_depend_on(@footprints[other]) {
    proof footprints_lose_nothing(@effects[other], @effects[waiter], @pieces)
    return none
  }

  trial = @outcomes.get_or_insert_by(other, () => Trial.of(@effects[other], @pieces))
  effect = @effects[waiter]
  if effect.condition is some(condition) {
    matching = @match_counts.get_or_insert_by(waiter, () => condition.filter.count_in(@pieces))
    is_on_now = condition.holds_for(matching)
    more = count_change(condition.filter, @pieces, trial, proof_only(@effects[other]))
    would_be_on = condition.holds_for(matching + more)
    prove is_on_now == is_on(effect, tokens_of(@pieces))
    prove would_be_on == is_on(effect, applied(@effects[other], tokens_of(@pieces)))
    match (is_on_now, would_be_on) {
      (true, true) => {}
      (false, false) => return none

      // It would lose all the targets that it has now, or gain all that it would have then.
      (true, false) => return :changes_targets(try @first_target(waiter))
      (false, true) => return :changes_targets(
        try first_match_after(effect.targets, @pieces, trial.updates, proof_only(@effects[other]))
      )
    }
  }

  reason = try change_to(effect, @pieces, trial, proof_only(@effects[other]))

  // An effect with no targets does nothing, whatever its amounts are.
  if reason is :changes_amount(_) and @first_target(waiter) is none { return none }
  reason
}

fn Trials.first_target(edit self, at: Size) -> Text? {
  require at < @effects.size

  claim identical(self, Trials { ..old self, first_targets: @first_targets })
  claim is_a_match(result, @effects[at].targets, tokens_of(@pieces))

  @first_targets.get_or_insert_by(at, () => first_match(@effects[at].targets, @pieces))
}

pub Trials is Dependencies {
  spec fn lists(self) -> [List<Int>] { dependencies_among(@effects, tokens_of(@pieces)) }

  fn suspects(self, waiter: Size) -> [Size]? {
    suspects = try @footprints[waiter].suspects
    prove every other in 0..@effects.size {
      if would_change(@effects[other], @effects[waiter], tokens_of(@pieces)) { suspects.has(other) }
    } by {
      if not may_change(@effects[other], @effects[waiter]) {
        footprints_lose_nothing(@effects[other], @effects[waiter], @pieces)
      }
    }

    suspects
  }

  fn depends(edit self, waiter: Size, other: Size) -> Bool {
    @reason_to_wait(waiter, other) is not none
  }
}

// Whether this names a token that matches, or is none because none does.
spec fn is_a_match(found: Text?, filter: Filter, tokens: [Token]) -> Bool {
  match found {
    some(name) => any token in tokens { token.name == name and passes(filter, token) }
    none => every token in tokens { not passes(filter, token) }
  }
}

fn first_match(filter: Filter, pieces: Map<Text, Piece>) -> Text? {
  proved require is_keyed_by_name(pieces)
  spec tokens = tokens_of(pieces)

  claim is_a_match(result, filter, tokens)

  span = Span.of(filter, pieces)
  for at in span.from..span.to {
    invariant every token in tokens[..at] { not passes(filter, token) }

    piece = pieces.value_at(at)
    prove token_of(piece) == tokens[at]
    if filter.matches(piece) { return piece.name }
  }

  none
}

// Returns the first piece that would match once `other` had made these updates.
fn first_match_after(
  filter: Filter,
  pieces: Map<Text, Piece>,
  updates: [Update],
  other: ProofOnly<Effect>,
) -> Text? {
  spec tokens = tokens_of(pieces)
  proved require is_keyed_by_name(pieces) and is_outcome(updates, other, tokens)

  claim (result is not none)
    == any token in tokens { passes(filter, after_effect(other, token, tokens)) }
  claim if result is some(name) {
    any token in tokens {
      token.name == name and passes(filter, after_effect(other, token, tokens))
    }
  }

  proof updates_are_the_changes(updates, other, pieces)
  var flipped = Set<Size>()
  for done, update in updates {
    invariant every at: Size {
      flipped.has(at) == any earlier in updates[..done] {
        earlier.at == at and changes_targeting(other, filter, earlier.before(tokens), tokens)
      }
    }

    if flips(filter, pieces, update) { flipped.add(update.at) }
  }

  span = Span.of(filter, pieces)
  prove every at, token in tokens {
    if passes(filter, after_effect(other, token, tokens)) { span.from <= at < span.to }
  } by {
    match_is_in_reach(filter, after_effect(other, token, tokens))
  }

  for at in span.from..span.to {
    invariant every token in tokens[..at] { not passes(filter, after_effect(other, token, tokens)) }

    piece = pieces.value_at(at)
    prove token_of(piece) == tokens[at]
    prove flipped.has(at) == changes_targeting(other, filter, tokens[at], tokens)
    if filter.matches(piece) != flipped.has(at) { return piece.name }
  }

  none
}

// Returns how many more pieces would match after `other`.
fn count_change(
  filter: Filter,
  pieces: Map<Text, Piece>,
  trial: Trial,
  other: ProofOnly<Effect>,
) -> Int {
  spec tokens = tokens_of(pieces)
  proved require is_trial(trial, other, tokens)

  claim result
    == applied(other, tokens).count(token => passes(filter, token))
      - tokens.count(token => passes(filter, token))

  proof count_follows_updates(filter, trial.updates, other, tokens)
  if not trial.may_flip(filter) { return 0 }
  trial.updates.count(update => filter.matches_with(pieces.value_at(update.at), update.patch))
    - trial.updates.count(update => filter.matches(pieces.value_at(update.at)))
}

// Whether the update changes whether its piece matches.
fn flips(filter: Filter, pieces: Map<Text, Piece>, update: Update) -> Bool {
  spec tokens = tokens_of(pieces)

  claim result == (passes(filter, update.after(tokens)) != passes(filter, update.before(tokens)))

  piece = pieces.value_at(update.at)
  filter.matches_with(piece, update.patch) != filter.matches(piece)
}

// Returns how `effect`, which is on either way, would be changed by `other`. If it has no targets,
// this may still name an amount.
//
// A filter only looks at the piece that it's testing, so the other pieces needn't be compared.
fn change_to(
  effect: Effect,
  pieces: Map<Text, Piece>,
  trial: Trial,
  other: ProofOnly<Effect>,
) -> Reason? {
  spec tokens = tokens_of(pieces)
  proved require is_keyed_by_name(pieces) and is_trial(trial, other, tokens)
  proved require is_on(effect, tokens) and is_on(effect, applied(other, tokens))

  claim if result is some(:changes_amount(_)) and is_a_match(none, effect.targets, tokens) {
    not would_change(other, effect, tokens)
  } else {
    (result is not none) == would_change(other, effect, tokens)
      and if result is some(reason) { is_how_it_changes(reason, other, effect, tokens) }
  }

  proof updates_are_the_changes(trial.updates, other, pieces)
  if trial.may_flip(effect.targets) {
    for update in trial.updates {
      if flips(effect.targets, pieces, update) {
        return :changes_targets(pieces.value_at(update.at).name)
      }
    }
  }

  for action in effect.actions {
    :number(attribute, _, amount) = action else continue
    if is_amount_changed(amount, effect.targets, pieces, trial, other) {
      return :changes_amount(attribute)
    }
  }

  none
}

fn is_amount_changed(
  amount: Amount,
  targets: Filter,
  pieces: Map<Text, Piece>,
  trial: Trial,
  other: ProofOnly<Effect>,
) -> Bool {
  spec tokens = tokens_of(pieces)
  proved require is_keyed_by_name(pieces) and is_trial(trial, other, tokens)
  proved require every token in tokens { not changes_targeting(other, targets, token, tokens) }

  claim if any token in tokens { passes(targets, token) } {
    result == any token in tokens {
      passes(targets, token) and changes_amount(other, amount, token, tokens)
    }
  }

  proof updates_are_the_changes(trial.updates, other, pieces)
  match amount {
    :fixed(_) => false
    :own(attribute) => trial.may_change(attribute)
      and trial.updates.any(
        update => differs(update, pieces, attribute) and targets.matches(pieces.value_at(update.at))
      )
    :piece(name, attribute) => trial.may_change(attribute)
      and trial.updates.any(
        update => pieces.value_at(update.at).name == name and differs(update, pieces, attribute)
      )
    :count(filter) => count_change(filter, pieces, trial, other) != 0
  }
}

fn differs(update: Update, pieces: Map<Text, Piece>, attribute: Str) -> Bool {
  spec tokens = tokens_of(pieces)

  claim result
    == (update.after(tokens).number(attribute) != update.before(tokens).number(attribute))

  piece = pieces.value_at(update.at)
  piece.declared_number(attribute, update.patch) != piece.declared_number(attribute)
}

// The attributes and pieces that an effect involves. It can only depend on one that writes what it
// reads, on a piece that it looks at, which rules out most pairs without trying them.
internal data Footprint {
  reads: Set<Text> = Set(),
  writes: Set<Text> = Set(),
  looked_at: Reach,
  targets: Reach,

  // All that it could ever depend on in its layer, if that's only a few.
  suspects: List<Size>? = none,
}

internal spec fn are_footprints_of(footprints: [Footprint], effects: [Effect]) -> Bool {
  footprints.size == effects.size and every at, effect in effects {
    footprints[at].covers(effect)
      and if footprints[at].suspects is some(suspects) { are_suspects(suspects, effect, effects) }
  }
}

spec fn are_suspects(suspects: [Size], effect: Effect, effects: [Effect]) -> Bool {
  every at, other in effects {
    if may_change(other, effect) { suspects.has(at) }
  }
}

spec fn may_change(other: Effect, effect: Effect) -> Bool {
  not are_apart(other, effect) and any attribute: Text {
    effect_reads(effect, attribute) and actions_write(other.actions, attribute)
  }
}

spec fn Footprint.covers(self, effect: Effect) -> Bool {
  (every attribute: Text {
    @reads.has(attribute) == effect_reads(effect, attribute)
      and @writes.has(attribute) == actions_write(effect.actions, attribute)
  })
    and every name: Text {
      @looked_at.has(name) == looks_at(effect, name)
        and @targets.has(name) == may_match(effect.targets, name)
    }
}

spec fn effect_reads(effect: Effect, attribute: Str) -> Bool {
  filter_reads(effect.targets, attribute)
    or condition_reads(effect, attribute)
    or any action in effect.actions { action_reads(action, attribute) }
}

spec fn condition_reads(effect: Effect, attribute: Str) -> Bool {
  effect.condition is some(condition) and filter_reads(condition.filter, attribute)
}

// Whether `other` can't apply to any piece that `effect` looks at, whatever their values are.
spec fn are_apart(other: Effect, effect: Effect) -> Bool {
  every name: Text {
    not (may_match(other.targets, name) and looks_at(effect, name))
  }
}

spec fn looks_at(effect: Effect, name: Str) -> Bool {
  may_match(effect.targets, name)
    or (effect.condition is some(condition) and may_match(condition.filter, name))
    or any action in effect.actions { action_looks_at(action, name) }
}

// Whether the action's amount may come from this piece, even if that isn't a target.
spec fn action_looks_at(action: Action, name: Str) -> Bool {
  match action {
    :number(_, _, :piece(source, _)) => source == name
    :number(_, _, :count(filter)) => may_match(filter, name)
    :number(_, _, :fixed(_) | :own(_)) | :words(_, _, _) => false
  }
}

spec fn filter_reads(filter: Filter, attribute: Str) -> Bool {
  match filter {
    :every_piece | :named(_) => false
    :has(source, _) | :compare(source, _, _) => source == attribute
    :unless(inner) => filter_reads(inner, attribute)
    :all_of(filters) | :any_of(filters) => any inner in filters { filter_reads(inner, attribute) }
  }
}

spec fn action_reads(action: Action, attribute: Str) -> Bool {
  match action {
    :number(_, _, :own(source) | :piece(_, source)) => source == attribute
    :number(_, _, :count(filter)) => filter_reads(filter, attribute)
    :number(_, _, :fixed(_)) | :words(_, _, _) => false
  }
}

spec fn actions_write(actions: [Action], attribute: Str) -> Bool {
  any action in actions {
    match action {
      :number(written, _, _) | :words(written, _, _) => written == attribute
    }
  }
}

internal fn footprints_of(effects: [Effect]) -> List<Footprint> {
  claim are_footprints_of(result, effects)

  var footprints = effects.map(effect => Footprint.of(effect)), targeted = ReachIndex()
  for at, footprint in footprints {
    invariant every other in 0..at {
      every name: Text {
        if may_match(effects[other].targets, name) { targeted.has(other, name) }
      }
    }

    targeted.add(at, footprint.targets)
  }

  for at in 0..effects.size {
    invariant are_footprints_of(footprints, effects)

    footprints[at].suspects = suspects_of(footprints[at], footprints, targeted)
  }

  footprints
}

fn suspects_of(footprint: Footprint, footprints: [Footprint], targeted: ReachIndex) -> List<Size>? {
  proved require every at, other in footprints {
    every name: Text {
      if other.targets.has(name) { targeted.has(at, name) }
    }
  }

  claim if result is some(suspects) {
    every at, other in footprints {
      if footprint.may_depend_on(other) { suspects.has(at) }
    }
  }

  if footprint.reads.is_empty() { return [] }
  near = try targeted.near(footprint.looked_at, footprints.size)
  suspects = near.filter(other => footprint.may_depend_on(footprints[other]))

  // A longer list would save little time, and one for each effect could take a lot of memory.
  if suspects.size <= 16 + footprints.size / 32 { suspects } else { none }
}

fn Footprint.of(effect: Effect) -> Footprint {
  claim result.covers(effect) and result.suspects is none

  var footprint = Footprint {
    looked_at: pieces_looked_at(effect),
    targets: Reach.of(effect.targets),
  }

  footprint.add_filter(effect.targets)
  if effect.condition is some(condition) { footprint.add_filter(condition.filter) }
  for at, action in effect.actions {
    invariant every attribute: Text {
      footprint.reads.has(attribute)
          == (filter_reads(effect.targets, attribute)
            or condition_reads(effect, attribute)
            or any earlier in effect.actions[..at] { action_reads(earlier, attribute) })
        and footprint.writes.has(attribute) == actions_write(effect.actions[..at], attribute)
    }

    footprint.add_action(action)
  }

  footprint
}

fn pieces_looked_at(effect: Effect) -> Reach {
  claim every name: Text { result.has(name) == looks_at(effect, name) }

  var reach = Reach.of(effect.targets)
  if effect.condition is some(condition) { reach = reach.union(Reach.of(condition.filter)) }
  for action in effect.actions {
    :number(_, _, amount) = action else continue
    match amount {
      :fixed(_) | :own(_) => {}
      :piece(name, _) => reach = reach.union(Reach.of(:named(name)))
      :count(filter) => reach = reach.union(Reach.of(filter))
    }
  }

  reach
}

fn Footprint.may_depend_on(self, other: Footprint) -> Bool {
  @reads.has_any(other.writes) and @looked_at.overlaps(other.targets)
}

fn Footprint.add_filter(edit self, filter: Filter) {
  claim identical(self, Footprint { ..old self, reads: @reads })
  claim every attribute: Text {
    @reads.has(attribute) == ((old @reads).has(attribute) or filter_reads(filter, attribute))
  }

  match filter {
    :every_piece | :named(_) => {}
    :has(attribute, _) | :compare(attribute, _, _) => @reads.add(attribute)
    :unless(inner) => @add_filter(inner)
    :all_of(filters) | :any_of(filters) => for inner in filters { @add_filter(inner) }
  }
}

fn Footprint.add_action(edit self, action: Action) {
  match action {
    :words(attribute, _, _) => @writes.add(attribute)
    :number(attribute, _, amount) => {
      @writes.add(attribute)
      match amount {
        :fixed(_) => {}
        :own(source) | :piece(_, source) => @reads.add(source)
        :count(filter) => @add_filter(filter)
      }
    }
  }
}
