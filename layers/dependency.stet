// Discovers whether one effect depends on another, by trying the other on the pieces at hand.
//
// Trying every effect against every other, on every piece, would be far too slow. So three
// shortcuts come first, in this order. Each only skips work that's proved to find nothing.
// - A Footprint (footprint.stet) rules out a pair of effects for the whole layer, so that no trial
//   is made. It has the attributes that an effect reads and writes, and a Reach (reach.stet) for
//   the pieces that it looks at and for those that it targets, going by names alone.
// - A Span (reach.stet) rules out pieces. It's a range of positions with all that a filter's names
//   allow, and a trial or a count visits only those.
// - Shifts (shifts.stet) sum up a trial that has been made. They rule out the filters and amounts
//   that it can't disturb, so that a waiter needn't look through the pieces that it changed.
part proofs/dependency

import ./effect { Amount, Effect, Filter, Update, is_outcome }
import ./explanation { is_how_it_changes }
import ./footprint { Footprint, are_apart, are_footprints_of, footprints_lose_nothing, is_suspect }
import ./meaning {
  Token, after_effect, applied, changes_amount, changes_targeting, dependencies_among,
  is_keyed_by_name, is_on, passes, token_of, tokens_of, would_change,
}
import ./piece { Piece }
import ./queue { Dependencies }
import ./reach { Span, match_is_in_reach }
import ./resolution { Reason }
import ./shifts { Shifts }

// Up to this many updates are quicker to look through than to sum up.
const few_updates = 2

// What one effect would do if it went next.
data Trial { updates: List<Update>, shifts: Shifts? }

spec fn is_trial(trial: Trial, effect: Effect, tokens: [Token]) -> Bool {
  is_outcome(trial.updates, effect, tokens)
    and if trial.shifts is some(shifts) { shifts.cover_all(trial.updates, tokens) }
}

fn Trial.of(effect: Effect, pieces: Map<Text, Piece>) -> Trial {
  proved require is_keyed_by_name(pieces)

  claim is_trial(result, effect, tokens_of(pieces))

  updates = effect.outcome(pieces).updates  // A failure only counts on the effect's own turn.
  shifts: Shifts? = if updates.size > few_updates { Shifts.of(updates, pieces) } else { none }
  Trial { updates, shifts }
}

fn Trial.may_flip(self, filter: Filter) -> Bool {
  shifts = @shifts else return true
  shifts.may_flip(filter)
}

fn Trial.may_change(self, attribute: Str) -> Bool {
  shifts = @shifts else return true
  shifts.may_change(attribute)
}

// What each of a layer's effects would do if it went next. An effect is known by its position.
internal type Trials {
  internal readonly effects: [Effect],
  footprints: [Footprint],
  internal readonly pieces: read Map<Text, Piece>,
  tried: Map<Size, Trial>,  // the trials that have been needed so far
  match_counts: Map<Size, Int>,  // how many pieces match the filter in each condition that was read
  first_targets: Map<Size, Text?>,  // the first piece that each effect's targets match, if needed
}
  claim is_keyed_by_name(@pieces)
  claim are_footprints_of(@footprints, @effects)

  // A remembered trial is never stale.
  claim every at, trial in @tried {
    @effects.get(at) is some(effect) and is_trial(trial, effect, tokens_of(@pieces))
  }

  // Nor is a remembered count.
  claim every at, count in @match_counts {
    @effects.get(at) is some(effect)
      and effect.condition is some(condition)
      and count == tokens_of(@pieces).count(token => passes(condition.filter, token))
  }

  // Nor is a remembered target.
  claim every at, name in @first_targets {
    @effects.get(at) is some(effect) and is_a_match(name, effect.targets, tokens_of(@pieces))
  }

internal fn Trials.new(
  effects: [Effect],
  footprints: [Footprint],
  pieces: Map<Text, Piece>,
) -> Trials {
  proved require is_keyed_by_name(pieces) and are_footprints_of(footprints, effects)

  claim result.effects == effects and identical(result.pieces, pieces)

  Trials { effects, footprints, pieces, tried: Map(), match_counts: Map(), first_targets: Map() }
}

// Returns how the other effect would change the waiter, if it would.
internal fn Trials.reason_to_wait(edit self, waiter: Size, other: Size) -> Reason? {
  require waiter < @effects.size and other < @effects.size

  claim @effects == old @effects and identical(@pieces, old @pieces)
  claim (result is not none) == would_change(@effects[other], @effects[waiter], tokens_of(@pieces))
  claim if result is some(reason) {
    is_how_it_changes(reason, @effects[other], @effects[waiter], tokens_of(@pieces))
  }

  // A trial may visit every piece, so none is spent on effects whose names keep them apart.
  claim if are_apart(@effects[other], @effects[waiter]) { identical(@tried, old @tried) }

  if not @footprints[waiter].may_depend_on(@footprints[other]) {
    proof footprints_lose_nothing(@effects[other], @effects[waiter], @pieces)
    return none
  }

  trial = @tried.get_or_insert_by(other, () => Trial.of(@effects[other], @pieces))
  effect = @effects[waiter]
  if effect.condition is some(condition) {
    matching = @match_counts.get_or_insert_by(waiter, () => condition.filter.count_in(@pieces))
    is_on_now = condition.holds_for(matching)
    more = count_change(condition.filter, @pieces, trial, proof_only(@effects[other]))
    would_be_on = condition.holds_for(matching + more)
    prove is_on_now == is_on(effect, tokens_of(@pieces))
    prove would_be_on == is_on(effect, applied(@effects[other], tokens_of(@pieces)))
    match (is_on_now, would_be_on) {
      (true, true) => {}
      (false, false) => return none

      // It would lose all the targets that it has now, or gain all that it would have then.
      (true, false) => return :changes_targets(try @first_target(waiter))
      (false, true) => return :changes_targets(
        try first_match_after(effect.targets, @pieces, trial.updates, proof_only(@effects[other]))
      )
    }
  }

  // It's on either way.
  if first_flipped(effect.targets, @pieces, trial, proof_only(@effects[other])) is some(name) {
    return :changes_targets(name)
  }

  attribute = try first_changed_amount(effect, @pieces, trial, proof_only(@effects[other]))

  // An effect with no targets does nothing, whatever its amounts are. This is asked last, since
  // finding a target may visit every piece.
  if @first_target(waiter) is none { return none }
  :changes_amount(attribute)
}

fn Trials.first_target(edit self, at: Size) -> Text? {
  require at < @effects.size

  claim identical(self, Trials { ..old self, first_targets: @first_targets })
  claim is_a_match(result, @effects[at].targets, tokens_of(@pieces))

  @first_targets.get_or_insert_by(at, () => first_match(@effects[at].targets, @pieces))
}

pub Trials is Dependencies {
  spec fn lists(self) -> [List<Int>] { dependencies_among(@effects, tokens_of(@pieces)) }

  fn suspects(self, waiter: Size) -> [Size]? {
    suspects = try @footprints[waiter].suspects
    prove every other in 0..@effects.size {
      if would_change(@effects[other], @effects[waiter], tokens_of(@pieces)) { suspects.has(other) }
    } by {
      if not is_suspect(@effects[other], @effects[waiter]) {
        footprints_lose_nothing(@effects[other], @effects[waiter], @pieces)
      }
    }

    suspects
  }

  fn depends(edit self, waiter: Size, other: Size) -> Bool {
    @reason_to_wait(waiter, other) is not none
  }
}

// Whether this names a token that matches, or is none because none does.
spec fn is_a_match(found: Text?, filter: Filter, tokens: [Token]) -> Bool {
  match found {
    some(name) => any token in tokens { token.name == name and passes(filter, token) }
    none => every token in tokens { not passes(filter, token) }
  }
}

fn first_match(filter: Filter, pieces: Map<Text, Piece>) -> Text? {
  proved require is_keyed_by_name(pieces)
  spec tokens = tokens_of(pieces)

  claim is_a_match(result, filter, tokens)

  span = Span.of(filter, pieces)
  for at in span.from..span.to {
    invariant every token in tokens[..at] { not passes(filter, token) }

    piece = pieces.value_at(at)
    prove token_of(piece) == tokens[at]
    if filter.matches(piece) { return piece.name }
  }

  none
}

// Returns the first piece that would match once `other` had made these updates.
fn first_match_after(
  filter: Filter,
  pieces: Map<Text, Piece>,
  updates: [Update],
  other: ProofOnly<Effect>,
) -> Text? {
  spec tokens = tokens_of(pieces)
  proved require is_keyed_by_name(pieces) and is_outcome(updates, other, tokens)

  claim (result is not none)
    == any token in tokens { passes(filter, after_effect(other, token, tokens)) }
  claim if result is some(name) {
    any token in tokens {
      token.name == name and passes(filter, after_effect(other, token, tokens))
    }
  }

  proof updates_are_the_changes(updates, other, pieces)
  var flipped = Set<Size>()
  for done, update in updates {
    invariant every at: Size {
      flipped.has(at) == any earlier in updates[..done] {
        earlier.at == at and changes_targeting(other, filter, earlier.before(tokens), tokens)
      }
    }

    if flips(filter, pieces, update) { flipped.add(update.at) }
  }

  span = Span.of(filter, pieces)
  prove every at, token in tokens {
    if passes(filter, after_effect(other, token, tokens)) { span.from <= at < span.to }
  } by {
    match_is_in_reach(filter, after_effect(other, token, tokens))
  }

  for at in span.from..span.to {
    invariant every token in tokens[..at] { not passes(filter, after_effect(other, token, tokens)) }

    piece = pieces.value_at(at)
    prove token_of(piece) == tokens[at]
    prove flipped.has(at) == changes_targeting(other, filter, tokens[at], tokens)
    if filter.matches(piece) != flipped.has(at) { return piece.name }
  }

  none
}

// Returns how many more pieces would match after `other`.
fn count_change(
  filter: Filter,
  pieces: Map<Text, Piece>,
  trial: Trial,
  other: ProofOnly<Effect>,
) -> Int {
  spec tokens = tokens_of(pieces)
  proved require is_trial(trial, other, tokens)

  claim result
    == applied(other, tokens).count(token => passes(filter, token))
      - tokens.count(token => passes(filter, token))

  proof count_follows_updates(filter, trial.updates, other, tokens)
  if not trial.may_flip(filter) { return 0 }
  trial.updates.count(update => filter.matches_with(pieces.value_at(update.at), update.patch))
    - trial.updates.count(update => filter.matches(pieces.value_at(update.at)))
}

// Whether the update changes whether its piece matches.
fn flips(filter: Filter, pieces: Map<Text, Piece>, update: Update) -> Bool {
  spec tokens = tokens_of(pieces)

  claim result == (passes(filter, update.after(tokens)) != passes(filter, update.before(tokens)))

  piece = pieces.value_at(update.at)
  filter.matches_with(piece, update.patch) != filter.matches(piece)
}

// Returns the first piece that would start or stop matching after `other`. A filter only looks at
// the piece that it's testing, so those that the trial left alone needn't be compared.
fn first_flipped(
  filter: Filter,
  pieces: Map<Text, Piece>,
  trial: Trial,
  other: ProofOnly<Effect>,
) -> Text? {
  spec tokens = tokens_of(pieces)
  proved require is_keyed_by_name(pieces) and is_trial(trial, other, tokens)

  claim match result {
    some(name) => any token in tokens {
      token.name == name and changes_targeting(other, filter, token, tokens)
    }
    none => every token in tokens { not changes_targeting(other, filter, token, tokens) }
  }

  proof updates_are_the_changes(trial.updates, other, pieces)
  if not trial.may_flip(filter) { return none }
  for update in trial.updates {
    if flips(filter, pieces, update) { return pieces.value_at(update.at).name }
  }

  none
}

// Returns the attribute of the effect's first action whose amount `other` would change.
fn first_changed_amount(
  effect: Effect,
  pieces: Map<Text, Piece>,
  trial: Trial,
  other: ProofOnly<Effect>,
) -> Text? {
  spec tokens = tokens_of(pieces)
  proved require is_keyed_by_name(pieces) and is_trial(trial, other, tokens)

  claim match result {
    some(attribute) => any action in effect.actions {
      action is :number(changed, _, amount)
        and changed == attribute
        and would_change_amount(other, amount, effect.targets, tokens)
    }
    none => every action in effect.actions {
      if action is :number(_, _, amount) {
        not would_change_amount(other, amount, effect.targets, tokens)
      }
    }
  }

  for action in effect.actions {
    :number(attribute, _, amount) = action else continue
    if is_amount_changed(amount, effect.targets, pieces, trial, other) { return attribute }
  }

  none
}

// A target's own number is read from each target. Any other amount is the same for every piece.
spec fn would_change_amount(
  other: Effect,
  amount: Amount,
  targets: Filter,
  tokens: [Token],
) -> Bool {
  any token in tokens {
    changes_amount(other, amount, token, tokens) and if amount is :own(_) { passes(targets, token) }
  }
}

fn is_amount_changed(
  amount: Amount,
  targets: Filter,
  pieces: Map<Text, Piece>,
  trial: Trial,
  other: ProofOnly<Effect>,
) -> Bool {
  spec tokens = tokens_of(pieces)
  proved require is_keyed_by_name(pieces) and is_trial(trial, other, tokens)

  claim result == would_change_amount(other, amount, targets, tokens)

  proof updates_are_the_changes(trial.updates, other, pieces)
  match amount {
    :fixed(_) => false
    :own(attribute) => trial.may_change(attribute)
      and trial.updates.any(
        update => differs(update, pieces, attribute) and targets.matches(pieces.value_at(update.at))
      )
    :piece(name, attribute) => trial.may_change(attribute)
      and trial.updates.any(
        update => pieces.value_at(update.at).name == name and differs(update, pieces, attribute)
      )
    :count(filter) => count_change(filter, pieces, trial, other) != 0
  }
}

fn differs(update: Update, pieces: Map<Text, Piece>, attribute: Str) -> Bool {
  spec tokens = tokens_of(pieces)

  claim result
    == (update.after(tokens).number(attribute) != update.before(tokens).number(attribute))

  piece = pieces.value_at(update.at)
  piece.declared_number(attribute, update.patch) != piece.declared_number(attribute)
}
