// Why looking at just a trial's updates loses nothing.
part of dependency

// Each update is of one of the pieces, and any other token stays as it is.
proof fn updates_are_the_changes(updates: [Update], other: Effect, pieces: Map<Text, Piece>) {
  spec tokens = tokens_of(pieces)

  require is_outcome(updates, other, tokens)

  claim every update in updates {
    update.at < pieces.size
      and update.before(tokens) == token_of(pieces.value_at(update.at))
      and tokens.has(update.before(tokens))
  }

  claim every token in tokens {
    after_effect(other, token, tokens) == token
      or any update in updates { update.before(tokens) == token }
  }
}

// A count moves by as much as it does among the updated pieces.
proof fn count_follows_updates(filter: Filter, updates: [Update], other: Effect, tokens: [Token]) {
  require is_outcome(updates, other, tokens)

  claim applied(other, tokens).count(token => passes(filter, token))
      - tokens.count(token => passes(filter, token))
    == updates.count(update => passes(filter, update.after(tokens)))
      - updates.count(update => passes(filter, update.before(tokens)))

  changed = tokens.filter(token => after_effect(other, token, tokens) != token)
  prove changed.size == updates.size
  prove every at, update in updates { update.before(tokens) == changed[at] }
  prove every at, update in updates {
    update.after(tokens) == after_effect(other, changed[at], tokens)
  }

  prove updates.count(update => passes(filter, update.after(tokens)))
    == changed.count(token => passes(filter, after_effect(other, token, tokens)))
  prove updates.count(update => passes(filter, update.before(tokens)))
    == changed.count(token => passes(filter, token))
}
