// What makes an explanation true and complete, stated for claims.
import ./effect { Effect }
import ./meaning { Content, Token, after_effect, content_of }
import ./resolution { Change }

// A Change as the claims see it.
internal spec data Difference { piece: Text, attribute: Text, before: Content?, after: Content }

internal spec fn difference_of(change: Change) -> Difference {
  Difference {
    piece: change.piece,
    attribute: change.attribute,
    before: content_of(change.before),
    after: content_of(change.after),
  }
}

internal spec fn differences(before: Token, after: Token) -> [Difference] {
  after.slots.filter(slot => before.content(slot.attribute) != slot.content).map(slot => {
    Difference {
      piece: before.name,
      attribute: slot.attribute,
      before: before.content(slot.attribute),
      after: slot.content,
    }
  })
}

// Whether the changes list each value that the effect changes, from what and to what, and no other.
internal spec fn are_changes_of(changes: [Change], effect: Effect, tokens: [Token]) -> Bool {
  changes.map(change => difference_of(change))
    == tokens.flat_map(token => differences(token, after_effect(effect, token, tokens)))
}
