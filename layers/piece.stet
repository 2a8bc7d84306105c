// A game piece and the values of its attributes.
import ./meaning { Slot, Token, as_set, content_of, token_of }

// Words are sorted and never repeated, so equal sets of words are equal lists.
pub type Value = number(Int) | words(List<Text>)

Value is Shown {
  fn text(self) -> Text {
    match self {
      :number(number) => "{number}"
      :words(words) => if words.is_empty() { "(none)" } else { words.join(" ") }
    }
  }
}

pub fn Value.of_words(take words: List<Text>) -> Value {
  claim result is :words(stored) and stored == as_set(words)

  words.sort()
  words.dedup()
  proof same_members_sorted(words, as_set(old words), (a, b) => a < b)
  :words(words)
}

// A piece has every attribute that its board's Rules declare, with the numbers first.
pub data Piece { name: Text, attributes: Map<Text, Value> }

// Returns none if there's no such number attribute.
pub fn Piece.number(self, attribute: Str) -> Int? {
  :number(number) = try @attributes.get(attribute) else return none
  number
}

// Returns none if there's no such word attribute.
pub fn Piece.words(self, attribute: Str) -> [Text]? {
  :words(words) = try @attributes.get(attribute) else return none
  words
}

// New values for some of a piece's attributes. Trying an effect only makes these, and never copies
// a piece, so its cost doesn't depend on the attributes that it leaves alone.
internal type Patch = Map<Text, Value>

internal const no_patch: Patch = Map()

internal spec fn patched(token: Token, patch: Patch) -> Token {
  slots = token.slots.map(slot => {
    if patch.get(slot.attribute) is some(value) {
      Slot { ..slot, content: content_of(value) }
    } else {
      slot
    }
  })

  Token { name: token.name, slots }
}

internal fn Piece.declared_number(self, attribute: Str, patch: Patch = no_patch) -> Int {
  claim result == patched(token_of(self), patch).number(attribute)
  claim if not patch.has(attribute) { result == token_of(self).number(attribute) }

  some(:number(number)) = @value_with(attribute, patch)
    else panic("a board only accepts effects whose attributes are declared")
  number
}

internal fn Piece.declared_words(self, attribute: Str, patch: Patch = no_patch) -> [Text] {
  claim result == patched(token_of(self), patch).words(attribute)
  claim if not patch.has(attribute) { result == token_of(self).words(attribute) }

  some(:words(words)) = @value_with(attribute, patch)
    else panic("a board only accepts effects whose attributes are declared")
  words
}

fn Piece.value_with(self, attribute: Str, patch: Patch) -> read Value? {
  claim if result is some(value) {
    patched(token_of(self), patch).content(attribute) == content_of(value)
      and (patch.has(attribute) or token_of(self).content(attribute) == content_of(value))
  }

  own = try @attributes.get(attribute)
  prove token_of(self).content(attribute) == content_of(own)
  proof patched_content(token_of(self), patch, attribute)

  // Most reads have no patch, and this saves them a second lookup.
  if patch.is_empty() { own } else { patch.get(attribute) else own }
}

internal fn Piece.is_changed_by(self, patch: Patch) -> Bool {
  claim result == (patched(token_of(self), patch) != token_of(self))

  for attribute, value in patch {
    if @attributes[attribute] != value {
      prove token_of(self).content(attribute) == content_of(@attributes[attribute])
      proof patched_content(token_of(self), patch, attribute)
      return true
    }
  }

  false
}

// Returns the positions of the attributes that the patch has, in order.
internal fn Piece.positions_in(self, patch: Patch) -> List<Int> {
  claim every at in result {
    0 <= at < @attributes.size and patch.has(@attributes.key_at(at))
  }

  claim every at in 0..@attributes.size {
    if patch.has(@attributes.key_at(at)) { result.has(at) }
  }

  claim every b in 0..result.size {
    every a in 0..b { result[a] < result[b] }
  }

  var positions = patch.filter_map((attribute, _) => @attributes.position(attribute))
  positions.sort()
  positions
}

internal fn Piece.apply(edit self, patch: Patch) {
  claim @name == old @name and token_of(self) == patched(token_of(old self), patch)

  for attribute, value in patch {
    invariant @name == old @name and @attributes.keys() == (old @attributes).keys()
    invariant every at in 0..@attributes.size {
      key = @attributes.key_at(at)
      @attributes.value_at(at)
        == if patch.has(key) and not _rest.has(key) {
          patch[key]
        } else {
          (old @attributes).value_at(at)
        }
    }

    edit stored = @attributes[attribute]
    stored = value
  }
}

internal proof fn patched_content(token: Token, patch: Patch, attribute: Str) {
  claim patched(token, patch).content(attribute)
    == if token.content(attribute) is not none and patch.get(attribute) is some(value) {
      some(content_of(value))
    } else {
      token.content(attribute)
    }
}
