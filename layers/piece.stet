// A game piece and the values of its attributes.
import ./meaning { as_set, token_of }

// Words are sorted and never repeated, so equal sets of words are equal lists.
pub type Value = number(Int) | words(List<Text>)

Value is Shown {
  fn text(self) -> Text {
    match self {
      :number(number) => "{number}"
      :words(words) => if words.is_empty() { "(none)" } else { words.join(" ") }
    }
  }
}

pub fn Value.of_words(take words: List<Text>) -> Value {
  claim result is :words(stored) and stored == as_set(words)

  words.sort()
  words.dedup()
  proof same_members_sorted(words, as_set(old words), (a, b) => a < b)
  :words(words)
}

// A piece has every attribute that its board's Rules declare, with the numbers first.
pub data Piece { name: Text, attributes: Map<Text, Value> }

// Returns none if there's no such number attribute.
pub fn Piece.number(self, attribute: Str) -> Int? {
  :number(number) = try @attributes.get(attribute) else return none
  number
}

// Returns none if there's no such word attribute.
pub fn Piece.words(self, attribute: Str) -> [Text]? {
  :words(words) = try @attributes.get(attribute) else return none
  words
}

internal fn Piece.declared_number(self, attribute: Str) -> Int {
  claim result == token_of(self).number(attribute)

  @number(attribute) else panic("a board only accepts effects whose attributes are declared")
}

internal fn Piece.declared_words(self, attribute: Str) -> [Text] {
  claim result == token_of(self).words(attribute)

  @words(attribute) else panic("a board only accepts effects whose attributes are declared")
}
