// The answer that a board gives: each piece as it is now, and how it got that way.
import ./piece { Piece, Value }

pub data Resolution {
  pieces: Map<Text, Piece>,  // by name, with every effect applied
  layers: List<Layer>,       // in the order that they applied
}

pub data Layer { name: Text, steps: List<Step> }

// One effect's turn.
pub data Step { effect: Text, changes: List<Change> }

pub data Change { piece: Text, attribute: Text, before: Value, after: Value }

// Returns none if there's no such piece or number attribute.
pub fn Resolution.number(self, piece: Str, attribute: Str) -> Int? {
  (try @pieces.get(piece)).number(attribute)
}

// Returns none if there's no such piece or word attribute.
pub fn Resolution.words(self, piece: Str, attribute: Str) -> [Text]? {
  (try @pieces.get(piece)).words(attribute)
}
