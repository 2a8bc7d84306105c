// The answer that a board gives: each piece as it is now, and how it got that way.
import ./effect { Countdown }
import ./piece { Piece, Value }

pub data Resolution {
  pieces: Map<Text, Piece>,  // by name, with every effect applied
  layers: List<Layer>,       // in the order that they applied
}

pub data Layer { name: Text, steps: List<Step> }

// One effect's turn.
pub data Step {
  effect: Text,
  waits: List<Wait>,  // why younger effects went first, if any did

  // Its loops, in the order that they started. Each lists the other effects in it, oldest first.
  loops: List<List<Text>>,

  changes: List<Change>,
  source: Text? = none,
  duration: Countdown? = none,  // what's left of it
  is_off: Bool = false,         // Its condition didn't hold at its turn.
  group: Text? = none,
}

// `waiter` had to wait for `awaited`. The waiter is the step's own effect, or another that was in a
// loop with it at the time, since a loop waits as a whole until it starts.
pub data Wait { waiter: Text, awaited: Text, reason: Reason }

pub type Reason =
  | changes_targets(piece: Text)     // It would change whether the waiter applies to this piece.
  | changes_amount(attribute: Text)  // It would change the waiter's amount for this attribute.
  | older_in_loop                    // The two were in a loop, and it's the older.

pub data Change { piece: Text, attribute: Text, before: Value, after: Value }

// Returns none if there's no such piece or number attribute.
pub fn Resolution.number(self, piece: Str, attribute: Str) -> Int? {
  (try @pieces.get(piece)).number(attribute)
}

// Returns none if there's no such piece or word attribute.
pub fn Resolution.words(self, piece: Str, attribute: Str) -> [Text]? {
  (try @pieces.get(piece)).words(attribute)
}
