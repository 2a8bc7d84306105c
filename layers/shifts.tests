import ./effect { Action, Effect }
import ./piece { Value }

// What these actions would do to an ant whose n is 1, and a bee whose n is 10. Both are blue and
// red.
fn shifts_of(actions: List<Action>) -> Shifts {
  var pieces = Map<Text, Piece>()
  for (name, n) in [("ant", 1), ("bee", 10)] {
    attributes: Map<Text, Value> =
      Map.of_pairs([("n", :number(n)), ("color", :words(["blue", "red"]))])
    pieces[name] = Piece { name, attributes }
  }

  effect = Effect { name: "spell", layer: "any", targets: :every_piece, actions }
  Shifts.of(effect.outcome(pieces).updates, pieces)
}

test "a comparison may flip just if some piece's number crosses its limit" {
  shifts = shifts_of([:number("n", :add, :fixed(2))])
  flipped = List.filled_by(15, n => n).filter(n => shifts.may_flip(:compare("n", :above, n)))
  expect flipped == [1, 2, 10, 11]
  expect not shifts.may_flip(:compare("n", :equal, 2))
}

test "a word may flip just if some piece gains or loses it" {
  shifts = shifts_of([:words("color", :set, ["green", "red", "white"])])
  words = ["black", "blue", "green", "red", "white"]
  expect words.filter(word => shifts.may_flip(:has("color", word))) == ["blue", "green", "white"]
  expect shifts.may_flip(:all_of([:named("ant"), :unless(:has("color", "blue"))]))
}

test "a number that ends up as it was hasn't changed" {
  shifts = shifts_of([:number("n", :multiply, :fixed(1)), :words("color", :add, ["green"])])
  expect not shifts.may_change("n")
}
