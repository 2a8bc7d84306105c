fn piece_with(name: Str, strength: Int, speed: Int, colors: List<Text>) -> Piece {
  Piece {
    name,
    attributes: Map.of_pairs([
      ("strength", :number(strength)),
      ("speed", :number(speed)),
      ("color", :words(colors)),
    ]),
  }
}

fn sample_pieces() -> Map<Text, Piece> {
  Map.of_pairs([
    ("knight", piece_with("knight", 3, 2, ["white"])),
    ("dragon", piece_with("dragon", 5, 4, ["black", "red"])),
  ])
}

fn outcome_of(targets: Filter, actions: List<Action>) -> List<Piece> {
  outcome = Effect { name: "spell", layer: "any", targets, actions }.outcome(sample_pieces())
  if outcome.failure is some(failure) { fail failure }
  outcome.updates.map(update => {
    var piece = copy sample_pieces().value_at(update.at)
    piece.apply(update.patch)
    piece
  })
}

fn matching(filter: Filter) -> Text {
  sample_pieces().filter((_, piece) => filter.matches(piece)).keys().join(" ")
}

test matching {
  :every_piece                                      => "knight dragon"
  :named("knight")                                  => "knight"
  :has("color", "red")                              => "dragon"
  :unless(:has("color", "red"))                     => "knight"
  :compare("strength", :below, 5)                   => "knight"
  :compare("strength", :at_most, 3)                 => "knight"
  :compare("strength", :equal, 5)                   => "dragon"
  :compare("strength", :not_equal, 5)               => "knight"
  :compare("strength", :at_least, 5)                => "dragon"
  :compare("strength", :above, 3)                   => "dragon"
  :all_of([:named("knight"), :has("color", "red")]) => ""
  :any_of([:named("knight"), :has("color", "red")]) => "knight dragon"
  :all_of([])                                       => "knight dragon"
  :any_of([])                                       => ""
}

test "arithmetic is exact, or else fails" {
  expect Arithmetic.set.apply(7, 2) == 2 and Arithmetic.add.apply(7, 2) == 9
  expect Arithmetic.subtract.apply(7, 9) == -2 and Arithmetic.multiply.apply(7, 2) == 14
  expect Arithmetic.divide.apply(7, 2) == 3 and Arithmetic.divide.apply(-7, 2) == -4
  expect Arithmetic.add.apply(Int.max_value(), 1) fails :overflow
  expect Arithmetic.subtract.apply(Int.min_value(), 1) fails :overflow
  expect Arithmetic.multiply.apply(1 << 62, 2) fails :overflow
  expect Arithmetic.divide.apply(Int.min_value(), -1) fails :overflow
  expect outcome_of(:every_piece, [:number("speed", :divide, :fixed(0))]) fails Unresolvable {
    effect: "spell",
    piece: "knight",
    attribute: "speed",
    fault: :division_by_zero,
  }
}

test "words are set, added and removed" {
  expect WordChange.set.apply(["red"], ["white", "blue"]) == :words(["blue", "white"])
  expect WordChange.add.apply(["red"], ["red", "blue"]) == :words(["blue", "red"])
  expect WordChange.remove.apply(["blue", "red"], ["red", "green"]) == :words(["blue"])
}

test "an effect reads all its amounts before it changes anything" {
  swap: List<Action> = [
    :number("strength", :set, :own("speed")),
    :number("speed", :set, :own("strength")),
  ]

  expect outcome_of(:named("knight"), swap) == [piece_with("knight", 2, 3, ["white"])]

  gains = outcome_of(:every_piece, [:number("strength", :add, :piece("knight", "strength"))])
  expect gains.filter_map(piece => piece.number("strength")) == [6, 8]

  weak: Filter = :compare("strength", :below, 6)
  counted = outcome_of(:every_piece, [:number("strength", :multiply, :count(weak))])
  expect counted.filter_map(piece => piece.number("strength")) == [6, 10]
}

test "an action that reads a missing piece is skipped, and the others aren't" {
  actions: List<Action> = [
    :number("strength", :set, :piece("ghost", "strength")),
    :number("speed", :add, :fixed(1)),
  ]

  expect outcome_of(:named("knight"), actions) == [piece_with("knight", 3, 3, ["white"])]
}

test "a piece that ends up the same isn't part of the outcome" {
  outcome = outcome_of(:every_piece, [:words("color", :add, ["red"])])
  expect outcome == [piece_with("knight", 3, 2, ["red", "white"])]
}
