// A white knight of strength 3, and a red dragon of strength 5.
fn sample_board() -> Board {
  var board =
    Board.new(Rules { layers: ["early", "late"], numbers: ["strength", "speed"], words: ["color"] })

  for (name, strength, color) in [("knight", 3, "white"), ("dragon", 5, "red")] {
    board.add_piece(name)
    board.set_number(name, "strength", strength)
    board.set_words(name, "color", [color])
  }

  board
}

test "a piece has every attribute, and keeps its words sorted" {
  var board = sample_board()
  board.set_words("knight", "color", ["white", "blue", "white"])
  knight = board.base["knight"]
  expect knight.number("strength") == 3 and knight.number("speed") == 0
  expect knight.attributes["color"] == :words(["blue", "white"])
  expect knight.number("color") is none and knight.words("luck") is none
}

test "removing a piece keeps the others in order" {
  var board = sample_board()
  board.add_piece("pawn")
  board.remove_piece("knight")
  expect board.base.keys() == ["dragon", "pawn"]
}

test "rules can't use a name twice" {
  expect Board.new(Rules { layers: ["a", "b", "a"] }) fails :duplicate(:layer, "a")
  expect Board.new(Rules { numbers: ["a"], words: ["a"] }) fails :duplicate(:attribute, "a")
  expect Board.new(Rules { layers: ["color"], words: ["color"] }) succeeds
}

test "a change to the pieces is refused if a name is wrong" {
  var board = sample_board()
  expect board.add_piece("knight") fails :duplicate(:piece, "knight")
  expect board.remove_piece("ghost") fails :unknown(:piece, "ghost")
  expect board.set_number("ghost", "strength", 1) fails :unknown(:piece, "ghost")
  expect board.set_words("ghost", "color", []) fails :unknown(:piece, "ghost")
  expect board.set_number("knight", "color", 1) fails :unknown(:number, "color")
  expect board.set_words("knight", "strength", []) fails :unknown(:words, "strength")
  expect board == sample_board()
}
