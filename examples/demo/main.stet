// Uses the library as a game would.
import layers { Board, Effect, Rules }

fn main() {
  var board = Board(Rules { layers: ["boosts"], numbers: ["strength"], words: ["color"] })
  board.add_piece("knight")
  board.set_number("knight", "strength", 3)

  board.add_effect(Effect {
    name: "banner",
    layer: "boosts",
    targets: :has("color", "red"),
    actions: [:number("strength", :add, :fixed(1))],
  })

  board.add_effect(Effect {
    name: "dye",
    layer: "boosts",
    targets: :named("knight"),
    actions: [:words("color", :set, ["red"])],
  })

  print_strength(board)  // 4, since the banner waits for the dye
  board.remove_effect("dye")
  print_strength(board)  // 3
}

fn print_strength(board: Board) {
  if board.resolve().number("knight", "strength") is some(strength) { Console.print("{strength}") }
}
