import layers { Change, Countdown, Rules }

test "a wait says who waited, and why" {
  expect describe_wait("a", Wait { waiter: "a", awaited: "c", reason: :changes_targets("pawn") })
    == "waited for c, which would change whether it applies to pawn"
  expect describe_wait("a", Wait { waiter: "b", awaited: "c", reason: :changes_amount("speed") })
    == "waited for c, which would change what b (in its loop) does to speed"
  expect describe_wait("a", Wait { waiter: "a", awaited: "c", reason: :older_in_loop })
    == "waited for c, which is older, and shares a loop with it"
}

test "a step lists its loop, and only the chosen pieces' changes" {
  change = Change {
    piece: "pawn",
    attribute: "color",
    before: :words([]),
    after: :words(["a", "b"]),
  }

  step = Step { effect: "x", waits: [], loops: [["y", "z"]], changes: [change] }
  expect describe_step(step, Set<Text>.of(["pawn"]))
    == ["is in a loop with y, z, so they go oldest first", "pawn: color (none) -> a b"]
  expect describe_step(Step { ..step, loops: [] }, Set()) == ["changes only other pieces"]
  expect describe_step(Step { ..step, loops: [], changes: [] }, Set()) == ["changes nothing"]
}

test "a step prints all its waits and all its changes, in order" {
  waits = List.filled_by(6, at => Wait { waiter: "y", awaited: "e{at}", reason: :older_in_loop })
  changes = List.filled_by(6, at => {
    Change { piece: "pawn", attribute: "n{at}", before: :number(0), after: :number(1) }
  })

  step = Step { effect: "x", waits, loops: [], changes }
  expect describe_step(step, Set<Text>.of(["pawn"]))
    == List.filled_by(6, at => "waited for e{at}, which is older, and shares a loop with y")
      + List.filled_by(6, at => "pawn: n{at} 0 -> 1")
}

test "an effect's line gives its group, its source and what's left of its duration" {
  step = Step { effect: "aura", waits: [], loops: [], changes: [] }
  expect describe_effect(step) == "aura"
  expect describe_effect(Step { ..step, source: "king" }) == "aura (from king)"

  duration = Countdown { count: 2, event: "turn" }
  expect describe_effect(Step { ..step, duration }) == "aura (for 2 turn)"
  expect describe_effect(Step { ..step, source: "king", duration })
    == "aura (from king, for 2 turn)"
  expect describe_effect(Step { ..step, group: "mood" }) == "aura (as mood)"
  expect describe_effect(Step { ..step, group: "mood", source: "king", duration })
    == "aura (as mood, from king, for 2 turn)"
}

test "a layer with no effects is left out" {
  var board = Board(Rules { layers: ["unused"] })
  board.add_piece("pawn")
  expect explain(board, board.resolve(), Set.of(board.base.keys()))
    == ["  base", "    pawn", "  result", "    pawn"]
}
