// Laws about several calls on a board. This file is only here for its proofs.
import ./layers { Board, Effect }
import ./meaning { counted_down, runs_out }

// Every way to change a board.
pub type Move =
  | add_piece(Text)
  | remove_piece(Text)
  | set_number(Text, Text, Int)
  | set_words(Text, Text, List<Text>)
  | add_effect(Effect)
  | remove_effect(Text)
  | end_event(Text)

// Two equal boards get the same moves, but one has an extra effect added before them and removed
// after them, unless one of them has ended it. They end up identical either way, and `resolve`
// reads nothing but its board.
pub fn removal_leaves_no_trace(
  edit visited: Board,
  edit untouched: Board,
  visitor: Effect,
  moves: [Move],
) {
  proved require identical(visited, untouched)
  proved require every move in moves { not is_about(move, visitor.name) }

  claim identical(visited, untouched)

  visited.add_effect(visitor) catch _ { return }
  for move in moves {
    invariant differ_only_by(visited, untouched, visitor.name)

    play_on_both(edit visited, edit untouched, move, visitor.name)
  }

  visited.remove_effect(visitor.name) catch _ {}
}

// Whatever else happens, an effect stays until its source is removed or its event has ended as many
// times as it was given, and never longer.
pub fn effect_ends_on_time(edit board: Board, visitor: Effect, moves: [Move]) {
  proved require every move in moves { not is_about(move, visitor.name) }

  claim succeeds
    == (not (old board).has_effect(visitor.name)
      and board.rules.knows_effect(visitor, old board.base))
  claim if succeeds {
    board.has_effect(visitor.name) == not is_over(visitor, moves)
  }

  board.add_effect(visitor)
  for at, move in moves {
    // The prover could find this itself, but it's the reason that the law holds.
    invariant is_on_time(board, visitor, moves[..at])

    play(edit board, move, proof_only(visitor), proof_only(moves[..at]))
  }
}

spec fn times_ended(event: Str, moves: [Move]) -> Int {
  moves.count(move => move is :end_event(ended) and ended == event)
}

spec fn is_over(effect: Effect, moves: [Move]) -> Bool {
  (any move in moves { move is :remove_piece(piece) and effect.source == piece })
    or (effect.duration is some(given) and times_ended(given.event, moves) >= given.count)
}

// Whether the visitor has ended just if these moves end it, and otherwise has the rest of its time.
spec fn is_on_time(board: Board, visitor: Effect, moves: [Move]) -> Bool {
  board.has_effect(visitor.name) == not is_over(visitor, moves)
    and (if visitor.duration is some(given) { board.rules.events.has(given.event) })
    and every listed in board.effects {
      if listed.name == visitor.name {
        listed.source == visitor.source and match visitor.duration {
          some(given) => listed.duration is some(left)
            and left.event == given.event
            and left.count == given.count - times_ended(given.event, moves)
          none => listed.duration is none
        }
      }
    }
}

fn play(edit board: Board, move: Move, visitor: ProofOnly<Effect>, earlier: ProofOnly<List<Move>>) {
  proved require is_on_time(board, visitor, earlier) and not is_about(move, visitor.name)

  claim identical(board.rules, old board.rules)
  claim is_on_time(board, visitor, earlier + [move])

  match move {
    :add_piece(piece) => board.add_piece(piece) catch _ {}
    :remove_piece(piece) => board.remove_piece(piece) catch _ {}
    :set_number(piece, attribute, number) => board.set_number(piece, attribute, number) catch _ {}
    :set_words(piece, attribute, words) => board.set_words(piece, attribute, words) catch _ {}
    :add_effect(effect) => board.add_effect(effect) catch _ {}
    :remove_effect(removed) => board.remove_effect(removed) catch _ {}
    :end_event(event) => board.end_event(event) catch _ {}
  }
}

spec fn is_about(move: Move, name: Str) -> Bool {
  match move {
    :add_effect(effect) => effect.name == name
    :remove_effect(removed) => removed == name
    else => false
  }
}

spec fn differ_only_by(visited: Board, untouched: Board, name: Str) -> Bool {
  identical(visited.rules, untouched.rules)
    and identical(visited.base, untouched.base)
    and identical(visited.effects.filter(effect => effect.name != name), untouched.effects)
}

// A move that a board refuses is part of its history too, so failures are ignored.
fn play_on_both(edit visited: Board, edit untouched: Board, move: Move, name: Str) {
  claim if differ_only_by(old visited, old untouched, name) and not is_about(move, name) {
    differ_only_by(visited, untouched, name)
  }

  proof maps_go_by_entries()
  spec applies = differ_only_by(visited, untouched, name) and not is_about(move, name)
  match move {
    :add_effect(effect) => {
      prove if applies {
        visited.has_effect(effect.name) == untouched.has_effect(effect.name)
      }

      visited.add_effect(effect) catch _ {}
      untouched.add_effect(effect) catch _ {}
      prove if applies { differ_only_by(visited, untouched, name) }
    }
    :remove_effect(removed) => {
      proof removals_commute(visited.effects, name, removed)
      visited.remove_effect(removed) catch _ {}
      untouched.remove_effect(removed) catch _ {}
      prove if applies { differ_only_by(visited, untouched, name) }
    }
    :end_event(event) => {
      proof counting_down_commutes(visited.effects, name, event)
      visited.end_event(event) catch _ {}
      untouched.end_event(event) catch _ {}
    }
    :add_piece(piece) => {
      visited.add_piece(piece) catch _ {}
      untouched.add_piece(piece) catch _ {}
    }
    :remove_piece(piece) => {
      proof losing_a_source_commutes(visited.effects, name, piece)
      visited.remove_piece(piece) catch _ {}
      untouched.remove_piece(piece) catch _ {}
    }
    :set_number(piece, attribute, number) => {
      visited.set_number(piece, attribute, number) catch _ {}
      untouched.set_number(piece, attribute, number) catch _ {}
    }
    :set_words(piece, attribute, words) => {
      visited.set_words(piece, attribute, words) catch _ {}
      untouched.set_words(piece, attribute, words) catch _ {}
    }
  }
}

proof fn removals_commute(effects: [Effect], a: Str, b: Str) {
  claim identical(
    effects.filter(effect => effect.name != a).filter(effect => effect.name != b),
    effects.filter(effect => effect.name != b).filter(effect => effect.name != a),
  )
}

proof fn losing_a_source_commutes(effects: [Effect], name: Str, piece: Str) {
  claim effects.filter(effect => effect.source != piece).filter(effect => effect.name != name)
    == effects.filter(effect => effect.name != name).filter(effect => effect.source != piece)
}

spec fn after_event(effects: [Effect], event: Str) -> [Effect] {
  effects.filter(effect => not runs_out(effect, event)).map(effect => counted_down(effect, event))
}

proof fn counting_down_commutes(effects: [Effect], name: Str, event: Str) {
  claim after_event(effects, event).filter(effect => effect.name != name)
    == after_event(effects.filter(effect => effect.name != name), event)
}
