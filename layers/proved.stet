// Laws about several calls on a board. This file is only here for its proofs.
import ./layers { Board, Effect }
import ./meaning { counted_down, runs_out }

// Every way to change a board.
pub type Move =
  | add_piece(Text)
  | remove_piece(Text)
  | set_number(Text, Text, Int)
  | set_words(Text, Text, List<Text>)
  | add_effect(Effect)
  | remove_effect(Text)
  | end_event(Text)

// Two equal boards get the same moves, but one has an extra effect added before them and removed
// after them, unless one of them has ended it. They end up identical either way, and `resolve`
// reads nothing but its board.
pub fn removal_leaves_no_trace(
  edit visited: Board,
  edit untouched: Board,
  visitor: Effect,
  moves: [Move],
) {
  proved require identical(visited, untouched)
  proved require every move in moves { not is_about(move, visitor.name) }

  claim identical(visited, untouched)

  visited.add_effect(visitor) catch _ { return }
  for move in moves {
    invariant differ_only_by(visited, untouched, visitor.name)

    play_on_both(edit visited, edit untouched, move, visitor.name)
  }

  visited.remove_effect(visitor.name) catch _ {}
}

spec fn is_about(move: Move, name: Str) -> Bool {
  match move {
    :add_effect(effect) => effect.name == name
    :remove_effect(removed) => removed == name
    else => false
  }
}

spec fn differ_only_by(visited: Board, untouched: Board, name: Str) -> Bool {
  identical(visited.rules, untouched.rules)
    and identical(visited.base, untouched.base)
    and identical(visited.effects.filter(effect => effect.name != name), untouched.effects)
}

// A move that a board refuses is part of its history too, so failures are ignored.
fn play_on_both(edit visited: Board, edit untouched: Board, move: Move, name: Str) {
  claim if differ_only_by(old visited, old untouched, name) and not is_about(move, name) {
    differ_only_by(visited, untouched, name)
  }

  proof maps_go_by_entries()
  spec applies = differ_only_by(visited, untouched, name) and not is_about(move, name)
  match move {
    :add_effect(effect) => {
      prove if applies {
        visited.has_effect(effect.name) == untouched.has_effect(effect.name)
      }

      visited.add_effect(effect) catch _ {}
      untouched.add_effect(effect) catch _ {}
      prove if applies { differ_only_by(visited, untouched, name) }
    }
    :remove_effect(removed) => {
      proof removals_commute(visited.effects, name, removed)
      visited.remove_effect(removed) catch _ {}
      untouched.remove_effect(removed) catch _ {}
      prove if applies { differ_only_by(visited, untouched, name) }
    }
    :end_event(event) => {
      proof counting_down_commutes(visited.effects, name, event)
      visited.end_event(event) catch _ {}
      untouched.end_event(event) catch _ {}
    }
    :add_piece(piece) => {
      visited.add_piece(piece) catch _ {}
      untouched.add_piece(piece) catch _ {}
    }
    :remove_piece(piece) => {
      proof losing_a_source_commutes(visited.effects, name, piece)
      visited.remove_piece(piece) catch _ {}
      untouched.remove_piece(piece) catch _ {}
    }
    :set_number(piece, attribute, number) => {
      visited.set_number(piece, attribute, number) catch _ {}
      untouched.set_number(piece, attribute, number) catch _ {}
    }
    :set_words(piece, attribute, words) => {
      visited.set_words(piece, attribute, words) catch _ {}
      untouched.set_words(piece, attribute, words) catch _ {}
    }
  }
}

proof fn removals_commute(effects: [Effect], a: Str, b: Str) {
  claim identical(
    effects.filter(effect => effect.name != a).filter(effect => effect.name != b),
    effects.filter(effect => effect.name != b).filter(effect => effect.name != a),
  )
}

proof fn losing_a_source_commutes(effects: [Effect], name: Str, piece: Str) {
  claim effects.filter(effect => effect.source != piece).filter(effect => effect.name != name)
    == effects.filter(effect => effect.name != name).filter(effect => effect.source != piece)
}

spec fn after_event(effects: [Effect], event: Str) -> [Effect] {
  effects.filter(effect => not runs_out(effect, event)).map(effect => counted_down(effect, event))
}

proof fn counting_down_commutes(effects: [Effect], name: Str, event: Str) {
  claim after_event(effects, event).filter(effect => effect.name != name)
    == after_event(effects.filter(effect => effect.name != name), event)
}
