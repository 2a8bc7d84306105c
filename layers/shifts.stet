// Sums up how an effect would change each attribute, whichever pieces that's on. This rules out
// most filters at a glance, where testing every changed piece for every waiter would take minutes.
import ./effect { Comparison, Filter, Update }
import ./meaning { Token, content_of, passes, token_of, tokens_of }
import ./piece { Patch, Piece, patched, patched_content }

internal type Shifts {
  moves: Map<Text, Moves> = Map(),        // for each number attribute
  toggled: Map<Text, Set<Text>> = Map(),  // the words that some piece would gain or lose
}

data Move { from: Int, to: Int }

// The bounds save looking through the list for a limit that's nowhere near.
type Moves { list: List<Move>, low: Int, high: Int }
  claim every move in @list { @low <= move.from <= @high and @low <= move.to <= @high }

spec fn Shifts.has_move(self, attribute: Str, from: Int, to: Int) -> Bool {
  from == to
    or (@moves.get(attribute) is some(moves)
      and any move in moves.list { move.from == from and move.to == to })
}

spec fn Shifts.has_word(self, attribute: Str, word: Str) -> Bool {
  @toggled.get(attribute) is some(words) and words.has(word)
}

// Whether this has each difference between two versions of a piece.
internal spec fn Shifts.cover(self, before: Token, after: Token) -> Bool {
  before.name == after.name and every attribute: Text { @cover_attribute(attribute, before, after) }
}

spec fn Shifts.cover_attribute(self, attribute: Str, before: Token, after: Token) -> Bool {
  @has_move(attribute, before.number(attribute), after.number(attribute)) and every word: Text {
    before.words(attribute).has(word) == after.words(attribute).has(word)
      or @has_word(attribute, word)
  }
}

internal spec fn Shifts.cover_all(self, updates: [Update], tokens: [Token]) -> Bool {
  every update in updates { @cover(update.before(tokens), update.after(tokens)) }
}

spec fn Shifts.include(self, earlier: Shifts) -> Bool {
  every attribute: Text {
    (every from: Int {
      every to: Int {
        if earlier.has_move(attribute, from, to) { @has_move(attribute, from, to) }
      }
    })
      and every word: Text {
        if earlier.has_word(attribute, word) { @has_word(attribute, word) }
      }
  }
}

internal fn Shifts.of(updates: [Update], pieces: Map<Text, Piece>) -> Shifts {
  spec tokens = tokens_of(pieces)

  claim result.cover_all(updates, tokens)

  var shifts = Shifts {}
  for done, update in updates {
    invariant shifts.cover_all(updates[..done], tokens)

    shifts.add_patch(pieces.value_at(update.at), update.patch)
  }

  shifts
}

fn Shifts.add_patch(edit self, piece: Piece, patch: Patch) {
  spec before = token_of(piece)
  spec after = patched(before, patch)

  claim @include(old self) and @cover(before, after)

  for attribute, value in patch {
    invariant @include(old self)
    invariant every done: Text {
      if patch.has(done) and not _rest.has(done) { @cover_attribute(done, before, after) }
    }

    own = piece.attributes[attribute]
    prove before.content(attribute) == content_of(own)
    proof patched_content(before, patch, attribute)
    match (own, value) {
      (:number(from), :number(to)) => @add_move(attribute, from, to)
      (:words(had), :words(has)) => @add_words(attribute, had, has)
      else => panic("an attribute always holds the kind of value that was declared")
    }
  }

  prove every attribute: Text { @cover_attribute(attribute, before, after) } by {
    patched_content(before, patch, attribute)
  }
}

fn Shifts.add_move(edit self, attribute: Str, from: Int, to: Int) {
  claim @include(old self) and @has_move(attribute, from, to)

  if from == to { return }
  @moves.get_or_insert(attribute, Moves { list: [], low: from, high: from }).add(Move { from, to })
}

fn Moves.add(edit self, move: Move) {
  claim @list.has(move) and every earlier in old @list { @list.has(earlier) }

  if @list.last() == move { return }  // Pieces are often alike.
  @low = min(@low, min(move.from, move.to))
  @high = max(@high, max(move.from, move.to))
  @list.push(move)
}

fn Moves.cross(self, comparison: Comparison, limit: Int) -> Bool {
  claim result == any move in @list {
    comparison.holds(move.from, limit) != comparison.holds(move.to, limit)
  }

  @low <= limit <= @high
    and @list.any(move => comparison.holds(move.from, limit) != comparison.holds(move.to, limit))
}

fn Shifts.add_words(edit self, attribute: Str, had: [Text], has: [Text]) {
  claim @include(old self)
  claim every word: Text { had.has(word) == has.has(word) or @has_word(attribute, word) }

  add_unshared(edit @toggled.get_or_insert(attribute, Set()), had, has)
}

// Adds the words that are in only one of two sorted lists.
fn add_unshared(edit words: Set<Text>, left: [Text], right: [Text]) {
  claim every word: Text {
    if (old words).has(word) or left.has(word) != right.has(word) { words.has(word) }
  }

  var i = 0, j = 0
  while i < left.size or j < right.size {
    decreases left.size + right.size - i - j
    invariant 0 <= i <= left.size and 0 <= j <= right.size
    invariant every word: Text {
      if (old words).has(word) or left[..i].has(word) != right[..j].has(word) { words.has(word) }
    }

    if i < left.size and j < right.size and left[i] == right[j] {
      i += 1
      j += 1
    } else if j == right.size or (i < left.size and left[i] < right[j]) {
      words.add(left[i])
      i += 1
    } else {
      words.add(right[j])
      j += 1
    }
  }
}

// This is only false if the number stays as it is on every piece.
internal fn Shifts.may_change(self, attribute: Str) -> Bool {
  claim result or every before: Token {
    every after: Token {
      if @cover(before, after) { before.number(attribute) == after.number(attribute) }
    }
  }

  @moves.has(attribute)
}

// This is only false if no piece would start or stop matching.
internal fn Shifts.may_flip(self, filter: Filter) -> Bool {
  claim result or every before: Token {
    every after: Token {
      if @cover(before, after) { passes(filter, before) == passes(filter, after) }
    }
  }

  match filter {
    :every_piece | :named(_) => false
    :has(attribute, word) => @toggled.get(attribute) is some(words) and words.has(word)
    :compare(attribute, comparison, limit) =>
      @moves.get(attribute) is some(moves) and moves.cross(comparison, limit)
    :unless(inner) => @may_flip(inner)
    :all_of(filters) | :any_of(filters) => filters.any(inner => @may_flip(inner))
  }
}
