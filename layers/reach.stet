// Which pieces a filter could ever match, going by their names alone.
import ./effect { Filter }
import ./meaning { Token, is_keyed_by_name, passes, tokens_of }
import ./piece { Piece }

// This is only false if the names in the filter rule the piece out.
internal spec fn may_match(filter: Filter, name: Str) -> Bool {
  match filter {
    :every_piece | :has(_, _) | :compare(_, _, _) | :unless(_) => true
    :named(only) => only == name
    :all_of(filters) => every inner in filters { may_match(inner, name) }
    :any_of(filters) => any inner in filters { may_match(inner, name) }
  }
}

internal proof fn match_is_in_reach(filter: Filter, token: Token) {
  claim if passes(filter, token) { may_match(filter, token.name) }

  if filter is :all_of(filters) | :any_of(filters) {
    prove every inner in filters {
      if passes(inner, token) { may_match(inner, token.name) }
    } by {
      match_is_in_reach(inner, token)
    }
  }
}

internal type Reach = any_piece | only(Set<Text>)

internal spec fn Reach.has(self, name: Str) -> Bool {
  match self {
    :any_piece => true
    :only(names) => names.has(name)
  }
}

internal fn Reach.of(filter: Filter) -> Reach {
  claim every name: Text { result.has(name) == may_match(filter, name) }

  match filter {
    :every_piece | :has(_, _) | :compare(_, _, _) | :unless(_) => :any_piece
    :named(name) => :only(Set<Text>.of([name]))
    :all_of(filters) => {
      var reach = Reach.any_piece
      for inner in filters { reach = reach.intersection(Reach.of(inner)) }
      reach
    }
    :any_of(filters) => {
      var reach = Reach.only(Set())
      for inner in filters { reach = reach.union(Reach.of(inner)) }
      reach
    }
  }
}

internal fn Reach.union(take self, other: Reach) -> Reach {
  claim every name: Text {
    result.has(name) == ((old self).has(name) or other.has(name))
  }

  :only(more) = other else return :any_piece
  :only(names) = take self else return :any_piece
  :only(names.union(more))
}

fn Reach.intersection(self, other: Reach) -> Reach {
  claim every name: Text { result.has(name) == (@has(name) and other.has(name)) }

  :only(names) = self else return other
  :only(others) = other else return self
  :only(names.intersection(others))
}

internal fn Reach.overlaps(self, other: Reach) -> Bool {
  claim result == any name: Text { @has(name) and other.has(name) }

  match (self, other) {
    (:any_piece, :any_piece) => true
    (:any_piece, :only(names)) | (:only(names), :any_piece) => not names.is_empty()
    (:only(names), :only(others)) => names.has_any(others)
  }
}

// Finds which of a list of reaches have a piece, without looking at them all.
internal type ReachIndex { by_name: Map<Text, List<Size>>, everywhere: List<Size> }

internal spec fn ReachIndex.has(self, at: Int, name: Str) -> Bool {
  @everywhere.has(at) or (@by_name.get(name) is some(listed) and listed.has(at))
}

internal fn ReachIndex.new() -> ReachIndex { ReachIndex { by_name: Map(), everywhere: [] } }

internal fn ReachIndex.add(edit self, at: Size, reach: Reach) {
  claim every other: Size {
    every name: Text {
      @has(other, name) == ((old self).has(other, name) or (other == at and reach.has(name)))
    }
  }

  match reach {
    :any_piece => @everywhere.push(at)
    :only(names) => for name in names {
      invariant every other: Size {
        every done: Text {
          @has(other, done)
            == ((old self).has(other, done)
              or (other == at and names.has(done) and not _rest.has(done)))
        }
      }

      @by_name.get_or_insert(name, []).push(at)
    }
  }
}

// Returns all that may overlap this reach, in any order and perhaps with repeats, unless there are
// more than `limit`.
internal fn ReachIndex.near(self, reach: Reach, limit: Size) -> List<Size>? {
  claim if result is some(found) {
    every at: Size {
      every name: Text {
        if reach.has(name) and @has(at, name) { found.has(at) }
      }
    }
  }

  :only(names) = reach else return none
  var found = @everywhere
  for name in names {
    invariant every at in @everywhere { found.has(at) }
    invariant every at: Size {
      every done: Text {
        if names.has(done) and not _rest.has(done) and @has(at, done) { found.has(at) }
      }
    }

    if @by_name.get(name) is some(listed) { found.extend(listed) }
    if found.size > limit { return none }
  }

  found
}

// The pieces at the positions `from..to`.
internal data Span { from: Size, to: Size }

// Returns a span that has every piece that the filter may match, so that an effect that names its
// piece needn't visit the others.
internal fn Span.of(filter: Filter, pieces: Map<Text, Piece>) -> Span {
  proved require is_keyed_by_name(pieces)

  claim result.from <= result.to <= pieces.size
  claim every at, token in tokens_of(pieces) {
    if may_match(filter, token.name) { result.from <= at < result.to }
  }

  claim every at, token in tokens_of(pieces) {
    if passes(filter, token) { result.from <= at < result.to }
  } by {
    match_is_in_reach(filter, token)
  }

  match filter {
    :every_piece | :has(_, _) | :compare(_, _, _) | :unless(_) => Span { from: 0, to: pieces.size }
    :named(name) => {
      at = pieces.position(name) else return Span { from: 0, to: 0 }
      Span { from: at, to: at + 1 }
    }

    // Looking up this many names could take longer than visiting every piece.
    :all_of(filters) | :any_of(filters) if filters.size > pieces.size => Span {
      from: 0,
      to: pieces.size,
    }
    :all_of(filters) => {
      var span = Span { from: 0, to: pieces.size }
      for inner in filters { span = span.intersection(Span.of(inner, pieces)) }
      span
    }
    :any_of(filters) => {
      var span = Span { from: 0, to: 0 }
      for inner in filters { span = span.around(Span.of(inner, pieces)) }
      span
    }
  }
}

fn Span.intersection(self, other: Span) -> Span {
  from = max(@from, other.from)
  Span { from, to: max(from, min(@to, other.to)) }
}

fn Span.around(self, other: Span) -> Span {
  if @from == @to { return other }
  if other.from == other.to { return self }
  Span { from: min(@from, other.from), to: max(@to, other.to) }
}
