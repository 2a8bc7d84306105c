// Which pieces a filter could ever match, going by their names alone.
import ./effect { Filter }

// This is only false if the names in the filter rule the piece out.
internal spec fn may_match(filter: Filter, name: Str) -> Bool {
  match filter {
    :every_piece | :has(_, _) | :compare(_, _, _) | :unless(_) => true
    :named(only) => only == name
    :all_of(filters) => every inner in filters { may_match(inner, name) }
    :any_of(filters) => any inner in filters { may_match(inner, name) }
  }
}

internal type Reach = any_piece | only(Set<Text>)

internal spec fn Reach.has(self, name: Str) -> Bool {
  match self {
    :any_piece => true
    :only(names) => names.has(name)
  }
}

internal fn Reach.of(filter: Filter) -> Reach {
  claim every name: Text { result.has(name) == may_match(filter, name) }

  match filter {
    :every_piece | :has(_, _) | :compare(_, _, _) | :unless(_) => :any_piece
    :named(name) => :only(Set<Text>.of([name]))
    :all_of(filters) => {
      var reach = Reach.any_piece
      for inner in filters { reach = reach.intersection(Reach.of(inner)) }
      reach
    }
    :any_of(filters) => {
      var reach = Reach.only(Set())
      for inner in filters { reach = reach.union(Reach.of(inner)) }
      reach
    }
  }
}

internal fn Reach.union(take self, other: Reach) -> Reach {
  claim every name: Text {
    result.has(name) == ((old self).has(name) or other.has(name))
  }

  :only(more) = other else return :any_piece
  :only(names) = take self else return :any_piece
  :only(names.union(more))
}

fn Reach.intersection(self, other: Reach) -> Reach {
  claim every name: Text { result.has(name) == (@has(name) and other.has(name)) }

  :only(names) = self else return other
  :only(others) = other else return self
  :only(names.intersection(others))
}

internal fn Reach.overlaps(self, other: Reach) -> Bool {
  claim result == any name: Text { @has(name) and other.has(name) }

  match (self, other) {
    (:any_piece, :any_piece) => true
    (:any_piece, :only(names)) | (:only(names), :any_piece) => not names.is_empty()
    (:only(names), :only(others)) => names.has_any(others)
  }
}
