// Which pieces a filter could ever match, going by their names alone.
import ./effect { Filter }

// This is only false if the names in the filter rule the piece out.
internal spec fn may_match(filter: Filter, name: Str) -> Bool {
  match filter {
    :every_piece | :has(_, _) | :compare(_, _, _) | :unless(_) => true
    :named(only) => only == name
    :all_of(filters) => every inner in filters { may_match(inner, name) }
    :any_of(filters) => any inner in filters { may_match(inner, name) }
  }
}
