// Puts effects on a board and takes them off. Nothing outside this file reads or keeps up the
// board's `sourced_count`, which only saves time.
part of layers

fn Board.push_effect(edit self, take added: Effect) {
  proved require not @has_effect(added.name) and @rules.knows_effect(added, @base)

  if added.source is not none { @sourced_count += 1 }
  @effects.push(added)
}

// This moves the younger effects in one block, which is quicker than `end_effects`.
fn Board.remove_effect_at(edit self, at: Size) {
  if @effects.remove(at).source is not none { @sourced_count -= 1 }
}

// Removes the effects that are over, and returns their names, oldest first.
fn Board.end_effects(edit self, is_over: pure fn(Effect) -> Bool) -> List<Text> {
  ended = @effects.filter(is_over).map(listed => listed.name)
  if not ended.is_empty() {
    @effects.retain(listed => not is_over(listed))
    @sourced_count = @effects.count(listed => listed.source is not none)
  }

  ended
}

// A game that uses no sources shouldn't search all its effects for each piece that it removes.
fn Board.end_effects_from(edit self, source: Str) -> List<Text> {
  if @sourced_count == 0 { return [] }
  @end_effects(listed => listed.source == source)
}
