// Ties replacing effects one by one, as meaning.stet has it, to finding each group's youngest.
part of layers

spec fn youngest_in(group: Str, effects: [Effect]) -> Text? {
  effects.last_where(listed => listed.group == group)?.name
}

spec fn is_youngest(listed: Effect, effects: [Effect]) -> Bool {
  if listed.group is some(group) { youngest_in(group, effects) == listed.name }
}

proof fn the_youngest_are_active(effects: [Effect]) {
  require has_no_repeats(names_of(effects))

  claim active_among(effects) == effects.filter(listed => is_youngest(listed, effects))

  added = effects.last() else return
  earlier = effects[..effects.size - 1]
  the_youngest_are_active(earlier)
  prove is_youngest(added, effects)

  // An effect stops being the youngest just when another of its group is added.
  prove every older in earlier {
    is_youngest(older, effects) == (is_youngest(older, earlier) and not share_a_group(older, added))
  }

  filters_combine(
    earlier,
    older => is_youngest(older, earlier),
    older => not share_a_group(older, added),
    older => is_youngest(older, effects),
  )
}

proof fn active_names_are_distinct(effects: [Effect]) {
  require has_no_repeats(names_of(effects))

  claim has_no_repeats(names_of(active_among(effects)))

  the_youngest_are_active(effects)
}

proof fn without_groups_all_are_active(effects: [Effect]) {
  claim if effects.all(listed => listed.group is none) { active_among(effects) == effects }
}

proof fn filters_combine(
  effects: [Effect],
  first: fn(Effect) -> Bool,
  second: fn(Effect) -> Bool,
  both: fn(Effect) -> Bool,
) {
  require every listed in effects { both(listed) == (first(listed) and second(listed)) }

  claim effects.filter(first).filter(second) == effects.filter(both)
}
