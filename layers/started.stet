// The loops that have started among one layer's effects. They're remembered because taking the
// oldest out of a loop often breaks it, and the rest still have to go oldest first.
import ./order { are_mates, others_in }

internal type StartedLoops {
  // This is the record. It has each loop's effects, in the order that the loops started.
  internal readonly list: List<List<Size>>,

  // This is only an index of the list, with each effect's mates. The queue asks about many pairs of
  // effects at each turn, and searching every loop for each pair would be too slow.
  mates: List<Set<Size>>,
}
  claim every members in @list {
    every member in members { member < @mates.size }
  }
  claim every a, mates in @mates {
    every b: Size { mates.has(b) == are_mates(@list, a, b) }
  }

internal spec fn StartedLoops.effect_count(self) -> Int { @mates.size }

internal fn StartedLoops.new(effect_count: Size) -> StartedLoops {
  claim result.list.is_empty() and result.effect_count() == effect_count

  StartedLoops { list: [], mates: List.filled(effect_count, Set()) }
}

internal fn StartedLoops.add(edit self, members: [Size]) {
  proved require every member in members { member < @effect_count() }

  claim @list == old @list + [members] and @effect_count() == (old self).effect_count()

  for done, member in members {
    invariant @mates.size == old @mates.size
    invariant every a in 0..@mates.size {
      every b: Size {
        @mates[a].has(b)
          == ((old @mates)[a].has(b) or (a != b and members[..done].has(a) and members.has(b)))
      }
    }

    @mates[member].extend(members.filter(other => other != member))
  }

  @list.push(members)
}

internal fn StartedLoops.are_mates(self, a: Size, b: Size) -> Bool {
  claim result == are_mates(@list, a, b)

  @mates[a].has(b)
}

internal fn StartedLoops.mates_of(self, effect: Size) -> List<Size> {
  claim every other: Size { result.has(other) == are_mates(@list, effect, other) }

  @mates[effect].keys()
}

// Returns the others in each loop that has this effect.
internal fn StartedLoops.loops_of(self, effect: Size) -> List<List<Size>> {
  claim result == others_in(@list, effect)

  var found = List<List<Size>>()
  for at, members in @list {
    invariant found == others_in(@list[..at], effect)

    if members.has(effect) { found.push(members.filter(mate => mate != effect)) }
  }

  found
}
