// The rules for the order of a layer's effects, in the plainest terms. Like meaning.stet, this is
// only for claims. An effect is known by its age, from 0 for the oldest, and `dependencies` lists
// the effects that would change each one if they went now.
import ./effect { Effect, Unresolvable }
import ./explanation { are_changes_of, are_waits_at }
import ./loops { leads_to, row, share_a_loop }
import ./meaning { Token, applied, dependencies_among, has_answer, is_fault_of, is_on }
import ./resolution { Layer, Step }

internal spec data Standing {
  pending: List<Int>,      // the effects that haven't had a turn, oldest first
  loops: List<List<Int>>,  // the effects of each loop, in the order that the loops started
}

internal spec fn first_standing(count: Int) -> Standing {
  Standing { pending: range_list(0, count), loops: [] }
}

// The positions of the true flags, in order.
internal spec fn where_true(flags: [Bool]) -> [Int] {
  claim every at in result { 0 <= at < flags.size and flags[at] }
  claim every at, flag in flags { result.has(at) == flag }
  claim every b in 0..result.size {
    every a in 0..b { result[a] < result[b] }
  }

  last = flags.last() else return []
  where_true(flags[..flags.size - 1]) + if last { [flags.size - 1] } else { [] }
}

// Whether two effects have started a loop together.
internal spec fn are_mates(started: [List<Int>], a: Int, b: Int) -> Bool {
  a != b and any members in started { members.has(a) and members.has(b) }
}

// In a loop that has started, age takes the place of dependency.
internal spec fn Standing.waits_for(
  self,
  dependencies: [List<Int>],
  waiter: Int,
  other: Int,
) -> Bool {
  if are_mates(@loops, waiter, other) {
    other < waiter
  } else {
    other != waiter and row(dependencies, waiter).has(other)
  }
}

// What each pending effect waits for, all by their positions in `pending`.
internal spec fn Standing.graph(self, dependencies: [List<Int>]) -> [List<Int>] {
  @pending.map(waiter => {
    where_true(@pending.map(other => @waits_for(dependencies, waiter, other)))
  })
}

// An effect may go if all that it waits for, however indirectly, is waiting for it too.
internal spec fn may_go(graph: [List<Int>], at: Int) -> Bool {
  every other in 0..graph.size {
    if leads_to(graph, at, other) { leads_to(graph, other, at) }
  }
}

// The code panics if no effect may go, so no claim depends on these two defaults.
internal spec fn oldest_to_go(graph: [List<Int>]) -> Int {
  range_list(0, graph.size).find_where(at => may_go(graph, at)) else 0
}

internal spec fn Standing.next(self, dependencies: [List<Int>]) -> Int {
  @pending.get(oldest_to_go(@graph(dependencies))) else 0
}

// Whether `delayed` is passed over, as it or another in its loop waits for one outside the loop.
// These three are positions.
internal spec fn is_holdup(graph: [List<Int>], delayed: Int, waiter: Int, awaited: Int) -> Bool {
  delayed < oldest_to_go(graph)
    and share_a_loop(graph, delayed, waiter)
    and row(graph, waiter).has(awaited)
    and not share_a_loop(graph, delayed, awaited)
}

// The same, by their ages.
internal spec fn Standing.has_holdup(
  self,
  dependencies: [List<Int>],
  delayed: Int,
  waiter: Int,
  awaited: Int,
) -> Bool {
  opaque
  @pending.find(delayed) is some(delayed_at)
    and @pending.find(waiter) is some(waiter_at)
    and @pending.find(awaited) is some(awaited_at)
    and is_holdup(@graph(dependencies), delayed_at, waiter_at, awaited_at)
}

// The next effect, with any others that are in a loop with it now.
internal spec fn Standing.next_loop(self, dependencies: [List<Int>]) -> [Int] {
  graph = @graph(dependencies)
  where_true(range_list(0, graph.size).map(at => share_a_loop(graph, at, oldest_to_go(graph))))
    .map(at => @pending.get(at) else 0)
}

internal spec fn Standing.after(self, gone: Int, its_loop: [Int]) -> Standing {
  Standing {
    pending: @pending.filter(effect => effect != gone),
    loops: if its_loop.size > 1 { @loops + [its_loop] } else { @loops },
  }
}

// The other effects in each of these loops that has this one.
internal spec fn others_in(started: [List<Int>], effect: Int) -> [List<Int>] {
  last = started.last() else return []
  earlier = others_in(started[..started.size - 1], effect)
  if last.has(effect) { earlier + [last.filter(mate => mate != effect)] } else { earlier }
}

internal spec fn Standing.after_turn(self, dependencies: [List<Int>]) -> Standing {
  @after(@next(dependencies), @next_loop(dependencies))
}

// How things stand between two of a layer's turns.
internal spec data Stage { tokens: List<Token>, standing: Standing }

internal spec fn Stage.next(self, effects: [Effect]) -> Int {
  @standing.next(dependencies_among(effects, @tokens))
}

// Dependencies are discovered afresh at each turn, from the tokens as they are by then.
internal spec fn Stage.after_turn(self, effects: [Effect]) -> Stage {
  opaque
  effect = effects.get(@next(effects)) else return self
  Stage {
    tokens: applied(effect, @tokens),
    standing: @standing.after_turn(dependencies_among(effects, @tokens)),
  }
}

// The stage once this many of a layer's effects have gone, if it began with these tokens.
internal spec fn stage_at(turn: Int, effects: [Effect], tokens: [Token]) -> Stage {
  decreases max(turn, 0)

  if turn <= 0 {
    return Stage { tokens, standing: first_standing(effects.size) }
  }

  stage_at(turn - 1, effects, tokens).after_turn(effects)
}

internal spec fn effects_in(layer: Str, effects: [Effect]) -> [Effect] {
  effects.filter(effect => effect.layer == layer)
}

// The tokens once all the effects in these layers have gone.
internal spec fn after_layers(layers: [Text], effects: [Effect], base: [Token]) -> [Token] {
  last = layers.last() else return base
  own = effects_in(last, effects)
  stage_at(own.size, own, after_layers(layers[..layers.size - 1], effects, base)).tokens
}

// Whether the step is of the effect whose turn it is, and says just what's true of it.
internal spec fn is_step_at(stage: Stage, step: Step, effects: [Effect]) -> Bool {
  opaque
  its_loops = others_in(stage.after_turn(effects).standing.loops, stage.next(effects))
  effects.get(stage.next(effects)) is some(effect)
    and step.effect == effect.name
    and step.group == effect.group
    and step.source == effect.source
    and step.duration == effect.duration
    and step.is_off == not is_on(effect, stage.tokens)
    and (if step.is_off { step.changes.is_empty() })
    and step.loops == its_loops.map(mates => mates.map(mate => name_of(mate, effects)))
    and are_changes_of(step.changes, effect, stage.tokens)
}

internal spec fn name_of(age: Int, effects: [Effect]) -> Text { effects.get(age)?.name else "" }

internal spec fn are_steps_of(steps: [Step], effects: [Effect], tokens: [Token]) -> Bool {
  steps.size == effects.size and every turn, step in steps {
    is_step_at(stage_at(turn, effects, tokens), step, effects)
      and are_waits_at(turn, step.waits, effects, tokens)
  }
}

// Whether each of a layer's first effects has an answer on its own turn.
internal spec fn has_answers(turns: Int, effects: [Effect], tokens: [Token]) -> Bool {
  every turn in 0..turns { has_answer_at(stage_at(turn, effects, tokens), effects) }
}

internal spec fn has_answer_at(stage: Stage, effects: [Effect]) -> Bool {
  opaque
  effects.get(stage.next(effects)) is some(effect) and has_answer(effect, stage.tokens)
}

internal spec fn layers_have_answers(
  count: Int,
  layers: [Text],
  effects: [Effect],
  base: [Token],
) -> Bool {
  every at, name in layers {
    own = effects_in(name, effects)
    if at < count {
      has_answers(own.size, own, after_layers(layers[..at], effects, base))
    }
  }
}

// Whether the failure is of the first effect in the layer that has no answer on its turn.
internal spec fn is_first_fault_in(
  failure: Unresolvable,
  effects: [Effect],
  tokens: [Token],
) -> Bool {
  any turn in 0..effects.size {
    stage = stage_at(turn, effects, tokens)
    has_answers(turn, effects, tokens)
      and effects.get(stage.next(effects)) is some(effect)
      and is_fault_of(failure, effect, stage.tokens)
  }
}

internal spec fn is_first_fault(
  failure: Unresolvable,
  layers: [Text],
  effects: [Effect],
  base: [Token],
) -> Bool {
  any at, name in layers {
    layers_have_answers(at, layers, effects, base)
      and is_first_fault_in(
        failure,
        effects_in(name, effects),
        after_layers(layers[..at], effects, base),
      )
  }
}

// Whether each layer's steps are the turns that the rules give it.
internal spec fn follow_the_rules(
  explained: [Layer],
  layers: [Text],
  effects: [Effect],
  base: [Token],
) -> Bool {
  explained.size <= layers.size and every at, layer in explained {
    are_steps_of(
      layer.steps,
      effects_in(layers[at], effects),
      after_layers(layers[..at], effects, base),
    )
  }
}
