// Tests a board through its public calls. The helpers come first, and then the tests by topic.

// A white knight of strength 3, and a red dragon of strength 5.
fn sample_board() -> Board {
  var board = Board.new(Rules {
    layers: ["early", "late"],
    numbers: ["strength", "speed"],
    words: ["color"],
    events: ["turn", "combat"],
  })

  for (name, strength, color) in [("knight", 3, "white"), ("dragon", 5, "red")] {
    board.add_piece(name)
    board.set_number(name, "strength", strength)
    board.set_words(name, "color", [color])
  }

  board
}

// Adds an effect with one action, or two. Returns the name of any that it replaces.
fn Board.cast(
  edit self,
  name: Str,
  targets: Filter,
  action: Action,
  then: Action? = none,
  layer: Str = "early",
  group: Text? = none,
  source: Text? = none,
  duration: Countdown? = none,
  while_any: Filter? = none,
) -> ignorable Text? {
  actions: List<Action> = if then is some(second) { [action, second] } else { [action] }
  condition = while_any.map(filter => Condition { filter })
  @add_effect(Effect { name, layer, targets, actions, group, source, duration, condition })
}

fn colored(color: Str) -> Filter { :has("color", color) }
fn paint(color: Str) -> Action { :words("color", :set, [color]) }
fn plus(amount: Int) -> Action { :number("strength", :add, :fixed(amount)) }
fn plus_count(filter: Filter) -> Action { :number("strength", :add, :count(filter)) }
fn double() -> Action { :number("strength", :multiply, :fixed(2)) }
fn divide_by_zero() -> Action { :number("strength", :divide, :fixed(0)) }
fn turns(count: Int) -> Countdown { Countdown { count, event: "turn" } }

fn Board.strength(self, name: Str) -> Int? { @resolve().number(name, "strength") }

// The effects' names, in the order that they apply.
fn Board.order(self) -> Text {
  @resolve().layers.flat_map(layer => layer.steps.map(step => step.effect)).join(" ")
}

fn Board.step(self, name: Str) -> Step {
  steps = @resolve().layers.flat_map(layer => layer.steps)
  steps.first_where(step => step.effect == name) else panic("no such step")
}

// ---- Rules and pieces

test "rules can't use a name twice" {
  expect Board.new(Rules { layers: ["a", "b", "a"] }) fails :duplicate(:layer, "a")
  expect Board.new(Rules { numbers: ["a"], words: ["a"] }) fails :duplicate(:attribute, "a")
  expect Board.new(Rules { events: ["a", "b", "a"] }) fails :duplicate(:event, "a")
  expect Board.new(Rules { layers: ["color"], words: ["color"], events: ["color"] }) succeeds
}

test "a piece has every attribute, and keeps its words sorted" {
  var board = sample_board()
  board.set_words("knight", "color", ["white", "blue", "white"])
  knight = board.base["knight"]
  expect knight.number("strength") == 3 and knight.number("speed") == 0
  expect knight.attributes["color"] == :words(["blue", "white"])
  expect knight.number("color") is none and knight.words("luck") is none
}

test "removing a piece keeps the others in order" {
  var board = sample_board()
  board.add_piece("pawn")
  board.remove_piece("knight")
  expect board.base.keys() == ["dragon", "pawn"]
}

test "a change to the pieces is refused if a name is wrong" {
  var board = sample_board()
  expect board.add_piece("knight") fails :duplicate(:piece, "knight")
  expect board.remove_piece("ghost") fails :unknown(:piece, "ghost")
  expect board.set_number("ghost", "strength", 1) fails :unknown(:piece, "ghost")
  expect board.set_words("ghost", "color", []) fails :unknown(:piece, "ghost")
  expect board.set_number("knight", "color", 1) fails :unknown(:number, "color")
  expect board.set_words("knight", "strength", []) fails :unknown(:words, "strength")
  expect board == sample_board()
}

// ---- Adding and removing effects

test "effects follow the base values, and reach pieces that are added later" {
  var board = sample_board()
  board.cast("sword", :every_piece, plus(1))
  board.set_number("knight", "strength", 10)
  board.add_piece("pawn")
  expect board.strength("knight") == 11 and board.strength("pawn") == 1
  board.remove_piece("pawn")
  expect board.strength("pawn") is none
}

test "a piece that's added again starts blank, and effects that name it find it" {
  var board = sample_board()
  board.cast("sword", :named("dragon"), plus(1))
  board.cast("mimic", :named("knight"), :number("strength", :set, :piece("dragon", "strength")))
  board.remove_piece("dragon")
  expect board.strength("knight") == 3
  board.add_piece("dragon")
  expect board.strength("dragon") == 1 and board.strength("knight") == 1
  expect board.resolve().words("dragon", "color") is some([])
}

test "removing an effect brings back what it overwrote" {
  var board = sample_board()
  board.cast("bleach", :every_piece, :words("color", :set, []))
  expect board.resolve().pieces["dragon"].attributes["color"] == :words([])
  board.remove_effect("bleach")
  expect board == sample_board()
  expect board.resolve().words("dragon", "color") is some(["red"])
}

test "an effect is refused if any name in it is wrong" {
  var board = sample_board()
  board.cast("rage", :every_piece, double())
  before = board
  expect board.cast("rage", :every_piece, plus(1)) fails :duplicate(:effect, "rage")
  expect board.remove_effect("calm") fails :unknown(:effect, "calm")
  expect board.cast("x", :every_piece, plus(1), layer: "never") fails :unknown(:layer, "never")
  expect board.cast("x", :unless(:named("ghost")), plus(1)) fails :unknown(:piece, "ghost")
  expect board.cast("x", :all_of([:has("speed", "a")]), plus(1)) fails :unknown(:words, "speed")
  expect board.cast("x", :any_of([:compare("color", :equal, 1)]), plus(1)) fails :unknown(
    :number,
    "color",
  )
  expect board.cast("x", :every_piece, :words("speed", :add, [])) fails :unknown(:words, "speed")
  expect board.cast("x", :every_piece, :number("luck", :add, :fixed(1))) fails :unknown(
    :number,
    "luck",
  )

  for amount in [
    Amount.own("luck"),
    :piece("knight", "luck"),
    :count(:compare("luck", :above, 0)),
  ] {
    expect board.cast("x", :every_piece, :number("speed", :add, amount)) fails :unknown(
      :number,
      "luck",
    )
  }

  expect board.cast(
    "x",
    :every_piece,
    :number("speed", :add, :piece("ghost", "speed")),
  ) fails :unknown(:piece, "ghost")
  expect board == before
}

// ---- Age and layers

test "within a layer, the oldest effect goes first" {
  var board = sample_board()
  board.cast("rage", :named("knight"), double())
  board.cast("sword", :named("knight"), plus(1))
  expect board.strength("knight") == 7 and board.strength("dragon") == 5
  expect board.resolve().layers[0].steps[1].changes
    == [Change { piece: "knight", attribute: "strength", before: :number(6), after: :number(7) }]

  // An effect that's added again is the youngest.
  board.remove_effect("rage")
  board.cast("rage", :named("knight"), double())
  expect board.strength("knight") == 8
}

test "layers outrank age" {
  var board = sample_board()
  board.cast("rage", :named("knight"), double(), layer: "late")
  board.cast("sword", :named("knight"), plus(1))
  expect board.order() == "sword rage" and board.strength("knight") == 8
}

test "an effect never waits for a later layer" {
  var board = sample_board()
  board.cast("banner", colored("red"), plus(1))
  board.cast("dye", :named("knight"), paint("red"), layer: "late")
  expect board.strength("knight") == 3
}

// ---- Dependencies

test "the spec's example: a boost for red pieces waits for the effect that turns one red" {
  var board = sample_board()
  board.cast("rage", :named("knight"), double())
  board.cast("banner", colored("red"), plus(1))
  board.cast("dye", :named("knight"), paint("red"))
  expect board.order() == "rage dye banner" and board.strength("knight") == 7
  expect board.step("banner").waits
    == [Wait { waiter: "banner", awaited: "dye", reason: :changes_targets("knight") }]

  board.remove_effect("dye")
  expect board.strength("knight") == 6 and board.strength("dragon") == 6
}

test "a dependency comes from the pieces at hand" {
  var board = sample_board()
  board.cast("banner", colored("red"), plus(1))
  board.cast("dye", :named("dragon"), paint("red"))
  expect board.order() == "banner dye"
  board.set_words("dragon", "color", ["green"])
  expect board.order() == "dye banner"
}

test "an effect also waits for one that would take a target away" {
  var board = sample_board()
  board.cast("banner", colored("red"), plus(1))
  board.cast("dye", :named("dragon"), paint("blue"))
  expect board.strength("dragon") == 5
}

test "an effect waits for one that would change its amount" {
  strong: Filter = :compare("strength", :at_least, 4)
  for (amount, speed) in [
    (Amount.own("strength"), 4),
    (:piece("knight", "strength"), 4),
    (:count(strong), 2),
  ] {
    var board = sample_board()
    board.cast("haste", :named("knight"), :number("speed", :set, amount))
    board.cast("sword", :named("knight"), plus(1))
    expect board.resolve().number("knight", "speed") == speed
    expect board.step("haste").waits.map(wait => wait.reason) == [:changes_amount("speed")]
  }
}

test "an effect doesn't wait if its count would stay the same" {
  var board = sample_board()
  board.set_number("knight", "speed", 9)
  board.cast("tally", :every_piece, plus_count(:compare("speed", :above, 4)))

  // This makes the dragon the fast one, in place of the knight.
  board.cast("trade", :every_piece, :number("speed", :set, :own("strength")))
  expect board.order() == "tally trade" and board.step("tally").loops.is_empty()
}

test "an effect with no targets doesn't wait for its amount" {
  var board = sample_board()
  board.cast("idle", colored("green"), plus_count(colored("red")))
  board.cast("dye", :named("knight"), paint("red"))
  expect board.order() == "idle dye"
}

test "dependencies are discovered again after each effect" {
  var board = sample_board()
  board.cast("first", :named("knight"), paint("blue"))
  board.cast("banner", colored("red"), plus(1))
  board.cast("second", colored("blue"), paint("red"))
  expect board.order() == "first second banner" and board.strength("knight") == 4
}

test "an effect doesn't wait for one that would only change it after a third has gone" {
  var board = sample_board()
  board.cast("banner", colored("red"), plus(1))
  board.cast("second", colored("blue"), paint("red"))
  board.cast("first", :named("knight"), paint("blue"))
  expect board.order() == "banner first second" and board.strength("knight") == 3
}

test "an effect lists everything that it waited for, however many there are" {
  var board = sample_board()
  board.cast("banner", colored("red"), plus(1))
  pawns = List.filled_by(40, at => "pawn{at}")
  for pawn in pawns {
    board.add_piece(pawn)
    board.cast("dye_{pawn}", :named(pawn), paint("red"))
  }

  expect board.step("banner").waits == pawns.map(pawn => {
    Wait { waiter: "banner", awaited: "dye_{pawn}", reason: :changes_targets(pawn) }
  })
}

// ---- Loops

test "effects in a loop go oldest first" {
  var board = sample_board()
  board.cast("redden", colored("white"), paint("red"))
  board.cast("whiten", colored("red"), paint("white"))
  expect board.order() == "redden whiten"
  expect board.resolve().words("knight", "color") is some(["white"])
  expect board.step("redden").loops == [["whiten"]]
  expect board.step("whiten").loops == [["redden"]]

  board.remove_effect("redden")
  board.cast("redden", colored("white"), paint("red"))
  expect board.order() == "whiten redden"
  expect board.resolve().words("knight", "color") is some(["red"])
}

test "three effects in a ring go oldest first, though the first one breaks the ring" {
  var board = sample_board()
  board.add_piece("pawn")
  board.set_number("pawn", "strength", 9)
  for (name, source) in [("knight", "dragon"), ("dragon", "pawn"), ("pawn", "knight")] {
    board.cast(name, :named(name), :number("strength", :set, :piece(source, "strength")))
  }

  expect board.order() == "knight dragon pawn"
  expect board.strength("dragon") == 9 and board.strength("pawn") == 5
}

test "each effect in a long ring lists all the others, and no outsider" {
  var board = sample_board()
  ring = List.filled_by(40, at => "pawn{at}")
  for pawn in ring { board.add_piece(pawn) }
  for at, pawn in ring {
    board.set_number(pawn, "strength", 1)
    board.cast("outsider{at}", :named("knight"), plus(1))
    source = ring[(at + 1) % ring.size]
    board.cast(pawn, :named(pawn), :number("strength", :add, :piece(source, "strength")))
  }

  for step in board.resolve().layers[0].steps {
    others = ring.filter(pawn => pawn != step.effect)
    loops: List<List<Text>> = if ring.has(step.effect) { [others] } else { [] }
    expect step.loops == loops and step.waits.is_empty()
  }
}

test "a step gives its loops apart, in the order that they started" {
  var board = Board(Rules { layers: ["early"], numbers: ["strength", "armor"], words: ["color"] })
  for name in ["king", "knight"] {
    board.add_piece(name)
    board.set_number(name, "strength", 1)
  }

  board.set_words("king", "color", ["red"])
  board.set_number("knight", "armor", 1)
  board.cast("brace", :every_piece, :number("strength", :add, :own("armor")))
  board.cast("dye", :compare("armor", :above, 0), paint("red"))
  board.cast("plate", colored("red"), :number("armor", :add, :own("strength")))
  expect board.order() == "dye brace plate"
  expect board.step("plate").loops == [["dye"], ["brace"]]
}

test "an effect that's held back by an older one in its loop says so" {
  var board = sample_board()
  board.cast("start", :named("knight"), :number("strength", :set, :piece("dragon", "speed")))
  board.cast("middle", colored("red"), :number("strength", :add, :piece("knight", "strength")))
  board.cast("end", :named("dragon"), :number("speed", :set, :piece("dragon", "strength")))

  // This only has a target, and only changes `middle`, once `start` has gone.
  board.cast("late", :compare("strength", :equal, 0), paint("red"))
  expect board.order() == "start late middle end"
  expect board.step("end").waits
    == [Wait { waiter: "end", awaited: "middle", reason: :older_in_loop }]
}

// ---- Arithmetic with no answer

test "an overflow is reported, and goes away with its effect" {
  var board = sample_board()
  board.cast("titan", :named("dragon"), plus(Int.max_value()))
  expect board.resolve() fails Unresolvable { effect: "titan", piece: "dragon", .. }
  board.remove_effect("titan")
  expect board.strength("dragon") == 5
}

test "an overflow that only a trial meets isn't reported" {
  var board = sample_board()
  board.set_number("knight", "strength", Int.max_value())
  board.cast("watch", :compare("strength", :equal, 7), :number("speed", :add, :fixed(1)))
  board.cast("humble", :named("knight"), :number("strength", :set, :fixed(1)))
  board.cast("rage", :named("knight"), double())
  expect board.order() == "watch humble rage" and board.strength("knight") == 2
}

test "an effect waits for one that would change it, even if that can't do its arithmetic yet" {
  cases: List<(Int, Arithmetic)> = [(1, :divide), (0, :divide), (Int.max_value(), :multiply)]
  for (speed, how) in cases {
    var board = sample_board()
    board.set_number("knight", "speed", speed)
    board.cast("banner", colored("red"), :words("color", :add, ["gold"]))
    board.cast(
      "pact",
      :named("knight"),
      :number("strength", how, :own("speed")),
      then: paint("red"),
    )
    board.cast("pace", :named("knight"), :number("speed", :set, :fixed(2)))
    expect board.order() == "pace pact banner"
    expect board.resolve().words("knight", "color") is some(["gold", "red"])
  }
}

test "a loop goes oldest first, even if its oldest effect then has no answer" {
  var board = sample_board()
  board.cast(
    "pact",
    :named("knight"),
    paint("red"),
    then: :number("strength", :divide, :own("speed")),
  )
  board.cast("pace", colored("white"), :number("speed", :set, :fixed(2)))
  expect board.resolve() fails Unresolvable { effect: "pact", fault: :division_by_zero, .. }
  board.set_number("knight", "speed", 1)
  expect board.order() == "pact pace"
}

// ---- Sources and durations

test "removing a piece ends the effects whose source it is, and reports them oldest first" {
  var board = sample_board()
  board.cast("roar", :every_piece, plus(1), layer: "late", source: "dragon")
  board.cast("oath", :every_piece, plus(1), source: "knight")
  board.cast("hunt", :named("dragon"), plus(1))
  board.cast("fear", :every_piece, plus(1), source: "dragon")
  expect board.step("roar").source == "dragon" and board.step("hunt").source is none

  expect board.remove_piece("dragon") == ["roar", "fear"]
  board.add_piece("dragon")
  expect board.order() == "oath hunt"
  expect board.remove_piece("dragon").is_empty()
  expect board.cast("roar", :every_piece, plus(1)) succeeds
}

test "an effect is refused if its source doesn't exist" {
  var board = sample_board()
  expect board.cast("x", :every_piece, plus(1), source: "ghost") fails :unknown(:piece, "ghost")
  expect board == sample_board()
}

test "an effect ends when its own event has ended often enough, and keeps its age until then" {
  var board = sample_board()
  board.cast("rage", :named("knight"), double(), duration: turns(2))
  board.cast("charge", :named("knight"), plus(1), duration: Countdown { count: 1, event: "combat" })
  board.cast("cheer", :named("knight"), plus(10), duration: turns(1))
  expect board.end_event("turn") == ["cheer"] and board.strength("knight") == 7
  expect board.step("rage").duration == Countdown { count: 1, event: "turn" }

  before = board
  expect board.end_event("round") fails :unknown(:event, "round")
  expect board == before

  expect board.end_event("turn") == ["rage"] and board.strength("knight") == 4
  expect board.end_event("turn").is_empty() and board.strength("knight") == 4
}

test "a duration needs a declared event, and a count from 1 up" {
  var board = sample_board()
  knight: Filter = :named("knight")
  rounds = Countdown { count: 1, event: "round" }
  expect board.cast("x", knight, double(), duration: rounds) fails :unknown(:event, "round")
  count = each(0, -1, Int.min_value())
  expect board.cast("x", knight, double(), duration: turns(count)) fails :count_below_one(count)
  expect board == sample_board()
  expect board.cast("x", knight, double(), duration: turns(Int.max_value())) succeeds
}

test "an effect ends with its source or its duration, even on a board that has no answer" {
  var board = sample_board()
  for (name, count) in [("brief", 1), ("long", 2)] {
    board.cast(
      name,
      :named("knight"),
      plus(Int.max_value()),
      source: "dragon",
      duration: turns(count),
    )
  }

  expect board.end_event("turn") == ["brief"]
  expect board.resolve() fails Unresolvable { effect: "long", .. }
  expect board.remove_piece("dragon") == ["long"]
  expect board.end_event("turn").is_empty() and board.strength("knight") == 3
}

// ---- Conditions

test "an effect that's off takes its turn, can't fail and still counts down" {
  var board = sample_board()
  board.cast(
    "ruin",
    :named("knight"),
    divide_by_zero(),
    duration: turns(1),
    while_any: colored("blue"),
  )
  board.cast("sword", :named("knight"), plus(1))
  expect board.order() == "ruin sword" and board.strength("knight") == 4
  expect board.step("ruin").is_off and not board.step("sword").is_off
  expect board.end_event("turn") == ["ruin"]
}

test "a condition can only name pieces that exist, and finds one that comes back" {
  var board = sample_board()
  expect board.cast("x", :every_piece, plus(1), while_any: :named("ghost")) fails :unknown(
    :piece,
    "ghost",
  )

  expect board.cast("x", :every_piece, plus(1), while_any: :has("speed", "a")) fails :unknown(
    :words,
    "speed",
  )

  board.cast("fear", :named("knight"), plus(-1), while_any: :named("dragon"))
  expect board.remove_piece("dragon").is_empty() and board.strength("knight") == 3
  board.add_piece("dragon")
  expect board.strength("knight") == 2
}

test "an effect that would be switched names the first piece that it would really gain or lose" {
  var board = sample_board()
  board.cast("off", :unless(colored("white")), plus(1), while_any: colored("white"))
  board.cast("on", :unless(colored("blue")), plus(1), while_any: colored("blue"))
  board.cast("dye", :named("knight"), paint("blue"))

  // The knight only matches each one's targets while that one is off.
  for name in ["off", "on"] {
    expect board.step(name).waits.map(wait => wait.reason) == [:changes_targets("dragon")]
  }
}

test "an effect doesn't wait to be switched if it would have no pieces either way" {
  var board = sample_board()
  board.cast("dawn", colored("white"), plus(1), while_any: colored("blue"))
  board.cast("dusk", colored("blue"), plus(1), while_any: colored("white"))
  board.cast("dye", :named("knight"), paint("blue"))
  expect board.order() == "dawn dusk dye" and board.strength("knight") == 3
}

test "an effect doesn't wait for one that's off, even if a third would switch that on" {
  var board = sample_board()
  board.cast("banner", colored("red"), plus(1))
  board.cast("dye", :named("knight"), paint("red"), while_any: colored("blue"))
  board.cast("frost", :named("dragon"), :words("color", :add, ["blue"]))
  expect board.order() == "banner frost dye" and board.strength("knight") == 3
}

// ---- Groups

test "only a group's youngest effect is active, whatever their layers and targets" {
  var board = sample_board()
  board.cast("rain", :every_piece, plus(-1), layer: "late", group: "weather", source: "dragon")
  board.cast("rage", :named("knight"), double())
  board.cast("gale", :every_piece, plus(1), group: "Weather")
  board.cast("sun", :named("knight"), plus(4), group: "weather")
  expect board.order() == "rage gale sun"
  expect board.active_effects().map(active => active.name) == ["rage", "gale", "sun"]
  expect board.strength("knight") == 11 and board.strength("dragon") == 6
  expect board.step("sun").group == "weather" and board.step("sun").source is none
  expect board.step("rage").group is none
}

test "adding an effect reports the one that it replaced, and one that's refused replaces nothing" {
  var board = sample_board()
  board.set_number("dragon", "strength", 2)
  expect board.cast("rain", :every_piece, plus(-1), group: "weather") is none
  expect board.cast("rage", :named("knight"), double()) is none
  expect board.strength("knight") == 4

  before = board
  expect board.cast(
    "sun",
    :named("knight"),
    plus(4),
    group: "weather",
    source: "ghost",
    duration: turns(2),
  ) fails :unknown(:piece, "ghost")
  expect board == before and board.strength("knight") == 4
  expect board.cast("rain", :every_piece, plus(9), group: "weather") fails :duplicate(
    :effect,
    "rain",
  )
  expect board == before and board.strength("knight") == 4

  expect board.cast("sun", :named("knight"), plus(4), group: "weather", duration: turns(2))
    == "rain"
  expect board.strength("knight") == 10 and board.strength("dragon") == 2
  expect board.step("sun").group == "weather"
}

test "a replaced effect can't fail or make another wait, even if its replacement is off" {
  var board = sample_board()
  board.cast("banner", colored("red"), plus(1))
  board.cast("storm", :every_piece, paint("red"), then: divide_by_zero(), group: "weather")
  expect board.resolve() fails Unresolvable { effect: "storm", .. }
  board.cast("calm", :every_piece, paint("blue"), group: "weather", while_any: colored("green"))
  expect board.order() == "banner calm" and board.strength("knight") == 3
  expect board.step("banner").waits.is_empty() and board.step("calm").is_off
}

test "a replaced effect comes back with its age, however its replacement goes" {
  var board = sample_board()
  board.cast("rain", :every_piece, plus(-1), group: "weather")
  board.cast("rage", :named("knight"), double())
  board.cast("sun", :every_piece, plus(4), group: "weather", source: "dragon", duration: turns(1))
  expect board.order() == "rage sun"
  match each(0..3) {
    0 => board.remove_effect("sun")
    1 => board.end_event("turn")
    else => board.remove_piece("dragon")
  }

  expect board.order() == "rain rage" and board.strength("knight") == 4
}

test "a replaced effect keeps its name, can be removed, and ends on time" {
  var board = sample_board()
  board.cast("mist", :every_piece, plus(1), group: "weather")
  board.cast("rain", :every_piece, plus(2), group: "weather", duration: turns(2))
  board.cast("smoke", :every_piece, plus(3), group: "weather", source: "dragon")
  board.cast("fog", :every_piece, plus(4), group: "weather")
  board.cast("sun", :every_piece, plus(5), group: "weather")
  expect board.cast("rain", :every_piece, plus(6), group: "weather") fails :duplicate(
    :effect,
    "rain",
  )

  board.remove_effect("fog")
  expect board.end_event("turn").is_empty() and board.remove_piece("dragon") == ["smoke"]
  expect board.end_event("turn") == ["rain"] and board.order() == "sun"
  board.remove_effect("sun")
  expect board.order() == "mist"
}
