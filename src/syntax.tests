fn parse(line: Str) -> Statement? {
  parse_line(line, Rules { numbers: ["strength", "count"], words: ["color"] })
}

fn effect_of(line: Str) -> Effect {
  some(:effect(effect)) = parse(line) else panic("not an effect")
  effect
}

fn filter_of(text: Str) -> Filter { effect_of("effect e in l on {text}: strength = 1").targets }
fn action_of(text: Str) -> Action { effect_of("effect e in l on all: {text}").actions[0] }

fn mistake_in(line: Str) -> Text {
  _ = parse(line) catch e { return "{e.column}: {e.message}" }
  "no mistake"
}

test "each kind of statement is read" {
  expect parse("  # a comment") is none and parse("") is none
  expect parse("layers a, b  # first a") == :declare(:layers, ["a", "b"])
  expect parse("numbers a,b") == :declare(:numbers, ["a", "b"])
    and parse("words a") == :declare(:words, ["a"])
  expect parse("piece pawn_1") == :piece("pawn_1", [])
  expect parse("piece é: color = red blue, strength = -3") == :piece("é", [
    Setting { attribute: "color", value: :words(["red", "blue"]) },
    Setting { attribute: "strength", value: :number(-3) },
  ])

  expect parse("base a: color = (none)")
    == :base("a", [Setting { attribute: "color", value: :words([]) }])
  expect parse("remove piece a") == :remove_piece("a")
  expect parse("remove effect a") == :remove_effect("a")
  expect parse("events a, all") == :declare(:events, ["a", "all"])
    and parse("end a") == :end_event("a")
  expect parse("show") == :show([]) and parse("show a, b") == :show(["a", "b"])
  expect effect_of("effect rage in boosts on knight: strength *= 2, color += red") == Effect {
    name: "rage",
    layer: "boosts",
    targets: :named("knight"),
    actions: [:number("strength", :multiply, :fixed(2)), :words("color", :add, ["red"])],
  }
}

test filter_of {
  "all"               => :every_piece
  "allée"             => :named("allée")
  "not color has red" => :unless(:has("color", "red"))
  "strength<1"        => :compare("strength", :below, 1)
  "strength <= 1"     => :compare("strength", :at_most, 1)
  "strength == -1"    => :compare("strength", :equal, -1)
  "strength != 1"     => :compare("strength", :not_equal, 1)
  "strength >= 1"     => :compare("strength", :at_least, 1)
  "strength > 1"      => :compare("strength", :above, 1)
  "a or b and not c"  => :any_of([:named("a"), :all_of([:named("b"), :unless(:named("c"))])])
}

test action_of {
  "strength = -9223372036854775808"  => :number("strength", :set, :fixed(Int.min_value()))
  "strength += count"                => :number("strength", :add, :own("count"))
  "strength -= king.strength"        => :number("strength", :subtract, :piece("king", "strength"))
  "strength /= count(color has red)" => :number("strength", :divide, :count(:has("color", "red")))
  "color = (none)"                   => :words("color", :set, [])
  "color -= red blue"                => :words("color", :remove, ["red", "blue"])
}

fn condition_of(text: Str) -> Condition? {
  effect_of("effect e in l while {text} on all: strength = 1").condition
}

test condition_of {
  "king and all"      => Condition { filter: :all_of([:named("king"), :every_piece]), comparison: :at_least, count: 1 }
  "count(king) != -1" => Condition { filter: :named("king"), comparison: :not_equal, count: -1 }
  "count ( all )<2"   => Condition { filter: :every_piece, comparison: :below, count: 2 }
  "count"             => Condition { filter: :named("count"), comparison: :at_least, count: 1 }
  "count > 2"         => Condition { filter: :compare("count", :above, 2), comparison: :at_least, count: 1 }
}

test "the words that start an effect's parts can still be names" {
  name = each("as", "from", "for", "while", "on", "end", "events", "count")
  expect effect_of(
    "effect {name} in {name} as {name} from {name} for 1 {name} while {name} on {name}: color = {name}"
  )
    == Effect {
      name,
      layer: name,
      targets: :named(name),
      actions: [:words("color", :set, [name])],
      source: name,
      duration: Countdown { count: 1, event: name },
      condition: Condition { filter: :named(name) },
      group: name,
    }
}

test mistake_in {
  " dance"                                  => "2: expected layers, numbers, words, events, piece, base, effect, remove, end or show"
  "layers a,"                               => "10: expected a layer"
  "piece all"                               => "7: a piece can't be named all"
  "piece 9a"                                => "7: a name can't start with a digit"
  "piece a: luck = 1"                       => "10: there's no attribute named luck"
  "piece a: strength = red"                 => "21: expected a number"
  "piece a: strength = 9223372036854775808" => "21: this number doesn't fit in 64 bits"
  "piece a: color ="                        => "17: expected a word"
  "remove rage"                             => "8: expected effect or piece"
  "end"                                     => "4: expected an event"
  "effect e in l as"                        => "17: expected a group"
  "effect e in l from"                      => "19: expected a piece"
  "effect e in l for turn"                  => "19: expected a number"
  "effect e in l for 1"                     => "20: expected an event"
  "effect e in l for 9223372036854775808 t" => "19: this number doesn't fit in 64 bits"
  "effect e in l while count(a) on a"       => "30: expected <, <=, ==, !=, >= or >"
  "effect e in l while a for 1 t"           => "23: expected on, and then the targets"
  "effect e on all: strength = 1"           => "10: expected in, and then a layer"
  "effect e in l: strength = 1"             => "14: expected on, and then the targets"
  "effect e in l on all: color *= 2"        => "29: expected =, += or -="
  "effect e in l on all: strength 2"        => "32: expected =, +=, -=, *= or /="
}

test "nothing may follow a statement" {
  expect parse("piece a: strength = 1 2") fails scan.ParseError { column: 23, .. }
}

test "wherever a clause is put after `on`, the effect is refused" {
  clause = each("as g", "from king", "for 2 turn", "while king", "while count(all) > 1")
  actions = [
    "color = red",
    "color += red blue",
    "color -= as",
    "color = (none)",
    "strength += 1",
    "strength = count",
    "strength *= king.count",
    "strength -= count(all)",
  ]

  var parts: List<Text> = [
    "effect e in l on {each("all", "color has red")}",
    ": {actions[each(0..actions.size)]}",
    ", {actions[each(0..actions.size)]}",
  ]

  expect parse(parts.join("")) succeeds
  parts[each(0..3)] += " {clause}"
  expect parse(parts.join("")) fails scan.ParseError { .. }
}

type WordChoice = Int where 0 <= it < 8

test "an action's words are read as written, up to the first clause after its first word" (
  first: WordChoice,
  others: List<WordChoice>,
) {
  vocabulary: List<Text> = ["as", "from", "for", "while", "red", "From", "format", "on"]
  words = ([first] + others).map(at => vocabulary[at])
  written = "color = {words.join(" ")}"
  if others.first_where(at => at < 4) is some(at) {
    expect mistake_in("effect e in l on all: {written}")
      .ends_with(": the {vocabulary[at]} clause belongs before on")
  } else {
    expect action_of(written) == :words("color", :set, words)
  }

  expect parse("base a: {written}")
    == :base("a", [Setting { attribute: "color", value: :words(words) }])
}
