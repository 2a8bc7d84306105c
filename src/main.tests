// These tests run the real main on a simulated machine. The helpers come first, and then the tests
// by topic.
import server/scenarios { CommandResult, run_command }

const knight: Str = embed "../examples/knight.scenario"
const knight_output: Str = embed "../examples/knight.out"
const skirmish: Str = embed "../examples/skirmish.scenario"
const skirmish_output: Str = embed "../examples/skirmish.out"

// The opening of any scenario that isn't written out in full. A test's own lines are numbered from
// 7.
const court = """
  layers traits, boosts
  numbers strength
  words color, skills
  events turn, combat
  piece king: strength = 2, color = white, skills = leader
  piece knight: strength = 3, color = white
  """

// How the court is shown at a scenario's end, before the effects.
const court_at_the_end = """
  at the end
    base
      king: strength = 2, color = white, skills = leader
      knight: strength = 3, color = white, skills = (none)
  """

fn with_tool(scene: fn()) {
  scenarios.run(main, autostart: false, files: [("knight", knight)], scene)
}

fn replayed(lines: Str) -> CommandResult { run_command("", input: "{lines}\n") }
fn at_court(lines: Str) -> CommandResult { replayed("{court}\n{lines}") }
fn printed(lines: Str) -> CommandResult { CommandResult { stdout: "{lines}\n" } }

fn refused(message: Str) -> CommandResult {
  CommandResult { exit_code: 1, stderr: "replay: {message}\n" }
}

// Returns what's printed after the base values, for a run that has to succeed.
fn turns_of(run: CommandResult) -> Text {
  expect run.exit_code == 0 and run.stderr == ""
  lines = run.stdout.lines()
  result_at = lines.find("  result") else panic("nothing was shown")
  piece_count = lines[result_at + 1..].size
  lines[2 + piece_count..].map(line => line.trim_prefix("  ")).join("\n")
}

// ---- Input

test "the examples are replayed from a file or from standard input" with scenarios {
  with_tool(() => {
    expect run_command("knight") == CommandResult { stdout: knight_output }
    expect run_command("", input: skirmish) == CommandResult { stdout: skirmish_output }
    expect run_command("-", input: knight.replace("\n", "\r\n"))
      == CommandResult { stdout: knight_output }
  })
}

test "a missing file or a wrong option exits with 2" with scenarios {
  with_tool(() => {
    expect run_command("x")
      == CommandResult { exit_code: 2, stderr: "replay: \"x\": no such file or folder\n" }
    expect run_command("--nonsense").exit_code == 2
  })
}

test "a file whose lines end with CR alone is refused" with scenarios {
  with_tool(() => {
    expect run_command("", input: "# A duel\rpiece knight\rshow\r")
      == refused("line 1, column 9: a line has to end with LF or CR LF")
    expect run_command("", input: "words color\npiece knight: color = red\rshow\n")
      == refused("line 2, column 26: a line has to end with LF or CR LF")
  })
}

test "a line that isn't UTF-8 is a mistake" {
  var scenario = Replay()
  expect scenario.play([0xff]) fails Mistake { line: 1, message: "the line isn't UTF-8", .. }
}

// ---- Showing

test "a scenario with no show is shown at its end" with scenarios {
  with_tool(() => {
    // The last line needs no line break.
    lines = "piece pawn\nbase pawn: strength = 5\nremove piece king\nremove piece knight"
    expect run_command("", input: "{court}\n{lines}") == printed("""
      at the end
        base
          pawn: strength = 5, color = (none), skills = (none)
        result
          pawn: strength = 5, color = (none), skills = (none)
      """)
  })
}

test "a board is only resolved at a show" with scenarios {
  with_tool(() => {
    lines = """
      layers l
      numbers n
      piece a: n = 1
      show
      effect e in l on a: n /= 0
      """
    shown = printed("at line 4\n  base\n    a: n = 1\n  result\n    a: n = 1")
    expect replayed(lines) == shown
    expect replayed("{lines}\nshow")
      == CommandResult { ..refused("line 6: e divides a's n by zero"), stdout: shown.stdout }
  })
}

test "pieces are shown once and in the order named, but changes in the board's" with scenarios {
  with_tool(() => {
    expect replayed("""
      layers l
      numbers n
      piece a: n = 1
      piece b: n = 2
      piece c: n = 3
      effect e in l on all: n *= 2
      show c, a, c
      """)
      == printed("""
        at line 7
          base
            c: n = 3
            a: n = 1
          layer l
            e
              a: n 1 -> 2
              c: n 3 -> 6
          result
            c: n = 6
            a: n = 2
        """)
  })
}

// ---- Waits and loops

test "a wait may name an effect that then goes later" with scenarios {
  with_tool(() => {
    run = replayed("""
      layers l
      numbers n
      words c
      piece k: c = wet
      effect boost in l on c has red: n += 1
      effect dye in l on c has wet: c += red
      effect dry in l on k: c -= wet
      """)
    expect turns_of(run) == """
      layer l
        dry
          k: c wet -> (none)
        boost
          waited for dye, which would change whether it applies to k
          changes nothing
        dye
          waited for dry, which would change whether it applies to k
          changes nothing
      result
        k: n = 0, c = (none)
      """
  })
}

test "a loop that breaks up before it starts is in a wait, but no step lists it" with scenarios {
  with_tool(() => {
    run = replayed("""
      layers l
      numbers a, b
      words c
      piece k: a = 1, b = 1, c = red
      effect x in l on k: a += b
      effect y in l on k: b += 1, b += count(a == 1 and c has red)
      effect z in l on k: c = blue
      """)
    expect turns_of(run) == """
      layer l
        z
          k: c red -> blue
        y
          waited for z, which would change what it does to b
          k: b 1 -> 2
        x
          waited for z, which would change what y (in its loop) does to b
          waited for y, which would change what it does to a
          k: a 1 -> 3
      result
        k: a = 3, b = 2, c = blue
      """
  })
}

test "an effect that was in two loops lists each of them" with scenarios {
  with_tool(() => {
    expect replayed("""
      layers l
      numbers strength, armor
      words color
      piece king: strength = 1, color = red
      piece knight: strength = 1, armor = 1
      effect brace in l on all: strength += armor
      effect dye in l on armor > 0: color = red
      effect plate in l on color has red: armor += strength
      """)
      == printed("""
        at the end
          base
            king: strength = 1, armor = 0, color = red
            knight: strength = 1, armor = 1, color = (none)
          layer l
            dye
              is in a loop with plate, so they go oldest first
              knight: color (none) -> red
            brace
              waited for plate, which would change what it does to strength
              is in a loop with plate, so they go oldest first
              knight: strength 1 -> 2
            plate
              is in a loop with dye, so they go oldest first
              is in a loop with brace, so they go oldest first
              king: armor 0 -> 1
              knight: armor 1 -> 3
          result
            king: strength = 1, armor = 1, color = red
            knight: strength = 2, armor = 3, color = red
        """)
  })
}

test "a loop that takes in an outsider starts another loop" with scenarios {
  with_tool(() => {
    output = replayed("""
      layers l
      numbers a, b, d
      piece k: b = 1, d = 1
      effect w in l on k: d += a
      effect x in l on k: a += b
      effect y in l on k: b += a, b += d
      effect z in l on k: a += b
      """)
    expect output == printed("""
      at the end
        base
          k: a = 0, b = 1, d = 1
        layer l
          x
            is in a loop with y, z, so they go oldest first
            k: a 0 -> 1
          w
            waited for x, which would change what it does to d
            waited for z, which would change what it does to d
            is in a loop with y, z, so they go oldest first
            k: d 1 -> 2
          y
            is in a loop with x, z, so they go oldest first
            is in a loop with w, z, so they go oldest first
            k: b 1 -> 4
          z
            is in a loop with x, y, so they go oldest first
            is in a loop with w, y, so they go oldest first
            k: a 1 -> 5
        result
          k: a = 5, b = 4, d = 2
      """)
  })
}

// ---- Sources and durations

test "an effect ends with its source, and a later piece doesn't bring it back" with scenarios {
  with_tool(() => {
    expect at_court("""
      effect aura in boosts from king for 3 turn on all: strength += 1
      effect envy in boosts on knight: strength += king.strength
      effect dye in traits from king on knight: color = red
      remove piece king
      piece king: strength = 5
      effect aura in boosts on king: strength += 1
      """)
      == printed("""
        at line 10: aura ended
        at line 10: dye ended
        at the end
          base
            knight: strength = 3, color = white, skills = (none)
            king: strength = 5, color = (none), skills = (none)
          layer boosts
            aura
              king: strength 5 -> 6
            envy
              waited for aura, which would change what it does to strength
              knight: strength 3 -> 9
          result
            knight: strength = 9, color = white, skills = (none)
            king: strength = 6, color = (none), skills = (none)
        """)
  })
}

test "an effect ends when its count runs out" with scenarios {
  with_tool(() => {
    expect at_court("""
      effect rage in boosts for 2 turn on knight: strength *= 2
      effect charge in boosts for 1 combat on knight: strength += 1
      effect cheer in boosts for 1 turn on knight: strength += 10
      end turn
      show knight
      end turn
      end turn
      """)
      == printed("""
        at line 10: cheer ended
        at line 11
          base
            knight: strength = 3, color = white, skills = (none)
          layer boosts
            rage (for 1 turn)
              knight: strength 3 -> 6
            charge (for 1 combat)
              knight: strength 6 -> 7
          result
            knight: strength = 7, color = white, skills = (none)
        at line 12: rage ended
        """)
  })
}

test "ending an effect works with no answer, isn't a show, and is silent by hand" with scenarios {
  with_tool(() => {
    expect replayed("""
      events turn
      events combat
      layers l
      numbers n
      piece a: n = 1
      effect e in l for 1 turn on a: n /= 0
      effect f in l from a for 1 combat on a: n /= 0
      end turn
      remove effect f
      end combat
      """)
      == printed("at line 8: e ended\nat the end\n  base\n    a: n = 1\n  result\n    a: n = 1")
  })
}

// ---- Conditions

test "a condition that's only a filter holds if any one piece matches it" with scenarios {
  with_tool(() => {
    run = replayed("""
      layers l
      numbers n
      words c
      piece a: c = red
      piece b
      effect e in l while not c has red on a: n += 1
      effect f in l while count(c has red) == 0 on a: n += 10
      effect g in l while a and b on a: n += 100
      """)
    expect turns_of(run) == """
      layer l
        e
          a: n 0 -> 1
        f
          is off, since its condition doesn't hold
        g
          is off, since its condition doesn't hold
      result
        a: n = 1, c = red
        b: n = 0, c = (none)
      """
  })
}

test "an effect waits for one that switches it off, and is back once that ends" with scenarios {
  with_tool(() => {
    expect at_court("""
      effect aura in boosts from king for 2 turn while king and skills has leader on knight: strength += 2
      effect silence in boosts for 1 turn on king: skills = (none)
      show knight
      end turn
      show knight
      """)
      == printed("""
        at line 9
          base
            knight: strength = 3, color = white, skills = (none)
          layer boosts
            silence (for 1 turn)
              changes only other pieces
            aura (from king, for 2 turn)
              waited for silence, which would change whether it applies to knight
              is off, since its condition doesn't hold
          result
            knight: strength = 3, color = white, skills = (none)
        at line 10: silence ended
        at line 11
          base
            knight: strength = 3, color = white, skills = (none)
          layer boosts
            aura (from king, for 1 turn)
              knight: strength 3 -> 5
          result
            knight: strength = 5, color = white, skills = (none)
        """)
  })
}

test "an effect waits for a younger one that switches it on, but only in its layer" with scenarios {
  with_tool(() => {
    lines = """
      base king: color = red
      effect pack in LAYER while count(color has red) >= 2 on all: strength += 1
      effect dye in boosts on knight: color = red
      """
    expect turns_of(at_court(lines.replace("LAYER", "boosts"))) == """
      layer boosts
        dye
          knight: color white -> red
        pack
          waited for dye, which would change whether it applies to king
          king: strength 2 -> 3
          knight: strength 3 -> 4
      result
        king: strength = 3, color = red, skills = leader
        knight: strength = 4, color = red, skills = (none)
      """

    expect turns_of(at_court(lines.replace("LAYER", "traits"))) == """
      layer traits
        pack
          is off, since its condition doesn't hold
      layer boosts
        dye
          knight: color white -> red
      result
        king: strength = 2, color = red, skills = leader
        knight: strength = 3, color = red, skills = (none)
      """
  })
}

test "a loop through conditions goes oldest first" with scenarios {
  with_tool(() => {
    run = at_court("""
      effect hush in traits while knight and color has white on king: skills = (none)
      effect paint in traits while king and skills has leader on knight: color = red
      """)
    expect turns_of(run) == """
      layer traits
        hush
          is in a loop with paint, so they go oldest first
          king: skills leader -> (none)
        paint
          is in a loop with hush, so they go oldest first
          is off, since its condition doesn't hold
      result
        king: strength = 2, color = white, skills = (none)
        knight: strength = 3, color = white, skills = (none)
      """
  })
}

test "an effect that's off either way doesn't wait, or divide by zero" with scenarios {
  with_tool(() => {
    run = at_court("""
      effect share in boosts while color has red on knight: strength = king.strength, strength /= count(color has red)
      effect grow in boosts on king: strength += 1
      """)
    expect turns_of(run) == """
      layer boosts
        share
          is off, since its condition doesn't hold
        grow
          king: strength 2 -> 3
      result
        king: strength = 3, color = white, skills = leader
        knight: strength = 3, color = white, skills = (none)
      """
  })
}

// ---- Groups

test "an effect replaces the active one in its group, and says so" with scenarios {
  with_tool(() => {
    expect at_court("""
      effect rain in boosts as weather on all: strength -= 1
      effect rage in boosts on knight: strength *= 2
      effect sun in boosts as weather for 2 turn on knight: strength += 4
      show knight
      """)
      == printed("""
        at line 9: sun replaces rain
        at line 10
          base
            knight: strength = 3, color = white, skills = (none)
          layer boosts
            rage
              knight: strength 3 -> 6
            sun (as weather, for 2 turn)
              knight: strength 6 -> 10
          result
            knight: strength = 10, color = white, skills = (none)
        """)
  })
}

test "effects replace each other across layers, and a group is case-sensitive" with scenarios {
  with_tool(() => {
    expect at_court("""
      effect wolf in traits as form on knight: skills = bite
      effect bless in boosts as Form on knight: strength += 1
      effect bear in boosts as form on knight: strength += 5
      effect crow in traits as form from king on king: color = black
      """)
      == printed("""
        at line 9: bear replaces wolf
        at line 10: crow replaces bear
        {court_at_the_end}
          layer traits
            crow (as form, from king)
              king: color white -> black
          layer boosts
            bless (as Form)
              knight: strength 3 -> 4
          result
            king: strength = 2, color = black, skills = leader
            knight: strength = 4, color = white, skills = (none)
        """)
  })
}

test "an effect that's off still replaces one, even on a board with no answer" with scenarios {
  with_tool(() => {
    expect at_court("""
      effect banner in boosts on color has red: strength += 1
      effect dye in boosts as paint on knight: color = red, strength /= 0
      effect wash in boosts as paint while color has green on knight: color = blue
      """)
      == printed("""
        at line 9: wash replaces dye
        {court_at_the_end}
          layer boosts
            banner
              changes nothing
            wash (as paint)
              is off, since its condition doesn't hold
          result
            king: strength = 2, color = white, skills = leader
            knight: strength = 3, color = white, skills = (none)
        """)
  })
}

test "an effect that has ended or been removed isn't there to replace" with scenarios {
  with_tool(() => {
    expect at_court("""
      effect rain in boosts as weather for 1 turn on all: strength -= 1
      end turn
      effect fog in boosts as weather on all: strength = 0
      remove effect fog
      effect sun in boosts as weather on knight: strength += 4
      """)
      == printed("""
        at line 8: rain ended
        {court_at_the_end}
          layer boosts
            sun (as weather)
              knight: strength 3 -> 7
          result
            king: strength = 2, color = white, skills = leader
            knight: strength = 7, color = white, skills = (none)
        """)
  })
}

test "a replaced effect comes back silently, and has counted down meanwhile" with scenarios {
  with_tool(() => {
    expect at_court("""
      effect rain in boosts as weather for 3 turn on knight: strength -= 1
      effect sun in boosts as weather for 1 turn on knight: strength += 4
      end turn
      effect fog in boosts as weather on all: strength = 0
      remove effect fog
      """)
      == printed("""
        at line 8: sun replaces rain
        at line 9: sun ended
        at line 10: fog replaces rain
        {court_at_the_end}
          layer boosts
            rain (as weather, for 2 turn)
              knight: strength 3 -> 2
          result
            king: strength = 2, color = white, skills = leader
            knight: strength = 2, color = white, skills = (none)
        """)
  })
}

// ---- Names and words that look like syntax

test "groups reserve no name" with scenarios {
  with_tool(() => {
    expect at_court("""
      piece as
      effect as in boosts as as from as on as: strength += 1
      effect king in boosts as king on as: strength += 2
      """)
      == printed("""
        {court_at_the_end}
            as: strength = 0, color = (none), skills = (none)
          layer boosts
            as (as as, from as)
              as: strength 0 -> 1
            king (as king)
              as: strength 1 -> 3
          result
            king: strength = 2, color = white, skills = leader
            knight: strength = 3, color = white, skills = (none)
            as: strength = 3, color = (none), skills = (none)
        """)
  })
}

test "the words that start clauses are still words elsewhere" with scenarios {
  with_tool(() => {
    output = at_court("""
      base king: skills = lead from front
      effect e in traits on knight: skills = as fly From, skills += while format
      effect f in traits on skills has from: color = for
      """)
    expect output.exit_code == 0
      and output.stdout.lines().last_items(2) == [
        "    king: strength = 2, color = for, skills = from front lead",
        "    knight: strength = 3, color = white, skills = From as fly format while",
      ]
  })
}

test "in an action on words, `none`, `and` and an attribute's name are only words" with scenarios {
  with_tool(() => {
    run = replayed("""
      layers l
      words c, d, s
      piece k: s = fly
      effect e in l on k: c = none, d = s, s += red and blue
      """)
    expect turns_of(run).ends_with("result\n  k: c = none, d = s, s = and blue fly red")
  })
}

// ---- Mistakes

test "a mistake names its line" with scenarios {
  with_tool(() => {
    for (lines, message) in [
      ("piece b: strength = x", "line 7, column 21: expected a number"),
      ("piece king", "line 7: the piece name king is already in use"),
      ("\nremove effect e", "line 8: there's no effect named e"),
      ("effect e in m on king: strength = 1", "line 7: there's no layer named m"),
      ("show b", "line 7: there's no piece named b"),
      ("words w", "line 7: layers and attributes have to come before the first piece or effect"),
      (
        "effect e in boosts on king: strength /= 0\nshow",
        "line 8: e divides king's strength by zero",
      ),
      (
        "effect e in boosts on king: strength += 9223372036854775807",
        "line 7: e makes king's strength overflow",
      ),
    ] {
      expect at_court(lines) == refused(message)
    }

    expect run_command("", input: "numbers n\nwords n")
      == refused("line 2: the attribute name n is already in use")
  })
}

test "a mistake stops the replay, and keeps what was already shown" with scenarios {
  with_tool(() => {
    expect run_command("", input: knight + "piece knight\nshow\n") == CommandResult {
      ..refused("line 13: the piece name knight is already in use"),
      stdout: knight_output,
    }
  })
}

test "declarations are over once a piece has been added, even if it's gone" with scenarios {
  with_tool(() => {
    lines = "layers l\npiece a\nremove piece a"
    for keyword in ["layers", "numbers", "words"] {
      expect replayed("{lines}\n{keyword} m")
        == refused("line 4: layers and attributes have to come before the first piece or effect")
    }

    expect replayed("{lines}\nevents m")
      == refused("line 4: events have to come before the first piece or effect")
  })
}

test "events are declared first, and only once" with scenarios {
  with_tool(() => {
    expect at_court("end round") == refused("line 7: there's no event named round")
    expect at_court("events round")
      == refused("line 7: events have to come before the first piece or effect")
    expect run_command("", input: "events turn\nevents turn")
      == refused("line 2: the event name turn is already in use")
  })
}

test "a mistake in an effect's optional parts is refused like any other" with scenarios {
  with_tool(() => {
    for (parts, message) in [
      ("from ghost", "line 7: there's no piece named ghost"),
      ("for 0 turn", "line 7: a duration's count has to be at least 1, and not 0"),
      ("for 1 round", "line 7: there's no event named round"),
      ("while ghost", "line 7: there's no piece named ghost"),
      ("for 1 turn from king", "line 7, column 31: expected on, and then the targets"),
    ] {
      expect at_court("effect e in boosts {parts} on all: strength += 1") == refused(message)
    }
  })
}

test "an effect has at most one group, with a proper name, right after its layer" with scenarios {
  with_tool(() => {
    for (parts, message) in [
      ("from king as weather", "line 7, column 30: expected on, and then the targets"),
      ("as weather as form", "line 7, column 31: expected on, and then the targets"),
      ("as 1st", "line 7, column 23: a name can't start with a digit"),
      ("as", "line 7, column 26: expected on, and then the targets"),
    ] {
      expect at_court("effect e in boosts {parts} on all: strength += 1") == refused(message)
    }
  })
}

test "a clause after an action on words is refused" with scenarios {
  with_tool(() => {
    for (actions, column, word) in [
      ("skills += fly while color has green", 45, "while"),
      ("skills = fly high from king", 49, "from"),
      ("skills -= fly as stance, color = red", 45, "as"),
      ("skills += fly for 2 turn", 45, "for"),
    ] {
      expect at_court("effect e in traits on knight: {actions}")
        == refused("line 7, column {column}: the {word} clause belongs before on")
    }
  })
}
