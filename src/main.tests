// These tests run the real main on a simulated machine.
import server/scenarios { CommandResult, run_command }

const knight: Str = embed "../examples/knight.scenario"
const knight_output: Str = embed "../examples/knight.out"
const skirmish: Str = embed "../examples/skirmish.scenario"
const skirmish_output: Str = embed "../examples/skirmish.out"

const header = "layers l\nnumbers n\npiece a: n = 1\n"

fn with_tool(scene: fn()) {
  scenarios.run(main, autostart: false, files: [("knight", knight)], scene)
}

fn refused(message: Str) -> CommandResult {
  CommandResult { exit_code: 1, stderr: "replay: {message}\n" }
}

test "the examples are replayed from a file or from standard input" with scenarios {
  with_tool(() => {
    expect run_command("knight") == CommandResult { stdout: knight_output }
    expect run_command("", input: skirmish) == CommandResult { stdout: skirmish_output }
    expect run_command("-", input: knight.replace("\n", "\r\n"))
      == CommandResult { stdout: knight_output }
  })
}

test "a scenario with no show is shown at its end" with scenarios {
  with_tool(() => {
    expect run_command("", input: header + "piece b\nbase b: n = 5\nremove piece a")
      == CommandResult { stdout: "at the end\n  base\n    b: n = 5\n  result\n    b: n = 5\n" }
  })
}

test "a mistake names its line" with scenarios {
  with_tool(() => {
    for (lines, message) in [
      ("piece b: n = x", "line 4, column 14: expected a number"),
      ("piece a", "line 4: the piece name a is already in use"),
      ("\nremove effect e", "line 5: there's no effect named e"),
      ("effect e in m on a: n = 1", "line 4: there's no layer named m"),
      ("show b", "line 4: there's no piece named b"),
      ("words w", "line 4: layers and attributes have to come before the first piece or effect"),
      ("effect e in l on a: n /= 0\nshow", "line 5: e divides a's n by zero"),
      ("effect e in l on a: n += 9223372036854775807", "line 4: e makes a's n overflow"),
    ] {
      expect run_command("", input: header + lines) == refused(message)
    }

    expect run_command("", input: "numbers n\nwords n")
      == refused("line 2: the attribute name n is already in use")
  })
}

test "a mistake stops the replay, and keeps what was already shown" with scenarios {
  with_tool(() => {
    expect run_command("", input: knight + "piece knight\nshow\n") == CommandResult {
      ..refused("line 13: the piece name knight is already in use"),
      stdout: knight_output,
    }
  })
}

test "a file whose lines end with CR alone is refused" with scenarios {
  with_tool(() => {
    expect run_command("", input: "# A duel\rpiece knight\rshow\r")
      == refused("line 1, column 9: a line has to end with LF or CR LF")
    expect run_command("", input: "words color\npiece knight: color = red\rshow\n")
      == refused("line 2, column 26: a line has to end with LF or CR LF")
  })
}

// A scenario's own lines are numbered from 7.
const court = """
  layers traits, boosts
  numbers strength
  words color, skills
  events turn, combat
  piece king: strength = 2, color = white, skills = leader
  piece knight: strength = 3, color = white
  """

fn at_court(lines: Str) -> CommandResult { run_command("", input: "{court}\n{lines}\n") }
fn printed(lines: Str) -> CommandResult { CommandResult { stdout: "{lines}\n" } }

test "an effect ends with its source, and a later piece doesn't bring it back" with scenarios {
  with_tool(() => {
    expect at_court("""
      effect aura in boosts from king for 3 turn on all: strength += 1
      effect envy in boosts on knight: strength += king.strength
      effect dye in traits from king on knight: color = red
      remove piece king
      piece king: strength = 5
      effect aura in boosts on king: strength += 1
      """)
      == printed("""
        at line 10: aura ended
        at line 10: dye ended
        at the end
          base
            knight: strength = 3, color = white, skills = (none)
            king: strength = 5, color = (none), skills = (none)
          layer boosts
            aura
              king: strength 5 -> 6
            envy
              waited for aura, which would change what it does to strength
              knight: strength 3 -> 9
          result
            knight: strength = 9, color = white, skills = (none)
            king: strength = 6, color = (none), skills = (none)
        """)
  })
}

test "an effect ends when its count runs out" with scenarios {
  with_tool(() => {
    expect at_court("""
      effect rage in boosts for 2 turn on knight: strength *= 2
      effect charge in boosts for 1 combat on knight: strength += 1
      effect cheer in boosts for 1 turn on knight: strength += 10
      end turn
      show knight
      end turn
      end turn
      """)
      == printed("""
        at line 10: cheer ended
        at line 11
          base
            knight: strength = 3, color = white, skills = (none)
          layer boosts
            rage (for 1 turn)
              knight: strength 3 -> 6
            charge (for 1 combat)
              knight: strength 6 -> 7
          result
            knight: strength = 7, color = white, skills = (none)
        at line 12: rage ended
        """)
  })
}

test "ending an effect works with no answer, isn't a show, and is silent by hand" with scenarios {
  with_tool(() => {
    expect run_command(
      "",
      input: "events turn\nevents combat\n" + header + """
        effect e in l for 1 turn on a: n /= 0
        effect f in l from a for 1 combat on a: n /= 0
        end turn
        remove effect f
        end combat
        """,
    ) == printed("at line 8: e ended\nat the end\n  base\n    a: n = 1\n  result\n    a: n = 1")
  })
}

test "events are declared first, and only once" with scenarios {
  with_tool(() => {
    expect at_court("end round") == refused("line 7: there's no event named round")
    expect at_court("events round")
      == refused("line 7: events have to come before the first piece or effect")
    expect run_command("", input: "events turn\nevents turn")
      == refused("line 2: the event name turn is already in use")
  })
}

test "an effect waits for one that switches it off, and is back once that ends" with scenarios {
  with_tool(() => {
    expect at_court("""
      effect aura in boosts from king for 2 turn while king and skills has leader on knight: strength += 2
      effect silence in boosts for 1 turn on king: skills = (none)
      show knight
      end turn
      show knight
      """)
      == printed("""
        at line 9
          base
            knight: strength = 3, color = white, skills = (none)
          layer boosts
            silence (for 1 turn)
              changes only other pieces
            aura (from king, for 2 turn)
              waited for silence, which would change whether it applies to knight
              is off, since its condition doesn't hold
          result
            knight: strength = 3, color = white, skills = (none)
        at line 10: silence ended
        at line 11
          base
            knight: strength = 3, color = white, skills = (none)
          layer boosts
            aura (from king, for 1 turn)
              knight: strength 3 -> 5
          result
            knight: strength = 5, color = white, skills = (none)
        """)
  })
}

// Returns what's printed after the base values, for a scenario that has to succeed.
fn turns_at_court(lines: Str) -> Text {
  run = at_court(lines)
  expect run.exit_code == 0 and run.stderr == ""
  run.stdout.lines()[4..].map(line => line.trim_prefix("  ")).join("\n")
}

fn pack_in(layer: Str) -> Text {
  """
    base king: color = red
    effect pack in {layer} while count(color has red) >= 2 on all: strength += 1
    effect dye in boosts on knight: color = red
    """
}

test "an effect waits for a younger one that switches it on, but only in its layer" with scenarios {
  with_tool(() => {
    expect turns_at_court(pack_in("boosts")) == """
      layer boosts
        dye
          knight: color white -> red
        pack
          waited for dye, which would change whether it applies to king
          king: strength 2 -> 3
          knight: strength 3 -> 4
      result
        king: strength = 3, color = red, skills = leader
        knight: strength = 4, color = red, skills = (none)
      """

    expect turns_at_court(pack_in("traits")) == """
      layer traits
        pack
          is off, since its condition doesn't hold
      layer boosts
        dye
          knight: color white -> red
      result
        king: strength = 2, color = red, skills = leader
        knight: strength = 3, color = red, skills = (none)
      """
  })
}

test "a loop through conditions goes oldest first" with scenarios {
  with_tool(() => {
    expect turns_at_court("""
      effect hush in traits while knight and color has white on king: skills = (none)
      effect paint in traits while king and skills has leader on knight: color = red
      """)
      == """
        layer traits
          hush
            is in a loop with paint, so they go oldest first
            king: skills leader -> (none)
          paint
            is in a loop with hush, so they go oldest first
            is off, since its condition doesn't hold
        result
          king: strength = 2, color = white, skills = (none)
          knight: strength = 3, color = white, skills = (none)
        """
  })
}

test "an effect that's off either way doesn't wait, or divide by zero" with scenarios {
  with_tool(() => {
    expect turns_at_court("""
      effect share in boosts while color has red on knight: strength = king.strength, strength /= count(color has red)
      effect grow in boosts on king: strength += 1
      """)
      == """
        layer boosts
          share
            is off, since its condition doesn't hold
          grow
            king: strength 2 -> 3
        result
          king: strength = 3, color = white, skills = leader
          knight: strength = 3, color = white, skills = (none)
        """
  })
}

test "a mistake in an effect's optional parts is refused like any other" with scenarios {
  with_tool(() => {
    for (parts, message) in [
      ("from ghost", "line 7: there's no piece named ghost"),
      ("for 0 turn", "line 7: a duration's count has to be at least 1, and not 0"),
      ("for 1 round", "line 7: there's no event named round"),
      ("while ghost", "line 7: there's no piece named ghost"),
      ("for 1 turn from king", "line 7, column 31: expected on, and then the targets"),
    ] {
      expect at_court("effect e in boosts {parts} on all: strength += 1") == refused(message)
    }
  })
}

test "an effect replaces the active one in its group, and says so" with scenarios {
  with_tool(() => {
    expect at_court("""
      effect rain in boosts as weather on all: strength -= 1
      effect rage in boosts on knight: strength *= 2
      effect sun in boosts as weather for 2 turn on knight: strength += 4
      show knight
      """)
      == printed("""
        at line 9: sun replaces rain
        at line 10
          base
            knight: strength = 3, color = white, skills = (none)
          layer boosts
            rage
              knight: strength 3 -> 6
            sun (as weather, for 2 turn)
              knight: strength 6 -> 10
          result
            knight: strength = 10, color = white, skills = (none)
        """)
  })
}

const court_at_the_end = """
  at the end
    base
      king: strength = 2, color = white, skills = leader
      knight: strength = 3, color = white, skills = (none)
  """

test "effects replace each other across layers, and a group is case-sensitive" with scenarios {
  with_tool(() => {
    expect at_court("""
      effect wolf in traits as form on knight: skills = bite
      effect bless in boosts as Form on knight: strength += 1
      effect bear in boosts as form on knight: strength += 5
      effect crow in traits as form from king on king: color = black
      """)
      == printed("""
        at line 9: bear replaces wolf
        at line 10: crow replaces bear
        {court_at_the_end}
          layer traits
            crow (as form, from king)
              king: color white -> black
          layer boosts
            bless (as Form)
              knight: strength 3 -> 4
          result
            king: strength = 2, color = black, skills = leader
            knight: strength = 4, color = white, skills = (none)
        """)
  })
}

test "an effect that's off still replaces one, even on a board with no answer" with scenarios {
  with_tool(() => {
    expect at_court("""
      effect banner in boosts on color has red: strength += 1
      effect dye in boosts as paint on knight: color = red, strength /= 0
      effect wash in boosts as paint while color has green on knight: color = blue
      """)
      == printed("""
        at line 9: wash replaces dye
        {court_at_the_end}
          layer boosts
            banner
              changes nothing
            wash (as paint)
              is off, since its condition doesn't hold
          result
            king: strength = 2, color = white, skills = leader
            knight: strength = 3, color = white, skills = (none)
        """)
  })
}

test "an effect that has ended or been removed isn't there to replace" with scenarios {
  with_tool(() => {
    expect at_court("""
      effect rain in boosts as weather for 1 turn on all: strength -= 1
      end turn
      effect fog in boosts as weather on all: strength = 0
      remove effect fog
      effect sun in boosts as weather on knight: strength += 4
      """)
      == printed("""
        at line 8: rain ended
        {court_at_the_end}
          layer boosts
            sun (as weather)
              knight: strength 3 -> 7
          result
            king: strength = 2, color = white, skills = leader
            knight: strength = 7, color = white, skills = (none)
        """)
  })
}

test "a replaced effect comes back silently, and has counted down meanwhile" with scenarios {
  with_tool(() => {
    expect at_court("""
      effect rain in boosts as weather for 3 turn on knight: strength -= 1
      effect sun in boosts as weather for 1 turn on knight: strength += 4
      end turn
      effect fog in boosts as weather on all: strength = 0
      remove effect fog
      """)
      == printed("""
        at line 8: sun replaces rain
        at line 9: sun ended
        at line 10: fog replaces rain
        {court_at_the_end}
          layer boosts
            rain (as weather, for 2 turn)
              knight: strength 3 -> 2
          result
            king: strength = 2, color = white, skills = leader
            knight: strength = 2, color = white, skills = (none)
        """)
  })
}

test "groups reserve no name" with scenarios {
  with_tool(() => {
    expect at_court("""
      piece as
      effect as in boosts as as from as on as: strength += 1
      effect king in boosts as king on as: strength += 2
      """)
      == printed("""
        {court_at_the_end}
            as: strength = 0, color = (none), skills = (none)
          layer boosts
            as (as as, from as)
              as: strength 0 -> 1
            king (as king)
              as: strength 1 -> 3
          result
            king: strength = 2, color = white, skills = leader
            knight: strength = 3, color = white, skills = (none)
            as: strength = 3, color = (none), skills = (none)
        """)
  })
}

test "an effect has at most one group, with a proper name, right after its layer" with scenarios {
  with_tool(() => {
    for (parts, message) in [
      ("from king as weather", "line 7, column 30: expected on, and then the targets"),
      ("as weather as form", "line 7, column 31: expected on, and then the targets"),
      ("as 1st", "line 7, column 23: a name can't start with a digit"),
      ("as", "line 7, column 26: expected on, and then the targets"),
    ] {
      expect at_court("effect e in boosts {parts} on all: strength += 1") == refused(message)
    }
  })
}

test "an effect that was in two loops lists each of them" with scenarios {
  with_tool(() => {
    expect run_command("", input: """
      layers l
      numbers strength, armor
      words color
      piece king: strength = 1, color = red
      piece knight: strength = 1, armor = 1
      effect brace in l on all: strength += armor
      effect dye in l on armor > 0: color = red
      effect plate in l on color has red: armor += strength
      """)
      == printed("""
        at the end
          base
            king: strength = 1, armor = 0, color = red
            knight: strength = 1, armor = 1, color = (none)
          layer l
            dye
              is in a loop with plate, so they go oldest first
              knight: color (none) -> red
            brace
              waited for plate, which would change what it does to strength
              is in a loop with plate, so they go oldest first
              knight: strength 1 -> 2
            plate
              is in a loop with dye, so they go oldest first
              is in a loop with brace, so they go oldest first
              king: armor 0 -> 1
              knight: armor 1 -> 3
          result
            king: strength = 1, armor = 1, color = red
            knight: strength = 2, armor = 3, color = red
        """)
  })
}

test "a loop that takes in an outsider starts another loop" with scenarios {
  with_tool(() => {
    output = run_command("", input: """
      layers l
      numbers a, b, d
      piece k: b = 1, d = 1
      effect w in l on k: d += a
      effect x in l on k: a += b
      effect y in l on k: b += a, b += d
      effect z in l on k: a += b
      """)
    expect output == printed("""
      at the end
        base
          k: a = 0, b = 1, d = 1
        layer l
          x
            is in a loop with y, z, so they go oldest first
            k: a 0 -> 1
          w
            waited for x, which would change what it does to d
            waited for z, which would change what it does to d
            is in a loop with y, z, so they go oldest first
            k: d 1 -> 2
          y
            is in a loop with x, z, so they go oldest first
            is in a loop with w, z, so they go oldest first
            k: b 1 -> 4
          z
            is in a loop with x, y, so they go oldest first
            is in a loop with w, y, so they go oldest first
            k: a 1 -> 5
        result
          k: a = 5, b = 4, d = 2
      """)
  })
}

const five_lines = """
  layers l
  words color, skills
  events turn
  piece king: skills = lead from front
  piece knight: color = white
  """

test "a clause after an action on words is refused" with scenarios {
  with_tool(() => {
    for (actions, column, word) in [
      ("skills += fly while color has green", 40, "while"),
      ("skills = fly high from king", 44, "from"),
      ("skills -= fly as stance, color = red", 40, "as"),
      ("skills += fly for 2 turn", 40, "for"),
    ] {
      expect run_command("", input: "{five_lines}\neffect e in l on knight: {actions}\n")
        == refused("line 6, column {column}: the {word} clause belongs before on")
    }
  })
}

test "the words that start clauses are still words elsewhere" with scenarios {
  with_tool(() => {
    output = run_command("", input: """
      {five_lines}
      effect e in l on knight: skills = as fly From, skills += while format
      effect f in l on skills has from: color = for
      """)
    expect output.exit_code == 0
      and output.stdout.lines().last_items(2) == [
        "    king: color = for, skills = from front lead",
        "    knight: color = white, skills = From as fly format while",
      ]
  })
}

fn replayed(lines: Str) -> CommandResult { run_command("", input: "{lines}\n") }

// Returns what's printed after the base values, without its indent, of a run that has to succeed.
fn turns_of(run: CommandResult) -> Text {
  expect run.exit_code == 0 and run.stderr == ""
  lines = run.stdout.lines()
  start = lines.find_where(line => line.starts_with("  layer")) else panic("no effect had a turn")
  lines[start..].map(line => line.trim_prefix("  ")).join("\n")
}

test "a board is only resolved at a show" with scenarios {
  with_tool(() => {
    lines = """
      layers l
      numbers n
      piece a: n = 1
      show
      effect e in l on a: n /= 0
      """
    shown = printed("at line 4\n  base\n    a: n = 1\n  result\n    a: n = 1")
    expect replayed(lines) == shown
    expect replayed("{lines}\nshow")
      == CommandResult { ..refused("line 6: e divides a's n by zero"), stdout: shown.stdout }
  })
}

test "pieces are shown once and in the order named, but changes in the board's" with scenarios {
  with_tool(() => {
    expect replayed("""
      layers l
      numbers n
      piece a: n = 1
      piece b: n = 2
      piece c: n = 3
      effect e in l on all: n *= 2
      show c, a, c
      """)
      == printed("""
        at line 7
          base
            c: n = 3
            a: n = 1
          layer l
            e
              a: n 1 -> 2
              c: n 3 -> 6
          result
            c: n = 6
            a: n = 2
        """)
  })
}

test "a condition that's only a filter holds if any one piece matches it" with scenarios {
  with_tool(() => {
    run = replayed("""
      layers l
      numbers n
      words c
      piece a: c = red
      piece b
      effect e in l while not c has red on a: n += 1
      effect f in l while count(c has red) == 0 on a: n += 10
      effect g in l while a and b on a: n += 100
      """)
    expect turns_of(run) == """
      layer l
        e
          a: n 0 -> 1
        f
          is off, since its condition doesn't hold
        g
          is off, since its condition doesn't hold
      result
        a: n = 1, c = red
        b: n = 0, c = (none)
      """
  })
}

test "a wait may name an effect that then goes later" with scenarios {
  with_tool(() => {
    run = replayed("""
      layers l
      numbers n
      words c
      piece k: c = wet
      effect boost in l on c has red: n += 1
      effect dye in l on c has wet: c += red
      effect dry in l on k: c -= wet
      """)
    expect turns_of(run) == """
      layer l
        dry
          k: c wet -> (none)
        boost
          waited for dye, which would change whether it applies to k
          changes nothing
        dye
          waited for dry, which would change whether it applies to k
          changes nothing
      result
        k: n = 0, c = (none)
      """
  })
}

test "a loop that breaks up before it starts is in a wait, but no step lists it" with scenarios {
  with_tool(() => {
    run = replayed("""
      layers l
      numbers a, b
      words c
      piece k: a = 1, b = 1, c = red
      effect x in l on k: a += b
      effect y in l on k: b += 1, b += count(a == 1 and c has red)
      effect z in l on k: c = blue
      """)
    expect turns_of(run) == """
      layer l
        z
          k: c red -> blue
        y
          waited for z, which would change what it does to b
          k: b 1 -> 2
        x
          waited for z, which would change what y (in its loop) does to b
          waited for y, which would change what it does to a
          k: a 1 -> 3
      result
        k: a = 3, b = 2, c = blue
      """
  })
}

test "in an action on words, `none`, `and` and an attribute's name are only words" with scenarios {
  with_tool(() => {
    run = replayed("""
      layers l
      words c, d, s
      piece k: s = fly
      effect e in l on k: c = none, d = s, s += red and blue
      """)
    expect turns_of(run).ends_with("result\n  k: c = none, d = s, s = and blue fly red")
  })
}

test "declarations are over once a piece has been added, even if it's gone" with scenarios {
  with_tool(() => {
    lines = "layers l\npiece a\nremove piece a"
    for keyword in ["layers", "numbers", "words"] {
      expect replayed("{lines}\n{keyword} m")
        == refused("line 4: layers and attributes have to come before the first piece or effect")
    }

    expect replayed("{lines}\nevents m")
      == refused("line 4: events have to come before the first piece or effect")
  })
}

test "a missing file or a wrong option exits with 2" with scenarios {
  with_tool(() => {
    expect run_command("x")
      == CommandResult { exit_code: 2, stderr: "replay: \"x\": no such file or folder\n" }
    expect run_command("--nonsense").exit_code == 2
  })
}

test "a line that isn't UTF-8 is a mistake" {
  var scenario = Replay()
  expect scenario.play([0xff]) fails Mistake { line: 1, message: "the line isn't UTF-8", .. }
}
