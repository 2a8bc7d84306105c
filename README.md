# Layered modifier resolver
In many board games, temporary effects pile up on a piece: one doubles its strength, another boosts every red piece, and a third turns it red. This library works out each piece's current attributes from its base values and those effects, and explains how it got them. It's for game developers, and comes with a small command that replays a scenario from a text file.

Effects apply in layers, which are stages in an order that the game declares. Within a layer the oldest goes first, except that an effect waits for any other that would change what it applies to or what it does. Removing an effect leaves every piece as if it had never been added.

## Using the library
This program is examples/demo/main.stet. The banner boosts red pieces, so it waits for the younger dye, which turns the knight red.

    // Uses the library as a game would.
    import layers { Board, Effect, Rules }

    fn main() {
      var board = Board(Rules { layers: ["boosts"], numbers: ["strength"], words: ["color"] })
      board.add_piece("knight")
      board.set_number("knight", "strength", 3)

      board.add_effect(Effect {
        name: "banner",
        layer: "boosts",
        targets: :has("color", "red"),
        actions: [:number("strength", :add, :fixed(1))],
      })

      board.add_effect(Effect {
        name: "dye",
        layer: "boosts",
        targets: :named("knight"),
        actions: [:words("color", :set, ["red"])],
      })

      print_strength(board)  // 4, since the banner waits for the dye
      board.remove_effect("dye")
      print_strength(board)  // 3
    }

    fn print_strength(board: Board) {
      if board.resolve().number("knight", "strength") is some(strength) { Console.print("{strength}") }
    }

Run it from this folder with `stet run examples/demo/main.stet`, and it prints 4 and then 3. The library itself is in layers/, and [its README](layers/README.md) lists every call and says how to add it to your own program.

## Using the command
This scenario is examples/knight.scenario.

    layers boosts
    numbers strength
    words color
    piece knight: strength = 3, color = white

    effect rage in boosts on knight: strength *= 2
    effect banner in boosts on color has red: strength += 1
    effect dye in boosts on knight: color = red
    show

    remove effect dye
    show

Build the command, whose code is in src/, and give it that file:

    stet build
    tmp/main examples/knight.scenario

It prints an explanation for each `show`:

    at line 9
      base
        knight: strength = 3, color = white
      layer boosts
        rage
          knight: strength 3 -> 6
        dye
          knight: color white -> red
        banner
          waited for dye, which would change whether it applies to knight
          knight: strength 6 -> 7
      result
        knight: strength = 7, color = red
    at line 12
      base
        knight: strength = 3, color = white
      layer boosts
        rage
          knight: strength 3 -> 6
        banner
          changes nothing
      result
        knight: strength = 6, color = white

With no file, the command reads standard input. It stops at a scenario's first mistake, names its line and exits with 1. It exits with 2 for a wrong option or a file that it can't read. examples/skirmish.scenario is a larger example, and [Scenario files](#scenario-files) describes the format.

## How effects behave
- **An effect waits** for another that would change which pieces it applies to, or an amount that it uses. The resolver finds that out by trying the effects on the pieces at hand, and tries them again after each turn.
- **Effects that wait for each other form a loop,** and go oldest first. An effect can be in several loops.
- **An effect may end by itself.** It can have a source, which is a piece whose removal ends it, and a duration, which counts events such as turns.
- **An effect may have a condition,** and is off while that doesn't hold. It still takes its turn, but changes nothing.
- **Effects in one group don't stack,** so a new one replaces the one that's active. The replaced effect takes no turn, but it stays on the board, keeps its name and still counts down.
- **A replaced effect comes back** unannounced if its replacement is removed or ends, since that has to leave things as if the replacement had never been added. To be rid of it for good, remove the name that adding reports: after `sun replaces rain`, write `remove effect rain`.

NOTES.md has the rules that must always hold, and the finer ones that aren't given here.

## What's proved
The library's rules below are proved for every board, and `stet prove` checks the proofs. The command is only tested.

**Changing a board**
- Adding an effect, making other changes and then removing it leaves the same board, and so the same pieces, as making only those changes. So does letting it end by itself, and both hold even if it replaced another. The other changes can be anything except adding or removing an effect with its name (layers/proved.stet).
- Unless it's removed by name, an effect stays on the board until its source is removed or its count runs out, and no longer, even if it's been replaced. The call that ends it reports just the effects that ended, oldest first, and the others keep their order.
- No two effects of one group are active together. An added effect is active, and replaces just the one that was active in its group, which is the one that it reports. Effects with no group never replace and are never replaced.
- A change is refused just if it uses an unknown name, takes one that's in use or gives a count below 1, and then the board is as it was, so a refused effect replaces nothing. Otherwise it makes just the change that was asked for.

**Resolving it**
- Resolving always ends. An answer lists the layers in their declared order, and each active effect exactly once, in its own layer. A replaced effect plays no part in the answer or in a failure.
- No effect goes before one in its layer that would change it, unless the two are in a loop. A loop goes oldest first.
- An effect changes a piece only if its condition holds at its turn. One that's off can't fail.
- Each turn goes to the oldest effect that isn't waiting. A loop waits as a whole until its oldest effect has gone. After that, each of the rest waits for its older mates, and for any outsider that would change it.
- The pieces are just what comes of applying the effects in that order, with exact arithmetic. So the same board always gives the same order and values.
- It fails just if some effect's arithmetic has no 64-bit answer on its turn. The failure names the first such effect, a piece and an attribute on which that happened, and whether it was an overflow or a division by zero.

**The explanation**
- Each effect's turn is a step, which lists just the values that its effect changed, from what and to what, and just the loops that started with it in them, each apart and in the order that they started. It gives the effect's group and source, what's left of its duration, and whether it was off.
- A step's waits name everything that it was waiting for, alone or as part of a whole loop, whenever a younger effect went ahead, and each reason was true at such a turn. An effect that was overtaken always has one.

Two of those terms set limits on what's proved:
- **"Would change"** looks just one effect ahead. B would change A if applying B next would alter which pieces A applies to, even by switching A on or off, or an amount that A uses. That trial obeys B's condition, and skips any action that would overflow or divide by zero. So A doesn't wait for a change that takes two other effects to bring about. With "boost red pieces", "turn blue pieces red" and "turn the knight blue", in that order and with no blue piece yet, the boost goes first and misses the knight.
- **A loop** can take in an outsider once it has started. Its effects then wait for each other by age, and an outsider that closes a circle with those waits starts another loop with the effects in that circle. So it goes by age too, and may come after an effect that it would have changed.

The claims are on the calls in layers/layers.stet. They're written in definitions that never run: meaning.stet says what an effect does, when it would change another and which are active, order.stet says whose turn it is, explanation.stet what a step has to list, and fairness.stet what a player should never see.

## What's checked at run time
The proofs are about calls that give an answer or fail. They don't rule out a panic. The only one that's known is running out of stack, on a filter that's nested about 150,000 deep or more. The program also panics if one of these checks fails:
- The loops come from Stet's graph library, which doesn't prove them, so they're checked on every turn that has a wait. It's proved that only the right loops pass that check.
- The library's own assumptions hold, such as that some effect can always go, and that an accepted effect only names declared attributes.

## What's only tested
`stet test --scripts` runs the tests.
- No proof shows that the definitions say what the spec means. So random games are compared, down to the whole explanation or failure, with a slow, plain resolver that doesn't share them (layers/tests/). The order is also checked for every way that four effects can depend on each other.
- Tests show that a `Condition` with only a filter holds if any piece matches. The claims see it as a count of at least 1.
- Where several answers would be true, the choice is only tested. That covers the order of a step's waits, that none is repeated, which reason each gives, which piece a failure names if several would do, and which name is blamed when an effect or the rules are refused.
- Looking up a value with `number` or `words` in an answer is only tested, and so is the wording of messages.
- The command, its file format and all that it prints are only tested.
- Speed is tested by two scripts. test/quick.sh gives six large boards ten seconds each, and test/twins.sh times drawn boards against easier twins.

## Scenario files
Each line is one statement and ends with LF or CR LF, and `#` starts a comment. A name has letters, digits and underscores, and doesn't start with a digit.

| Statement | What it does |
|-|-|
| `layers a, b`, `numbers a, b`, `words a, b`, `events a, b` | Declare the layers in order, the attributes that hold a number or a set of words, and the events that durations count. These come first. |
| `piece NAME`, `piece NAME: strength = 3, color = red blue` | Adds a piece. |
| `base NAME: strength = 4` | Changes its base values. |
| `effect NAME in LAYER on TARGETS: ACTION, ACTION` | Adds an effect. |
| `effect NAME in LAYER as GROUP from PIECE for COUNT EVENT while CONDITION on …` | Adds one with a group, a source, a duration or a condition. Each is optional, and they come in that order. |
| `remove effect NAME`, `remove piece NAME` | Removes one. Removing a piece ends the effects whose source it is. |
| `end EVENT` | Counts down the effects that last for that event, and ends those that run out. |
| `show`, `show NAME, NAME` | Explains every piece, or just these. A scenario with no `show` gets one at its end. |

- **Targets** are `all`, a piece's name, `color has red`, or `strength >= 3` with any of `<`, `<=`, `==`, `!=`, `>=` and `>`. Combine them with `not`, `and` and `or`, which bind in that order.
- **A number's actions** are `=`, `+=`, `-=`, `*=` and `/=`. The amount is a number, the target's own attribute (`armor`), another piece's (`king.armor`), or `count(TARGETS)`.
- **The actions on words** are `=`, `+=` and `-=`, with one or more words, or `(none)`. No word after the first can be `as`, `from`, `for` or `while`, which is refused as a clause that belongs before `on`. To add such a word, put it first, as in `skills += fly, skills += while`. Those four are ordinary words in base values, in filters and in the library.
- **A condition** is either TARGETS, which holds if any piece matches, or `count(TARGETS) >= 2` with any of the six comparisons. So "no piece is red" is `count(color has red) == 0`, while `not color has red` holds if any piece isn't red.

Each effect that `remove piece` or `end` ends gets a line such as `at line 9: rage ended`, oldest first, and an effect that replaces another gets one such as `at line 9: sun replaces rain`. Neither counts as a `show`. An explanation gives an effect's group, its source and what's left of its duration, as in `sun (as weather, from king, for 2 turn)`, and says if it `is off, since its condition doesn't hold`. A wait tells what was true at an earlier turn, so it may name an effect that then goes later, or a loop that broke up before it started.

## Size and speed
A board has no size limit. A hundred effects in a layer are quick, and a thousand that all read and change every piece may take minutes.

These are the built command's times, on one core, with all the effects in one layer. Attributes that no effect uses add little to them.

| Board | Time |
|-|-|
| 100 tangled effects on 100 pieces | under 0.1 s |
| 300 tangled effects on 300 pieces | 3 s |
| 300 effects `on n > 0: n += 1` on 300 pieces, with or without 40 unused attributes | 1.5 s |
| 200 effects that count the red pieces among 300, and wait for 100 dyes | 1.5 s |
| 5,000 effects that each name a piece and never wait, even if each piece's five are a loop | under 0.5 s |
| A boost that waits for a dye on each of 1,000 pieces, or of 2,500 | 0.4 s, or 2 s |
| A random mix of 5,000 effects that each keep to one of 1,000 pieces | 4 s |

Two effects are only tried against each other if one changes an attribute that the other reads, on a piece that its names don't rule out. What a condition reads and names counts as its effect's. But those trials are made again at each turn, for the oldest effects up to the one that goes. That leaves these as **the slowest kinds of board:**

| Kind | Example | Time |
|-|-|-|
| Many effects read and change many pieces, even if none waits. The time grows with the square of the effects, times the pieces. | 1,000 effects `on n > 0: n += 1` on 1,000 pieces | 1 minute |
| The same, on long lists of words, which are copied in each trial. | 300 effects `on not c has z` that each add their own word to 300 pieces | 1.5 minutes |
| Many effects wait for many others. The time grows with the cube of the effects. | On one piece, 500 effects `n += m` wait for 500 effects `m += 1`, or 1,000 for 1,000 | 20 s, or 3 minutes |
| While they wait, they would also change part of each other's filters, or each other's counts. That multiplies the cube by the pieces. | The 200 counters above, but `on n > 3 or m == 0`, or in a loop through `m += count(n > 3)` | 45 s, or 30 s |
| Thousands of effects wait for thousands of turns, even on separate pieces. The time grows with the two multiplied. | On each of 1,000 pieces, a loop of four waits for a dye, and the dyes are the youngest | 12 s |

An answer holds every change to every piece, and every loop and wait, even to show one piece. So these are **the hungriest:**

| Board | Memory | Time |
|-|-|-|
| 5,000 effects `on all: n += 1` on 1,000 pieces | 785 MB | 1 s |
| 300 effects that each add their own word to 300 pieces, or 500 to 500 | 1.1 GB, or 4.9 GB | 2 s, or 9 s |
| One loop of 5,000 effects | 2.2 GB | 4 s |
