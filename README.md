# Layered modifier resolver
A library that works out game pieces' attributes from stacked temporary effects, and a command that replays a scenario and explains each result.

Effects apply in layers, in the order that the game declares. Within a layer the oldest goes first, except that an effect waits for any other that would change which pieces it applies to, or an amount that it uses. The resolver finds that out by trying the effects on the pieces at hand, again after each one. Effects that wait for each other in a loop go oldest first.

- [layers/](layers/README.md) is the library, and examples/demo/main.stet is a program that uses it.
- src/ is the command.
- NOTES.md has the choices that were made where the spec is silent.

## The command
    stet build
    tmp/main examples/knight.scenario

With no file it reads standard input. That scenario begins:

    layers boosts
    numbers strength
    words color
    piece knight: strength = 3, color = white

    effect rage in boosts on knight: strength *= 2
    effect banner in boosts on color has red: strength += 1
    effect dye in boosts on knight: color = red
    show

which prints:

    at line 9
      base
        knight: strength = 3, color = white
      layer boosts
        rage
          knight: strength 3 -> 6
        dye
          knight: color white -> red
        banner
          waited for dye, which would change whether it applies to knight
          knight: strength 6 -> 7
      result
        knight: strength = 7, color = red

examples/skirmish.scenario has several layers, a loop and a chain of waits. The command stops at a scenario's first mistake, names its line and exits with 1. It exits with 2 for a wrong option or a file that it can't read.

## Scenario files
Each line is one statement, and `#` starts a comment. A name has letters, digits and underscores, and doesn't start with a digit.

| Statement | What it does |
|-|-|
| `layers a, b`, `numbers a, b`, `words a, b` | Declare the layers in order, and the attributes that hold a number or a set of words. These come first. |
| `piece NAME`, `piece NAME: strength = 3, color = red blue` | Adds a piece. |
| `base NAME: strength = 4` | Changes its base values. |
| `effect NAME in LAYER on TARGETS: ACTION, ACTION` | Adds an effect. |
| `remove effect NAME`, `remove piece NAME` | Removes one. |
| `show`, `show NAME, NAME` | Explains every piece, or just these. A scenario with no `show` gets one at its end. |

- **Targets** are `all`, a piece's name, `color has red`, or `strength >= 3` with any of `<`, `<=`, `==`, `!=`, `>=` and `>`. Combine them with `not`, `and` and `or`, which bind in that order.
- **A number's actions** are `=`, `+=`, `-=`, `*=` and `/=`. The amount is a number, the target's own attribute (`armor`), another piece's (`king.armor`), or `count(TARGETS)`.
- **The actions on words** are `=`, `+=` and `-=`, with one or more words, or `(none)`.

## What's proved
- Adding an effect, making any other changes and then removing it leaves the same board as making only those changes. The pieces are worked out from the board alone (layers/proved.stet).
- A change that's refused leaves the board as it was. Which changes are refused is only tested.
- Resolving always ends. When it gives an answer, that lists the layers in their declared order, and each active effect exactly once, in its own layer.
- Each arithmetic operation gives the exact answer if there is one that fits in 64 bits, and otherwise fails.
- Given what each effect waits for and which form loops, the function that picks the next effect picks the oldest that, with its loop, waits for nothing else. Finding the dependencies and the loops, and applying the pick, are only tested.

## What's only tested
- The order of the effects and the pieces' final values. They're compared with a slow, plain resolver on random games (layers/tests/), and the order is checked for every way that four effects can depend on each other.
- That an explanation's changes lead from the base values to the result, and that its reasons are true.
- The command and its file format.

Run-time checks stop the program if one of the library's own assumptions is broken, such as that an accepted effect only names declared attributes.

## Speed
With 100 pieces and 100 tangled effects in one layer, resolving takes about 20 ms, and with 300 of each, about a second. The time grows with up to the cube of the number of effects that interact in a layer, times the number of pieces. Independent effects are much cheaper: 5,000 on 1,000 pieces take about 0.2 s.
