# layers
Works out game pieces' attributes from their base values and a stack of temporary effects. To use it in a Stet program, run `stet add PATH/TO/layers game/layers`, and write `import game/layers`. It only computes, and needs no grants. The project's examples/demo/main.stet is a whole program to start from.

| Call | What it does |
|-|-|
| `Board(Rules { layers, numbers, words })` | Declares the layers in order, the number attributes and the word attributes. |
| `add_piece(name)`, `remove_piece(name)` | A new piece's numbers are 0, and it has no words. |
| `set_number(piece, attribute, n)`, `set_words(piece, attribute, words)` | Sets a base value. |
| `add_effect(Effect { name, layer, targets, actions })` | Adds the youngest effect. |
| `remove_effect(name)`, `has_effect(name)` | Removes or looks for one. |
| `resolve()` | Returns a `Resolution`, with `number(piece, attribute)`, `words(piece, attribute)`, all the `pieces`, and the `layers` whose steps explain them. |

A change that uses an unknown name, or takes one that's in use, fails with a `Refusal`. `resolve` fails with `Unresolvable` if an effect overflows a 64-bit number or divides by zero. It starts afresh at each call, so keep its answer until the board changes.

## The vocabulary of effects
| Part | Cases |
|-|-|
| `targets` | `:every_piece`, `:named(piece)`, `:has(attribute, word)`, `:compare(attribute, :at_least, n)` and five other comparisons, `:unless(filter)`, `:all_of(filters)`, `:any_of(filters)` |
| a number action | `:number(attribute, how, amount)`, where `how` is `:set`, `:add`, `:subtract`, `:multiply` or `:divide` |
| its amount | `:fixed(n)`, the target's `:own(attribute)`, another `:piece(name, attribute)`, or `:count(filter)` |
| a word action | `:words(attribute, how, words)`, where `how` is `:set`, `:add` or `:remove` |
