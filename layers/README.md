# layers
Works out game pieces' attributes from their base values and a stack of temporary effects. To use it in a Stet program, run `stet add PATH/TO/layers game/layers`, and write `import game/layers`. It only computes, and needs no grants. The project's examples/demo/main.stet is a whole program to start from.

| Call | What it does |
|-|-|
| `Board(Rules { layers, numbers, words, events })` | Declares the layers in order, the number attributes, the word attributes and the events that durations count. |
| `add_piece(name)` | A new piece's numbers are 0, and it has no words. |
| `remove_piece(name)` | Also ends the effects whose source it is, and returns their names, oldest first. |
| `set_number(piece, attribute, n)`, `set_words(piece, attribute, words)` | Sets a base value. |
| `add_effect(Effect { name, layer, targets, actions })` | Adds the youngest effect. It may also have a `group`, a `source`, a `duration` and a `condition`. Returns the name of the effect that it replaces in its group, or none. |
| `remove_effect(name)`, `has_effect(name)` | Removes or looks for one, even if it's replaced. Removing a group's active effect brings back the next youngest. |
| `active_effects()` | Returns the effects that aren't replaced, oldest first. The board's `effects` has the replaced ones too. |
| `end_event(event)` | Counts down the effects that last for it, and returns the names of those that end, oldest first. |
| `resolve()` | Returns a `Resolution`, with `number(piece, attribute)`, `words(piece, attribute)`, all the `pieces`, and the `layers` whose steps explain them. A step has its effect's `group` and `source`, what's left of its `duration`, and whether it `is_off`. Its `loops` are in the order that they started, and each lists the other effects in it, oldest first. |

A replaced effect keeps its name, and comes back unannounced when its replacement goes. To be rid of it for good, pass the name that `add_effect` returns to `remove_effect`.

A change that uses an unknown name, takes one that's in use or gives a duration's count below 1 fails with a `Refusal`. `resolve` fails with `Unresolvable` if an effect overflows a 64-bit number or divides by zero. It starts afresh at each call, so keep its answer until the board changes.

## The vocabulary of effects
| Part | Cases |
|-|-|
| `targets` | `:every_piece`, `:named(piece)`, `:has(attribute, word)`, `:compare(attribute, :at_least, n)` and five other comparisons, `:unless(filter)`, `:all_of(filters)`, `:any_of(filters)` |
| a number action | `:number(attribute, how, amount)`, where `how` is `:set`, `:add`, `:subtract`, `:multiply` or `:divide` |
| its amount | `:fixed(n)`, the target's `:own(attribute)`, another `:piece(name, attribute)`, or `:count(filter)` |
| a word action | `:words(attribute, how, words)`, where `how` is `:set`, `:add` or `:remove` |
| `group` | any name, which isn't declared |
| `source` | a piece's name |
| `duration` | `Countdown { count: 2, event: "turn" }` |
| `condition` | `Condition { filter }`, which holds if any piece matches, or `Condition { filter, comparison, count }`, which compares how many do |
