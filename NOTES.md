# Notes

## Rules that must always hold
1. Removing an effect leaves every piece exactly as if that effect had never been added.
2. Every active effect gets exactly one turn, in its own layer, and the layers go in the order that I gave.
3. Within a layer, an effect never goes before another that would change what it applies to or what it does, even by switching it on or off, unless the two are in a loop. Otherwise the oldest goes first.
4. Effects in a loop go oldest first, and the same board always gives the same answer.
5. The explanation is true: its changes lead from the base values to the result, an effect that a younger one overtook says what it waited for, and each loop that it lists really started as one loop.
6. I never get a wrong number or a half-made change. What can't be done is refused, and leaves the board as it was, so a refused effect replaces nothing.
7. An effect ends exactly when its source goes or its count runs out, and leaves the board as if I'd removed it by hand.
8. An effect changes a piece only if its condition holds at its turn.
9. No two effects of one group are ever active together.

## Other rules
**Order**
- An effect's age is the order in which it was added, and nothing else alters it. One that's removed and added again is the youngest.
- What an effect "does" is its operation and its amount. So "double its strength" doesn't wait for an effect that adds to strength, but "add its own strength" does.
- An effect never waits for one in a later layer. One with no targets doesn't wait for its amounts, and one that would have no pieces either way doesn't wait to be switched on or off.
- A loop doesn't overtake an unrelated older effect, so its members may have others between them.
- The order doesn't bend to avoid a division by zero or an overflow. If a loop's oldest effect divides by zero, the board has no answer, even if another order would have one.
- A step lists each effect that it waited for once, with the first reason that was found. That names the first piece that would be gained or lost, or else the first action whose amount would change. In a loop that has started, an effect lists the older mate that holds it up, and not what that mate waits for.

**An effect's turn**
- Targets are worked out at the effect's turn, so an effect also reaches pieces that were added after it.
- An effect's actions run in order, but its targets and all its amounts are read first.
- Division rounds down, so -7 divided by 2 is -4.
- A failure names the first piece and action that have no answer. The whole board then has no answer until something changes, but effects can still be added, replaced and ended.

**How long an effect lasts**
- An effect can only name pieces that exist when it's added. If one that its targets, amounts or condition name is then removed, the effect stays, an action that reads that piece is skipped, and a later piece with the same name takes its place. A later piece with the name of its source doesn't bring an ended effect back.
- An effect `for 2 turn` ends at the second `end turn` after it was added, whether its condition held or not. Other events don't count, and ending an event that no effect counts is fine. The count has to fit in 64 bits.
- Ending an effect frees its name.
- Of a group's effects, the youngest is the active one, whatever their layers and targets, and even if it's off.

**Names**
- No two layers share a name, and nor do two attributes or two events. Things of different kinds may, so an event can have the name of a layer, an attribute or a piece.
- Groups aren't declared, and one may have the name of anything else. In the library, an empty name is a group like any other.
- Words aren't declared, so a misspelled one matches nothing. They're listed in byte order, and all names are case-sensitive.
- In a scenario, a piece or an attribute can't be named `all` or `not`. No other name is reserved, so in an action on words, `none`, `and` and an attribute's name are only words. A name may have any printable character outside ASCII.

**The command**
- Declarations are over once a piece or an effect has been added, even if it's gone.
- A board is only resolved at a `show`, so an effect that would fail after the last one isn't reported.
- `show` lists each piece once, in the order named, but a step's changes are in the board's order.
