# Notes

## Open questions about the spec
None.

## Rules that must always hold
1. Removing an effect leaves every piece exactly as if that effect had never been added.
2. Every active effect gets exactly one turn, in its own layer, and the layers go in the order that I gave.
3. Within a layer, an effect never goes before another that would change what it applies to or what it does, unless the two are in a loop. Otherwise the oldest goes first.
4. Effects in a loop go oldest first, and the same board always gives the same answer.
5. The explanation is true: its changes lead from the base values to the result, and an effect that a younger one overtook says what it waited for.
6. I never get a wrong number or a half-made change. What can't be done is refused, and leaves the board as it was.
7. An effect ends exactly when its source goes or its count runs out, and leaves the board as if I'd removed it by hand.
8. An effect changes a piece only if its condition holds at its turn.
9. An effect never goes before one that would change its pieces by switching it on or off, unless the two are in a loop.
10. No two effects of one group are ever active together.
11. An effect that's refused replaces nothing.
12. Each loop that an explanation lists really started as one loop, and its effects went oldest first.

## Other rules
- What an effect "does" is its operation and its amount. So "double its strength" doesn't wait for an effect that adds to strength, but "add its own strength" does.
- "Would change" looks one effect ahead, for conditions too: A waits for B if applying B to the pieces as they are now would change A. This is worked out again after each effect. So with "boost red pieces", "turn blue pieces red" and "turn the knight blue", in that order and with no blue piece yet, the boost goes first and misses the knight.
- A loop starts when its oldest effect goes, and then stays oldest first, even if the rest no longer form a loop by themselves. That order can pull an outsider in: if the second of three then depends on an effect that depends on the third, those three start another loop, and go by age.
- If one effect of a loop depends on an effect outside it, all of the loop waits for that one until the loop has started. Once its oldest has gone, only that effect and its younger mates wait, and the older ones go ahead.
- The order doesn't bend to avoid a division by zero or an overflow. If a loop's oldest effect divides by zero, the board has no answer, even if another order would have one.
- A board has no size limit. A hundred effects in a layer are quick, and a thousand that all read and change every piece may take minutes.
- An effect's age is the order in which it was added. One that's removed and added again is the youngest. Counting down, being off, or being replaced and coming back doesn't alter it.
- An effect that waited goes as soon as it's the oldest that can go. A loop doesn't overtake an unrelated older effect, so its members may have others between them.
- An effect's waits list all that it or its loop was waiting for whenever a younger effect went ahead of it, each once and with the first reason that was found. In a loop that has started, an effect lists the older mate that holds it up, and not what that mate waits for. A reason names the first piece that would be gained or lost, or else the first action whose amount would change.
- An effect never waits for one in a later layer, and one with no targets doesn't wait for its amounts.
- Targets are worked out at the effect's turn, so an effect also reaches pieces that were added after it.
- An effect's actions run in order, but its targets and all its amounts are read first.
- Division rounds down, so -7 divided by 2 is -4.
- If an effect overflows or divides by zero on its turn, the whole board has no answer until something changes. The failure names its first such piece and action. If it would only do so when tried early, that isn't an error. Just that action on that piece is left out of the trial, so others still wait for the rest of what it does.
- An effect can only name pieces that exist when it's added. If one is then removed, the effect stays, an action that reads that piece is skipped, and a later piece with the same name takes its place. That goes for a piece in its condition too, but not for its source: removing that ends the effect, and a later piece with its name doesn't bring it back.
- An effect `for 2 turn` ends at the second `end turn` after it was added, whether its condition held or not, unless its source goes first. Other events don't count, and ending an event that no effect counts is fine. The count is from 1 up, within 64 bits.
- Ending an effect frees its name, and works even on a board that has no answer. The effects that a change ended are reported oldest first.
- Events are declared under the same rules as layers: no two share a name, but one may have the name of a layer, an attribute or a piece.
- A condition is read at the effect's turn, along with the targets. If it doesn't hold, the effect is off: it stays and takes its turn, but applies to no piece, so its arithmetic can't fail. Trying an effect early reads its condition too.
- An effect waits for one that would switch it on or off only if it would gain or lose a piece by that. One that would be off either way has no reason to wait.
- Of a group's effects, the youngest is the active one, whatever their layers and targets, and even if it's off. The others are replaced: they take no turn, can't fail, make nothing wait and aren't in the explanation. An effect with no group is always active.
- A replaced effect stays on the board, and is active again once all the younger ones in its group have gone. Nothing is printed or reported when it comes back.
- A replaced effect keeps its name, so no new effect can take that. It can be removed, counts down and ends with its source. Its ending is reported like any other.
- Adding an effect reports only the one that was active in its group, and works even on a board that has no answer.
- Groups aren't declared, and one may have the name of anything else. In the library, an empty name is a group like any other.
- Words aren't declared, so a misspelled one matches nothing. They're listed in byte order, and all names are case-sensitive.
- In a scenario, a piece or an attribute can't be named `all` or `not`. No other name is reserved, and a name may have any printable character outside ASCII.
