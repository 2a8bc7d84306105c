# Notes

## Open questions about the spec
- **Does "doubles its strength" wait for an effect that adds to strength?** Here it doesn't. What an effect "does" is its operation and its amount, and "multiply by 2" is the same whatever it's applied to. Otherwise any two effects on one number would form a loop. A developer who wants the wait writes "add its own strength".
- **Does a loop stay oldest first once its oldest effect has gone?** Here it does, even if the rest no longer form a loop by themselves. The other reading would apply a loop of three as first, third, second. That order can also pull an outsider in: if the second then depends on an effect that depends on the third, those three count as a loop, and go by age.
- **What if one effect of a loop also depends on an effect outside it?** Until the loop has started, all of it waits for that one, so that neither rule is broken. Once its oldest has gone, only that effect and its younger mates wait, and the older ones go ahead. The other choice is to hold up the whole loop then too.
- **How far ahead does "would change" look?** One effect ahead: A waits for B if applying B to the pieces as they are now would change A. This is worked out again after each effect. So with "boost red pieces", "turn blue pieces red" and "turn the knight blue", in that order and with no blue piece yet, the boost goes first and misses the knight. Putting colors in an earlier layer avoids that.
- **Should the order bend to avoid a division by zero or an overflow?** Here it doesn't. If "turn the knight red and divide its strength by its speed" is older than "set white pieces' speed to 2", they're a loop. So the first goes first, and with a speed of 0 the board has no answer, though the other order would have one.
- **How large can a board be?** The spec gives no size. Here a hundred effects in a layer are quick, but a thousand that all read and change every piece take minutes (README.md has the times).

## Rules that must always hold
1. Removing an effect leaves every piece exactly as if that effect had never been added.
2. Every active effect gets exactly one turn, in its own layer, and the layers go in the order that I gave.
3. Within a layer, an effect never goes before another that would change what it applies to or what it does, unless the two are in a loop. Otherwise the oldest goes first.
4. Effects in a loop go oldest first, and the same board always gives the same answer.
5. The explanation is true: its changes lead from the base values to the result, and an effect that a younger one overtook says what it waited for.
6. I never get a wrong number or a half-made change. What can't be done is refused, and leaves the board as it was.

## Other rules
- An effect's age is the order in which it was added. One that's removed and added again is the youngest.
- An effect that waited goes as soon as it's the oldest that can go. A loop doesn't overtake an unrelated older effect, so its members may have others between them.
- An effect's waits list all that it or its loop was waiting for whenever a younger effect went ahead of it, each once and with the first reason that was found. In a loop that has started, an effect lists the older mate that holds it up, and not what that mate waits for. A reason names the first piece that would be gained or lost, or else the first action whose amount would change.
- An effect never waits for one in a later layer, and one with no targets doesn't wait for its amounts.
- Targets are worked out at the effect's turn, so an effect also reaches pieces that were added after it.
- An effect's actions run in order, but its targets and all its amounts are read first.
- Division rounds down, so -7 divided by 2 is -4.
- If an effect overflows or divides by zero on its turn, the whole board has no answer until something changes. The failure names its first such piece and action. If it would only do so when tried early, that isn't an error. Just that action on that piece is left out of the trial, so others still wait for the rest of what it does.
- An effect can only name pieces that exist when it's added. If one is then removed, the effect stays, an action that reads that piece is skipped, and a later piece with the same name takes its place.
- Words aren't declared, so a misspelled one matches nothing. They're listed in byte order, and all names are case-sensitive.
- In a scenario, a piece or an attribute can't be named `all` or `not`, and a name may have any printable character outside ASCII.
