# Notes

## Open questions about the spec
- **Does "doubles its strength" wait for an effect that adds to strength?** Here it doesn't. What an effect "does" is its operation and its amount, and "multiply by 2" is the same whatever it's applied to. Otherwise any two effects on one number would form a loop. A developer who wants the wait writes "add its own strength".
- **Does a loop stay oldest first once its oldest effect has gone?** Here it does, even if the rest no longer form a loop by themselves. The other reading would apply a loop of three as first, third, second.
- **What if one effect of a loop also depends on an effect outside it?** The whole loop waits for that one, so that neither rule is broken.
- **How far ahead does "would change" look?** One effect ahead: A waits for B if applying B to the pieces as they are now would change A. This is worked out again after each effect.

## Rules that must always hold
1. Removing an effect leaves every piece exactly as if that effect had never been added.
2. Every active effect gets exactly one turn, in its own layer, and the layers go in the order that I gave.
3. Within a layer, an effect never goes before another that would change what it applies to or what it does, unless the two are in a loop. Otherwise the oldest goes first.
4. Effects in a loop go oldest first, and the same board always gives the same answer.
5. The explanation is true: its changes lead from the base values to the result, and an effect that a younger one overtook says what it waited for.
6. I never get a wrong number or a half-made change. What can't be done is refused, and leaves the board as it was.
