# Notes

## Open questions
- **What makes two lots the same lot?** SPEC.md doesn't say. A label can't, since two deliveries may share one, and nor can a number that a queue hands out, since pieces move between queues. So the caller gives each lot an id. Two lots are the same only if their ids, labels, quantities and totals all match, so an id that's reused by mistake can't change a total. But two deliveries that match in all of those do rejoin, and a lot that's rebuilt with its totals in another order, as a database might return them, doesn't rejoin the original. The alternative for that is to sort totals by name, and lose the caller's order.
- **Should a queue refuse units that it already holds?** Here it doesn't, since a piece is a plain value. So pushing a piece twice, or pushing what `peek` returned, silently doubles its units and its cost. Refusing would take an index of each lot's offsets and a new failure on every push, and would still miss a piece that's in two queues.
- **Is a total that a lot doesn't have 0, or a mistake?** Here it's 0, so that one queue can hold lots with different totals. But a misspelled name, such as `"Cost"` for `"cost"`, then silently gives 0 too. The alternative is to return none, or to fail.
- **Should totals that add up in a lot also add up in each piece?** Here each is rounded on its own. So with a net of 3, a tax of 2 and a gross of 5 over five units, the first unit carries 0, 0 and 1. The alternative is to let a lot declare one total as the sum of others.
- **Does every push displace?** Here the caller chooses. A plain push refuses what doesn't fit, as a warehouse would, and a displacing push makes room, as a pipeline does.
- **Should a bad cut or capacity be a failure that the caller can catch?** Here `slice`, `split` and `Queue` panic, even on a `split` at either end of a piece, so a caller has to check a user's numbers first. A queue's own calls fail instead.

## What must always hold
1. No unit is lost, made up or moved out of order. A draw gives me exactly the stretch that I asked for, and each piece names its true lot and offsets.
2. However a lot is cut up, its pieces' shares add up to exactly its totals.
3. A piece's share depends only on its offsets, so many small draws cost the same as one large one, and no share is a whole unit away from its exact proportion.
4. Neighbors become one piece if they were adjacent in the same lot, and never otherwise.
5. A container never holds more than its capacity, and I'm handed all that a push displaces.
6. A call that's refused changes nothing.

## Other rules
- A label or a total's name is any text, even an empty one, and is compared exactly.
- A draw or a peek of 0 returns no pieces, and cuts nothing.
- A queue with a capacity of 0 passes every displacing push straight through.
- When `draw_front` or `draw_back` is refused, its `OutOfRange` has `at: 0`.
- An `insert` that's out of range fails with `OutOfRange`, which has `amount: 0`, even if the piece doesn't fit either.
