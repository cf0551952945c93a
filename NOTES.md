# Notes

## Open questions
- **What makes two lots the same lot?** SPEC.md doesn't say. A label can't, since two deliveries may share one, and nor can a number that a queue hands out, since pieces move between queues. So the caller gives each lot an id. Two lots are the same only if their ids, labels, quantities and totals all match, so an id that's reused by mistake can't change a total.
- **Does every push displace?** Here the caller chooses. A plain push refuses what doesn't fit, as a warehouse would, and a displacing push makes room, as a pipeline does.

## What must always hold
1. No unit is lost, made up or moved out of order. A draw gives me exactly the stretch that I asked for, and each piece names its true lot and offsets.
2. However a lot is cut up, its pieces' shares add up to exactly its totals.
3. A piece's share depends only on its offsets, so many small draws cost the same as one large one, and no share is a whole unit away from its exact proportion.
4. Neighbors become one piece if they were adjacent in the same lot, and never otherwise.
5. A container never holds more than its capacity, and I'm handed all that a push displaces.
6. A call that's refused changes nothing.

## Other rules
- A piece is a plain value. Nothing stops a caller from pushing the same one twice, and its units and shares then count twice.
- Two lots with the same totals in a different order aren't the same lot.
- A label or a total's name is any text, even an empty one, and is compared exactly.
- A draw or a peek of 0 returns no pieces, and cuts nothing.
- A queue with a capacity of 0 passes every displacing push straight through.
- When `draw_front` or `draw_back` is refused, its `OutOfRange` has `at: 0`.
- An `insert` that's out of range fails with `OutOfRange`, which has `amount: 0`, even if the piece doesn't fit either.
