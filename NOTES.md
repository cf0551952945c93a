# Notes

## What must always hold
1. No unit is lost, made up or moved out of order. A draw gives me exactly the stretch that I asked for, and each piece names its true lot and offsets. After a move, the two queues and what was forced out hold exactly the units and totals that the two queues held before.
2. However a lot is cut up, its pieces' shares add up to exactly its totals.
3. A piece's share depends only on its offsets, so many small draws cost the same as one large one, and no share is a whole unit away from its exact proportion.
4. Neighbors become one piece if they were adjacent in the same lot, and never otherwise.
5. A container never holds more than its capacity, and I'm handed all that a push or a move displaces.
6. A call happens whole or not at all. If it's refused, nothing changes, in either queue of a move.
7. A pick or a move by pick takes exactly the amount that I asked for, only from its selection, and never leaves a matching unit that's nearer its end than one that it took. Neither they nor a recall ever miss a matching unit, however it came into the queue and whatever was taken before.
8. Only `set_capacity` changes a queue's capacity. After it, every call answers just as it would on a queue that was made with the new capacity and holds the same pieces.
9. Memory follows the stock that's held, and doesn't grow with the number of calls, or of lots that have come and gone.

## Other rules
- A label or a total's name may be any text, even an empty one.
- A draw, a peek, a pick or a move of 0 returns no pieces, and cuts nothing. A move of 0 fits a full target.
- A queue may have a capacity of 0, and then passes every displacing push or move straight through.
- When `draw_front` or `draw_back` is refused, its `OutOfRange` has `at: 0`.
- An `insert` that's out of range fails with `OutOfRange`, which has `amount: 0`, even if the piece doesn't fit either.
- A move's `NoRoom` is printed as "a piece of 8", even if its 8 units are in several pieces.
