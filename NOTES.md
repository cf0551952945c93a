# Notes

## Open questions
None.

## What must always hold
1. No unit is lost, made up or moved out of order. A draw gives me exactly the stretch that I asked for, and each piece names its true lot and offsets.
2. However a lot is cut up, its pieces' shares add up to exactly its totals.
3. A piece's share depends only on its offsets, so many small draws cost the same as one large one, and no share is a whole unit away from its exact proportion.
4. Neighbors become one piece if they were adjacent in the same lot, and never otherwise.
5. A container never holds more than its capacity, and I'm handed all that a push or a move displaces.
6. A call that's refused changes nothing.
7. A pick takes exactly the amount that I asked for, only from its selection, and never leaves a matching unit that's nearer its end than one that it took.
8. A move happens whole or not at all. If it's refused, neither queue changes.
9. After a move, the two queues and what was forced out hold exactly the units and totals that the two queues held before.
10. After a change of capacity, every call answers just as it would on a queue that was made with the new capacity and holds the same pieces.
11. No other call changes a queue's capacity.
12. A pick, a move or a recall never misses a matching unit, however it came into the queue and whatever was taken before.
13. Memory follows the stock that's held, and doesn't grow with the number of calls, or of lots that have come and gone.

## Other rules
- In a long run of picks, moves or recalls, the time follows what's taken, and not the stock that's left alone. A question or a refused call may go through the whole queue.
- A capacity below the stock that's held is refused. The caller has to draw or move the excess first.
- The caller gives each lot an id. Two lots are the same if their ids, labels and quantities match, and they have the same totals in the same order.
- A queue accepts units that it already holds, and then counts them and their totals twice.
- A total that a lot doesn't have is 0, but a lot with a total of 0 isn't the same lot as one that lacks it.
- Each total is rounded on its own, even if it's the sum of others in the lot.
- The caller chooses whether a push displaces. A plain one refuses what doesn't fit.
- A bad range for `slice` or `split`, or a negative capacity for a new queue, panics. A queue's own calls fail instead.
- A label or a total's name is any text, even an empty one, and is compared exactly.
- A draw, a peek, a pick or a move of 0 returns no pieces, and cuts nothing. A move of 0 fits a full target.
- A queue with a capacity of 0 passes every displacing push or move straight through.
- When `draw_front` or `draw_back` is refused, its `OutOfRange` has `at: 0`.
- An `insert` that's out of range fails with `OutOfRange`, which has `amount: 0`, even if the piece doesn't fit either.
- A move's `NoRoom` is printed as a push's is, so it says "a piece of 8" even if the block has several.
