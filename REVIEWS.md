# Reviews

## 2027-01-08, at adc3131
**No bug was found.**

### What was tried
All of it was from a separate project that added the package, as a user's would.
- 300,000 random calls on two queues, of every kind, against a Python model. Each answer, each refusal's text, and both queues' pieces, shares and capacities matched after every call. The input had amounts at and beside each limit, quantities and totals up to the limits of an Int, capacities that kept changing, pieces put back or pushed twice, lots that share an id, copied queues, and labels that are empty or differ only in case, spacing or how an accent is encoded.
- Timings at 200,000 and 2,000,000 pieces: all different lots, one piece many times over, and two lots shuffled together that rejoin after a recall. Pushes, small moves and `set_capacity` took about the same time at both sizes, and no call on a whole queue took a second. At 200,000 pieces, a label of 100 KB cost nothing more, and 5,000 totals slowed rejoining about as README.md says.
- Moving a queue into itself, and editing or forging a piece, a lot or a capacity. The compiler refuses each.
- Both examples in README.md, which print what it says, and catching each failure by its type.

### For the owner to decide
These were all seen. None breaks the spec or a ticket, but each could hurt a user.
1. **Picking one label again and again gets slower each time,** since every pick passes over what the earlier ones left. Take a million lots of 100 units, labeled "g0" to "g9" in turn. 20,000 calls of `pick(:label("g0"), 100, :front)` took 83 s, rising from 1 ms each to 7 ms. One pick of that many units took 14 ms. The ticket on picks allows this, and its timed case takes the labels in turn, so nothing piles up there. Is that acceptable for a warehouse where one product sells faster than the rest?
2. **A capacity below the stock is refused.** On a queue that holds 6, `set_capacity(5)` fails with `BadCapacity`. So after an inspection lowers a tank's limit, the old limit stays in force until the caller draws the excess and asks again. This is the open question in NOTES.md.
3. **Units that pass straight through a displacing move are in both of its lists.** Moving 3 units that cost 100 to the back of an empty queue with a capacity of 1 gives `taken` a cost of 100, and `displaced` a cost of 66. The ticket asks for this, but a caller who books both as stock that went out books 166.
4. **Rounding adds up over pieces that aren't adjacent.** Move a lot of 1,000 units that costs 500, one unit at a time, to two queues in turn. Each gets 500 units, but one carries a cost of 0 and the other 500. Nothing is lost, and it follows from the spec's rule that a share depends only on its offsets. Keeping totals in a finer unit makes it smaller.

The owner has already settled these, and they still behave as README.md warns:
- Pushing what `peek` returned turned 3 units that cost 100 into 6 that cost 200.
- The share of `"Net"`, for `"net"`, is 0.
- A lot that's rebuilt with its totals in another order doesn't rejoin the original.
- The first of 3 units with a net of 100, tax of 20 and gross of 120 carries 33, 6 and 40.
- `Queue(-1)` panics, and so does a `split` that's out of range.

## 2027-01-08, at 98b167b
**No bug was found.** This review looked where the one above didn't.

### What was tried
- **A known answer.** 20 lots were scattered over nine queues by random moves, inserts, recalls and changes of capacity, into as many as a million pieces. Sorted and pushed back, they made just the 20 whole lots again. Lots had from 1 to 4.6 × 10^17 units, with totals at the limits of an Int. A charge and its equal refund cancelled in everything that was displaced or recalled.
- **Saving and restoring.** The same runs, with queues saved as JSON through their public fields and rebuilt along the way, gave the same answers. Rebuilt pieces rejoined the originals, and snapshots kept in a `Frozen` never changed.
- **Other builds.** Development, Wasm and JavaScript builds of that caller agreed with the native one. JavaScript ran a fifth of the turns, since it was about 20 times slower and didn't finish the full run in 200 s.
- **Four cores at once.** Each drained its own copy of a queue, and got its exact cost. Then all picked from one queue behind a `locked port`, and each of its million units went to just one of them.
- **Long use.** Peak memory was the same after 2,000,000 turns as after 20,000.
- **Sizes.** A lot with a million totals, and one push that displaces a million lots, each took 0.3 s. Rejoining a rebuilt lot with a label of 1 MB took 55 µs. A small move between queues in a Map took under 1 µs on a million lots.
- **Callers' rules.** A caller that says `must only panic explicitly` or `must terminate` is proved, and one that says `must not panic` is refused, as README.md says. The compiler won't decode a lot, a piece or a queue from JSON or bytes, so none can be forged that way. `stet release` passes on the package.

### For the owner to decide
These were all seen. None breaks the spec or a ticket.
1. **The positions from `locate` go stale, and a draw at one silently takes other stock.** A queue holds 6 red, 4 blue, 5 red and 9 green. `for one in q.locate(:label("red")) { … q.draw(one.at, one.piece.quantity()) … }` took 6 red and then 5 green. `recall` does this job properly, but README.md's warnings don't mention the trap.
2. **Picking by id is no faster than the listing that it replaced.** On a million lots, 1,000 picks of one unit, by ids spread through the queue, took 78 s. That's 78 ms each, and the ticket on picks complained of 76 ms, though its rule on speed allows this. Recalling a single lot took 107 ms, and a refused pick of a missing label 74 ms. Decide this together with item 1 of the review above.
3. **A total of 0 makes a different lot from one that lacks it,** though `total` gives 0 for both. Offsets 0..3 of a lot with a cost of 100 and a tax of 0 didn't rejoin 3..6 of that lot rebuilt without the tax. No cost was lost. It follows from NOTES.md, but would surprise a caller whose database drops zeros or fills them in.
