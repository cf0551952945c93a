# lots
A queue of divisible lots that's addressed by quantity, for liquid in a pipeline, fabric on a roll or stock in a warehouse. Draw any amount from anywhere, and you get back the pieces that it was made of. Each has its original lot, its offsets there, and its exact share of that lot's totals, such as cost.

Add it to a Stet project with `stet add PATH/TO/lots local/lots`, and then:

```stet
import local/lots { Lot, Queue, sum_shares }

fn main() {
  var line = Queue(capacity: 1000)
  line.push_back(Lot(id: 1, label: "diesel", quantity: 600, totals: [("cents", 90_001)]).whole())
  line.push_back(Lot(id: 2, label: "petrol", quantity: 400, totals: [("cents", 70_000)]).whole())

  // Take 70 liters, starting 550 from the front.
  for piece in line.draw(550, 70) { Console.print("{piece} costs {piece.share("cents")}") }

  // There's room for 70, so pumping in 250 forces 180 out of the front.
  delivered = line.push_back_displacing(Lot(3, "kerosene", 250).whole())
  Console.print("{delivered} costs {sum_shares(delivered, "cents")}")
}
```
```text
diesel #1 [550..600] costs 7501
petrol #2 [0..20] costs 3500
[diesel #1 [0..180]] costs 27000
```

examples/pipeline.stet is a longer demo.

## Lots and pieces
A `Lot` has an `id`, a `label`, a `quantity` of at least 1, and any number of named `totals`. Give each lot its own id, since that's what tells it from another that looks the same. A `Piece` is the units from `start` up to `end` of its `lot`.

| Call | What it returns |
|-|-|
| `Lot(id, label, quantity, totals)` | A lot. It fails with a `LotError` if the quantity is under 1, or two totals have the same name. |
| `lot.total(name)` | One of its totals, or 0 if it has none by that name |
| `lot.whole()` | The whole lot, as a piece |
| `piece.quantity()`, `piece.share(name)` | Its size, and its share of a total |
| `piece.slice(from, to)`, `piece.split(amount)` | Parts of it, counted from its own start. They panic if a part would be empty or out of range. |
| `piece.join(next)` | The two as one piece, or none unless they were adjacent in the same lot |
| `sum_shares(pieces, name)` | The sum of their shares, as an i128 |

A piece's share is `total * end / quantity - total * start / quantity`, with each division rounded toward 0. So a cost of 100 over three units is 33, 33 and 34, in whatever order and amounts they're drawn. Quantities and totals can be as large as an Int, and totals can be negative.

## The queue
A position is a number of units from the front. Every list of pieces is in order from front to back, even one that came out of the back. Whenever two pieces that were adjacent in the same lot meet again, they become one.

| Call | What it does |
|-|-|
| `Queue()`, `Queue(capacity)` | Makes an empty queue. The default capacity is the largest Int. |
| `push_front(piece)`, `push_back(piece)` | Adds a piece, or fails with `NoRoom`. |
| `insert(at, piece)` | The same at any position, even inside another piece. |
| `push_front_displacing(piece)`, `push_back_displacing(piece)` | Adds a piece, and returns what that forces out of the other end. That includes part of the piece itself, if it's larger than the capacity. |
| `draw(at, amount)`, `draw_front(amount)`, `draw_back(amount)` | Removes that amount, and returns its pieces. |
| `peek(at, amount)`, `pieces()` | Returns pieces without removing them. If you push those, their units and shares count twice. |
| `quantity()`, `room()`, `capacity` | Says how much it holds, has room for and can hold. |
| `total(name)` | Adds up a total over all that it holds. |

A position or an amount that's negative or goes past the end fails with `OutOfRange`. A call that fails changes nothing.

In a queue of n pieces, a call takes O(log n) time for each piece that it adds or returns, whatever their quantities. `total` visits every piece. Working out a share, or rejoining two pieces, also goes through the lot's totals, which adds about 1 µs for each thousand. With a million lots, a push took about 0.3 µs, a small draw from the front 0.1 µs, and one from a random position 2 µs (test/million_lots.stet).

## What to watch for
- **Give each delivery its own id.** Two that match in id, label, quantity and totals are the same lot, and their pieces rejoin. A lot that's rebuilt with its totals in another order, as a database might return them, doesn't rejoin the original.
- **A queue accepts units that it already holds.** Pushing a piece twice, or pushing what `peek` or `pieces` returned, silently doubles its units and its cost.
- **A misspelled total is silently 0,** such as `"Cost"` for `"cost"`.
- **Each total is rounded on its own,** so a piece's shares of `net` and `tax` may not add up to its share of `gross`. Store just the parts, and add up their shares.
- **A plain push never makes room.** For a pipeline, use a displacing one.
- **`slice`, `split` and `Queue` panic** on a bad range or a negative capacity, even on a `split` at either end of a piece. Check a user's numbers first.

## What's proved
- No unit is lost, made up or reordered. Each push, insert, draw and peek adds or returns exactly the units that it should, with their true lots and offsets, and leaves the rest in order. So pieces that weren't adjacent in the same lot are never joined.
- Neighbors that can rejoin always do. In a queue, and in every list that it returns, no piece starts where the one before it ended in the same lot. So the same units always come as the same pieces, whatever cuts were made along the way, and inserting a piece and drawing it out again leaves the pieces as they were (proved.stet).
- A lot's `totals` are just the ones that it was given, once each and in their order. `total` returns the one with that name, or 0 if there's none.
- However a lot is cut up, its pieces' shares add up to exactly its totals. A draw, an insert or a displacing push changes the queue's total by exactly what goes in and comes out (proved.stet).
- A share depends only on the lot and the offsets, and is less than 1 from its exact proportion. Many small draws cost what one draw of the same stretch would.
- A queue never holds more than its capacity. A displacing push forces out no more than it has to, and returns all of it.
- A call on a queue fails exactly when it's out of range or doesn't fit, and then it changes nothing. Each failure, a `LotError` too, names a true cause and holds the right figures.
- Every call ends, and none overflows or panics, unless you give `slice` or `split` a bad range, or `Queue` a negative capacity. Those three are checked at run time.
- The tree that holds the pieces stays balanced, and is never more than 126 levels deep.

The proofs stop at what a caller passes in. Two lots count as one if they have the same id, label and quantity, and the same totals in the same order. A piece that's pushed twice counts twice.

No proof covers running out of memory or stack, though the recursion only follows the tree's height. So a program that says `must not panic` can't use a queue, while one that says `must only panic explicitly` can.

## What's only tested
- The text that a failure or a piece is printed as.
- That a push, insert, draw or peek doesn't visit every piece (test/million_lots.stet). The times above are only measured.

Beside the proofs, tests/model.tests checks every call on a queue against a plain list of units, with quantities from 1 to nearly the largest Int.
