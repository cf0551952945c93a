# lots
This Stet package keeps track of stock that arrives in lots and leaves in any amounts, such as liquid in a pipeline, fabric on a roll or goods in a warehouse. You push lots into a queue, and then draw any amount from anywhere in it. You get back the pieces that the amount was made of. Each piece says which lot it came from, which part of that lot it is, and what share it carries of the lot's totals, such as its cost.

## Getting started
Run `stet add PATH/TO/lots local/lots` in your project, put this program in src/main.stet, and run it with `stet run`. It fills a pipeline with two lots, draws from the place where they meet, and then pumps in a third.

```stet
import local/lots { Lot, Queue, sum_shares }

fn main() {
  var line = Queue(capacity: 1000)
  line.push_back(Lot(id: 1, label: "diesel", quantity: 600, totals: [("cents", 90_001)]).whole())
  line.push_back(Lot(id: 2, label: "petrol", quantity: 400, totals: [("cents", 70_000)]).whole())

  // Take 70 liters, starting 550 from the front.
  for piece in line.draw(550, 70) { Console.print("{piece} costs {piece.share("cents")}") }

  // There's room for 70, so pumping in 250 forces 180 out of the front.
  delivered = line.push_back_displacing(Lot(3, "kerosene", 250).whole())
  Console.print("{delivered} costs {sum_shares(delivered, "cents")}")
}
```
```text
diesel #1 [550..600] costs 7501
petrol #2 [0..20] costs 3500
[diesel #1 [0..180]] costs 27000
```

The program in examples/pipeline.stet is a longer demo. To take stock by its label or its id, or to move it between queues, see [Picks, recalls and moves](#picks-recalls-and-moves). Read [What to watch for](#what-to-watch-for) before you put real stock in a queue.

## What you can rely on
The compiler proves these promises for every input. They start from what you push, so a piece that you push twice counts twice.
- **Nothing is lost or made up.** Every unit stays in order, and however a lot is cut up, its pieces' shares add up to exactly its totals.
- **Small draws never drift.** Many small draws cost exactly what one draw of the same stretch would.
- **Pieces rejoin only where they were cut.** Two neighbors become one piece if they were adjacent in the same lot, and never otherwise.
- **A queue never holds more than its capacity.** You're handed all that a push or a move forces out.
- **A call that's refused changes nothing.** That goes for both queues of a move.

Speed and the text of messages are only tested, and the use of memory is mostly just measured. [What's proved](#whats-proved) and [What's only tested](#whats-only-tested) have the details.

## Lots and pieces
A `Lot` has an `id`, a `label`, a `quantity` of at least 1, and any number of named `totals`. Give each lot its own id, since that's what tells it from another that looks the same. A `Piece` is the units from `start` up to `end` of its `lot`.

| Call | What it returns |
|-|-|
| `Lot(id, label, quantity, totals)` | A lot. It fails with a `LotError` if the quantity is under 1, or two totals have the same name. |
| `lot.total(name)` | One of its totals, or 0 if it has none by that name |
| `lot.whole()` | The whole lot, as a piece |
| `piece.quantity()`, `piece.share(name)` | Its size, and its share of a total |
| `piece.slice(from, to)`, `piece.split(amount)` | Parts of it, counted from its own start. They panic if a part would be empty or out of range. |
| `piece.join(next)` | The two as one piece, or none unless they were adjacent in the same lot |
| `sum_shares(pieces, name)` | The sum of their shares, as an i128 |

A piece's share is `total * end / quantity - total * start / quantity`, with each division rounded toward 0. So a cost of 100 over three units is 33, 33 and 34, in whatever order and amounts they're drawn. Quantities and totals can be as large as an Int, and totals can be negative.

## The queue
A position is a number of units from the front. Every list of pieces is in order from front to back, even one that came out of the back. Whenever two pieces that were adjacent in the same lot meet again, they become one.

| Call | What it does |
|-|-|
| `Queue()`, `Queue(capacity)` | Makes an empty queue. The default capacity is the largest Int. |
| `push_front(piece)`, `push_back(piece)` | Adds a piece, or fails with `NoRoom`. |
| `insert(at, piece)` | The same at any position, even inside another piece. |
| `push_front_displacing(piece)`, `push_back_displacing(piece)` | Adds a piece, and returns what that forces out of the other end. That includes part of the piece itself, if it's larger than the capacity. |
| `draw(at, amount)`, `draw_front(amount)`, `draw_back(amount)` | Removes that amount, and returns its pieces. |
| `peek(at, amount)`, `pieces()` | Returns pieces without removing them. If you push those, their units and shares count twice. |
| `quantity()`, `room()`, `capacity` | Says how much it holds, has room for and can hold. |
| `set_capacity(capacity)` | Changes the capacity at once, and returns the one that it had before. The stock stays as it is. |
| `total(name)` | Adds up a total over all that it holds. |

A position or an amount that's negative or goes past the end fails with `OutOfRange`. `set_capacity` accepts any figure from the quantity that the queue holds up to the largest Int. Any other, including a negative one, fails with `BadCapacity { capacity, quantity }`, which are the figure that was asked for and what the queue holds. A call that fails changes nothing.

## Picks, recalls and moves
A `Selection` is `:everything`, `:label(text)` or `:id(number)`. Labels are compared exactly, and an id selects every lot that has it, even lots that differ otherwise. An `End` is `:front` or `:back`. This program loads a truck with one grade of stock, and then recalls a lot.

```stet
import local/lots { Lot, Queue, sum_shares }

fn main() {
  var stock = Queue(), truck = Queue(capacity: 100)
  stock.push_back(Lot(16, "grade A", 50, [("cents", 500)]).whole())
  stock.push_back(Lot(17, "grade B", 30, [("cents", 210)]).whole())
  stock.push_back(Lot(18, "grade A", 90, [("cents", 990)]).whole())

  // Load the oldest 80 of grade A, or fail and load nothing.
  loaded = stock.move(:pick(:label("grade A"), 80, :front), edit truck, to: :back)
  Console.print("{loaded} costs {sum_shares(loaded, "cents")}")
  Console.print("{stock.recall(:id(17))} is recalled")
}
```
```text
[grade A #16 [0..50], grade A #18 [0..30]] costs 830
[grade B #17 [0..30]] is recalled
```

| Call | What it does |
|-|-|
| `quantity_of(selection)`, `total_of(selection, name)` | Says how much of the selection the queue holds, and what that carries of a total, as an i128. Both are 0 if nothing matches. |
| `locate(selection)` | Returns a `Located { at, piece }` for each of its pieces, from front to back. The positions go stale when the queue changes. |
| `pick(selection, amount, from)` | Removes that many matching units, the nearest to the end `from`, and returns their pieces. It passes over other units, and cuts a piece if it has to. The rest closes up in order. |
| `recall(selection)` | Removes all of it, and returns it as a pick would. It never fails. |
| `move(portion, edit target, to)` | Moves a portion to the end `to` of another queue, and returns its pieces. Unless all of it fits, it fails with `NoRoom`, which has the whole amount and the target's room. |
| `move_displacing(portion, edit target, to)` | The same, but forces what doesn't fit out of the target's other end. It returns `Moved { taken, displaced }`, which are what left the source and what was forced out. |

A `Portion` is `:pick(selection, amount, from)` or `:draw(at, amount)`, and stands for what that call would take. It arrives as one block, in the same front-to-back order whichever ends are used. If it's larger than the target's capacity, a displacing move passes some of it straight through, and those units are in both lists.

A pick whose amount is negative, or more than the selection holds, fails with `Shortage { amount, held }`. If the source would refuse the pick or the draw, a move fails in the same way, even if the target lacks room too. A move that fails changes neither queue.

## What to watch for
- **Give each delivery its own id.** Two that match in id, label, quantity and totals are the same lot, and their pieces rejoin. A lot that's rebuilt with its totals in another order, as a database might return them, doesn't rejoin the original.
- **A total of 0 isn't the same as no total.** `total` returns 0 for both, but a lot that's rebuilt with its zeros dropped or filled in is another lot, and doesn't rejoin the original.
- **Positions go stale.** Those from `locate` only hold until the queue changes, since a draw moves up all that's behind it. In a queue of 6 red, 4 blue, 5 red and 9 green, the red lies at 0 and 10, but drawing 6 at 0 and then 5 at 10 silently takes 6 red and 5 green. To take stock by its label or its id, use `pick` or `recall`.
- **A queue accepts units that it already holds.** Pushing a piece twice, or pushing what `peek`, `pieces` or `locate` returned, silently doubles its units and its cost.
- **Units that pass straight through a displacing move are in both of its lists.** If you book both `taken` and `displaced` as stock that went out, you count those twice.
- **A misspelled total is silently 0,** such as `"Cost"` for `"cost"`.
- **Each total is rounded on its own,** so a piece's shares of `net` and `tax` may not add up to its share of `gross`. Store just the parts, and add up their shares.
- **Rounding can add up over pieces that aren't adjacent.** Deal 1,000 units that cost 500 to two queues in turn, a unit at a time, and one carries a cost of 0 and the other 500. Nothing is lost, and keeping totals in a finer unit, such as thousandths of a cent, makes the error smaller.
- **A plain push never makes room.** For a pipeline, use a displacing one.
- **Nor does `set_capacity`.** To go below what the queue holds, draw or move the excess first. So putting an old capacity back fails if the stock has outgrown it.
- **`slice`, `split` and `Queue` panic** on a bad range or a negative capacity, even on a `split` at either end of a piece. Check a user's numbers first.

## Time and memory
A queue keeps an index of its labels and ids. So in a long run of picks, moves or recalls, the time follows the number of pieces that are taken, and not the stock that's left alone. That goes for either end, any number of labels and ids in any order. A push, an insert, a draw or a peek also takes time only for the pieces that it adds or returns, whatever their quantities, and `set_capacity` visits none. The time for each piece grows slowly with the stock: a push took less than twice as long with ten million lots as with one million.

These were measured on a million lots, most of them by the scripts in test/.

| Call | Time |
|-|-|
| A push | 0.5 µs, or 2.5 µs if the ids are scattered and the labels all differ |
| A small draw from an end | 0.2 µs |
| A small draw or an insert at a random position | 3 to 6 µs |
| A small pick or move by label | 1 to 3 µs |
| A pick or a recall of one lot by its id | 4 to 8 µs |
| A recall of 100,000 lots | 140 ms |
| A move of all the lots | About 1 s |

The index adds about 50 to 80 bytes for each piece, so a million lots with one total each took 300 MB in place of 240. It holds nothing for stock that has gone, and gives memory back as the queue shrinks.

These uses are still slow:
- **A question or a refused call may go through the whole queue.** `total`, `total_of` and `locate` always do, and `quantity_of` does for a common label. Each takes 30 to 100 ms on a million lots.
- **The first order after a great many inserts or cuts in one place pays for them.** The index can't tell apart pieces that were cut from one piece, inserted inside it, or inserted one after another at one spot. The first pick, move or recall that takes one of them by its label or id sorts them all out, at 0.5 to 5 µs for each. That took 5 to 10 s on a stock that was built by a million inserts inside other lots, and later orders took the usual time. If inserts at one spot alternate with orders from it, those orders average up to 50 µs. A plain move of many pieces to a queue's front counts as inserts at one spot. Pushes and displacing moves don't cause this, at either end.
- **Very long labels and lists of totals.** Adding or removing a piece reads its label, which takes about 5 µs for 100 KB. Working out a share, or rejoining two pieces, goes through the lot's totals, which adds about 1 µs for each thousand.
- **Labels that were made to have the same xxHash.** An order for one of them passes over the others' pieces. Its answer is still right.

## What's proved
A promise about one call is a `claim` at the top of that call. A promise about several calls is a law, in one of the files under laws/. The last column says where to read each.

| Promise | Where it's stated |
|-|-|
| No unit is lost, made up or reordered. Each push, insert, draw and peek adds or returns exactly the units that it should, with their true lots and offsets, and leaves the rest in order. So pieces that weren't adjacent in the same lot are never joined. | Those calls, in lots.stet and queue/displacing.stet |
| However a lot is cut up, its pieces' shares add up to exactly its totals. | `pieces_add_up_to_their_lot`, in laws/conservation.stet |
| A draw, an insert or a displacing push changes the queue's total by exactly what goes in and comes out. | `draw_conserves`, `insert_conserves`, `back_push_conserves` and `front_push_conserves`, in laws/conservation.stet |
| After a move, the two queues and what was forced out hold exactly the units and totals that the two queues held before. | `move_conserves` and `displacing_move_conserves`, in laws/conservation.stet |
| A piece's share depends only on its lot and its offsets, so many small draws cost what one draw of the same stretch would. | `small_draws_never_drift`, in laws/conservation.stet |
| Each piece's share is less than 1 from its exact proportion, but the sum for several separate pieces can be further off. | `Piece.share`, in pieces.stet |
| A lot's `totals` are just the ones that it was given, once each and in their order. `total` returns the one with that name, or 0 if there's none. | `Lot.new` and `Lot.total`, in pieces.stet |
| Neighbors that were adjacent in the same lot always rejoin, in a queue and in every list of pieces that it returns. Only `locate` keeps them apart, if other stock lies between them. | The type `Queue`, in lots.stet, and `is_joined` on each call |
| Earlier cuts leave no trace, so inserting a piece and drawing it out again leaves the pieces as they were. | `same_units_make_same_pieces` and `draw_undoes_insert`, in laws/twins.stet |
| `quantity_of` and `total_of` count exactly the selection's units. `locate` lists just the queue's matching pieces, in order, each at the position where it starts. | Those calls, in queue/picks.stet |
| A pick takes exactly the amount asked for, only from its selection, and never leaves a matching unit that's nearer its end than one that it took. A recall takes all of its selection. Both leave everything else in order. | Those calls, in queue/picks.stet, and `pick_takes_the_nearest`, in laws/pick_order.stet |
| A move takes just what that pick or draw would, returns it, and adds it to the chosen end of the target in the same order. It only fails with `NoRoom` if the source could have supplied it. | The calls in queue/moves.stet |
| A queue never holds more than its capacity. A displacing push or move forces out no more than it has to, and returns all of it. | The type `Queue`, and the calls in queue/displacing.stet and queue/moves.stet |
| `set_capacity` sets the figure that it's given, returns the one before it, and leaves the pieces as they were. No other call changes a capacity, on either side of a move. | `set_capacity` and the type `Queue`, in lots.stet, and the calls in queue/moves.stet |
| After a change of capacity, every later call returns the same, or fails in the same way, as on a queue that was made with that capacity and given the same pieces. | `changed_queue_is_like_new`, `twins_answer_alike` and `twins_act_alike`, in laws/twins.stet |
| A call on a queue fails exactly when a position or an amount is out of range, a pick asks for more than its selection holds, a plain push, insert or move doesn't fit, or a new capacity is below the stock. It then changes nothing, in either queue of a move. Each failure, including a `LotError`, names a true cause and holds the right figures. | Each call that can fail |
| Every call ends, and none overflows or panics, unless you give `slice` or `split` a bad range, or `Queue` a negative capacity. Those three are checked at run time. | Each call, and the `must` lines in lots.stet |
| The index counts exactly the units that the queue holds, whatever calls came before. So it never hides a matching unit, and has no entry for stock that has gone. | `Stock.is_valid`, in stock.stet, which the type `Queue` claims |
| The tree that holds the pieces stays balanced, and is never more than 126 levels deep. | `Tree.is_valid`, in tree.stet |

The proofs stop at what a caller passes in. Two lots count as one if they have the same id, label and quantity, and the same totals in the same order. A piece that's pushed twice counts twice.

No proof covers running out of memory or stack, though the recursion only follows the tree's height. So a program that says `must not panic` can't use a queue, while one that says `must only panic explicitly` can.

## What's only tested
- The text that a failure or a piece is printed as is tested in lots.tests and pieces.tests.
- test/million_lots.stet checks that a push, an insert, a draw, a peek or a change of capacity doesn't visit every piece.
- The other scripts in test/ check that a run of picks, moves or recalls takes time only for what it takes.
- tally.tests checks that the index's storage shrinks along with its entries. The times and sizes above are only measured.

Beside the proofs, tests/model.tests checks every call on a queue against a plain list of units, with quantities from 1 to nearly the largest Int.

## Working on the package
Run `stet test` as you work. A change has to pass `stet prove --thorough` and `stet test --thorough --scripts`, and keep the rules in NOTES.md.

| Files | What they hold |
|-|-|
| lots.stet and queue/ | These are what callers import. They check each call, and leave the work to the stock. |
| pieces.stet, selections.stet and ends.stet | These define lots, pieces and their shares, selections and ends. |
| stock.stet | This keeps a queue's pieces joined, and its tree and its index in step. |
| tree.stet and tree/ | The tree holds the pieces in order. Its parts search it for a selection, and spread out crowded bins. |
| bins.stet, index.stet and tally.stet | Each piece is in a numbered bin, and the index says which bins hold each label and id. |
| proved.stet and laws/ | These are the laws about several calls. |
| tests/, test/ and helpers.tests | tests/ has worked examples and the model, test/ has the timed scripts, and helpers.tests has what the tests share. |
