// A queue of divisible lots that's addressed by quantity, such as liquid in a pipeline, fabric on a
// roll or stock in a warehouse.
//
// Whenever two pieces that were adjacent in the same lot meet again, they become one piece.
// Every list of pieces is in order from front to back. A call that fails changes nothing.

pub module

must only panic explicitly
must terminate

import ./ends
import ./pieces { add_stretch, is_joined, quantity_in, units_of, worth }
import ./selections { selects_by_piece }
import ./stock { Stock }

pub type End = ends.End
pub type Lot = pieces.Lot
pub type LotError = pieces.LotError
pub type Piece = pieces.Piece
pub type Selection = selections.Selection
pub type Total = pieces.Total
pub type Unit = pieces.Unit  // Only claims use this.

// What a move takes from its source: whatever the call of that name would, given these arguments.
pub type Portion = pick(selection: Selection, amount: Int, from: End) | draw(at: Int, amount: Int)

// The pieces that a displacing move took from its source, and those that it forced out of its
// target. Units that passed straight through are in both.
pub data Moved { taken: List<Piece>, displaced: List<Piece> }

// A piece that starts at position `at` in a queue.
pub data Located { at: Int, piece: Piece }

pub spec fn Located.end(self) -> Int { @at + @piece.units().size }

pub spec fn Located.lies_in(self, units: [Unit]) -> Bool {
  0 <= @at and @end() <= units.size and units[@at..@end()] == @piece.units()
}

// The `amount` units at position `at` aren't all among the `quantity` that the queue holds.
pub data OutOfRange { at: Int, amount: Int, quantity: Int }

// A piece or a move of `amount` units is more than the queue has `room` for.
pub data NoRoom { amount: Int, room: Int }

// The `amount` that was asked for is negative, or more than is `held` of the selection.
pub data Shortage { amount: Int, held: Int }

// The `capacity` that was asked for is negative, or less than the `quantity` that the queue holds.
pub data BadCapacity { capacity: Int, quantity: Int }

OutOfRange is Shown {
  fn text(self) -> Text {
    "position {@at} and amount {@amount} are out of range for a queue that holds {@quantity}"
  }
}

NoRoom is Shown {
  fn text(self) -> Text {
    "a piece of {@amount} doesn't fit in the room that's left, {@room}"
  }
}

Shortage is Shown {
  fn text(self) -> Text { "can't pick {@amount} from a selection that holds {@held}" }
}

BadCapacity is Shown {
  fn text(self) -> Text {
    "can't set a capacity of {@capacity} on a queue that holds {@quantity}"
  }
}

pub type Capacity = Int where it >= 0

// A sequence of pieces. A position is the number of units between it and the front.
pub type Queue { pub readonly capacity: Capacity, contents: Stock }
  claim @contents.is_valid()
  claim @contents.is_joined()  // Neighbors that can rejoin always have.
  claim @contents.quantity() <= @capacity
  claim every method except [set_capacity] { @capacity == old @capacity }

// The claims describe a queue by the units that it holds, from front to back.
pub spec fn Queue.units(self) -> [Unit] { @contents.units() }

// Makes an empty queue. By default it holds as many units as an Int can count.
pub fn Queue.new(capacity: Capacity = Int.max_value()) -> Queue {
  claim result.capacity == capacity and result.units() == []
  claim never panics

  Queue { capacity, contents: Stock() }
}

// Returns the number of units that the queue holds.
pub fn Queue.quantity(self) -> Int {
  claim result == @units().size
  claim never panics

  @contents.quantity()
}

// Returns the number of units that can be added without displacing any.
pub fn Queue.room(self) -> Int {
  claim result == @capacity - @units().size and result >= 0
  claim never panics

  @capacity - @quantity()
}

// Changes the capacity, and returns the one that it had before. It never forces anything out, so
// it refuses a figure that's less than what the queue holds.
pub fn Queue.set_capacity(edit self, capacity: Int) -> Capacity fails BadCapacity {
  spec before = (old self).units()

  claim succeeds == (capacity >= before.size)
  claim if succeeds { @capacity == capacity and result == old @capacity }
  claim @units() == before and @pieces() == (old self).pieces()
  claim if fails { identical(self, old self) }
  claim if fails BadCapacity(e) { e.capacity == capacity and e.quantity == before.size }
  claim never panics

  if capacity < @quantity() { fail BadCapacity { capacity, quantity: @quantity() } }
  replace(edit @capacity, capacity)
}

// Returns all the pieces, from front to back.
pub fn Queue.pieces(self) -> List<Piece> {
  claim units_of(result) == @units()
  claim is_joined(result)
  claim never panics except ["deep recursion"]

  @contents.read(0, @quantity())
}

// Returns the sum of all the pieces' shares of a total. It visits every piece.
pub fn Queue.total(self, name: Str) -> i128 {
  claim result == worth(@units(), name)
  claim never panics except ["deep recursion"]

  sum_shares(@pieces(), name)
}

// Returns how many units of a selection the queue holds.
pub fn Queue.quantity_of(self, selection: Selection) -> Int {
  claim result == selection.among(@units()).size
  claim never panics except ["deep recursion"]

  @contents.count_matches(selection, @quantity(), :front).found
}

// Returns the sum of a selection's shares of a total. It visits every piece.
pub fn Queue.total_of(self, selection: Selection, name: Str) -> i128 {
  claim result == worth(selection.among(@units()), name)
  claim never panics except ["deep recursion"]

  proof selects_by_piece(selection, @pieces())
  sum_shares(@pieces().filter(piece => selection.has(piece.lot.value)), name)
}

// Returns each piece of a selection with its position, from front to back. It visits every piece.
pub fn Queue.locate(self, selection: Selection) -> List<Located> {
  claim result.map(one => one.piece)
    == @pieces().filter(piece => selection.matches(piece.lot.value))
  claim result.map(one => one.at) == selection.positions(@pieces())
  claim every one in result { one.lies_in(@units()) }
  claim every i in 1..result.size { result[i - 1].end() <= result[i].at }
  claim never panics except ["deep recursion"]

  list = @pieces()
  var found = List<Located>(), at = 0
  for done, piece in list {
    invariant at == units_of(list[..done]).size
    invariant every one in found { one.lies_in(@units()) and one.end() <= at }

    if selection.has(piece.lot.value) { found.push(Located { at, piece }) }
    at += piece.quantity()
  }

  found
}

// Returns the pieces that make up the `amount` units at position `at`, and leaves them in place.
pub fn Queue.peek(self, at: Int, amount: Int) -> List<Piece> fails OutOfRange {
  claim succeeds == (0 <= at <= at + amount <= @quantity())
  claim if succeeds { units_of(result) == @units()[at..at + amount] }
  claim if succeeds { is_joined(result) }
  claim if fails OutOfRange(e) {
    e.at == at and e.amount == amount and e.quantity == @quantity()
  }

  claim never panics except ["deep recursion"]

  @check_range(at, amount)
  @contents.read(at, amount)
}

// Adds a piece so that it starts at position `at`, which may be inside another piece.
pub fn Queue.insert(edit self, at: Int, take piece: Piece) fails OutOfRange | NoRoom {
  spec before = (old self).units()
  spec added = (old piece).units()

  claim succeeds == (0 <= at <= before.size and before.size + added.size <= @capacity)
  claim if succeeds { @units() == before[..at] + added + before[at..] }
  claim if fails { identical(self, old self) }
  claim if not (0 <= at <= before.size) { fails OutOfRange } else { never fails OutOfRange }
  claim if fails OutOfRange(e) { e.at == at and e.amount == 0 and e.quantity == before.size }
  claim if fails NoRoom(e) { e.amount == added.size and e.room == @room() }
  claim never panics except ["deep recursion"]

  @check_range(at, 0)
  @check_room(piece.quantity())
  @contents.insert(at, piece)
}

pub fn Queue.push_front(edit self, take piece: Piece) fails NoRoom {
  spec before = (old self).units()
  spec added = (old piece).units()

  claim succeeds == (before.size + added.size <= @capacity)
  claim if succeeds { @units() == added + before }
  claim if fails { identical(self, old self) }
  claim if fails NoRoom(e) { e.amount == added.size and e.room == @room() }
  claim never panics except ["deep recursion"]

  @check_room(piece.quantity())
  @contents.insert(0, piece)
}

pub fn Queue.push_back(edit self, take piece: Piece) fails NoRoom {
  spec before = (old self).units()
  spec added = (old piece).units()

  claim succeeds == (before.size + added.size <= @capacity)
  claim if succeeds { @units() == before + added }
  claim if fails { identical(self, old self) }
  claim if fails NoRoom(e) { e.amount == added.size and e.room == @room() }
  claim never panics except ["deep recursion"]

  @check_room(piece.quantity())
  @contents.insert(@quantity(), piece)
}

// Adds a piece at the back, and returns whatever that forces out of the front. If the piece is
// larger than the capacity, its own first units pass straight through.
pub fn Queue.push_back_displacing(edit self, take piece: Piece) -> List<Piece> {
  spec all = (old self).units() + (old piece).units()

  claim units_of(result) + @units() == all
  claim is_joined(result)
  claim @quantity() == min(all.size, @capacity)
  claim never panics except ["deep recursion"]

  @push_displacing([piece], :back)
}

// Adds a piece at the front, and returns whatever that forces out of the back. If the piece is
// larger than the capacity, its own last units pass straight through.
pub fn Queue.push_front_displacing(edit self, take piece: Piece) -> List<Piece> {
  spec all = (old piece).units() + (old self).units()

  claim @units() + units_of(result) == all
  claim is_joined(result)
  claim @quantity() == min(all.size, @capacity)
  claim never panics except ["deep recursion"]

  @push_displacing([piece], :front)
}

// Adds a block of pieces at one end, and returns whatever that forces out of the other. This,
// `push_nearest` and `add_stretch` are inline so that a push of one piece doesn't pay for their
// loops.
inline fn Queue.push_displacing(edit self, block: [Piece], to: End) -> List<Piece> {
  spec all = to.adding(units_of(block), (old self).units())

  proved require units_of(block).size <= Int.max_value()
  claim to.adding(@units(), units_of(result)) == all and is_joined(result)
  claim @quantity() == min(all.size, @capacity)

  // Room is made first, since the stock and the block together may be more than an Int can count.
  size = quantity_in(block)
  staying = min(size, @capacity)
  excess = max(staying - @room(), 0)
  var forced_out = @contents.remove(if to == :front { @quantity() - excess } else { 0 }, excess)
  @contents.push_nearest(block, staying, to)
  if staying == size { return forced_out }

  // The rest of the block passes straight through, and comes out after all that the queue held.
  if to == :back {
    add_stretch(edit forced_out, block, 0, size - staying)
    return forced_out
  }

  var displaced = List<Piece>()
  add_stretch(edit displaced, block, staying, size)
  add_stretch(edit displaced, forced_out, 0, excess)
  displaced
}

// Removes the `amount` units at position `at`, and returns their pieces. What was behind them moves
// up to close the gap.
pub fn Queue.draw(edit self, at: Int, amount: Int) -> List<Piece> fails OutOfRange {
  spec before = (old self).units()

  claim succeeds == (0 <= at <= at + amount <= before.size)
  claim if succeeds { units_of(result) == before[at..at + amount] }
  claim if succeeds { is_joined(result) }
  claim if succeeds { @units() == before[..at] + before[at + amount..] }
  claim if fails { identical(self, old self) }
  claim if fails OutOfRange(e) {
    e.at == at and e.amount == amount and e.quantity == before.size
  }

  claim never panics except ["deep recursion"]

  @check_range(at, amount)
  @contents.remove(at, amount)
}

pub fn Queue.draw_front(edit self, amount: Int) -> List<Piece> fails OutOfRange {
  spec before = (old self).units()

  claim succeeds == (0 <= amount <= before.size)
  claim if succeeds {
    units_of(result).size == amount and units_of(result) + @units() == before
  }

  claim if succeeds { is_joined(result) }
  claim if fails { identical(self, old self) }
  claim if fails OutOfRange(e) {
    e.at == 0 and e.amount == amount and e.quantity == before.size
  }

  claim never panics except ["deep recursion"]

  @draw(0, amount)
}

pub fn Queue.draw_back(edit self, amount: Int) -> List<Piece> fails OutOfRange {
  spec before = (old self).units()

  claim succeeds == (0 <= amount <= before.size)
  claim if succeeds {
    units_of(result).size == amount and @units() + units_of(result) == before
  }

  claim if succeeds { is_joined(result) }
  claim if fails { identical(self, old self) }
  claim if fails OutOfRange(e) {
    e.at == 0 and e.amount == amount and e.quantity == before.size
  }

  claim never panics except ["deep recursion"]

  @check_range(0, amount)
  @draw(@quantity() - amount, amount)
}

// Removes the `amount` units of a selection that are nearest one end, and returns their pieces.
// Everything else closes up in order.
pub fn Queue.pick(edit self, selection: Selection, amount: Int, from: End) -> List<Piece>
    fails Shortage {
  spec before = (old self).units()
  spec held = selection.among(before)

  claim succeeds == (0 <= amount <= held.size)
  claim if succeeds { units_of(result).size == amount and is_joined(result) }
  claim if succeeds { is_pick(selection, from, before, units_of(result), @units()) }
  claim if fails { identical(self, old self) }
  claim if fails Shortage(e) { e.amount == amount and e.held == held.size }
  claim never panics except ["deep recursion"]

  depth = @pick_depth(selection, amount, from)
  at = if from == :front { 0 } else { @quantity() - depth }
  @contents.remove_selected(selection, at, depth)
}

// Whether all of the selection within some depth of one end was `taken`, and all else was `left`,
// both in their old order.
pub spec fn is_pick(
  selection: Selection,
  from: End,
  before: [Unit],
  taken: [Unit],
  left: [Unit],
) -> Bool {
  any depth in 0..=before.size {
    reached = from.nearest(before, depth)
    taken == selection.among(reached)
      and left == from.adding(selection.others(reached), from.beyond(before, depth))
  }
}

// Removes all of a selection, and returns its pieces as a pick would.
pub fn Queue.recall(edit self, selection: Selection) -> List<Piece> {
  claim units_of(result) == selection.among((old self).units()) and is_joined(result)
  claim @units() == selection.others((old self).units())
  claim never panics except ["deep recursion"]

  @contents.remove_selected(selection, 0, @quantity())
}

// Returns how many units a pick has to go through, counting those that it passes over.
fn Queue.pick_depth(self, selection: Selection, amount: Int, from: End) -> Int fails Shortage {
  if amount < 0 { fail Shortage { amount, held: @quantity_of(selection) } }

  count = @contents.count_matches(selection, amount, from)
  if count.found < amount { fail Shortage { amount, held: count.found } }
  count.depth
}

// Moves a portion to one end of `target`, as one block in the same order, and returns its pieces.
// If this queue can't supply it, that's the failure, even if it doesn't fit either.
pub fn Queue.move(edit self, portion: Portion, edit target: Queue, to: End) -> List<Piece>
    fails Shortage | OutOfRange | NoRoom {
  spec before = (old self).units()
  spec room = (old target).room()

  claim succeeds == (portion.is_within(before) and portion.amount() <= room)
  claim if succeeds {
    units_of(result).size == portion.amount() and is_joined(result)
  }

  claim if succeeds { portion.divides(before, units_of(result), @units()) }
  claim if succeeds {
    target.units() == to.adding(units_of(result), (old target).units())
  }

  claim target.capacity == old target.capacity
  claim if fails { identical(self, old self) and identical(target, old target) }
  claim if fails Shortage(e) { portion.is_short(before, e) }
  claim if fails OutOfRange(e) { portion.is_out_of_range(before, e) }
  claim if fails NoRoom(e) {
    portion.is_within(before) and e.amount == portion.amount() and e.room == room
  }

  claim never panics except ["deep recursion"]

  target.check_room(portion.amount()) catch no_room {
    @check_portion(portion)  // The source's refusal comes first.
    fail no_room
  }

  moved = @remove_portion(portion)
  target.contents.insert_all(if to == :front { 0 } else { target.quantity() }, moved)
  moved
}

// Like `move`, but forces whatever doesn't fit out of the target's other end. If the portion is
// larger than the target's capacity, some of its own units pass straight through.
pub fn Queue.move_displacing(edit self, portion: Portion, edit target: Queue, to: End) -> Moved
    fails Shortage | OutOfRange {
  spec before = (old self).units()

  claim succeeds == portion.is_within(before)
  claim if succeeds { portion.divides(before, units_of(result.taken), @units()) }
  claim if succeeds { is_joined(result.taken) and is_joined(result.displaced) }

  // The target keeps as much as it can, at the end where the block went in.
  claim if succeeds {
    all = to.adding(units_of(result.taken), (old target).units())
    to.adding(target.units(), units_of(result.displaced)) == all
      and target.quantity() == min(all.size, target.capacity)
  }

  claim target.capacity == old target.capacity
  claim if fails { identical(self, old self) and identical(target, old target) }
  claim if fails Shortage(e) { portion.is_short(before, e) }
  claim if fails OutOfRange(e) { portion.is_out_of_range(before, e) }
  claim never panics except ["deep recursion"]

  taken = @remove_portion(portion)
  displaced = target.push_displacing(taken, to)
  Moved { taken, displaced }
}

fn Portion.amount(self) -> Int {
  // The claims of `move` call this too, so they wouldn't notice a slip in it.
  claim if self is :pick(_, amount, _) { result == amount }
  claim if self is :draw(_, amount) { result == amount }

  match self {
    :pick(_, amount, _) | :draw(_, amount) => amount
  }
}

fn Queue.remove_portion(edit self, portion: Portion) -> List<Piece> fails Shortage | OutOfRange {
  match portion {
    :pick(selection, amount, from) => @pick(selection, amount, from)
    :draw(at, amount) => @draw(at, amount)
  }
}

// Fails just as `remove_portion` would.
fn Queue.check_portion(self, portion: Portion) fails Shortage | OutOfRange {
  match portion {
    :pick(selection, amount, from) => _ = @pick_depth(selection, amount, from)
    :draw(at, amount) => @check_range(at, amount)
  }
}

fn Queue.check_range(self, at: Int, amount: Int) fails OutOfRange {
  if at < 0 or amount < 0 or amount > @quantity() - at {
    fail OutOfRange { at, amount, quantity: @quantity() }
  }
}

fn Queue.check_room(self, amount: Int) fails NoRoom {
  if amount > @room() { fail NoRoom { amount, room: @room() } }
}

// Adds up the pieces' shares of a total. The sum for several lots may not fit in an Int.
pub fn sum_shares(list: [Piece], name: Str) -> i128 {
  claim result == worth(units_of(list), name)
  claim never panics

  pieces.sum_shares(list, name)  // Unlike a type, a function can't be exported by an alias.
}

// The rest is only for the claims about moves, and isn't compiled.

// Whether a queue of these units can supply the portion.
pub spec fn Portion.is_within(self, units: [Unit]) -> Bool {
  match self {
    :pick(selection, amount, _) => 0 <= amount <= selection.among(units).size
    :draw(at, amount) => 0 <= at <= at + amount <= units.size
  }
}

// Whether just this portion was `taken`, and all else was `left`.
pub spec fn Portion.divides(self, before: [Unit], taken: [Unit], left: [Unit]) -> Bool {
  if not @is_within(before) { return false }
  match self {
    :pick(selection, amount, from) =>
      taken.size == amount and is_pick(selection, from, before, taken, left)
    :draw(at, amount) =>
      taken == before[at..at + amount] and left == before[..at] + before[at + amount..]
  }
}

pub spec fn Portion.is_short(self, units: [Unit], refusal: Shortage) -> Bool {
  not @is_within(units)
    and self is :pick(selection, amount, _)
    and refusal.amount == amount
    and refusal.held == selection.among(units).size
}

pub spec fn Portion.is_out_of_range(self, units: [Unit], refusal: OutOfRange) -> Bool {
  not @is_within(units)
    and self is :draw(at, amount)
    and refusal.at == at
    and refusal.amount == amount
    and refusal.quantity == units.size
}
