// A queue of divisible lots that's addressed by quantity, such as liquid in a pipeline, fabric on a
// roll or stock in a warehouse.
//
// Whenever two pieces that were adjacent in the same lot meet again, they become one piece.
// Every list of pieces is in order from front to back. A call that fails changes nothing.

pub module

// This file has the queue, and the calls that go by position. The rest is in these parts.
part queue/displacing, queue/failures, queue/moves, queue/picks, queue/portions

must only panic explicitly
must terminate

import ./ends
import ./pieces { is_joined, units_of, worth }
import ./selections
import ./stock { Stock }

pub type End = ends.End
pub type Lot = pieces.Lot
pub type LotError = pieces.LotError
pub type Piece = pieces.Piece
pub type Selection = selections.Selection
pub type Total = pieces.Total
pub type Unit = pieces.Unit  // Only claims use this.

pub type Capacity = Int where it >= 0

// A sequence of pieces. A position is the number of units between it and the front.
pub type Queue { pub readonly capacity: Capacity, contents: Stock }
  claim @contents.is_valid()
  claim @contents.is_joined()  // Neighbors that can rejoin always have.
  claim @contents.quantity() <= @capacity
  claim every method except [set_capacity] { @capacity == old @capacity }

// The claims describe a queue by the units that it holds, from front to back.
pub spec fn Queue.units(self) -> [Unit] { @contents.units() }

// Makes an empty queue. By default it holds as many units as an Int can count.
pub fn Queue.new(capacity: Capacity = Int.max_value()) -> Queue {
  claim result.capacity == capacity and result.units() == []
  claim never panics

  Queue { capacity, contents: Stock() }
}

// Returns the number of units that the queue holds.
pub fn Queue.quantity(self) -> Int {
  claim result == @units().size
  claim never panics

  @contents.quantity()
}

// Returns the number of units that can be added without displacing any.
pub fn Queue.room(self) -> Int {
  claim result == @capacity - @units().size and result >= 0
  claim never panics

  @capacity - @quantity()
}

// Changes the capacity, and returns the one that it had before. It never forces anything out, so
// it refuses a figure that's less than what the queue holds.
pub fn Queue.set_capacity(edit self, capacity: Int) -> Capacity fails BadCapacity {
  spec before = (old self).units()

  claim succeeds == (capacity >= before.size)
  claim if succeeds { @capacity == capacity and result == old @capacity }
  claim @units() == before and @pieces() == (old self).pieces()
  claim if fails { identical(self, old self) }
  claim if fails BadCapacity(e) { e.capacity == capacity and e.quantity == before.size }
  claim never panics

  if capacity < @quantity() { fail BadCapacity { capacity, quantity: @quantity() } }
  replace(edit @capacity, capacity)
}

// Returns all the pieces, from front to back.
pub fn Queue.pieces(self) -> List<Piece> {
  claim units_of(result) == @units()
  claim is_joined(result)
  claim never panics except ["deep recursion"]

  @contents.read(0, @quantity())
}

// Returns the sum of all the pieces' shares of a total. It visits every piece.
pub fn Queue.total(self, name: Str) -> i128 {
  claim result == worth(@units(), name)
  claim never panics except ["deep recursion"]

  sum_shares(@pieces(), name)
}

// Returns the pieces that make up the `amount` units at position `at`, and leaves them in place.
pub fn Queue.peek(self, at: Int, amount: Int) -> List<Piece> fails OutOfRange {
  claim succeeds == (0 <= at <= at + amount <= @quantity())
  claim if succeeds { units_of(result) == @units()[at..at + amount] }
  claim if succeeds { is_joined(result) }
  claim if fails OutOfRange(e) {
    e.at == at and e.amount == amount and e.quantity == @quantity()
  }

  claim never panics except ["deep recursion"]

  @check_range(at, amount)
  @contents.read(at, amount)
}

// Adds a piece so that it starts at position `at`, which may be inside another piece.
pub fn Queue.insert(edit self, at: Int, take piece: Piece) fails OutOfRange | NoRoom {
  spec before = (old self).units()
  spec added = (old piece).units()

  claim succeeds == (0 <= at <= before.size and before.size + added.size <= @capacity)
  claim if succeeds { @units() == before[..at] + added + before[at..] }
  claim if fails { identical(self, old self) }
  claim if not (0 <= at <= before.size) { fails OutOfRange } else { never fails OutOfRange }
  claim if fails OutOfRange(e) { e.at == at and e.amount == 0 and e.quantity == before.size }
  claim if fails NoRoom(e) { e.amount == added.size and e.room == @room() }
  claim never panics except ["deep recursion"]

  @check_range(at, 0)
  @check_room(piece.quantity())
  @contents.insert(at, piece)
}

pub fn Queue.push_front(edit self, take piece: Piece) fails NoRoom {
  spec before = (old self).units()
  spec added = (old piece).units()

  claim succeeds == (before.size + added.size <= @capacity)
  claim if succeeds { @units() == added + before }
  claim if fails { identical(self, old self) }
  claim if fails NoRoom(e) { e.amount == added.size and e.room == @room() }
  claim never panics except ["deep recursion"]

  @check_room(piece.quantity())
  @contents.insert(0, piece)
}

pub fn Queue.push_back(edit self, take piece: Piece) fails NoRoom {
  spec before = (old self).units()
  spec added = (old piece).units()

  claim succeeds == (before.size + added.size <= @capacity)
  claim if succeeds { @units() == before + added }
  claim if fails { identical(self, old self) }
  claim if fails NoRoom(e) { e.amount == added.size and e.room == @room() }
  claim never panics except ["deep recursion"]

  @check_room(piece.quantity())
  @contents.insert(@quantity(), piece)
}

// Removes the `amount` units at position `at`, and returns their pieces. What was behind them moves
// up to close the gap.
pub fn Queue.draw(edit self, at: Int, amount: Int) -> List<Piece> fails OutOfRange {
  spec before = (old self).units()

  claim succeeds == (0 <= at <= at + amount <= before.size)
  claim if succeeds { units_of(result) == before[at..at + amount] }
  claim if succeeds { is_joined(result) }
  claim if succeeds { @units() == before[..at] + before[at + amount..] }
  claim if fails { identical(self, old self) }
  claim if fails OutOfRange(e) {
    e.at == at and e.amount == amount and e.quantity == before.size
  }

  claim never panics except ["deep recursion"]

  @check_range(at, amount)
  @contents.remove(at, amount)
}

pub fn Queue.draw_front(edit self, amount: Int) -> List<Piece> fails OutOfRange {
  spec before = (old self).units()

  claim succeeds == (0 <= amount <= before.size)
  claim if succeeds {
    units_of(result).size == amount and units_of(result) + @units() == before
  }

  claim if succeeds { is_joined(result) }
  claim if fails { identical(self, old self) }
  claim if fails OutOfRange(e) {
    e.at == 0 and e.amount == amount and e.quantity == before.size
  }

  claim never panics except ["deep recursion"]

  @draw(0, amount)
}

pub fn Queue.draw_back(edit self, amount: Int) -> List<Piece> fails OutOfRange {
  spec before = (old self).units()

  claim succeeds == (0 <= amount <= before.size)
  claim if succeeds {
    units_of(result).size == amount and @units() + units_of(result) == before
  }

  claim if succeeds { is_joined(result) }
  claim if fails { identical(self, old self) }
  claim if fails OutOfRange(e) {
    e.at == 0 and e.amount == amount and e.quantity == before.size
  }

  claim never panics except ["deep recursion"]

  @check_range(0, amount)
  @draw(@quantity() - amount, amount)
}

fn Queue.check_range(self, at: Int, amount: Int) fails OutOfRange {
  if at < 0 or amount < 0 or amount > @quantity() - at {
    fail OutOfRange { at, amount, quantity: @quantity() }
  }
}

fn Queue.check_room(self, amount: Int) fails NoRoom {
  if amount > @room() { fail NoRoom { amount, room: @room() } }
}

// Adds up the pieces' shares of a total. The sum for several lots may not fit in an Int.
pub fn sum_shares(list: [Piece], name: Str) -> i128 {
  claim result == worth(units_of(list), name)
  claim never panics

  pieces.sum_shares(list, name)  // Unlike a type, a function can't be exported by an alias.
}
