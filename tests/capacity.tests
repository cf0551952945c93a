// Examples of changing a queue's capacity, mostly on one small tank.

import lots { BadCapacity, Lot, NoRoom, Piece, Portion, Queue, sum_shares }

fn a(start: Int, end: Int) -> Piece { Lot(1, "red", 6, [("cost", 100)]).whole().slice(start, end) }
fn b(start: Int, end: Int) -> Piece { Lot(2, "blue", 4, [("cost", 50)]).whole().slice(start, end) }
fn c(start: Int, end: Int) -> Piece { Lot(3, "red", 5, [("cost", 33)]).whole().slice(start, end) }

// Returns a tank that holds 10 units, and has room for 2 more.
fn fresh_tank() -> Queue {
  var tank = Queue(12)
  tank.push_back(a(0, 6))
  tank.push_back(b(0, 4))
  tank
}

test "a higher capacity keeps the stock, and lets in a push that was refused" {
  var tank = fresh_tank()
  expect tank.push_back(c(0, 5)) fails NoRoom { amount: 5, room: 2 }
  expect tank.set_capacity(15) == 12
  expect tank.pieces() == [a(0, 6), b(0, 4)] and tank.total("cost") == 150 and tank.room() == 5
  tank.push_back(c(0, 5))
  expect tank.room() == 0 and tank.total("cost") == 183
}

test "a lower capacity applies to the next push or insert" {
  var tank = fresh_tank()
  expect tank.set_capacity(11) == 12
  expect tank.push_back(c(0, 2)) fails NoRoom { amount: 2, room: 1 }
  expect tank.push_front(c(0, 2)) fails NoRoom { amount: 2, room: 1 }
  expect tank.insert(3, c(0, 2)) fails NoRoom { amount: 2, room: 1 }
  displaced = tank.push_back_displacing(c(0, 5))
  expect displaced == [a(0, 4)] and sum_shares(displaced, "cost") == 66
  expect tank.pieces() == [a(4, 6), b(0, 4), c(0, 5)]
}

test "a capacity can be set to what it already is, or to the largest Int" {
  var tank = fresh_tank()
  expect tank.set_capacity(12) == 12
  expect tank.room() == 2
  expect tank.set_capacity(9_223_372_036_854_775_807) == 12
  expect tank.room() == 9_223_372_036_854_775_797
}

test "a new capacity applies to moves, which change neither queue's capacity" {
  var stock = Queue(20), tank = fresh_tank()
  stock.push_back(c(0, 5))
  expect tank.set_capacity(14) == 12
  red: Portion = :pick(:label("red"), 5, :front)
  expect stock.move(red, edit tank, to: :front) fails NoRoom { amount: 5, room: 4 }
  moved = stock.move_displacing(red, edit tank, to: :front)
  expect moved.displaced == [b(3, 4)] and sum_shares(moved.displaced, "cost") == 13
  expect tank.pieces() == [c(0, 5), a(0, 6), b(0, 3)]
  expect stock.capacity == 20 and tank.capacity == 14
}

test "an empty queue's capacity can go down to 0, and up again" {
  var queue = Queue(8)
  expect queue.set_capacity(0) == 8
  expect queue.push_back_displacing(b(0, 4)) == [b(0, 4)]
  expect queue.set_capacity(4) == 0
  queue.push_back(b(0, 4))
  expect queue.pieces() == [b(0, 4)]
}

test "a negative capacity is refused" {
  var queue = Queue(8)
  capacity = each(-1, Int.min_value())
  expect queue.set_capacity(capacity) fails BadCapacity { capacity, quantity: 0 }
  expect queue.capacity == 8
}

test "a capacity can go down to what the queue holds, and no further" {
  var tank = fresh_tank()
  capacity = each(9, 0, -1, Int.min_value())
  expect tank.set_capacity(capacity) fails BadCapacity { capacity, quantity: 10 }
  expect tank.capacity == 12 and tank.pieces() == [a(0, 6), b(0, 4)]
  expect tank.set_capacity(10) == 12
  expect tank.room() == 0 and tank.pieces() == [a(0, 6), b(0, 4)]
}

test "an old capacity can only be put back once the stock fits it again" {
  var tank = fresh_tank()
  usual = tank.set_capacity(15)
  tank.push_back(c(0, 5))
  expect tank.set_capacity(usual) fails BadCapacity { capacity: 12, quantity: 15 }
  _ = tank.draw_front(3)
  expect tank.set_capacity(usual) == 15
}
