// Examples of changing a queue's capacity, mostly on one small tank.

import lots { BadCapacity, NoRoom, Portion, Queue, sum_shares }
import ../helpers { holding, lot_a, lot_b, lot_c }

// Returns a tank that holds 10 units, and has room for 2 more.
fn fresh_tank() -> Queue { holding([lot_a(), lot_b()], capacity: 12) }

test "a higher capacity keeps the stock, and lets in a push that was refused" {
  var tank = fresh_tank()
  expect tank.push_back(lot_c()) fails NoRoom { amount: 5, room: 2 }
  expect tank.set_capacity(15) == 12
  expect tank.pieces() == [lot_a(), lot_b()] and tank.total("cost") == 150 and tank.room() == 5
  tank.push_back(lot_c())
  expect tank.room() == 0 and tank.total("cost") == 183
}

test "a lower capacity applies to the next push or insert" {
  var tank = fresh_tank()
  expect tank.set_capacity(11) == 12
  expect tank.push_back(lot_c().slice(0, 2)) fails NoRoom { amount: 2, room: 1 }
  expect tank.push_front(lot_c().slice(0, 2)) fails NoRoom { amount: 2, room: 1 }
  expect tank.insert(3, lot_c().slice(0, 2)) fails NoRoom { amount: 2, room: 1 }
  displaced = tank.push_back_displacing(lot_c())
  expect displaced == [lot_a().slice(0, 4)] and sum_shares(displaced, "cost") == 66
  expect tank.pieces() == [lot_a().slice(4, 6), lot_b(), lot_c()]
}

test "a capacity can be set to what it already is, or to the largest Int" {
  var tank = fresh_tank()
  expect tank.set_capacity(12) == 12
  expect tank.room() == 2
  expect tank.set_capacity(9_223_372_036_854_775_807) == 12
  expect tank.room() == 9_223_372_036_854_775_797
}

test "a new capacity applies to moves, which change neither queue's capacity" {
  var stock = Queue(20), tank = fresh_tank()
  stock.push_back(lot_c())
  expect tank.set_capacity(14) == 12
  red: Portion = :pick(:label("red"), 5, :front)
  expect stock.move(red, edit tank, to: :front) fails NoRoom { amount: 5, room: 4 }
  moved = stock.move_displacing(red, edit tank, to: :front)
  expect moved.displaced == [lot_b().slice(3, 4)] and sum_shares(moved.displaced, "cost") == 13
  expect tank.pieces() == [lot_c(), lot_a(), lot_b().slice(0, 3)]
  expect stock.capacity == 20 and tank.capacity == 14
}

test "an empty queue's capacity can go down to 0, and up again" {
  var queue = Queue(8)
  expect queue.set_capacity(0) == 8
  expect queue.push_back_displacing(lot_b()) == [lot_b()]
  expect queue.set_capacity(4) == 0
  queue.push_back(lot_b())
  expect queue.pieces() == [lot_b()]
}

test "a negative capacity is refused" {
  var queue = Queue(8)
  capacity = each(-1, Int.min_value())
  expect queue.set_capacity(capacity) fails BadCapacity { capacity, quantity: 0 }
  expect queue.capacity == 8
}

test "a capacity can go down to what the queue holds, and no further" {
  var tank = fresh_tank()
  capacity = each(9, 0, -1, Int.min_value())
  expect tank.set_capacity(capacity) fails BadCapacity { capacity, quantity: 10 }
  expect tank.capacity == 12 and tank.pieces() == [lot_a(), lot_b()]
  expect tank.set_capacity(10) == 12
  expect tank.room() == 0 and tank.pieces() == [lot_a(), lot_b()]
}

test "an old capacity can only be put back once the stock fits it again" {
  var tank = fresh_tank()
  usual = tank.set_capacity(15)
  tank.push_back(lot_c())
  expect tank.set_capacity(usual) fails BadCapacity { capacity: 12, quantity: 15 }
  _ = tank.draw_front(3)
  expect tank.set_capacity(usual) == 15
}
