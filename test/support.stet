// What the scripts use to stock a queue, to time calls on it and to check their answers.

import lots { Lot, Piece, Queue }

pub const lot_count = 1_000_000
pub const lot_size = 100
pub const lot_cost = 997

pub fn standard_lot(id: Int, label: Str) -> Piece {
  Lot(id, label, lot_size, [("cost", lot_cost)]).whole()
}

// Returns a queue of `lot_count` lots, which are labeled "g0", "g1" and so on in turn. Each lot's
// id is `stride` more than the one before it, wrapping around at `lot_count`.
pub fn stocked(labels: Int = 10, stride: Int = 1) -> Queue {
  var stock = Queue()
  for n in 0..lot_count {
    stock.push_back(standard_lot(n * stride % lot_count, "g{n % labels}"))
  }

  stock
}

// Prints the average time for a call, or panics if the whole run reaches the limit.
pub fn time<E>(name: Str, turns: Int, limit: Duration, call: fn(Int) fails E) fails E {
  start = Clock.monotonic()
  for turn in 0..turns {
    call(turn)

    // Reading the clock on every turn would add too much to the quickest calls.
    is_due = turn % 100 == 0 or turn == turns - 1
    if is_due and Clock.monotonic() - start >= limit { panic("too slow: {name}, at turn {turn}") }
  }

  Console.print("{name}: {(Clock.monotonic() - start).micros() * 1000 / turns} ns")
}

pub fn check_equal<T: Equal + Shown>(actual: T, expected: T) {
  if actual != expected { panic("expected {expected}, and got {actual}") }
}

pub fn check_holds(queue: Queue, quantity: Int, cost: Int) {
  check_equal(queue.quantity(), quantity)
  check_equal(queue.total("cost"), i128(cost))
}
