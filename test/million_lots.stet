// Times each kind of call on a queue of a million lots, and checks that none visits every piece,
// that no cost is lost, and that what's put back rejoins.

import lots { Lot, Piece, Queue, sum_shares }
import random

const count = 1_000_000
const lot_size = 100
const lot_cost = 997

// A million calls take a few seconds, and would take hours if each visited every piece.
const time_limit = 2m

fn fresh(id: Int) -> Piece { Lot(id, "lot", lot_size, [("cost", lot_cost)]).whole() }

fn time<E>(name: Str, call: fn(Int) fails E) fails E {
  start = Clock.monotonic()
  for turn in 0..count {
    call(turn)
    if turn % 100 == 0 and Clock.monotonic() - start > time_limit { panic("too slow: {name}") }
  }

  Console.print("{name}: {(Clock.monotonic() - start).micros() * 1000 / count} ns")
}

fn main() -> u8 {
  var queue = Queue(count * lot_size), rng = random.new(1), paid = i128(0)
  time("push a new lot at either end", id => {
    if id % 2 == 0 { queue.push_back(fresh(id)) } else { queue.push_front(fresh(id)) }
  })

  time("raise the capacity, and put it back", turn => {
    usual = queue.set_capacity(Int.max_value() - turn)
    _ = queue.set_capacity(usual)
  })

  time("refuse a capacity below the stock", turn => {
    _ = queue.set_capacity(turn) catch _ { return }
    panic("a capacity of {turn} wasn't refused")
  })

  time("push a new lot at the back, displacing another", id => {
    paid += sum_shares(queue.push_back_displacing(fresh(count + id)), "cost")
  })

  time("push a new lot at the front, displacing another", id => {
    paid += sum_shares(queue.push_front_displacing(fresh(2 * count + id)), "cost")
  })

  time("draw from the front", _ => { paid += sum_shares(queue.draw_front(7), "cost") })
  time("draw from the back", _ => { paid += sum_shares(queue.draw_back(7), "cost") })
  var peeked = 0
  time("peek anywhere", _ => {
    peeked += queue.peek(rng.below(queue.quantity() - 7), 7).sum(piece => piece.quantity())
  })

  piece_count = queue.pieces().size
  time("draw from anywhere, and put it back", _ => {
    at = rng.below(queue.quantity() - 7)
    for piece in reverse queue.draw(at, 7) { queue.insert(at, piece) }
  })

  left_apart = queue.pieces().size - piece_count
  Console.print("{left_apart} pieces didn't rejoin")
  time("draw from anywhere", _ => {
    paid += sum_shares(queue.draw(rng.below(queue.quantity() - 7), 7), "cost")
  })

  paid += sum_shares(queue.draw_front(queue.quantity()), "cost")
  Console.print("{paid} came out, of {3 * count * lot_cost} that went in")
  if paid == 3 * count * lot_cost and left_apart == 0 and peeked == 7 * count { 0 } else { 1 }
}
