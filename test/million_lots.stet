// Times each kind of call on a queue of a million lots, and checks that none visits every piece,
// that no cost is lost, and that what's put back rejoins.

import lots { Piece, Queue, sum_shares }
import random
import ./support { check_equal, lot_cost, lot_count, lot_size, standard_lot, time }

// A million calls take a few seconds, and would take hours if each visited every piece.
const time_limit = 2m

fn fresh(id: Int) -> Piece { standard_lot(id, "lot") }

fn main() {
  var queue = Queue(lot_count * lot_size), rng = random.new(1), paid = i128(0)
  time("push a new lot at either end", lot_count, time_limit, id => {
    if id % 2 == 0 { queue.push_back(fresh(id)) } else { queue.push_front(fresh(id)) }
  })

  time("raise the capacity, and put it back", lot_count, time_limit, turn => {
    usual = queue.set_capacity(Int.max_value() - turn)
    _ = queue.set_capacity(usual)
  })

  time("refuse a capacity below the stock", lot_count, time_limit, turn => {
    _ = queue.set_capacity(turn) catch _ { return }
    panic("a capacity of {turn} wasn't refused")
  })

  time("push a new lot at the back, displacing another", lot_count, time_limit, id => {
    paid += sum_shares(queue.push_back_displacing(fresh(lot_count + id)), "cost")
  })

  time("push a new lot at the front, displacing another", lot_count, time_limit, id => {
    paid += sum_shares(queue.push_front_displacing(fresh(2 * lot_count + id)), "cost")
  })

  time("draw from the front", lot_count, time_limit, _ => {
    paid += sum_shares(queue.draw_front(7), "cost")
  })

  time("draw from the back", lot_count, time_limit, _ => {
    paid += sum_shares(queue.draw_back(7), "cost")
  })

  var peeked = 0
  time("peek anywhere", lot_count, time_limit, _ => {
    peeked += queue.peek(rng.below(queue.quantity() - 7), 7).sum(piece => piece.quantity())
  })

  check_equal(peeked, 7 * lot_count)
  piece_count = queue.pieces().size
  time("draw from anywhere, and put it back", lot_count, time_limit, _ => {
    at = rng.below(queue.quantity() - 7)
    for piece in reverse queue.draw(at, 7) { queue.insert(at, piece) }
  })

  check_equal(queue.pieces().size, piece_count)
  time("draw from anywhere", lot_count, time_limit, _ => {
    paid += sum_shares(queue.draw(rng.below(queue.quantity() - 7), 7), "cost")
  })

  paid += sum_shares(queue.draw_front(queue.quantity()), "cost")
  check_equal(paid, 3 * lot_count * lot_cost)
}
