// Makes long runs of orders for one label, or for single lots, on a million lots. It checks what
// each order returns, and that no run takes 10 seconds.

import lots { End, Lot, Piece, Queue, Shortage, sum_shares }

const count = 1_000_000
const time_limit = 10s

fn lot(id: Int, label: Str) -> Piece { Lot(id, label, 100, [("cost", 997)]).whole() }

// Each lot's id is `stride` more than the one before it, wrapping around at `count`.
fn stocked(labels: Int = 10, stride: Int = 1) -> Queue {
  var stock = Queue()
  for n in 0..count { stock.push_back(lot(n * stride % count, "g{n % labels}")) }
  stock
}

fn time<E>(name: Str, turns: Int, call: fn(Int) fails E) fails E {
  start = Clock.monotonic()
  for turn in 0..turns {
    call(turn)
    if Clock.monotonic() - start >= time_limit { panic("too slow: {name}, at turn {turn}") }
  }

  Console.print("{name}: {(Clock.monotonic() - start).micros() * 1000 / turns} ns")
}

fn check(is_right: Bool, what: Str) {
  if not is_right { panic("wrong: {what}") }
}

fn check_holds(queue: Queue, quantity: Int, cost: Int) {
  check(queue.quantity() == quantity and queue.total("cost") == cost, "what a queue holds")
}

// Each piece is given as (id, start, end, cost).
fn check_pieces(list: [Piece], expected: [(Int, Int, Int, Int)]) {
  actual = list.map(piece => (piece.lot.id, piece.start, piece.end, piece.share("cost")))
  if actual != expected { panic("expected {expected}, and got {actual}") }
}

fn after_picking_one_label(from: End) -> Queue {
  var stock = stocked()
  time("pick 100 of one label from the {from}", 20_000, turn => {
    id = if from == :front { 10 * turn } else { 999_990 - 10 * turn }
    check_pieces(stock.pick(:label("g0"), 100, from), [(id, 0, 100, 997)])
  })

  check_holds(stock, 98_000_000, 977_060_000)
  stock
}

fn deliver_among_what_was_passed_over() {
  var stock = after_picking_one_label(:front)
  stock.insert(50, Lot(count, "g0", 3, [("cost", 10)]).whole())
  check_pieces(stock.pick(:label("g0"), 5, :front), [(count, 0, 3, 10), (200_000, 0, 2, 19)])
  check_pieces(stock.pieces()[..1], [(1, 0, 100, 997)])
}

fn move_one_label_between_deliveries() {
  var stock = stocked(), target = Queue()
  time("move 100 of one label, and push a lot", 20_000, turn => {
    _ = stock.move(:pick(:label("g0"), 100, :front), edit target, to: :back)
    stock.push_back(lot(count + turn, "g0"))
  })

  check(target.pieces() == List.filled_by(20_000, turn => lot(10 * turn, "g0")), "what was moved")
  check_holds(target, 2_000_000, 19_940_000)
  check_holds(stock, 100_000_000, 997_000_000)
}

fn use_up_a_rare_label() {
  var stock = stocked(labels: 1000), paid = i128(0)
  time("pick 5 of one label in a thousand", 20_000, _ => {
    paid += sum_shares(stock.pick(:label("g7"), 5, :front), "cost")
  })

  check(paid == 997_000, "the cost of the picks")
  check_holds(stock, 99_900_000, 996_003_000)
  _ = stock.pick(:label("g7"), 1, :front) catch e {
    return check(e == Shortage { amount: 1, held: 0 }, "the shortage")
  }

  panic("a pick of a label that has run out wasn't refused")
}

fn pick_and_recall_by_id(stride: Int) {
  var stock = stocked(stride: stride)
  time("pick 1 of a lot, with ids {stride} apart", 10_000, turn => {
    id = 100 * turn + 1
    check_pieces(stock.pick(:id(id), 1, :front), [(id, 0, 1, 9)])
  })

  check_holds(stock, 99_990_000, 996_910_000)
  time("recall a lot, with ids {stride} apart", 10_000, turn => {
    id = 100 * turn + 1
    check_pieces(stock.recall(:id(id)), [(id, 1, 100, 988)])
  })

  check_holds(stock, 99_000_000, 987_030_000)
}

fn main() {
  deliver_among_what_was_passed_over()
  _ = after_picking_one_label(:back)
  move_one_label_between_deliveries()
  use_up_a_rare_label()
  for stride in [1, 618_033] { pick_and_recall_by_id(stride) }
}
