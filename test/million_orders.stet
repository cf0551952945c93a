// Times picks, moves, questions and recalls on a million lots, and checks that a pick or a move
// only takes time for the pieces that it reaches.

import lots { End, Lot, Portion, Queue, Selection }

const count = 1_000_000
const orders = 100_000

// A run takes well under a second, and would take many minutes if each order visited every piece.
const time_limit = 10s

fn grade(turn: Int) -> Selection { :label("g{turn % 10}") }

fn stocked() -> Queue {
  var stock = Queue()
  for id in 0..count {
    stock.push_back(Lot(id, "g{id % 10}", 100, [("cost", 997)]).whole())
  }

  stock
}

fn time<E>(name: Str, turns: Int, call: fn(Int) fails E) fails E {
  start = Clock.monotonic()
  for turn in 0..turns {
    call(turn)
    if Clock.monotonic() - start >= time_limit { panic("too slow: {name}") }
  }

  Console.print("{name}: {(Clock.monotonic() - start).micros() * 1000 / turns} ns")
}

fn check(actual: i128, expected: Int) {
  if actual != expected { panic("expected {expected}, and got {actual}") }
}

fn check_holds(queue: Queue, quantity: Int, cost: Int) {
  check(queue.quantity(), quantity)
  check(queue.total("cost"), cost)
}

fn small_orders(from: End) {
  var stock = stocked(), target = Queue(), tank = Queue(1000)
  time("move 7 of a label from the {from}", orders, turn => {
    _ = stock.move(:pick(grade(turn), 7, from), edit target, to: :back)
  })

  check_holds(target, 700_000, 6_979_000)
  check_holds(stock, 99_300_000, 990_021_000)
  time("pick 7 of a label from the {from}", orders, turn => {
    _ = stock.pick(grade(turn), 7, from)
  })

  time("pick 0 of a missing label", orders, _ => { _ = stock.pick(:label("none"), 0, from) })
  time("move 7 of a label to the {from} of a full tank", orders, turn => {
    _ = stock.move_displacing(:pick(grade(turn), 7, from), edit tank, to: from)
  })

  time("move 7 from the middle to the {from} of the stock", orders, _ => {
    _ = target.move(:draw((target.quantity() - 7) / 2, 7), edit stock, to: from)
  })

  check_holds(stock, 98_600_000, 983_042_000)
}

fn large_orders(end: End) {
  var stock = stocked(), target = Queue(), tank = Queue(count * 50)
  everything: Portion = :pick(:everything, count * 100, end)
  time("move every lot to the {end}", 1, _ => { _ = stock.move(everything, edit target, end) })
  time("move every lot to the {end}, displacing half", 1, _ => {
    _ = target.move_displacing(everything, edit tank, end)
  })

  check_holds(tank, 50_000_000, 498_500_000)
}

fn questions_and_recalls() {
  var stock = stocked()
  time("count a label", 1, _ => check(stock.quantity_of(grade(0)), 10_000_000))
  time("total a label", 1, _ => check(stock.total_of(grade(0), "cost"), 99_700_000))
  time("locate a label", 1, _ => check(stock.locate(grade(0)).size, 100_000))
  time("pick the farthest lot", 1, _ => { _ = stock.pick(:id(0), 100, :back) })
  time("recall a label", 1, _ => { _ = stock.recall(grade(0)) })
  check_holds(stock, 90_000_000, 897_300_000)
}

fn main() {
  for end in End.all {
    small_orders(end)
    large_orders(end)
  }

  questions_and_recalls()
}
