// Times picks, moves, questions and recalls on a million lots, and checks that a run of picks or
// moves takes time for the pieces that it takes, and not for the stock that it leaves alone.

import lots { End, Portion, Queue, Selection }
import ./support { check_equal, check_holds, lot_count, lot_size, stocked, time }

const orders = 100_000

// A run takes well under a second, and would take many minutes if each order visited every piece.
const time_limit = 10s

fn grade(turn: Int) -> Selection { :label("g{turn % 10}") }

fn small_orders(from: End) {
  var stock = stocked(), target = Queue(), tank = Queue(1000)
  time("move 7 of a label from the {from}", orders, time_limit, turn => {
    _ = stock.move(:pick(grade(turn), 7, from), edit target, to: :back)
  })

  check_holds(target, 700_000, 6_979_000)
  check_holds(stock, 99_300_000, 990_021_000)
  time("pick 7 of a label from the {from}", orders, time_limit, turn => {
    _ = stock.pick(grade(turn), 7, from)
  })

  time("pick 0 of a missing label", orders, time_limit, _ => {
    _ = stock.pick(:label("none"), 0, from)
  })

  time("move 7 of a label to the {from} of a full tank", orders, time_limit, turn => {
    _ = stock.move_displacing(:pick(grade(turn), 7, from), edit tank, to: from)
  })

  time("move 7 from the middle to the {from} of the stock", orders, time_limit, _ => {
    _ = target.move(:draw((target.quantity() - 7) / 2, 7), edit stock, to: from)
  })

  check_holds(stock, 98_600_000, 983_042_000)
}

fn large_orders(end: End) {
  var stock = stocked(), target = Queue(), tank = Queue(lot_count * lot_size / 2)
  everything: Portion = :pick(:everything, lot_count * lot_size, end)
  time("move every lot to the {end}", 1, time_limit, _ => {
    _ = stock.move(everything, edit target, end)
  })

  time("move every lot to the {end}, displacing half", 1, time_limit, _ => {
    _ = target.move_displacing(everything, edit tank, end)
  })

  check_holds(tank, 50_000_000, 498_500_000)
}

fn questions_and_recalls() {
  var stock = stocked()
  time("count a label", 1, time_limit, _ => check_equal(stock.quantity_of(grade(0)), 10_000_000))
  time(
    "total a label",
    1,
    time_limit,
    _ => check_equal(stock.total_of(grade(0), "cost"), 99_700_000),
  )
  time("locate a label", 1, time_limit, _ => check_equal(stock.locate(grade(0)).size, 100_000))
  time("pick the farthest lot", 1, time_limit, _ => { _ = stock.pick(:id(0), 100, :back) })
  time("recall a label", 1, time_limit, _ => { _ = stock.recall(grade(0)) })
  check_holds(stock, 90_000_000, 897_300_000)
}

fn main() {
  for end in End.all {
    small_orders(end)
    large_orders(end)
  }

  questions_and_recalls()
}
