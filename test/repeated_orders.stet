// Makes long runs of orders for one label, or for single lots, on a million lots. It checks what
// each order returns, and that no run takes 10 seconds.

import lots { End, Lot, Piece, Queue, Shortage, sum_shares }
import ./support { check_equal, check_holds, lot_count, standard_lot, stocked, time }

const time_limit = 10s

// Each piece is given as (id, start, end, cost).
fn check_pieces(list: [Piece], expected: List<(Int, Int, Int, Int)>) {
  actual = list.map(piece => (piece.lot.id, piece.start, piece.end, piece.share("cost")))
  check_equal(actual, expected)
}

fn after_picking_one_label(from: End) -> Queue {
  var stock = stocked()
  time("pick 100 of one label from the {from}", 20_000, time_limit, turn => {
    id = if from == :front { 10 * turn } else { 999_990 - 10 * turn }
    check_pieces(stock.pick(:label("g0"), 100, from), [(id, 0, 100, 997)])
  })

  check_holds(stock, 98_000_000, 977_060_000)
  stock
}

fn deliver_among_what_was_passed_over() {
  var stock = after_picking_one_label(:front)
  stock.insert(50, Lot(lot_count, "g0", 3, [("cost", 10)]).whole())
  check_pieces(stock.pick(:label("g0"), 5, :front), [(lot_count, 0, 3, 10), (200_000, 0, 2, 19)])
  check_pieces(stock.pieces()[..1], [(1, 0, 100, 997)])
}

fn move_one_label_between_deliveries() {
  var stock = stocked(), target = Queue()
  time("move 100 of one label, and push a lot", 20_000, time_limit, turn => {
    _ = stock.move(:pick(:label("g0"), 100, :front), edit target, to: :back)
    stock.push_back(standard_lot(lot_count + turn, "g0"))
  })

  check_equal(target.pieces(), List.filled_by(20_000, turn => standard_lot(10 * turn, "g0")))
  check_holds(target, 2_000_000, 19_940_000)
  check_holds(stock, 100_000_000, 997_000_000)
}

fn use_up_a_rare_label() {
  var stock = stocked(labels: 1000), paid = i128(0)
  time("pick 5 of one label in a thousand", 20_000, time_limit, _ => {
    paid += sum_shares(stock.pick(:label("g7"), 5, :front), "cost")
  })

  check_equal(paid, 997_000)
  check_holds(stock, 99_900_000, 996_003_000)
  _ = stock.pick(:label("g7"), 1, :front) catch e {
    return check_equal(e, Shortage { amount: 1, held: 0 })
  }

  panic("a pick of a label that has run out wasn't refused")
}

fn pick_and_recall_by_id(stride: Int) {
  var stock = stocked(stride: stride)
  time("pick 1 of a lot, with ids {stride} apart", 10_000, time_limit, turn => {
    id = 100 * turn + 1
    check_pieces(stock.pick(:id(id), 1, :front), [(id, 0, 1, 9)])
  })

  check_holds(stock, 99_990_000, 996_910_000)
  time("recall a lot, with ids {stride} apart", 10_000, time_limit, turn => {
    id = 100 * turn + 1
    check_pieces(stock.recall(:id(id)), [(id, 1, 100, 988)])
  })

  check_holds(stock, 99_000_000, 987_030_000)
}

fn main() {
  deliver_among_what_was_passed_over()
  _ = after_picking_one_label(:back)
  move_one_label_between_deliveries()
  use_up_a_rare_label()
  for stride in [1, 618_033] { pick_and_recall_by_id(stride) }
}
