// Examples of questions, picks, recalls and moves, mostly on one small stock.

import lots { End, NoRoom, OutOfRange, Portion, Queue, Selection, Shortage, sum_shares }
import ../helpers { holding, lot, lot_a, lot_b, lot_c, outline }

fn places(queue: Queue, selection: Selection) -> Text {
  queue.locate(selection).map(found => "{outline([found.piece])} at {found.at}").join(", ")
}

// Returns a queue in which the red lot A and the blue lot B are each in two pieces.
fn mixed_stock() -> Queue {
  holding([
    lot_a().slice(0, 2),
    lot_b().slice(0, 1),
    lot_c(),
    lot_b().slice(1, 4),
    lot_a().slice(2, 6),
  ])
}

test "a label selects the pieces of every lot that has it" {
  stock = mixed_stock()
  expect stock.quantity_of(:label("red")) == 11 and stock.total_of(:label("red"), "cost") == 133
  expect places(stock, :label("red")) == "A[0..2] at 0, C[0..5] at 3, A[2..6] at 11"
}

test "the pieces of an id are located one by one, since they don't meet" {
  stock = mixed_stock()
  expect stock.quantity_of(:id(2)) == 4 and stock.total_of(:id(2), "cost") == 50
  expect places(stock, :id(2)) == "B[0..1] at 2, B[1..4] at 8"
}

test "everything is the whole queue" {
  stock = mixed_stock()
  expect stock.quantity_of(:everything) == 15 and stock.total_of(:everything, "cost") == 183
  expect places(stock, :everything)
    == "A[0..2] at 0, B[0..1] at 2, C[0..5] at 3, B[1..4] at 8, A[2..6] at 11"
}

test "a selection that matches nothing has 0, 0 and no pieces" {
  stock = mixed_stock()
  selection = each(Selection.label("Red"), :label("red "), :label("re"), :label(""), :id(4))
  expect stock.quantity_of(selection) == 0 and stock.total_of(selection, "cost") == 0
  expect stock.locate(selection).is_empty()
}

test "an id selects lots that differ otherwise" {
  stock = holding([lot(1, "red", 2, 10), lot(2, "red", 1, 7), lot(1, "blue", 3, 5)])
  expect stock.quantity_of(:id(1)) == 5 and stock.total_of(:id(1), "cost") == 15
  expect places(stock, :id(1)) == "A[0..2] at 0, A[0..3] at 3"
}

test "a selection's sums are exact at the largest quantities and totals" {
  most = Int.max_value()
  cost = each(most, Int.min_value())
  stock = holding([lot(1, "red", most - 2, cost), lot(2, "blue", 1), lot(3, "red", 1, cost)])
  expect stock.quantity_of(:label("red")) == most - 1 and stock.quantity_of(:everything) == most
  expect stock.total_of(:label("red"), "cost") == i128(cost) * 2
  expect places(stock, :id(3)) == "C[0..1] at {most - 1}"
}

test "a pick from the front passes over other lots, which then rejoin" {
  var stock = mixed_stock()
  picked = stock.pick(:label("red"), 8, from: :front)
  expect outline(picked) == "A[0..2] C[0..5] A[2..3]"
  expect picked.map(piece => piece.share("cost")) == [33, 33, 17]
  expect outline(stock.pieces()) == "B[0..4] A[3..6]"
}

test "a pick from the back still returns its pieces from front to back" {
  var stock = mixed_stock()
  picked = stock.pick(:label("red"), 6, from: :back)
  expect outline(picked) == "C[3..5] A[2..6]"
  expect picked.map(piece => piece.share("cost")) == [14, 67]
  expect outline(stock.pieces()) == "A[0..2] B[0..1] C[0..3] B[1..4]"
}

test "the pieces that a pick brings together rejoin" {
  var stock = mixed_stock()
  (from, picked) = each((End.front, "A[0..5]"), (End.back, "A[1..6]"))
  expect outline(stock.pick(:id(1), 5, from)) == picked
}

test "a pick of more than its selection holds, or of less than nothing, is a shortage" {
  var stock = mixed_stock()
  amount = each(12, -1, Int.max_value(), Int.min_value())
  expect stock.pick(:label("red"), amount, each(End.all)) fails Shortage { amount, held: 11 }
  expect stock.pieces() == mixed_stock().pieces()
}

test "a pick of 0 returns nothing and cuts nothing" {
  var stock = mixed_stock()
  expect stock.pick(:label(each("green", "red")), 0, each(End.all)).is_empty()
  expect stock.pieces() == mixed_stock().pieces()
}

test "a recall returns all of a lot as one piece, and then finds nothing" {
  var stock = mixed_stock()
  expect outline(stock.recall(:id(1))) == "A[0..6]"
  expect outline(stock.pieces()) == "B[0..1] C[0..5] B[1..4]"
  expect stock.recall(:id(1)).is_empty()
  expect outline(stock.pieces()) == "B[0..1] C[0..5] B[1..4]"
}

test "positions go stale after a draw, and a recall needs none" {
  var stock = holding([lot(1, "red", 6), lot(2, "blue", 4), lot(3, "red", 5), lot(4, "green", 9)])
  var untouched = copy stock
  expect places(stock, :label("red")) == "A[0..6] at 0, C[0..5] at 10"
  expect outline(stock.draw(0, 6)) == "A[0..6]"
  expect outline(stock.draw(10, 5)) == "D[1..6]"
  expect outline(untouched.recall(:label("red"))) == "A[0..6] C[0..5]"
}

test "a recall returns both copies of units that were pushed twice" {
  a = lot(1, "red", 6)
  var stock = holding([a.slice(0, 2), a.slice(0, 2), lot(2, "blue", 1), a.slice(2, 6)])
  expect outline(stock.recall(:id(1))) == "A[0..2] A[0..6]"
}

fn oldest_red(amount: Int) -> Portion { :pick(:label("red"), amount, :front) }

test "what's moved to either end of a target rejoins there" {
  var stock = mixed_stock(), target = Queue(6)
  expect outline(stock.move(:draw(11, 4), edit target, to: :back)) == "A[2..6]"
  expect outline(stock.move(:pick(:id(1), 2, :front), edit target, to: :front)) == "A[0..2]"
  expect outline(target.pieces()) == "A[0..6]"
  expect outline(stock.pieces()) == "B[0..1] C[0..5] B[1..4]"
}

test "a move keeps its order, whichever ends are used" {
  var stock = mixed_stock(), target = holding([lot(4, "green", 3, 10)])
  (from, block) = each((End.front, "A[0..2] C[0..4]"), (End.back, "C[3..5] A[2..6]"))
  (to, held) = each((End.front, "{block} D[0..3]"), (End.back, "D[0..3] {block}"))
  expect outline(stock.move(:pick(:label("red"), 6, from), edit target, to)) == block
  expect outline(target.pieces()) == held
}

test "a move is refused whole, for the source's reason before the target's" {
  var stock = mixed_stock(), target = Queue(7)
  to = each(End.all)
  expect stock.move(oldest_red(8), edit target, to) fails NoRoom { amount: 8, room: 7 }
  expect stock.move(:draw(7, 8), edit target, to) fails NoRoom { amount: 8, room: 7 }
  expect stock.move(oldest_red(12), edit target, to) fails Shortage { amount: 12, held: 11 }
  expect stock.move(oldest_red(-1), edit target, to) fails Shortage { amount: -1, held: 11 }
  expect stock.move(:draw(10, 8), edit target, to) fails OutOfRange {
    at: 10,
    amount: 8,
    quantity: 15,
  }

  expect stock.move(:draw(16, 0), edit target, to) fails OutOfRange {
    at: 16,
    amount: 0,
    quantity: 15,
  }

  expect stock.pieces() == mixed_stock().pieces() and target.quantity() == 0
}

test "a move of 0 fits a full target, and cuts nothing" {
  var stock = mixed_stock(), target = holding([lot(4, "green", 3)], capacity: 3)
  expect stock.move(each(oldest_red(0), :draw(1, 0)), edit target, each(End.all)).is_empty()
  expect stock.pieces() == mixed_stock().pieces() and outline(target.pieces()) == "D[0..3]"
}

test "a displacing move forces out the target's other end, and then its own units" {
  var stock = mixed_stock(), target = holding([lot(4, "green", 3, 10)], capacity: 5)
  (to, displaced, held) = each(
    (End.back, "D[0..3] A[0..2] C[0..1]", "C[1..5] A[2..3]"),
    (End.front, "C[3..5] A[2..3] D[0..3]", "A[0..2] C[0..3]"),
  )

  moved = stock.move_displacing(oldest_red(8), edit target, to)
  expect outline(moved.taken) == "A[0..2] C[0..5] A[2..3]"
  expect outline(stock.pieces()) == "B[0..4] A[3..6]"
  expect outline(moved.displaced) == displaced and outline(target.pieces()) == held
}

test "a displacing move that's refused, or is of 0, forces nothing out" {
  var stock = mixed_stock(), target = holding([lot(4, "green", 3)], capacity: 3)
  to = each(End.all)
  expect stock.move_displacing(oldest_red(12), edit target, to) fails Shortage {
    amount: 12,
    held: 11,
  }

  expect stock.move_displacing(:draw(10, 8), edit target, to) fails OutOfRange {
    at: 10,
    amount: 8,
    quantity: 15,
  }

  moved = stock.move_displacing(oldest_red(0), edit target, to)
  expect moved.taken.is_empty() and moved.displaced.is_empty()
  expect stock.pieces() == mixed_stock().pieces() and outline(target.pieces()) == "D[0..3]"
}

test "a target with no capacity passes a whole move through" {
  var stock = mixed_stock(), target = Queue(0)
  moved = stock.move_displacing(:draw(0, 15), edit target, each(End.all))
  expect moved.taken == mixed_stock().pieces() and moved.displaced == moved.taken
  expect stock.quantity() == 0 and target.quantity() == 0
}

test "the largest move displaces the largest contents" {
  most = Int.max_value()
  block = [lot(1, "red", most - 1), lot(3, "red", 1)]
  var stock = holding(block), target = holding([lot(4, "green", most)])
  to = each(End.all)
  expect stock.move(oldest_red(most), edit target, to) fails NoRoom { amount: most, room: 0 }
  moved = stock.move_displacing(oldest_red(most), edit target, to)
  expect moved.displaced == [lot(4, "green", most)] and target.pieces() == block
}

test "what a move forces out of the back rejoins the part of it that passes through" {
  a = lot(1, "a", 20, 100)
  var source = holding([lot(2, "b", 2, 7), a.slice(10, 17)])
  var target = holding([a.slice(17, 20)], capacity: 4)
  moved = source.move_displacing(:draw(0, 9), edit target, to: :front)
  expect outline(moved.taken) == "B[0..2] A[10..17]"
  expect outline(moved.displaced) == "A[12..20]" and sum_shares(moved.displaced, "cost") == 40
  expect outline(target.pieces()) == "B[0..2] A[10..12]" and target.total("cost") == 17
}

test "what a move forces out of the front rejoins the part of it that passes through" {
  a = lot(1, "a", 20, 100)
  var source = holding([a.slice(3, 10), lot(2, "b", 2, 7)])
  var target = holding([a.slice(0, 3)], capacity: 4)
  moved = source.move_displacing(:draw(0, 9), edit target, to: :back)
  expect outline(moved.taken) == "A[3..10] B[0..2]"
  expect outline(moved.displaced) == "A[0..8]" and sum_shares(moved.displaced, "cost") == 40
  expect outline(target.pieces()) == "A[8..10] B[0..2]" and target.total("cost") == 17
}

test "a lot that's dealt to two queues in turn can leave all of its cost in one" {
  var source = holding([lot(1, "a", 1000, 500)]), first = Queue(), second = Queue()
  while source.quantity() > 0 {
    _ = source.move(:draw(0, 1), edit first, to: :back)
    _ = source.move(:draw(0, 1), edit second, to: :back)
  }

  expect first.pieces().size == 500 and first.total("cost") == 0
  expect second.pieces().size == 500 and second.total("cost") == 500
}

test "a pick and a recall find every piece of a lot that was cut many times" {
  var stock = holding([lot(1, "a", 1000, 999)])
  for at in 1..=300 { _ = stock.draw(at, 1) }
  expect stock.pieces().size == 301

  picked = stock.pick(:id(1), 3, :front)
  expect outline(picked) == "A[0..1] A[2..3] A[4..5]"
  expect picked.map(piece => piece.share("cost")) == [0, 1, 1]
  recalled = stock.recall(:label("a"))
  expect recalled.size == 298 and sum_shares(recalled, "cost") == 697
  expect stock.pieces().is_empty()
}

test "the extreme ids and blank labels are found, and a copy of the queue keeps its own stock" {
  usual = List.filled_by(100, n => lot(n + 1, "g", 2))
  lowest = lot(Int.min_value(), "", 3)
  highest = lot(Int.max_value(), " ", 3)
  var stock = holding(usual)
  stock.insert(51, lowest)
  stock.insert(150, highest)
  var copied = copy stock

  expect stock.pick(:id(Int.min_value()), 1, :back) == [lowest.slice(2, 3)]
  expect stock.recall(:label("")) == [lowest.slice(0, 2)]
  expect stock.recall(:id(Int.max_value())) == [highest]
  expect stock.pieces() == usual

  expect copied.recall(:label("")) == [lowest]
  expect copied.recall(:label(" ")) == [highest]
  expect stock.quantity() == 200
}
