fn lot(id: Int, label: Str, quantity: Int, cost: Int = 0) -> Piece {
  Lot(id, label, quantity, [("cost", cost)]).whole()
}

fn outline(list: [Piece]) -> Text {
  list.map(piece => "{piece.lot.label}{piece.start}-{piece.end}").join(" ")
}

// Returns a queue that holds a0-5 b0-3 c0-4, which cost 210 in all.
fn stocked(capacity: Capacity = 20) -> Queue {
  var queue = Queue(capacity)
  queue.push_back(lot(2, "b", 3, 100))
  queue.push_front(lot(1, "a", 5, 101))
  queue.push_back(lot(3, "c", 4, 9))
  queue
}

test "lots go in at either end or in the middle" {
  var queue = stocked()
  expect outline(queue.pieces()) == "a0-5 b0-3 c0-4"
  queue.insert(6, lot(4, "d", 2, -10))
  expect outline(queue.pieces()) == "a0-5 b0-1 d0-2 b1-3 c0-4"
  expect queue.quantity() == 14 and queue.room() == 6 and queue.total("cost") == 200
}

test "a peek trims the pieces at its ends" {
  queue = stocked()
  expect outline(queue.peek(3, 6)) == "a3-5 b0-3 c0-1"
  expect outline(queue.peek(6, 1)) == "b1-2"
  expect queue.peek(each(0, 2, 5, 12), 0).is_empty()
}

test "a position outside the queue is refused" {
  var queue = stocked()
  at = each(-1, 13, Int.min_value(), Int.max_value())
  expect queue.insert(at, lot(4, "d", 1)) fails OutOfRange { at, amount: 0, quantity: 12 }
  expect queue.pieces() == stocked().pieces()
}

test "a piece that doesn't fit is refused whole" {
  var queue = stocked()
  expect queue.push_front(lot(4, "d", 9)) fails NoRoom { amount: 9, room: 8 }
  expect queue.push_back(lot(4, "d", 9)) fails NoRoom { amount: 9, room: 8 }
  expect queue.insert(3, lot(4, "d", 9)) fails NoRoom { amount: 9, room: 8 }
  expect queue.pieces() == stocked().pieces()
  queue.push_back(lot(4, "d", 8))
  expect queue.room() == 0
}

test "a queue with no stated capacity fills up before its quantity can overflow" {
  var queue = Queue()
  queue.push_back(lot(1, "a", Int.max_value()))
  expect queue.push_back(lot(2, "b", 1)) fails NoRoom { amount: 1, room: 0 }
}
