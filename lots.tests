import ./helpers { holding, lot, outline }

// Returns a queue that holds A[0..5] B[0..3] C[0..4], which cost 210 in all.
fn three_lots(capacity: Capacity = 20) -> Queue {
  holding([lot(1, "a", 5, 101), lot(2, "b", 3, 100), lot(3, "c", 4, 9)], capacity)
}

test "lots go in at either end or in the middle" {
  var queue = Queue(20)
  queue.push_back(lot(2, "b", 3, 100))
  queue.push_front(lot(1, "a", 5, 101))
  queue.push_back(lot(3, "c", 4, 9))
  expect outline(queue.pieces()) == "A[0..5] B[0..3] C[0..4]"
  queue.insert(6, lot(4, "d", 2, -10))
  expect outline(queue.pieces()) == "A[0..5] B[0..1] D[0..2] B[1..3] C[0..4]"
  expect queue.quantity() == 14 and queue.room() == 6 and queue.total("cost") == 200
}

test "a peek trims the pieces at its ends" {
  queue = three_lots()
  expect outline(queue.peek(3, 6)) == "A[3..5] B[0..3] C[0..1]"
  expect outline(queue.peek(6, 1)) == "B[1..2]"
  expect queue.peek(each(0, 2, 5, 12), 0).is_empty()
}

test "a position outside the queue is refused" {
  var queue = three_lots()
  at = each(-1, 13, Int.min_value(), Int.max_value())
  expect queue.insert(at, lot(4, "d", 1)) fails OutOfRange { at, amount: 0, quantity: 12 }
  expect queue.pieces() == three_lots().pieces()
}

test "a piece that doesn't fit is refused whole" {
  var queue = three_lots()
  expect queue.push_front(lot(4, "d", 9)) fails NoRoom { amount: 9, room: 8 }
  expect queue.push_back(lot(4, "d", 9)) fails NoRoom { amount: 9, room: 8 }
  expect queue.insert(3, lot(4, "d", 9)) fails NoRoom { amount: 9, room: 8 }
  expect queue.pieces() == three_lots().pieces()
  queue.push_back(lot(4, "d", 8))
  expect queue.room() == 0
}

test "an insert that's out of range and doesn't fit is refused for its position" {
  var queue = three_lots()
  expect queue.insert(13, lot(4, "d", 9)) fails OutOfRange { at: 13, amount: 0, quantity: 12 }
}

test "a queue with no stated capacity fills up before its quantity can overflow" {
  var queue = Queue()
  queue.push_back(lot(1, "a", Int.max_value()))
  expect queue.push_back(lot(2, "b", 1)) fails NoRoom { amount: 1, room: 0 }
}

test "a draw returns each piece's lot and offsets, and the totals go with it" {
  var queue = three_lots()
  drawn = queue.draw(3, 6)
  expect outline(drawn) == "A[3..5] B[0..3] C[0..1]"
  expect drawn.map(piece => piece.lot.label) == ["a", "b", "c"]
  expect drawn.map(piece => piece.share("cost")) == [41, 100, 2]
  expect outline(queue.pieces()) == "A[0..3] C[1..4]" and queue.total("cost") == 67
}

test "a draw from inside a lot leaves both of its ends" {
  var queue = three_lots()
  expect outline(queue.draw(1, 2)) == "A[1..3]"
  expect outline(queue.pieces()) == "A[0..1] A[3..5] B[0..3] C[0..4]"
}

test "draws from the two ends empty the queue" {
  var queue = three_lots()
  expect outline(queue.draw_back(5)) == "B[2..3] C[0..4]"
  expect outline(queue.draw_front(7)) == "A[0..5] B[0..2]"
  expect queue.pieces().is_empty() and queue.draw_front(0).is_empty()
}

test "a draw of more than is there, or of less than nothing, is refused whole" {
  var queue = three_lots()
  amount = each(13, -1, Int.max_value(), Int.min_value())
  expect queue.draw_front(amount) fails OutOfRange { at: 0, amount, quantity: 12 }
  expect queue.draw_back(amount) fails OutOfRange { at: 0, amount, quantity: 12 }
  expect queue.draw(1, amount) fails OutOfRange { at: 1, amount, quantity: 12 }
  expect queue.draw(10, 3) fails OutOfRange { at: 10, amount: 3, quantity: 12 }
  expect queue.peek(10, 3) fails OutOfRange { at: 10, amount: 3, quantity: 12 }
  expect queue.pieces() == three_lots().pieces()
}

test "a thousand draws of one unit cost what one draw of a thousand does" {
  var queue = Queue(), paid = i128(0)
  queue.push_back(lot(1, "a", 3000, 1000))
  at_once = sum_shares(queue.peek(700, 1000), "cost")
  for _ in 0..1000 { paid += sum_shares(queue.draw(700, 1), "cost") }
  expect paid == at_once and paid == 333 and queue.total("cost") == 667
}

test "putting back what was drawn makes the lots whole again" {
  var queue = three_lots()
  at = each(0..12)
  for piece in reverse queue.draw(at, each(1..=12 - at)) { queue.insert(at, piece) }
  expect queue.pieces() == three_lots().pieces()
}

test "drawing out what came between two pieces rejoins them" {
  var queue = three_lots()
  queue.insert(2, lot(4, "d", 3))
  _ = queue.draw(2, 2)
  expect outline(queue.pieces()) == "A[0..2] D[2..3] A[2..5] B[0..3] C[0..4]"
  _ = queue.draw(2, 1)
  expect queue.pieces() == three_lots().pieces()
}

test "single units rejoin anywhere in the largest lot" {
  most = Int.max_value()
  whole = lot(1, "a", most)
  var queue = Queue()
  queue.push_back(whole)
  at = each(0, 1, 100_001, 1 << 32, most - 2, most - 1)
  for piece in queue.draw(at, 1) { queue.insert(at, piece) }
  expect queue.pieces() == [whole]
}

test "a lot that's moved to another queue a unit at a time arrives whole" {
  var source = three_lots(), target = Queue()
  while source.quantity() > 0 {
    for piece in source.draw_back(1) { target.push_front(piece) }
  }

  expect target.pieces() == three_lots().pieces()
}

test "pieces stay apart if they're out of order, or only look as if they're from one lot" {
  var queue = Queue()
  queue.push_back(lot(1, "a", 9).slice(3, 6))
  queue.push_back(lot(1, "a", 9).slice(0, 3))
  queue.push_back(lot(2, "a", 9).slice(3, 9))
  expect outline(queue.pieces()) == "A[3..6] A[0..3] B[3..9]"
}

test "a displacing push fills the room first, and then forces out the far end" {
  var queue = three_lots(14)
  expect queue.push_back_displacing(lot(4, "d", 1)).is_empty()
  expect outline(queue.push_back_displacing(lot(5, "e", 7))) == "A[0..5] B[0..1]"
  expect outline(queue.push_front_displacing(lot(6, "f", 9))) == "C[3..4] D[0..1] E[0..7]"
  expect outline(queue.pieces()) == "F[0..9] B[1..3] C[0..3]"
}

test "a piece that's larger than the container passes partly through" {
  var queue = three_lots(12)
  expect outline(queue.push_back_displacing(lot(4, "d", 15))) == "A[0..5] B[0..3] C[0..4] D[0..3]"
  expect outline(queue.push_front_displacing(lot(5, "e", 15))) == "E[12..15] D[3..15]"
  expect outline(queue.pieces()) == "E[0..12]"
}

test "what passes through rejoins what it forces out" {
  whole = lot(1, "a", 20)
  var forward = Queue(4), backward = Queue(4)
  forward.push_back(whole.slice(0, 3))
  expect outline(forward.push_back_displacing(whole.slice(3, 20))) == "A[0..16]"
  backward.push_front(whole.slice(17, 20))
  expect outline(backward.push_front_displacing(whole.slice(0, 17))) == "A[4..20]"
}

test "a container with no capacity passes everything through" {
  var queue = Queue(0)
  piece = lot(1, "a", 5)
  expect queue.push_back_displacing(piece) == [piece]
  expect queue.push_front_displacing(piece) == [piece]
  expect queue.quantity() == 0
}

test "the largest piece displaces the largest contents" {
  most = Int.max_value()
  var queue = Queue()
  queue.push_back(lot(1, "a", most))
  expect queue.push_back_displacing(lot(2, "b", most)) == [lot(1, "a", most)]
  expect queue.push_front_displacing(lot(3, "c", most)) == [lot(2, "b", most)]
}

expect "{OutOfRange { at: 10, amount: 3, quantity: 12 }}"
  == "position 10 and amount 3 are out of range for a queue that holds 12"

expect "{NoRoom { amount: 9, room: 8 }}" == "a piece of 9 doesn't fit in the room that's left, 8"
expect "{Shortage { amount: 12, held: 11 }}" == "can't pick 12 from a selection that holds 11"

expect "{BadCapacity { capacity: 9, quantity: 10 }}"
  == "can't set a capacity of 9 on a queue that holds 10"

expect "{LotError.no_quantity(0)}" == "a lot's quantity must be at least 1, and not 0"
expect "{LotError.repeated_total("cost")}" == "a lot can't have two totals named cost"
