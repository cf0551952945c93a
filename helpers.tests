// What the tests use to make lots and queues, and to describe their pieces.

import ./lots { Lot, Piece, Queue }

// Returns a whole lot whose only total is its cost.
pub fn lot(id: Int, label: Str, quantity: Int, cost: Int = 0) -> Piece {
  Lot(id, label, quantity, [("cost", cost)]).whole()
}

// These are the lots of the examples in tests/.
pub fn lot_a() -> Piece { lot(1, "red", 6, 100) }
pub fn lot_b() -> Piece { lot(2, "blue", 4, 50) }
pub fn lot_c() -> Piece { lot(3, "red", 5, 33) }

pub fn holding(list: [Piece], capacity: Int = Int.max_value()) -> Queue {
  var queue = Queue(capacity)
  for piece in list { queue.push_back(piece) }
  queue
}

// Describes pieces as in "A[0..2] C[3..5]", where the lots with the ids 1, 2, 3 are A, B, C.
pub fn outline(list: [Piece]) -> Text {
  list.map(piece => "{Char(u8('A') + u8(piece.lot.id - 1))}[{piece.start}..{piece.end}]").join(" ")
}
