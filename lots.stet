// A queue of divisible lots that's addressed by quantity.

pub module

import ./pieces

pub type Lot = pieces.Lot
pub type LotError = pieces.LotError
pub type Piece = pieces.Piece
pub type Total = pieces.Total

// Adds up the pieces' shares of a total. The sum for several lots may not fit in an Int.
pub fn sum_shares(list: [Piece], name: Str) -> i128 {
  var sum = i128(0)
  for piece in list { sum += piece.share(name) }
  sum
}
