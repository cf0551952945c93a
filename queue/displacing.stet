// Pushes that make room by forcing stock out of the other end.

part of lots

import ../pieces { add_stretch, quantity_in }

// Adds a piece at the back, and returns whatever that forces out of the front. If the piece is
// larger than the capacity, its own first units pass straight through.
pub fn Queue.push_back_displacing(edit self, take piece: Piece) -> List<Piece> {
  spec all = (old self).units() + (old piece).units()

  claim units_of(result) + @units() == all
  claim is_joined(result)
  claim @quantity() == min(all.size, @capacity)
  claim never panics except ["deep recursion"]

  @push_displacing([piece], :back)
}

// Adds a piece at the front, and returns whatever that forces out of the back. If the piece is
// larger than the capacity, its own last units pass straight through.
pub fn Queue.push_front_displacing(edit self, take piece: Piece) -> List<Piece> {
  spec all = (old piece).units() + (old self).units()

  claim @units() + units_of(result) == all
  claim is_joined(result)
  claim @quantity() == min(all.size, @capacity)
  claim never panics except ["deep recursion"]

  @push_displacing([piece], :front)
}

// Adds a block of pieces at one end, and returns whatever that forces out of the other. This,
// `push_nearest` and `add_stretch` are inline so that a push of one piece doesn't pay for their
// loops.
inline fn Queue.push_displacing(edit self, block: [Piece], to: End) -> List<Piece> {
  spec all = to.adding(units_of(block), (old self).units())

  proved require units_of(block).size <= Int.max_value()
  claim to.adding(@units(), units_of(result)) == all and is_joined(result)
  claim @quantity() == min(all.size, @capacity)

  // Room is made first, since the stock and the block together may be more than an Int can count.
  size = quantity_in(block)
  staying = min(size, @capacity)
  excess = max(staying - @room(), 0)
  var forced_out = @contents.remove(if to == :front { @quantity() - excess } else { 0 }, excess)
  @contents.push_nearest(block, staying, to)
  if staying == size { return forced_out }

  // The rest of the block passes straight through, and comes out after all that the queue held.
  if to == :back {
    add_stretch(edit forced_out, block, 0, size - staying)
    return forced_out
  }

  var displaced = List<Piece>()
  add_stretch(edit displaced, block, staying, size)
  add_stretch(edit displaced, forced_out, 0, excess)
  displaced
}
