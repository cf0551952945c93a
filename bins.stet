// Each piece in a queue is in a numbered bin, and the numbers never fall from front to back. Unlike
// its position, a piece's bin doesn't change as stock comes and goes, so an index can refer to it.
//
// A new piece goes in a bin between its neighbors'. If there's no free one, it shares, as do the
// parts of a piece that's cut. Sharing is never wrong, but a search has to go through a whole bin.

const bin_bits = 62
const last_bin = 1 << (bin_bits - 1)

// Pushes at an end leave room for this many inserts in a row at one spot between them.
const spacing_bits = 30

pub type Bin = Int where -last_bin <= it <= last_bin

// The bins from `low` to `high`, including both.
pub data Span { low: Bin, high: Bin }

pub const all_bins = Span { low: -last_bin, high: last_bin }

pub fn Span.has(self, bin: Bin) -> Bool { @low <= bin <= @high }

pub fn Span.up_to(self, bin: Bin) -> Span { Span { ..self, high: bin } }

pub fn Span.starting_at(self, bin: Bin) -> Span { Span { ..self, low: bin } }

pub fn Span.middle(self) -> Bin { (@low + @high) / 2 }

// Returns the part of this span to lay out a subtree of that height in. It stays as near to 0 as it
// can, which leaves room at both ends of the queue.
pub fn Span.part_for(self, height: Int) -> Span {
  proved require @low <= @high, height >= 0
  claim @low <= result.low <= result.high <= @high

  width = min(@high - @low, 1 << (spacing_bits + min(height, bin_bits - spacing_bits)))
  low = (-width / 2).clamp(@low, @high - width)
  Span { low, high: low + width }
}

// Returns the bin for a new piece that may go anywhere in this span. It's laid out as a subtree of
// height 1. At an end of the queue that's a fixed step past its neighbor, whereas the middle of the
// whole span would use up half of the free bins with each push.
pub fn Span.bin_for_new_piece(self) -> Bin {
  proved require @low <= @high

  @part_for(1).middle()
}

// Whether there are enough bins to spread a subtree of that height over. A taller one needs more
// for each piece, so that its parts have room to spare, and it's seldom spread out again.
pub fn Span.has_room_for(self, height: Int) -> Bool {
  proved require height >= 0

  @high - @low >= (1 << (2 * min(height, bin_bits / 2)))
}
