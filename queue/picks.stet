// The calls that go by a selection: questions, picks and recalls.

part of lots

import ../selections { selects_by_piece }

// A piece that starts at position `at` in a queue.
pub data Located { at: Int, piece: Piece }

pub spec fn Located.end(self) -> Int { @at + @piece.units().size }

pub spec fn Located.lies_in(self, units: [Unit]) -> Bool {
  0 <= @at and @end() <= units.size and units[@at..@end()] == @piece.units()
}

// Returns how many units of a selection the queue holds.
pub fn Queue.quantity_of(self, selection: Selection) -> Int {
  claim result == selection.among(@units()).size
  claim never panics except ["deep recursion"]

  @contents.count_matches(selection, @quantity(), :front).found
}

// Returns the sum of a selection's shares of a total. It visits every piece.
pub fn Queue.total_of(self, selection: Selection, name: Str) -> i128 {
  claim result == worth(selection.among(@units()), name)
  claim never panics except ["deep recursion"]

  proof selects_by_piece(selection, @pieces())
  sum_shares(@pieces().filter(piece => selection.has(piece.lot.value)), name)
}

// Returns each piece of a selection with its position, from front to back. It visits every piece.
pub fn Queue.locate(self, selection: Selection) -> List<Located> {
  claim result.map(one => one.piece)
    == @pieces().filter(piece => selection.matches(piece.lot.value))
  claim result.map(one => one.at) == selection.positions(@pieces())
  claim every one in result { one.lies_in(@units()) }
  claim every i in 1..result.size { result[i - 1].end() <= result[i].at }
  claim never panics except ["deep recursion"]

  list = @pieces()
  var found = List<Located>(), at = 0
  for done, piece in list {
    invariant at == units_of(list[..done]).size
    invariant every one in found { one.lies_in(@units()) and one.end() <= at }

    if selection.has(piece.lot.value) { found.push(Located { at, piece }) }
    at += piece.quantity()
  }

  found
}

// Removes the `amount` units of a selection that are nearest one end, and returns their pieces.
// Everything else closes up in order.
pub fn Queue.pick(edit self, selection: Selection, amount: Int, from: End) -> List<Piece>
    fails Shortage {
  spec before = (old self).units()
  spec held = selection.among(before)

  claim succeeds == (0 <= amount <= held.size)
  claim if succeeds { units_of(result).size == amount and is_joined(result) }
  claim if succeeds { is_pick(selection, from, before, units_of(result), @units()) }
  claim if fails { identical(self, old self) }
  claim if fails Shortage(e) { e.amount == amount and e.held == held.size }
  claim never panics except ["deep recursion"]

  depth = @pick_depth(selection, amount, from)
  at = if from == :front { 0 } else { @quantity() - depth }
  @contents.remove_selected(selection, at, depth)
}

// Whether all of the selection within some depth of one end was `taken`, and all else was `left`,
// both in their old order.
pub spec fn is_pick(
  selection: Selection,
  from: End,
  before: [Unit],
  taken: [Unit],
  left: [Unit],
) -> Bool {
  any depth in 0..=before.size {
    reached = from.nearest(before, depth)
    taken == selection.among(reached)
      and left == from.adding(selection.others(reached), from.beyond(before, depth))
  }
}

// Removes all of a selection, and returns its pieces as a pick would.
pub fn Queue.recall(edit self, selection: Selection) -> List<Piece> {
  claim units_of(result) == selection.among((old self).units()) and is_joined(result)
  claim @units() == selection.others((old self).units())
  claim never panics except ["deep recursion"]

  @contents.remove_selected(selection, 0, @quantity())
}

// Returns how many units a pick has to go through, counting those that it passes over.
fn Queue.pick_depth(self, selection: Selection, amount: Int, from: End) -> Int fails Shortage {
  if amount < 0 { fail Shortage { amount, held: @quantity_of(selection) } }

  count = @contents.count_matches(selection, amount, from)
  if count.found < amount { fail Shortage { amount, held: count.found } }
  count.depth
}
