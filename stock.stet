// The pieces that a queue holds. Neighbors that were adjacent in the same lot are always kept as
// one piece.
//
// Positions count units from the front. Callers check them, and check that the quantity will still
// fit in an Int.

import ./bins { Bin, all_bins }
import ./ends { End }
import ./index { Gap, Index, Mark, exact_counts_have_entries }
import ./pieces {
  Piece, Unit, add_joining, continues_at, is_joined, push_keeps_joined, quantity_in, units_around,
  units_of,
}
import ./selections { Selection, none_if_absent, selects_in_parts, selects_next }
import ./tree {
  Binned, Match, Count, Tree, bins_change_nothing_else, is_in_order, marks_whole_piece,
}

pub type Stock { tree: Tree, index: Index }

pub fn Stock.new() -> Stock {
  claim result.is_valid() and result.is_joined() and result.units() == []

  Stock { tree: Tree(), index: Index() }
}

pub fn Stock.quantity(self) -> Int { @tree.quantity }

// Returns the pieces that make up the `amount` units at `at`.
pub fn Stock.read(self, at: Int, amount: Int) -> List<Piece> {
  proved require @is_valid(), 0 <= at <= at + amount <= @quantity()

  @tree.read(at, amount)
}

// Goes in from one end until it has found `wanted` units of a selection, or reaches the other end.
pub fn Stock.count_matches(self, selection: Selection, wanted: Int, from: End) -> Count {
  proved require @is_valid(), wanted >= 0

  var gap = Gap {}
  @tree.count_matches(selection, wanted, from, all_bins, @index, edit gap)
}

// Inserts a piece so that it starts at `at`. If that's inside another piece, it cuts that in two.
pub fn Stock.insert(edit self, at: Int, take piece: Piece) {
  proved require @is_valid(),
    0 <= at <= @quantity(),
    @quantity() + piece.quantity() <= Int.max_value()
  claim @is_valid() and @quantity() == (old self).quantity() + (old piece).quantity()
  claim @units() == (old self).units()[..at] + (old piece).units() + (old self).units()[at..]
  claim if (old self).is_joined() { @is_joined() }

  end = at + piece.quantity()
  @insert_piece(at, piece)
  @rejoin(at)
  @rejoin(end)
}

// Inserts several pieces in their order, so that the first starts at `at`.
pub fn Stock.insert_all(edit self, at: Int, block: [Piece]) {
  spec before = (old self).units()

  proved require @is_valid(), 0 <= at <= @quantity()
  proved require @quantity() + units_of(block).size <= Int.max_value()
  claim @is_valid() and @units() == before[..at] + units_of(block) + before[at..]
  claim if (old self).is_joined() { @is_joined() }

  var next = at
  for done, piece in block {
    invariant @is_valid() and @units() == before[..at] + units_of(block[..done]) + before[at..]
    invariant next == at + units_of(block[..done]).size

    proof units_around(block, done)
    @insert(next, piece)
    next += piece.quantity()
  }
}

// Adds to one end the `amount` units of a block that would be nearest that end, in their order.
pub inline fn Stock.push_nearest(edit self, block: [Piece], amount: Int, to: End) {
  spec before = (old self).units()

  proved require @is_valid(), 0 <= amount <= units_of(block).size <= Int.max_value()
  proved require @quantity() + amount <= Int.max_value()
  claim @is_valid() and @units() == to.adding(to.nearest(units_of(block), amount), before)
  claim if (old self).is_joined() { @is_joined() }

  // The innermost piece goes first, so that each goes in at the very end and gets a bin of its own.
  var remaining = quantity_in(block)
  for done in 0..block.size {
    spec rest = if to == :front { block[..block.size - done] } else { block[done..] }
    spec added = to.beyond(to.nearest(units_of(block), amount), min(remaining, amount))

    invariant remaining == units_of(rest).size
    invariant @is_valid() and @units() == to.adding(added, before)

    at = if to == :front { block.size - 1 - done } else { done }
    proof units_around(block, at)
    size = block[at].quantity()
    remaining -= size
    kept = min(amount - remaining, size)
    if kept <= 0 { continue }
    match to {
      :front => @insert(0, block[at].slice(0, kept))
      :back => @insert(@quantity(), block[at].slice(size - kept, size))
    }
  }
}

// Removes the `amount` units at `at`, and returns their pieces.
pub fn Stock.remove(edit self, at: Int, amount: Int) -> List<Piece> {
  proved require @is_valid(), 0 <= at <= at + amount <= @quantity()
  claim @is_valid() and @quantity() == (old self).quantity() - amount
  claim units_of(result) == (old self).units()[at..at + amount]
  claim @units() == (old self).units()[..at] + (old self).units()[at + amount..]
  claim if (old self).is_joined() { @is_joined() and is_joined(result) }

  removed = @remove_pieces(at, amount)
  @rejoin(at)
  removed
}

// Removes all of a selection that's among the `amount` units at `at`, and returns its pieces.
pub fn Stock.remove_selected(edit self, selection: Selection, at: Int, amount: Int) -> List<Piece> {
  spec before = (old self).units()

  proved require @is_valid(), @is_joined(), 0 <= at <= at + amount <= @quantity()
  claim @is_valid() and @is_joined()
  claim units_of(result) == selection.among(before[at..at + amount]) and is_joined(result)
  claim @units() == before[..at] + selection.others(before[at..at + amount]) + before[at + amount..]

  // The units at `next..end` are still to be searched.
  var removed = List<Piece>(), next = at, end = at + amount
  while next < end {
    // This is where the unit at `next` was before the call, when those removed were ahead of it.
    spec passed = next + at + amount - end
    spec kept = before[..at] + selection.others(before[at..passed])

    decreases end
    invariant at <= next <= end <= at + amount
    invariant units_of(removed) == selection.among(before[at..passed]) and is_joined(removed)
    invariant @units() == kept + before[passed..]
    invariant next == kept.size

    found = @first_match(selection, next, end) else {
      proof none_if_absent(selection, @units(), next, end)
      prove @units()[next..end] == before[passed..at + amount]
      proof selects_in_parts(selection, before[at..passed], before[passed..at + amount])
      break
    }

    Binned { piece, bin } = found.binned
    spec start = passed + found.at - next
    proof none_if_absent(selection, @units(), next, found.at)
    proof selects_next(selection, before, at, passed, start, piece)
    _ = @remove(found.at, piece.quantity())
    next = found.at
    end -= piece.quantity()
    add_joining(edit removed, piece)

    // Taking everything passes over nothing, however crowded its bin is.
    if selection is not :everything { @relieve(bin) }
  }

  removed
}

// Returns a selection's first piece at `from..to`, trimmed to that range.
fn Stock.first_match(self, selection: Selection, from: Int, to: Int) -> Match? {
  proved require @is_valid(), 0 <= from <= to <= @quantity()

  proof exact_counts_have_entries(@index, @tree.slots())
  var gap = Gap {}
  @tree.first_match(selection, from, to, all_bins, @index, edit gap)
}

// If many pieces share this bin, spreads them out, so that no later search has to go through them.
fn Stock.relieve(edit self, bin: Bin) {
  proved require @is_valid()
  claim @is_valid() and @units() == (old self).units()
  claim if (old self).is_joined() { @is_joined() }

  _ = @tree.relieve(bin, all_bins, edit @index)  // The whole tree always has room.
  proof bins_change_nothing_else(@tree, old @tree)
}

// If two pieces meet at `at`, and were adjacent in the same lot, makes them one.
fn Stock.rejoin(edit self, at: Int) {
  proved require @is_valid(), 0 <= at <= @quantity()
  claim @is_valid() and @quantity() == (old self).quantity() and @units() == (old self).units()
  claim not (@tree.is_cut(at) and continues_at(@units(), at))
  claim every cut in 0..=@quantity() {
    if @tree.is_cut(cut) { (old @tree).is_cut(cut) }
  }

  if at == 0 or at == @quantity() { return }
  (before, after) = @tree.neighbors(at) else return
  joined = before.join(after) else return
  start = at - before.quantity()
  _ = @remove_pieces(start, joined.quantity())
  @insert_piece(start, joined)
}

// Like `insert`, but doesn't rejoin the piece with its neighbors.
fn Stock.insert_piece(edit self, at: Int, take piece: Piece) {
  proved require @is_valid(),
    0 <= at <= @quantity(),
    @quantity() + piece.quantity() <= Int.max_value()
  claim @is_valid()

  added = Binned { piece, bin: @tree.bins_at(at, all_bins).bin_for_new_piece() }
  proof marks_whole_piece(added)
  @index.add(added.piece.lot.value, added.bin, added.piece.quantity())
  @tree.insert_piece(at, added)
}

// Like `remove`, but doesn't rejoin the pieces that it brings together.
fn Stock.remove_pieces(edit self, at: Int, amount: Int) -> List<Piece> {
  proved require @is_valid(), 0 <= at <= at + amount <= @quantity()
  claim @is_valid() and @quantity() == (old self).quantity() - amount
  claim units_of(result) == (old self).units()[at..at + amount]
  claim @units() == (old self).units()[..at] + (old self).units()[at + amount..]
  claim @tree.has_cuts_of(old @tree, at, amount)
  claim if (old self).is_joined() { is_joined(result) }

  var out = List<Piece>(), remaining = amount
  while remaining > 0 {
    invariant units_of(out) == (old self).units()[at..at + amount - remaining]
    invariant @units() == (old self).units()[..at] + (old self).units()[at + amount - remaining..]
    invariant @tree.has_cuts_of(old @tree, at, amount - remaining)
    invariant if 0 < remaining < amount { (old @tree).is_cut(at + amount - remaining) }

    piece = @remove_piece(at, remaining)
    proof push_keeps_joined(out, piece)
    remaining -= piece.quantity()
    out.push(piece)
  }

  out
}

// Removes the units from `at` to the end of the piece that it's in, but no more than `most`.
fn Stock.remove_piece(edit self, at: Int, most: Int) -> Piece {
  proved require @is_valid(), 0 <= at < @quantity(), most >= 1
  claim @is_valid()

  removed = @tree.remove_piece(at, most)
  proof marks_whole_piece(removed)
  spec before = (old @tree).slots()
  prove before == before[..at] + removed.slots() + before[at + removed.piece.quantity()..]
  prove every mark: Mark {
    mark.count_in(before) == mark.count_in(@tree.slots()) + mark.count_in(removed.slots())
  }

  @index.add(removed.piece.lot.value, removed.bin, -removed.piece.quantity())
  take removed.piece
}

// The rest is only for the claims, and isn't compiled.

pub spec fn Stock.units(self) -> [Unit] { @tree.units() }

// The index counts every unit that's held, in its true bin, and no others.
pub spec fn Stock.is_valid(self) -> Bool {
  @tree.is_valid()
    and is_in_order(@tree.slots(), all_bins)
    and @index.is_valid()
    and @index.counts_exactly(@tree.slots())
}

pub spec fn Stock.is_joined(self) -> Bool { @tree.is_joined() }
