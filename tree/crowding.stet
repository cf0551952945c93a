// Moving the pieces of a crowded bin to bins of their own, and updating the index to match.

part of tree

// A bin is crowded when a subtree that's taller than this lies wholly in it. Fewer pieces than that
// are quick to go through, and aren't worth moving.
const uncrowded_height = 3

// If many pieces share this bin, spreads out the smallest subtrees around them that have room.
// Returns true if this one is crowded and has none, so that its parent has to be spread out.
pub fn Tree.relieve(edit self, bin: Bin, span: Span, edit index: Index) -> Bool {
  proved require @is_valid(),
    is_in_order(@slots(), span),
    index.is_valid(),
    index.counts_at_least(@slots())
  claim @has_pieces_of(old self) and is_in_order(@slots(), span)
  claim index.is_valid() and index.is_updated_from(old index, (old self).slots(), @slots())

  if @height <= uncrowded_height or not span.has(bin) { return false }
  if span.low == span.high { return true }

  proof subtrees_are_in_order(self, span)
  edit node = @root else never
  is_crowded = node.left.relieve(bin, span.up_to(node.own.bin), edit index)
    or node.right.relieve(bin, span.starting_at(node.own.bin), edit index)
  proof subtrees_are_in_order(self, span)
  spec relieved = self
  if not is_crowded { return false }
  if not span.has_room_for(@height) { return true }

  proof bins_change_nothing_else(self, old self)
  @spread(span.part_for(@height), edit index)
  proof same_pieces_carry_over(old self, relieved, self)
  false
}

// Moves the pieces to new bins, all over the span.
fn Tree.spread(edit self, span: Span, edit index: Index) {
  proved require span.low <= span.high, index.is_valid(), index.counts_at_least(@slots())
  claim @has_pieces_of(old self) and is_in_order(@slots(), span)
  claim index.is_valid() and index.is_updated_from(old index, (old self).slots(), @slots())

  edit node = @root else return
  bin = span.middle()
  proof marks_whole_piece(node.own)
  proof marks_whole_piece(Binned { ..node.own, bin })
  node.left.spread(span.up_to(bin), edit index)
  index.add(node.own.piece.lot.value, node.own.bin, -node.own.piece.quantity())
  index.add(node.own.piece.lot.value, bin, node.own.piece.quantity())
  node.own.bin = bin
  node.right.spread(span.starting_at(bin), edit index)
  proof subtrees_are_in_order(self, span)
}

// The rest is only for the claims, and isn't compiled.

// Whether the two trees differ only in their bins.
pub spec fn Tree.has_pieces_of(self, other: Tree) -> Bool {
  claim if identical(self, other) { result }

  if @quantity != other.quantity or @height != other.height { return false }
  node = @root else return other.root is none
  other.root is some(twin)
    and identical(node.own.piece, twin.own.piece)
    and node.left.has_pieces_of(twin.left)
    and node.right.has_pieces_of(twin.right)
}

pub proof fn bins_change_nothing_else(tree: Tree, other: Tree) {
  require tree.has_pieces_of(other)

  claim tree.units() == other.units()
  claim tree.is_measured() == other.is_measured() and tree.is_balanced() == other.is_balanced()
  claim if other.is_measured() {
    every at in 0..=tree.quantity { tree.is_cut(at) == other.is_cut(at) }
  }

  if tree.root is some(node) and other.root is some(twin) {
    bins_change_nothing_else(node.left, twin.left)
    bins_change_nothing_else(node.right, twin.right)
  }
}

proof fn same_pieces_carry_over(first: Tree, second: Tree, third: Tree) {
  require second.has_pieces_of(first), third.has_pieces_of(second)

  claim third.has_pieces_of(first)

  if first.root is some(a) and second.root is some(b) and third.root is some(c) {
    same_pieces_carry_over(a.left, b.left, c.left)
    same_pieces_carry_over(a.right, b.right, c.right)
  }
}
