// A sequence of pieces, each with its bin, kept in an AVL tree that's addressed by cumulative
// quantity. The two jobs that need the index as well are in the parts under tree/.
//
// Positions count units from the front. Callers check them, and check that the quantity will still
// fit in an Int.
//
// A `span` holds all of a subtree's bins. It starts as `all_bins`, and narrows on the way down.

part tree/matches, tree/crowding

import ./bins { Bin, Span }
import ./index { Index, Mark, Slot }
import ./pieces { Piece, Unit, continues_at, is_joined, push_keeps_joined, units_of }

// A subtree's quantity and height are stored beside the pointer to it, so that searching and
// rebalancing never load a node that's off their path.
pub type Tree { pub readonly quantity: Int, height: Int, root: Box<Node>? }

// A piece, and the bin that it's in.
pub data Binned { piece: Piece, bin: Bin }

type Node { left: Tree, own: Binned, right: Tree }

pub fn Tree.new() -> Tree {
  claim result.is_valid() and result.quantity == 0 and result.height == 0 and result.units() == []

  Tree { quantity: 0, height: 0, root: none }
}

// Returns the units at `from..to` of the piece, in the same bin.
fn Binned.slice(self, from: Int, to: Int) -> Binned {
  proved require 0 <= from < to <= @piece.quantity()

  Binned { piece: @piece.slice(from, to), bin: @bin }
}

// The position at which this node's own piece starts, within its subtree.
fn Node.start(self) -> Int { @left.quantity }

// The position at which this node's own piece ends, within its subtree.
fn Node.end(self) -> Int {
  proved require @is_measurable()

  @left.quantity + @own.piece.quantity()
}

// How much taller the right subtree is than the left.
fn Node.lean(self) -> Int {
  proved require @is_measurable()

  @right.height - @left.height
}

// Returns the pieces that make up the `amount` units at `at`.
pub fn Tree.read(self, at: Int, amount: Int) -> List<Piece> {
  proved require @is_valid(), 0 <= at <= at + amount <= @quantity
  claim units_of(result) == @units()[at..at + amount]
  claim if @is_joined() { is_joined(result) }

  var out = List<Piece>()
  @collect(at, at + amount, edit out)
  out
}

// Adds the pieces at `from..to` to `out`, trimmed to that range. It may reach past either end.
fn Tree.collect(self, from: Int, to: Int, edit out: List<Piece>) {
  proved require @is_valid(), @quantity - Int.max_value() <= from <= min(to, @quantity), to >= 0
  claim units_of(out) == units_of(old out) + @units()[max(from, 0)..min(to, @quantity)]
  claim if @is_joined()
      and is_joined(old out)
      and not continues_at(units_of(out), units_of(old out).size) {
    is_joined(out)
  }

  node = @root else return
  start = node.start()
  end = node.end()
  proof subtrees_are_joined(self)
  if from < start { node.left.collect(from, to, edit out) }

  first = max(from, start)
  last = min(to, end)
  if first < last {
    proof push_keeps_joined(out, node.own.piece.slice(first - start, last - start))
    out.push(node.own.piece.slice(first - start, last - start))
  }

  if to > end { node.right.collect(from - end, to - end, edit out) }
}

// Returns the two pieces that meet at `at`, if any do.
pub fn Tree.neighbors(self, at: Int) -> (Piece, Piece)? {
  proved require @is_valid()
  claim if result is some((before, after)) {
    before.quantity() <= at <= @quantity - after.quantity()
      and @units()[at - before.quantity()..at + after.quantity()] == before.units() + after.units()
  }

  claim (result is not none) == (0 < at < @quantity and @is_cut(at))
  claim if result is some((before, after)) {
    @is_cut(at - before.quantity()) and @is_cut(at + after.quantity())
  }

  node = try @root
  if at < node.start() { return node.left.neighbors(at) }
  if at == node.start() { return (try node.left.last(), node.own.piece) }
  if at < node.end() { return none }
  if at == node.end() { return (node.own.piece, try node.right.first()) }
  node.right.neighbors(at - node.end())
}

fn Tree.first(self) -> Piece? {
  proved require @is_valid()
  claim (result is none) == (@root is none)
  claim if result is some(piece) {
    piece.quantity() <= @quantity
      and @units()[..piece.quantity()] == piece.units()
      and @is_cut(piece.quantity())
  }

  node = try @root
  node.left.first() else node.own.piece
}

fn Tree.last(self) -> Piece? {
  proved require @is_valid()
  claim (result is none) == (@root is none)
  claim if result is some(piece) {
    piece.quantity() <= @quantity
      and @units()[@quantity - piece.quantity()..] == piece.units()
      and @is_cut(@quantity - piece.quantity())
  }

  node = try @root
  node.right.last() else node.own.piece
}

// Returns the bins that a piece could go in, if it were inserted at `at`.
pub fn Tree.bins_at(self, at: Int, span: Span) -> Span {
  proved require @is_valid(), 0 <= at <= @quantity
  claim result.low == if at == 0 { span.low } else { @slots()[at - 1].bin }
  claim result.high == if at == @quantity { span.high } else { @slots()[at].bin }

  node = @root else return span
  if at <= node.start() { return node.left.bins_at(at, span.up_to(node.own.bin)) }
  if at < node.end() { return Span { low: node.own.bin, high: node.own.bin } }
  node.right.bins_at(at - node.end(), span.starting_at(node.own.bin))
}

// Inserts a piece so that it starts at `at`. If that's inside another piece, it cuts that in two.
pub fn Tree.insert_piece(edit self, at: Int, take added: Binned) {
  proved require @is_valid(),
    0 <= at <= @quantity,
    @quantity + added.piece.quantity() <= Int.max_value()
  claim @is_valid() and @quantity == old @quantity + (old added).piece.quantity()
  claim @units() == (old self).units()[..at] + (old added).piece.units() + (old self).units()[at..]
  claim @slots() == (old self).slots()[..at] + (old added).slots() + (old self).slots()[at..]
  claim old @height <= @height <= old @height + 1

  // The piece's two ends are the only new cuts.
  spec size = (old added).piece.quantity()

  claim every cut in 0..at { @is_cut(cut) == (old self).is_cut(cut) }
  claim @is_cut(at) and @is_cut(at + size)
  claim every cut in at + 1..at + size { not @is_cut(cut) }
  claim every cut in at + size + 1..=@quantity { @is_cut(cut) == (old self).is_cut(cut - size) }

  edit node = @root else {
    self = tree_of(Box.of(Node { left: Tree(), own: added, right: Tree() }))
    return
  }

  start = node.start()
  end = node.end()
  if at <= start {
    node.left.insert_piece(at, added)
  } else if at >= end {
    node.right.insert_piece(at - end, added)
  } else {
    outer = replace(edit node.own, added)
    node.left.insert_piece(start, outer.slice(0, at - start))
    node.right.insert_piece(0, outer.slice(at - start, end - start))
  }

  @rebalance()
}

// Removes the units from `at` to the end of the piece that it's in, but no more than `most`.
pub fn Tree.remove_piece(edit self, at: Int, most: Int) -> Binned {
  proved require @is_valid(), 0 <= at < @quantity, most >= 1
  claim result.piece.quantity() <= min(most, old @quantity - at)
  claim @is_valid() and @quantity == old @quantity - result.piece.quantity()
  claim result.piece.units() == (old self).units()[at..at + result.piece.quantity()]
  claim @units() == (old self).units()[..at] + (old self).units()[at + result.piece.quantity()..]
  claim result.slots() == (old self).slots()[at..at + result.piece.quantity()]
  claim @slots() == (old self).slots()[..at] + (old self).slots()[at + result.piece.quantity()..]
  claim old @height - 1 <= @height <= old @height + 1
  claim @is_cut(at) and @has_cuts_of(old self, at, result.piece.quantity())
  claim result.piece.quantity() == most or (old self).is_cut(at + result.piece.quantity())
  claim every cut in at + 1..at + result.piece.quantity() { not (old self).is_cut(cut) }

  edit node = @root else never
  start = node.start()
  end = node.end()
  removed = if at < start {
    node.left.remove_piece(at, most)
  } else if at >= end {
    node.right.remove_piece(at - end, most)
  } else if at > start or most < end - start {
    node.cut_out(at - start, min(most, end - at))
  } else if node.right.quantity > 0 {
    // The next piece moves up to take this one's place.
    next = node.right.remove_piece(0, node.right.quantity)
    replace(edit node.own, next)
  } else {
    whole = copy node.own
    self = replace(edit node.left, Tree())
    return whole
  }

  @rebalance()
  removed
}

// Removes the `amount` units at `from` in this node's piece, which has to have some left over.
fn Node.cut_out(edit self, from: Int, amount: Int) -> Binned {
  proved require @is_measurable(), @right.is_balanced()
  proved require 0 <= from < from + amount <= @own.piece.quantity(), amount < @own.piece.quantity()
  claim result.piece.units() == (old @own).piece.units()[from..from + amount]
  claim @own.piece.units() + @right.units()
    == (old @own).piece.units()[..from]
      + (old @own).piece.units()[from + amount..]
      + (old @right).units()
  claim @own.bin == old @own.bin and result.slots() == (old @own).slots()[from..from + amount]
  claim @own.slots() + @right.slots()
    == (old @own).slots()[..from] + (old @own).slots()[from + amount..] + (old @right).slots()
  claim identical(@left, old @left) and @right.is_valid()
  claim old @right.height <= @right.height <= old @right.height + 1
  claim every cut in 1..=@right.quantity {
    @right.is_cut(cut) == (old @right).is_cut(cut - @right.quantity + old @right.quantity)
  }

  to = from + amount
  size = @own.piece.quantity()
  removed = @own.slice(from, to)
  if from == 0 {
    @own.piece = @own.piece.slice(to, size)
  } else {
    if to < size { @right.insert_piece(0, @own.slice(to, size)) }
    @own.piece = @own.piece.slice(0, from)
  }

  removed
}

// Restores the balance, the quantity and the height after a change just below the root. The heights
// of the root's subtrees may differ by up to 2.
fn Tree.rebalance(edit self) {
  proved require @root is some(node)
    and node.is_measurable()
    and node.left.is_balanced()
    and node.right.is_balanced()
    and -2 <= node.lean() <= 2
  claim @is_valid() and @units() == (old self).units()
  claim @slots() == (old self).slots()
  claim every cut in 0..=@quantity { @is_cut(cut) == (old self).is_cut(cut) }
  claim if (old self).root is some(node) {
    taller = max(node.left.height, node.right.height)
    taller <= @height <= taller + 1 and if -1 <= node.lean() <= 1 { @height == taller + 1 }
  }

  edit node = @root else return
  if node.lean() < -1 {
    if node.left.root is some(child) and child.lean() > 0 { node.left.rotate_left() }
    @rotate_right()
  } else if node.lean() > 1 {
    if node.right.root is some(child) and child.lean() < 0 { node.right.rotate_right() }
    @rotate_left()
  } else {
    self = tree_of(@take_root())
  }
}

// Lifts the root's right child above it.
fn Tree.rotate_left(edit self) {
  proved require @root is some(node) and node.is_measurable() and node.right.root is not none

  var parent = @take_root(), child = parent.right.take_root()
  swap(edit parent.right, edit child.left)
  child.left = tree_of(parent)
  self = tree_of(child)
}

// Lifts the root's left child above it.
fn Tree.rotate_right(edit self) {
  proved require @root is some(node) and node.is_measurable() and node.left.root is not none

  var parent = @take_root(), child = parent.left.take_root()
  swap(edit parent.left, edit child.right)
  child.right = tree_of(parent)
  self = tree_of(child)
}

fn Tree.take_root(edit self) -> Box<Node> {
  proved require @root is not none

  replace(edit self, Tree()).root else never
}

fn tree_of(take node: Box<Node>) -> Tree {
  proved require node.is_measurable()

  Tree {
    quantity: node.end() + node.right.quantity,
    height: max(node.left.height, node.right.height) + 1,
    root: node,
  }
}

// The rest is only for the claims, and isn't compiled.

pub spec fn Tree.units(self) -> [Unit] {
  node = @root else return []
  node.left.units() + node.own.piece.units() + node.right.units()
}

pub spec fn Tree.slots(self) -> [Slot] {
  claim result.size == @units().size

  node = @root else return []
  node.left.slots() + node.own.slots() + node.right.slots()
}

pub spec fn Binned.slots(self) -> [Slot] {
  claim result.size == @piece.end - @piece.start
  claim every slot in result { identical(slot, Slot { lot: @piece.lot.value, bin: @bin }) }

  @piece.units().map(unit => Slot { lot: unit.lot, bin: @bin })
}

// Whether the bins are all in the span, and never fall from front to back.
pub spec fn is_in_order(slots: [Slot], span: Span) -> Bool {
  every j in 0..slots.size {
    span.has(slots[j].bin) and every i in 0..j { slots[i].bin <= slots[j].bin }
  }
}

pub spec fn Tree.is_valid(self) -> Bool {
  // However many pieces it holds, it's never deep enough to be slow or to fill the stack.
  claim if result { @height <= 126 } by { height_is_logarithmic(self, 63) }

  @is_measured() and @is_balanced()
}

// No piece could be joined to the next.
pub spec fn Tree.is_joined(self) -> Bool {
  every at in 0..@quantity { not (@is_cut(at) and continues_at(@units(), at)) }
}

// Whether `at` is between two pieces, or at either end. Each such position has an empty subtree.
pub spec fn Tree.is_cut(self, at: Int) -> Bool {
  claim if @is_measured() and result { 0 <= at <= @quantity }
  claim if @is_measured() and (at == 0 or at == @quantity) { result }

  node = @root else return at == 0
  node.left.is_cut(at) or node.right.is_cut(at - (node.size() - node.right.quantity))
}

// Whether, apart from at `at`, this is cut just where `earlier` was before it lost `amount` units
// there.
pub spec fn Tree.has_cuts_of(self, earlier: Tree, at: Int, amount: Int) -> Bool {
  every cut in 0..=@quantity {
    cut == at or @is_cut(cut) == earlier.is_cut(if cut < at { cut } else { cut + amount })
  }
}

// Every subtree has the right quantity and height.
spec fn Tree.is_measured(self) -> Bool {
  claim if result { @quantity == @units().size and 0 <= @height <= @quantity }

  node = @root else return @quantity == 0 and @height == 0
  node.left.is_measured()
    and node.right.is_measured()
    and @height == max(node.left.height, node.right.height) + 1
    and @quantity == node.size()
}

spec fn Tree.is_balanced(self) -> Bool {
  node = @root else return true
  node.left.is_balanced()
    and node.right.is_balanced()
    and -1 <= node.right.height - node.left.height <= 1
}

// The node's quantity and height can be worked out from its subtrees', without overflow.
spec fn Node.is_measurable(self) -> Bool {
  @left.is_measured() and @right.is_measured() and @size() <= Int.max_value()
}

spec fn Node.size(self) -> Int {
  @left.quantity + @own.piece.end - @own.piece.start + @right.quantity
}

// In a joined tree, both subtrees are joined, and the root's piece can't be joined to either.
proof fn subtrees_are_joined(tree: Tree) {
  require tree.is_measured()

  claim if tree.is_joined() and tree.root is some(node) {
    node.left.is_joined()
      and node.right.is_joined()
      and not continues_at(tree.units(), node.start())
      and not continues_at(tree.units(), node.end())
  }
}

proof fn subtrees_are_in_order(tree: Tree, span: Span) {
  claim if tree.root is some(node) {
    is_in_order(tree.slots(), span)
      == (span.has(node.own.bin)
        and is_in_order(node.left.slots(), span.up_to(node.own.bin))
        and is_in_order(node.right.slots(), span.starting_at(node.own.bin)))
  }
}

pub proof fn marks_whole_piece(binned: Binned) {
  spec slot = Slot { lot: binned.piece.lot.value, bin: binned.bin }

  claim every mark: Mark {
    mark.count_in(binned.slots()) == if mark.is_on(slot) { binned.piece.quantity() } else { 0 }
  }
}

// A tree's smaller subtree has under half of its units, and is at most 2 levels shorter than it.
proof fn height_is_logarithmic(tree: Tree, bits: Int) {
  require 0 <= bits <= 63
  decreases bits

  claim if tree.is_measured() and tree.is_balanced() and tree.quantity < (1 << bits) {
    tree.height <= 2 * bits
  }

  if bits > 0 and tree.root is some(node) {
    height_is_logarithmic(node.left, bits - 1)
    height_is_logarithmic(node.right, bits - 1)
  }
}
