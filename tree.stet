// A sequence of pieces, kept in an AVL tree that's searched by cumulative quantity.
//
// Neighbors that were adjacent in the same lot are always kept as one piece.
//
// Positions count units from the front. Callers check them, and check that the quantity will still
// fit in an Int.

import ./pieces { Piece }

// A subtree's quantity and height are stored beside the pointer to it, so that searching and
// rebalancing never load a node that's off their path.
pub type Tree { pub readonly quantity: Int, height: Int, root: Box<Node>? }

type Node { left: Tree, piece: Piece, right: Tree }

pub fn Tree.new() -> Tree { Tree { quantity: 0, height: 0, root: none } }

// The position at which this node's own piece starts, within its subtree.
fn Node.start(self) -> Int { @left.quantity }

// The position at which this node's own piece ends, within its subtree.
fn Node.end(self) -> Int { @left.quantity + @piece.quantity() }

// How much taller the right subtree is than the left.
fn Node.lean(self) -> Int { @right.height - @left.height }

// Returns the pieces that make up the `amount` units at `at`.
pub fn Tree.read(self, at: Int, amount: Int) -> List<Piece> {
  var out = List<Piece>()
  @collect(at, at + amount, edit out)
  out
}

// Adds the pieces at `from..to` to `out`, trimmed to that range. It may reach past either end.
fn Tree.collect(self, from: Int, to: Int, edit out: List<Piece>) {
  node = @root else return
  start = node.start()
  end = node.end()
  if from < start { node.left.collect(from, to, edit out) }

  first = max(from, start)
  last = min(to, end)
  if first < last { out.push(node.piece.slice(first - start, last - start)) }

  if to > end { node.right.collect(from - end, to - end, edit out) }
}

// Inserts a piece so that it starts at `at`. If that's inside another piece, it cuts that in two.
pub fn Tree.insert(edit self, at: Int, take piece: Piece) {
  end = at + piece.quantity()
  @insert_piece(at, piece)
  @rejoin(at)
  @rejoin(end)
}

// Removes the `amount` units at `at`, and returns their pieces.
pub fn Tree.remove(edit self, at: Int, amount: Int) -> List<Piece> {
  removed = @remove_pieces(at, amount)
  @rejoin(at)
  removed
}

// If two pieces meet at `at`, and were adjacent in the same lot, makes them one.
fn Tree.rejoin(edit self, at: Int) {
  if at == 0 or at == @quantity { return }
  (before, after) = @neighbors(at) else return
  joined = before.join(after) else return
  start = at - before.quantity()
  _ = @remove_pieces(start, joined.quantity())
  @insert_piece(start, joined)
}

// Returns the two pieces that meet at `at`, if any do.
fn Tree.neighbors(self, at: Int) -> (Piece, Piece)? {
  node = try @root
  if at < node.start() { return node.left.neighbors(at) }
  if at == node.start() { return (try node.left.last(), node.piece) }
  if at < node.end() { return none }
  if at == node.end() { return (node.piece, try node.right.first()) }
  node.right.neighbors(at - node.end())
}

fn Tree.first(self) -> Piece? {
  node = try @root
  node.left.first() else node.piece
}

fn Tree.last(self) -> Piece? {
  node = try @root
  node.right.last() else node.piece
}

// Like `insert`, but doesn't rejoin the piece with its neighbors.
fn Tree.insert_piece(edit self, at: Int, take piece: Piece) {
  edit node = @root else {
    self = tree_of(Box.of(Node { left: Tree(), piece, right: Tree() }))
    return
  }

  start = node.start()
  end = node.end()
  if at <= start {
    node.left.insert_piece(at, piece)
  } else if at >= end {
    node.right.insert_piece(at - end, piece)
  } else {
    (head, tail) = node.piece.split(at - start)
    node.left.insert_piece(start, head)
    node.piece = piece
    node.right.insert_piece(0, tail)
  }

  @rebalance()
}

// Like `remove`, but doesn't rejoin the pieces that it brings together.
fn Tree.remove_pieces(edit self, at: Int, amount: Int) -> List<Piece> {
  var out = List<Piece>(), remaining = amount
  while remaining > 0 {
    piece = @remove_piece(at, remaining)
    remaining -= piece.quantity()
    out.push(piece)
  }

  out
}

// Removes the units from `at` to the end of the piece that it's in, but no more than `most`.
fn Tree.remove_piece(edit self, at: Int, most: Int) -> Piece {
  edit node = @root else panic("the position is inside the tree")
  start = node.start()
  end = node.end()
  removed = if at < start {
    node.left.remove_piece(at, most)
  } else if at >= end {
    node.right.remove_piece(at - end, most)
  } else if at > start or most < end - start {
    node.cut_out(at - start, min(most, end - at))
  } else if node.right.quantity > 0 {
    // The next piece moves up to take this one's place.
    next = node.right.remove_piece(0, node.right.quantity)
    replace(edit node.piece, next)
  } else {
    piece = copy node.piece
    self = replace(edit node.left, Tree())
    return piece
  }

  @rebalance()
  removed
}

// Removes the `amount` units at `from` in this node's piece, which has to have some left over.
fn Node.cut_out(edit self, from: Int, amount: Int) -> Piece {
  to = from + amount
  size = @piece.quantity()
  removed = @piece.slice(from, to)
  if from == 0 {
    @piece = @piece.slice(to, size)
  } else {
    if to < size { @right.insert_piece(0, @piece.slice(to, size)) }
    @piece = @piece.slice(0, from)
  }

  removed
}

// Restores the balance, the quantity and the height after a change just below the root. The heights
// of the root's subtrees may differ by up to 2.
fn Tree.rebalance(edit self) {
  edit node = @root else return
  if node.lean() < -1 {
    if node.left.root is some(child) and child.lean() > 0 { node.left.rotate_left() }
    @rotate_right()
  } else if node.lean() > 1 {
    if node.right.root is some(child) and child.lean() < 0 { node.right.rotate_right() }
    @rotate_left()
  } else {
    self = tree_of(@take_root())
  }
}

// Lifts the root's right child above it.
fn Tree.rotate_left(edit self) {
  var parent = @take_root(), child = parent.right.take_root()
  swap(edit parent.right, edit child.left)
  child.left = tree_of(parent)
  self = tree_of(child)
}

// Lifts the root's left child above it.
fn Tree.rotate_right(edit self) {
  var parent = @take_root(), child = parent.left.take_root()
  swap(edit parent.left, edit child.right)
  child.right = tree_of(parent)
  self = tree_of(child)
}

fn Tree.take_root(edit self) -> Box<Node> {
  replace(edit self, Tree()).root else panic("only a tree that has a root is rebalanced")
}

fn tree_of(take node: Box<Node>) -> Tree {
  Tree {
    quantity: node.end() + node.right.quantity,
    height: max(node.left.height, node.right.height) + 1,
    root: node,
  }
}
