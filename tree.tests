import ./bins { all_bins }
import ./helpers { outline }
import ./pieces { Lot }

fn Tree.bins(self) -> List<Int> {
  node = @root else return []
  node.left.bins() + [Int(node.own.bin)] + node.right.bins()
}

fn Tree.insert(edit self, at: Int, piece: Piece) {
  @insert_piece(at, Binned { piece, bin: @bins_at(at, all_bins).bin_for_new_piece() })
}

fn Tree.remove(edit self, at: Int, amount: Int) {
  var remaining = amount
  while remaining > 0 { remaining -= @remove_piece(at, remaining).piece.quantity() }
}

// Whether every subtree is balanced, and has the right quantity and height.
fn Tree.is_sound(self) -> Bool {
  node = @root else return @quantity == 0 and @height == 0
  node.left.is_sound()
    and node.right.is_sound()
    and (node.left.height - node.right.height).abs() <= 1
    and @height == max(node.left.height, node.right.height) + 1
    and @quantity == node.left.quantity + node.own.piece.quantity() + node.right.quantity
}

test "an insert inside a piece cuts it in two" {
  var tree = Tree()
  tree.insert(0, Lot(1, "a", 5).whole())
  tree.insert(5, Lot(2, "b", 2).whole())
  tree.insert(3, Lot(3, "c", 4).whole())
  expect outline(tree.read(0, tree.quantity)) == "A[0..3] C[0..4] A[3..5] B[0..2]"
}

test "the tree stays balanced wherever pieces go in" {
  var tree = Tree()
  eighths = each(0..=8)
  for id in 0..300 {
    tree.insert(tree.quantity * eighths / 8, Lot(id, "a", 5).whole())
    expect tree.is_sound() and tree.bins().is_sorted()
  }

  expect tree.quantity == 1500
}

test "the tree stays balanced wherever units come out" {
  var tree = Tree()
  for id in 0..100 { tree.insert(tree.quantity, Lot(id, "a", 12).whole()) }

  eighths = each(0..=8)
  amount = each(2, 12, 50)
  while tree.quantity > 0 {
    tree.remove((tree.quantity - amount) * eighths / 8, amount)
    expect tree.is_sound() and tree.bins().is_sorted()
  }
}

test "the tree stays balanced through any mix of changes" (changes: List<(Bool, u8, u8)>) {
  var tree = Tree()
  for id in 0..20 { tree.insert(0, Lot(id, "a", 12).whole()) }
  for (is_insert, place, size) in changes {
    at = tree.quantity * place / 255
    if is_insert {
      tree.insert(at, Lot(0, "b", Int(size) + 1).whole())
    } else {
      tree.remove(at, min(Int(size), tree.quantity - at))
    }

    expect tree.is_sound() and tree.bins().is_sorted()
  }
}

test "pieces that are pushed at either end each get a bin of their own" {
  var tree = Tree()
  for id in 0..300 { tree.insert(id % 2 * tree.quantity, Lot(id, "a", 5).whole()) }
  expect Set.of(tree.bins()).size == 300
}
