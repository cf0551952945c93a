import ./bins { Span }
import ./pieces { Lot }

// Checks what the index says of each bin that's in use, and of the free ones between them.
fn Stock.expect_indexed(self, selection: Selection) {
  var holds = Map<Int, Bool>(), at = 0
  for piece in @read(0, @quantity()) {
    bin = @tree.bins_at(at, all_bins).high
    holds[bin] = selection.has(piece.lot.value) or (holds.get(bin) else false)
    at += piece.quantity()
  }

  var gap = index.Gap {}, free = Int(all_bins.low)
  for bin, is_held in holds {
    if free < bin {
      expect not @index.may_hold(selection, Span { low: free, high: bin - 1 }, free, edit gap)
    }

    expect @index.may_hold(selection, Span { low: bin, high: bin }, bin, edit gap) == is_held
    free = bin + 1
  }
}

test "the index lists just the bins that hold a selection, and ends up empty" (
  changes: List<(Bool, u8, u8)>,
) {
  var stock = Stock()
  for id in 0..20 { stock.insert(0, Lot(id % 4, "g{id % 3}", 12).whole()) }
  for (is_insert, place, size) in changes {
    at = stock.quantity() * place / 255
    if is_insert {
      stock.insert(at, Lot(size % 4, "g{size % 3}", Int(size) + 1).whole())
    } else {
      removed = stock.remove(at, min(Int(size), stock.quantity() - at))
      if place % 2 == 0 { stock.insert_all(at, removed) }  // These rejoin.
    }

    for selection in [Selection.id(0), :id(3), :label("g1"), :label("none")] {
      stock.expect_indexed(selection)
    }
  }

  _ = stock.remove(0, stock.quantity())
  expect stock.index == Index()
}

// Returns a bin that the most pieces share, and their number.
fn Stock.fullest_bin(self) -> (Bin, Int) {
  var sizes = Map<Bin, Int>(), at = 0
  for piece in @read(0, @quantity()) {
    sizes.increment(@tree.bins_at(at, all_bins).high)
    at += piece.quantity()
  }

  sizes.into_list().max_by(entry => entry.1) else never
}

test "the pieces of a block that's pushed at either end each get a bin of their own" {
  var stock = Stock()
  stock.insert(0, Lot(0, "g", 1).whole())
  block = List.filled_by(200, n => Lot(n + 1, "g", 2).whole())
  stock.push_nearest(block, 301, each(End.all))
  expect stock.quantity() == 302 and stock.fullest_bin().1 == 1
}

test "relieving a crowded bin spreads out its pieces, and the index follows them" {
  var stock = Stock()
  stock.insert(0, Lot(0, "g0", 5000).whole())
  stock.insert(0, Lot(1, "g1", 5000).whole())

  // These are between the two lots, inside one, and all along one.
  (start, step) = each((5000, 0), (2500, 0), (1, 7))
  for round in 0..3 {
    for n in 200 * round..200 * (round + 1) {
      stock.insert(start + n * step, Lot(n, "g{n % 3}", 2).whole())
    }

    before = stock.read(0, stock.quantity())
    (bin, crowd) = stock.fullest_bin()
    if round == 0 { expect crowd > 150 }
    stock.relieve(bin)
    expect stock.fullest_bin().1 <= 40
    expect stock.read(0, stock.quantity()) == before
    for selection in [Selection.id(1), :id(77), :label("g2")] { stock.expect_indexed(selection) }
  }

  _ = stock.remove(0, stock.quantity())
  expect stock.index == Index()
}

// A queue that's pushed at one end and drawn from the other gets here after 2 billion pushes.
test "a stock that has reached the last bin moves back to where there's room" {
  var stock = Stock()
  first = Lot(0, "g", 1).whole()
  stock.tree.insert_piece(0, Binned { piece: first, bin: all_bins.high })
  stock.index.add(first.lot.value, all_bins.high, 1)
  for id in 1..200 { stock.insert(id, Lot(id, "g", 1).whole()) }
  expect stock.fullest_bin() == (all_bins.high, 200)

  stock.relieve(all_bins.high)
  for id in 200..1000 { stock.insert(id, Lot(id, "g", 1).whole()) }
  expect stock.fullest_bin().1 == 1
}
