import ./bins { Span }
import ./pieces { Lot }

// Checks what the index says of each bin that's in use, and of the free ones between them.
fn Stock.expect_indexed(self, selection: Selection) {
  var holds = Map<Int, Bool>(), at = 0
  for piece in @read(0, @quantity()) {
    bin = @tree.bins_at(at, all_bins).high
    holds[bin] = selection.has(piece.lot.value) or (holds.get(bin) else false)
    at += piece.quantity()
  }

  var gap = index.Gap {}, free = Int(all_bins.low)
  for bin, is_held in holds {
    if free < bin {
      expect not @index.may_hold(selection, Span { low: free, high: bin - 1 }, free, edit gap)
    }

    expect @index.may_hold(selection, Span { low: bin, high: bin }, bin, edit gap) == is_held
    free = bin + 1
  }
}

test "the index lists just the bins that hold a selection, and ends up empty" (
  changes: List<(Bool, u8, u8)>,
) {
  var stock = Stock()
  for id in 0..20 { stock.insert(0, Lot(id % 4, "g{id % 3}", 12).whole()) }
  for (is_insert, place, size) in changes {
    at = stock.quantity() * place / 255
    if is_insert {
      stock.insert(at, Lot(size % 4, "g{size % 3}", Int(size) + 1).whole())
    } else {
      removed = stock.remove(at, min(Int(size), stock.quantity() - at))
      if place % 2 == 0 { stock.insert_all(at, removed) }  // These rejoin.
    }

    for selection in [Selection.id(0), :id(3), :label("g1"), :label("none")] {
      stock.expect_indexed(selection)
    }
  }

  _ = stock.remove(0, stock.quantity())
  expect stock.index == Index()
}
