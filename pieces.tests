fn costing(cost: Int, quantity: Int) -> Piece { Lot(1, "oil", quantity, [("cost", cost)]).whole() }

fn unit_costs(piece: Piece) -> List<Int> {
  List.filled_by(piece.quantity(), at => piece.slice(at, at + 1).share("cost"))
}

expect unit_costs(costing(100, 3)) == [33, 33, 34]
expect unit_costs(costing(-100, 3)) == [-33, -33, -34]
expect unit_costs(costing(2, 5)) == [0, 0, 1, 0, 1]
expect "{costing(100, 9).slice(2, 7).slice(1, 3)}" == "oil #1 [3..5]"

expect Lot(1, "oil", 0) fails :no_quantity(0)
expect Lot(1, "oil", -4) fails :no_quantity(-4)
expect Lot(1, "oil", 4, [("cost", 1), ("tax", 1), ("cost", 2)]) fails :repeated_total("cost")

expect Lot(1, "oil", 4).totals.is_empty()

test "a lot lists just the totals that it was given, in their order" {
  lot = Lot(1, "oil", 4, [("tax", 3), ("cost", -10), ("", 0), ("Tax", 3), ("tax ", 5)])
  expect lot.totals == [
    Total { name: "tax", amount: 3 },
    Total { name: "cost", amount: -10 },
    Total { name: "", amount: 0 },
    Total { name: "Tax", amount: 3 },
    Total { name: "tax ", amount: 5 },
  ]

  for total in lot.totals { expect lot.total(total.name) == total.amount }
  expect lot.total(each("TAX", "ta", " ")) == 0
}

test "each total is shared on its own, and one that's missing is 0" {
  (head, tail) = Lot(1, "oil", 4, [("cost", 10), ("tax", 3)]).whole().split(1)
  expect head.share("cost") == 2 and tail.share("cost") == 8
  expect head.share("tax") == 0 and tail.share("tax") == 3
  expect tail.share("freight") == 0
}

test "totals that add up in a lot needn't add up in each of its pieces" {
  whole = Lot(1, "oil", 5, [("net", 3), ("tax", 2), ("gross", 5)]).whole()
  unit = whole.slice(0, 1)
  expect unit.share("net") == 0 and unit.share("tax") == 0 and unit.share("gross") == 1
}

test "the largest lots and totals are shared exactly" {
  most = Int.max_value()
  cost = each(most, Int.min_value(), 1, -1)
  (head, tail) = costing(cost, most).split(each(1, most / 2, most - 1))
  expect sum_shares([head, tail], "cost") == cost
  expect costing(most, most).slice(most - 3, most - 1).share("cost") == 2
  expect sum_shares([costing(most, 1), costing(most, 1)], "cost") == i128(most) * 2
}

test "small cuts add up to the total, and each is within 1 of its proportion" (
  cost: Int,
  sizes: List<u8>,
) {
  quantity = sizes.sum(size => Int(size) + 1) + 1
  var rest = costing(cost, quantity), pieces = List<Piece>()
  for size in sizes {
    (head, tail) = rest.split(Int(size) + 1)
    pieces.push(head)
    rest = tail
  }

  pieces.push(rest)
  expect sum_shares(pieces, "cost") == cost
  for piece in pieces {
    error = i128(piece.share("cost")) * quantity - i128(cost) * piece.quantity()
    expect -quantity < error < quantity
  }
}

test "pieces join only in their original order, with no gap or overlap" {
  whole = costing(100, 9)
  expect whole.slice(0, 4).join(whole.slice(4, 9)) == whole
  expect whole.slice(4, 9).join(whole.slice(0, 4)) is none
  expect whole.slice(0, 4).join(whole.slice(each(3, 5), 9)) is none
}

test "pieces of lots that differ in any way don't join" {
  other = each(
    Lot(2, "oil", 9, [("cost", 100)]),
    Lot(1, "gas", 9, [("cost", 100)]),
    Lot(1, "oil", 10, [("cost", 100)]),
    Lot(1, "oil", 9, [("cost", 101)]),
    Lot(1, "oil", 9, [("price", 100)]),
    Lot(1, "oil", 9, [("cost", 100), ("tax", 0)]),
  )

  expect costing(100, 9).slice(0, 4).join(other.whole().slice(4, 9)) is none
}

test "lots whose totals are in different orders aren't the same lot" {
  one = Lot(1, "oil", 9, [("cost", 100), ("tax", 7)]).whole()
  other = Lot(1, "oil", 9, [("tax", 7), ("cost", 100)]).whole()
  expect one.slice(0, 4).join(other.slice(4, 9)) is none
}
