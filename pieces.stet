// Lots, the pieces that are cut from them, and each piece's share of its lot's totals.

// An amount that a whole lot carries, such as its cost in cents. It may be negative.
pub data Total { name: Text, amount: Int }

// A lot as it first arrived. Cutting it never changes this record.
pub type Lot {
  pub readonly id: Int,
  pub readonly label: Text,
  pub readonly quantity: Int,
  pub readonly totals: List<Total>,
} where quantity >= 1

pub Lot is Equal

pub type LotError = no_quantity(Int) | repeated_total(Text)

LotError is Shown {
  fn text(self) -> Text {
    match self {
      :no_quantity(quantity) => "a lot's quantity must be at least 1, and not {quantity}"
      :repeated_total(name) => "a lot can't have two totals named {name}"
    }
  }
}

// Makes a lot. Give each one its own id, which is what tells it from another that looks the same.
pub fn Lot.new(id: Int, label: Str, quantity: Int, totals: [(Str, Int)] = []) -> Lot
    fails LotError {
  // An empty lot would have no unit to carry its totals, so they'd be lost.
  if quantity < 1 { fail :no_quantity(quantity) }

  var names = Set<Text>()
  for (name, _) in totals {
    if names.has(name) { fail :repeated_total(name) }
    names.add(name)
  }

  Lot { id, label, quantity, totals: totals.map(((name, amount)) => Total { name, amount }) }
}

// Returns the total with this name. A lot that wasn't given one carries 0 of it.
pub fn Lot.total(self, name: Str) -> Int {
  @totals.first_where(total => total.name == name)?.amount else 0
}

// Returns the whole lot as one piece.
pub fn Lot.whole(take self) -> Piece {
  end = @quantity
  Piece { lot: Frozen.of(self), start: 0, end }
}

// Returns how much of a total the lot's first `offset` units carry. It rounds toward 0, so that a
// charge and an equal refund cancel in every piece.
fn Lot.carried_before(self, offset: Int, total: Int) -> Int {
  require 0 <= offset <= @quantity

  Int(i128(total) * offset / @quantity)
}

// The units of a lot from offset `start` up to, but not including, `end`.
pub type Piece { pub readonly lot: Frozen<Lot>, pub readonly start: Int, pub readonly end: Int }
  where 0 <= start < end <= lot.quantity

pub Piece is Equal

pub Piece is Shown {
  fn text(self) -> Text { "{@lot.label} #{@lot.id} [{@start}..{@end}]" }
}

pub fn Piece.quantity(self) -> Int { @end - @start }

// Returns this piece's share of the lot's total with this name. Each cut is rounded once, from the
// lot's own figures, so the pieces on its two sides always agree on it.
pub fn Piece.share(self, name: Str) -> Int {
  total = @lot.total(name)
  @lot.carried_before(@end, total) - @lot.carried_before(@start, total)
}

// Returns the units at `from..to`, counted from the start of this piece.
pub fn Piece.slice(self, from: Int, to: Int) -> Piece {
  require 0 <= from < to <= @quantity()

  Piece { lot: @lot, start: @start + from, end: @start + to }
}

// Cuts this piece in two, after its first `amount` units.
pub fn Piece.split(self, amount: Int) -> (Piece, Piece) {
  require 0 < amount < @quantity()

  (@slice(0, amount), @slice(amount, @quantity()))
}

// Returns the two as one piece, or none unless `next` came right after this one in the same lot.
pub fn Piece.join(self, next: Piece) -> Piece? {
  if @end != next.start or @lot != next.lot { return none }
  Piece { lot: @lot, start: @start, end: next.end }
}
