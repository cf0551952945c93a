// Lots, the pieces that are cut from them, and each piece's share of its lot's totals.

// An amount that a whole lot carries, such as its cost in cents. It may be negative.
pub data Total { name: Text, amount: Int }

// A lot as it first arrived. Cutting it never changes this record.
pub type Lot {
  pub readonly id: Int,
  pub readonly label: Text,
  pub readonly quantity: Int,
  pub readonly totals: List<Total>,
} where quantity >= 1
  // No two totals have the same name, so none can hide behind another.
  claim every i in 0..@totals.size {
    every j in 0..i { @totals[i].name != @totals[j].name }
  }

pub Lot is Equal

pub type LotError = no_quantity(Int) | repeated_total(Text)

LotError is Shown {
  fn text(self) -> Text {
    match self {
      :no_quantity(quantity) => "a lot's quantity must be at least 1, and not {quantity}"
      :repeated_total(name) => "a lot can't have two totals named {name}"
    }
  }
}

// Makes a lot. Give each one its own id, which is what tells it from another that looks the same.
pub fn Lot.new(id: Int, label: Str, quantity: Int, totals: [(Str, Int)] = []) -> Lot
    fails LotError {
  claim succeeds == (quantity >= 1 and has_distinct_names(totals))
  claim if succeeds {
    result.id == id and result.label == label and result.quantity == quantity
  }

  // It lists just the totals that it was given, once each and in their order.
  claim if succeeds {
    result.totals.size == totals.size and every i, total in result.totals {
      total.name == totals[i].0 and total.amount == totals[i].1
    }
  }

  claim if succeeds {
    every (name, amount) in totals { result.total(name) == amount }
  }

  claim every name: Text {
    if succeeds and every (given, _) in totals { given != name } { result.total(name) == 0 }
  }

  // A refusal names what was wrong.
  claim if fails :no_quantity(given) { given == quantity and quantity < 1 }
  claim if fails :repeated_total(name) {
    any i in 0..totals.size {
      totals[i].0 == name and any j in 0..i { totals[j].0 == name }
    }
  }

  claim never panics

  // An empty lot would have no unit to carry its totals, so they'd be lost.
  if quantity < 1 { fail :no_quantity(quantity) }

  var names = Set<Text>()
  for at, (name, _) in totals {
    invariant has_distinct_names(totals[..at])
    invariant every seen: Text {
      names.has(seen) == any i in 0..at { totals[i].0 == seen }
    }

    if names.has(name) { fail :repeated_total(name) }
    names.add(name)
  }

  Lot { id, label, quantity, totals: totals.map(((name, amount)) => Total { name, amount }) }
}

// Returns the total with this name. A lot that wasn't given one carries 0 of it.
pub fn Lot.total(self, name: Str) -> Int {
  claim every total in @totals {
    if total.name == name { result == total.amount }
  }

  claim if every total in @totals { total.name != name } { result == 0 }
  claim never panics

  @totals.first_where(total => total.name == name)?.amount else 0
}

// Returns the whole lot as one piece.
pub fn Lot.whole(take self) -> Piece {
  claim identical(result.lot.value, old self) and result.start == 0 and result.end == old @quantity
  claim never panics

  end = @quantity
  Piece { lot: Frozen.of(self), start: 0, end }
}

// Returns how much of a total the lot's first `offset` units carry. It rounds toward 0, so that a
// charge and an equal refund cancel in every piece.
fn Lot.carried_before(self, offset: Int, total: Int) -> Int {
  require 0 <= offset <= @quantity

  claim result == total * offset / @quantity
  claim never panics

  Int(i128(total) * offset / @quantity)
}

// The units of a lot from offset `start` up to, but not including, `end`.
pub type Piece { pub readonly lot: Frozen<Lot>, pub readonly start: Int, pub readonly end: Int }
  where 0 <= start < end <= lot.quantity

pub Piece is Equal

pub Piece is Shown {
  fn text(self) -> Text { "{@lot.label} #{@lot.id} [{@start}..{@end}]" }
}

pub fn Piece.quantity(self) -> Int {
  claim result == @units().size
  claim never panics

  @end - @start
}

// Returns this piece's share of the lot's total with this name. Each cut is rounded once, from the
// lot's own figures, so the pieces on its two sides always agree on it.
pub fn Piece.share(self, name: Str) -> Int {
  claim result == worth(@units(), name)

  // A whole lot carries exactly its total, and no share is a whole unit from its exact proportion.
  claim if @quantity() == @lot.quantity { result == @lot.total(name) }
  claim (result * @lot.quantity - @lot.total(name) * @quantity()).abs() < @lot.quantity
  claim never panics

  proof shares_telescope(@lot.value, @start, @end, name)
  total = @lot.total(name)
  @lot.carried_before(@end, total) - @lot.carried_before(@start, total)
}

// Returns the units at `from..to`, counted from the start of this piece.
pub fn Piece.slice(self, from: Int, to: Int) -> Piece {
  require 0 <= from < to <= @quantity()

  claim result.units() == @units()[from..to]
  claim never panics

  Piece { lot: @lot, start: @start + from, end: @start + to }
}

// Cuts this piece in two, after its first `amount` units.
pub fn Piece.split(self, amount: Int) -> (Piece, Piece) {
  require 0 < amount < @quantity()

  claim result.0.quantity() == amount and result.0.units() + result.1.units() == @units()
  claim never panics

  (@slice(0, amount), @slice(amount, @quantity()))
}

// Returns the two as one piece, or none unless `next` came right after this one in the same lot.
pub fn Piece.join(self, next: Piece) -> Piece? {
  claim (result is not none) == (@lot == next.lot and @end == next.start)
  claim if result is some(joined) { joined.units() == @units() + next.units() }
  claim never panics

  if @end != next.start or @lot != next.lot { return none }
  Piece { lot: @lot, start: @start, end: next.end }
}

// Adds a piece to the end of a list, as part of the last one if it continues that.
pub fn add_joining(edit list: List<Piece>, take piece: Piece) {
  claim units_of(list) == units_of(old list) + (old piece).units()
  claim if is_joined(old list) { is_joined(list) }

  if edit list.last() is some(last) and last.join(piece) is some(joined) {
    last = joined
  } else {
    list.push(piece)
  }
}

// Adds the units at `from..to` of a block to the end of a list, as `add_joining` does.
pub inline fn add_stretch(edit list: List<Piece>, block: [Piece], from: Int, to: Int) {
  proved require 0 <= from <= to <= units_of(block).size <= Int.max_value()
  claim units_of(list) == units_of(old list) + units_of(block)[from..to]
  claim if is_joined(old list) { is_joined(list) }

  var at = 0
  for done, piece in block {
    invariant at == units_of(block[..done]).size
    invariant units_of(list) == units_of(old list) + units_of(block)[from..at.clamp(from, to)]

    proof units_around(block, done)
    first = max(from - at, 0)
    last = min(to - at, piece.quantity())
    if first < last { add_joining(edit list, piece.slice(first, last)) }
    at += piece.quantity()
  }
}

pub fn quantity_in(block: [Piece]) -> Int {
  proved require units_of(block).size <= Int.max_value()
  claim result == units_of(block).size

  block.sum(piece => piece.quantity())
}

// Adds up the pieces' shares of a total. The sum for several lots may not fit in an Int.
pub fn sum_shares(list: [Piece], name: Str) -> i128 {
  claim result == worth(units_of(list), name)
  claim never panics

  var sum = i128(0)
  for piece in list { sum += piece.share(name) }
  sum
}

// The claims describe a piece, a list of pieces and a queue alike by the units that they hold. None
// of what follows is compiled.

// One unit of quantity, known by the lot that it came from and its offset there.
pub spec data Unit { lot: Lot, offset: Int }

pub spec fn Piece.units(self) -> [Unit] {
  claim result.size == @end - @start

  range_list(@start, @end).map(offset => Unit { lot: @lot.value, offset })
}

pub spec fn units_of(list: [Piece]) -> [Unit] { list.flat_map(piece => piece.units()) }

// Whether no piece came right after the one before it in the same lot, so that none could rejoin.
pub spec fn is_joined(list: [Piece]) -> Bool {
  every i in 1..list.size {
    list[i - 1].lot != list[i].lot or list[i - 1].end != list[i].start
  }
}

// Whether the units on the two sides of position `at` were adjacent in the same lot.
pub spec fn continues_at(units: [Unit], at: Int) -> Bool {
  0 < at < units.size
    and units[at - 1].lot == units[at].lot
    and units[at - 1].offset + 1 == units[at].offset
}

// How much of a total some units carry. Each one carries a fixed amount, wherever it goes.
pub spec fn worth(units: [Unit], name: Str) -> Int {
  units.sum(unit => carried(unit.lot, unit.offset + 1, name) - carried(unit.lot, unit.offset, name))
}

spec fn has_distinct_names(totals: [(Str, Int)]) -> Bool {
  every i in 0..totals.size {
    every j in 0..i { totals[i].0 != totals[j].0 }
  }
}

spec fn carried(lot: Lot, offset: Int, name: Str) -> Int { lot.total(name) * offset / lot.quantity }

// A list stays joined when it's given a piece whose first unit doesn't continue its last.
pub proof fn push_keeps_joined(list: [Piece], piece: Piece) {
  claim is_joined(list + [piece])
    == (is_joined(list) and not continues_at(units_of(list) + piece.units(), units_of(list).size))
}

// One piece's units lie between those of the pieces before it and after it.
pub proof fn units_around(list: [Piece], at: Int) {
  require 0 <= at < list.size

  claim units_of(list[..at + 1]) == units_of(list[..at]) + list[at].units()
  claim units_of(list[at..]) == list[at].units() + units_of(list[at + 1..])
  claim units_of(list) == units_of(list[..at]) + list[at].units() + units_of(list[at + 1..])
}

proof fn shares_telescope(lot: Lot, start: Int, end: Int, name: Str) {
  require start <= end
  decreases end - start
  claim worth(range_list(start, end).map(offset => Unit { lot, offset }), name)
    == carried(lot, end, name) - carried(lot, start, name)

  if start < end { shares_telescope(lot, start, end - 1, name) }
}
