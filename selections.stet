// Which of a queue's pieces a call is about.

import ./pieces { Lot, Piece, Unit, units_of }

// An id selects every lot that has it, even lots that differ otherwise.
pub type Selection = everything | label(Text) | id(Int)

pub fn Selection.has(self, lot: Lot) -> Bool {
  claim result == @matches(lot)
  claim never panics

  match self {
    :everything => true
    :label(label) => lot.label == label
    :id(id) => lot.id == id
  }
}

// The rest is only for the claims, and isn't compiled.

pub spec fn Selection.matches(self, lot: Lot) -> Bool {
  self is :everything
    or (self is :label(label) and label == lot.label)
    or (self is :id(id) and id == lot.id)
}

// The units that are in the selection, in their order.
pub spec fn Selection.among(self, units: [Unit]) -> [Unit] {
  units.filter(unit => @matches(unit.lot))
}

// The units that aren't in the selection, in their order.
pub spec fn Selection.others(self, units: [Unit]) -> [Unit] {
  units.filter(unit => not @matches(unit.lot))
}

// Whether none of the units at `from..to` is in the selection.
pub spec fn Selection.is_absent(self, units: [Unit], from: Int, to: Int) -> Bool {
  every i in max(from, 0)..min(to, units.size) { not @matches(units[i].lot) }
}

// For each piece that's in the selection, how many units come before it in the list.
pub spec fn Selection.positions(self, list: [Piece]) -> [Int] {
  last = list.last() else return []
  earlier = list[..list.size - 1]
  @positions(earlier) + if @matches(last.lot.value) { [units_of(earlier).size] } else { [] }
}

// A piece is either wholly in a selection or wholly out of it.
pub proof fn all_or_none(selection: Selection, piece: Piece) {
  claim if selection.matches(piece.lot.value) {
    selection.among(piece.units()) == piece.units() and selection.others(piece.units()) == []
  } else {
    selection.among(piece.units()) == [] and selection.others(piece.units()) == piece.units()
  }
}

pub proof fn none_if_absent(selection: Selection, units: [Unit], from: Int, to: Int) {
  require 0 <= from <= to <= units.size, selection.is_absent(units, from, to)

  claim selection.among(units[from..to]) == []
    and selection.others(units[from..to]) == units[from..to]
}

pub proof fn selects_in_parts(selection: Selection, first: [Unit], second: [Unit]) {
  claim selection.among(first + second) == selection.among(first) + selection.among(second)
  claim selection.others(first + second) == selection.others(first) + selection.others(second)
}

// Going on from `passed`, over other units and then a matching piece, adds just that piece.
pub proof fn selects_next(
  selection: Selection,
  units: [Unit],
  from: Int,
  passed: Int,
  start: Int,
  piece: Piece,
) {
  spec end = start + piece.units().size
  spec between = units[passed..start]

  require 0 <= from <= passed <= start, end <= units.size, units[start..end] == piece.units()
  require selection.among(between) == [], selection.others(between) == between
  require selection.matches(piece.lot.value)

  claim selection.among(units[from..end]) == selection.among(units[from..passed]) + piece.units()
  claim selection.others(units[from..end]) == selection.others(units[from..passed]) + between

  all_or_none(selection, piece)
  prove units[from..end] == units[from..passed] + between + piece.units()
}

// Selecting whole pieces is the same as selecting their units.
pub proof fn selects_by_piece(selection: Selection, list: [Piece]) {
  decreases list.size
  claim units_of(list.filter(piece => selection.has(piece.lot.value)))
    == selection.among(units_of(list))

  if list.last() is some(last) {
    all_or_none(selection, last)
    selects_by_piece(selection, list[..list.size - 1])
  }
}
