// The two searches for a selection. One counts its units, which says how deep a pick has to go, and
// the other finds the next piece to take. Both skip the subtrees that the index rules out.

part of tree

import ../ends { End }
import ../index { Gap }
import ../selections { Selection, all_or_none }

// `count_matches` goes through a subtree up to this tall without asking the index, since it would
// otherwise make a lookup for each piece of a common label. `first_match` always asks, since it
// stops at one piece, and makes too few lookups for them to be worth saving.
const scanned_height = 3

// A count `found` this many matching units, within `depth` units of the end that it started at.
pub data Count { found: Int, depth: Int }

// Goes in from one end until it has found `wanted` units of a selection, or reaches the other end.
pub fn Tree.count_matches(
  self,
  selection: Selection,
  wanted: Int,
  from: End,
  span: Span,
  index: Index,
  edit gap: Gap,
) -> Count {
  proved require @is_valid(), wanted >= 0
  proved require is_in_order(@slots(), span), index.is_valid(), index.has_entries_for(@slots())
  proved require index.has_gap(selection, gap)
  claim index.has_gap(selection, gap)
  claim result.found == min(wanted, selection.among(@units()).size)
  claim 0 <= result.found <= result.depth <= @quantity
  claim selection.among(from.nearest(@units(), result.depth)).size == result.found

  if wanted == 0 { return Count { found: 0, depth: 0 } }
  node = @root else return Count { found: 0, depth: 0 }
  near_bin = if from == :front { span.low } else { span.high }
  if @height > scanned_height and not index.may_hold(selection, span, near_bin, edit gap) {
    proof gap_holds_nothing(self, selection, span, index, gap)
    return Count { found: 0, depth: @quantity }
  }

  proof subtrees_are_in_order(self, span)
  near = if from == :front { node.left } else { node.right }
  far = if from == :front { node.right } else { node.left }
  near_span = if from == :front { span.up_to(node.own.bin) } else { span.starting_at(node.own.bin) }
  far_span = if from == :front { span.starting_at(node.own.bin) } else { span.up_to(node.own.bin) }
  proof all_or_none(selection, node.own.piece)
  first = near.count_matches(selection, wanted, from, near_span, index, edit gap)
  if first.found == wanted { return first }

  missing = wanted - first.found
  here = if selection.has(node.own.piece.lot.value) { node.own.piece.quantity() } else { 0 }
  if here >= missing {
    spec part = from.nearest(node.own.piece.units(), missing)
    prove selection.among(part) == part
    prove from.nearest(@units(), near.quantity + missing) == from.adding(near.units(), part)
    return Count { found: wanted, depth: near.quantity + missing }
  }

  rest = far.count_matches(selection, missing - here, from, far_span, index, edit gap)
  spec reached = from.nearest(far.units(), rest.depth)
  prove from.nearest(@units(), @quantity - far.quantity + rest.depth)
    == if from == :front {
      near.units() + node.own.piece.units() + reached
    } else {
      reached + node.own.piece.units() + near.units()
    }

  Count { found: first.found + here + rest.found, depth: @quantity - far.quantity + rest.depth }
}

// A matching piece that starts at position `at`. The `where` lets an importer prove that the loop
// in `Stock.remove_selected` ends, which it has to do without the claims.
pub data Match { at: Int, binned: Binned } where at >= 0

// Returns a selection's first piece at `from..to`, trimmed to that range, which may reach past
// either end.
pub fn Tree.first_match(
  self,
  selection: Selection,
  from: Int,
  to: Int,
  span: Span,
  index: Index,
  edit gap: Gap,
) -> Match? {
  proved require @is_valid(), @quantity - Int.max_value() <= from <= min(to, @quantity), to >= 0
  proved require is_in_order(@slots(), span), index.is_valid(), index.has_entries_for(@slots())
  proved require index.has_gap(selection, gap)
  claim index.has_gap(selection, gap)
  claim if result is some(found) {
    found.is_first(selection, @units(), max(from, 0), min(to, @quantity))
  }

  claim if result is none {
    selection.is_absent(@units(), max(from, 0), min(to, @quantity))
  }

  node = try @root
  if not index.may_hold(selection, span, span.low, edit gap) {
    proof gap_holds_nothing(self, selection, span, index, gap)
    return none
  }

  proof subtrees_are_in_order(self, span)
  start = node.start()
  end = node.end()
  if from < start {
    found = node.left.first_match(selection, from, to, span.up_to(node.own.bin), index, edit gap)
    if found is not none { return found }
  }

  first = max(from, start)
  last = min(to, end)
  if first < last and selection.has(node.own.piece.lot.value) {
    return Match { at: first, binned: node.own.slice(first - start, last - start) }
  }

  if to <= end { return none }
  rest = span.starting_at(node.own.bin)
  found = try node.right.first_match(selection, from - end, to - end, rest, index, edit gap)
  Match { ..found, at: end + found.at }
}

// The rest is only for the claims, and isn't compiled.

// Whether the piece is what lies at its position, and is the selection's first at `from..to`.
pub spec fn Match.is_first(self, selection: Selection, units: [Unit], from: Int, to: Int) -> Bool {
  end = @at + @binned.piece.units().size
  0 <= from <= @at
    and end <= to <= units.size
    and units[@at..end] == @binned.piece.units()
    and selection.matches(@binned.piece.lot.value)
    and selection.is_absent(units, from, @at)
}

proof fn gap_holds_nothing(tree: Tree, selection: Selection, span: Span, index: Index, gap: Gap) {
  require is_in_order(tree.slots(), span), index.has_entries_for(tree.slots())
  require index.has_gap(selection, gap), gap.before < span.low, span.high < gap.after

  claim selection.among(tree.units()) == []
    and selection.is_absent(tree.units(), 0, tree.units().size)

  slots_are_units(tree)
}

proof fn slots_are_units(tree: Tree) {
  claim every i, unit in tree.units() { identical(tree.slots()[i].lot, unit.lot) }

  if tree.root is some(node) {
    slots_are_units(node.left)
    slots_are_units(node.right)
  }
}
