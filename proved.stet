// Laws about several calls. This file is only here for its proofs, and users can't import it.

import ./lots { sum_shares }
import ./pieces { Lot, Piece, units_of, worth }

// Two lists that hold the same units carry the same totals, however they're cut up and shuffled.
pub proof fn cuts_never_change_a_total(one: [Piece], other: [Piece], name: Str) {
  require is_permutation(units_of(one), units_of(other))

  claim sum_shares(one, name) == sum_shares(other, name)
}

// So all the pieces of a lot add up to exactly its total.
pub proof fn pieces_add_up_to_their_lot(lot: Lot, list: [Piece], name: Str) {
  require is_permutation(units_of(list), lot.whole().units())

  claim sum_shares(list, name) == lot.total(name)

  prove lot.whole().share(name) == lot.total(name)
  prove worth(units_of(list), name) == worth(lot.whole().units(), name)
}
