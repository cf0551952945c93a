// Laws about several calls. They're only here for their proofs, and users can't import them. A
// promise about a single call is a claim on that call. README.md says which is behind each promise.

part laws/conservation, laws/pick_order, laws/twins

import ./lots { End, Portion, Queue, Selection, is_pick, sum_shares }
import ./pieces { Lot, Piece, Unit, continues_at, is_joined, units_of, worth }
