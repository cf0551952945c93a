// Moves from one queue to another, which happen whole or not at all.

part of lots

// The pieces that a displacing move took from its source, and those that it forced out of its
// target. Units that passed straight through are in both.
pub data Moved { taken: List<Piece>, displaced: List<Piece> }

// Moves a portion to one end of `target`, as one block in the same order, and returns its pieces.
// If this queue can't supply it, that's the failure, even if it doesn't fit either.
pub fn Queue.move(edit self, portion: Portion, edit target: Queue, to: End) -> List<Piece>
    fails Shortage | OutOfRange | NoRoom {
  spec before = (old self).units()
  spec room = (old target).room()

  claim succeeds == (portion.is_within(before) and portion.amount() <= room)
  claim if succeeds {
    units_of(result).size == portion.amount() and is_joined(result)
  }

  claim if succeeds { portion.divides(before, units_of(result), @units()) }
  claim if succeeds {
    target.units() == to.adding(units_of(result), (old target).units())
  }

  claim target.capacity == old target.capacity
  claim if fails { identical(self, old self) and identical(target, old target) }
  claim if fails Shortage(e) { portion.is_short(before, e) }
  claim if fails OutOfRange(e) { portion.is_out_of_range(before, e) }
  claim if fails NoRoom(e) {
    portion.is_within(before) and e.amount == portion.amount() and e.room == room
  }

  claim never panics except ["deep recursion"]

  target.check_room(portion.amount()) catch no_room {
    @check_portion(portion)  // The source's refusal comes first.
    fail no_room
  }

  moved = @remove_portion(portion)
  target.contents.insert_all(if to == :front { 0 } else { target.quantity() }, moved)
  moved
}

// Like `move`, but forces whatever doesn't fit out of the target's other end. If the portion is
// larger than the target's capacity, some of its own units pass straight through.
pub fn Queue.move_displacing(edit self, portion: Portion, edit target: Queue, to: End) -> Moved
    fails Shortage | OutOfRange {
  spec before = (old self).units()

  claim succeeds == portion.is_within(before)
  claim if succeeds { portion.divides(before, units_of(result.taken), @units()) }
  claim if succeeds { is_joined(result.taken) and is_joined(result.displaced) }

  // The target keeps as much as it can, at the end where the block went in.
  claim if succeeds {
    all = to.adding(units_of(result.taken), (old target).units())
    to.adding(target.units(), units_of(result.displaced)) == all
      and target.quantity() == min(all.size, target.capacity)
  }

  claim target.capacity == old target.capacity
  claim if fails { identical(self, old self) and identical(target, old target) }
  claim if fails Shortage(e) { portion.is_short(before, e) }
  claim if fails OutOfRange(e) { portion.is_out_of_range(before, e) }
  claim never panics except ["deep recursion"]

  taken = @remove_portion(portion)
  displaced = target.push_displacing(taken, to)
  Moved { taken, displaced }
}
