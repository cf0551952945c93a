// No cut, draw, insert, push or move loses or makes up any part of a total. Each lemma follows the
// first law that uses it.

part of proved

// Two lists that hold the same units carry the same totals, however they're cut up and shuffled.
pub proof fn cuts_never_change_a_total(one: [Piece], other: [Piece], name: Str) {
  require is_permutation(units_of(one), units_of(other))

  claim sum_shares(one, name) == sum_shares(other, name)
}

// So all the pieces of a lot add up to exactly its total.
pub proof fn pieces_add_up_to_their_lot(lot: Lot, list: [Piece], name: Str) {
  require is_permutation(units_of(list), lot.whole().units())

  claim sum_shares(list, name) == lot.total(name)

  prove lot.whole().share(name) == lot.total(name)
}

// What a draw hands over is exactly what the queue's total falls by.
pub fn draw_conserves(edit queue: Queue, at: Int, amount: Int, name: Str) -> Bool {
  claim result

  before = queue.total(name)
  drawn = queue.draw(at, amount) catch _ { return queue.total(name) == before }
  queue.total(name) + sum_shares(drawn, name) == before
}

// An insert raises the queue's total by exactly the piece's share.
pub fn insert_conserves(edit queue: Queue, at: Int, piece: Piece, name: Str) -> Bool {
  claim result

  spec units = queue.units()
  before = queue.total(name)
  queue.insert(at, piece) catch _ { return queue.total(name) == before }
  proof worth_adds_up(units[..at], units[at..], name)
  queue.total(name) == before + piece.share(name)
}

proof fn worth_adds_up(first: [Unit], second: [Unit], name: Str) {
  claim worth(first + second, name) == worth(first, name) + worth(second, name)
}

// All that a displacing push at the back brings in either stays or is handed back.
pub fn back_push_conserves(edit queue: Queue, piece: Piece, name: Str) -> Bool {
  claim result

  proof worth_adds_up(queue.units(), piece.units(), name)
  before = queue.total(name)
  displaced = queue.push_back_displacing(piece)
  queue.total(name) + sum_shares(displaced, name) == before + piece.share(name)
}

// All that a displacing push at the front brings in either stays or is handed back.
pub fn front_push_conserves(edit queue: Queue, piece: Piece, name: Str) -> Bool {
  claim result

  proof worth_adds_up(piece.units(), queue.units(), name)
  before = queue.total(name)
  displaced = queue.push_front_displacing(piece)
  queue.total(name) + sum_shares(displaced, name) == before + piece.share(name)
}

// Any number of small draws cost exactly what one draw of the same stretch would.
pub fn small_draws_never_drift(edit queue: Queue, at: Int, amounts: [Size], name: Str) -> i128 {
  claim if succeeds and amounts.size > 0 {
    result == worth((old queue).units()[at..at + amounts.sum()], name)
  }

  var paid = i128(0)
  for done, amount in amounts {
    spec drawn = amounts[..done].sum()

    invariant done == 0
      or (0 <= at <= at + drawn <= (old queue).quantity()
        and paid == worth((old queue).units()[at..at + drawn], name)
        and queue.units() == (old queue).units()[..at] + (old queue).units()[at + drawn..])
    invariant if done == 0 { paid == 0 and identical(queue, old queue) }

    paid += sum_shares(queue.draw(at, amount), name)
  }

  paid
}

// After a plain move, the two queues hold exactly the units and totals that they held before.
pub fn move_conserves(
  edit source: Queue,
  portion: Portion,
  edit target: Queue,
  to: End,
  name: Str,
) {
  claim is_permutation(source.units() + target.units(), (old source).units() + (old target).units())
  claim source.total(name) + target.total(name)
    == (old source).total(name) + (old target).total(name)

  moved = source.move(portion, edit target, to)
  proof portions_lose_nothing(portion, (old source).units(), units_of(moved), source.units(), name)
  proof adding_loses_nothing(to, units_of(moved), (old target).units(), name)
}

proof fn portions_lose_nothing(
  portion: Portion,
  before: [Unit],
  taken: [Unit],
  left: [Unit],
  name: Str,
) {
  require portion.divides(before, taken, left)

  claim is_permutation(taken + left, before)
  claim worth(taken, name) + worth(left, name) == worth(before, name)
}

proof fn adding_loses_nothing(to: End, block: [Unit], units: [Unit], name: Str) {
  claim is_permutation(to.adding(block, units), block + units)
  claim worth(to.adding(block, units), name) == worth(block, name) + worth(units, name)
}

// After a displacing move, the two queues and what was forced out hold exactly the units and totals
// that the two queues held before.
pub fn displacing_move_conserves(
  edit source: Queue,
  portion: Portion,
  edit target: Queue,
  to: End,
  name: Str,
) -> List<Piece> {
  claim if succeeds {
    is_permutation(
      source.units() + target.units() + units_of(result),
      (old source).units() + (old target).units(),
    )
  }

  claim if succeeds {
    source.total(name) + target.total(name) + sum_shares(result, name)
      == (old source).total(name) + (old target).total(name)
  }

  moved = source.move_displacing(portion, edit target, to)
  spec taken = units_of(moved.taken)
  spec displaced = units_of(moved.displaced)
  proof portions_lose_nothing(portion, (old source).units(), taken, source.units(), name)
  proof adding_loses_nothing(to, taken, (old target).units(), name)
  proof adding_loses_nothing(to, target.units(), displaced, name)
  moved.displaced
}
