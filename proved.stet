// Laws about several calls. This file is only here for its proofs, and users can't import it.

import ./lots { End, Portion, Queue, Selection, is_pick, sum_shares }
import ./pieces { Lot, Piece, Unit, continues_at, is_joined, units_of, worth }

// Two lists that hold the same units carry the same totals, however they're cut up and shuffled.
pub proof fn cuts_never_change_a_total(one: [Piece], other: [Piece], name: Str) {
  require is_permutation(units_of(one), units_of(other))

  claim sum_shares(one, name) == sum_shares(other, name)
}

// So all the pieces of a lot add up to exactly its total.
pub proof fn pieces_add_up_to_their_lot(lot: Lot, list: [Piece], name: Str) {
  require is_permutation(units_of(list), lot.whole().units())

  claim sum_shares(list, name) == lot.total(name)

  prove lot.whole().share(name) == lot.total(name)
}

// What a draw hands over is exactly what the queue's total falls by.
pub fn draw_conserves(edit queue: Queue, at: Int, amount: Int, name: Str) -> Bool {
  claim result

  before = queue.total(name)
  drawn = queue.draw(at, amount) catch _ { return queue.total(name) == before }
  queue.total(name) + sum_shares(drawn, name) == before
}

// An insert raises the queue's total by exactly the piece's share.
pub fn insert_conserves(edit queue: Queue, at: Int, piece: Piece, name: Str) -> Bool {
  claim result

  spec units = queue.units()
  before = queue.total(name)
  queue.insert(at, piece) catch _ { return queue.total(name) == before }
  proof worth_adds_up(units[..at], units[at..], name)
  queue.total(name) == before + piece.share(name)
}

// All that a displacing push at the back brings in either stays or is handed back.
pub fn back_push_conserves(edit queue: Queue, piece: Piece, name: Str) -> Bool {
  claim result

  proof worth_adds_up(queue.units(), piece.units(), name)
  before = queue.total(name)
  displaced = queue.push_back_displacing(piece)
  queue.total(name) + sum_shares(displaced, name) == before + piece.share(name)
}

// All that a displacing push at the front brings in either stays or is handed back.
pub fn front_push_conserves(edit queue: Queue, piece: Piece, name: Str) -> Bool {
  claim result

  proof worth_adds_up(piece.units(), queue.units(), name)
  before = queue.total(name)
  displaced = queue.push_front_displacing(piece)
  queue.total(name) + sum_shares(displaced, name) == before + piece.share(name)
}

// Any number of small draws cost exactly what one draw of the same stretch would.
pub fn small_draws_never_drift(edit queue: Queue, at: Int, amounts: [Size], name: Str) -> i128 {
  claim if succeeds and amounts.size > 0 {
    result == worth((old queue).units()[at..at + amounts.sum()], name)
  }

  var paid = i128(0)
  for done, amount in amounts {
    spec drawn = amounts[..done].sum()

    invariant done == 0
      or (0 <= at <= at + drawn <= (old queue).quantity()
        and paid == worth((old queue).units()[at..at + drawn], name)
        and queue.units() == (old queue).units()[..at] + (old queue).units()[at + drawn..])
    invariant if done == 0 { paid == 0 and identical(queue, old queue) }

    paid += sum_shares(queue.draw(at, amount), name)
  }

  paid
}

// There's only one way to divide some units into joined pieces. So the pieces that a queue returns
// depend only on the units that it holds, and not on the cuts that were made along the way.
pub proof fn same_units_make_same_pieces(one: [Piece], other: [Piece]) {
  require is_joined(one), is_joined(other), units_of(one) == units_of(other)
  decreases one.size

  claim one == other

  if one.size > 0 { first_piece_is_longest(one) }
  if other.size > 0 { first_piece_is_longest(other) }
  if one.size > 0 and other.size > 0 {
    prove units_of(one)[0] == one[0].units()[0] and units_of(other)[0] == other[0].units()[0]

    // Both first pieces start at the same unit, and end where the units stop continuing.
    prove one[0] == other[0]
    same_units_make_same_pieces(one[1..], other[1..])
  }
}

// Inserting a piece and drawing it out again gives back that piece, and leaves no cut behind.
pub fn draw_undoes_insert(edit queue: Queue, at: Int, piece: Piece) -> Bool {
  claim result

  before = queue.pieces()
  queue.insert(at, piece) catch _ { return queue.pieces() == before }
  drawn = queue.draw(at, piece.quantity()) catch _ { return false }
  after = queue.pieces()
  proof same_units_make_same_pieces(drawn, [piece])
  proof same_units_make_same_pieces(after, before)
  drawn == [piece] and after == before
}

// A pick takes only matching units, never leaves one that's nearer its end than one that it took,
// and doesn't touch any others.
pub fn pick_takes_the_nearest(
  edit queue: Queue,
  selection: Selection,
  amount: Int,
  from: End,
) -> List<Piece> {
  spec before = (old queue).units()

  claim if succeeds {
    selection.among(before) == match from {
      :front => units_of(result) + selection.among(queue.units())
      :back => selection.among(queue.units()) + units_of(result)
    }
  }

  claim selection.others(queue.units()) == selection.others(before)

  picked = queue.pick(selection, amount, from)
  proof picks_divide(selection, from, before, units_of(picked), queue.units())
  picked
}

// After a plain move, the two queues hold exactly the units and totals that they held before.
pub fn move_conserves(
  edit source: Queue,
  portion: Portion,
  edit target: Queue,
  to: End,
  name: Str,
) {
  claim is_permutation(source.units() + target.units(), (old source).units() + (old target).units())
  claim source.total(name) + target.total(name)
    == (old source).total(name) + (old target).total(name)

  moved = source.move(portion, edit target, to)
  proof portions_lose_nothing(portion, (old source).units(), units_of(moved), source.units(), name)
  proof adding_loses_nothing(to, units_of(moved), (old target).units(), name)
}

// So do the two queues and what was forced out, after a displacing move.
pub fn displacing_move_conserves(
  edit source: Queue,
  portion: Portion,
  edit target: Queue,
  to: End,
  name: Str,
) -> List<Piece> {
  claim if succeeds {
    is_permutation(
      source.units() + target.units() + units_of(result),
      (old source).units() + (old target).units(),
    )
  }

  claim if succeeds {
    source.total(name) + target.total(name) + sum_shares(result, name)
      == (old source).total(name) + (old target).total(name)
  }

  moved = source.move_displacing(portion, edit target, to)
  spec taken = units_of(moved.taken)
  spec displaced = units_of(moved.displaced)
  proof portions_lose_nothing(portion, (old source).units(), taken, source.units(), name)
  proof adding_loses_nothing(to, taken, (old target).units(), name)
  proof adding_loses_nothing(to, target.units(), displaced, name)
  moved.displaced
}

// Two queues have the same capacity and stock, though their trees may have different shapes.
pub spec fn are_twins(one: Queue, other: Queue) -> Bool {
  one.capacity == other.capacity and one.units() == other.units()
}

// After a change of capacity, a queue is the twin of a new one that's made with that capacity and
// given the same pieces. The next two laws show that no calls can tell twins apart.
pub fn changed_queue_is_like_new(edit queue: Queue, capacity: Int) -> Queue {
  claim never fails lots.NoRoom
  claim if succeeds { are_twins(queue, result) }

  list = queue.pieces()
  _ = queue.set_capacity(capacity)
  var made = Queue(capacity)
  for done, piece in list {
    invariant made.capacity == capacity and made.units() == units_of(list[..done])

    made.push_back(piece)
  }

  made
}

// Twins give the same answer to every question. `peek` can fail, so it's in the next law.
pub fn twins_answer_alike(one: Queue, other: Queue, selection: Selection, name: Str) -> Bool {
  proved require are_twins(one, other)
  claim result

  lists = (one.pieces(), other.pieces())
  places = (one.locate(selection), other.locate(selection))
  proof same_units_make_same_pieces(lists.0, lists.1)
  lists.0 == lists.1
    and places.0 == places.1
    and one.quantity() == other.quantity()
    and one.room() == other.room()
    and one.total(name) == other.total(name)
    and one.quantity_of(selection) == other.quantity_of(selection)
    and one.total_of(selection, name) == other.total_of(selection, name)
}

// Every call that can change a queue or fail. A new one has to be added here by hand.
pub type Call =
  | set_capacity(Int)
  | peek(at: Int, amount: Int)
  | insert(at: Int, piece: Piece)
  | push_front(Piece)
  | push_back(Piece)
  | push_front_displacing(Piece)
  | push_back_displacing(Piece)
  | draw(at: Int, amount: Int)
  | draw_front(Int)
  | draw_back(Int)
  | pick(Selection, Int, End)
  | recall(Selection)
  | move(Portion, End)
  | move_displacing(Portion, End)

// Twins return the same, or fail in the same way, and are still twins afterward. That goes for both
// sides of a move.
pub fn twins_act_alike(
  edit one: Queue,
  edit other: Queue,
  call: Call,
  edit target: Queue,
  edit other_target: Queue,
) -> Bool {
  proved require are_twins(one, other), are_twins(target, other_target)
  claim result and are_twins(one, other) and are_twins(target, other_target)

  spec before = one.units()
  first = outcome(edit one, call, edit target)
  second = outcome(edit other, call, edit other_target)
  proof {
    if call is :pick(selection, _, from)
          | :move(:pick(selection, _, from), _)
          | :move_displacing(:pick(selection, _, from), _)
        and first.refusal is none {
      amount_decides_a_pick(
        selection,
        from,
        before,
        units_of(first.taken),
        one.units(),
        units_of(second.taken),
        other.units(),
      )
    }
  }

  proof same_units_make_same_pieces(first.taken, second.taken)
  proof same_units_make_same_pieces(first.displaced, second.displaced)
  first == second
}

type Refusal =
  | bad_capacity(lots.BadCapacity)
  | no_room(lots.NoRoom)
  | out_of_range(lots.OutOfRange)
  | shortage(lots.Shortage)

// All that a call tells its caller.
type Outcome {
  capacity: Int? = none,
  taken: List<Piece> = [],
  displaced: List<Piece> = [],
  refusal: Refusal? = none,
}

fn outcome(edit queue: Queue, call: Call, edit target: Queue) -> Outcome {
  var told = Outcome {}
  {
    match call {
      :set_capacity(capacity) => told.capacity = queue.set_capacity(capacity)
      :peek(at, amount) => told.taken = queue.peek(at, amount)
      :insert(at, piece) => queue.insert(at, piece)
      :push_front(piece) => queue.push_front(piece)
      :push_back(piece) => queue.push_back(piece)
      :push_front_displacing(piece) => told.displaced = queue.push_front_displacing(piece)
      :push_back_displacing(piece) => told.displaced = queue.push_back_displacing(piece)
      :draw(at, amount) => told.taken = queue.draw(at, amount)
      :draw_front(amount) => told.taken = queue.draw_front(amount)
      :draw_back(amount) => told.taken = queue.draw_back(amount)
      :pick(selection, amount, from) => told.taken = queue.pick(selection, amount, from)
      :recall(selection) => told.taken = queue.recall(selection)
      :move(portion, to) => told.taken = queue.move(portion, edit target, to)
      :move_displacing(portion, to) => {
        moved = queue.move_displacing(portion, edit target, to)
        told = Outcome { taken: moved.taken, displaced: moved.displaced }
      }
    }
  } catch e {
    told.refusal = match e {
      lots.BadCapacity(figures) => :bad_capacity(figures)
      lots.NoRoom(figures) => :no_room(figures)
      lots.OutOfRange(figures) => :out_of_range(figures)
      lots.Shortage(figures) => :shortage(figures)
    }
  }

  told
}

// Two picks of the same amount take and leave the same units, even if one went deeper.
proof fn amount_decides_a_pick(
  selection: Selection,
  from: End,
  before: [Unit],
  taken: [Unit],
  left: [Unit],
  other_taken: [Unit],
  other_left: [Unit],
) {
  require is_pick(selection, from, before, taken, left)
  require is_pick(selection, from, before, other_taken, other_left), taken.size == other_taken.size

  claim taken == other_taken and left == other_left

  prove every far in 0..=before.size {
    every near in 0..=far { depths_agree(selection, from, before, near, far) }
  } by {
    going_deeper(selection, from, before, near, far)
  }
}

// Whether going to these two depths has the same effect, if both find the same amount.
spec fn depths_agree(selection: Selection, from: End, before: [Unit], near: Int, far: Int) -> Bool {
  require 0 <= near <= far <= before.size

  short = from.nearest(before, near)
  long = from.nearest(before, far)
  if selection.among(short).size != selection.among(long).size { return true }
  selection.among(short) == selection.among(long)
    and from.adding(selection.others(short), from.beyond(before, near))
      == from.adding(selection.others(long), from.beyond(before, far))
}

proof fn going_deeper(selection: Selection, from: End, before: [Unit], near: Int, far: Int) {
  require 0 <= near <= far <= before.size

  claim depths_agree(selection, from, before, near, far)

  between = from.beyond(from.nearest(before, far), near)
  prove from.nearest(before, far) == from.adding(from.nearest(before, near), between)
  prove from.beyond(before, near) == from.adding(between, from.beyond(before, far))
  prove if selection.among(between) == [] { selection.others(between) == between }
}

proof fn adding_loses_nothing(to: End, block: [Unit], units: [Unit], name: Str) {
  claim is_permutation(to.adding(block, units), block + units)
  claim worth(to.adding(block, units), name) == worth(block, name) + worth(units, name)
}

proof fn portions_lose_nothing(
  portion: Portion,
  before: [Unit],
  taken: [Unit],
  left: [Unit],
  name: Str,
) {
  require portion.divides(before, taken, left)

  claim is_permutation(taken + left, before)
  claim worth(taken, name) + worth(left, name) == worth(before, name)
}

// Whatever depth a pick went to, it cuts its selection in two, and leaves the other units alone.
proof fn picks_divide(
  selection: Selection,
  from: End,
  before: [Unit],
  taken: [Unit],
  left: [Unit],
) {
  require is_pick(selection, from, before, taken, left)

  claim selection.among(before) == from.adding(taken, selection.among(left))
  claim selection.others(before) == selection.others(left)

  prove every depth in 0..=before.size {
    reached = from.nearest(before, depth)
    if taken == selection.among(reached)
        and left == from.adding(selection.others(reached), from.beyond(before, depth)) {
      selection.among(before) == from.adding(taken, selection.among(left))
        and selection.others(before) == selection.others(left)
    }
  } by {
    passing_over_keeps_order(
      selection,
      from,
      from.nearest(before, depth),
      from.beyond(before, depth),
    )
  }
}

proof fn passing_over_keeps_order(selection: Selection, from: End, reached: [Unit], rest: [Unit]) {
  spec before = from.adding(reached, rest)
  spec left = from.adding(selection.others(reached), rest)

  claim selection.among(before) == from.adding(selection.among(reached), selection.among(left))
  claim selection.others(before) == selection.others(left)

  prove selection.among(selection.others(reached)) == []
  prove selection.others(selection.others(reached)) == selection.others(reached)
}

// A joined list's first piece goes on for as long as its units continue each other.
proof fn first_piece_is_longest(list: [Piece]) {
  require is_joined(list), list.size > 0

  claim units_of(list) == list[0].units() + units_of(list[1..])
  claim every at in 1..list[0].quantity() { continues_at(units_of(list), at) }
  claim not continues_at(units_of(list), list[0].quantity())
}

proof fn worth_adds_up(first: [Unit], second: [Unit], name: Str) {
  claim worth(first + second, name) == worth(first, name) + worth(second, name)
}
