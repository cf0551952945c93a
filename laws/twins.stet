// What a queue does depends only on its capacity and its units, and not on the cuts or the changes
// of capacity that led to them. Each law is followed by the lemmas that it needs.

part of proved

// There's only one way to divide some units into joined pieces. So the pieces that a queue returns
// depend only on the units that it holds, and not on the cuts that were made along the way.
pub proof fn same_units_make_same_pieces(one: [Piece], other: [Piece]) {
  require is_joined(one), is_joined(other), units_of(one) == units_of(other)
  decreases one.size

  claim one == other

  if one.size > 0 { first_piece_is_longest(one) }
  if other.size > 0 { first_piece_is_longest(other) }
  if one.size > 0 and other.size > 0 {
    prove units_of(one)[0] == one[0].units()[0] and units_of(other)[0] == other[0].units()[0]

    // Both first pieces start at the same unit, and end where the units stop continuing.
    prove one[0] == other[0]
    same_units_make_same_pieces(one[1..], other[1..])
  }
}

// A joined list's first piece goes on for as long as its units continue each other.
proof fn first_piece_is_longest(list: [Piece]) {
  require is_joined(list), list.size > 0

  claim units_of(list) == list[0].units() + units_of(list[1..])
  claim every at in 1..list[0].quantity() { continues_at(units_of(list), at) }
  claim not continues_at(units_of(list), list[0].quantity())
}

// Inserting a piece and drawing it out again gives back that piece, and leaves no cut behind.
pub fn draw_undoes_insert(edit queue: Queue, at: Int, piece: Piece) -> Bool {
  claim result

  before = queue.pieces()
  queue.insert(at, piece) catch _ { return queue.pieces() == before }
  drawn = queue.draw(at, piece.quantity()) catch _ { return false }
  after = queue.pieces()
  proof same_units_make_same_pieces(drawn, [piece])
  proof same_units_make_same_pieces(after, before)
  drawn == [piece] and after == before
}

// Two queues have the same capacity and stock, though their trees may have different shapes.
pub spec fn are_twins(one: Queue, other: Queue) -> Bool {
  one.capacity == other.capacity and one.units() == other.units()
}

// After a change of capacity, a queue is the twin of a new one that's made with that capacity and
// given the same pieces. The next two laws show that no calls can tell twins apart.
pub fn changed_queue_is_like_new(edit queue: Queue, capacity: Int) -> Queue {
  claim never fails lots.NoRoom
  claim if succeeds { are_twins(queue, result) }

  list = queue.pieces()
  _ = queue.set_capacity(capacity)
  var made = Queue(capacity)
  for done, piece in list {
    invariant made.capacity == capacity and made.units() == units_of(list[..done])

    made.push_back(piece)
  }

  made
}

// Twins give the same answer to every question. `peek` can fail, so it's in the next law.
pub fn twins_answer_alike(one: Queue, other: Queue, selection: Selection, name: Str) -> Bool {
  proved require are_twins(one, other)
  claim result

  lists = (one.pieces(), other.pieces())
  places = (one.locate(selection), other.locate(selection))
  proof same_units_make_same_pieces(lists.0, lists.1)
  lists.0 == lists.1
    and places.0 == places.1
    and one.quantity() == other.quantity()
    and one.room() == other.room()
    and one.total(name) == other.total(name)
    and one.quantity_of(selection) == other.quantity_of(selection)
    and one.total_of(selection, name) == other.total_of(selection, name)
}

// Every call that can change a queue or fail. A new one has to be added here by hand.
pub type Call =
  | set_capacity(Int)
  | peek(at: Int, amount: Int)
  | insert(at: Int, piece: Piece)
  | push_front(Piece)
  | push_back(Piece)
  | push_front_displacing(Piece)
  | push_back_displacing(Piece)
  | draw(at: Int, amount: Int)
  | draw_front(Int)
  | draw_back(Int)
  | pick(Selection, Int, End)
  | recall(Selection)
  | move(Portion, End)
  | move_displacing(Portion, End)

// Twins return the same, or fail in the same way, and are still twins afterward. That goes for both
// sides of a move.
pub fn twins_act_alike(
  edit one: Queue,
  edit other: Queue,
  call: Call,
  edit target: Queue,
  edit other_target: Queue,
) -> Bool {
  proved require are_twins(one, other), are_twins(target, other_target)
  claim result and are_twins(one, other) and are_twins(target, other_target)

  spec before = one.units()
  first = outcome(edit one, call, edit target)
  second = outcome(edit other, call, edit other_target)
  proof {
    if call is :pick(selection, _, from)
          | :move(:pick(selection, _, from), _)
          | :move_displacing(:pick(selection, _, from), _)
        and first.refusal is none {
      amount_decides_a_pick(
        selection,
        from,
        before,
        units_of(first.taken),
        one.units(),
        units_of(second.taken),
        other.units(),
      )
    }
  }

  proof same_units_make_same_pieces(first.taken, second.taken)
  proof same_units_make_same_pieces(first.displaced, second.displaced)
  first == second
}

type Refusal =
  | bad_capacity(lots.BadCapacity)
  | no_room(lots.NoRoom)
  | out_of_range(lots.OutOfRange)
  | shortage(lots.Shortage)

// All that a call tells its caller.
type Outcome {
  capacity: Int? = none,
  taken: List<Piece> = [],
  displaced: List<Piece> = [],
  refusal: Refusal? = none,
}

fn outcome(edit queue: Queue, call: Call, edit target: Queue) -> Outcome {
  var told = Outcome {}
  {
    match call {
      :set_capacity(capacity) => told.capacity = queue.set_capacity(capacity)
      :peek(at, amount) => told.taken = queue.peek(at, amount)
      :insert(at, piece) => queue.insert(at, piece)
      :push_front(piece) => queue.push_front(piece)
      :push_back(piece) => queue.push_back(piece)
      :push_front_displacing(piece) => told.displaced = queue.push_front_displacing(piece)
      :push_back_displacing(piece) => told.displaced = queue.push_back_displacing(piece)
      :draw(at, amount) => told.taken = queue.draw(at, amount)
      :draw_front(amount) => told.taken = queue.draw_front(amount)
      :draw_back(amount) => told.taken = queue.draw_back(amount)
      :pick(selection, amount, from) => told.taken = queue.pick(selection, amount, from)
      :recall(selection) => told.taken = queue.recall(selection)
      :move(portion, to) => told.taken = queue.move(portion, edit target, to)
      :move_displacing(portion, to) => {
        moved = queue.move_displacing(portion, edit target, to)
        told = Outcome { taken: moved.taken, displaced: moved.displaced }
      }
    }
  } catch e {
    told.refusal = match e {
      lots.BadCapacity(figures) => :bad_capacity(figures)
      lots.NoRoom(figures) => :no_room(figures)
      lots.OutOfRange(figures) => :out_of_range(figures)
      lots.Shortage(figures) => :shortage(figures)
    }
  }

  told
}

// Two picks of the same amount take and leave the same units, even if one went deeper.
proof fn amount_decides_a_pick(
  selection: Selection,
  from: End,
  before: [Unit],
  taken: [Unit],
  left: [Unit],
  other_taken: [Unit],
  other_left: [Unit],
) {
  require is_pick(selection, from, before, taken, left)
  require is_pick(selection, from, before, other_taken, other_left), taken.size == other_taken.size

  claim taken == other_taken and left == other_left

  prove every far in 0..=before.size {
    every near in 0..=far { depths_agree(selection, from, before, near, far) }
  } by {
    going_deeper(selection, from, before, near, far)
  }
}

// Whether going to these two depths has the same effect, if both find the same amount.
spec fn depths_agree(selection: Selection, from: End, before: [Unit], near: Int, far: Int) -> Bool {
  require 0 <= near <= far <= before.size

  short = from.nearest(before, near)
  long = from.nearest(before, far)
  if selection.among(short).size != selection.among(long).size { return true }
  selection.among(short) == selection.among(long)
    and from.adding(selection.others(short), from.beyond(before, near))
      == from.adding(selection.others(long), from.beyond(before, far))
}

proof fn going_deeper(selection: Selection, from: End, before: [Unit], near: Int, far: Int) {
  require 0 <= near <= far <= before.size

  claim depths_agree(selection, from, before, near, far)

  between = from.beyond(from.nearest(before, far), near)
  prove from.nearest(before, far) == from.adding(from.nearest(before, near), between)
  prove from.beyond(before, near) == from.adding(between, from.beyond(before, far))
  prove if selection.among(between) == [] { selection.others(between) == between }
}
