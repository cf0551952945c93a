// Compares the package with a model that keeps one list item for each unit.
//
// To reach large quantities, a trial has a scale: each of the model's units stands for that many of
// the queue's. A cut is then the same fraction of its lot, so the costs don't change.

import lots { Lot, Piece, Queue, sum_shares }
import random

// The model's lots are numbered by their place in this list of (quantity, cost). They all have the
// same label, and two of them differ only in their ids.
const catalog: List<(Int, Int)> = [(7, 100), (7, 100), (4, -3), (1, 5), (12, 7)]

// At the last of these, a queue of 400 of the model's units is nearly as large as an Int.
const scales: List<Int> = [1, 1_000_003, Int.max_value() / 400]

data Unit { lot: Int, offset: Int }
data Run { lot: Int, start: Int, end: Int }

// Groups units into the longest runs that were adjacent in the same lot.
fn runs(units: [Unit]) -> List<Run> {
  var out = List<Run>()
  for at, unit in units {
    if at > 0 and units[at - 1] == Unit { lot: unit.lot, offset: unit.offset - 1 } {
      out[out.size - 1].end += 1
    } else {
      out.push(Run { lot: unit.lot, start: unit.offset, end: unit.offset + 1 })
    }
  }

  out
}

fn unit_cost(unit: Unit) -> Int {
  (quantity, cost) = catalog[unit.lot]
  cost * (unit.offset + 1) / quantity - cost * unit.offset / quantity
}

type Small = Int where 0 <= it <= 14
type Amount = Int where -1 <= it <= 14
type End = front | back

// A new lot, or one of the pieces that have come out of the queue so far.
type Source = fresh(Small) | loose(Small)

type Step =
  | insert(Amount, Source)
  | push(End, Source)
  | displace(End, Source)
  | draw(Amount, Amount)
  | draw_end(End, Amount)

type Trial {
  queue: Queue,
  capacity: Int,
  scale: Int,
  units: List<Unit> = [],
  loose: List<Piece> = [],
}

fn Trial.new(capacity: Int, scale: Int) -> Trial {
  Trial { queue: Queue(capacity * scale), capacity, scale }
}

fn Trial.expect_same(self, pieces: [Piece], units: [Unit]) {
  expect pieces.map(p => Run { lot: p.lot.id, start: p.start, end: p.end })
    == runs(units).map(run => Run { ..run, start: run.start * @scale, end: run.end * @scale })
  expect sum_shares(pieces, "cost") == units.sum(unit_cost)
}

fn Trial.pick(self, source: Source) -> (Piece, List<Unit>) {
  piece = match source {
    :loose(n) if @loose.size > 0 => copy @loose[@loose.size - 1 - n % @loose.size]
    :loose(n) | :fresh(n) => {
      id = n % catalog.size
      Lot(id, "oil", catalog[id].0 * @scale, [("cost", catalog[id].1)]).whole()
    }
  }

  start = piece.start / @scale
  size = piece.quantity() / @scale
  units = List.filled_by(size, i => Unit { lot: piece.lot.id, offset: start + i })
  (piece, units)
}

// Checks that `pieces` are the model's units at `at`, and takes those out of the model.
fn Trial.came_out(edit self, take pieces: List<Piece>, at: Int, amount: Int) {
  @expect_same(pieces, @units[at..at + amount])
  @units.remove_range(at, at + amount)
  @loose.append(pieces)
}

fn Trial.went_in(edit self, at: Int, units: [Unit]) {
  for i, unit in units { @units.insert(at + i, unit) }
}

fn Trial.insert(edit self, at: Int, source: Source) {
  (piece, units) = @pick(source)
  if at < 0 or at > @units.size {
    expect @queue.insert(at * @scale, piece) fails lots.OutOfRange { .. }
  } else if @units.size + units.size > @capacity {
    expect @queue.insert(at * @scale, piece) fails lots.NoRoom { .. }
  } else {
    @queue.insert(at * @scale, piece)
    @went_in(at, units)
  }
}

fn Trial.push(edit self, end: End, source: Source) {
  (piece, units) = @pick(source)
  if @units.size + units.size > @capacity {
    expect push(edit @queue, end, piece) fails lots.NoRoom { .. }
  } else {
    push(edit @queue, end, piece)
    @went_in(if end == :front { 0 } else { @units.size }, units)
  }
}

fn Trial.displace(edit self, end: End, source: Source) {
  (piece, units) = @pick(source)
  excess = max(@units.size + units.size - @capacity, 0)
  if end == :front {
    @went_in(0, units)
    @came_out(@queue.push_front_displacing(piece), @units.size - excess, excess)
  } else {
    @went_in(@units.size, units)
    @came_out(@queue.push_back_displacing(piece), 0, excess)
  }
}

fn Trial.draw(edit self, at: Int, amount: Int) {
  if at < 0 or amount < 0 or at + amount > @units.size {
    expect @queue.peek(at * @scale, amount * @scale) fails lots.OutOfRange { .. }
    expect @queue.draw(at * @scale, amount * @scale) fails lots.OutOfRange { .. }
  } else {
    @expect_same(@queue.peek(at * @scale, amount * @scale), @units[at..at + amount])
    @came_out(@queue.draw(at * @scale, amount * @scale), at, amount)
  }
}

fn Trial.draw_end(edit self, end: End, amount: Int) {
  if amount < 0 or amount > @units.size {
    expect draw(edit @queue, end, amount * @scale) fails lots.OutOfRange { .. }
  } else {
    at = if end == :front { 0 } else { @units.size - amount }
    @came_out(draw(edit @queue, end, amount * @scale), at, amount)
  }
}

fn Trial.expect_agreement(self) {
  @expect_same(@queue.pieces(), @units)
  expect @queue.quantity() == @units.size * @scale
  expect @queue.room() == (@capacity - @units.size) * @scale
  expect @queue.total("cost") == @units.sum(unit_cost)
}

fn push(edit queue: Queue, end: End, take piece: Piece) {
  if end == :front { queue.push_front(piece) } else { queue.push_back(piece) }
}

fn draw(edit queue: Queue, end: End, amount: Int) -> List<Piece> {
  if end == :front { queue.draw_front(amount) } else { queue.draw_back(amount) }
}

test "a queue agrees with a plain list of units" (size: Small, steps: List<Step>) {
  var trial = Trial(size * size, each(scales))
  for step in steps {
    match step {
      :insert(at, source) => trial.insert(at, source)
      :push(end, source) => trial.push(end, source)
      :displace(end, source) => trial.displace(end, source)
      :draw(at, amount) => trial.draw(at, amount)
      :draw_end(end, amount) => trial.draw_end(end, amount)
    }

    trial.expect_agreement()
  }
}

// Generated lists of steps are short, so this one builds a tree that's several levels deep.
test "it still agrees after many cuts and rejoins" {
  var rng = random.new(each(1..=3)), trial = Trial(400, each(scales))
  for _ in 0..1000 {
    at = rng.below(trial.units.size + 1)
    trial.draw(at, rng.below(6))
    trial.insert(if rng.below(2) == 0 { at } else { rng.below(trial.units.size + 1) }, :loose(0))
    trial.displace(End.all[rng.below(2)], :fresh(rng.below(5)))
    trial.expect_agreement()
  }
}
