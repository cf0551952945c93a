// Compares the package with a model that keeps one list item for each unit.
//
// To reach large quantities, a trial has a scale: each of the model's units stands for that many of
// the queue's. A cut is then the same fraction of its lot, so the costs don't change.

import lots {
  BadCapacity, End, Lot, NoRoom, OutOfRange, Piece, Portion, Queue, Selection, Shortage, sum_shares,
}
import random

// The model's lots are numbered by their place in this list of (quantity, cost). The first five
// have the same label, and two of them differ only in their ids.
const catalog: List<(Int, Int)> = [(7, 100), (7, 100), (4, -3), (1, 5), (12, 7), (9, 50), (2, 1)]

fn label_of(lot: Int) -> Str {
  if lot < 5 { "oil" } else { "gas" }
}

// No trial holds more of the model's units than this.
const most_units = 400

// At the last of these, a queue of `most_units` is nearly as large as an Int.
const scales: List<Int> = [1, 1_000_003, Int.max_value() / most_units]

data Unit { lot: Int, offset: Int }
data Run { lot: Int, start: Int, end: Int }

// Groups units into the longest runs that were adjacent in the same lot.
fn runs(units: [Unit]) -> List<Run> {
  var out = List<Run>()
  for at, unit in units {
    if at > 0 and units[at - 1] == Unit { lot: unit.lot, offset: unit.offset - 1 } {
      out[out.size - 1].end += 1
    } else {
      out.push(Run { lot: unit.lot, start: unit.offset, end: unit.offset + 1 })
    }
  }

  out
}

fn unit_cost(unit: Unit) -> Int {
  (quantity, cost) = catalog[unit.lot]
  cost * (unit.offset + 1) / quantity - cost * unit.offset / quantity
}

type Small = Int where 0 <= it <= 14
type Amount = Int where -1 <= it <= 14

// A selection with few enough values that it often matches something.
type Wanted = anything | oil | gas | lot(Small)

fn Wanted.selection(self) -> Selection {
  match self {
    :anything => :everything
    :oil => :label("oil")
    :gas => :label("gas")
    :lot(n) => :id(n % catalog.size)
  }
}

fn Wanted.has(self, unit: Unit) -> Bool {
  match self {
    :anything => true
    :oil => label_of(unit.lot) == "oil"
    :gas => label_of(unit.lot) == "gas"
    :lot(n) => unit.lot == n % catalog.size
  }
}

// A new lot, or one of the pieces that have come out of the queue so far.
type Source = fresh(Small) | loose(Small)

// What a move asks for, in the model's units.
type Order = pick(Wanted, Amount, End) | draw(Amount, Amount)

fn Order.portion(self, scale: Int) -> Portion {
  match self {
    :pick(wanted, amount, from) => :pick(wanted.selection(), amount * scale, from)
    :draw(at, amount) => :draw(at * scale, amount * scale)
  }
}

// A queue, and the model that it should agree with.
type Trial {
  queue: Queue,
  capacity: Int,
  scale: Int,
  units: List<Unit> = [],
  loose: List<Piece> = [],
}

fn Trial.new(capacity: Int, scale: Int) -> Trial {
  Trial { queue: Queue(capacity * scale), capacity, scale }
}

fn Trial.fetch(self, source: Source) -> (Piece, List<Unit>) {
  piece = match source {
    :loose(n) if @loose.size > 0 => copy @loose[@loose.size - 1 - n % @loose.size]
    :loose(n) | :fresh(n) => {
      id = n % catalog.size
      Lot(id, label_of(id), catalog[id].0 * @scale, [("cost", catalog[id].1)]).whole()
    }
  }

  start = piece.start / @scale
  size = piece.quantity() / @scale
  units = List.filled_by(size, i => Unit { lot: piece.lot.id, offset: start + i })
  (piece, units)
}

// The model's rules. These never touch the queue, and they fail just as it should.

fn Trial.check_range(self, at: Int, amount: Int) {
  if not (0 <= at <= at + amount <= @units.size) {
    fail OutOfRange { at: at * @scale, amount: amount * @scale, quantity: @units.size * @scale }
  }
}

fn Trial.position_of(self, end: End) -> Int {
  if end == :front { 0 } else { @units.size }
}

fn Trial.add_units(edit self, at: Int, units: [Unit]) {
  for i, unit in units { @units.insert(at + i, unit) }
}

fn Trial.insert_units(edit self, at: Int, units: [Unit]) {
  @check_range(at, 0)
  room = @capacity - @units.size
  if units.size > room {
    fail NoRoom { amount: units.size * @scale, room: room * @scale }
  }

  @add_units(at, units)
}

// Adds units at one end, and returns those that it forces out of the other.
fn Trial.displace_units(edit self, to: End, units: [Unit]) -> List<Unit> {
  @add_units(@position_of(to), units)
  excess = max(@units.size - @capacity, 0)
  @draw_end_units(if to == :front { :back } else { :front }, excess)
}

fn Trial.draw_units(edit self, at: Int, amount: Int) -> List<Unit> {
  @check_range(at, amount)
  List.filled_by(amount, _ => @units.remove(at))
}

fn Trial.draw_end_units(edit self, end: End, amount: Int) -> List<Unit> {
  @check_range(0, amount)
  @draw_units(if end == :front { 0 } else { @units.size - amount }, amount)
}

// Takes a pick's units one at a time, and returns them from front to back.
fn Trial.pick_units(edit self, wanted: Wanted, amount: Int, from: End) -> List<Unit> {
  held = @units.count(unit => wanted.has(unit))
  if not (0 <= amount <= held) {
    fail Shortage { amount: amount * @scale, held: held * @scale }
  }

  var picked = List<Unit>()
  for _ in 0..amount {
    if from == :front {
      picked.push(@units.remove(@units.find_where(unit => wanted.has(unit)) else never))
    } else {
      picked.insert(0, @units.remove(@units.find_last_where(unit => wanted.has(unit)) else never))
    }
  }

  picked
}

fn Trial.order_units(edit self, order: Order) -> List<Unit> {
  match order {
    :pick(wanted, amount, from) => @pick_units(wanted, amount, from)
    :draw(at, amount) => @draw_units(at, amount)
  }
}

fn Trial.move_units(edit self, order: Order, edit target: Trial, to: End) -> List<Unit> {
  before = copy @units
  units = @order_units(order)
  target.insert_units(target.position_of(to), units) catch e {
    @units = before
    fail e
  }

  units
}

// Comparing the queue with the model.

fn Trial.expect_same(self, pieces: [Piece], units: [Unit]) {
  expect pieces.map(p => Run { lot: p.lot.id, start: p.start, end: p.end })
    == runs(units).map(run => Run { ..run, start: run.start * @scale, end: run.end * @scale })
  expect sum_shares(pieces, "cost") == units.sum(unit_cost)
}

// Checks that the pieces that came out are these units, and keeps them to be put back later.
fn Trial.came_out(edit self, take pieces: List<Piece>, units: [Unit]) {
  @expect_same(pieces, units)
  @loose.append(pieces)
}

// A failure's text gives its kind and all of its figures.
fn refusal<T, E: Shown>(call: fn() -> T fails E) -> Text? {
  _ = call() catch e { return "{e}" }
  none
}

fn Trial.expect_answers(self, wanted: Wanted) {
  units = @units.filter(unit => wanted.has(unit))
  expect @queue.quantity_of(wanted.selection()) == units.size * @scale
  expect @queue.total_of(wanted.selection(), "cost") == units.sum(unit_cost)

  var places = List<(Int, Int, Int, Int)>(), at = 0
  for run in runs(@units) {
    if wanted.has(@units[at]) {
      places.push((at * @scale, run.lot, run.start * @scale, run.end * @scale))
    }

    at += run.end - run.start
  }

  located = @queue.locate(wanted.selection())
  expect located.map(one => (one.at, one.piece.lot.id, one.piece.start, one.piece.end)) == places
}

fn Trial.expect_agreement(self) {
  @expect_same(@queue.pieces(), @units)
  expect @queue.quantity() == @units.size * @scale
  expect @queue.capacity == @capacity * @scale
  expect @queue.room() == (@capacity - @units.size) * @scale
  expect @queue.total("cost") == @units.sum(unit_cost)
  for wanted in [Wanted.anything, :gas, :lot(0)] { @expect_answers(wanted) }
}

// Each of these makes one call on both the model and the queue, and compares their answers.

fn Trial.insert(edit self, at: Int, source: Source) {
  (piece, units) = @fetch(source)
  expect refusal(() => @queue.insert(at * @scale, piece)) == refusal(() => @insert_units(at, units))
}

fn Trial.push(edit self, end: End, source: Source) {
  (piece, units) = @fetch(source)
  expect refusal(() => push(edit @queue, end, piece))
    == refusal(() => @insert_units(@position_of(end), units))
}

fn Trial.displace(edit self, end: End, source: Source) {
  (piece, units) = @fetch(source)
  pieces = match end {
    :front => @queue.push_front_displacing(piece)
    :back => @queue.push_back_displacing(piece)
  }

  displaced = @displace_units(end, units)
  @came_out(pieces, displaced)
}

fn Trial.draw(edit self, at: Int, amount: Int) {
  units = @draw_units(at, amount) catch e {
    expect refusal(() => @queue.peek(at * @scale, amount * @scale)) == "{e}"
    expect refusal(() => @queue.draw(at * @scale, amount * @scale)) == "{e}"
    return
  }

  @expect_same(@queue.peek(at * @scale, amount * @scale), units)
  @came_out(@queue.draw(at * @scale, amount * @scale), units)
}

fn Trial.draw_end(edit self, end: End, amount: Int) {
  units = @draw_end_units(end, amount) catch e {
    expect refusal(() => draw(edit @queue, end, amount * @scale)) == "{e}"
    return
  }

  @came_out(draw(edit @queue, end, amount * @scale), units)
}

fn Trial.pick(edit self, wanted: Wanted, amount: Int, from: End) {
  units = @pick_units(wanted, amount, from) catch e {
    expect refusal(() => @queue.pick(wanted.selection(), amount * @scale, from)) == "{e}"
    return
  }

  @came_out(@queue.pick(wanted.selection(), amount * @scale, from), units)
}

fn Trial.recall(edit self, wanted: Wanted) {
  @came_out(@queue.recall(wanted.selection()), @units.filter(unit => wanted.has(unit)))
  @units.retain(unit => not wanted.has(unit))
}

// Changes the capacity so that there's this much room. Generated amounts then fall on both sides of
// what the queue holds, however much that is.
fn Trial.leave_room(edit self, room: Int) {
  held = @units.size
  capacity = min(held + room, most_units)
  if room < 0 {
    expect @queue.set_capacity(capacity * @scale) fails BadCapacity {
      capacity: capacity * @scale,
      quantity: held * @scale,
    }
  } else {
    expect @queue.set_capacity(capacity * @scale) == @capacity * @scale
    @capacity = capacity
  }
}

fn Trial.move(edit self, order: Order, edit target: Trial, to: End) {
  portion = order.portion(@scale)
  units = @move_units(order, edit target, to) catch e {
    expect refusal(() => @queue.move(portion, edit target.queue, to)) == "{e}"
    return
  }

  @expect_same(@queue.move(portion, edit target.queue, to), units)
}

fn Trial.move_displacing(edit self, order: Order, edit target: Trial, to: End) {
  portion = order.portion(@scale)
  units = @order_units(order) catch e {
    expect refusal(() => @queue.move_displacing(portion, edit target.queue, to)) == "{e}"
    return
  }

  moved = @queue.move_displacing(portion, edit target.queue, to)
  @expect_same(moved.taken, units)
  displaced = target.displace_units(to, units)
  target.came_out(moved.displaced, displaced)
}

fn push(edit queue: Queue, end: End, take piece: Piece) {
  if end == :front { queue.push_front(piece) } else { queue.push_back(piece) }
}

fn draw(edit queue: Queue, end: End, amount: Int) -> List<Piece> {
  if end == :front { queue.draw_front(amount) } else { queue.draw_back(amount) }
}

// A call on one queue.
type Step =
  | insert(Amount, Source)
  | push(End, Source)
  | displace(End, Source)
  | draw(Amount, Amount)
  | draw_end(End, Amount)
  | pick(Wanted, Amount, End)
  | recall(Wanted)
  | leave_room(Amount)

fn Trial.run(edit self, step: Step) {
  match step {
    :insert(at, source) => @insert(at, source)
    :push(end, source) => @push(end, source)
    :displace(end, source) => @displace(end, source)
    :draw(at, amount) => @draw(at, amount)
    :draw_end(end, amount) => @draw_end(end, amount)
    :pick(wanted, amount, from) => @pick(wanted, amount, from)
    :recall(wanted) => @recall(wanted)
    :leave_room(room) => @leave_room(room)
  }
}

test "a queue agrees with a plain list of units" (size: Small, steps: List<Step>) {
  var trial = Trial(size * size, each(scales))
  for step in steps {
    trial.run(step)
    trial.expect_agreement()
  }
}

// Generated lists of steps are short, so this one builds a tree that's several levels deep.
test "it still agrees after many cuts and rejoins" {
  var rng = random.new(each(1..=3)), trial = Trial(most_units, each(scales))
  for _ in 0..1000 {
    at = rng.below(trial.units.size + 1)
    trial.draw(at, rng.below(6))
    trial.insert(if rng.below(2) == 0 { at } else { rng.below(trial.units.size + 1) }, :loose(0))
    trial.displace(End.all[rng.below(2)], :fresh(rng.below(5)))
    trial.expect_agreement()
  }
}

fn any_wanted(edit rng: random.Rng) -> Wanted {
  [Wanted.anything, :oil, :gas, :lot(rng.below(catalog.size))][rng.below(4)]
}

test "picks agree in a deep tree whose lots are cut up and mixed" {
  var rng = random.new(each(1..=3)), trial = Trial(most_units, each(scales))
  for _ in 0..300 {
    trial.insert(rng.below(trial.units.size + 1), :fresh(rng.below(catalog.size)))
    trial.insert(rng.below(trial.units.size + 1), :loose(0))
    trial.pick(any_wanted(edit rng), rng.below(12), End.all[rng.below(2)])
    trial.expect_agreement()
  }

  expect trial.queue.pieces().size > 64
}

// A long run of inserts at one spot crowds a bin, which the next order then spreads out.
test "picks and recalls agree after many deliveries at one spot" {
  var rng = random.new(each(1..=3)), trial = Trial(most_units, each(scales))
  for _ in 0..10 {
    trial.insert(0, :fresh(4))
    at = rng.below(trial.units.size + 1)
    for _ in 0..100 { trial.insert(at, :fresh([2, 3, 3, 6][rng.below(4)])) }
    for _ in 0..10 {
      trial.pick(any_wanted(edit rng), rng.below(30), End.all[rng.below(2)])
      trial.expect_agreement()
    }

    trial.recall(any_wanted(edit rng))
    trial.expect_agreement()
  }
}

// A move between two queues, or something that's done to them between moves.
type Transfer =
  | plain(Order, End)
  | displacing(Order, End)
  | in_source(Step)
  | in_target(Step)
  | turn_around

test "moves between two queues agree with two lists of units" (size: Small, steps: List<Transfer>) {
  scale = each(scales)
  var source = Trial(most_units, scale), target = Trial(size * size / 4, scale)
  for id in 0..catalog.size { source.insert(3 * id, :fresh(id)) }
  for step in steps {
    match step {
      :plain(order, to) => source.move(order, edit target, to)
      :displacing(order, to) => source.move_displacing(order, edit target, to)
      :in_source(call) => source.run(call)
      :in_target(call) => target.run(call)
      :turn_around => swap(edit source, edit target)
    }

    source.expect_agreement()
    target.expect_agreement()
  }
}

test "moves still agree after many trips there and back" {
  scale = each(scales)
  var rng = random.new(1), source = Trial(most_units, scale), target = Trial(each(5, 60), scale)
  for _ in 0..500 {
    source.insert(rng.below(source.units.size + 1), :fresh(rng.below(catalog.size)))
    order: Order = if rng.below(2) == 0 {
      :pick(any_wanted(edit rng), rng.below(15), End.all[rng.below(2)])
    } else {
      :draw(rng.below(15), rng.below(15))
    }

    to = End.all[rng.below(2)]
    match rng.below(3) {
      0 => source.move(order, edit target, to)
      1 => source.move_displacing(order, edit target, to)
      else => target.move_displacing(order, edit source, to)
    }

    source.expect_agreement()
    target.expect_agreement()
  }
}

test "pushes and moves still agree while the capacity keeps changing" {
  scale = each(scales)
  var rng = random.new(1), source = Trial(60, scale), target = Trial(0, scale)
  for _ in 0..500 {
    source.displace(:back, :fresh(rng.below(catalog.size)))
    target.leave_room(rng.below(13) - 3)
    piece: Source = :fresh(rng.below(catalog.size))
    order: Order = :pick(any_wanted(edit rng), rng.below(15), End.all[rng.below(2)])
    end = End.all[rng.below(2)]
    match rng.below(6) {
      0 => target.insert(rng.below(target.units.size + 1), piece)
      1 => target.push(end, piece)
      2 => target.displace(end, piece)
      3 => source.move(order, edit target, end)
      4 => source.move_displacing(order, edit target, end)
      else => target.draw_end(end, rng.below(target.units.size + 1))
    }

    source.expect_agreement()
    target.expect_agreement()
  }
}
