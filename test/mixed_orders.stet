// Checks that the time for a run of orders follows what it takes, and not the stock that it leaves.
//
// Each kind of order is tried with each place that deliveries go to. The labels, the ids, the calls
// and the ends are drawn at random, and deliveries and draws go on between the orders.

import lots { End, Lot, Piece, Queue, Selection }
import random

const lots_held = 200_000
const orders = 10_000
const lot_size = 100

// What a run may take for each piece that it returns. That's several times what the slowest run
// needs, and a tenth of what it costs to go through the stock once.
const time_for_a_piece = 500us

type Place = back | front | anywhere | middle | one_spot | inside_one_lot
type Demand = one_label | any_label | any_lot
type Numbering = rising | falling | scattered
type Labeling = in_turn | in_blocks | at_random

data Workload { place: Place, demand: Demand, ids: Numbering, labeling: Labeling, labels: Int }

type Warehouse {
  workload: Workload,
  rng: random.Rng,
  stock: Queue = Queue(),
  truck: Queue = Queue(),
  delivered: Int = 0,
  held: Map<Text, Int> = Map(),  // How much the stock should have of each label
  favorite: Text = "",
}

fn Warehouse.deliver(edit self) {
  id = match @workload.ids {
    :rising => @delivered
    :falling => -@delivered
    :scattered => @delivered *% 0x61c8_8646_80b5_83eb
  }

  label = match @workload.labeling {
    :in_turn => @delivered % @workload.labels
    :in_blocks => @delivered * @workload.labels / lots_held
    :at_random => @rng.below(@workload.labels)
  }

  quantity = @stock.quantity()
  at = match @workload.place {
    :back => quantity
    :front => 0
    :anywhere => @rng.below(quantity + 1)
    :middle => quantity / 2
    :one_spot => min(quantity, lot_size)
    :inside_one_lot => min(quantity, @delivered * (lot_size + 1))
  }

  is_outer_lot = @workload.place == :inside_one_lot and @delivered == 0
  size = if is_outer_lot { 2 * lots_held } else { lot_size }
  @stock.insert(at, Lot(id, "g{label}", size).whole())
  @held.get_or_insert("g{label}", 0) += size
  @delivered += 1
}

fn Warehouse.came_out(edit self, list: [Piece]) {
  for piece in list { @held[piece.lot.label] -= piece.quantity() }
}

// Returns a selection, and an amount of it that the stock can supply.
fn Warehouse.next_order(edit self) -> (Selection, Int) {
  piece = @stock.peek(@rng.below(@stock.quantity()), 1)[0]
  if @workload.demand == :any_lot { return (:id(piece.lot.id), 1) }
  if @workload.demand == :any_label or (@held.get(@favorite) else 0) == 0 {
    @favorite = piece.lot.label
  }

  (:label(@favorite), min(@held[@favorite], 1 + @rng.below(2 * lot_size)))
}

fn Warehouse.fill(edit self, selection: Selection, amount: Int) -> List<Piece> {
  from = End.all[@rng.below(2)]

  // Recalling a common label would soon leave no stock to pass over.
  is_rare = selection is not :label(_) or @workload.labels >= lots_held / 4
  match @rng.below(4) {
    0 if is_rare => @stock.recall(selection)
    1 => @stock.move(:pick(selection, amount, from), edit @truck, from)
    2 => @stock.move_displacing(:pick(selection, amount, from), edit @truck, from).taken
    else => @stock.pick(selection, amount, from)
  }
}

fn run(workload: Workload, seed: Int) {
  var warehouse = Warehouse { workload, rng: random.new(seed) }, spent = 0s, pieces = 0
  for _ in 0..lots_held { warehouse.deliver() }
  for _ in 0..orders {
    (selection, amount) = warehouse.next_order()
    start = Clock.monotonic()
    taken = warehouse.fill(selection, amount)
    spent += Clock.monotonic() - start
    pieces += taken.size
    if spent > time_for_a_piece * max(pieces, orders) { panic("too slow: {workload}") }

    warehouse.came_out(taken)
    warehouse.deliver()
    at = warehouse.rng.below(warehouse.stock.quantity() - lot_size)
    warehouse.came_out(warehouse.stock.draw(at, warehouse.rng.below(lot_size)))
  }

  for label, held in warehouse.held {
    recalled = warehouse.stock.recall(:label(label)).sum(piece => piece.quantity())
    if recalled != held { panic("recalled {recalled} of {held} {label}: {workload}") }
  }

  Console.print("{workload}: {spent.micros() * 1000 / pieces} ns for each piece")
}

fn main() {
  var rng = random.new(1)
  for place in Place.all {
    for demand in Demand.all {
      ids = Numbering.all[rng.below(3)]
      labeling = Labeling.all[rng.below(3)]
      labels = [3, 10, 1000, lots_held / 4][rng.below(4)]
      run(Workload { place, demand, ids, labeling, labels }, rng.below(1 << 32))
    }
  }
}
