// The portion that a move asks for, and how its source supplies or refuses it.

part of lots

// What a move takes from its source: whatever the call of that name would, given these arguments.
pub type Portion = pick(selection: Selection, amount: Int, from: End) | draw(at: Int, amount: Int)

fn Portion.amount(self) -> Int {
  // The claims of `move` call this too, so they wouldn't notice a slip in it.
  claim if self is :pick(_, amount, _) { result == amount }
  claim if self is :draw(_, amount) { result == amount }

  match self {
    :pick(_, amount, _) | :draw(_, amount) => amount
  }
}

fn Queue.remove_portion(edit self, portion: Portion) -> List<Piece> fails Shortage | OutOfRange {
  match portion {
    :pick(selection, amount, from) => @pick(selection, amount, from)
    :draw(at, amount) => @draw(at, amount)
  }
}

// Fails just as `remove_portion` would.
fn Queue.check_portion(self, portion: Portion) fails Shortage | OutOfRange {
  match portion {
    :pick(selection, amount, from) => _ = @pick_depth(selection, amount, from)
    :draw(at, amount) => @check_range(at, amount)
  }
}

// The rest is only for the claims about moves, and isn't compiled.

// Whether a queue of these units can supply the portion.
pub spec fn Portion.is_within(self, units: [Unit]) -> Bool {
  match self {
    :pick(selection, amount, _) => 0 <= amount <= selection.among(units).size
    :draw(at, amount) => 0 <= at <= at + amount <= units.size
  }
}

// Whether just this portion was `taken`, and all else was `left`.
pub spec fn Portion.divides(self, before: [Unit], taken: [Unit], left: [Unit]) -> Bool {
  if not @is_within(before) { return false }
  match self {
    :pick(selection, amount, from) =>
      taken.size == amount and is_pick(selection, from, before, taken, left)
    :draw(at, amount) =>
      taken == before[at..at + amount] and left == before[..at] + before[at + amount..]
  }
}

pub spec fn Portion.is_short(self, units: [Unit], refusal: Shortage) -> Bool {
  not @is_within(units)
    and self is :pick(selection, amount, _)
    and refusal.amount == amount
    and refusal.held == selection.among(units).size
}

pub spec fn Portion.is_out_of_range(self, units: [Unit], refusal: OutOfRange) -> Bool {
  not @is_within(units)
    and self is :draw(at, amount)
    and refusal.at == at
    and refusal.amount == amount
    and refusal.quantity == units.size
}
