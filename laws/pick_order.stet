// A pick takes its selection in order from one end. The law comes first, and then its lemmas.

part of proved

// A pick takes only matching units, never leaves one that's nearer its end than one that it took,
// and doesn't touch any others.
pub fn pick_takes_the_nearest(
  edit queue: Queue,
  selection: Selection,
  amount: Int,
  from: End,
) -> List<Piece> {
  spec before = (old queue).units()

  claim if succeeds {
    selection.among(before) == match from {
      :front => units_of(result) + selection.among(queue.units())
      :back => selection.among(queue.units()) + units_of(result)
    }
  }

  claim selection.others(queue.units()) == selection.others(before)

  picked = queue.pick(selection, amount, from)
  proof picks_divide(selection, from, before, units_of(picked), queue.units())
  picked
}

// Whatever depth a pick went to, it cuts its selection in two, and leaves the other units alone.
proof fn picks_divide(
  selection: Selection,
  from: End,
  before: [Unit],
  taken: [Unit],
  left: [Unit],
) {
  require is_pick(selection, from, before, taken, left)

  claim selection.among(before) == from.adding(taken, selection.among(left))
  claim selection.others(before) == selection.others(left)

  prove every depth in 0..=before.size {
    reached = from.nearest(before, depth)
    if taken == selection.among(reached)
        and left == from.adding(selection.others(reached), from.beyond(before, depth)) {
      selection.among(before) == from.adding(taken, selection.among(left))
        and selection.others(before) == selection.others(left)
    }
  } by {
    passing_over_keeps_order(
      selection,
      from,
      from.nearest(before, depth),
      from.beyond(before, depth),
    )
  }
}

proof fn passing_over_keeps_order(selection: Selection, from: End, reached: [Unit], rest: [Unit]) {
  spec before = from.adding(reached, rest)
  spec left = from.adding(selection.others(reached), rest)

  claim selection.among(before) == from.adding(selection.among(reached), selection.among(left))
  claim selection.others(before) == selection.others(left)

  prove selection.among(selection.others(reached)) == []
  prove selection.others(selection.others(reached)) == selection.others(reached)
}
