import random

fn Tally.expect_counts(self, model: Map<Pair, Int>) {
  expected = model.map((key, count) => Entry { key, count }).sorted_by(entry => entry.key)
  expect @blocks.flat_map(entries => entries) == expected
  for at, entries in @blocks {
    least = if at == @blocks.size - 1 { 1 } else { smallest_block }
    expect least <= entries.size <= largest_block
  }
}

test "a key is there only while its count is above 0" {
  var tally = Tally()
  expect tally.keys_around((1, 5)) == (none, none)
  tally.add((1, 5), 3)
  tally.add((2, -9), 1)
  tally.add((1, 5), -2)
  expect tally.keys_around((1, 4)) == (none, some((1, 5)))
  expect tally.keys_around((1, 5)) == (some((1, 5)), some((2, -9)))
  expect tally.keys_around((2, 0)) == (some((2, -9)), none)
  tally.add((1, 5), -1)
  expect tally.keys_around((1, 5)) == (none, some((2, -9)))
}

type Order = rising | falling | shuffled

fn Order.arrange(self, edit keys: List<Pair>, edit rng: random.Rng) {
  if self == :shuffled { rng.shuffle(edit keys) } else { keys.sort() }
  if self == :falling { keys.reverse() }
}

test "a tally agrees with a map, and its blocks follow its size, as it fills and empties" {
  var rng = random.new(1), tally = Tally(), model = Map<Pair, Int>()
  var keys = List.filled_by(2000, _ => (rng.below(3), rng.below(1000)))
  each(Order.all).arrange(edit keys, edit rng)
  for turn, key in keys {
    tally.add(key, 1)
    model.increment(key)
    if turn % 100 == 0 { tally.expect_counts(model) }
  }

  held = model.keys().sorted()
  for at, key in held {
    expect tally.keys_around(key) == (some(key), held.get(at + 1))
    expect tally.keys_around((key.0, key.1 - 1)) == (held.get(at - 1), some(key))
  }

  each(Order.all).arrange(edit keys, edit rng)
  for turn, key in keys {
    tally.add(key, -1)
    model[key] -= 1
    if model[key] == 0 { model.swap_remove(key) }
    if turn % 100 == 0 { tally.expect_counts(model) }
  }

  expect tally.blocks.is_empty()
}
