// A count for each of some keys, kept in the order of the keys. A count of 0 takes no memory.
//
// sorted.SortedMap would do, but it has a panic that no claim can rule out or make an exception
// for, so no call on a queue could then be proved not to panic.

pub type Pair = (Int, Int)

data Entry { key: Pair, count: Int } where count > 0

// The entries are in blocks, so that adding or removing one only shifts the rest of its block.
pub type Tally { blocks: List<List<Entry>> }

const largest_block = 256
const smallest_block = largest_block / 4  // The last block may be smaller.

pub fn Tally.new() -> Tally { Tally { blocks: [] } }

// Adds to a key's count. The amount may be negative, but the count can't go below 0.
pub fn Tally.add(edit self, key: Pair, amount: Int) {
  if @blocks.is_empty() { return @blocks.push([Entry { key, count: amount }]) }

  (block, at) = @place_after(key)
  edit entries = @blocks[block]
  if at == 0 or entries[at - 1].key != key {
    entries.insert(at, Entry { key, count: amount })
  } else if entries[at - 1].count + amount == 0 {
    entries.remove(at - 1)
  } else {
    entries[at - 1].count += amount
  }

  @resize(block)
}

// Returns the last key up to and including `key`, and the first one after it.
pub fn Tally.keys_around(self, key: Pair) -> (Pair?, Pair?) {
  if @blocks.is_empty() { return (none, none) }

  (block, at) = @place_after(key)
  after = @blocks[block].get(at) else @blocks.get(block + 1)?.first()
  (@blocks[block].get(at - 1)?.key, after?.key)
}

// Returns the block that a key belongs in, and how many of its entries aren't after that key.
fn Tally.place_after(self, key: Pair) -> (Int, Int) {
  block = max(@blocks.partition_point(entries => entries[0].key <= key) - 1, 0)
  (block, @blocks[block].partition_point(entry => entry.key <= key))
}

// Merges a block with the next if it has become too small, and splits it if it's too large.
fn Tally.resize(edit self, block: Int) {
  if @blocks[block].is_empty() {
    _ = @remove_block(block)
    return
  }

  if @blocks[block].size < smallest_block and block + 1 < @blocks.size {
    next = @remove_block(block + 1)
    @blocks[block].append(next)
  }

  size = @blocks[block].size
  if size > largest_block {
    rest = @blocks[block].split_off(size / 2)
    @blocks[block].shrink_to_fit()
    @blocks.insert(block + 1, rest)
  }
}

fn Tally.remove_block(edit self, block: Int) -> List<Entry> {
  removed = @blocks.remove(block)
  if @blocks.size.is_power_of_two() { @blocks.shrink_to_fit() }
  removed
}
