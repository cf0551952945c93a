// A count for each of some keys, kept in the order of the keys. A count of 0 takes no memory.
//
// sorted.SortedMap would do, but it has a panic that no claim can rule out or make an exception
// for, so no call on a queue could then be proved not to panic.

pub type Pair = (Int, Int)

data Entry { key: Pair, count: Int } where count > 0

// The entries are in blocks, so that adding or removing one only shifts the rest of its block.
pub type Tally { blocks: List<List<Entry>> }

const largest_block = 256
const smallest_block = largest_block / 4  // The last block may be smaller.

pub fn Tally.new() -> Tally {
  claim result.is_valid() and every key: Pair { result.count(key) == 0 }

  Tally { blocks: [] }
}

// Adds to a key's count. The amount may be negative, but the count can't go below 0.
pub fn Tally.add(edit self, key: Pair, amount: Int) {
  proved require @is_valid(), amount != 0, 0 <= @count(key) + amount <= Int.max_value()
  claim @is_valid()
  claim every other: Pair {
    @count(other) == (old self).count(other) + if other == key { amount } else { 0 }
  }

  if @blocks.is_empty() { return @blocks.push([Entry { key, count: amount }]) }

  (block, at) = @place_after(key)
  spec place = flat(@blocks[..block]).size + at
  spec before = @entries()
  proof entries_around(@blocks, block)
  proof count_is_found(before, key, place)
  prove at == 0 or before[place - 1] == @blocks[block][at - 1]
  edit entries = @blocks[block]
  if at == 0 or entries[at - 1].key != key {
    entries.insert(at, Entry { key, count: amount })
  } else if entries[at - 1].count + amount == 0 {
    entries.remove(at - 1)
  } else {
    entries[at - 1].count += amount
  }

  proof entries_around(@blocks, block)
  prove @blocks[..block] == (old @blocks)[..block]
    and @blocks[block + 1..] == (old @blocks)[block + 1..]
  prove @entries()
    == if at == 0 or before[place - 1].key != key {
      before[..place] + [Entry { key, count: amount }] + before[place..]
    } else if before[place - 1].count + amount == 0 {
      before[..place - 1] + before[place..]
    } else {
      before.with_item_at(place - 1, Entry { key, count: before[place - 1].count + amount })
    }

  @resize(block)
}

// Returns the last key up to and including `key`, and the first one after it.
pub fn Tally.keys_around(self, key: Pair) -> (Pair?, Pair?) {
  proved require @is_valid()
  claim if result.0 is some(before) { before <= key and @count(before) > 0 }
  claim if result.1 is some(after) { key < after and @count(after) > 0 }
  claim every other: Pair {
    @count(other) == 0
      or (result.0 is some(before) and other <= before)
      or (result.1 is some(after) and after <= other)
  }

  if @blocks.is_empty() { return (none, none) }

  (block, at) = @place_after(key)
  spec place = flat(@blocks[..block]).size + at
  proof entries_around(@blocks, block)
  proof {
    if block + 1 < @blocks.size { entries_around(@blocks, block + 1) }
  }

  after = @blocks[block].get(at) else @blocks.get(block + 1)?.first()
  prove after == @entries().get(place)
  (@blocks[block].get(at - 1)?.key, after?.key)
}

// Returns the block that a key belongs in, and how many of its entries aren't after that key.
fn Tally.place_after(self, key: Pair) -> (Int, Int) {
  proved require @is_valid(), @blocks.size > 0
  claim 0 <= result.0 < @blocks.size and 0 <= result.1 <= @blocks[result.0].size
  claim result.0 == 0 or result.1 > 0
  claim divides_at(@entries(), key, flat(@blocks[..result.0]).size + result.1)

  prove every j in 0..@blocks.size {
    every i in 0..j { @blocks[i][0].key < @blocks[j][0].key }
  } by {
    blocks_are_in_order(@blocks, i, j)
  }

  block = max(@blocks.partition_point(entries => entries[0].key <= key) - 1, 0)
  proof entries_around(@blocks, block)
  proof {
    if block + 1 < @blocks.size { entries_around(@blocks, block + 1) }
  }

  prove is_ascending(@blocks[block])
  (block, @blocks[block].partition_point(entry => entry.key <= key))
}

// Merges a block with the next if it has become too small, and splits it if it's too large.
fn Tally.resize(edit self, block: Int) {
  proved require 0 <= block < @blocks.size
  proved require every i, entries in @blocks { i == block or entries.size > 0 }
  claim @entries() == (old self).entries() and every entries in @blocks { entries.size > 0 }

  spec earlier = @blocks[..block]
  proof entries_around(@blocks, block)
  if @blocks[block].is_empty() {
    _ = @remove_block(block)
    return
  }

  if @blocks[block].size < smallest_block and block + 1 < @blocks.size {
    proof entries_around(@blocks, block + 1)
    next = @remove_block(block + 1)
    @blocks[block].append(next)
    proof entries_around(@blocks, block)
  }

  prove @entries() == (old self).entries()
  spec later = @blocks[block + 1..]
  size = @blocks[block].size
  if size > largest_block {
    rest = @blocks[block].split_off(size / 2)
    @blocks[block].shrink_to_fit()
    @blocks.insert(block + 1, rest)
    prove @blocks == earlier + [@blocks[block], @blocks[block + 1]] + later
  }
}

fn Tally.remove_block(edit self, block: Int) -> List<Entry> {
  proved require 0 <= block < @blocks.size

  removed = @blocks.remove(block)
  if @blocks.size.is_power_of_two() { @blocks.shrink_to_fit() }
  removed
}

// The rest is only for the claims, and isn't compiled.

pub spec fn Tally.count(self, key: Pair) -> Int { count_in(@entries(), key) }

pub spec fn Tally.is_valid(self) -> Bool {
  is_ascending(@entries()) and every entries in @blocks { entries.size > 0 }
}

spec fn Tally.entries(self) -> [Entry] { flat(@blocks) }

spec fn flat(blocks: [List<Entry>]) -> [Entry] { blocks.flat_map(entries => entries) }

spec fn count_in(entries: [Entry], key: Pair) -> Int {
  entries.sum(entry => if entry.key == key { entry.count } else { 0 })
}

spec fn is_ascending(entries: [Entry]) -> Bool {
  every j in 0..entries.size {
    every i in 0..j { entries[i].key < entries[j].key }
  }
}

// Whether the entries from `place` on are just those that come after the key.
spec fn divides_at(entries: [Entry], key: Pair, place: Int) -> Bool {
  0 <= place <= entries.size and every i, entry in entries { (i < place) == (entry.key <= key) }
}

proof fn count_is_found(entries: [Entry], key: Pair, place: Int) {
  require is_ascending(entries), divides_at(entries, key, place)

  claim count_in(entries, key)
    == if place > 0 and entries[place - 1].key == key { entries[place - 1].count } else { 0 }
}

proof fn entries_around(blocks: [List<Entry>], block: Int) {
  require 0 <= block < blocks.size

  claim flat(blocks[..block + 1]) == flat(blocks[..block]) + blocks[block]
  claim flat(blocks) == flat(blocks[..block]) + blocks[block] + flat(blocks[block + 1..])
  claim every i, entry in blocks[block] { flat(blocks)[flat(blocks[..block]).size + i] == entry }
}

proof fn blocks_are_in_order(blocks: [List<Entry>], i: Int, j: Int) {
  require 0 <= i < j < blocks.size,
    is_ascending(flat(blocks)),
    blocks[i].size > 0,
    blocks[j].size > 0

  claim blocks[i][0].key < blocks[j][0].key
}
