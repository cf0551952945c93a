// How many units of each id, and of each label, a queue holds in each bin.

import xxh
import ./bins { Bin, Span }
import ./pieces { Lot }
import ./selections { Selection }
import ./tally { Pair, Tally }

// A key is an id or a label's hash, and then a bin.
pub type Index { ids: Tally, labels: Tally }

pub fn Index.new() -> Index {
  claim result.is_valid() and result.counts_exactly([])

  Index { ids: Tally(), labels: Tally() }
}

// Counts `amount` more units of a lot in a bin, or fewer if it's negative.
pub fn Index.add(edit self, lot: Lot, bin: Bin, amount: Int) {
  spec slot = Slot { lot, bin }

  proved require @is_valid(), amount != 0
  proved require every mark: Mark {
    if mark.is_on(slot) { 0 <= @count(mark) + amount <= Int.max_value() }
  }

  claim @is_valid()
  claim every mark: Mark {
    @count(mark) == (old self).count(mark) + if mark.is_on(slot) { amount } else { 0 }
  }

  prove Mark.id((lot.id, bin)).is_on(slot) and Mark.label((hash_of(lot.label), bin)).is_on(slot)
  @ids.add((lot.id, bin), amount)
  @labels.add((hash_of(lot.label), bin), amount)
}

// A selection has nothing in the bins between `before` and `after`. Each of those is a bin that it
// may be in, or is out of range. A search keeps the last gap that it looked up.
pub data Gap { before: Int = Int.min_value(), after: Int = Int.min_value() }

// Returns false if no bin in the span holds any of the selection. A search needs the fewest lookups
// if `near` is the end of the span that it comes to first.
pub fn Index.may_hold(self, selection: Selection, span: Span, near: Bin, edit gap: Gap) -> Bool {
  proved require @is_valid(), @has_gap(selection, gap)
  claim @has_gap(selection, gap)
  claim result or (gap.before < span.low and span.high < gap.after)

  if span.high < gap.before or span.low > gap.after {
    gap = match selection {
      :everything => return true
      :label(label) => gap_around(@labels, hash_of(label), near)
      :id(id) => gap_around(@ids, id, near)
    }
  }

  span.low <= gap.before or span.high >= gap.after
}

fn gap_around(counts: Tally, code: Int, bin: Bin) -> Gap {
  proved require counts.is_valid()
  claim every other: Bin {
    if result.before < other < result.after { counts.count((code, other)) == 0 }
  }

  (before, after) = counts.keys_around((code, bin))
  Gap {
    before: if before is some(key) and key.0 == code { key.1 } else { Int.min_value() },
    after: if after is some(key) and key.0 == code { key.1 } else { Int.max_value() },
  }
}

// A hash saves keeping a copy of the label for each bin. If two labels have the same one, a search
// just looks in some bins for nothing.
fn hash_of(label: Str) -> Int {
  claim never panics
  claim terminates

  Int.wrap(xxh.xxh64(label))
}

// The rest is only for the claims, and isn't compiled.

// One unit, as the index sees it.
pub data Slot { lot: Lot, bin: Bin }

// Something that the index has a count of.
pub type Mark = id(Pair) | label(Pair)

pub spec fn Mark.is_on(self, slot: Slot) -> Bool {
  match self {
    :id(key) => key.0 == slot.lot.id and key.1 == slot.bin
    :label(key) => key.0 == hash_of(slot.lot.label) and key.1 == slot.bin
  }
}

pub spec fn Mark.count_in(self, slots: [Slot]) -> Int { slots.count(slot => @is_on(slot)) }

pub spec fn Index.count(self, mark: Mark) -> Int {
  match mark {
    :id(key) => @ids.count(key)
    :label(key) => @labels.count(key)
  }
}

pub spec fn Index.is_valid(self) -> Bool { @ids.is_valid() and @labels.is_valid() }

// This is what holds of a whole stock. It counts just these units, and so has nothing left over
// from any others.
pub spec fn Index.counts_exactly(self, slots: [Slot]) -> Bool {
  every mark: Mark { @count(mark) == mark.count_in(slots) }
}

// This is what moving a subtree to other bins needs. It counts these units among others, and could
// count them in any other bins too.
pub spec fn Index.counts_at_least(self, slots: [Slot]) -> Bool {
  every mark: Mark {
    0 <= @count(mark) - mark.count_in(slots) <= Int.max_value() - slots.size
  }
}

// Whether it's what the `earlier` index becomes when units change bins, from `before` to `after`.
pub spec fn Index.is_updated_from(self, earlier: Index, before: [Slot], after: [Slot]) -> Bool {
  after.size == before.size and every mark: Mark {
    @count(mark) - mark.count_in(after) == earlier.count(mark) - mark.count_in(before)
  }
}

// This is what a search needs. None of these units is missing, whatever the counts are.
pub spec fn Index.has_entries_for(self, slots: [Slot]) -> Bool {
  every slot in slots { @has_entry_for(slot) }
}

// Whether this unit's bin is listed under both its id and its label.
pub spec fn Index.has_entry_for(self, slot: Slot) -> Bool {
  @count(:id((slot.lot.id, slot.bin))) > 0
    and @count(:label((hash_of(slot.lot.label), slot.bin))) > 0
}

// Whether no bin in the gap is listed for any lot that's in the selection.
pub spec fn Index.has_gap(self, selection: Selection, gap: Gap) -> Bool {
  every slot: Slot {
    not (@has_entry_for(slot) and selection.matches(slot.lot) and gap.before < slot.bin < gap.after)
  }
}

pub proof fn exact_counts_have_entries(index: Index, slots: [Slot]) {
  require index.counts_exactly(slots)

  claim index.has_entries_for(slots)
}
