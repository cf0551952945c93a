// How many units of each id, and of each label, a queue holds in each bin.

import xxh
import ./bins { Bin, Span }
import ./pieces { Lot }
import ./selections { Selection }
import ./tally { Tally }

// A key is an id or a label's hash, and then a bin.
pub type Index { ids: Tally, labels: Tally }

pub fn Index.new() -> Index { Index { ids: Tally(), labels: Tally() } }

// Counts `amount` more units of a lot in a bin, or fewer if it's negative.
pub fn Index.add(edit self, lot: Lot, bin: Bin, amount: Int) {
  @ids.add((lot.id, bin), amount)
  @labels.add((hash_of(lot.label), bin), amount)
}

// A selection has nothing in the bins between `before` and `after`. Each of those is a bin that it
// may be in, or is out of range. A search keeps the last gap that it looked up.
pub data Gap { before: Int = Int.min_value(), after: Int = Int.min_value() }

// Returns false if no bin in the span holds any of the selection. A search needs the fewest lookups
// if `near` is the end of the span that it comes to first.
pub fn Index.may_hold(self, selection: Selection, span: Span, near: Bin, edit gap: Gap) -> Bool {
  if span.high < gap.before or span.low > gap.after {
    gap = match selection {
      :everything => return true
      :label(label) => gap_around(@labels, hash_of(label), near)
      :id(id) => gap_around(@ids, id, near)
    }
  }

  span.low <= gap.before or span.high >= gap.after
}

fn gap_around(counts: Tally, code: Int, bin: Bin) -> Gap {
  (before, after) = counts.keys_around((code, bin))
  Gap {
    before: if before is some(key) and key.0 == code { key.1 } else { Int.min_value() },
    after: if after is some(key) and key.0 == code { key.1 } else { Int.max_value() },
  }
}

// A hash saves keeping a copy of the label for each bin. If two labels have the same one, a search
// just looks in some bins for nothing.
fn hash_of(label: Str) -> Int { Int.wrap(xxh.xxh64(label)) }
