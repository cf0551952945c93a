// Which of a queue's pieces a call is about.

import ./pieces { Lot }

// An id selects every lot that has it, even lots that differ otherwise.
pub type Selection = everything | label(Text) | id(Int)

pub fn Selection.has(self, lot: Lot) -> Bool {
  match self {
    :everything => true
    :label(label) => lot.label == label
    :id(id) => lot.id == id
  }
}
