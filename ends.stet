// The two ends of a queue.

import ./pieces { Unit }

pub type End = front | back

// The rest is only for the claims, and isn't compiled.

// The `count` units that are nearest this end, from front to back.
pub spec fn End.nearest(self, units: [Unit], count: Int) -> [Unit] {
  require 0 <= count <= units.size

  if self == :front { units[..count] } else { units[units.size - count..] }
}

// All but the `count` units that are nearest this end.
pub spec fn End.beyond(self, units: [Unit], count: Int) -> [Unit] {
  require 0 <= count <= units.size

  if self == :front { units[count..] } else { units[..units.size - count] }
}

// The `units`, with a `block` added at this end.
pub spec fn End.adding(self, block: [Unit], units: [Unit]) -> [Unit] {
  if self == :front { block + units } else { units + block }
}
