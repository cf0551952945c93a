// Why a call on a queue may be refused, and how each reason is printed.

part of lots

// The `amount` units at position `at` aren't all among the `quantity` that the queue holds.
pub data OutOfRange { at: Int, amount: Int, quantity: Int }

// A piece or a move of `amount` units is more than the queue has `room` for.
pub data NoRoom { amount: Int, room: Int }

// The `amount` that was asked for is negative, or more than is `held` of the selection.
pub data Shortage { amount: Int, held: Int }

// The `capacity` that was asked for is negative, or less than the `quantity` that the queue holds.
pub data BadCapacity { capacity: Int, quantity: Int }

OutOfRange is Shown {
  fn text(self) -> Text {
    "position {@at} and amount {@amount} are out of range for a queue that holds {@quantity}"
  }
}

NoRoom is Shown {
  fn text(self) -> Text {
    "a piece of {@amount} doesn't fit in the room that's left, {@room}"
  }
}

Shortage is Shown {
  fn text(self) -> Text { "can't pick {@amount} from a selection that holds {@held}" }
}

BadCapacity is Shown {
  fn text(self) -> Text {
    "can't set a capacity of {@capacity} on a queue that holds {@quantity}"
  }
}
