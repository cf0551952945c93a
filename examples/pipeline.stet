// Pumps fuel through a full pipeline, taps some off halfway, and bills for what comes out.

import lots { Lot, Piece, Queue, sum_shares }

fn print_pieces(title: Str, pieces: [Piece]) {
  Console.print("{title}: {sum_shares(pieces, "cents")} cents")
  for piece in pieces {
    Console.print("  {piece}, {piece.quantity()} liters, {piece.share("cents")} cents")
  }
}

fn main() {
  var line = Queue(capacity: 1000)
  line.push_back(Lot(1, "diesel", 600, [("cents", 90_001)]).whole())
  line.push_back(Lot(2, "petrol", 400, [("cents", 70_000)]).whole())
  print_pieces("In the line", line.pieces())

  // The line is full, so pumping in at the back forces as much out of the front.
  kerosene = Lot(3, "kerosene", 250, [("cents", 33_333)]).whole()
  print_pieces("Delivered", line.push_back_displacing(kerosene))

  // This tap is 300 liters from the front, and the draw crosses from one lot to the next.
  sample = line.draw(300, 70)
  print_pieces("Tapped", sample)
  print_pieces("In the line", line.pieces())

  // Each piece rejoins the rest of its lot when it's put back.
  for piece in reverse sample { line.insert(300, piece) }
  print_pieces("With the sample put back", line.pieces())
}
