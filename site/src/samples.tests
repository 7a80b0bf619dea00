// Runs the page's own code to make something for a test to check. A plain model mustn't get its
// answers from here.
import ./curve { Curves }
import ./letters { moves_for }
import ./order { Order }
import ./paint { coats_of }
import ./play { Play }
import ./reader { Painted }

pub fn played(order: Order, letters: Str) -> Play {
  var play = Play(order)
  for move in moves_for(letters) { expect play.make(move) }

  play
}

// The ropes' edges, as the page would paint them.
pub fn paths_of(curves: Curves) -> List<Painted> {
  coats_of(curves).map(coat => Painted { rope: Int(coat.line), path: coat.edge })
}
