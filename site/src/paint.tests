import ./film { film_of }
import ./fraction { Move }
import ./layout { Layout }
import ./letters { crowded_with }
import ./reader { read_picture }
import ./reel { Reel }
import ./samples { paths_of }
import ./tangle { Tangle }

fn check_each_picture(moves: [Move]) {
  var tangle = Tangle(), layout = Layout()
  for move in moves {
    layout = film_of(move, tangle, layout).last() else panic("a film is empty")
    tangle.make(move)
    reading = read_picture(paths_of(Curves.of(layout)))
    expect reading.crossings == tangle.crossings.size
    expect reading.has_fraction(tangle.fraction.top, tangle.fraction.bottom)
  }
}

test "the fraction can be read back from the painted crossings" (moves: [Move; 10]) {
  set_time_limit(120s)
  check_each_picture(moves)
}

test "it can still be read back from the most crowded pictures" {
  set_time_limit(120s)
  check_each_picture(crowded_with(each("TTTR", "TRRR")))
}

// The reader goes by the edges, so the colored rope has to be where they are.
test "the color covers each stretch of edge, and at most one step more at each end" {
  for coat in coats_of(Curves.of(Reel([:twist, :twist, :rotate, :twist, :twist]).frame())) {
    (edges, ropes) = (coat.edge.split('M').list(), coat.rope.split('M').list())
    expect edges.size == ropes.size
    for i, edge in edges {
      expect ropes[i].contains(edge)
        and ropes[i].words().list().size <= edge.words().list().size + 2
    }
  }
}
