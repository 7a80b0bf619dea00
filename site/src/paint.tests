import ./film { film_of }
import ./fraction { Move }
import ./layout { Layout }
import ./reader { Painted, Reading, read_picture }
import ./reel { Reel }
import ./tangle { Tangle }

fn reading_of(layout: Layout) -> Reading {
  read_picture(coats_of(Curves.of(layout))
    .map(coat => Painted { rope: Int(coat.line), path: coat.edge }))
}

fn check_each_picture(moves: [Move]) {
  var tangle = Tangle(), layout = Layout()
  for move in moves {
    layout = film_of(move, tangle, layout).last() else panic("a film is empty")
    tangle.make(move)
    reading = reading_of(layout)
    expect reading.crossings == tangle.crossings.size
    expect reading.has_fraction(tangle.fraction.top, tangle.fraction.bottom)
  }
}

test "the fraction can be read back from the painted crossings" (moves: [Move; 10]) {
  set_time_limit(120s)
  check_each_picture(moves)
}

test "it can still be read back from the most crowded pictures" {
  set_time_limit(120s)
  pattern: List<Move> = each([:twist, :twist, :twist, :rotate], [:twist, :rotate, :rotate, :rotate])
  repeats = 30 / pattern.count(move => move == :twist)
  check_each_picture(List.filled(repeats, pattern).flat_map(moves => moves))
}

// The reader goes by the edges, so the colored rope has to be where they are.
test "the color covers each stretch of edge, and at most one step more at each end" {
  for coat in coats_of(Curves.of(Reel([:twist, :twist, :rotate, :twist, :twist]).frame())) {
    (edges, ropes) = (coat.edge.split('M').list(), coat.rope.split('M').list())
    expect edges.size == ropes.size
    for i, edge in edges {
      expect ropes[i].contains(edge)
        and ropes[i].words().list().size <= edge.words().list().size + 2
    }
  }
}
