// Turns curves into SVG paths. They're cut into layers by height and painted from the ground up,
// so that a rope which passes over another hides it.
import ./curve { Curves, Spot, smoothed }
import ./point { Point }
import ./tangle { Line }

// All of one rope that lies in one layer.
pub data Coat {
  layer: Int,
  line: Line,
  // This is the dark edge, which sets the rope apart from whatever is under it.
  edge: Text = "",
  // This goes a step further than the edge at each end, to hide the seam between two layers.
  rope: Text = "",
  // These are the slanting marks that make it look twisted.
  twine: Text = "",
}

// The coats are in the order that they have to be painted.
pub fn coats_of(curves: Curves) -> List<Coat> {
  var coats = Map<(Int, Line), Coat>()
  for line in Line.all {
    spots = smoothed(curves.ropes[Int(line)], 0.7 * curves.thickness)
    layers = spots.map(spot => (2.0 * spot.height / curves.thickness).floor().to_int_clamped())
    var start = 0
    for end in 1..spots.size {
      layer = layers[start]
      if layers[end] == layer and end < spots.size - 1 { continue }
      coats.get_or_insert((layer, line), Coat { layer, line })
        .add(spots, start, end, curves.thickness)
      start = end
    }
  }

  coats.values().sorted_by(coat => coat.layer)
}

fn Coat.add(edit self, spots: [Spot], start: Int, end: Int, thickness: F64) {
  covered = spots[max(start - 1, 0)..min(end + 2, spots.size)]
  @edge.add(path_through(spots[start..end + 1]))
  @rope.add(path_through(covered))
  for i in 1..covered.size {
    along = (covered[i].at - covered[i - 1].at).limited_to(thickness)
    across = Point { x: -along.y, y: along.x } * 0.55
    @twine.add("M{written(covered[i - 1].at + across)} {written(covered[i].at - across)}")
  }
}

fn path_through(spots: [Spot]) -> Text { "M" + spots.map(spot => written(spot.at)).join(" ") }

pub fn written(point: Point) -> Text { "{point.x.to_fixed(1)},{point.y.to_fixed(1)}" }
