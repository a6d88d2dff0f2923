// Chooses how thick the color guide's dark line is round each loop, so that it hides no hole.
import ./geometry { Point, bounds_of }
import ./outline { Loop }

// Some of a letter's loops, and the width of their line.
pub data Inking { width: F64, loops: List<Loop> }

// A loop's line is `usual`, unless that would reach more than halfway to the middle of a hole.
pub fn inkings_of(outlines: [List<Loop>], usual: F64) -> List<List<Inking>> {
  claim result.size == outlines.size

  holes = outlines.flatten()
    .filter(it => it.area() < 0.0)
    .map(edge => Hole { edge, middle: middle_of(edge.as_saved()) })

  outlines.map(outline => {
    var inkings = List<Inking>()
    for edge in outline {
      width = width_along(edge, holes, usual)
      if edit inkings.first_where(it => it.width == width) is some(inking) {
        inking.loops.push(edge)
      } else {
        inkings.push(Inking { width, loops: [edge] })
      }
    }

    inkings
  })
}

// `middle` has the points that must stay clear.
data Hole { edge: Loop, middle: List<Point> }

fn width_along(edge: Loop, holes: [Hole], usual: F64) -> F64 {
  (reach, saved) = (bounds_of(edge.points).grown(usual), edge.as_saved())
  var width = usual
  for hole in holes {
    if not reach.meets(bounds_of(hole.edge.points)) { continue }

    // What's drawn in a hole, as a name is in its border, is meant to be there.
    if edge != hole.edge and edge.points.any(point => encloses(hole.edge, point)) { continue }
    for point in hole.middle { width = min(width, distance_to(saved, point)) }
  }

  width
}

// A chain of points across three fifths of a hole's width, and another down as much of its height.
fn middle_of(hole: Loop) -> List<Point> {
  chain_down(hole) + chain_down(Loop { points: hole.points.map(flipped) }).map(flipped)
}

fn flipped(point: Point) -> Point { Point { x: point.y, y: point.x } }

// At each of several levels, the point that's furthest in.
fn chain_down(hole: Loop) -> List<Point> {
  box = bounds_of(hole.points)
  List.filled_by(13, i => box.top + box.height() * (0.2 + 0.05 * F64(i))).filter_map(y => {
    stretches = crossings(hole, y).sorted().chunks(2)
    middles = stretches.map(ends => Point { x: (ends[0] + ends[1]) / 2.0, y })
    middles.max_by(point => distance_to(hole, point))
  })
}

// Where a loop crosses a level line, which it does an even number of times.
fn crossings(edge: Loop, y: F64) -> List<F64> {
  var found = List<F64>(), from = edge.points[edge.points.size - 1]
  for to in edge.points {
    if (from.y > y) != (to.y > y) {
      found.push(from.toward(to, (y - from.y) / (to.y - from.y)).x)
    }

    from = to
  }

  found
}

fn encloses(edge: Loop, point: Point) -> Bool {
  crossings(edge, point.y).count(x => x > point.x) % 2 == 1
}

fn distance_to(edge: Loop, point: Point) -> F64 {
  var least = F64.infinity(), from = edge.points[edge.points.size - 1]
  for to in edge.points {
    along = (point - from).dot((to - from).unit()).clamp(0.0, from.distance_to(to))
    least = min(least, point.distance_to(from + (to - from).unit() * along))
    from = to
  }

  least
}
