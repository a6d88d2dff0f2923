// Finds the shapes that are drawn round other letters, as a box is round a name.
import ./geometry { Bounds, Point, bounds_of, distance_to_line }

// A border is this share of its own height clear of some letter in it. So a stroke that was split
// from the middle of a letter doesn't make a border of the rest.
const least_clearance = 0.06

// For each letter, the smallest border that it's in. A letter is given as points along its lines.
pub fn borders_round(letters: [List<Point>]) -> List<Int?> {
  claim result.size == letters.size

  boxes = letters.map(points => bounds_of(points))
  everyone = List.filled_by(letters.size, i => i)
  around = boxes.map(inner => everyone.filter(i => goes_round(letters[i], boxes[i], inner)))
  borders = everyone.filter(i => everyone.any(inner => {
    around[inner].has(i)
      and boxes[i].union(boxes[inner]) == boxes[i]
      and is_clear_of(letters[inner], letters[i], least_clearance * boxes[i].height())
  }))

  around.map(found => found.filter(i => borders.has(i)).min_by(i => boxes[i].width()))
}

// It's larger both ways, and has ink in all eight directions from the other's middle. So it needn't
// be quite closed.
fn goes_round(points: [Point], box: Bounds, inner: Bounds) -> Bool {
  middle = inner.middle()
  if box.width() <= inner.width()
      or box.height() <= inner.height()
      or box.distance_to(middle) > 0.0 {
    return false
  }

  ways = points.map(point => point - middle)
  Set.of(ways.map(way => (way.x > 0.0, way.y > 0.0, way.x.abs() > way.y.abs()))).size == 8
}

fn is_clear_of(inner: [Point], outer: [Point], clearance: F64) -> Bool {
  box = bounds_of(inner)
  outer.all(
    point => box.distance_to(point) > clearance or distance_to_line(point, inner) > clearance
  )
}
