// Plain strokes for tests to write with.
import ../geometry { Point }
import ../lettering { strokes_of }
import ../stroke { Spot, Stroke }

// Upright strokes, side by side.
pub fn stems(places: [Int], top: Int, bottom: Int) -> List<Stroke> {
  places.flat_map(x => strokes_of("M {x} {top} L {x} {bottom}"))
}

pub fn ring(x: F64, y: F64, radius: F64) -> Stroke {
  Stroke {
    spots: List.filled_by(49, i => {
      angle = (7.5 * F64(i)).to_radians()
      Spot.nearest(Point { x: x + radius * angle.sin(), y: y - radius * angle.cos() })
    }),
  }
}
