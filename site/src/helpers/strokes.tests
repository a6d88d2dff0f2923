// How tests make plain strokes, move them, and see which letters they make.
import ../geometry { Bounds, Point, bounds_of }
import ../grouping { letters_of }
import ../lettering { strokes_of }
import ../stroke { Spot, Stroke }

// Upright strokes, side by side.
pub fn stems(places: [Int], top: Int, bottom: Int) -> List<Stroke> {
  places.flat_map(x => strokes_of("M {x} {top} L {x} {bottom}"))
}

// A circle, drawn clockwise from its top.
pub fn ring(x: F64, y: F64, radius: F64) -> Stroke {
  Stroke {
    spots: List.filled_by(49, i => {
      angle = (7.5 * F64(i)).to_radians()
      Spot.nearest(Point { x: x + radius * angle.sin(), y: y - radius * angle.cos() })
    }),
  }
}

pub fn moved_by(strokes: [Stroke], across: Int, down: Int = 0) -> List<Stroke> {
  strokes.map(stroke => Stroke {
    ..stroke,
    spots: stroke.spots.map(spot => Spot { x: spot.x + across, y: spot.y + down }),
  })
}

// The strokes as one letter, as if they'd been put together in Tidy.
pub fn pinned(strokes: [Stroke], pin: Int) -> List<Stroke> {
  strokes.map(it => Stroke { ..it, pin })
}

pub fn box_of_strokes(strokes: [Stroke]) -> Bounds { bounds_of(strokes.flat_map(it => it.path())) }

// The positions of each letter's strokes, in reading order.
pub fn groups(strokes: [Stroke]) -> List<List<Int>> { letters_of(strokes).map(it => it.strokes) }
