// One line of the pen, from where it touched the board to where it was lifted.
import json { Json }
import ./geometry { Bounds, Point, bounds_of, distance_to_line, resampled }
import ./placement { Placement }

pub const board_width = 1200
pub const board_height = 500

pub data Spot { x: Int, y: Int } where 0 <= x <= board_width and 0 <= y <= board_height
Spot is Json

// The nearest spot on the board, for a pen that may have run off its edge.
pub fn Spot.nearest(point: Point) -> Spot {
  Spot {
    x: point.x.round().to_int_clamped(0, board_width),
    y: point.y.round().to_int_clamped(0, board_height),
  }
}

pub fn Spot.point(self) -> Point { Point { x: F64(@x), y: F64(@y) } }

pub const full_air = 1000
pub type Air = Int where 0 <= it <= full_air

// A card has the writing's height from when its letter was first arranged, and a place on the
// board.
pub data Card { height: F64, place: Placement = Placement {} } where 60.0 <= height <= 400.0
Card is Json

// How many presses of "Bigger" a stroke is from the size that it was written at.
pub type Steps = Int where -7 <= it <= 7

// Where an arranged stroke is: on a card, which is on the board.
pub data Setting { card: Card, on_card: Placement, steps: Steps }
Setting is Json

// The spots are always those that were written. A stroke has a pin once its letter has been
// corrected by hand, or the name arranged. Strokes with the same pin are one letter, and strokes
// with different pins never are.
pub data Stroke {
  spots: List<Spot>,
  pin: Int? = none,
  extra_air: Air = 0,
  setting: Setting? = none,
} where not spots.is_empty()

Stroke is Json

pub fn Stroke.steps(self) -> Steps { @setting?.steps else 0 }

// What takes it from where it was written to where it now is.
pub fn Stroke.placement(self) -> Placement {
  if @setting is some(it) { it.on_card.then(it.card.place) } else { Placement {} }
}

pub fn Stroke.path_at(self, place: Placement) -> List<Point> {
  @spots.map(spot => place.put(spot.point()))
}

// Where it now is on the board.
pub fn Stroke.path(self) -> List<Point> { @path_at(@placement()) }

pub fn Stroke.points(self, step: F64) -> List<Point> { resampled(@path(), step) }

// The box round some of the strokes, such as a letter's, where they now are.
pub fn bounds_of_strokes(indexes: [Int], strokes: [Stroke]) -> Bounds {
  bounds_of(indexes.flat_map(i => strokes[i].path()))
}

// A tap has to be within `tap_reach` of a stroke. One within `tap_blur` is as good as on it.
const tap_reach = 17.0
pub const tap_blur = 3.0

// The stroke that's nearest to a tap. Of several that it's on, that's the shortest, since a longer
// one can be tapped somewhere else.
pub fn stroke_at(strokes: [Stroke], tap: Point) -> Int? {
  lines = strokes.map(stroke => stroke.points(1.0))
  misses = lines.map(line => max(distance_to_line(tap, line), tap_blur))
  List
    .filled_by(lines.size, i => i)
    .filter(i => misses[i] <= tap_reach)
    .min_by(i => (misses[i], lines[i].size))
}
