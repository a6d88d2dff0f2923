// Works out what each of Arrange's gestures and buttons would do. Lengths are on the board, and
// `picked` has all the strokes of the picked letters.
import ./arrangement { Move }
import ./geometry { Bounds, Point, bounds_of, distance_to_line }
import ./grouping { Letter }
import ./placement { Placement }
import ./stroke { Stroke, board_height, board_width, tap_blur }

// Less than this is only rounding.
const hair = 0.001

pub fn is_picked(letter: Letter, picked: [Int]) -> Bool { letter.strokes.any(i => picked.has(i)) }

fn box_of(indexes: [Int], strokes: [Stroke]) -> Bounds {
  bounds_of(indexes.flat_map(i => strokes[i].path()))
}

// The nearest letter of those whose boxes are within `reach`, so the middle of an O will do. Of
// several that the point is on, it's a picked one, or else the one with the least ink.
pub fn letter_at(point: Point, reach: F64, letters: [Letter], strokes: [Stroke], picked: [Int]) -> Letter? {
  letters.filter(it => box_of(it.strokes, strokes).distance_to(point) <= reach).min_by(letter => {
    ink = letter.strokes.flat_map(i => strokes[i].points(1.0))
    (max(distance_to_line(point, ink), tap_blur), not is_picked(letter, picked), ink.size)
  })
}

// As much of a move as keeps all the picked strokes on the board.
pub fn within_board(wanted: Point, picked: [Int], strokes: [Stroke]) -> Point {
  if picked.is_empty() { return Point {} }
  box = box_of(picked, strokes)
  Point {
    x: wanted.x.clamp(min(-box.left, 0.0), max(F64(board_width) - box.right, 0.0)),
    y: wanted.y.clamp(min(-box.top, 0.0), max(F64(board_height) - box.bottom, 0.0)),
  }
}

// There's no move if it would go nowhere.
pub fn shifted(indexes: [Int], by: Point) -> List<Move> {
  if by.length() < hair { [] } else { [Move { strokes: indexes.list(), by: Placement.shift(by) }] }
}
