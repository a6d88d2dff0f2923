// Works out what each of Arrange's gestures and buttons would do. Lengths are on the board, and
// `picked` has all the strokes of the picked letters.
import ./arrangement { Move, move_of }
import ./geometry { Bounds, Point, bounds_of, distance_to_line }
import ./grouping { Letter, lines_among }
import ./handwriting { typical_of }
import ./layout { Layout }
import ./outline { trace }
import ./placement { Placement }
import ./stroke { Steps, Stroke, board_height, board_width, bounds_of_strokes, tap_blur }
import ./swelling { least_hole_depth }
import ./wrapping { Wrapped }

// Less than this is only rounding.
const hair = 0.001

const growth = 1.1
const board = Bounds { left: 0.0, top: 0.0, right: F64(board_width), bottom: F64(board_height) }

pub fn is_picked(letter: Letter, picked: [Int]) -> Bool { letter.strokes.any(i => picked.has(i)) }

// The nearest letter of those whose boxes are within `reach`, so the middle of an O will do. Of
// several that the point is on, it's a picked one, or else the one with the least ink.
pub fn letter_at(
  point: Point,
  reach: F64,
  letters: [Letter],
  strokes: [Stroke],
  picked: [Int],
) -> Letter? {
  near = letters.filter(it => bounds_of_strokes(it.strokes, strokes).distance_to(point) <= reach)
  near.min_by(letter => {
    ink = letter.strokes.flat_map(i => strokes[i].points(1.0))
    (max(distance_to_line(point, ink), tap_blur), not is_picked(letter, picked), ink.size)
  })
}

// As much of a move as keeps all the picked strokes on the board.
pub fn within_board(wanted: Point, picked: [Int], strokes: [Stroke]) -> Point {
  if picked.is_empty() { return Point {} }
  box = bounds_of_strokes(picked, strokes)
  Point {
    x: wanted.x.clamp(min(-box.left, 0.0), max(board.right - box.right, 0.0)),
    y: wanted.y.clamp(min(-box.top, 0.0), max(board.bottom - box.bottom, 0.0)),
  }
}

// There's no move if it would go nowhere.
pub fn shifted(indexes: [Int], by: Point) -> List<Move> {
  if by.length() < hair { [] } else { [Move { strokes: indexes.list(), by: Placement.shift(by) }] }
}

pub type Resizing = bigger | smaller

// The picked letters grow or shrink about the middle of their box's bottom edge.
pub fn resized(resizing: Resizing, picked: [Int], strokes: [Stroke]) -> List<Move> {
  if picked.is_empty() { return [] }
  box = bounds_of_strokes(picked, strokes)

  // A lone tap has no size to change.
  if max(box.width(), box.height()) < hair { return [] }
  (steps, scale) = if resizing == :bigger { (1, growth) } else { (-1, 1.0 / growth) }
  shift = Point { x: box.middle().x, y: box.bottom } * (1.0 - scale)
  [Move { strokes: picked.list(), by: Placement { scale, x: shift.x, y: shift.y }, steps }]
}

// The letters of each line, from the left.
pub fn letters_by_line(letters: [Letter], strokes: [Stroke]) -> List<List<Letter>> {
  lines_among(letters, strokes).map(line => line.map(i => letters[i]))
}

pub fn strokes_in(letters: [Letter]) -> List<Int> { letters.flat_map(it => it.strokes) }

pub fn picked_lines(lines: [List<Letter>], picked: [Int]) -> List<Int> {
  strokes_in(lines.filter(line => line.any(it => is_picked(it, picked))).flatten())
}

pub fn leveled(lines: [List<Letter>], picked: [Int], strokes: [Stroke]) -> List<Move> {
  var moves = List<Move>()
  for line in lines {
    letters = line.filter(it => is_picked(it, picked))
    leftmost = letters.first() else continue
    floor = bounds_of_strokes(leftmost.strokes, strokes).bottom
    for letter in letters {
      moves.append(shifted(letter.strokes, Point {
        y: floor - bounds_of_strokes(letter.strokes, strokes).bottom,
      }))
    }
  }

  moves
}

pub fn centered(lines: [List<Letter>], strokes: [Stroke]) -> List<Move> {
  lines.map(strokes_in).flat_map(line => shifted(line, Point {
    x: board.middle().x - bounds_of_strokes(line, strokes).middle().x,
  }))
}

// A letter's smallest hole: one of the letter's strokes, and the hole's radius in the name's cells.
pub data Hole { stroke: Int, depth: F64 }

pub fn holes_of(layout: Layout) -> List<Hole> {
  var holes = List<Hole>()
  for i, wrapped in layout.wrapped {
    depth = least_depth(wrapped) else continue
    holes.push(Hole { stroke: layout.letters[i].strokes[0], depth: depth * layout.places[i].scale })
  }

  holes
}

fn least_depth(wrapped: Wrapped) -> F64? {
  skin = wrapped.skin
  if skin.hole_count() == 0 { return none }
  shore = trace(skin, wrapped.depth).flat_map(it => it.points)
  var depths = skin.regions.map(region => if region.is_skin { F64.infinity() } else { 0.0 })
  for cell, distance in wrapped.depth.grid.nearest(shore).distances {
    depths[skin.numbers[cell]] = max(depths[skin.numbers[cell]], distance)
  }

  depths.min()
}

// Whether the button that makes these moves is on.
pub fn is_allowed(moves: [Move], strokes: [Stroke], holes: [Hole]) -> Bool {
  claim if result {
    every i, stroke in strokes { -7 <= stroke.steps() + move_of(i, moves).steps <= 7 }
  }

  if moves.is_empty() { return false }
  var before = List<F64>(), after = List<F64>()
  for i, stroke in strokes {
    (move, path) = (move_of(i, moves), stroke.path())
    box = bounds_of(path.map(point => move.by.put(point)))
    if Steps.of(stroke.steps() + move.steps) is none { return false }
    if board.grown(hair).union(box) != board.grown(hair) { return false }
    before.push(bounds_of(path).height())
    after.push(box.height())
  }

  // The air goes by the writing's height, so a hole is only large or small beside that.
  beside_rest = typical_of(before) / typical_of(after)
  holes.all(hole => {
    move = move_of(hole.stroke, moves)
    is_shrunk = move.steps < 0 and strokes[hole.stroke].steps() <= 0
    stays_open(hole.depth, move.by.scale * beside_rest, is_shrunk)
  })
}

// A letter isn't shrunk until a hole is smaller than the pump would leave it. One that's only
// outgrown by the others has until the outline's own width would hide the hole, or one tiny
// loop could keep every other letter from growing.
fn stays_open(depth: F64, change: F64, is_shrunk: Bool) -> Bool {
  change > 1.0 - hair or depth * change >= least_hole_depth / (if is_shrunk { 1.0 } else { 2.0 })
}
