// Turns a skin into the lines that are drawn. It joins cells exactly as regions.stet does, so a
// skin gets one loop for each piece and one for each hole, and no two loops cross. That none is
// missed is proved, and the rest is tested.
import ./field { Field }
import ./geometry { Point, length_of, resampled, smoothed }
import ./regions { ring, touches }
import ./skin { Skin }
import ./wrapping { is_depth_of }

// A closed line. The inside is on its right, so it runs clockwise round a piece, and the other way
// round a hole.
pub data Loop { points: List<Point> }

// The skin decides which loops there are, and the depth just where each passes between two cells.
pub fn trace(skin: Skin, depth: Field) -> List<Loop> {
  proved require is_depth_of(skin, depth)
  claim result.size == contours_of(skin).size

  contours_of(skin).map(contour => Loop { points: contour.map(edge => crossing(depth, edge)) })
}

// A cell of skin, and a cell of air that touches it.
pub data Edge { inside: Int, outside: Int }

// A contour is the way round one of a skin's pieces or holes. The skin mustn't reach the rim of its
// sheet.
pub fn contours_of(skin: Skin) -> List<List<Edge>> {
  claim every contour in result { is_contour(skin, contour) }

  // Every hole gets a contour, and so does every piece. The sheet's corners are in the air outside.
  claim every cell, is_skin in skin.cells {
    skin.numbers[cell] == skin.numbers[if is_skin { skin.cells.size - 1 } else { 0 }]
      or has_contour(skin, result, skin.numbers[cell])
  }

  // None starts where an earlier one has been.
  claim every later, contour in result {
    every earlier in 0..later {
      contour.first() is some(start) and not result[earlier].has(start)
    }
  }

  var contours = List<List<Edge>>(), is_traced = List.filled(skin.cells.size, false)

  // Every contour passes somewhere between a cell inside it and the next cell on the right.
  for cell in 0..skin.cells.size - 1 {
    invariant every contour in contours { is_contour(skin, contour) }
    invariant every a in 0..skin.cells.size {
      is_traced[a] == any contour in contours { contour.has(Edge { inside: a, outside: a + 1 }) }
    }

    invariant every a, is_skin in skin.cells {
      a > cell
        or skin.numbers[a] == skin.numbers[if is_skin { cell } else { 0 }]
        or has_contour(skin, contours, skin.numbers[a])
    }

    if skin.cells[cell] and not skin.cells[cell + 1] and not is_traced[cell] {
      contours.push(follow(skin, cell, edit is_traced))
    }
  }

  contours
}

// It runs between skin and air all the way, and keeps to one piece and to one region of air.
spec fn is_contour(skin: Skin, contour: [Edge]) -> Bool {
  contour.first() is some(start) and every edge in contour { is_along(skin, start, edge) }
}

spec fn is_along(skin: Skin, start: Edge, edge: Edge) -> Bool {
  touches(skin.width, edge.inside, edge.outside)
    and skin.cells.get(edge.inside) == true
    and skin.cells.get(edge.outside) == false
    and skin.numbers.get(edge.inside) == skin.numbers.get(start.inside)
    and skin.numbers.get(edge.outside) == skin.numbers.get(start.outside)
}

spec fn has_contour(skin: Skin, contours: [List<Edge>], region: Int) -> Bool {
  any contour in contours {
    contour.first() is some(start)
      and (skin.numbers.get(start.inside) == region or skin.numbers.get(start.outside) == region)
  }
}

// Walks with one hand on a cell inside, and the other on a neighbor of it that's outside.
fn follow(skin: Skin, start: Size, edit is_traced: List<Bool>) -> List<Edge> {
  proved require start + 1 < skin.cells.size and skin.cells[start] and not skin.cells[start + 1]
  claim is_contour(skin, result) and result.first() == Edge { inside: start, outside: start + 1 }
  claim is_marking(result, old is_traced, is_traced)

  steps = ring(skin.width, 0)
  var contour = List<Edge>(), inside: Int = start, side = 0
  loop {
    // A hand only moves to a cell of its own kind that it touches, so it never leaves its region.
    invariant is_along(
      skin,
      Edge { inside: start, outside: start + 1 },
      Edge { inside, outside: inside + steps[side] },
    )
    invariant if contour.is_empty() {
      inside == start and side == 0
    } else {
      contour[0] == Edge { inside: start, outside: start + 1 }
    }

    invariant is_marking(contour, old is_traced, is_traced)

    if side == 0 { is_traced[inside] = true }
    contour.push(Edge { inside, outside: inside + steps[side] })
    ahead = inside + steps[(side + 1) % 6]

    if skin.cells[ahead] {
      inside = ahead
      side = (side + 5) % 6
    } else {
      side = (side + 1) % 6
    }

    if inside == start and side == 0 { return contour }
  }
}

// All that has changed is that each cell with the contour on its right is now marked.
spec fn is_marking(contour: [Edge], before: [Bool], after: [Bool]) -> Bool {
  after.size == before.size and every cell in 0..before.size {
    after[cell] == (before[cell] or contour.has(Edge { inside: cell, outside: cell + 1 }))
  }
}

// It stays a little clear of both cells, so that loops on either side of one never touch.
fn crossing(depth: Field, edge: Edge) -> Point {
  share = depth.values[edge.inside] / (depth.values[edge.inside] - depth.values[edge.outside])
  depth.grid.point(edge.inside).toward(depth.grid.point(edge.outside), share.clamp(0.05, 0.95))
}

pub fn Loop.length(self) -> F64 { length_of(@points + @points[..1]) }

// The same loop with its points evenly spaced, and the grid's small steps rubbed off.
pub fn Loop.polished(self) -> Loop {
  count = max(8.0, (@length() / 0.8).round())
  even = resampled(@points + @points[..1], @length() / count)[..count.to_int_clamped(8)]
  overlap = 3
  wrapped = smoothed(even.last_items(overlap) + even + even[..overlap], overlap)
  Loop { points: wrapped[overlap..overlap + even.size] }
}

// This is negative for a hole.
pub fn Loop.area(self) -> F64 {
  var twice = 0.0
  for i, point in @points { twice += point.turned().dot(@points[(i + 1) % @points.size]) }
  twice / 2.0
}

// The loops as the `d` of an SVG path.
pub fn path_of(loops: [Loop]) -> Text {
  var path = ""
  for each_loop in loops { path.add("{path_along(each_loop.points)}Z") }
  path
}

pub fn path_along(line: [Point]) -> Text {
  var path = ""
  for i, point in line {
    path.add("{if i == 0 { "M" } else { "L" }}{rounded(point.x)} {rounded(point.y)}")
  }

  path
}

// A pen's line. A tap is a single point, and SVG only draws its round cap if the path goes on from
// there, so this ends with a step of no length.
pub fn ink_path(line: [Point]) -> Text { "{path_along(line)}h0" }

// The same for a handle, which is a button. Its last step has a little length, so that even the box
// round a tap or an upright stem has some width.
pub fn handle_path(line: [Point]) -> Text { "{path_along(line)}h0.01" }

fn rounded(x: F64) -> Text { x.to_fixed(2) }

// The loop as its path has it. In a name that's only a few centimeters wide, the rounding shows.
pub fn Loop.as_saved(self) -> Loop {
  Loop {
    points: @points.map(
      it => Point { x: (100.0 * it.x).round(), y: (100.0 * it.y).round() } / 100.0
    ),
  }
}
