// Turns a field into the lines that are drawn. It joins cells exactly as regions.stet does, so a
// skin gets one loop for each piece and one for each hole, and no two loops cross.
import ./field { Field }
import ./geometry { Point, length_of, resampled, smoothed }
import ./regions { ring }

// A closed line. The inside is on its right, so it runs clockwise round a piece, and the other way
// round a hole.
pub data Loop { points: List<Point> }

// The loops round all the cells whose values are above `level`. None of those may be on the
// grid's edge.
pub fn trace(field: Field, level: F64 = 0.0) -> List<Loop> {
  var loops = List<Loop>(), is_traced = List.filled(field.values.size, false)

  // Every loop passes somewhere between a cell inside it and the next cell on the right.
  for cell in 0..field.values.size - 1 {
    if field.values[cell] > level and field.values[cell + 1] <= level and not is_traced[cell] {
      loops.push(follow(field, level, cell, edit is_traced))
    }
  }

  loops
}

// Walks with one hand on a cell inside, and the other on a neighbor of it that's outside.
fn follow(field: Field, level: F64, start: Int, edit is_traced: List<Bool>) -> Loop {
  steps = ring(field.grid.width, 0)
  var points = List<Point>(), inside = start, side = 0
  loop {
    if side == 0 { is_traced[inside] = true }
    points.push(crossing(field, level, inside, inside + steps[side]))
    ahead = inside + steps[(side + 1) % 6]
    if field.values[ahead] > level {
      inside = ahead
      side = (side + 5) % 6
    } else {
      side = (side + 1) % 6
    }

    if inside == start and side == 0 { return Loop { points } }
  }
}

// It stays a little clear of both cells, so that loops on either side of one never touch.
fn crossing(field: Field, level: F64, inside: Int, outside: Int) -> Point {
  share = (field.values[inside] - level) / (field.values[inside] - field.values[outside])
  field.grid.point(inside).toward(field.grid.point(outside), share.clamp(0.05, 0.95))
}

pub fn Loop.length(self) -> F64 { length_of(@points + @points[..1]) }

// The same loop with its points evenly spaced, and the grid's small steps rubbed off.
pub fn Loop.polished(self) -> Loop {
  count = max(8.0, (@length() / 0.8).round())
  even = resampled(@points + @points[..1], @length() / count)[..count.to_int_clamped(8)]
  overlap = 3
  wrapped = smoothed(even.last_items(overlap) + even + even[..overlap], overlap)
  Loop { points: wrapped[overlap..overlap + even.size] }
}

// This is negative for a hole.
pub fn Loop.area(self) -> F64 {
  var twice = 0.0
  for i, point in @points { twice += point.turned().dot(@points[(i + 1) % @points.size]) }
  twice / 2.0
}

// The loops as the `d` of an SVG path.
pub fn path_of(loops: [Loop]) -> Text {
  var path = ""
  for each_loop in loops { path.add("{path_along(each_loop.points)}Z") }
  path
}

pub fn path_along(line: [Point]) -> Text {
  var path = ""
  for i, point in line {
    path.add("{if i == 0 { "M" } else { "L" }}{rounded(point.x)} {rounded(point.y)}")
  }

  path
}

fn rounded(x: F64) -> Text { x.to_fixed(2) }
