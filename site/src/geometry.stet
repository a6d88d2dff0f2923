// Points, boxes and chains of points in the plane, with y pointing down.

pub data Point { x: F64 = 0.0, y: F64 = 0.0 }
pub Point is vector

pub fn Point.dot(self, other: Point) -> F64 { @x * other.x + @y * other.y }
pub fn Point.length(self) -> F64 { (@x * @x + @y * @y).sqrt() }

pub fn Point.distance_to(self, other: Point) -> F64 {
  (across, down) = (@x - other.x, @y - other.y)
  (across * across + down * down).sqrt()
}

// The same direction with a length of 1. Zero has no direction, and stays zero.
pub fn Point.unit(self) -> Point {
  if @length() == 0.0 { self } else { self / @length() }
}

// A quarter turn clockwise, as it looks on the screen.
pub fn Point.turned(self) -> Point { Point { x: -@y, y: @x } }

pub fn Point.toward(self, other: Point, share: F64) -> Point { self + (other - self) * share }

pub data Bounds { left: F64, top: F64, right: F64, bottom: F64 }
Bounds is vector

pub fn bounds_of(points: [Point]) -> Bounds {
  require not points.is_empty()

  var bounds = Bounds {
    left: points[0].x,
    top: points[0].y,
    right: points[0].x,
    bottom: points[0].y,
  }

  for point in points {
    bounds = bounds.union(Bounds { left: point.x, top: point.y, right: point.x, bottom: point.y })
  }

  bounds
}

pub fn Bounds.width(self) -> F64 { @right - @left }
pub fn Bounds.height(self) -> F64 { @bottom - @top }

pub fn Bounds.middle(self) -> Point {
  Point { x: (@left + @right) / 2.0, y: (@top + @bottom) / 2.0 }
}

// The smallest box that holds both.
pub fn Bounds.union(self, other: Bounds) -> Bounds {
  Bounds {
    left: min(@left, other.left),
    top: min(@top, other.top),
    right: max(@right, other.right),
    bottom: max(@bottom, other.bottom),
  }
}

pub fn Bounds.grown(self, by: F64) -> Bounds {
  Bounds { left: @left - by, top: @top - by, right: @right + by, bottom: @bottom + by }
}

pub fn Bounds.shifted(self, by: Point) -> Bounds {
  Bounds { left: @left + by.x, top: @top + by.y, right: @right + by.x, bottom: @bottom + by.y }
}

// The smallest box round this one that's `aspect` times as wide as it's high.
pub fn Bounds.framed(self, aspect: F64) -> Bounds {
  half_width = max(@width(), @height() * aspect) / 2.0
  half = Point { x: half_width, y: half_width / aspect }
  bounds_of([@middle() - half, @middle() + half])
}

pub fn Bounds.toward(self, other: Bounds, share: F64) -> Bounds { self + (other - self) * share }

pub fn Bounds.view_box(self) -> Text {
  [@left, @top, @width(), @height()].map(it => it.to_fixed(2)).join(" ")
}

// This is zero for a point in the box.
pub fn Bounds.distance_to(self, point: Point) -> F64 {
  point.distance_to(Point { x: point.x.clamp(@left, @right), y: point.y.clamp(@top, @bottom) })
}

// How far a point is to the left or the right of the box, at any height.
pub fn Bounds.distance_across(self, point: Point) -> F64 {
  max(0.0, max(@left - point.x, point.x - @right))
}

// These are negative if there's a gap between the boxes.
pub fn Bounds.shared_width(self, other: Bounds) -> F64 {
  min(@right, other.right) - max(@left, other.left)
}

pub fn Bounds.shared_height(self, other: Bounds) -> F64 {
  min(@bottom, other.bottom) - max(@top, other.top)
}

pub fn Bounds.meets(self, other: Bounds) -> Bool {
  @shared_width(other) >= 0.0 and @shared_height(other) >= 0.0
}

pub fn length_of(line: [Point]) -> F64 {
  var length = 0.0
  for i in 1..line.size { length += line[i - 1].distance_to(line[i]) }
  length
}

// The same line, with a point every `step` along it, and one at its end.
pub fn resampled(line: [Point], step: F64) -> List<Point> {
  require not line.is_empty() and step > 0.0

  var points: List<Point> = [line[0]], to_next = step
  for i in 1..line.size {
    length = line[i - 1].distance_to(line[i])
    while to_next < length {
      points.push(line[i - 1].toward(line[i], to_next / length))
      to_next += step
    }

    to_next -= length
  }

  if line.size > 1 { points.push(line[line.size - 1]) }
  points
}

// Evens out a line's wobbles, and leaves its ends where they are.
pub fn smoothed(take line: List<Point>, passes: Int) -> List<Point> {
  for _ in 0..passes {
    var previous = line.first() else return line
    for i in 1..line.size - 1 {
      average = (previous + line[i] + line[i + 1]) / 3.0
      previous = replace(edit line[i], average)
    }
  }

  line
}

pub fn distance_to_line(point: Point, line: [Point]) -> F64 {
  var least = F64.infinity()
  for other in line { least = min(least, point.distance_to(other)) }
  least
}

pub fn union_of(boxes: [Bounds]) -> Bounds? {
  var all = try boxes.first()
  for box in boxes { all = all.union(box) }
  all
}
