// Where a drawing is put, and how large. It never turns the drawing, or changes its shape.
import json { Json }
import ./geometry { Bounds, Point, bounds_of }

// A point is multiplied by `scale`, and then moved by `x` and `y`.
pub data Placement { scale: F64 = 1.0, x: F64 = 0.0, y: F64 = 0.0 }
  where scale > 0.0 and scale.is_finite() and x.is_finite() and y.is_finite()

Placement is Json

pub fn Placement.shift(by: Point) -> Placement { Placement { x: by.x, y: by.y } }

pub fn Placement.put(self, point: Point) -> Point {
  Point { x: point.x * @scale + @x, y: point.y * @scale + @y }
}

pub fn Placement.put_box(self, box: Bounds) -> Bounds {
  corners = [Point { x: box.left, y: box.top }, Point { x: box.right, y: box.bottom }]
  bounds_of(corners.map(corner => @put(corner)))
}

pub fn Placement.then(self, next: Placement) -> Placement {
  origin = next.put(Point { x: @x, y: @y })
  Placement { scale: @scale * next.scale, x: origin.x, y: origin.y }
}

pub fn Placement.undone(self) -> Placement {
  Placement { scale: 1.0 / @scale, x: -@x / @scale, y: -@y / @scale }
}

test "placements are made in order, and can be undone" {
  (double, slide) = (Placement { scale: 2.0, x: 1.0 }, Placement.shift(Point { x: 10.0, y: 20.0 }))
  point = Point { x: 3.0, y: 4.0 }
  expect double.then(slide).put(point) == Point { x: 17.0, y: 28.0 }
  expect slide.then(double).put(point) == Point { x: 27.0, y: 48.0 }
  expect slide.then(double).undone().put(Point { x: 27.0, y: 48.0 }) == point
}
