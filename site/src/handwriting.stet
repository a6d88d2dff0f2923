// Measures strokes: how tall the writing is, and the kind and shape of each. Every distance in a
// shape is a share of that height, so that small writing is read as large writing is.
import ./geometry { Bounds, Point, bounds_of, distance_to_line, length_of }
import ./lines { are_level }
import ./stroke { Stroke }

// A dot is anything small, such as an accent. A bar is flat. Both are marks, which need a body.
pub type Kind = body | dot | bar

// It has to come within `reach` of a stroke that's beside it, to be part of the same letter.
pub data Shape { kind: Kind, points: List<Point>, bounds: Bounds, reach: F64 = touching }

pub const largest_dot = 0.3
const longest_bar = 1.5
pub const widest_stem = 0.3
pub const touching = 0.11

// However narrow the writing is, strokes that are this near are as good as touching.
pub const least_reach = 0.05

pub fn typical_height(strokes: [Stroke]) -> F64 {
  typical_of(strokes.map(stroke => bounds_of(stroke.path()).height()))
}

pub fn typical_of(heights: [F64]) -> F64 { weighted_height(heights).clamp(60.0, 400.0) }

// Tall strokes count for more, so dots and crossbars hardly change the answer.
pub fn weighted_height(heights: [F64]) -> F64 {
  heights.sum(height => height * height) / max(heights.sum(), 1.0)
}

pub fn shapes_of(strokes: [Stroke]) -> List<Shape> {
  claim result.size == strokes.size

  height = typical_height(strokes)
  shapes = strokes.map(stroke => {
    // Resizing makes no dot of a letter, and no letter of a dot.
    judged_by = if stroke.setting is some(it) {
      it.card.height * it.card.place.scale
    } else {
      height
    }

    shape_of(stroke.points(height / 40.0).map(point => point / height), judged_by / height)
  })

  reach = reach_of(shapes)
  shapes.map(shape => Shape {
    ..shape,
    kind: if is_dash(shape, shapes) { :dot } else { shape.kind },
    reach,
  })
}

// Narrow letters are written closer together, so the reach is at most a fifth of a typical one's
// width. They're measured by the strokes that plainly touch.
fn reach_of(shapes: [Shape]) -> F64 {
  var contacts = List<(Int, Int)>()
  for later, shape in shapes {
    for earlier, other in shapes[..later] {
      if shape.bounds.grown(least_reach).meets(other.bounds)
          and shape.approach(other).1 < least_reach {
        contacts.push((earlier, later))
      }
    }
  }

  var widths = List<F64>()
  boxes = joined_bounds(shapes, contacts)
  for i, box in boxes {
    if boxes[..i].has(box) { continue }
    parts = List.filled_by(shapes.size, j => j).filter(j => boxes[j] == box)
    width = upright_width(parts.flat_map(j => shapes[j].points))

    // A lone straight stroke may be an I or half of a hasty V, and says nothing about the width.
    is_lone_line = parts.size == 1 and shapes[i].is_fairly_straight()
    if width > 0.2 and box.height() > 0.5 and not is_lone_line { widths.push(width) }
  }

  typical = widths.sorted().get(widths.size / 2) else return touching
  (typical / 5.0).clamp(least_reach, touching)
}

// How wide a letter would be without its slant.
fn upright_width(points: [Point]) -> F64 {
  widths = [-0.1, 0.0, 0.1, 0.2].map(
    slant => bounds_of(points.map(point => Point { x: point.x + slant * point.y })).width()
  )
  widths.min() else panic("no slants")
}

// A bar that floats over a letter, and reaches none, is really a dot or a tilde.
fn is_dash(mark: Shape, shapes: [Shape]) -> Bool {
  mark.kind == :bar
    and shapes.any(it => it.kind == :body and mark.floats_over(it, shapes))
    and not shapes.any(it => it.kind == :body and mark.approach(it).1 < touching)
}

// A hyphen doesn't float over the next line, since the letters beside it end before that begins.
fn Shape.floats_over(self, body: Shape, shapes: [Shape]) -> Bool {
  0.0 < body.bounds.top - @bounds.bottom < 0.65
    and @bounds.shared_width(body.bounds) >= 0.0
    and not shapes.any(
      it => are_in_line(it.bounds, @bounds) and it.bounds.bottom + touching < body.bounds.top
    )
}

fn shape_of(take points: List<Point>, scale: F64) -> Shape {
  bounds = bounds_of(points)
  (width, height) = (bounds.width() / scale, bounds.height() / scale)
  is_flat = height < 0.45 * width and height < largest_dot
  kind: Kind = if is_flat and 0.2 < width < longest_bar {
    :bar
  } else if max(width, height) < largest_dot {
    :dot
  } else {
    :body
  }

  Shape { kind, points, bounds }
}

pub fn Shape.ends(self) -> [Point; 2] { [@points[0], @points[@points.size - 1]] }

pub fn Shape.top(self) -> Point { @points.min_by(point => point.y) else panic("no points") }

// A plain upright line, as in an l or either side of an H.
pub fn Shape.is_stem(self) -> Bool {
  @bounds.width() < widest_stem * @bounds.height() and length_of(@points) < 1.25 * @bounds.height()
}

// It may bend, as a Y's long stroke does at the fork, but it doesn't curl round.
pub fn Shape.is_fairly_straight(self) -> Bool {
  length_of(@points) < 1.3 * @ends()[0].distance_to(@ends()[1])
}

pub fn Shape.ends_from_left(self) -> [Point; 2] {
  [first, last] = @ends()
  if first.x <= last.x { [first, last] } else { [last, first] }
}

// It ends at its bottom, on the right.
pub fn Shape.has_right_foot(self) -> Bool {
  foot = @ends_from_left()[1]
  foot.x > @bounds.middle().x and foot.y > @bounds.bottom - 0.02
}

// It rises from its left end, and comes down to a foot without curling back.
pub fn Shape.is_arch(self) -> Bool {
  @has_right_foot()
    and @bounds.top + touching < @ends_from_left()[0].y
    and length_of(@points) < 1.2 * (@bounds.width() + @bounds.height())
}

// The point of this shape that's nearest to the other, and how near that is.
pub fn Shape.approach(self, other: Shape) -> (Point, F64) {
  point = @points.min_by(point => distance_to_line(point, other.points)) else panic("no points")
  (point, distance_to_line(point, other.points))
}

// A tap or a ring ends about where it began. A tail or a serif doesn't.
pub fn Shape.is_spot(self) -> Bool { @ends()[0].distance_to(@ends()[1]) < touching }

// For each shape, the box round all that it's joined to.
pub fn joined_bounds(shapes: [Shape], joins: [(Int, Int)]) -> List<Bounds> {
  var boxes = shapes.map(shape => shape.bounds)
  for (a, b) in joins {
    (first, second) = (boxes[a], boxes[b])
    boxes = boxes.map(box => if box == first or box == second { first.union(second) } else { box })
  }

  boxes
}

// Two that are both small may just be the rings over two i's.
pub fn are_in_line(a: Bounds, b: Bounds) -> Bool {
  are_level(a, b) and max(a.height(), b.height()) > 0.5
}
