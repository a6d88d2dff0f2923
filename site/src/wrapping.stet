// Wraps a letter's strokes in a snug skin. This is the one moment at which its pieces and holes are
// decided. From here on, lengths are in cells, and typical writing is `cells_high` of them tall.
import ./field { Field, Grid }
import ./geometry { Bounds, Point, bounds_of, length_of, resampled, smoothed }
import ./handwriting { largest_dot }
import ./placement { Placement }
import ./regions { ring }
import ./skin { Skin }

pub const cells_high = 64.0

// The grid leaves this much room round a letter for it to swell into.
pub const margin = 28.0

pub const snug_radius = 2.4
const point_spacing = 0.8
const longest_tie = 7.0
const smallest_hole = 0.8

// Two lines that are within twice `loose_radius` have a gap between them. It's bridged if the air
// on both sides of it gets as far as `smallest_pocket` from any line. They must differ by under 2,
// since a depth goes no lower than -2.
const loose_radius = 3.3
const smallest_pocket = 5.0

// `depth` is how far each cell is inside the skin, which is exact only near its edge. `boxes` are
// round its lines, and keep their exact proportions when it's enlarged.
pub type Wrapped {
  pub readonly lines: List<List<Point>>,
  pub readonly boxes: List<Bounds>,
  pub readonly depth: Field,
  pub readonly skin: Skin,
}
  claim is_depth_of(@skin, @depth)

// The depth is above zero in just the cells that the skin covers, so tracing it draws that skin.
pub spec fn is_depth_of(skin: Skin, depth: Field) -> Bool {
  depth.grid.width == skin.width
    and depth.values.size == skin.cells.size
    and every cell, value in depth.values { (value > 0.0) == skin.cells[cell] }
}

// A cell is `cell_size` units across.
pub fn wrap(strokes: [List<Point>], cell_size: F64) -> Wrapped {
  lines = strokes.map(stroke => line_of(stroke, cell_size))
  grid = Grid.covering(bounds_of(lines.flatten()).grown(margin + snug_radius))
  var depth = Field { grid, values: List.filled(grid.size(), -2.0) }
  for point in ties(lines.filter(line => not is_floating(line, lines))).flatten() {
    stamp(edit depth, point)
  }

  // Dots go on after the bridges, so that they float. A ring is still tied to itself.
  var pen = List<Point>(), dots = List<Point>()
  for i, line in lines {
    path = pen_path(strokes[i], cell_size)
    if is_dot_sized(path) {
      dots.extend(line + ties([line]).flatten())
    } else {
      pen.extend(path)
      for point in line { stamp(edit depth, point) }
    }
  }

  for point in bridges(pen, depth) + dots { stamp(edit depth, point) }
  fill_pinholes(edit depth, smallest_hole)
  Wrapped { lines, boxes: lines.map(line => bounds_of(line)), depth, skin: skin_of(depth) }
}

fn is_dot_sized(points: [Point]) -> Bool {
  box = bounds_of(points)
  max(box.width(), box.height()) < largest_dot * cells_high
}

// A dot that's circled or scribbled is as long as a line. But it ends near where it began, and is
// above all of its letter's larger strokes.
fn is_floating(line: [Point], lines: [List<Point>]) -> Bool {
  large = lines.filter(other => not is_dot_sized(other))
  is_dot_sized(line)
    and line[0].distance_to(line[line.size - 1]) < longest_tie
    and not large.is_empty()
    and bounds_of(line).bottom < bounds_of(large.flatten()).top
}

fn skin_of(depth: Field) -> Skin {
  Skin(depth.values.map(value => value > 0.0), depth.grid.width)
}

// The stroke in cells, without the shake of the hand.
fn line_of(stroke: [Point], cell_size: F64) -> List<Point> {
  smoothed(resampled(stroke, point_spacing * cell_size).map(point => point / cell_size), 14)
}

// Just where the pen went, in no order. Smoothing rounds off a turn, which widens a gap there.
fn pen_path(stroke: [Point], cell_size: F64) -> List<Point> {
  points = resampled(stroke, point_spacing * cell_size) + stroke
  points.map(point => point / cell_size)
}

// A hand often stops just short, as at the top of an O. So an end that nearly reaches another part
// of its letter is tied to it. A dot is meant to float, and is never tied.
fn ties(lines: [List<Point>]) -> List<List<Point>> {
  long = lines.filter(line => length_of(line) > 2.0 * longest_tie)
  var found = List<List<Point>>()
  for index, line in long {
    others = (long[..index] + long[index + 1..]).flatten()
    for from_end in [line, line.reversed()] {
      end = from_end[0]
      far_along = from_end[min(from_end.size, 30)..]
      nearest = (copy others + far_along).min_by(point => point.distance_to(end)) else continue
      if nearest.distance_to(end) < longest_tie {
        found.push(List.filled_by(10, i => end.toward(nearest, F64(i) / 10.0)))
      }
    }
  }

  found
}

// A hand may also turn back just short, as at the waist of a B. A looser skin would close every
// such gap. So this lets the air press a loose skin back onto the snug one, without opening a hole
// or parting a piece, and gives what's left: a thread across the narrowest part of each gap.
fn bridges(pen: [Point], snug: Field) -> List<Point> {
  if pen.is_empty() { return [] }

  // Most of the margin isn't needed here, and leaving it out saves time.
  grid = Grid.covering(snug.grid.bounds().grown(smallest_pocket + 1.0 - margin))
  distances = grid.nearest(pen).distances
  depths = List.filled_by(grid.size(), cell => snug.at(grid.point(cell)))
  var loose = Field {
    grid,
    values: List.filled_by(grid.size(), cell => max(loose_radius - distances[cell], depths[cell])),
  }

  // The inside of a sharp corner only narrows, so it has no pocket to close off.
  fill_pinholes(edit loose, smallest_pocket - loose_radius)

  slack = List
    .filled_by(grid.size(), cell => cell)
    .filter(cell => loose.values[cell] > 0.0 and depths[cell] <= 0.0)
  var air = Skin(loose.values.map(value => value <= 0.0), grid.width)
  air.grow(slack.sorted_by(cell => -distances[cell]))
  threads(slack, air, grid)
}

// What the air has left of some slack. It never reaches a small hole that was filled, and that's no
// thread.
fn threads(slack: [Int], air: Skin, grid: Grid) -> List<Point> {
  slack
    .filter(cell => not air.cells[cell] and ring(grid.width, cell).any(next => air.cells[next]))
    .map(cell => grid.point(cell))
}

fn stamp(edit depth: Field, point: Point) {
  middle = depth.grid.cell_near(point)
  for row in -4..=4 {
    for column in -4..=4 {
      cell = middle + row * depth.grid.width + column
      depth.values[cell] =
        max(depth.values[cell], snug_radius - depth.grid.point(cell).distance_to(point))
    }
  }
}

// Going back over a line leaves pinholes of air that nobody meant.
fn fill_pinholes(edit depth: Field, least_depth: F64) {
  skin = skin_of(depth)
  var is_pinhole = skin.regions.map(region => not region.is_skin)
  for cell, number in skin.numbers {
    if depth.values[cell] < -least_depth { is_pinhole[number] = false }
  }

  for cell, number in skin.numbers {
    if is_pinhole[number] { depth.values[cell] = 1.0 }
  }
}

// A letter that's been enlarged is drawn again in the name's own cells, or it would look coarse.
// One that's been shrunk keeps its smaller cells, since a gap or a hole could be lost among larger
// ones. This gives the skin, and what takes its cells to the name's.
pub fn Wrapped.fitted(self, place: Placement) -> (Wrapped, Placement) {
  claim has_same_counts(result.0.skin, @skin)
  claim if place.scale == 1.0 { identical(result.0, self) }

  if place.scale < 1.05 { return (self, place) }
  (@enlarged(place.scale), Placement { ..place, scale: 1.0 })
}

// Each cell becomes a block of them, which opens and closes nothing. Then the air presses that
// thick skin back onto the lines, and leaves a thread across each gap that was closed.
fn Wrapped.enlarged(self, scale: F64) -> Wrapped {
  claim has_same_counts(result.skin, @skin)

  lines = @lines.map(line => resampled(line.map(point => point * scale), point_spacing))
  grid = Grid.covering(bounds_of(lines.flatten()).grown(margin + snug_radius * scale))
  var depth = Field { grid, values: List.filled(grid.size(), -2.0) }
  for point in lines.flatten() { stamp(edit depth, point) }

  cells = List.filled_by(grid.size(), cell => cell)
  is_air = cells.map(cell => not @skin.cells[@depth.grid.cell_near(grid.point(cell) / scale)])
  slack = cells.filter(cell => not is_air[cell] and depth.values[cell] <= 0.0)
  var air = Skin(is_air, grid.width)
  air.grow(slack.sorted_by(cell => @depth.at(grid.point(cell) / scale)))
  for point in threads(slack, air, grid) { stamp(edit depth, point) }

  var skin = Skin(air.cells.map(it => not it), grid.width)
  skin.grow(cells.filter(cell => not skin.cells[cell] and depth.values[cell] > 0.0))
  values = List.filled_by(grid.size(), cell => {
    value = depth.values[cell]
    if skin.cells[cell] == (value > 0.0) { value } else if skin.cells[cell] { 1.0 } else { -1.0 }
  })

  @redrawn(lines, @boxes.map(box => Placement { scale }.put_box(box)), Field { grid, values })
}

// The same skin, with `extra` more cells of air on every side.
pub fn Wrapped.padded(self, extra: Size) -> Wrapped {
  claim has_same_counts(result.skin, @skin)
  claim if extra == 0 { identical(result, self) }

  if extra == 0 { self } else { @redrawn(@lines, @boxes, @depth.padded(extra, -2.0)) }
}

// Another grid must never change a letter, and this makes sure of it.
fn Wrapped.redrawn(
  self,
  take lines: List<List<Point>>,
  take boxes: List<Bounds>,
  take depth: Field,
) -> Wrapped {
  claim has_same_counts(result.skin, @skin)

  skin = skin_of(depth)
  if not has_same_counts(skin, @skin) { panic("a new grid changed a letter's holes or pieces") }
  Wrapped { lines, boxes, depth, skin }
}

pub fn has_same_counts(a: Skin, b: Skin) -> Bool {
  a.hole_count() == b.hole_count() and a.piece_count() == b.piece_count()
}
