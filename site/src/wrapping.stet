// Wraps a letter's strokes in a snug skin. This is the one moment at which its pieces and holes are
// decided. From here on, lengths are in cells, and typical writing is `cells_high` of them tall.
import ./field { Field, Grid }
import ./geometry { Point, bounds_of, length_of, smoothed }
import ./skin { Skin }
import ./stroke { Stroke }

pub const cells_high = 64.0

// The grid leaves this much room round a letter for it to swell into.
pub const margin = 28.0

pub const snug_radius = 2.4
const point_spacing = 0.8
const longest_tie = 7.0
const smallest_hole = 0.8

// `depth` is how far each cell is inside the skin, which is exact only near its edge.
pub data Wrapped { lines: List<List<Point>>, depth: Field, skin: Skin }

// A cell is `cell_size` units of the board across.
pub fn wrap(strokes: [Stroke], cell_size: F64) -> Wrapped {
  lines = strokes.map(stroke => line_of(stroke, cell_size))
  grid = Grid.covering(bounds_of(lines.flatten()).grown(margin + snug_radius))
  var depth = Field { grid, values: List.filled(grid.size(), -2.0) }
  for line in lines + ties(lines) {
    for point in line { stamp(edit depth, point) }
  }

  fill_pinholes(edit depth)
  Wrapped { lines, depth, skin: skin_of(depth) }
}

fn skin_of(depth: Field) -> Skin {
  Skin(depth.values.map(value => value > 0.0), depth.grid.width)
}

// The stroke in cells, without the shake of the hand.
fn line_of(stroke: Stroke, cell_size: F64) -> List<Point> {
  smoothed(stroke.points(point_spacing * cell_size).map(point => point / cell_size), 14)
}

// A hand often stops just short, as at the top of an O. So an end that nearly reaches another part
// of its letter is tied to it. A dot is meant to float, and is never tied.
fn ties(lines: [List<Point>]) -> List<List<Point>> {
  long = lines.filter(line => length_of(line) > 2.0 * longest_tie)
  var found = List<List<Point>>()
  for index, line in long {
    others = (long[..index] + long[index + 1..]).flatten()
    for from_end in [line, line.reversed()] {
      end = from_end[0]
      far_along = from_end[min(from_end.size, 30)..]
      nearest = (copy others + far_along).min_by(point => point.distance_to(end)) else continue
      if nearest.distance_to(end) < longest_tie {
        found.push(List.filled_by(10, i => end.toward(nearest, F64(i) / 10.0)))
      }
    }
  }

  found
}

fn stamp(edit depth: Field, point: Point) {
  middle = depth.grid.cell_near(point)
  for row in -4..=4 {
    for column in -4..=4 {
      cell = middle + row * depth.grid.width + column
      depth.values[cell] =
        max(depth.values[cell], snug_radius - depth.grid.point(cell).distance_to(point))
    }
  }
}

// Going back over a line leaves specks of air that nobody meant as holes.
fn fill_pinholes(edit depth: Field) {
  skin = skin_of(depth)
  var is_speck = skin.regions.map(region => not region.is_skin)
  for cell, number in skin.numbers {
    if depth.values[cell] < -smallest_hole { is_speck[number] = false }
  }

  for cell, number in skin.numbers {
    if is_speck[number] { depth.values[cell] = 1.0 }
  }
}
