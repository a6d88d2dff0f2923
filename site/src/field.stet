// A number at each cell of a grid, such as how far that cell is inside a skin.
import ./geometry { Bounds, Point }

// The cells are one unit apart, and are numbered row after row from the one at `origin`.
pub data Grid { origin: Point, width: Size, height: Size } where width >= 2 and height >= 2

pub fn Grid.covering(bounds: Bounds) -> Grid {
  origin = Point { x: bounds.left.floor(), y: bounds.top.floor() }
  Grid {
    origin,
    width: whole(bounds.right - origin.x) + 2,
    height: whole(bounds.bottom - origin.y) + 2,
  }
}

fn whole(x: F64, most: Size = 1_000_000) -> Size { x.to_int_clamped(0, most) }

pub fn Grid.size(self) -> Size { @width * @height }

pub fn Grid.bounds(self) -> Bounds {
  Bounds {
    left: @origin.x,
    top: @origin.y,
    right: @origin.x + F64(@width - 1),
    bottom: @origin.y + F64(@height - 1),
  }
}

pub fn Grid.point(self, cell: Int) -> Point {
  Point { x: @origin.x + F64(cell % @width), y: @origin.y + F64(cell / @width) }
}

pub fn Grid.cell_near(self, point: Point) -> Size {
  whole(point.y - @origin.y + 0.5, most: @height - 1) * @width
    + whole(point.x - @origin.x + 0.5, most: @width - 1)
}

pub data Field { grid: Grid, values: List<F64> }

// The value between cells. Past the grid's edge, it's the value at that edge.
pub fn Field.at(self, point: Point) -> F64 {
  width = @grid.width
  x = (point.x - @grid.origin.x).clamp(0.0, F64(width - 1))
  y = (point.y - @grid.origin.y).clamp(0.0, F64(@grid.height - 1))
  column = whole(x, most: width - 2)
  row = whole(y, most: @grid.height - 2)
  cell = row * width + column
  upper = mix(@values[cell], @values[cell + 1], x - F64(column))
  lower = mix(@values[cell + width], @values[cell + width + 1], x - F64(column))
  mix(upper, lower, y - F64(row))
}

// The same values in the same places, with `extra` more cells of `filling` on every side.
pub fn Field.padded(self, extra: Size, filling: F64) -> Field {
  grid = Grid {
    origin: @grid.origin - Point { x: F64(extra), y: F64(extra) },
    width: @grid.width + 2 * extra,
    height: @grid.height + 2 * extra,
  }

  var values = List.filled(grid.size(), filling)
  for cell, value in @values {
    values[(cell / @grid.width + extra) * grid.width + cell % @grid.width + extra] = value
  }

  Field { grid, values }
}

pub fn mix(from: F64, to: F64, share: F64) -> F64 { from + (to - from) * share }

// Each value becomes the average of those within `reach` cells across and down.
pub fn Field.blurred(self, reach: Size) -> Field {
  (width, height) = (@grid.width, @grid.height)
  var across = List.filled(@values.size, 0.0), both = List.filled(@values.size, 0.0)
  for row in 0..height {
    blur_line(@values, edit across, row * width, 1, width, reach)
  }

  for column in 0..width { blur_line(across, edit both, column, width, height, reach) }
  Field { grid: @grid, values: both }
}

fn blur_line(from: [F64], edit to: List<F64>, start: Int, stride: Int, count: Int, reach: Int) {
  var sum = 0.0
  for i in -reach..=reach { sum += from[start + i.clamp(0, count - 1) * stride] }
  for i in 0..count {
    to[start + i * stride] = sum / F64(2 * reach + 1)
    sum += from[start + min(i + reach + 1, count - 1) * stride]
      - from[start + max(i - reach, 0) * stride]
  }
}

// For each cell, which of some points is nearest, and how far away that is.
pub data Nearest { sites: List<Int>, distances: List<F64> }

// Each cell takes the best of its neighbors' answers, in a sweep down and then a sweep up. That can
// be off by a small part of a cell. With no points, every distance is infinite.
pub fn Grid.nearest(self, points: [Point]) -> Nearest {
  var found = Nearest {
    sites: List.filled(@size(), -1),
    distances: List.filled(@size(), F64.infinity()),
  }

  for site, point in points {
    middle = @cell_near(point)
    for start in [middle - @width, middle, middle + @width] {
      for cell in max(start - 1, 0)..min(start + 2, @size()) {
        found.offer(cell, @point(cell), site, points)
      }
    }
  }

  for row in 1..@height { found.sweep(self, row, row - 1, points) }
  for row in reverse 0..@height - 1 { found.sweep(self, row, row + 1, points) }
  found
}

fn Nearest.sweep(edit self, grid: Grid, row: Int, from_row: Int, points: [Point]) {
  (start, from) = (row * grid.width, from_row * grid.width)
  y = grid.origin.y + F64(row)
  for column in 0..grid.width {
    here = Point { x: grid.origin.x + F64(column), y }
    @offer(start + column, here, @sites[from + column], points)
    @offer(start + column, here, @sites[from + min(column + 1, grid.width - 1)], points)
    @offer(start + column, here, @sites[from + max(column - 1, 0)], points)
    @offer(start + column, here, @sites[start + max(column - 1, 0)], points)
  }

  for column in reverse 0..grid.width - 1 {
    here = Point { x: grid.origin.x + F64(column), y }
    @offer(start + column, here, @sites[start + column + 1], points)
  }
}

fn Nearest.offer(edit self, cell: Int, here: Point, site: Int, points: [Point]) {
  if site < 0 or site == @sites[cell] { return }
  distance = here.distance_to(points[site])
  if distance < @distances[cell] {
    @sites[cell] = site
    @distances[cell] = distance
  }
}
