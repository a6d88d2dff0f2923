import ./geometry { distance_to_line }

const square = Grid { origin: Point { x: 10.0, y: 20.0 }, width: 2, height: 2 }

test "a field is read between its cells, and past its edge" {
  field = Field { grid: square, values: [0.0, 4.0, 8.0, 12.0] }
  expect field.at(Point { x: 10.25, y: 20.5 }) == 5.0
  expect field.at(Point { x: 99.0, y: 0.0 }) == 4.0
}

test "a blur spreads one cell's value over a square" {
  grid = Grid { origin: Point {}, width: 5, height: 5 }
  field = Field { grid, values: List.filled_by(25, cell => if cell == 12 { 9.0 } else { 0.0 }) }
  expect field.blurred(1).values[5..15] == [0.0, 1.0, 1.0, 1.0, 0.0, 0.0, 1.0, 1.0, 1.0, 0.0]
}

test "the sweeps find each cell's nearest point, to within half a cell" (
  first: (u8, u8),
  rest: [(u8, u8)],
) {
  grid = Grid { origin: Point {}, width: 17, height: 17 }
  points = ([first] + rest).map(((x, y)) => Point { x: F64(x) / 16.0, y: F64(y) / 16.0 })
  found = grid.nearest(points)
  for cell in 0..grid.size() {
    expect found.distances[cell].is_near(distance_to_line(grid.point(cell), points), 0.5)
  }
}

test "a point that's crowded out of its own cell is still found from a diagonal one" {
  points = [Point { x: 0.375 }, Point { x: 1.375, y: 0.5 }, Point { x: 1.25, y: 1.0625 }]
  expect Grid { origin: Point {}, width: 5, height: 5 }.nearest(points).sites[2] == 1
}
