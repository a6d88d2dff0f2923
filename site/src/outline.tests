import math { pi }
import ./field { Grid }
import ./skin { Skin }

test "a ring is traced as a piece and a hole, of the right sizes" {
  grid = Grid { origin: Point { x: -15.0, y: -15.0 }, width: 31, height: 31 }
  values = List.filled_by(grid.size(), cell => 2.5 - (grid.point(cell).length() - 10.0).abs())
  [first, second] = trace(Field { grid, values }) else panic("a ring has two loops")
  expect first.area().is_near(pi * 12.5 * 12.5, 2.0)
  expect second.area().is_near(-pi * 7.5 * 7.5, 2.0)
}

test "any sheet gets a loop for each piece, and one for each hole" (rows: [u8; 8]) {
  cells = List.filled_by(100, cell => {
    (row, column) = (cell / 10 - 1, cell % 10 - 1)
    0 <= row < 8 and 0 <= column < 8 and (rows[row] >> column) & 1 == 1
  })

  skin = Skin(cells, 10)
  grid = Grid { origin: Point {}, width: 10, height: 10 }
  loops = trace(Field { grid, values: cells.map(is_skin => if is_skin { 1.0 } else { -1.0 }) })
  expect loops.count(it => it.area() > 0.0) == skin.piece_count()
  expect loops.count(it => it.area() < 0.0) == skin.hole_count()
}

expect path_of([Loop { points: [Point {}, Point { x: 1.5, y: 2.0 }] }]) == "M0.00 0.00L1.50 2.00Z"
