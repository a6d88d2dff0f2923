import math { pi }
import ./field { Grid }

test "a ring is traced as a piece and a hole, of the right sizes" {
  grid = Grid { origin: Point { x: -15.0, y: -15.0 }, width: 31, height: 31 }
  values = List.filled_by(grid.size(), cell => 2.5 - (grid.point(cell).length() - 10.0).abs())
  skin = Skin(values.map(value => value > 0.0), 31)
  [first, second] = trace(skin, Field { grid, values }) else panic("a ring has two loops")
  expect first.area().is_near(pi * 12.5 * 12.5, 2.0)
  expect second.area().is_near(-pi * 7.5 * 7.5, 2.0)
}

// The sheet is a square, with a bit for each cell, and a rim of air.
fn expect_a_loop_for_each_piece_and_hole(rows: [u8]) {
  width = rows.size + 2
  cells = List.filled_by(width * width, cell => {
    (row, column) = (cell / width - 1, cell % width - 1)
    0 <= row < rows.size and 0 <= column < rows.size and (rows[row] >> column) & 1 == 1
  })

  skin = Skin(cells, width)
  grid = Grid { origin: Point {}, width, height: width }
  loops =
    trace(skin, Field { grid, values: cells.map(is_skin => if is_skin { 1.0 } else { -1.0 }) })
  expect loops.count(it => it.area() > 0.0) == skin.piece_count()
  expect loops.count(it => it.area() < 0.0) == skin.hole_count()
}

test "any sheet gets a loop for each piece, and one for each hole" (rows: [u8; 8]) {
  expect_a_loop_for_each_piece_and_hole(rows)
}

test "so does every sheet that's four cells square" {
  set_time_limit(120s)
  for bits in 0..65536 {
    expect_a_loop_for_each_piece_and_hole([0, 4, 8, 12].map(shift => u8((bits >> shift) & 15)))
  }
}

test "a piece inside a hole gets loops of its own" {
  expect_a_loop_for_each_piece_and_hole([
    0b1111111, 0b1000001, 0b1011101, 0b1010101, 0b1011101, 0b1000001, 0b1111111,
  ])
}

expect path_of([Loop { points: [Point {}, Point { x: 1.5, y: 2.0 }] }]) == "M0.00 0.00L1.50 2.00Z"
