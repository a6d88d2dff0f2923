import ./helpers/sheets { sheet }

fn skin_of(rows: [Str]) -> Skin { Skin(sheet(rows), rows[0].size) }

// Every cell but those along the sheet's edge.
fn inner_cells(skin: Skin) -> List<Int> {
  List
    .filled_by(skin.cells.size, cell => cell)
    .filter(cell => 0 < cell % skin.width < skin.width - 1)
}

test "a skin covers all that it's asked to when nothing is at stake" {
  var skin = skin_of([".....", ".....", "..#..", ".....", "....."])
  skin.grow(inner_cells(skin))
  expect skin.cells == sheet([".....", ".###.", ".###.", ".###.", "....."])
}

test "a hole shrinks to one cell, and no further" {
  var skin = skin_of(["......", ".####.", ".#..#.", ".#..#.", ".####.", "......"])
  skin.grow(inner_cells(skin))
  expect skin.cells == sheet(["......", ".####.", ".####.", ".##.#.", ".####.", "......"])
  expect skin.hole_count() == 1
}

test "a C doesn't close into an O" {
  var skin = skin_of([".....", ".###.", ".#...", ".###.", "....."])
  skin.grow([13])
  expect not skin.cells[13] and skin.hole_count() == 0
}

test "a dot doesn't melt into its stem" {
  var skin = skin_of(["...", ".#.", "...", ".#.", "..."])
  skin.grow(inner_cells(skin))
  expect not skin.cells[7] and skin.piece_count() == 2
}
