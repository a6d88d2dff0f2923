// Cuts a huge name into pages for a home printer, to be taped together. Lengths are in millimeters.
import ./geometry { Bounds }

// This much fits on both A4 and Letter paper, inside a printer's margins.
pub const page_width = 180.0
pub const page_height = 240.0

// More than this is surely a slip of the finger, and would bring the browser to a halt.
pub const most_pages = 300

// Rows and columns count from 1.
pub data Tile { row: Int, column: Int, bounds: Bounds }

// The pages that cover a name of this size, row after row, or none if there would be too many.
pub fn tiles_for(width: F64, height: F64) -> List<Tile>? {
  claim if result is some(tiles) { 1 <= tiles.size <= 300 }

  columns = (width / page_width).ceil().to_int_clamped(1, most_pages + 1)
  rows = (height / page_height).ceil().to_int_clamped(1, most_pages + 1)
  if rows * columns > most_pages { return none }
  List.filled_by(rows * columns, i => tile_at(i / columns, i % columns))
}

fn tile_at(row: Int, column: Int) -> Tile {
  (left, top) = (F64(column) * page_width, F64(row) * page_height)
  Tile {
    row: row + 1,
    column: column + 1,
    bounds: Bounds { left, top, right: left + page_width, bottom: top + page_height },
  }
}

expect tiles_for(360.0, 240.0)?.size == 2
expect tiles_for(360.1, 240.1)?.size == 6
expect tiles_for(20000.0, 9000.0) is none
expect tiles_for(5400.0, 2400.0)?.size == 300

test "every point of a name is on just one page" (size: (u8, u8), place: (u8, u8)) {
  (width, height) = (10.0 + 20.0 * F64(size.0), 10.0 + 9.0 * F64(size.1))
  (x, y) = (width * F64(place.0) / 256.0, height * F64(place.1) / 256.0)
  tiles = tiles_for(width, height) else panic("this is under the limit")
  expect tiles.count(
    it => it.bounds.left <= x < it.bounds.right and it.bounds.top <= y < it.bounds.bottom
  ) == 1
  expect tiles.all(it => it.bounds.left < width and it.bounds.top < height)
}
