// Letters that were wrapped at one size, and swell at another.
import ./geometry { bounds_of }
import ./helpers/alphabet { between, glyph_for }
import ./helpers/outlines { Pressure, expect_kept_apart, outlines_of, overlaps_among, presses_on }
import ./lettering { strokes_of }
import ./wrapping { wrap }

// A path that's 100 high at a scale of 1, with the middle of its box at `middle`.
fn sized(path: Str, scale: F64, middle: Point = Point {}) -> Mold {
  wrapped = wrap(
    strokes_of(path, origin: Point { x: 50.0, y: 50.0 }, scale: 2.56).map(it => it.path()),
    4.0,
  )
  corner = middle - bounds_of(wrapped.lines.flatten()).middle() * scale
  (fitted, place) = wrapped.fitted(Placement { scale, x: corner.x, y: corner.y })
  mold_of(fitted, place)
}

const stem = "M 0 0 L 0 100"

test "a full stem is as fat as any other, whatever its size" {
  scale = each(0.5, 0.8, 1.0, 1.3, 2.0, 3.8)
  box = bounds_of(outlines_of([sized(stem, scale)], [full_swell])[0][0].points)
  expect box.width().is_near(36.8, 0.5) and box.middle().length() < 0.5
  expect box.height().is_near(64.0 * scale + 36.8, 2.0)
}

test "a shrunken stem has room for all of its extra air" {
  box = bounds_of(outlines_of([sized(stem, 0.5)], [full_swell + extra_swell])[0][0].points)
  expect box.width().is_near(2.0 * (1.2 + 1.5 * 17.2), 0.5)
}

test "stems of different sizes press together" {
  sizes = [0.5, 2.0, 1.0, 0.5, 0.5]
  row = List.filled_by(5, i => sized(stem, sizes[i], Point { x: 30.0 * F64(i) }))
  outlines = outlines_of(row, row.map(_ => full_swell))
  expect overlaps_among(outlines) == []
  for i in 1..5 { expect presses_on(outlines[i - 1], outlines[i]) }
}

data Resized { glyph: u8, size: u8, x: u8, y: u8 }

// It's from about a quarter of the usual size to four times that.
fn Resized.mold(self) -> Mold {
  middle = Point { x: between(0.0, 160.0, @x), y: between(0.0, 110.0, @y) }
  sized(glyph_for(@glyph).path, between(-1.35, 1.35, @size).exp(), middle)
}

test "letters of any sizes, in any places, keep their holes and never overlap if they were clear" (
  letters: [Resized; 3],
  pressure: Pressure,
) {
  set_time_limit(120s)
  molds = letters.map(it => it.mold())
  expect_kept_apart(molds, pressure.swells(3))
  for i, outline in outlines_of(molds, pressure.swells(3)) {
    expect outline.count(it => it.area() < 0.0) == glyph_for(letters[i].glyph).holes
  }
}

test "any scribble is drawn with the same pieces and holes at any size" (
  strokes: [[(u8, u8); 5]; 2],
  size: u8,
) {
  set_time_limit(120s)
  snug = wrap(strokes.map(turns => turns.map(((x, y)) => Point { x: F64(x), y: F64(y) })), 5.0)
  (wrapped, place) = snug.fitted(Placement { scale: between(0.25, 4.0, size) })
  outline = outlines_of([mold_of(wrapped, place)], [full_swell])[0]
  expect outline.count(it => it.area() < 0.0) == snug.skin.hole_count()
  expect outline.count(it => it.area() > 0.0) == snug.skin.piece_count()
}
