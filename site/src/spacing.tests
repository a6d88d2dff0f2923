// Neighbors must never overlap. These tests compare the finished outlines of every two letters.
import random
import ./helpers/alphabet { all_glyphs, between, careless, glyph_for, written_with }
import ./helpers/outlines { Pressure, expect_kept_apart, molds_of, overlaps }
import ./lettering { strokes_of }
import ./mold { mold_of }
import ./stroke { Spot, Stroke }
import ./swelling { extra_swell }
import ./wrapping { wrap }

test "strokes that cross, and are split by hand, overlap until they slide clear" {
  molds =
    strokes_of("M 100 100 L 160 356 M 160 100 L 100 356").map(it => mold_of(wrap([it.path()], 4.0)))
  expect overlaps(molds, [0.0, 0.0]) == [(1, 0), (0, 1)]
  expect overlaps(molds, [full_swell, full_swell]) == []
}

test "no glyph overlaps its neighbors, whether it's favored or they are" {
  set_time_limit(120s)
  for glyphs in all_glyphs.chunks(6) {
    molds = molds_of(written_with(glyphs, scale: 1.5, gap: 14.0).strokes)
    for (air, favored) in [(0.0, 0), (full_swell, 0), (full_swell, 1)] {
      swells =
        List.filled_by(molds.size, i => air + (if i % 2 == favored { extra_swell } else { 0.0 }))
      expect (glyphs, overlaps(molds, swells).size) == (glyphs, 0)
    }
  }
}

test "no letters of any word overlap, however it's spaced and pumped" (
  choices: [u8; 4],
  gap: u8,
  seed: Int,
  pressure: Pressure,
) {
  set_time_limit(120s)
  word = written_with(choices.map(glyph_for), scale: 1.5, gap: between(14.0, 60.0, gap))
  var rng = random.new(seed)
  molds = molds_of(careless(word.strokes, 2.0, edit rng))
  expect overlaps(molds, pressure.swells(molds.size)) == []
}

test "nor do two lines of writing, even where one hangs down into the other" (
  lines: [[u8; 3]; 2],
  gap: u8,
  drop: u8,
  pressure: Pressure,
) {
  set_time_limit(120s)
  var strokes = List<Stroke>()
  for i, choices in lines {
    top = 20.0 + F64(i) * between(150.0, 230.0, drop)
    strokes.extend(
      written_with(
        choices.map(glyph_for),
        scale: 1.4,
        gap: between(14.0, 60.0, gap),
        top: top,
      ).strokes
    )
  }

  molds = molds_of(strokes)
  expect_kept_apart(molds, pressure.swells(molds.size))
}

// The corner is where it is on the board, and the turns are measured from that.
data Scribble { corner: (u8, u8), turns: [(u8, u8); 3] }

test "nor do any scribbles that were written apart" (scribbles: [Scribble; 4], pressure: Pressure) {
  set_time_limit(120s)
  molds = scribbles.map(it => {
    spots = it.turns.map(((x, y)) => Spot {
      x: 2 * Int(it.corner.0) + x,
      y: Int(it.corner.1) * 9 / 10 + y,
    })

    mold_of(wrap([Stroke { spots }.path()], 4.0))
  })

  expect_kept_apart(molds, pressure.swells(molds.size))
}

test "a tail doesn't slide into a tall letter on the line below" {
  upper = "M 300 40 L 300 200 M 335 40 L 335 200 M 370 110 L 370 280"
  molds = molds_of(strokes_of("{upper} M 400 240 L 400 400"))
  expect molds.size == 4
  for swell in 0..=16 { expect overlaps(molds, molds.map(_ => F64(swell))) == [] }
}

test "nor does one whose hook is caught under that letter, so that the lines can't part" {
  upper = "M 300 40 L 300 200 M 335 40 L 335 200 M 370 110 L 370 280 420 280"
  molds =
    strokes_of("{upper} M 400 240 L 480 240 480 400").map(it => mold_of(wrap([it.path()], 2.5)))
  for swell in 0..=16 { expect overlaps(molds, molds.map(_ => F64(swell))) == [] }

  // It still slides as far as it can, which is until the two are a tenth of the height apart.
  stances = stances_of(molds, molds.map(_ => full_swell))
  expect (
    molds[3].skeleton.bounds.left - molds[2].skeleton.bounds.left - stances[2].shift.x
  ).is_near(6.5, 0.1)
}

test "a full letter doesn't swell over the tip of a thin one that reaches into it" {
  fork = "M 260 250 L 260 180 300 180 300 20 300 180 340 180 340 250"
  molds = strokes_of("{fork} M 300 208 L 300 480").map(it => mold_of(wrap([it.path()], 4.0)))
  expect overlaps(molds, [extra_swell, 0.0]) == []
}
