// Neighbors must never overlap. These tests compare the finished outlines of every two letters.
import random
import ./alphabet { all_glyphs, between, careless, glyph_for, written_with }
import ./banner { Banner }
import ./figure { figures_of }
import ./geometry { Point, bounds_of, distance_to_line }
import ./layout { layout_of, writing_of }
import ./lettering { strokes_of }
import ./mold { mold_of }
import ./outline { Loop }
import ./stroke { Spot, Stroke }
import ./swelling { extra_swell }
import ./wrapping { wrap }

fn molds_of(strokes: [Stroke]) -> List<Mold> {
  layout_of(writing_of(Banner { strokes })).wrapped.map(mold_of)
}

// A ray from a point inside crosses the outline an odd number of times.
fn is_inside(point: Point, outline: [Loop]) -> Bool {
  var crossings = 0
  for each_loop in outline {
    var from = each_loop.points[each_loop.points.size - 1]
    for to in each_loop.points {
      if (from.y > point.y) != (to.y > point.y)
          and from.toward(to, (point.y - from.y) / (to.y - from.y)).x > point.x {
        crossings += 1
      }

      from = to
    }
  }

  crossings % 2 == 1
}

// The pairs of letters in which the first one's outline goes inside the second's.
fn overlaps(molds: [Mold], swells: [F64]) -> List<(Int, Int)> {
  outlines = figures_of(molds, stances_of(molds, swells)).map(figure => figure.outline)
  points = outlines.map(outline => outline.flat_map(it => it.points))
  var found = List<(Int, Int)>()
  for b, outline in outlines {
    box = bounds_of(points[b])
    for a in 0..outlines.size {
      if a != b and points[a].any(it => box.distance_to(it) == 0.0 and is_inside(it, outline)) {
        found.push((a, b))
      }
    }
  }

  found
}

// The air in a name, and in each of its letters. Those with none aren't favored.
data Pressure { air: u8, extra_air: [u8?; 6] }

fn Pressure.swells(self, count: Size) -> List<F64> {
  List.filled_by(
    count,
    i => between(0.0, full_swell, @air) + between(0.0, extra_swell, @extra_air[i % 6] else 0),
  )
}

// If their lines are under a tenth of the height apart, letters may touch before any air goes in.
fn are_written_apart(a: Mold, b: Mold) -> Bool {
  theirs = b.wrapped.lines.flatten()
  a.wrapped.lines.flatten().all(point => distance_to_line(point, theirs) >= 0.1 * cells_high)
}

fn expect_kept_apart(molds: [Mold], pressure: Pressure) {
  found = overlaps(molds, pressure.swells(molds.size))
  expect found.filter(((a, b)) => are_written_apart(molds[a], molds[b])) == []
}

test "strokes that cross, and are split by hand, overlap until they slide clear" {
  molds = strokes_of("M 100 100 L 160 356 M 160 100 L 100 356").map(it => mold_of(wrap([it], 4.0)))
  expect overlaps(molds, [0.0, 0.0]) == [(1, 0), (0, 1)]
  expect overlaps(molds, [full_swell, full_swell]) == []
}

test "no glyph overlaps its neighbors, whether it's favored or they are" {
  set_time_limit(120s)
  for glyphs in all_glyphs.chunks(6) {
    molds = molds_of(written_with(glyphs, scale: 1.5, gap: 14.0).strokes)
    for (air, favored) in [(0.0, 0), (full_swell, 0), (full_swell, 1)] {
      swells =
        List.filled_by(molds.size, i => air + (if i % 2 == favored { extra_swell } else { 0.0 }))
      expect (glyphs, overlaps(molds, swells).size) == (glyphs, 0)
    }
  }
}

test "no letters of any word overlap, however it's spaced and pumped" (
  choices: [u8; 4],
  gap: u8,
  seed: Int,
  pressure: Pressure,
) {
  set_time_limit(120s)
  word = written_with(choices.map(glyph_for), scale: 1.5, gap: between(14.0, 60.0, gap))
  var rng = random.new(seed)
  molds = molds_of(careless(word.strokes, 2.0, edit rng))
  expect overlaps(molds, pressure.swells(molds.size)) == []
}

test "nor do two lines of writing, even where one hangs down into the other" (
  lines: [[u8; 3]; 2],
  gap: u8,
  drop: u8,
  pressure: Pressure,
) {
  set_time_limit(120s)
  var strokes = List<Stroke>()
  for i, choices in lines {
    top = 20.0 + F64(i) * between(150.0, 230.0, drop)
    strokes.extend(
      written_with(
        choices.map(glyph_for),
        scale: 1.4,
        gap: between(14.0, 60.0, gap),
        top: top,
      ).strokes
    )
  }

  expect_kept_apart(molds_of(strokes), pressure)
}

// The corner is where it is on the board, and the turns are measured from that.
data Scribble { corner: (u8, u8), turns: [(u8, u8); 3] }

test "nor do any scribbles that were written apart" (scribbles: [Scribble; 4], pressure: Pressure) {
  set_time_limit(120s)
  molds = scribbles.map(it => {
    spots = it.turns.map(((x, y)) => Spot {
      x: 2 * Int(it.corner.0) + x,
      y: Int(it.corner.1) * 9 / 10 + y,
    })

    mold_of(wrap([Stroke { spots }], 4.0))
  })

  expect_kept_apart(molds, pressure)
}

test "a tail doesn't slide into a tall letter on the line below" {
  upper = "M 300 40 L 300 200 M 335 40 L 335 200 M 370 110 L 370 280"
  molds = molds_of(strokes_of("{upper} M 400 240 L 400 400"))
  expect molds.size == 4
  for swell in 0..=16 { expect overlaps(molds, molds.map(_ => F64(swell))) == [] }

  // It still slides as far as it can, which is until the two are a tenth of the height apart.
  stances = stances_of(molds, molds.map(_ => full_swell))
  expect (molds[3].bounds.left - molds[2].bounds.right - stances[2].shift.x).is_near(6.5, 0.1)
}

test "a full letter doesn't swell over the tip of a thin one that reaches into it" {
  fork = "M 260 250 L 260 180 300 180 300 20 300 180 340 180 340 250"
  molds = strokes_of("{fork} M 300 208 L 300 480").map(it => mold_of(wrap([it], 4.0)))
  expect overlaps(molds, [extra_swell, 0.0]) == []
}
