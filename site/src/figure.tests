import ./banner { Banner }
import ./geometry { bounds_of }
import ./helpers/alphabet { all_glyphs }
import ./layout { layout_of, writing_of }
import ./lettering { strokes_of }
import ./mold { mold_of }
import ./plan { Plan }
import ./spacing { stances_of }
import ./stencil { stencil_of }
import ./stroke { Spot, Stroke }
import ./wrapping { wrap }

// Two stems that are 64 cells high, at an x of 50 and of 75, so that the wall is at 62.5.
fn stems(swell: F64) -> List<Figure> {
  molds =
    strokes_of("M 200 100 L 200 356 M 300 100 L 300 356").map(it => mold_of(wrap([it.path()], 4.0)))
  figures_of(molds, molds.map(_ => Stance { swell }))
}

test "letters that don't touch have a shine on their upper left, but no creases or glints" {
  for figure in stems(6.0) {
    expect figure.creases.is_empty() and figure.glints.is_empty()
  }

  [shine] = stems(6.0)[0].shines else panic("a stem has one shine")
  middle = bounds_of(shine.points).middle()
  expect 42.0 < middle.x < 50.0 and 17.0 < middle.y < 25.0
}

test "letters that press get creases and a glint, each on its own side of the wall" {
  [left, right] = stems(16.0) else panic("there are two stems")
  expect [left, right].all(figure => figure.creases.size == 2 and figure.glints.size == 1)
  expect (left.creases + left.glints).all(mark => mark.points.all(point => 52.0 < point.x < 62.5))
  expect (right.creases + right.glints).all(mark => mark.points.all(point => 62.5 < point.x < 73.0))
}

test "creases lengthen as the letters press harder" {
  (gently, hard) = (stems(13.0)[0].creases[0], stems(16.0)[0].creases[0])
  expect bounds_of(hard.points).width() > 1.4 * bounds_of(gently.points).width()
}

fn side(from: Point, to: Point, point: Point) -> F64 { (to - from).turned().dot(point - from) }

fn has_crossing(loops: [Loop]) -> Bool {
  segments = loops.flat_map(
    it => List.filled_by(it.points.size, i => (it.points[i], it.points[(i + 1) % it.points.size]))
  )
  segments.any(((a, b)) => segments.any(((c, d)) => {
    a.distance_to(c) < 2.0
      and side(a, b, c) * side(a, b, d) < 0.0
      and side(c, d, a) * side(c, d, b) < 0.0
  }))
}

// Polishing comes after the proved part, so this checks what's really drawn.
fn expect_sound_outline(strokes: [Stroke], swell: F64) {
  mold = mold_of(wrap(strokes.map(it => it.path()), 4.0))
  outline = figures_of([mold], [Stance { swell }])[0].outline
  expect outline.count(it => it.area() > 0.0) == mold.wrapped.skin.piece_count()
  expect outline.count(it => it.area() < 0.0) == mold.wrapped.skin.hole_count()
  expect not has_crossing(outline)
}

test "no letter's finished outline crosses itself, or loses a hole" {
  set_time_limit(120s)
  for glyph in all_glyphs {
    for swell in [8.0, 16.0, 24.0] {
      expect_sound_outline(strokes_of(glyph.path, scale: 2.2), swell)
    }
  }
}

test "nor does a scribble's" (turns: [(u8, u8); 7], swell: u8) {
  set_time_limit(120s)
  expect_sound_outline(
    [Stroke { spots: turns.map(((x, y)) => Spot { x, y }) }],
    F64(swell) * 24.0 / 255.0,
  )
}

// It may be as small as a dot, and have been put with others by hand.
data Doodle { corner: (u8, u8), size: u8, turns: [(u8, u8); 4], pin: Bool?, swell: u8 }

fn Doodle.stroke(self) -> Stroke {
  corner = Point { x: 2.0 * F64(@corner.0), y: F64(@corner.1) }
  scale = F64(@size) / 255.0
  Stroke {
    spots: @turns.map(((x, y)) => Spot.nearest(corner + Point { x: F64(x), y: F64(y) } * scale)),
    pin: @pin.map(it => if it { 1 } else { 0 }),
  }
}

test "any doodles reach the stencil, with their letters, pieces and holes" (doodles: [Doodle; 5]) {
  set_time_limit(120s)
  wrapped = layout_of(writing_of(Banner { strokes: doodles.map(it => it.stroke()) })).wrapped
  molds = wrapped.map(it => mold_of(it))
  swells = doodles[..molds.size].map(it => F64(it.swell) * 24.0 / 255.0)
  figures = figures_of(molds, stances_of(molds, swells))

  // In the second plan, the brush is wider than the whole name.
  for plan in [Plan {}, Plan { width: 1, brush: :mm_40 }] {
    stencil = stencil_of(figures, plan) else panic("no stencil")
    drawn = stencil.letters.map(letter => {
      (letter.outline.count(it => it.area() > 0.0), letter.outline.count(it => it.area() < 0.0))
    })

    expect drawn == wrapped.map(it => (it.skin.piece_count(), it.skin.hole_count()))
    expect stencil.letters.flat_map(letter => letter.details()).all(it => it.area().is_finite())
  }
}
