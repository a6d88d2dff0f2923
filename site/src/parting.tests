import ./helpers/alphabet { alphabet, between, drifting, glyph_for, written, written_with }
import ./helpers/outlines {
  Pressure, expect_kept_apart, molds_of, outlines_of, overlaps, overlaps_among, presses_on,
}
import ./helpers/strokes { moved_by, pinned }
import ./lettering { strokes_of }
import ./mold { Mold, mold_of }
import ./spacing { stances_of }
import ./stroke { Stroke }
import ./swelling { full_swell }
import ./wrapping { wrap }

fn shifts_at(molds: [Mold], swell: F64) -> List<Point> {
  stances_of(molds, molds.map(_ => swell)).map(stance => stance.shift)
}

// Three stems, of which the last is a tail, and three more that begin at `top`.
fn tail_over(top: Int) -> List<Mold> {
  lower = [240, 400, 560].map(x => "M {x} {top} L {x} {top + 150}").join(" ")
  molds_of(strokes_of("M 200 50 L 200 200 M 400 50 L 400 200 M 600 50 L 600 290 {lower}"))
}

test "a tail that hangs beside the line below is drawn out, and then both lines press" {
  molds = tail_over(250)
  expect molds.size == 6 and shifts_at(molds, 0.0).all(shift => shift == Point {})
  outlines = outlines_of(molds, molds.map(_ => full_swell))
  expect overlaps_among(outlines) == []
  expect [0, 1, 3, 4].all(i => presses_on(outlines[i], outlines[i + 1]))

  // The tail hung 14.9 cells into the line below, and ends up 14.5 above it.
  shifts = shifts_at(molds, full_swell)
  expect shifts[0].y.is_near(-14.7, 0.1) and shifts[3].y.is_near(14.7, 0.1)
  expect presses_on(outlines[2], outlines[5])
}

fn expect_level(molds: [Mold]) {
  for swell in 0..=24 {
    expect shifts_at(molds, F64(swell)).all(shift => shift.y == 0.0)
  }
}

test "lines that are clear of each other don't move up or down" {
  stems = [30, 350].flat_map(y => [300, 400, 500].map(x => "M {x} {y} L {x} {y + 120}"))
  expect_level(molds_of(strokes_of(stems.join(" "))))
  expect_level(tail_over(340))
}

test "nor do they on a slope, where the upper one ends lower than the other begins" {
  lines = [40.0, 150.0].map(top => written("HILLHILLHILL", scale: 0.7, gap: 40.0, top: top))
  expect_level(molds_of(drifting(lines.flat_map(line => line.strokes), 0.15)))
}

test "a third line that's well clear stays where it is while two others part" {
  upper = "M 300 10 L 300 110 M 400 10 L 400 140"
  molds =
    molds_of(strokes_of("{upper} M 330 125 L 330 225 M 430 125 L 430 225 M 300 380 L 300 480"))
  shifts = shifts_at(molds, full_swell)
  expect shifts[0].y < 0.0 and shifts[2].y > 0.0 and shifts[4].y == 0.0
}

// A hundredth of the air moves no line further than a twentieth of the height.
fn expect_no_jump(molds: [Mold]) {
  var before = shifts_at(molds, 0.0)
  expect before.all(shift => shift == Point {})
  for percent in 1..=100 {
    after = shifts_at(molds, full_swell * F64(percent) / 100.0)
    for i, shift in after { expect (shift.y - before[i].y).abs() < 3.2 }
    before = after
  }
}

// Two lines of three letters. They're pinned, as they would be after Tidy, since tails may cross.
data TwoLines { choices: [[u8; 3]; 2], gap: u8, indent: u8, drop: u8 }

fn TwoLines.molds(self, further: Int = 0) -> List<Mold> {
  var strokes = List<Stroke>()
  for line, choices in @choices {
    glyphs = [alphabet[Int(choices[0]) % 26]] + choices[1..].map(glyph_for)
    word = written_with(glyphs, scale: 1.2, gap: between(14.0, 60.0, @gap), top: 20.0)
    (across, down) = if line == 0 { (40, 0) } else { (@indent / 3, 130 + @drop / 6 + further) }
    for place in 0..3 {
      strokes.extend(pinned(moved_by(word.strokes_of(place), across, down: down), 3 * line + place))
    }
  }

  molds_of(strokes)
}

// Whether lifting the first line straight up would take one of its letters through one below.
fn is_hooked(molds: [Mold]) -> Bool {
  molds[..3].any(upper => molds[3..].any(lower => {
    (ours, theirs) = (upper.wrapped.lines.flatten(), lower.wrapped.lines.flatten())
    ours.all(a => theirs.all(b => a.distance_to(b) >= 4.2))
      and ours.any(a => theirs.any(b => (a.x - b.x).abs() < 5.0 and a.y > b.y))
  }))
}

test "full lines are clear, slide as they would far apart, and press if they had to part" (
  lines: TwoLines,
) {
  set_time_limit(120s)
  (near, far) = (lines.molds(), lines.molds(further: 130))
  if is_hooked(near) { return }
  full = near.map(_ => full_swell)
  (outlines, far_outlines) = (outlines_of(near, full), outlines_of(far, full))
  expect overlaps_among(outlines) == []

  (shifts, far_shifts) = (shifts_at(near, full_swell), shifts_at(far, full_swell))
  for i, shift in shifts { expect shift.x.is_near(far_shifts[i].x, 0.1) }
  for i in [0, 1, 3, 4] {
    if presses_on(far_outlines[i], far_outlines[i + 1]) {
      expect presses_on(outlines[i], outlines[i + 1])
    }
  }

  if shifts[0].y != 0.0 {
    expect outlines[..3].any(upper => outlines[3..].any(lower => presses_on(upper, lower)))
  }
}

test "at any air, each line moves as a whole, and no letters that were clear overlap" (
  lines: TwoLines,
  pressure: Pressure,
) {
  set_time_limit(120s)
  molds = lines.molds()
  drops = stances_of(molds, pressure.swells(6)).map(stance => stance.shift.y)
  expect drops[3] >= 0.0 and drops == [-1.0, -1.0, -1.0, 1.0, 1.0, 1.0].map(way => way * drops[3])
  expect_kept_apart(molds, pressure.swells(6))
}

test "lines part without a jump" (lines: TwoLines) {
  set_time_limit(120s)
  expect_no_jump(lines.molds())
}

// The third letter's tail turns in under the top of the last one, `depth` units down.
fn hooked(depth: Int, reach: Int, gap: Int) -> List<Mold> {
  upper = "M {400 - 2 * gap} 40 L {400 - 2 * gap} 200 M {400 - gap} 40 L {400 - gap} 200"
  hook = "M 400 100 L 400 {240 + depth} {430 + reach} {240 + depth}"
  lower = "M 330 240 L 330 400 M 430 240 L 520 240 520 400"
  strokes_of("{upper} {hook} {lower}").map(it => mold_of(wrap([it.path()], 2.5)))
}

test "a caught hook is drawn up until it's just under the letter, and no further" {
  molds = hooked(50, 40, 60)
  shifts = shifts_at(molds, full_swell)

  // It was 20 cells under.
  expect (shifts[4].y - shifts[2].y).is_near(12.5, 0.1)
  outlines = outlines_of(molds, molds.map(_ => full_swell))
  expect presses_on(outlines[2], outlines[4])
  expect_no_jump(molds)
}

test "no caught hook is dragged through a letter" (
  depth: u8,
  reach: u8,
  gap: u8,
  pressure: Pressure,
) {
  set_time_limit(120s)
  molds = hooked(13 + Int(depth) / 5, Int(reach) / 4, 30 + Int(gap) / 2)
  expect overlaps(molds, pressure.swells(5)) == []
}
