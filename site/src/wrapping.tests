import ./helpers/alphabet { all_glyphs, between }
import ./lettering { strokes_of }
import ./stroke { Spot, Stroke }

// The pieces and the holes of a letter that's about 100 units high.
fn counts(path: Str) -> (Int, Int) {
  skin = wrap(
    strokes_of(path, origin: Point { x: 50.0, y: 50.0 }, scale: 2.0).map(it => it.path()),
    200.0 / cells_high,
  ).skin
  (skin.piece_count(), skin.hole_count())
}

test "every letter of the alphabet is wrapped with the holes that it should have" {
  for glyph in all_glyphs {
    expect (glyph.name, counts(glyph.path)) == (glyph.name, (glyph.pieces(), glyph.holes))
  }
}

test "an O that's nearly closed has a hole, and a C doesn't" {
  expect counts("M 36 0 L 0 0 0 100 80 100 80 0 46 0") == (1, 1)
  expect counts("M 30 0 L 0 0 0 100 80 100 80 0 50 0") == (1, 0)
}

test "a bar that stops short of its stem is tied on, but a dot that close isn't" {
  expect counts("M 0 0 L 0 100 M 10 50 L 60 50") == (1, 0)
  expect counts("M 0 20 L 0 100 M 0 10") == (2, 0)
}

test "two strokes that stop at the same place, just short of a third, are joined to it" {
  expect counts("M 0 0 L 0 100 M 50 0 L 9 50 M 9 50 L 55 100") == (1, 0)
  expect counts("M 0 0 L 0 100 M 0 0 L 50 10 50 45 9 50 M 9 50 L 55 100") == (1, 1)
}

test "going back over a line leaves no hole" {
  expect counts("M 0 0 L 0 100 L 9 50 L 0 0") == (1, 0)
}

// The size, the tilt and the direction in which something is written.
data Hand { size: u8, tilt: u8, is_backward: Bool }

// The pieces and the holes of lines that are given in hundredths of the writing's height.
fn Hand.counts(self, lines: [List<Point>]) -> (Int, Int) {
  (height, tilt) = (between(200.0, 330.0, @size), between(0.0, 6.3, @tilt))
  across = Point { x: tilt.cos(), y: tilt.sin() } * (height / 100.0)
  strokes = lines.map(line => {
    spots = line.map(
      it => Spot.nearest(Point { x: 600.0, y: 250.0 } + across * it.x + across.turned() * it.y)
    )
    Stroke { spots: if @is_backward { spots.reversed() } else { spots } }
  })

  skin = wrap(strokes.map(it => it.path()), height / cells_high).skin
  (skin.piece_count(), skin.hole_count())
}

// At `lifted`, one stroke stops and the next starts from the same place.
type Turn = sharp | rounded | lifted

// A stem, and two arms that come in toward its middle. It's a K, or if the arms are joined to the
// stem's ends, an R or a B. The stem may be bent, so that it points back at them.
data Waisted {
  turn: Turn,
  spreads: (u8, u8),
  bend: u8,
  is_top_joined: Bool,
  is_foot_joined: Bool,
  is_pen_kept_down: Bool,
}

fn Waisted.joins(self) -> Int { [@is_top_joined, @is_foot_joined].count(it => it) }

fn Waisted.lines(self, gap: F64) -> List<List<Point>> {
  top = Point { x: -between(0.0, 40.0, @bend), y: -50.0 }
  foot = Point { ..top, y: 50.0 }
  var upper = @arm(gap, -between(7.0, 40.0, @spreads.0))
  var lower = @arm(gap, between(7.0, 40.0, @spreads.1))
  if @is_top_joined { upper.extend([Point { x: 55.0, y: -50.0 }, top]) }
  if @is_foot_joined { lower.extend([Point { x: 55.0, y: 50.0 }, foot]) }

  var lines: List<List<Point>> = [[foot, Point {}, top]]
  if not (@is_top_joined and @is_pen_kept_down) { lines.push([]) }
  lines[lines.size - 1].extend(upper.reversed())
  if @turn == :lifted { lines.push([]) }
  lines[lines.size - 1].extend(lower)
  lines
}

fn Waisted.arm(self, gap: F64, spread: F64) -> List<Point> {
  List.filled_by(11, i => {
    share = F64(i) / 10.0
    out = if @turn == :rounded { share * share } else { share }
    Point { x: gap + (55.0 - gap) * out, y: spread * share }
  })
}

// The last half of a hundredth is left for rounding to the board's spots.
fn small_gap(share: u8) -> F64 { between(9.5, 0.0, share) }

test "a gap under a tenth of the height is closed, however the pen came to leave it" (
  letter: Waisted,
  hand: Hand,
  gap: u8,
) {
  set_time_limit(120s)
  expect hand.counts(letter.lines(small_gap(gap))) == (1, letter.joins())
}

test "a gap over an eighth of the height stays open" (letter: Waisted, hand: Hand, gap: u8) {
  set_time_limit(120s)
  expected = if letter.joins() == 0 { (2, 0) } else { (1, letter.joins() - 1) }
  expect hand.counts(letter.lines(between(13.0, 30.0, gap))) == expected
}

test "any two scribbles with a small gap between them are one piece" (
  scribbles: [[(u8, u8); 4]; 2],
  hand: Hand,
  gap: u8,
) {
  set_time_limit(120s)

  // Each runs from top to bottom, so that it's no dot, and comes no further in than an x of 0.
  lines = scribbles.map(turns => {
    line = [Point { y: -40.0, x: 45.0 }]
      + turns.map(((x, y)) => Point { x: between(0.0, 45.0, x), y: between(-25.0, 25.0, y) })
      + [Point { y: 40.0, x: 45.0 }]
    tip = line.min_by(it => it.x) else panic("no points")
    line.map(it => it - tip)
  })

  facing = lines[1].map(it => Point { x: -small_gap(gap) - it.x, y: it.y })
  expect hand.counts([lines[0], facing]).0 == 1
}

test "a sharp corner gets no hole, however narrow, even from a shaky hand" (
  width: u8,
  shakes: [u8; 18],
  is_pen_lifted: Bool,
  hand: Hand,
) {
  set_time_limit(120s)
  [left, right] = [-1.0, 1.0].map(side => List.filled_by(10, i => {
    shake = if i == 0 {
      0.0
    } else {
      between(-1.0, 1.0, shakes[if side < 0.0 { i - 1 } else { i + 8 }])
    }

    Point { x: side * between(8.0, 45.0, width) * F64(i) / 9.0 + shake, y: 45.0 - 10.0 * F64(i) }
  })) else panic("a V has two sides")

  lines: List<List<Point>> = if is_pen_lifted { [left, right] } else { [left.reversed() + right] }
  expect hand.counts(lines) == (1, 0)
}

test "a dot floats clear of its stem, even if it's scribbled" (size: u8, gap: u8, hand: Hand) {
  set_time_limit(120s)

  // It turns back at its bottom. Under a tenth of the height away, the two skins would touch.
  (wide, low) = (between(0.0, 4.0, size), -between(10.5, 20.0, gap))
  dot = [
    Point { x: -wide, y: low - 2.0 * wide },
    Point { y: low },
    Point { x: wide, y: low - 2.0 * wide },
  ]
  expect hand.counts([[Point {}, Point { y: 55.0 }], dot]) == (2, 0)
}

test "a dot that's drawn as a little ring isn't tied to its stem" {
  expect counts("M 20 33 L 20 100 M 20 24 C 12 24 12 12 20 12 C 28 12 28 24 20 24").0 == 2

  // One that's left a little open still gets its hole.
  expect counts("M 20 38 L 20 100 M 15 27 C -2 18 6 2 20 2 C 34 2 42 18 25 27") == (2, 1)
}

test "any dot that's clear of its stem's skin floats, however often the pen goes round it" (
  size: u8,
  laps: u8,
  start: u8,
  gap: u8,
) {
  set_time_limit(120s)
  (radius, clear) = (between(0.0, 12.0, size), between(8.7, 20.0, gap))
  dot = List.filled_by(24 * (1 + Int(laps) % 3) + 1, i => {
    angle = between(0.0, 6.3, start) + 6.283 * F64(i) / 24.0
    "{20.0 + radius * angle.cos()} {45.0 - clear - radius + radius * angle.sin()}"
  })

  expect counts("M 20 45 L 20 100 M {dot[0]} L {dot.join(" ")}").0 == 2
}
