import ./geometry { bounds_of, distance_to_line }
import ./helpers/alphabet { alphabet, drifting, variants, written, written_with }
import ./helpers/outlines { molds_of }
import ./lettering { sample_name, strokes_of }
import ./mold { mold_of }
import ./outline { Loop, trace }
import ./spacing { stances_of }
import ./stroke { Spot, Stroke }
import ./wrapping { wrap }

const fullest = full_swell + extra_swell

fn swollen(molds: [Mold], swells: [F64]) -> List<Balloon> {
  swell_all(molds, stances_of(molds, swells))
}

fn evenly_swollen(strokes: [Stroke], swell: F64) -> List<Balloon> {
  molds = molds_of(strokes)
  swollen(molds, molds.map(_ => swell))
}

fn drawn_holes(balloon: Balloon) -> List<Loop> {
  trace(balloon.skin, balloon.depth).filter(it => it.area() < 0.0)
}

fn edge(balloon: Balloon) -> List<Point> {
  trace(balloon.skin, balloon.depth)
    .flat_map(it => it.points.map(point => point + balloon.stance.shift))
}

fn area(balloon: Balloon) -> F64 { trace(balloon.skin, balloon.depth).sum(it => it.area()) }

fn overlap(a: Balloon, b: Balloon) -> Bool {
  edge(a).any(point => b.depth.at(point - b.stance.shift) > 0.0)
}

// How many points of one outline are right against the other.
fn contact(a: Balloon, b: Balloon) -> Int {
  other = edge(b)
  edge(a).count(point => distance_to_line(point, other) < 1.5)
}

test "a lone stem swells by just as much as it's given" {
  balloon = evenly_swollen(strokes_of("M 300 100 L 300 356"), 10.0)[0]
  box = bounds_of(edge(balloon))
  expect box.width().is_near(2.0 * (2.4 + 10.0), 0.3)
    and box.height().is_near(64.0 + 2.0 * (2.4 + 10.0), 0.7)
}

test "every letter of the alphabet is drawn with its holes wide open, at any pressure" {
  set_time_limit(120s)
  for glyphs in each(alphabet, variants).chunks(6) {
    writing = written_with(glyphs, scale: 1.5)
    molds = molds_of(writing.strokes)
    for swell in [0.0, 5.0, full_swell, fullest] {
      holes = swollen(molds, molds.map(_ => swell)).map(drawn_holes)
      expect holes.map(loops => loops.size) == writing.holes
      expect holes.flatten().all(hole => -hole.area() > 15.0)
    }
  }
}

test "a tiny hole stays wide enough to see" {
  balloon =
    evenly_swollen(strokes_of("M 300 100 L 300 356 L 336 356 L 336 320 L 300 320"), fullest)[0]
  expect drawn_holes(balloon).map(hole => -hole.area() > 8.0) == [true]
}

test "letters end up pressed together without overlapping, whether written tight or loose" {
  balloons = evenly_swollen(written("Hobie", scale: 1.6, gap: each(14.0, 60.0)).strokes, full_swell)
  for i in 1..balloons.size {
    expect contact(balloons[i - 1], balloons[i]) > 15
    expect not overlap(balloons[i - 1], balloons[i]) and not overlap(balloons[i], balloons[i - 1])
  }
}

test "the last letter of a name that drifts downhill isn't left behind" {
  name = drifting(written("Marianna", scale: 1.4, gap: 50.0).strokes, 0.1)
  balloons = evenly_swollen(name, full_swell)
  expect List.filled_by(7, i => contact(balloons[i], balloons[i + 1]) > 5).all(it => it)
}

test "with no air, letters stay where they were written" {
  expect evenly_swollen(sample_name(), 0.0).all(balloon => balloon.stance.shift == Point {})
}

test "a space between words outlasts the swelling" {
  balloons = evenly_swollen(written("Mia Jo", scale: 1.6).strokes, full_swell)
  expect contact(balloons[1], balloons[2]) > 0 and contact(balloons[2], balloons[3]) == 0
}

test "two lines of writing are spaced separately, and press on each other" {
  strokes =
    strokes_of("M 300 50 L 300 200 M 380 50 L 380 200 M 310 250 L 310 400 M 390 250 L 390 400")
  [upper, _, lower, _] = evenly_swollen(strokes, full_swell) else panic("there are four letters")
  expect upper.stance.shift.x.is_near(lower.stance.shift.x, 0.01)
  expect contact(upper, lower) > 5 and not overlap(upper, lower)
}

test "a favored letter grows, and at its neighbors' expense" {
  molds = molds_of(written("lll").strokes)
  even = swollen(molds, [full_swell, full_swell, full_swell])
  favored = swollen(molds, [full_swell, fullest, full_swell])
  expect area(favored[1]) > 1.4 * area(even[1]) and area(favored[0]) < area(even[0])
  expect not overlap(favored[0], favored[1]) and not overlap(favored[1], favored[2])
}

test "extra air in an otherwise empty name doesn't run over the neighbors" {
  balloons = swollen(molds_of(written("tok").strokes), [0.0, each(2.0, 5.0, extra_swell), 0.0])
  expect not overlap(balloons[0], balloons[1]) and not overlap(balloons[2], balloons[1])
}

data Scribble { turns: [(u8, u8); 6], swell: u8 }

test "any scribbles are drawn with the pieces and holes that they began with" (
  scribbles: [Scribble; 3],
) {
  set_time_limit(120s)
  strokes = scribbles.map(it => Stroke { spots: it.turns.map(((x, y)) => Spot { x, y }) })

  // Each scribble is a letter of its own, even where they cross, as a correction can make them.
  molds = strokes.map(stroke => mold_of(wrap([stroke.path()], 5.0)))
  for i, balloon in swollen(molds, scribbles.map(it => fullest * F64(it.swell) / 255.0)) {
    before = trace(molds[i].wrapped.skin, molds[i].wrapped.depth)
    expect trace(balloon.skin, balloon.depth).size == before.size
    expect drawn_holes(balloon).size == before.count(it => it.area() < 0.0)
  }
}
