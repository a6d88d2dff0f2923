// How tests swell a name, and see which of its finished outlines press or overlap.
import ../banner { Banner }
import ../figure { figures_of }
import ../geometry { Bounds, Point, bounds_of, distance_to_line }
import ../layout { layout_of, writing_of }
import ../mold { Mold }
import ../outline { Loop }
import ../spacing { stances_of }
import ../stroke { Stroke }
import ../swelling { extra_swell, full_swell }
import ./alphabet { between }

pub fn molds_of(strokes: [Stroke]) -> List<Mold> {
  layout_of(writing_of(Banner { strokes })).molds()
}

pub fn outlines_of(molds: [Mold], swells: [F64]) -> List<List<Loop>> {
  figures_of(molds, stances_of(molds, swells)).map(figure => figure.outline)
}

pub fn box_of(loops: [Loop]) -> Bounds { bounds_of(loops.flat_map(it => it.points)) }

pub fn holes_in(outline: [Loop]) -> List<Loop> { outline.filter(it => it.area() < 0.0) }

// How many pieces an outline has, and how many holes.
pub fn counts_of(outline: [Loop]) -> (Int, Int) {
  (outline.count(it => it.area() > 0.0), holes_in(outline).size)
}

// A ray from a point inside crosses the outline an odd number of times.
pub fn is_inside(point: Point, outline: [Loop]) -> Bool {
  var crossings = 0
  for each_loop in outline {
    var from = each_loop.points[each_loop.points.size - 1]
    for to in each_loop.points {
      if (from.y > point.y) != (to.y > point.y)
          and from.toward(to, (point.y - from.y) / (to.y - from.y)).x > point.x {
        crossings += 1
      }

      from = to
    }
  }

  crossings % 2 == 1
}

// The pairs of letters in which the first one's outline goes inside the second's.
pub fn overlaps(molds: [Mold], swells: [F64]) -> List<(Int, Int)> {
  overlaps_among(outlines_of(molds, swells))
}

pub fn overlaps_among(outlines: [List<Loop>]) -> List<(Int, Int)> {
  points = outlines.map(outline => outline.flat_map(it => it.points))
  var found = List<(Int, Int)>()
  for b, outline in outlines {
    box = bounds_of(points[b])
    for a in 0..outlines.size {
      if a != b and points[a].any(it => box.distance_to(it) == 0.0 and is_inside(it, outline)) {
        found.push((a, b))
      }
    }
  }

  found
}

// Whether one outline is right against the other for some way.
pub fn presses_on(a: [Loop], b: [Loop]) -> Bool {
  other = b.flat_map(it => it.points)
  box = bounds_of(other)
  near = a.flat_map(it => it.points).filter(point => box.distance_to(point) < 1.5)
  near.count(point => distance_to_line(point, other) < 1.5) > 2
}

// The air in a name, and in each of its letters. Those with none aren't favored.
pub data Pressure { air: u8, extra_air: [u8?; 6] }

pub fn Pressure.swells(self, count: Size) -> List<F64> {
  List.filled_by(
    count,
    i => between(0.0, full_swell, @air) + between(0.0, extra_swell, @extra_air[i % 6] else 0),
  )
}

// Two letters that are clear of each other with no air never overlap with more.
pub fn expect_kept_apart(molds: [Mold], swells: [F64]) {
  found = overlaps(molds, swells)
  expect found.filter(((a, b)) => are_written_apart(molds[a], molds[b])) == []
}

// Their snug skins don't meet, with a twentieth of a cell to spare for rounding.
fn are_written_apart(a: Mold, b: Mold) -> Bool {
  least = 4.85 * (a.skeleton.place.scale + b.skeleton.place.scale) / 2.0
  a.skeleton.points.all(point => distance_to_line(point, b.skeleton.points) >= least)
}

// How many letters are in each word at full air, in reading order.
pub fn words_in(strokes: [Stroke]) -> List<Int> {
  molds = molds_of(strokes)
  words_among(outlines_of(molds, molds.map(_ => full_swell)))
}

// A word goes on for as long as each letter presses on the next one along.
pub fn words_among(outlines: [List<Loop>]) -> List<Int> {
  middles = outlines.map(outline => box_of(outline).middle())
  var words: List<Int> = [1]
  for i in 1..outlines.size {
    if middles[i - 1].x < middles[i].x and presses_on(outlines[i - 1], outlines[i]) {
      words[words.size - 1] += 1
    } else {
      words.push(1)
    }
  }

  words
}
