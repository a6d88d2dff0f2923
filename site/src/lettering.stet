// A few words of SVG's path language, for writing the sample name and the tests' alphabets.
import ./geometry { Point }
import ./stroke { Spot, Stroke }

const points_in_curve = 16

// Reads a path such as "M 0 0 L 0 9 C 5 9 5 0 0 0", where each M begins a stroke.
pub fn strokes_of(path: Str, origin: Point = Point {}, scale: F64 = 1.0) -> List<Stroke> {
  points_along(path)
    .map(line => Stroke { spots: line.map(point => Spot.nearest(origin + point * scale)) })
}

fn points_along(path: Str) -> List<List<Point>> {
  var lines = List<List<Point>>(), command = "M", given = List<Point>(), x: F64? = none
  for word in path.words() {
    number = word.to_float() else {
      command = word
      continue
    }

    across = x.take() else {
      x = number
      continue
    }

    given.push(Point { x: across, y: number })
    if command == "C" and given.size < 3 { continue }

    if command == "M" { lines.push([]) }
    edit line = lines[lines.size - 1]
    line.append(if command == "C" { curve(line[line.size - 1], given) } else { given })
    given = []
  }

  lines
}

fn curve(from: Point, controls: [Point]) -> List<Point> {
  List.filled_by(points_in_curve, i => {
    share = F64(i + 1) / F64(points_in_curve)
    first = from.toward(controls[0], share)
    second = controls[0].toward(controls[1], share)
    third = controls[1].toward(controls[2], share)
    first.toward(second, share).toward(second.toward(third, share), share)
  })
}

// "Katie", which has a crossbar, a dot and two holes.
pub fn sample_name() -> List<Stroke> {
  strokes_of("""
    M 205 105 C 200 200 198 300 200 392
    M 338 112 C 300 180 250 230 204 258 C 260 285 315 335 350 392
    M 532 252 C 480 205 405 250 405 325 C 405 405 500 415 534 335
    M 536 235 C 532 300 532 350 546 392
    M 655 128 C 650 220 645 290 648 340 C 650 395 690 400 716 378
    M 598 236 L 716 230
    M 790 250 C 787 300 787 350 790 392
    M 793 158
    M 874 322 C 950 325 1005 305 998 268 C 985 215 872 220 872 318 C 872 400 960 410 1004 370
    """)
}

test "each M begins a stroke, and a curve ends at its last point" {
  strokes = strokes_of("M 0 0 L 1 2 3 4 M 5 5 C 5 9 9 9 9 5", origin: Point { x: 10.0 }, scale: 2.0)
  expect strokes[0].spots.map(spot => (spot.x, spot.y)) == [(10, 0), (12, 4), (16, 8)]
  expect strokes[1].spots[8] == Spot { x: 24, y: 16 }
    and strokes[1].spots.last() == Spot { x: 28, y: 10 }
}
