// Finds where a letter will meet itself as it swells, as between the arms of an E. A crease is left
// there, or a fat letter would be only a blob.
import ./field { Field, Grid, Nearest }
import ./geometry { Point }
import ./outline { Loop }
import ./regions { take_census }

// Two places on an outline make a fold between them if they're this far apart, going along it.
// So a sharp corner gets a long crease, and a gentle bend gets none.
const shortest_way_round = 21.0
const look_ahead = 12.0
const fewest_points = 14

// The points of a letter's outline, each with its loop and its distance along that.
pub data Shore { points: List<Point> = [], places: List<Place> = [] }
pub data Place { loop_number: Int, along: F64, loop_length: F64, is_hole: Bool }

pub fn shore_of(loops: [Loop]) -> Shore {
  var shore = Shore {}
  for loop_number, each_loop in loops {
    (loop_length, is_hole) = (each_loop.length(), each_loop.area() < 0.0)
    var along = 0.0
    for i, point in each_loop.points {
      if i > 0 { along += point.distance_to(each_loop.points[i - 1]) }
      shore.points.push(point)
      shore.places.push(Place { loop_number, along, loop_length, is_hole })
    }
  }

  shore
}

// How far apart two places are along the outline, which is endless if they're on different loops.
fn way_round(a: Place, b: Place) -> F64 {
  if a.loop_number != b.loop_number { return F64.infinity() }
  one_way = (a.along - b.along).abs()
  min(one_way, a.loop_length - one_way)
}

// Points along every fold. One lies between two cells of air whose nearest shores are far apart.
pub fn folds_of(distance: Field, shore: Shore, nearest: Nearest) -> List<Point> {
  grid = distance.grid
  var folds = List<Point>()
  for cell in 0..grid.size() - grid.width {
    if distance.values[cell] < 0.0 or cell % grid.width == grid.width - 1 { continue }
    for next in [cell + 1, cell + grid.width] {
      (a, b) = (nearest.sites[cell], nearest.sites[next])
      apart = way_round(shore.places[a], shore.places[b])
      if distance.values[next] < 0.0 or apart < least_way_round(shore.places[a]) { continue }

      (first, second) = (shore.points[a], shore.points[b])
      point = equally_far(grid.point(cell), grid.point(next), first, second)
      is_fork = apart < 2.5 * shortest_way_round and is_dead_end(distance, point, first, second)
      if not is_fork { folds.push(point) }
    }
  }

  without_scraps(folds, grid)
}

// Cutting off a fork can leave a scrap of it, which would show as a nick in the outline.
fn without_scraps(folds: [Point], grid: Grid) -> List<Point> {
  var is_near_fold = List.filled(grid.size(), false)
  for point in folds {
    for corner in [Point {}, Point { x: 1.0 }, Point { y: 1.0 }] {
      is_near_fold[grid.cell_near(point + corner)] = true
    }
  }

  census = take_census(is_near_fold, grid.width)
  var sizes = List.filled(census.regions.size, 0)
  for point in folds { sizes[census.numbers[grid.cell_near(point)]] += 1 }
  folds.filter(point => sizes[census.numbers[grid.cell_near(point)]] >= fewest_points)
}

// A hole is only creased along its spine, which keeps its corners from puckering.
fn least_way_round(place: Place) -> F64 {
  max(shortest_way_round, if place.is_hole { 0.4 * place.loop_length } else { 0.0 })
}

// Whether this fold leads out of a corner and soon meets a wall. The two corners at the back of a
// slot do, and creasing them would give the slot a forked end.
fn is_dead_end(distance: Field, point: Point, a: Point, b: Point) -> Bool {
  outward = ((point - a).unit() + (point - b).unit()) / 2.0
  gain = distance.at(point + outward.unit() * look_ahead) - distance.at(point)
  outward.length() > 0.5 and gain < 0.75 * look_ahead * outward.length()
}

// The point between `from` and `to` that's as far from `a` as from `b`.
fn equally_far(from: Point, to: Point, a: Point, b: Point) -> Point {
  lead = (from.distance_to(b) - from.distance_to(a)).abs()
  lag = (to.distance_to(a) - to.distance_to(b)).abs()
  from.toward(to, lead / max(lead + lag, 0.000001))
}
