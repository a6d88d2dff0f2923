// A swollen letter as a sign painter would draw it: an outline, a shine where the light falls, and
// creases and a glint wherever a neighbor presses on it.
import ./geometry { Point, length_of, smoothed }
import ./mold { Mold }
import ./outline { Loop, contours_of, trace }
import ./swelling { Balloon, Stance, own_swell, swell_all }
import ./wrapping { snug_radius }

// `thickness` is how far the outline is from the pen's line, where nothing is in the way.
pub data Figure {
  outline: List<Loop> = [],
  shines: List<Loop> = [],
  glints: List<Loop> = [],
  creases: List<Loop> = [],
  thickness: F64,
}

pub fn Figure.details(self) -> List<Loop> { @shines + @glints + @creases }

const toward_light = Point { x: -0.6, y: -0.8 }

const least_gap = 0.25
const deepest_dent = 0.8

pub fn figures_of(molds: [Mold], stances: [Stance]) -> List<Figure> {
  claim result.size == molds.size

  // A letter's outline has a loop for each contour of its swollen skin.
  claim every i, balloon in swell_all(molds, stances) {
    result[i].outline.size == contours_of(balloon.skin).size
  }

  balloons = swell_all(molds, stances)
  List.filled_by(molds.size, i => figure_of(i, balloons[i], molds, stances))
}

fn figure_of(own: Int, balloon: Balloon, molds: [Mold], stances: [Stance]) -> Figure {
  claim result.outline.size == contours_of(balloon.skin).size

  mold = molds[own]
  var figure = Figure { thickness: mold.skeleton.thickness(balloon.stance.swell) }
  for traced in trace(balloon.skin, balloon.depth) {
    var rim = rim_of(traced.polished(), mold, balloon)
    for edit it in rim {
      if it.is_jammed {
        it.point += it.inward * give_of(own, it.point, molds, stances)
      }
    }

    figure.outline.push(Loop { points: rim.map(it => it.point) })
    for lit in stretches(rim, it => -it.inward.dot(toward_light) > 0.72 and it.squash == 0.0) {
      if shine_along(lit, 0.4, 0.13) is some(shine) { figure.shines.push(shine) }
    }

    for pressed in stretches(rim, it => it.squash > 0.0) {
      figure.creases.append(creases_along(pressed))
      if shine_along(pressed[pressed.size / 6..pressed.size * 2 / 3], 0.45, 0.1) is some(glint) {
        figure.glints.push(glint)
      }
    }
  }

  figure
}

// A point of an outline. `squash` is how much further it would have gone but for a neighbor. It's
// jammed if the snug skin holds it out as far as the wall between them.
data Rim { point: Point, inward: Point, thickness: F64, squash: F64, is_jammed: Bool }

fn rim_of(edge: Loop, mold: Mold, balloon: Balloon) -> List<Rim> {
  count = edge.points.size
  (place, swell) = (mold.skeleton.place, own_swell(mold, balloon.stance))
  List.filled_by(count, i => {
    point = edge.points[i]
    along = edge.points[(i + 3) % count] - edge.points[(i + count - 3) % count]
    distance = max(0.0, mold.distance.at(point))
    clearance = balloon.clearance.at(point)
    is_pressed = clearance < 1.1 * mold.grain()
    Rim {
      point: place.put(point) + balloon.stance.shift,
      inward: along.unit().turned(),
      thickness: (distance + snug_radius) * place.scale,
      squash: if is_pressed { max(0.0, swell - distance) * place.scale } else { 0.0 },
      is_jammed: clearance * place.scale < least_gap,
    }
  })
}

// Two snug skins that barely meet are drawn clear, since polishing takes a little off their tips.
// Air blunts a tip, so then it has to be dented instead, and this says how far.
fn give_of(own: Int, point: Point, molds: [Mold], stances: [Stance]) -> F64 {
  var give = 0.0
  for other, neighbor in molds {
    if other == own { continue }
    place = neighbor.skeleton.place
    outside = neighbor.outside_at(place.undone().put(point - stances[other].shift)) * place.scale
    give = max(give, least_gap - outside)
  }

  min(give, min(deepest_dent * molds[own].skeleton.place.scale, 10.0 * stances[own].swell))
}

// The unbroken parts of a rim that pass a test.
fn stretches(rim: [Rim], passes: fn(Rim) -> Bool) -> List<List<Rim>> {
  start = rim.find_where(it => not passes(it)) else 0
  from_a_break = rim[start..] + rim[..start]
  from_a_break.split_where(it => not passes(it)).filter(it => it.size > 4).map(it => it.list())
}

// A streak beside the rim. Its distance from that and its half-width are shares of the thickness.
fn shine_along(stretch: [Rim], inset: F64, half_width: F64) -> Loop? {
  spine = smoothed(stretch.map(it => it.point + it.inward * (inset * it.thickness)), 12)
  length = length_of(spine)
  thickness = stretch.sum(it => it.thickness) / F64(stretch.size)
  if length < 0.45 * thickness { return none }
  widest = min(half_width * thickness, 0.2 * length)
  brush(spine, share => widest * (4.0 * share * (1.0 - share)).sqrt()).polished()
}

// The skin buckles toward each end of a flattened stretch, and more so as it's pressed harder.
// The neighbor's outline runs the other way, so its creases fall between these.
fn creases_along(stretch: [Rim]) -> List<Loop> {
  squash = stretch.map(it => it.squash).max() else 0.0
  var creases = List<Loop>()
  for (place, lean) in [(stretch.size / 7, 1.0), (stretch.size * 5 / 7, -1.0)] {
    root = stretch[place]
    length = min(min(0.6 * root.thickness, 1.2 * squash), 0.6 * F64(stretch.size))
    if length > 2.5 { creases.push(crease(root, length, lean)) }
  }

  creases
}

// A tapering line that goes in from the rim, and curls to one side.
fn crease(root: Rim, length: F64, lean: F64) -> Loop {
  spine = List.filled_by(9, i => {
    share = F64(i) / 8.0
    curl = root.inward.turned() * (0.6 * lean * share * share)
    root.point + (root.inward * share + curl) * length
  })

  brush(spine, share => 0.85 * (1.0 - share))
}

// The mark that a brush leaves along a line, given its half-width from the start, 0, to the end, 1.
fn brush(spine: [Point], half_width: fn(F64) -> F64) -> Loop {
  last = spine.size - 1
  var one_side = List<Point>(), other_side = List<Point>()
  for i, point in spine {
    across = (spine[min(i + 1, last)] - spine[max(i - 1, 0)]).unit().turned()
      * half_width(F64(i) / F64(last))
    one_side.push(point - across)
    other_side.push(point + across)
  }

  Loop { points: one_side + other_side.reversed() }
}
