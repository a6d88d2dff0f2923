// Scores a body as the home of a dot or a bar. The less doubt, the better. Every distance here is
// a share of the writing's typical height, and a cost counts as that much more distance.
import ./geometry { Point, bounds_of }
import ./handwriting { Shape, touching }

// The least doubtful of the bodies among `choices`.
pub fn best_of(choices: [Int], shapes: [Shape], mark: Shape) -> Int? {
  choices.filter(i => shapes[i].kind == :body).min_by(i => doubt(mark, shapes[i]))
}

// Unless a spot all but touches, being near counts for less than being over a stem.
const spot_gap_weight = 5.0

// How unlikely it is that a mark was meant for this body, in thousandths of the writing's height.
pub fn doubt(mark: Shape, body: Shape) -> Int {
  (point, gap) = mark.approach(body)
  as_dot = doubt_of_dot(mark.bounds.middle(), body)
  share = if mark.kind == :bar {
    // One that's out of reach doesn't touch, however near it is.
    miss = if gap < mark.reach { gap } else { max(gap, touching) }
    miss + doubt_along_bar((point.x - mark.bounds.left) / mark.bounds.width(), miss)
  } else if gap >= touching {
    touching + as_dot
  } else if mark.is_spot() {
    min(spot_gap_weight * gap, touching + as_dot)
  } else {
    gap
  }

  (share * 1000.0).to_int_clamped()
}

// A bar's near end is before the first of these shares of its length, and its far end is after the
// second.
const near_end = 0.15
const far_end = 0.85

const near_end_cost = 0.05
const far_end_cost = 0.14

// A bar usually crosses its letter, as in a t, or starts from it, as in an E. If only its far end
// reaches a body, it has probably just run into the next letter. Passing under one is no better.
fn doubt_along_bar(share: F64, gap: F64) -> F64 {
  if share < near_end { return near_end_cost }
  if share > far_end or gap >= touching { far_end_cost } else { 0.0 }
}

// How much a dot's distance counts: sideways from a body's upper half, sideways from its very top,
// and straight up or down from the body.
const aside_weight = 0.7
const off_top_weight = 0.3
const upright_weight = 0.2

// The costs of a body that rises past the dot, and of one that isn't narrow.
const taller_cost = 0.4
const wide_cost = 0.25

// A narrow body's width is under this share of its height.
const widest_narrow = 0.55

// A dot belongs over the top of something, and for choice over something narrow. A tall neighbor
// is often nearer than its own i, but rises past it.
fn doubt_of_dot(dot: Point, body: Shape) -> F64 {
  top = body.top()

  // Only the upper half counts, since a hook can reach in under the letter before.
  middle = body.bounds.middle()
  head = bounds_of(body.points.filter(point => point.y <= middle.y))
  across = aside_weight * head.distance_across(dot) + off_top_weight * (top.x - dot.x).abs()

  (above, below) = (top.y - dot.y, dot.y - body.bounds.bottom)
  upright = if above > 0.0 {
    upright_weight * above
  } else {
    taller_cost + upright_weight * max(below, 0.0)
  }

  is_narrow = body.bounds.width() < widest_narrow * body.bounds.height()
  across + upright + (if is_narrow { 0.0 } else { wide_cost })
}
