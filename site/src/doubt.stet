// Scores a body as the home of a dot or a bar. The less doubt, the better. Every distance here is
// a share of the writing's typical height, and a cost counts as that much more distance.
import ./geometry { Point, bounds_of }
import ./handwriting { Shape, touching }

// The least doubtful of the bodies among `choices`.
pub fn best_of(choices: [Int], shapes: [Shape], mark: Shape) -> Int? {
  choices.filter(i => shapes[i].kind == :body).min_by(i => doubt(mark, shapes[i]))
}

// How unlikely it is that a mark was meant for this body, in thousandths of the writing's height.
pub fn doubt(mark: Shape, body: Shape) -> Int {
  (point, gap) = mark.approach(body)
  as_dot = doubt_of_dot(mark.bounds.middle(), body)
  share = if mark.kind == :bar {
    // One that's out of reach doesn't touch, however near it is.
    miss = if gap < mark.reach { gap } else { max(gap, touching) }
    miss + doubt_along_bar((point.x - mark.bounds.left) / mark.bounds.width(), miss)
  } else if gap >= touching {
    touching + as_dot
  } else if mark.is_spot() {
    // Unless it all but touches, being near counts for less than being over a stem.
    min(5.0 * gap, touching + as_dot)
  } else {
    gap
  }

  (share * 1000.0).to_int_clamped()
}

// A bar usually crosses its letter, as in a t, or starts from it, as in an E. If only its far end
// reaches a body, it has probably just run into the next letter. Passing under one is no better.
fn doubt_along_bar(share: F64, gap: F64) -> F64 {
  if share < 0.15 { 0.05 } else if share > 0.85 or gap >= touching { 0.14 } else { 0.0 }
}

// A dot belongs over the top of something, and for choice over something narrow. A tall neighbor
// is often nearer than its own i, but rises past it.
fn doubt_of_dot(dot: Point, body: Shape) -> F64 {
  top = body.top()

  // Only the upper half counts, since a hook can reach in under the letter before.
  middle = body.bounds.middle()
  head = bounds_of(body.points.filter(point => point.y <= middle.y))
  aside = max(0.0, max(head.left - dot.x, dot.x - head.right))
  above = top.y - dot.y
  below = dot.y - body.bounds.bottom
  upright = if above > 0.0 { 0.2 * above } else { 0.4 + 0.2 * max(below, 0.0) }
  is_narrow = body.bounds.width() < 0.55 * body.bounds.height()
  0.7 * aside + 0.3 * (top.x - dot.x).abs() + upright + (if is_narrow { 0.0 } else { 0.25 })
}
