// Judges which bodies are parts of one letter. Every distance here is a share of the writing's
// typical height.
import ./geometry { Bounds, Point, distance_to_line, length_of }
import ./handwriting { Shape, are_in_line, joined_bounds, touching, widest_stem }

// Strokes that are one over the other can be this far apart, and still be one letter.
const nearby = 0.17

// The pairs of bodies that are parts of one letter.
pub fn joins_of(shapes: [Shape]) -> List<(Int, Int)> {
  var joins = List<(Int, Int)>(), gapped = List<(Int, Int)>()
  for later, shape in shapes {
    if shape.kind == :bar and stems_bridged_by(shape, shapes) is some(stems) { joins.push(stems) }
    if shape.kind != :body { continue }
    for earlier, other in shapes[..later] {
      if other.kind != :body or not are_one_letter(shape, other, shapes) { continue }
      if shape.approach(other).1 < touching {
        joins.push((earlier, later))
      } else {
        gapped.push((earlier, later))
      }
    }
  }

  // With a gap between one and the other, they may be letters on two lines.
  boxes = joined_bounds(shapes, joins)
  positions = List.filled_by(shapes.size, i => i)
  bodies = positions.filter(i => shapes[i].kind == :body).map(i => boxes[i])
  joins + gapped.filter(((a, b)) => not are_on_two_lines(boxes[a], boxes[b], bodies))
}

// Each is in a line of writing, and no other letter is in both of those.
fn are_on_two_lines(a: Bounds, b: Bounds, bodies: [Bounds]) -> Bool {
  others = bodies.filter(box => box != a and box != b)
  others.any(box => are_in_line(a, box))
    and others.any(box => are_in_line(b, box))
    and not others.any(box => are_in_line(a, box) and are_in_line(b, box))
}

fn are_one_letter(a: Shape, b: Shape, shapes: [Shape]) -> Bool {
  if is_large_dot_of(a, b) or is_large_dot_of(b, a) { return true }
  if not a.bounds.grown(nearby).meets(b.bounds) { return false }

  (_, gap) = a.approach(b)
  (narrow, wide) = if a.bounds.width() < b.bounds.width() {
    (a.bounds, b.bounds)
  } else {
    (b.bounds, a.bounds)
  }

  // One is over or under the other, as in a Y that's a V on a stem, and not beside it.
  is_within = wide.left + touching < narrow.middle().x < wide.right - touching
  if is_within or wide.shared_width(narrow) > max(0.3 * narrow.width(), touching) {
    return gap < nearby
  }

  // Two wide shapes that only brush sides, as in "oo", are still two letters.
  reach = if points_at(a, b, shapes) or points_at(b, a, shapes) { touching } else { a.reach }
  ends_meet = a.ends().any(end => distance_to_line(end, b.ends()) < reach)
  ends_meet
    or (gap < reach and (narrow.width() < widest_stem or is_limb_of(a, b) or is_limb_of(b, a)))
}

// Whether a stroke comes to a point by the middle of a straight one, with no other stem in between,
// to make a hasty K, R, B or Y of ordinary width. A neighbor meets a stem at an end, or all along.
fn points_at(limb: Shape, stem: Shape, shapes: [Shape]) -> Bool {
  middle = stem.points.filter(point => (point.y - stem.bounds.middle().y).abs() < 0.15)
  waist = middle.min_by(point => distance_to_line(point, limb.points)) else return false
  tip = limb.points.min_by(point => point.distance_to(waist)) else panic("no points")
  gap = tip.distance_to(waist)
  limb.bounds.union(stem.bounds).width() > 0.5
    and stem.bounds.height() > 0.5
    and length_of(stem.points) < 1.1 * stem.ends()[0].distance_to(stem.ends()[1])
    and [-0.2, 0.2].all(y => distance_to_line(waist + Point { y }, limb.points) > gap + 0.05)
    and not shapes.any(
      it => it != limb and it != stem and it.is_stem() and distance_to_line(tip, it.points) < gap
    )
}

// A ring or a heart can be too large for a dot, and still be plainly one from the stem under it.
fn is_large_dot_of(dot: Shape, stem: Shape) -> Bool {
  is_small = max(dot.bounds.width(), dot.bounds.height()) < 0.45 * min(stem.bounds.height(), 1.1)
  above = stem.bounds.top - dot.bounds.bottom
  is_small
    and stem.is_stem()
    and 0.0 < above < 0.5 * stem.bounds.height()
    and dot.bounds.left < stem.top().x < dot.bounds.right
}

fn is_limb_of(limb: Shape, other: Shape) -> Bool {
  is_arm_of(limb, other) or is_next_arch(limb, other)
}

// Whether an arch springs from the leg of another, as in an m.
fn is_next_arch(arch: Shape, other: Shape) -> Bool {
  arch.is_arch()
    and other.has_right_foot()
    and arch.bounds.middle().x > other.bounds.right
    and (arch.bounds.bottom - other.bounds.bottom).abs() < nearby
    and distance_to_line(arch.ends_from_left()[0], other.points) < touching
}

// Whether a stroke comes down onto another, which goes on below it, as the short arm of a Y does.
fn is_arm_of(arm: Shape, other: Shape) -> Bool {
  (fork, _) = arm.approach(other)
  arm.is_fairly_straight()
    and other.is_fairly_straight()
    and arm.bounds.middle().y < fork.y < other.bounds.bottom - nearby
}

// The two stems of an H, if this is its bar. It meets both well away from their ends, and
// overshoots them about equally, which the bar of a t that runs into an l doesn't.
fn stems_bridged_by(bar: Shape, shapes: [Shape]) -> (Int, Int)? {
  var crossings = List<(F64, Int)>()
  for index, stem in shapes {
    if stem.kind != :body
        or not stem.is_stem()
        or not stem.bounds.grown(touching).meets(bar.bounds) {
      continue
    }

    (point, gap) = stem.approach(bar)
    share = (point.y - stem.bounds.top) / stem.bounds.height()
    if gap < bar.reach and 0.25 < share < 0.8 { crossings.push((point.x, index)) }
  }

  // A stem that was gone over again is still one stem.
  (left_x, left) = try crossings.min()
  (right_x, right) = try crossings.max()
  if crossings.any(((x, _)) => min(x - left_x, right_x - x) >= touching) { return none }
  if right_x - left_x < touching { return none }
  lopsidedness = (left_x - bar.bounds.left) - (bar.bounds.right - right_x)
  if lopsidedness.abs() > 0.15 or has_top_bar(shapes[left], shapes) { return none }
  (left, right)
}

// The stem of an E or an F has one, and that of an H doesn't. One that's clear above the stem is on
// the line before.
fn has_top_bar(stem: Shape, shapes: [Shape]) -> Bool {
  top = stem.top()
  shapes.any(bar => {
    start = bar.ends_from_left()[0]
    bar.kind == :bar
      and start.x < bar.bounds.middle().x
      and start.distance_to(top) < (if bar.bounds.bottom < top.y { touching } else { nearby })
  })
}
