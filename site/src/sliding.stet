// Works out how far letters want to slide along their line. Tight ones shoulder each other aside,
// and loose ones huddle up, so that however a name was spaced, its letters end up pressed together.
import ./geometry { Point }
import ./skeleton { Skeleton, bulk_of }
import ./swelling { full_swell }
import ./words { spaces_along }
import ./wrapping { cells_high }

// Neighbors are given this share of the room that they'd need to swell freely.
pub const squeeze = 0.54
const word_space = 0.45 * cells_high

// For each letter, the slide that it would make with nothing in its way.
pub fn wanted_slides(lines: [List<Int>], skeletons: [Skeleton], swells: [F64]) -> List<Point> {
  var slides = skeletons.map(_ => Point {})
  for line in lines {
    standings = line.map(i => Standing { skeleton: skeletons[i], swell: swells[i] })
    along = slides_from_first(standings, spaces_along(line, skeletons))

    // The line grows from its middle.
    for place, i in line { slides[i].x = along[place] - along[line.size - 1] / 2.0 }
  }

  slides
}

type Standing { skeleton: read Skeleton, swell: F64 }

// How far each letter of a line would slide, if the first stayed where it is.
fn slides_from_first(line: [Standing], spaces: [Bool]) -> List<F64> {
  var slides: List<F64> = [0.0]
  for i in 1..line.size {
    wanted =
      (push_between(line[i - 1], line[i]) else 0.0) + (if spaces[i - 1] { word_space } else { 0.0 })
    var slide = slides[i - 1] + wanted * firmness(line[i - 1], line[i])

    // It has to clear earlier letters too, such as a T that overhangs its neighbor.
    for earlier in 0..i - 1 {
      push = push_between(line[earlier], line[i]) else continue
      slide = max(slide, slides[earlier] + min(push, push * firmness(line[earlier], line[i])))
    }

    slides.push(slide)
  }

  slides
}

// How far the right letter would have to move to be snug against the left one. It's none if they
// pass over each other.
fn push_between(left: Standing, right: Standing) -> F64? {
  // A fuller letter is given only some of the extra room that it needs, and squashes its neighbor.
  (first, second) = (left.skeleton.spread(left.swell), right.skeleton.spread(right.swell))
  extra = (first - second).abs()
  apart = squeeze * (first + second - 0.35 * extra) + 7.0 * bulk_of(left.skeleton, right.skeleton)
  var push = -F64.infinity()
  for a in left.skeleton.bones {
    for b in right.skeleton.bones {
      down = a.y - b.y
      if down.abs() < apart {
        push = max(push, a.x - b.x + (apart * apart - down * down).sqrt())
      }
    }
  }

  if push.is_finite() { push } else { none }
}

// With no air, letters stay where they were written. This rises quickly from that 0 to 1.
fn firmness(a: Standing, b: Standing) -> F64 {
  slack = 1.0 - min(1.0, (a.swell + b.swell) / (2.0 * full_swell))
  1.0 - slack * slack * slack
}
