// Slides swelling letters along their row. Tight ones shoulder each other aside, and loose ones
// huddle up, so that however a name was spaced, its letters end up fat and pressed together.
import ./geometry { Point, rows_of }
import ./mold { Mold }
import ./swelling { Stance, full_swell }
import ./wrapping { cells_high, snug_radius }

// Neighbors are given this share of the room that they'd need to swell freely.
const squeeze = 0.54
const word_space = 0.45 * cells_high

// Two letters' lines have to be this far apart for their snug skins to be clear of each other.
const elbow_room = 6.5

pub fn stances_of(molds: [Mold], swells: [F64]) -> List<Stance> {
  require swells.size == molds.size
  claim result.size == molds.size

  // Each letter keeps its own air, wherever it slides.
  claim every i, swell in swells { identical(result[i].swell, swell) }

  var stances = swells.map(swell => Stance { swell })
  for row in rows_of(molds.map(mold => mold.bounds)) {
    shifts = shifts_along(row.map(i => Standing { mold: molds[i], swell: swells[i] }))

    // The row grows from its middle.
    for place, i in row {
      stances[i].shift.x = shifts[place] - shifts[row.size - 1] / 2.0
    }
  }

  // A tail can hang between the letters of the next line. All sliding stops before it hits one.
  var share = 1.0
  for later, mold in molds {
    for earlier, other in molds[..later] {
      share = min(share, free_share(mold, other, stances[later].shift.x - stances[earlier].shift.x))
    }
  }

  for edit stance in stances { stance.shift *= share }
  stances
}

// How much of a slide one letter can make before it bumps into another. Two that touch already may
// slide as they like, since that can part them.
fn free_share(mover: Mold, other: Mold, slide: F64) -> F64 {
  swept = mover.bounds.union(mover.bounds.shifted(Point { x: slide }))
  if not swept.grown(elbow_room).meets(other.bounds) { return 1.0 }

  var share = 1.0
  for a in mover.bones {
    for b in other.bones {
      (across, down) = (b.x - a.x, b.y - a.y)
      if down.abs() >= elbow_room { continue }
      if a.distance_to(b) < 2.0 * snug_radius { return 1.0 }
      if across * slide > 0.0 {
        room = across.abs() - (elbow_room * elbow_room - down * down).sqrt()
        share = min(share, max(room, 0.0) / slide.abs())
      }
    }
  }

  share
}

type Standing { mold: read Mold, swell: F64 }

fn shifts_along(row: [Standing]) -> List<F64> {
  gaps = List.filled_by(row.size - 1, i => -row[i].mold.bounds.shared_width(row[i + 1].mold.bounds))
  usual_gap = gaps.sorted().get((gaps.size - 1) / 2) else 0.0
  var shifts: List<F64> = [0.0]
  for i in 1..row.size {
    starts_word = gaps[i - 1] > max(2.2 * usual_gap, word_space)
    wanted =
      (push_between(row[i - 1], row[i]) else 0.0) + (if starts_word { word_space } else { 0.0 })
    var shift = shifts[i - 1] + wanted * firmness(row[i - 1], row[i])

    // It has to clear earlier letters too, such as a T that overhangs its neighbor.
    for earlier in 0..i - 1 {
      push = push_between(row[earlier], row[i]) else continue
      shift = max(shift, shifts[earlier] + min(push, push * firmness(row[earlier], row[i])))
    }

    shifts.push(shift)
  }

  shifts
}

// How far the right letter would have to move to be snug against the left one. It's none if they
// pass over each other.
fn push_between(left: Standing, right: Standing) -> F64? {
  // A fuller letter is given only some of the extra room that it needs, and squashes its neighbor.
  extra = (left.swell - right.swell).abs()
  apart = squeeze * (left.swell + right.swell - 0.35 * extra) + 7.0
  var push = -F64.infinity()
  for a in left.mold.bones {
    for b in right.mold.bones {
      down = a.y - b.y
      if down.abs() < apart {
        push = max(push, a.x - b.x + (apart * apart - down * down).sqrt())
      }
    }
  }

  if push.is_finite() { push } else { none }
}

// With no air, letters stay where they were written. This rises quickly from that 0 to 1.
fn firmness(a: Standing, b: Standing) -> F64 {
  slack = 1.0 - min(1.0, (a.swell + b.swell) / (2.0 * full_swell))
  1.0 - slack * slack * slack
}
