// Works out how far two close lines of writing have to part, to be out of each other's way.
import ./bumping { elbow_room }
import ./geometry { Point }
import ./skeleton { Skeleton, bulk_of }
import ./swelling { Stance }

// Lines are given this share of the room that they'd need to swell freely. With less, one could
// keep two letters of the other from pressing, where they only meet at the top, as an A and a T do.
const squeeze = 0.25

// Beside a letter, the room that's kept over it falls away this steeply. If it just ended, a line
// would jump as a tail slid by.
const steepness = 3.0

// For each letter, the move that takes its whole line clear of the others. The top line is first.
pub fn partings_of(lines: [List<Int>], skeletons: [Skeleton], stances: [Stance]) -> List<Point> {
  // Either line could give way, so each goes half as far as it would have to alone.
  var downs = lines.map(_ => 0.0), ups = lines.map(_ => 0.0)
  pushes = List.filled_by(
    lines.size,
    lower => lines[..lower].map(upper => push_between(upper, lines[lower], skeletons, stances)),
  )
  for lower, from_above in pushes {
    for upper, push in from_above { downs[lower] = max(downs[lower], downs[upper] + push) }
  }

  for lower, from_above in reverse pushes {
    for upper, push in from_above { ups[upper] = max(ups[upper], ups[lower] + push) }
  }

  var partings = skeletons.map(_ => Point {})
  for level, line in lines {
    for i in line { partings[i].y = (downs[level] - ups[level]) / 2.0 }
  }

  partings
}

// How far the lower line would have to move down. It's negative if there's room to spare.
fn push_between(upper: [Int], lower: [Int], skeletons: [Skeleton], stances: [Stance]) -> F64 {
  var push = -F64.infinity()
  for i in upper {
    for j in lower {
      swells = skeletons[i].spread(stances[i].swell) + skeletons[j].spread(stances[j].swell)
      bulk = bulk_of(skeletons[i], skeletons[j])
      offset = stances[i].shift - stances[j].shift
      (top, bottom) = (skeletons[i].bounds.shifted(offset), skeletons[j].bounds)

      // Most letters are too far apart to matter, which their boxes show.
      if top.bottom - bottom.top + headroom(-top.shared_width(bottom), swells, bulk) <= push {
        continue
      }

      for a in skeletons[i].bones {
        for b in skeletons[j].bones {
          push =
            max(push, a.y + offset.y - b.y + headroom((a.x + offset.x - b.x).abs(), swells, bulk))
        }
      }
    }
  }

  push
}

// How far a point has to be above one on the next line that's `aside` from it. This is level for
// half the way to a swollen neighbor, so that a tail can't wedge itself between the two.
fn headroom(aside: F64, swells: F64, bulk: F64) -> F64 {
  elbow_room * bulk + squeeze * swells - steepness * max(0.0, aside - 4.5 * bulk - swells / 4.0)
}
