// Finds how far letters can move before one would run into another.
import ./geometry { Bounds, Point, bounds_of, distance_to_line }
import ./skeleton { Skeleton, bulk_of }
import ./wrapping { snug_radius }

// Two letters' lines have to be this far apart for their snug skins to be well clear of each other.
pub const elbow_room = 6.5

// Polishing takes a little off the tip of a skin, so two that barely meet can be drawn clear.
const overlapping = 2.0 * snug_radius - 0.6

pub type Motion = sliding | parting

// How near two letters may come, if they start `gap` apart. A tail that's being drawn out may brush
// past a letter, so long as it digs in no deeper.
fn Motion.room(self, gap: F64, bulk: F64) -> F64 {
  match self {
    :sliding => elbow_room * bulk
    :parting => min((2.0 * snug_radius + 0.2) * bulk, gap - 0.03)
  }
}

// How much of their moves these letters can all make, if they start at `shifts`.
pub fn free_share(
  letters: [Int],
  skeletons: [Skeleton],
  shifts: [Point],
  moves: [Point],
  motion: Motion,
) -> F64 {
  var share = 1.0
  for at, a in letters {
    for b in letters[..at] {
      (shift, move) = (shifts[a] - shifts[b], moves[a] - moves[b])
      share = min(share, free_share_past(skeletons[a], skeletons[b], shift, move, motion))
    }
  }

  share
}

// How much of its move one letter can make from `shift`, while the other stays where it is.
pub fn free_share_past(
  letter: Skeleton,
  still: Skeleton,
  shift: Point,
  move: Point,
  motion: Motion,
) -> F64 {
  if move == Point {} { return 1.0 }
  bulk = bulk_of(letter, still)
  mover = points_in(swept(still.bounds, -move, bulk), letter, shift)
  if mover.is_empty() { return 1.0 }
  other = points_in(swept(bounds_of(mover), move, bulk), still, Point {})
  share_until_bump(mover, other, move, motion, bulk)
}

// All that a box comes near as it moves. There's a cell to spare, as a skeleton's box is only
// rough.
fn swept(box: Bounds, move: Point, bulk: F64) -> Bounds {
  box.union(box.shifted(move)).grown((elbow_room + 1.0) * bulk)
}

fn points_in(box: Bounds, skeleton: Skeleton, shift: Point) -> List<Point> {
  if not skeleton.bounds.shifted(shift).meets(box) { return [] }
  skeleton.points.map(point => point + shift).filter(it => box.distance_to(it) == 0.0)
}

// Two that overlap already may move as they like, since that can part them.
fn share_until_bump(mover: [Point], other: [Point], move: Point, motion: Motion, bulk: F64) -> F64 {
  gap = mover.map(point => distance_to_line(point, other)).min() else F64.infinity()
  if gap < overlapping * bulk { return 1.0 }

  (forward, room) = (move.unit(), motion.room(gap, bulk))
  var free = move.length()
  for a in mover {
    for b in other {
      (across, down) = (b.x - a.x, b.y - a.y)
      ahead = across * forward.x + down * forward.y
      aside = down * forward.x - across * forward.y
      if ahead > 0.0 and aside.abs() < room {
        free = min(free, ahead - (room * room - aside * aside).sqrt())
      }
    }
  }

  max(free, 0.0) / move.length()
}
