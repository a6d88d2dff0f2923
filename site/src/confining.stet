// Cuts down the moves of the letters in a border, to what there's room for.
import ./bumping { free_share }
import ./geometry { Point }
import ./lines { lines_of }
import ./skeleton { Skeleton }
import ./words { spaces_along }

// `wanted` is where the letters would go with no border. `wall` is all that's round them, and each
// letter stops its `berth` sooner than it has to, which leaves it room to swell.
pub fn confined(
  letters: [Skeleton],
  wanted: [Point],
  wall: Skeleton,
  berths: [F64],
) -> List<Point> {
  walled = letters + [wall]
  (lines, written) = (lines_of(letters.map(it => it.bounds)), letters.map(_ => Point {}))
  everyone = List.filled_by(letters.size, i => i)

  var partings = copy written
  if wanted.any(it => it.y != 0.0) {
    leeways = everyone.map(i => leeway_of(i, walled, Point {}, Point { y: 1.0 }).less(berths[i]))
    partings = fitted(wanted.map(it => it.y), leeways).map(y => Point { y })
  }

  parting = free_share(everyone, letters, written, partings, :parting)
  parted = partings.map(it => it * parting)

  var slides = copy written
  for line in lines {
    leeways = line.map(i => leeway_of(i, walled, parted[i], Point { x: 1.0 }))
    along = fitted_along(
      line.map(i => wanted[i].x),
      spaces_along(line, letters),
      leeways,
      line.map(i => berths[i]),
    )
    for place, i in line { slides[i].x = along[place] }
  }

  sliding = free_share(everyone, letters, parted, slides, :sliding)
  everyone.map(i => parted[i] + slides[i] * sliding)
}

// How far a letter can go back, and how far forward.
data Leeway { back: F64, forward: F64 }

fn Leeway.less(self, berth: F64) -> Leeway {
  Leeway { back: max(@back - berth, 0.0), forward: max(@forward - berth, 0.0) }
}

// The wall is the last of the skeletons.
fn leeway_of(letter: Int, walled: [Skeleton], start: Point, way: Point) -> Leeway {
  Leeway { back: reach(letter, walled, start, -way), forward: reach(letter, walled, start, way) }
}

fn reach(letter: Int, walled: [Skeleton], start: Point, way: Point) -> F64 {
  wall = walled.size - 1
  far = walled[wall].bounds.width() + walled[wall].bounds.height()
  shifts = List.filled_by(walled.size, i => if i == letter { start } else { Point {} })
  moves = List.filled_by(walled.size, i => if i == letter { way * far } else { Point {} })
  far * free_share([wall, letter], walled, shifts, moves, :sliding)
}

// Loose letters huddle up and spaces open first, even if that takes most of the berths. Tight
// letters get the room that's left.
fn fitted_along(wanted: [F64], spaces: [Bool], leeways: [Leeway], berths: [F64]) -> List<F64> {
  var urgent: List<F64> = [0.0]
  for i, is_space in spaces {
    push = wanted[i + 1] - wanted[i]
    urgent.push(urgent[i] + (if is_space { push } else { min(push, 0.0) }))
  }

  places = List.filled_by(wanted.size, i => i)
  centered = urgent.map(it => it - urgent[spaces.size] / 2.0)
  first = fitted(centered, places.map(i => leeways[i].less(berths[i] / 4.0)))
  left = places.map(i => {
    Leeway { back: leeways[i].back + first[i], forward: leeways[i].forward - first[i] }.less(
      berths[i]
    )
  })

  rest = fitted(places.map(i => wanted[i] - centered[i]), left)
  places.map(i => first[i] + rest[i])
}

// As much of some moves as there's room for. If it's all on one side, they all shift that way.
fn fitted(moves: [F64], leeways: [Leeway]) -> List<F64> {
  var share = 1.0
  for a, ahead in moves {
    for b, behind in moves {
      // Less than this is only rounding.
      if ahead - behind > 1e-9 {
        share = min(share, (leeways[a].forward + leeways[b].back) / (ahead - behind))
      }
    }
  }

  var shift = 0.0
  for i, move in moves { shift = min(shift, leeways[i].forward - share * move) }
  for i, move in moves { shift = max(shift, -leeways[i].back - share * move) }
  moves.map(move => share * move + shift)
}
