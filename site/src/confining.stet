// Cuts down the moves of the letters in a border, to what there's room for.
import ./bumping { free_share, free_share_past }
import ./geometry { Point }
import ./lines { lines_of }
import ./skeleton { Skeleton }
import ./words { spaces_along }

// All that's round some letters. Each of them stops its berth sooner than it has to, which leaves
// it room to swell.
pub data Wall { skeleton: Skeleton, berths: List<F64> }

// `wanted` is where the letters would go with no border.
pub fn confined(letters: [Skeleton], wanted: [Point], wall: Wall) -> List<Point> {
  (lines, written) = (lines_of(letters.map(it => it.bounds)), letters.map(_ => Point {}))
  everyone = List.filled_by(letters.size, i => i)

  var partings = copy written
  if wanted.any(it => it.y != 0.0) {
    leeways =
      everyone.map(i => wall.leeway(letters[i], Point {}, Point { y: 1.0 }).less(wall.berths[i]))
    partings = fitted(wanted.map(it => it.y), leeways).map(y => Point { y })
  }

  parting = free_share(everyone, letters, written, partings, :parting)
  parted = partings.map(it => it * parting)

  var slides = copy written
  for line in lines {
    leeways = line.map(i => wall.leeway(letters[i], parted[i], Point { x: 1.0 }))
    along = fitted_along(
      line.map(i => wanted[i].x),
      spaces_along(line, letters),
      leeways,
      line.map(i => wall.berths[i]),
    )
    for place, i in line { slides[i].x = along[place] }
  }

  sliding = free_share(everyone, letters, parted, slides, :sliding)
  everyone.map(i => parted[i] + slides[i] * sliding)
}

// How far a letter can go back, and how far forward.
data Leeway { back: F64, forward: F64 }

fn Leeway.less(self, berth: F64) -> Leeway {
  Leeway { back: max(@back - berth, 0.0), forward: max(@forward - berth, 0.0) }
}

fn Wall.leeway(self, letter: Skeleton, start: Point, way: Point) -> Leeway {
  Leeway { back: @distance(letter, start, -way), forward: @distance(letter, start, way) }
}

// How far a letter that's shifted to `start` can go one way, before it bumps into the wall.
fn Wall.distance(self, letter: Skeleton, start: Point, way: Point) -> F64 {
  far = @skeleton.bounds.width() + @skeleton.bounds.height()
  far * free_share_past(letter, @skeleton, start, way * far, :sliding)
}

// Loose letters huddle up and spaces open first, even if that takes most of the berths. Tight
// letters get the room that's left.
fn fitted_along(wanted: [F64], spaces: [Bool], leeways: [Leeway], berths: [F64]) -> List<F64> {
  var urgent: List<F64> = [0.0]
  for i, is_space in spaces {
    push = wanted[i + 1] - wanted[i]
    urgent.push(urgent[i] + (if is_space { push } else { min(push, 0.0) }))
  }

  places = List.filled_by(wanted.size, i => i)
  centered = urgent.map(it => it - urgent[spaces.size] / 2.0)
  first = fitted(centered, places.map(i => leeways[i].less(berths[i] / 4.0)))
  left = places.map(i => {
    Leeway { back: leeways[i].back + first[i], forward: leeways[i].forward - first[i] }.less(
      berths[i]
    )
  })

  rest = fitted(places.map(i => wanted[i] - centered[i]), left)
  places.map(i => first[i] + rest[i])
}

// As much of some moves as there's room for. If it's all on one side, they all shift that way.
fn fitted(moves: [F64], leeways: [Leeway]) -> List<F64> {
  var share = 1.0
  for a, ahead in moves {
    for b, behind in moves {
      // Less than this is only rounding.
      if ahead - behind > 1e-9 {
        share = min(share, (leeways[a].forward + leeways[b].back) / (ahead - behind))
      }
    }
  }

  var shift = 0.0
  for i, move in moves { shift = min(shift, leeways[i].forward - share * move) }
  for i, move in moves { shift = max(shift, -leeways[i].back - share * move) }
  moves.map(move => share * move + shift)
}
