// Finds a place on the board for each letter's number, where it covers no other.
import ./geometry { Bounds, Point, bounds_of, distance_to_line, resampled }
import ./stroke { board_height, board_width }

// A letter's lines, on the board.
pub data Ink { points: List<Point>, is_pinned: Bool }

// `room` is all that it covers, with its pin. If it could be taken for another letter's number, it
// has a leader, which is a line to that point of its own letter.
pub data Badge { middle: Point, room: Bounds, leader: Point? }

pub const radius = 15.0
const pin_reach = 30.0
const drop = 42.0
const step = 12

// The tally of letters and holes lies over the foot of the board.
const board = Bounds {
  left: 0.0,
  top: 0.0,
  right: F64(board_width),
  bottom: F64(board_height - 15),
}

// A letter only goes without if the whole board is full of numbers.
pub fn badges_for(letters: [Ink]) -> List<Badge?> {
  claim result.size == letters.size
  claim every later, badge in result {
    every earlier in 0..later { are_apart(result[earlier], badge) }
  }

  boxes = letters.map(letter => bounds_of(letter.points))
  var badges = List<Badge?>()
  for own, letter in letters {
    badges.push(best_badge(letter, boxes[own], boxes[..own] + boxes[own + 1..], badges))
  }

  badges
}

fn are_apart(a: Badge?, b: Badge?) -> Bool {
  not (a is some(first) and b is some(second) and first.room.meets(second.room))
}

fn best_badge(letter: Ink, box: Bounds, others: [Bounds], placed: [Badge?]) -> Badge? {
  claim every earlier in placed { are_apart(earlier, result) }

  var best: Badge? = none, least = F64.infinity()
  for (middle, remoteness) in places_round(box) {
    if remoteness >= least { break }
    room = room_at(middle, letter.is_pinned)
    if board.union(room) != board { continue }
    if placed.any(it => it is some(earlier) and earlier.room.meets(room)) { continue }

    // It's worth going some way to keep off the writing, and off other numbers' leaders.
    badge = Badge { middle, room, leader: leader_from(middle, letter, others) }
    is_on_writing = box.meets(room) or others.any(other => other.meets(room))
    is_crossed =
      placed.any(it => it is some(earlier) and (hides(badge, earlier) or hides(earlier, badge)))
    cost = remoteness
      + (if is_on_writing { 400.0 } else { 0.0 })
      + (if is_crossed { 100.0 } else { 0.0 })
    if cost < least {
      best = badge
      least = cost
    }
  }

  best
}

// Places all over the board, each with how far it is from just under the letter, or failing that
// just over it. The nearest is first.
fn places_round(box: Bounds) -> List<(Point, F64)> {
  under = Point { x: box.middle().x, y: box.bottom + drop }
  over = Point { ..under, y: box.top - drop }
  var places = List<(Point, F64)>()
  for row in 0..=board_height / step {
    for column in 0..=board_width / step {
      place = Point {
        x: under.x % F64(step) + F64(column * step),
        y: under.y % F64(step) + F64(row * step),
      }

      places.push((place, min(stray(place - under), stray(place - over) + drop)))
    }
  }

  places.sorted_by(place => place.1)
}

// Going to one side counts for more, since that leads under another letter.
fn stray(way: Point) -> F64 { Point { ..way, x: 2.5 * way.x }.length() }

// The pin sticks out at the top right.
fn room_at(middle: Point, is_pinned: Bool) -> Bounds {
  ring = bounds_of([middle]).grown(radius + 2.0)
  if is_pinned {
    Bounds { ..ring, top: middle.y - pin_reach, right: middle.x + pin_reach }
  } else {
    ring
  }
}

fn leader_from(middle: Point, letter: Ink, others: [Bounds]) -> Point? {
  own = bounds_of(letter.points).distance_to(middle)
  if own < 1.5 * drop and others.all(other => other.distance_to(middle) > 1.4 * own) { return none }
  letter.points.min_by(point => point.distance_to(middle))
}

// Whether one number lies on the other's leader.
fn hides(cover: Badge, badge: Badge) -> Bool {
  badge.leader is some(end)
    and distance_to_line(cover.middle, resampled([badge.middle, end], 4.0)) < radius + 3.0
}
