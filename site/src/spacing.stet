// Slides swelling letters along their line. Tight ones shoulder each other aside, and loose ones
// huddle up, so that however a name was spaced, its letters end up fat and pressed together. Lines
// that are in each other's way part.
import ./borders { borders_round }
import ./bumping { free_share }
import ./confining { confined }
import ./geometry { Point, bounds_of }
import ./lines { lines_of }
import ./mold { Mold }
import ./parting { partings_of }
import ./skeleton { Skeleton, bulk_of }
import ./swelling { Stance, full_swell }
import ./words { spaces_along }
import ./wrapping { cells_high }

// Neighbors are given this share of the room that they'd need to swell freely.
const squeeze = 0.54
const word_space = 0.45 * cells_high

// A caught hook stops this much sooner than it has to, which leaves it a little room to slide.
const hook_slack = 2.5

pub fn stances_of(molds: [Mold], swells: [F64]) -> List<Stance> {
  require swells.size == molds.size
  claim result.size == molds.size

  // Each letter keeps its own air, wherever it goes.
  claim every i, swell in swells { identical(result[i].swell, swell) }

  shifts = shifts_of(molds.map(mold => mold.skeleton), swells)
  List.filled_by(molds.size, i => Stance { swell: swells[i], shift: shifts[i] })
}

// A border moves with all that's in it. Then those letters move as they would without it, as far as
// there's room.
pub fn shifts_of(skeletons: [Skeleton], swells: [F64]) -> List<Point> {
  borders = borders_round(skeletons.map(it => it.bones))
  everyone = List.filled_by(skeletons.size, i => i)
  used = everyone.filter(i => borders.has(i)).sorted_by(i => -skeletons[i].bounds.width())
  var shifts = skeletons.map(_ => Point {})
  for border in [none] + used.map(i => some(i)) {
    members = everyone.filter(i => borders[i] == border)
    loads = members.map(i => everyone.filter(j => is_carried_by(j, i, borders)))
    letters = List.filled_by(members.size, at => as_one(members[at], loads[at], skeletons, shifts))
    var moves = free_shifts(letters, members.map(i => swells[i]))
    if border is some(round) {
      others = everyone.filter(i => not loads.any(load => load.has(i)))
      berths = members.map(
        i => squeeze * (skeletons[i].spread(swells[i]) + skeletons[round].spread(swells[round]))
      )
      moves = confined(letters, moves, as_one(round, others, skeletons, shifts), berths)
    }

    for at, load in loads {
      for i in load { shifts[i] += moves[at] }
    }
  }

  shifts
}

fn is_carried_by(letter: Int, carrier: Int, borders: [Int?]) -> Bool {
  letter == carrier or (borders[letter] is some(border) and is_carried_by(border, carrier, borders))
}

// One letter's skeleton, with the strokes of others added where they now are beside it.
fn as_one(main: Int, parts: [Int], skeletons: [Skeleton], shifts: [Point]) -> Skeleton {
  var whole = copy skeletons[main]
  for i in parts {
    if i == main { continue }
    offset = shifts[i] - shifts[main]
    whole.points.append(skeletons[i].points.map(point => point + offset))
    whole.bones.append(skeletons[i].bones.map(bone => bone + offset))
    whole.bounds = whole.bounds.union(skeletons[i].bounds.shifted(offset))
  }

  whole
}

fn free_shifts(skeletons: [Skeleton], swells: [F64]) -> List<Point> {
  lines = lines_of(skeletons.map(skeleton => skeleton.bounds))
  slides = slides_of(lines, skeletons, swells)
  (everyone, written) = (lines.flatten(), skeletons.map(_ => Point {}))

  // Where a tail hangs into the next line, the first third of the air draws it out, and the second
  // catches up on the sliding.
  way_out = partings_of(lines, skeletons, skeletons.map(_ => Stance { swell: 0.0 }))
  thirds = if way_out == written { 3.0 } else { 3.0 * (swells.max() else 0.0) / full_swell }
  (parting, sliding) = (min(thirds, 1.0), (thirds - 1.0).clamp(0.0, 1.0))

  // A caught hook stops the parting short, and then any letter may be in the way of a slide.
  unhooked = free_share(everyone, skeletons, written, way_out, :parting)
  if unhooked < 1.0 {
    whole_way = bounds_of(way_out).height()
    parted = moved(written, way_out, min(parting, max(unhooked - hook_slack / whole_way, 0.0)))
    room_to_slide = free_share(everyone, skeletons, parted, slides, :sliding)
    return moved(parted, slides, min(sliding, room_to_slide))
  }

  // The lines make way for each other, so a letter can only bump into one of its own line.
  share = lines.map(line => free_share(line, skeletons, written, slides, :sliding)).min() else 1.0
  slid = moved(written, slides, min(sliding, share))
  stances = List.filled_by(skeletons.size, i => Stance { swell: swells[i], shift: slid[i] })
  moved(slid, partings_of(lines, skeletons, stances), parting)
}

fn moved(shifts: [Point], moves: [Point], share: F64) -> List<Point> {
  List.filled_by(shifts.size, i => shifts[i] + moves[i] * share)
}

// For each letter, the slide that it would make with nothing in its way.
fn slides_of(lines: [List<Int>], skeletons: [Skeleton], swells: [F64]) -> List<Point> {
  var slides = skeletons.map(_ => Point {})
  for line in lines {
    standings = line.map(i => Standing { skeleton: skeletons[i], swell: swells[i] })
    shifts = shifts_along(standings, spaces_along(line, skeletons))

    // The line grows from its middle.
    for place, i in line { slides[i].x = shifts[place] - shifts[line.size - 1] / 2.0 }
  }

  slides
}

type Standing { skeleton: read Skeleton, swell: F64 }

fn shifts_along(line: [Standing], spaces: [Bool]) -> List<F64> {
  var shifts: List<F64> = [0.0]
  for i in 1..line.size {
    wanted =
      (push_between(line[i - 1], line[i]) else 0.0) + (if spaces[i - 1] { word_space } else { 0.0 })
    var shift = shifts[i - 1] + wanted * firmness(line[i - 1], line[i])

    // It has to clear earlier letters too, such as a T that overhangs its neighbor.
    for earlier in 0..i - 1 {
      push = push_between(line[earlier], line[i]) else continue
      shift = max(shift, shifts[earlier] + min(push, push * firmness(line[earlier], line[i])))
    }

    shifts.push(shift)
  }

  shifts
}

// How far the right letter would have to move to be snug against the left one. It's none if they
// pass over each other.
fn push_between(left: Standing, right: Standing) -> F64? {
  // A fuller letter is given only some of the extra room that it needs, and squashes its neighbor.
  (first, second) = (left.skeleton.spread(left.swell), right.skeleton.spread(right.swell))
  extra = (first - second).abs()
  apart = squeeze * (first + second - 0.35 * extra) + 7.0 * bulk_of(left.skeleton, right.skeleton)
  var push = -F64.infinity()
  for a in left.skeleton.bones {
    for b in right.skeleton.bones {
      down = a.y - b.y
      if down.abs() < apart {
        push = max(push, a.x - b.x + (apart * apart - down * down).sqrt())
      }
    }
  }

  if push.is_finite() { push } else { none }
}

// With no air, letters stay where they were written. This rises quickly from that 0 to 1.
fn firmness(a: Standing, b: Standing) -> F64 {
  slack = 1.0 - min(1.0, (a.swell + b.swell) / (2.0 * full_swell))
  1.0 - slack * slack * slack
}
