// Finds where each letter goes as it swells. Its shift is made of a slide along its line, and a
// parting, which takes the whole line up or down. Both stop short of a bump.
import ./bumping { free_share }
import ./confining { confined }
import ./enclosures { enclosures_of }
import ./geometry { Point, bounds_of }
import ./lines { lines_of }
import ./mold { Mold }
import ./parting { partings_of }
import ./skeleton { Skeleton }
import ./sliding { wanted_slides }
import ./swelling { Stance, full_swell }

// A caught hook stops this much sooner than it has to, which leaves it a little room to slide.
const hook_slack = 2.5

pub fn stances_of(molds: [Mold], swells: [F64]) -> List<Stance> {
  require swells.size == molds.size
  claim result.size == molds.size

  // Each letter keeps its own air, wherever it goes.
  claim every i, swell in swells { identical(result[i].swell, swell) }

  shifts = shifts_of(molds.map(mold => mold.skeleton), swells)
  List.filled_by(molds.size, i => Stance { swell: swells[i], shift: shifts[i] })
}

// A border moves with all that's in it. Then those letters move as they would without it, as far as
// there's room. A name with no border is one enclosure, which has no wall.
pub fn shifts_of(skeletons: [Skeleton], swells: [F64]) -> List<Point> {
  var shifts = skeletons.map(_ => Point {})
  for enclosure in enclosures_of(skeletons) {
    letters = enclosure.letters(skeletons, shifts)
    var moves = slide_and_part(letters, enclosure.members.map(i => swells[i]))
    if enclosure.wall(skeletons, swells, shifts) is some(wall) {
      moves = confined(letters, moves, wall)
    }

    enclosure.carry(edit shifts, moves)
  }

  shifts
}

// The moves of letters that have nothing round them, and only one another in their way.
fn slide_and_part(skeletons: [Skeleton], swells: [F64]) -> List<Point> {
  lines = lines_of(skeletons.map(skeleton => skeleton.bounds))
  slides = wanted_slides(lines, skeletons, swells)
  (everyone, written) = (lines.flatten(), skeletons.map(_ => Point {}))

  // Where a tail hangs into the next line, the first third of the air draws it out, and the second
  // catches up on the sliding.
  way_out = partings_of(lines, skeletons, skeletons.map(_ => Stance { swell: 0.0 }))
  thirds = if way_out == written { 3.0 } else { 3.0 * (swells.max() else 0.0) / full_swell }
  (parting, sliding) = (min(thirds, 1.0), (thirds - 1.0).clamp(0.0, 1.0))

  // A caught hook stops the parting short, and then any letter may be in the way of a slide.
  unhooked = free_share(everyone, skeletons, written, way_out, :parting)
  if unhooked < 1.0 {
    whole_way = bounds_of(way_out).height()
    parted = moved(written, way_out, min(parting, max(unhooked - hook_slack / whole_way, 0.0)))
    room_to_slide = free_share(everyone, skeletons, parted, slides, :sliding)
    return moved(parted, slides, min(sliding, room_to_slide))
  }

  // The lines make way for each other, so a letter can only bump into one of its own line.
  share = lines.map(line => free_share(line, skeletons, written, slides, :sliding)).min() else 1.0
  slid = moved(written, slides, min(sliding, share))
  stances = List.filled_by(skeletons.size, i => Stance { swell: swells[i], shift: slid[i] })
  moved(slid, partings_of(lines, skeletons, stances), parting)
}

fn moved(shifts: [Point], moves: [Point], share: F64) -> List<Point> {
  List.filled_by(shifts.size, i => shifts[i] + moves[i] * share)
}
