// Swells letters against one another. Arithmetic proposes a shape for each, and its Skin takes as
// much of that as it can without gaining or losing a hole.
import ./field { Field }
import ./geometry { Bounds, Point }
import ./mold { Mold }
import ./placement { Placement }
import ./skin { Skin }
import ./stroke { Air, full_air }
import ./wrapping { is_depth_of }

// How far the pump can swell a letter, and how much further its extra air can.
pub const full_swell = 16.0
pub const extra_swell = 8.0

// However hard its letter is pumped, a hole keeps this share of its depth, and at least this much.
const hole_share = 0.27
pub const least_hole_depth = 1.3

// Half the width of the gap in a crease, and of that between two letters.
const crease_gap = 0.85
const letter_gap = 0.35

pub fn swell_for(air: Air, extra_air: Air) -> F64 {
  (full_swell * F64(air) + extra_swell * F64(extra_air)) / F64(full_air)
}

// How far a letter swells, and how far it has moved to make room.
pub data Stance { swell: F64, shift: Point = Point {} }

// `depth` is how far each cell is inside the skin. `clearance` is how far each cell is on this
// letter's side of the wall between it and its neighbors. Both are in its own cells, and neither
// includes the shift.
pub type Balloon {
  pub readonly stance: Stance,
  pub readonly skin: Skin,
  pub readonly depth: Field,
  pub readonly clearance: Field,
}
  claim is_depth_of(@skin, @depth)

pub fn swell_all(molds: [Mold], stances: [Stance]) -> List<Balloon> {
  require stances.size == molds.size

  // Swelling never changes the number of letters, or the number of holes or pieces in any of them.
  claim result.size == molds.size
  claim every i, balloon in result { is_same_letter(molds[i].wrapped.skin, balloon.skin) }

  List.filled_by(molds.size, i => swell(molds[i], stances[i], clearance_of(i, molds, stances)))
}

spec fn is_same_letter(snug: Skin, swollen: Skin) -> Bool {
  swollen.hole_count() == snug.hole_count()
    and swollen.piece_count() == snug.piece_count()
    // No neighbor, however full, can squash away any of what was written.
    and swollen.cells.size == snug.cells.size
    and every cell in 0..snug.cells.size {
      if snug.cells[cell] { swollen.cells[cell] }
    }
}

fn swell(mold: Mold, stance: Stance, take clearance: Field) -> Balloon {
  claim is_same_letter(mold.wrapped.skin, result.skin)

  var depth = proposed_depth(mold, own_swell(mold, stance), clearance)
  var skin = copy mold.wrapped.skin
  skin.grow(mold.reach.filter(cell => depth.values[cell] > 0.0))
  for cell, is_covered in skin.cells {
    invariant depth.grid.width == skin.width and depth.values.size == skin.cells.size
    invariant every done in 0..cell { (depth.values[done] > 0.0) == skin.cells[done] }

    value = depth.values[cell]
    if is_covered != (value > 0.0) {
      depth.values[cell] = if is_covered { 0.5 } else { -1.0 - value }
    }
  }

  Balloon { stance, skin, depth, clearance }
}

// How many of its own cells a letter swells by.
pub fn own_swell(mold: Mold, stance: Stance) -> F64 { stance.swell * mold.skeleton.stretch() }

fn proposed_depth(mold: Mold, swell: F64, clearance: Field) -> Field {
  claim result.grid.width == mold.wrapped.depth.grid.width
  claim result.values.size == mold.wrapped.depth.values.size

  (snug, skin) = (mold.wrapped.depth, mold.wrapped.skin)
  (rounding, grain) = (0.01 + 0.5 * swell, mold.grain())
  var depth = copy snug
  for cell in mold.reach {
    distance = mold.distance.values[cell]
    if distance > swell + 2.0 { continue }

    // The first region is the air outside.
    region = skin.numbers[cell]
    to_crease = mold.to_fold[cell] - crease_gap * grain
    alone = if region == 0 {
      rounded_min(swell - distance, to_crease, rounding)
    } else {
      min(swell_into_hole(swell, mold.region_depths[region], grain) - distance, to_crease)
    }

    pressed = rounded_min(alone, clearance.values[cell] - letter_gap * grain, rounding)
    depth.values[cell] = max(pressed, snug.values[cell])
  }

  depth
}

// A hole closes ever more slowly as it nears its limit.
fn swell_into_hole(swell: F64, hole_depth: F64, grain: F64) -> F64 {
  room = hole_depth - max(hole_share * hole_depth, least_hole_depth * grain)
  if room > 0.0 { room * swell / (room * room + swell * swell).sqrt() } else { room }
}

// Like min, but it turns from one value to the other in a curve, over about `rounding`.
fn rounded_min(a: F64, b: F64, rounding: F64) -> F64 {
  overlap = max(0.0, rounding - (a - b).abs())
  min(a, b) - overlap * overlap / (4.0 * rounding)
}

// The wall between two letters divides the gap in proportion to how far each has swollen.
fn clearance_of(own: Int, molds: [Mold], stances: [Stance]) -> Field {
  (mold, stance) = (molds[own], stances[own])
  (grid, place, swell) = (mold.distance.grid, mold.skeleton.place, own_swell(mold, stance))
  var values = List.filled(grid.size(), 99.0)
  for other, neighbor in molds {
    if other == own or not room_for(mold, stance).meets(room_for(neighbor, stances[other])) {
      continue
    }

    offset = Placement.shift(stance.shift - stances[other].shift)
    to_theirs = place.then(offset).then(neighbor.skeleton.place.undone())
    their_cell = 1.0 / to_theirs.scale
    share = (swell + 3.0) / (swell + 3.0 + (own_swell(neighbor, stances[other]) + 3.0) * their_cell)
    for cell, distance in mold.distance.values {
      if distance > swell + 2.0 { continue }
      point = to_theirs.put(grid.point(cell))
      theirs = neighbor.slack_at(point) * their_cell
      values[cell] = min(values[cell], theirs * share - mold.slack.values[cell] * (1.0 - share))

      // The slack is blurred, so in a narrow gap the wall can stray into the neighbor's snug skin.
      if theirs < 6.0 * their_cell {
        inside = neighbor.wrapped.depth.at(point)
        if inside > -1.5 { values[cell] = min(values[cell], -inside * their_cell) }
      }

      // A skin of smaller cells could poke in between two of ours, so it's given a wider berth.
      if their_cell < 1.0 {
        berth = 0.5 * (1.0 - their_cell)
        values[cell] = min(values[cell], neighbor.outside_at(point) * their_cell - berth)
      }
    }
  }

  Field { grid, values }
}

// The box within which a letter can press on another.
fn room_for(mold: Mold, stance: Stance) -> Bounds {
  bones = mold.skeleton
  bones.bounds.shifted(stance.shift)
    .grown(2.0 * bones.spread(stance.swell) + 4.0 * bones.place.scale)
}
