// All that can be worked out about a letter's swelling before any air goes in. This is the slow
// part, and it's done once, so that each frame of pumping is quick.
import ./field { Field }
import ./folds { folds_of, shore_of }
import ./geometry { Point }
import ./outline { trace }
import ./placement { Placement }
import ./skeleton { Skeleton, skeleton_of }
import ./swelling { extra_swell, full_swell }
import ./wrapping { Wrapped, has_same_counts, margin }

pub data Mold {
  wrapped: Wrapped,
  // How far each cell is outside the snug skin.
  outside: Field,
  // The same, blurred, which rounds off a swollen letter.
  distance: Field,
  // The same, blurred much more, so that the wall between two letters has no kinks.
  slack: Field,
  // How far each cell is from the nearest fold.
  to_fold: List<F64>,
  // For each region of the skin, the greatest distance in it.
  region_depths: List<F64>,
  // The cells that the letter could ever cover, nearest first.
  reach: List<Int>,
  skeleton: Skeleton,
}

// All but the skeleton is in the letter's own cells, and `place` takes those to the name's.
pub fn mold_of(snug: Wrapped, place: Placement = Placement {}) -> Mold {
  claim has_same_counts(result.wrapped.skin, snug.skin)
  claim if place.scale == 1.0 { identical(result.wrapped, snug) }

  // Small cells don't go as far, so a letter that's been shrunk needs more of them to swell into.
  skeleton = skeleton_of(snug, place)
  further = (skeleton.stretch() - 1.0) * (full_swell + extra_swell)
  extra = if place.scale < 1.0 { further.round().to_int_clamped(0) } else { 0 }
  wrapped = snug.padded(extra)
  (grid, skin) = (wrapped.depth.grid, wrapped.skin)
  shore = shore_of(trace(skin, wrapped.depth))
  nearest = grid.nearest(shore.points)
  signed = List.filled_by(
    grid.size(),
    cell => nearest.distances[cell] * (if skin.cells[cell] { -1.0 } else { 1.0 }),
  )
  outside = Field { grid, values: signed }
  distance = outside.blurred(2).blurred(2)

  // Blurring raises the distance at the skin itself, so this takes that off again.
  slack = Field { grid, values: distance.blurred(4).blurred(4).values.map(value => value - 2.5) }

  var region_depths = List.filled(skin.regions.size, -margin), reach = List<Int>()
  for cell, number in skin.numbers {
    region_depths[number] = max(region_depths[number], distance.values[cell])
    if not skin.cells[cell] and signed[cell] < margin + F64(extra) - 2.0 { reach.push(cell) }
  }

  reach.sort_by(cell => signed[cell])
  to_fold = grid.nearest(folds_of(outside, shore, nearest)).distances
  Mold { wrapped, outside, distance, slack, to_fold, region_depths, reach, skeleton }
}

// Gaps and holes take this many times the usual number of cells, so that they still show in a
// letter that's been shrunk.
pub fn Mold.grain(self) -> F64 { max(@skeleton.stretch(), 1.0) }

// The slack at any point, even one that's off the grid.
pub fn Mold.slack_at(self, point: Point) -> F64 {
  @slack.at(point) + @slack.grid.bounds().distance_to(point)
}

pub fn Mold.outside_at(self, point: Point) -> F64 {
  @outside.at(point) + @outside.grid.bounds().distance_to(point)
}
