// All that can be worked out about a letter's swelling before any air goes in. This is the slow
// part, and it's done once, so that each frame of pumping is quick.
import ./field { Field }
import ./folds { folds_of, shore_of }
import ./geometry { Point }
import ./outline { trace }
import ./skeleton { Skeleton, skeleton_of }
import ./wrapping { Wrapped, margin }

pub data Mold {
  wrapped: Wrapped,
  // How far each cell is outside the snug skin. It's blurred, which rounds off a swollen letter.
  distance: Field,
  // The same, blurred much more, so that the wall between two letters has no kinks.
  slack: Field,
  // How far each cell is from the nearest fold.
  to_fold: List<F64>,
  // For each region of the skin, the greatest distance in it.
  region_depths: List<F64>,
  // The cells that the letter could ever cover, nearest first.
  reach: List<Int>,
  skeleton: Skeleton,
}

pub fn mold_of(wrapped: Wrapped) -> Mold {
  claim identical(result.wrapped, wrapped)

  (grid, skin) = (wrapped.depth.grid, wrapped.skin)
  shore = shore_of(trace(skin, wrapped.depth))
  nearest = grid.nearest(shore.points)
  signed = List.filled_by(
    grid.size(),
    cell => nearest.distances[cell] * (if skin.cells[cell] { -1.0 } else { 1.0 }),
  )
  distance = Field { grid, values: signed }.blurred(2).blurred(2)

  // Blurring raises the distance at the skin itself, so this takes that off again.
  slack = Field { grid, values: distance.blurred(4).blurred(4).values.map(value => value - 2.5) }

  var region_depths = List.filled(skin.regions.size, -margin), reach = List<Int>()
  for cell, number in skin.numbers {
    region_depths[number] = max(region_depths[number], distance.values[cell])
    if not skin.cells[cell] and signed[cell] < margin - 2.0 { reach.push(cell) }
  }

  reach.sort_by(cell => signed[cell])
  to_fold = grid.nearest(folds_of(Field { grid, values: signed }, shore, nearest)).distances
  Mold { wrapped, distance, slack, to_fold, region_depths, reach, skeleton: skeleton_of(wrapped) }
}

// The slack at any point, even one that's off the grid.
pub fn Mold.slack_at(self, point: Point) -> F64 {
  @slack.at(point) + @slack.grid.bounds().distance_to(point)
}
