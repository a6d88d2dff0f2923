// A letter's bare lines. They're all that's needed to find where it will go as it swells, and
// they're much quicker to make than its mold.
import ./geometry { Bounds, Point, bounds_of, resampled }
import ./wrapping { Wrapped }

// `points` are close together along its lines. `bones` are a few of them, and `bounds` their box.
pub data Skeleton { points: List<Point>, bones: List<Point>, bounds: Bounds }

pub fn skeleton_of(wrapped: Wrapped) -> Skeleton {
  bones = wrapped.lines.flat_map(line => resampled(line, 3.0))
  Skeleton { points: wrapped.lines.flatten(), bones, bounds: bounds_of(bones) }
}
