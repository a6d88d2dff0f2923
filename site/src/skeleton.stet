// A letter's bare lines, in its place among the others. They're all that's needed to find where it
// will go as it swells, and they're much quicker to make than its mold.
//
// A letter that's been shrunk has smaller cells than the name's. Lengths here are in the name's.
import ./geometry { Bounds, Point, bounds_of, resampled }
import ./placement { Placement }
import ./swelling { full_swell }
import ./wrapping { Wrapped, snug_radius }

// `points` are close together along its strokes, and any that are attached to it. `bones` are a few
// of them, and `bounds` their box. `own_boxes` are exact, and there's one for each of the letter's
// own strokes. `place` takes a point from the letter's own cells to the name's.
pub data Skeleton {
  points: List<Point>,
  bones: List<Point>,
  bounds: Bounds,
  own_boxes: List<Bounds>,
  place: Placement,
}

pub fn skeleton_of(wrapped: Wrapped, place: Placement) -> Skeleton {
  bones = wrapped.lines.flat_map(line => resampled(line, 3.0)).map(point => place.put(point))
  points = wrapped.lines.flatten().map(point => place.put(point))
  own_boxes = wrapped.boxes.map(box => place.put_box(box))
  Skeleton { points, bones, bounds: bounds_of(bones), own_boxes, place }
}

// Makes another letter part of this one, for sliding and bumping. A space is still measured by this
// one's own strokes, so the name in a border has no part in the spaces beside that border.
pub fn Skeleton.attach(edit self, other: Skeleton, offset: Point) {
  @points.append(other.points.map(point => point + offset))
  @bones.append(other.bones.map(bone => bone + offset))
  @bounds = @bounds.union(other.bounds.shifted(offset))
}

// How many of its own cells it swells by, for each that it's given. That makes every full letter as
// fat as the rest, unless it's been shrunk by more than half.
pub fn Skeleton.stretch(self) -> F64 {
  fineness = 1.0 / @place.scale
  min(fineness + (fineness - 1.0) * snug_radius / full_swell, 2.25)
}

// How far its snug skin moves out, when it's given this swell.
pub fn Skeleton.spread(self, swell: F64) -> F64 { swell * @stretch() * @place.scale }

// How far its outline is from its lines, where nothing is in the way.
pub fn Skeleton.thickness(self, swell: F64) -> F64 { snug_radius * @place.scale + @spread(swell) }

// How thick two letters' snug skins are together, where usual ones are 1.
pub fn bulk_of(a: Skeleton, b: Skeleton) -> F64 { (a.place.scale + b.place.scale) / 2.0 }
