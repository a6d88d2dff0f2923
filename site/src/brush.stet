// Leaves out the creases and highlights that are too small to paint. Lengths are in millimeters.
import json { Json }
import ./figure { Figure }
import ./geometry { Bounds, bounds_of }
import ./outline { Loop }

pub table Brush | label: Str | millimeters: F64? {
  any_size      | "Any"      | none
  mm_10         | "10 mm"    | 10.0
  mm_20         | "20 mm"    | 20.0
  mm_30         | "30 mm"    | 30.0
  mm_40         | "40 mm"    | 40.0
}

Brush is Json

// The outline stays however small its loops are, or the name could lose a letter, a hole or a dot.
pub fn paintable(letter: Figure, brush: Brush) -> Figure {
  claim identical(result.shines, large_enough(letter.shines, brush))
  claim identical(result.glints, large_enough(letter.glints, brush))
  claim identical(result.creases, large_enough(letter.creases, brush))

  Figure {
    ..letter,
    shines: letter.shines.filter(it => not is_too_small(it, brush)),
    glints: letter.glints.filter(it => not is_too_small(it, brush)),
    creases: letter.creases.filter(it => not is_too_small(it, brush)),
  }
}

fn is_too_small(shape: Loop, brush: Brush) -> Bool {
  least = brush.millimeters else return false
  box = bounds_of(shape.points)
  box.width() < least and box.height() < least
}

// The rule as the claims give it, which is kept apart from the code above.
pub spec fn large_enough(shapes: [Loop], brush: Brush) -> [Loop] {
  least = brush.millimeters else return shapes
  shapes.filter(shape => not is_finer_than(bounds_of(shape.points), least))
}

spec fn is_finer_than(box: Bounds, least: F64) -> Bool {
  box.right - box.left < least and box.bottom - box.top < least
}
