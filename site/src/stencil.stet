// Brings the outlines to the size that they'll be painted. Lengths here are in millimeters, from
// the name's top left corner.
import ./brush { large_enough, paintable }
import ./figure { Figure }
import ./geometry { Bounds, Point, bounds_of }
import ./outline { Loop }
import ./plan { Plan }

// `left_out` counts the shapes that were too small for the brush.
pub data Stencil { width: F64, height: F64, letters: List<Figure>, left_out: Int }

// It's none if there are no letters.
pub fn stencil_of(figures: [Figure], plan: Plan) -> Stencil? {
  claim (result is none) == every figure in figures {
    every it in figure.outline { it.points.is_empty() }
  }

  claim if result is some(stencil) { stencil.letters.size == figures.size }

  // Whatever the plan, no outline gains or loses a loop.
  claim if result is some(stencil) {
    every i, figure in figures { stencil.letters[i].outline.size == figure.outline.size }
  }

  // With "Any", every crease and highlight is there unless they're all turned off.
  claim if result is some(stencil) and plan.brush == :any_size and plan.has_details {
    every i, figure in figures {
      stencil.letters[i].shines.size == figure.shines.size
        and stencil.letters[i].glints.size == figure.glints.size
        and stencil.letters[i].creases.size == figure.creases.size
    }
  }

  claim if result is some(stencil) and (plan.brush == :any_size or not plan.has_details) {
    stencil.left_out == 0
  }

  points = figures.flat_map(figure => figure.outline.flat_map(it => it.points))
  if points.is_empty() { return none }
  box = bounds_of(points)
  width = F64(plan.width) * plan.unit.millimeters
  scale = width / box.width()
  whole = figures.map(figure => Figure {
    outline: enlarged(figure.outline, box, scale),
    shines: if plan.has_details { enlarged(figure.shines, box, scale) } else { [] },
    glints: if plan.has_details { enlarged(figure.glints, box, scale) } else { [] },
    creases: if plan.has_details { enlarged(figure.creases, box, scale) } else { [] },
    thickness: figure.thickness * scale,
  })

  letters = whole.map(letter => paintable(letter, plan.brush))
  left_out = detail_count(whole) - detail_count(letters)
  Stencil { width, height: box.height() * scale, letters, left_out }
}

fn detail_count(letters: [Figure]) -> Int {
  letters.sum(it => it.shines.size + it.glints.size + it.creases.size)
}

// What a brush changes, beside the same plan with "Any".
pub proof fn brush_takes_only_small_details(figures: [Figure], plan: Plan) {
  spec chosen = stencil_of(figures, plan)
  spec unchosen = stencil_of(figures, Plan { ..plan, brush: :any_size })

  // No letter, hole or dot is lost or moved, and the name keeps its size.
  claim if chosen is some(stencil) and unchosen is some(whole) {
    identical(stencil.width, whole.width)
      and identical(stencil.height, whole.height)
      and every i, letter in whole.letters { identical(stencil.letters[i].outline, letter.outline) }
  }

  // Just the small details go, and the other shapes stay as they were.
  claim if chosen is some(stencil) and unchosen is some(whole) {
    every i, letter in whole.letters {
      identical(stencil.letters[i].shines, large_enough(letter.shines, plan.brush))
        and identical(stencil.letters[i].glints, large_enough(letter.glints, plan.brush))
        and identical(stencil.letters[i].creases, large_enough(letter.creases, plan.brush))
    }
  }

  // The count is of the shapes that went.
  claim if chosen is some(stencil) and unchosen is some(whole) {
    stencil.left_out == shape_count(whole.letters) - shape_count(stencil.letters)
  }
}

spec fn shape_count(letters: [Figure]) -> Int {
  letters.sum(it => it.shines.size + it.glints.size + it.creases.size)
}

fn enlarged(loops: [Loop], box: Bounds, scale: F64) -> List<Loop> {
  corner = Point { x: box.left, y: box.top }
  loops.map(it => Loop { points: it.points.map(point => (point - corner) * scale) })
}
