// The stencils here are made from boxes and scrawls, whose sizes are known exactly.
import ./brush { Brush }
import ./width { Unit }

fn patch(width: F64, height: F64) -> Loop {
  corners = [(0.0, 0.0), (width, 0.0), (width, height), (0.0, height)]
  Loop { points: corners.map(((x, y)) => Point { x, y }) }
}

// The letter is 500 wide, so at 100 cm its details come out twice the size that's given here.
fn letter_with(shines: List<Loop>, glints: List<Loop> = [], creases: List<Loop> = []) -> Figure {
  Figure { outline: [patch(500.0, 200.0)], shines, glints, creases, thickness: 1.0 }
}

fn stencil_for(figures: [Figure], plan: Plan) -> Stencil {
  stencil_of(figures, plan) else panic("there's a letter")
}

test "a shape goes only if it's both narrower and shorter than the brush, at its real size" {
  (brush, size) =
    each((Brush.mm_10, 5.0), (Brush.mm_20, 10.0), (Brush.mm_30, 15.0), (Brush.mm_40, 20.0))
  (width, height, left_out) = each(
    (size - 0.01, size - 0.01, 1),
    (0.0, 0.0, 1),
    (size, size, 0),
    (size, 0.1, 0),
    (0.1, size, 0),
  )
  shapes: List<Loop> = [patch(width, height)]
  letter =
    each(letter_with(shapes), letter_with([], glints: shapes), letter_with([], creases: shapes))
  stencil = stencil_for([letter], Plan { width: 100, brush })
  expect stencil.left_out == left_out and stencil.letters[0].details().size == 1 - left_out
}

test "with Any, even a shape of no size stays" {
  stencil = stencil_for([letter_with([patch(0.0, 0.0)])], Plan { width: 1 })
  expect stencil.left_out == 0 and stencil.letters[0].details().size == 1
}

type Scrawl = [(u8, u8); 3]

fn loops_of(scrawls: [Scrawl]) -> List<Loop> {
  scrawls.map(it => Loop { points: it.map(((x, y)) => Point { x: F64(x), y: F64(y) } / 8.0) })
}

// A slow reading of the rule: some two points are a brush's width apart, across or down.
fn large_ones(shapes: [Loop], brush: Brush) -> List<Loop> {
  least = brush.label.cut(' ').0.to_float() else 0.0
  shapes.filter(
    shape => shape.points.any(a => shape.points.any(b => a.x - b.x >= least or a.y - b.y >= least))
  )
}

test "a brush leaves out just the small shapes, counts them, and changes nothing else" (
  letters: [(List<Scrawl>, List<Scrawl>, List<Scrawl>); 2],
  width: u8,
  unit: Unit,
  has_details: Bool,
  brush: Brush,
) {
  figures =
    letters.map(it => letter_with(loops_of(it.0), glints: loops_of(it.1), creases: loops_of(it.2)))
  plan = Plan { width: 1 + Int(width), unit, has_details }
  (whole, stencil) = (stencil_for(figures, plan), stencil_for(figures, Plan { ..plan, brush }))
  expect stencil.width == whole.width and stencil.height == whole.height
  expect stencil.letters == whole.letters.map(it => Figure {
    ..it,
    shines: large_ones(it.shines, brush),
    glints: large_ones(it.glints, brush),
    creases: large_ones(it.creases, brush),
  })

  shapes = whole.letters.flat_map(it => it.details())
  expect stencil.left_out == shapes.size - large_ones(shapes, brush).size
}
