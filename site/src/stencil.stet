// The outlines at the size that they'll be painted, as a file or as sheets of paper. Lengths here
// are in millimeters, from the name's top left corner.
import json { Json }
import markup
import unicode
import ./colors { Paint, ink }
import ./figure { Figure }
import ./geometry { Bounds, Point, bounds_of }
import ./inking { Inking, inkings_of }
import ./outline { Loop, path_of }

pub table Unit | symbol: Str | millimeters: F64 {
  centimeters  | "cm"        | 10.0
  inches       | "in"        | 25.4
}

Unit is Json

pub type Width = Int where 1 <= it <= 2000, "Enter a whole number from 1 to 2000."

pub const width_advice = "Enter a whole number from 1 to 2000."

// Reads what someone typed. It may have any script's digits, and a comma after the thousands.
pub fn width_in(typed: Str) -> Width? {
  var text = ""
  for c in unicode.trim(typed).chars {
    if unicode.digit_value(c) is some(digit) { text.add("{digit}") } else { text.push_char(c) }
  }

  number = try text.replace(",", "").to_int()
  if text.has(',') and text != number.with_commas() { return none }
  Width.of(number)
}

pub table Brush | label: Str | millimeters: F64? {
  any_size      | "Any"      | none
  mm_10         | "10 mm"    | 10.0
  mm_20         | "20 mm"    | 20.0
  mm_30         | "30 mm"    | 30.0
  mm_40         | "40 mm"    | 40.0
}

Brush is Json

fn is_too_small(shape: Loop, brush: Brush) -> Bool {
  least = brush.millimeters else return false
  box = bounds_of(shape.points)
  box.width() < least and box.height() < least
}

// `has_details` says whether the outlines come with their creases and highlights.
pub data Plan {
  width: Width = 120,
  unit: Unit = :centimeters,
  has_details: Bool = true,
  brush: Brush = :any_size,
}

Plan is Json

// The same width in another unit, as nearly as a whole number can say it.
pub fn Plan.in_unit(self, unit: Unit) -> Plan {
  width = (F64(@width) * @unit.millimeters / unit.millimeters).round().to_int_clamped(1, 2000)
  Plan { ..self, width, unit }
}

pub fn Unit.measure(self, millimeters: F64) -> Text {
  "{(millimeters / @millimeters).to_fixed(0)} {@symbol}"
}

// A file has a margin, so that the outermost lines aren't cut in half.
const margin = 10.0

// `left_out` counts the shapes that were too small for the brush.
pub data Stencil { width: F64, height: F64, letters: List<Figure>, left_out: Int }

// It's none if there are no letters.
pub fn stencil_of(figures: [Figure], plan: Plan) -> Stencil? {
  claim (result is none) == every figure in figures {
    every it in figure.outline { it.points.is_empty() }
  }

  claim if result is some(stencil) { stencil.letters.size == figures.size }

  // Whatever the plan, no outline gains or loses a loop.
  claim if result is some(stencil) {
    every i, figure in figures { stencil.letters[i].outline.size == figure.outline.size }
  }

  // With "Any", every crease and highlight is there unless they're all turned off.
  claim if result is some(stencil) and plan.brush == :any_size and plan.has_details {
    every i, figure in figures {
      stencil.letters[i].shines.size == figure.shines.size
        and stencil.letters[i].glints.size == figure.glints.size
        and stencil.letters[i].creases.size == figure.creases.size
    }
  }

  claim if result is some(stencil) and (plan.brush == :any_size or not plan.has_details) {
    stencil.left_out == 0
  }

  points = figures.flat_map(figure => figure.outline.flat_map(it => it.points))
  if points.is_empty() { return none }
  box = bounds_of(points)
  width = F64(plan.width) * plan.unit.millimeters
  scale = width / box.width()
  whole = figures.map(figure => Figure {
    outline: enlarged(figure.outline, box, scale),
    shines: if plan.has_details { enlarged(figure.shines, box, scale) } else { [] },
    glints: if plan.has_details { enlarged(figure.glints, box, scale) } else { [] },
    creases: if plan.has_details { enlarged(figure.creases, box, scale) } else { [] },
    thickness: figure.thickness * scale,
  })

  letters = whole.map(letter => paintable(letter, plan.brush))
  left_out = detail_count(whole) - detail_count(letters)
  Stencil { width, height: box.height() * scale, letters, left_out }
}

// The outline stays however small its loops are, or the name could lose a letter, a hole or a dot.
fn paintable(letter: Figure, brush: Brush) -> Figure {
  claim identical(result.shines, large_enough(letter.shines, brush))
  claim identical(result.glints, large_enough(letter.glints, brush))
  claim identical(result.creases, large_enough(letter.creases, brush))

  Figure {
    ..letter,
    shines: letter.shines.filter(it => not is_too_small(it, brush)),
    glints: letter.glints.filter(it => not is_too_small(it, brush)),
    creases: letter.creases.filter(it => not is_too_small(it, brush)),
  }
}

fn detail_count(letters: [Figure]) -> Int {
  letters.sum(it => it.shines.size + it.glints.size + it.creases.size)
}

// What a brush changes, beside the same plan with "Any".
pub proof fn brush_takes_only_small_details(figures: [Figure], plan: Plan) {
  spec chosen = stencil_of(figures, plan)
  spec unchosen = stencil_of(figures, Plan { ..plan, brush: :any_size })

  // No letter, hole or dot is lost or moved, and the name keeps its size.
  claim if chosen is some(stencil) and unchosen is some(whole) {
    identical(stencil.width, whole.width)
      and identical(stencil.height, whole.height)
      and every i, letter in whole.letters { identical(stencil.letters[i].outline, letter.outline) }
  }

  // Just the small details go, and the other shapes stay as they were.
  claim if chosen is some(stencil) and unchosen is some(whole) {
    every i, letter in whole.letters {
      identical(stencil.letters[i].shines, large_enough(letter.shines, plan.brush))
        and identical(stencil.letters[i].glints, large_enough(letter.glints, plan.brush))
        and identical(stencil.letters[i].creases, large_enough(letter.creases, plan.brush))
    }
  }

  // The count is of the shapes that went.
  claim if chosen is some(stencil) and unchosen is some(whole) {
    stencil.left_out == shape_count(whole.letters) - shape_count(stencil.letters)
  }
}

spec fn large_enough(shapes: [Loop], brush: Brush) -> [Loop] {
  least = brush.millimeters else return shapes
  shapes.filter(shape => not is_finer_than(bounds_of(shape.points), least))
}

spec fn is_finer_than(box: Bounds, least: F64) -> Bool {
  box.right - box.left < least and box.bottom - box.top < least
}

spec fn shape_count(letters: [Figure]) -> Int {
  letters.sum(it => it.shines.size + it.glints.size + it.creases.size)
}

fn enlarged(loops: [Loop], box: Bounds, scale: F64) -> List<Loop> {
  corner = Point { x: box.left, y: box.top }
  loops.map(it => Loop { points: it.points.map(point => (point - corner) * scale) })
}

// Thin lines on nothing, to trace, project or cut. Each letter is a group of its own.
pub fn Stencil.outlines_file(self) -> Text {
  @file(List.filled_by(@letters.size, i => {
    letter = @letters[i]
    group: Html = """
      <g id="letter-{i + 1}" fill="none" stroke="black" stroke-linejoin="round">
      <path class="outline" stroke-width="1.2" d="{path_of(letter.outline)}"/>
      <path class="details" stroke-width="0.5" d="{path_of(letter.details())}"/>
      </g>
      """
    group
  }))
}

// The same in flat colors, to paint from.
pub fn Stencil.colors_file(self, paints: [Paint]) -> Text {
  inkings = inkings_of(@letters.map(letter => letter.outline), @ink_width())
  @file(List.filled_by(@letters.size, i => {
    (letter, paint) = (@letters[i], paints[i])
    group: Html = """
      <g id="letter-{i + 1}">
      <path fill="{paint.fill}" d="{path_of(letter.outline)}"/>
      <path fill="white" d="{path_of(letter.shines)}"/>
      <path fill="{paint.tint}" d="{path_of(letter.glints)}"/>
      <path fill="{ink}" d="{path_of(letter.creases)}"/>
      {inkings[i].map(dark_line)}</g>
      """
    group
  }))
}

fn dark_line(inking: Inking) -> Html {
  """
    <path fill="none" stroke="{ink}" stroke-width="{inking.width.to_fixed(4)}" stroke-linejoin="round" d="{path_of(inking.loops)}"/>

    """
}

fn Stencil.ink_width(self) -> F64 { min(min(@width, @height) / 90.0, 2.0 * margin) }

fn Stencil.file(self, groups: [Html]) -> Text {
  page = Bounds { left: 0.0, top: 0.0, right: @width, bottom: @height }.grown(margin)
  svg: Html = """
    <svg xmlns="http://www.w3.org/2000/svg" width="{page.width().to_fixed(2)}mm" height="{page.height().to_fixed(2)}mm" viewBox="{page.view_box()}">
    {groups}
    </svg>
    """
  svg.text()
}
