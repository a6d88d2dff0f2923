// A name with a border round it.
import ./geometry { bounds_of }
import ./lettering { strokes_of }
import ./outline { Loop }
import ./pressing { is_inside, molds_of, outlines_of, overlaps_among, stems, words_among }
import ./stroke { Stroke }
import ./swelling { full_swell }

const box = "M 150 50 L 1050 50 1050 450 150 450 150 52"

fn width_of(outline: [Loop]) -> F64 { bounds_of(outline.flat_map(it => it.points)).width() }

// The words in the widest shape's hole. They must all be in it, and nothing may overlap.
fn words_inside(strokes: [Stroke]) -> List<Int> {
  molds = molds_of(strokes)
  outlines = outlines_of(molds, molds.map(_ => full_swell))
  border = outlines.max_by(width_of) else panic("no letters")
  letters = outlines.filter(it => it != border)
  holes = border.filter(it => it.area() < 0.0)
  expect holes.size == 1 and overlaps_among(outlines) == []
  expect letters.flatten().all(it => is_inside(it.points[0], holes))
  words_among(letters)
}

test "letters in a box press together, and keep just the space that was written" {
  expect words_inside(stems([450, 510, 570, 630, 690, 750], 170, 330) + strokes_of(box)) == [6]
  spaced = stems([350, 400, 600, 650, 700, 750, 800], 170, 330)
  expect words_inside(spaced + strokes_of(box)) == [2, 5]
}
