// A name with a border round it.
import test_tabs
import ./helpers/alphabet { between, glyph_for, written, written_with }
import ./helpers/outlines {
  Pressure, box_of, expect_kept_apart, holes_in, is_inside, molds_of, outlines_of, overlaps_among,
  words_among, words_in,
}
import ./helpers/page {
  fill, open_arranging, pick_by_key, picked, saved_outlines, shown_outlines, tally,
}
import ./helpers/strokes { box_of_strokes, groups, moved_by, pinned, stems }
import ./lettering { strokes_of }
import ./outline { Loop }
import ./spacing { stances_of }
import ./stroke { Stroke }
import ./swelling { full_swell }

const box = "M 150 50 L 1050 50 1050 450 150 450 150 52"

fn width_of(outline: [Loop]) -> F64 { box_of(outline).width() }

// The words in the widest shape's hole. They must all be in it, and nothing may overlap.
fn words_inside(strokes: [Stroke]) -> List<Int> {
  molds = molds_of(strokes)
  outlines = outlines_of(molds, molds.map(_ => full_swell))
  border = outlines.max_by(width_of) else panic("no letters")
  letters = outlines.filter(it => it != border)
  holes = holes_in(border)
  expect holes.size == 1 and overlaps_among(outlines) == []
  expect letters.flatten().all(it => is_inside(it.points[0], holes))
  words_among(letters)
}

test "letters in a box press together, and keep just the space that was written" {
  expect words_inside(stems([450, 510, 570, 630, 690, 750], 170, 330) + strokes_of(box)) == [6]
  spaced = stems([350, 400, 600, 650, 700, 750, 800], 170, 330)
  expect words_inside(spaced + strokes_of(box)) == [2, 5]
}

// Ways to draw a border round the whole board.
table Border | path: Str {
  square     | "M 10 10 L 1190 10 1190 490 10 490 10 12"
  four_lines | "M 10 10 L 1190 10 M 1190 10 L 1190 490 M 1190 490 L 10 490 M 10 490 L 10 10"
  oval       | "M 600 5 C 1385 5 1385 495 600 495 C -185 495 -185 5 600 5"
  left_open  | "M 640 10 L 1190 10 1190 490 10 490 10 10 580 10"
}

// A line of glyphs, which are pinned so that the border has no part in how they're grouped.
data Line { choices: [u8; 3], gap: u8, space: Bool? }

fn Line.strokes(self, left: Int, top: F64) -> List<Stroke> {
  word = written_with(@choices.map(glyph_for), scale: 0.9, gap: between(30.0, 40.0, @gap), top: top)
  after = if @space is some(is_late) {
    if is_late { 2 } else { 1 }
  } else {
    3
  }

  letters = List.filled_by(3, at => {
    across = left + (if at < after { 0 } else { 90 })
    pinned(moved_by(word.strokes_of(at), across), 1000 * top.to_int_clamped() + at)
  })

  letters.flatten()
}

test "with room, letters slide and part in any border just as they would without it" (
  lines: (Line, Line?),
  border: Border,
  pressure: Pressure,
) {
  set_time_limit(120s)
  name = lines.0.strokes(380, 130.0) + (lines.1.map(it => it.strokes(390, 275.0)) else [])
  molds = molds_of(pinned(strokes_of(border.path), 0) + name)
  frame = molds.max_by(it => it.skeleton.bounds.width()) else panic("no letters")
  inside = List.filled_by(molds.size, i => i).filter(i => molds[i].skeleton != frame.skeleton)
  swells = pressure.swells(molds.size).map(it => it / 2.0)
  alone = stances_of(inside.map(i => molds[i]), inside.map(i => swells[i]))
  framed = stances_of(molds, swells)
  for at, i in inside { expect framed[i].shift.distance_to(alone[at].shift) < 0.01 }
}

test "however little room there is, letters stay in their border and overlap nothing" (
  lines: (Line, Line?),
  margins: [u8; 4],
  has_neighbor: Bool,
  pressure: Pressure,
) {
  set_time_limit(120s)
  name = lines.0.strokes(300, 110.0) + (lines.1.map(it => it.strokes(310, 255.0)) else [])
  tight = box_of_strokes(name)
  [a, b, c, d] = margins.map(it => between(25.0, 100.0, it)) else panic("there are four")
  (left, top, right, bottom) = (tight.left - a, tight.top - b, tight.right + c, tight.bottom + d)
  border =
    strokes_of("M {left} {top} L {right} {top} {right} {bottom} {left} {bottom} {left} {top}")
  neighbor = if has_neighbor { stems([60], 100, 300) } else { [] }
  molds = molds_of(pinned(border, 0) + name + neighbor)
  swells = pressure.swells(molds.size)
  expect_kept_apart(molds, swells)

  outlines = outlines_of(molds, swells)
  hole = holes_in(outlines.max_by(width_of) else panic("no letters"))
  outside = outlines.count(it => not is_inside(it[0].points[0], hole))
  expect outside == 1 + neighbor.size
}

test "a name that's near one side of its box spreads toward the other" {
  expect words_inside(stems([230, 270, 310, 350, 390, 430], 170, 330) + strokes_of(box)) == [6]
}

test "where room is short, spaces are kept before letters spread" {
  places = [250, 280, 310, 340, 370, 460, 490, 520, 550, 580, 610, 640, 730, 760, 790, 820, 850]
  expect words_inside(stems(places, 180, 320) + strokes_of(box)) == [5, 7, 5]
}

test "a name in a box has the words that it has without one" {
  name = written(each("Hannah", "Emma", "Ann Lee", "K"), scale: 1.6, gap: 20.0, top: 170.0).strokes
  moved = moved_by(name, 165)
  expect words_inside(moved + strokes_of(box)) == words_in(moved)
}

test "two lines in a border are read one after the other, and a full stop stays on its line" {
  places = [400, 480, 560, 640, 720]
  name = stems(places, 110, 230) + stems(places, 280, 400) + strokes_of("M 750 228")
  border =
    strokes_of(each(box, Border.oval.path, "M 750 40 L 1050 50 1050 450 150 450 150 50 750 40"))
  expect groups(name + border) == [[11], [0], [1], [2], [3], [4, 10], [5], [6], [7], [8], [9]]
}

test "a bar that's split from the middle of an H is in no border, so it can slide clear" {
  lines = strokes_of("M 100 100 L 100 300 M 220 100 L 220 300 M 105 200 L 215 200")
    .map(it => it.points(5.0))
  expect borders_round([lines[0] + lines[1], lines[2]]) == [none, none]
}

test "a space is kept in a box that has little room to spare" {
  name = stems([250, 290, 330, 370, 465, 505, 545], 170, 330)
  expect words_inside(name + strokes_of("M 180 50 L 615 50 615 450 180 450 180 52")) == [4, 3]
}

// A box in one stroke, which stops just short of where it began.
fn box_from(left: Int, top: Int, right: Int, bottom: Int) -> List<Stroke> {
  strokes_of("M {left} {top} L {right} {top} {right} {bottom} {left} {bottom} {left} {top + 2}")
}

fn is_in_hole_of(border: [Loop], letter: [Loop]) -> Bool {
  holes = holes_in(border)
  letter.all(edge => edge.points.all(point => is_inside(point, holes)))
}

test "letters press together in a box that's in another" {
  boxes = box_from(350, 100, 850, 400) + box_from(100, 10, 1100, 490)
  strokes = stems([540, 600, 660], 180, 320) + boxes
  expect groups(strokes) == [[4], [3], [0], [1], [2]]
  molds = molds_of(strokes)
  outlines = outlines_of(molds, molds.map(_ => full_swell))
  expect outlines.map(it => holes_in(it).size) == [1, 1, 0, 0, 0]
  expect words_among(outlines[2..]) == [3] and overlaps_among(outlines) == []
  expect is_in_hole_of(outlines[0], outlines[1])
  expect outlines[2..].all(it => is_in_hole_of(outlines[1], it))
}

test "a box slides up to a letter beside it, and takes its own letters along" {
  inside = stems([650, 710, 770], 170, 330)
  strokes = stems([150], 100, 400) + inside + box_from(400, 50, 1020, 450)
  expect groups(strokes) == [[0], [4], [1], [2], [3]]
  molds = molds_of(strokes)
  outlines = outlines_of(molds, molds.map(_ => full_swell))
  expect outlines.map(it => holes_in(it).size) == [0, 1, 0, 0, 0]
  expect words_among(outlines[..2]) == [2] and not is_in_hole_of(outlines[1], outlines[0])
  expect words_among(outlines[2..]) == [3] and overlaps_among(outlines) == []
  expect outlines[2..].all(it => is_in_hole_of(outlines[1], it))
}

test "a box is a letter of its own, and isn't in the line that it's round" with test_tabs {
  set_time_limit(120s)
  tab = open_arranging(stems([450, 510, 570, 630, 690, 750], 170, 330) + strokes_of(box))
  pick_by_key(tab, 2)
  tab.click("Pick the line")
  expect tally(tab) == "7 letters, 1 hole" and picked(tab) == [2, 3, 4, 5, 6, 7]
  fill(tab)
  expect words_among(shown_outlines(tab, 7)[1..]) == [6]
  tab.click("Save")
  outlines = saved_outlines(tab)
  expect outlines.map(it => it.size) == [2, 1, 1, 1, 1, 1, 1] and overlaps_among(outlines) == []
}
