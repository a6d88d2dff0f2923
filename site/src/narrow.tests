// Capitals as tall as the guide lines, and narrow enough for a long name to fit on the board.
import random
import ./geometry { Point }
import ./handwriting { typical_height }
import ./helpers/alphabet { Glyph, Writing, all_glyphs, between }
import ./helpers/strokes { box_of_strokes, groups, moved_by }
import ./lettering { strokes_of }
import ./stroke { Spot, Stroke }

const capitals: List<Glyph> = all_glyphs.filter(glyph => glyph.name is 'A'..='Z')

fn capital_for(choice: u8) -> Glyph { capitals[Int(choice) % capitals.size] }

// A letter that's squeezed to this width, unless it's a bare stem.
fn squeezed(glyph: Glyph, width: F64) -> List<Stroke> {
  strokes = strokes_of(glyph.path, origin: Point { y: 110.0 }, scale: 2.8)
  scale = width / max(box_of_strokes(strokes).right, 1.0)
  strokes.map(stroke => Stroke {
    spots: stroke.spots.map(spot => Spot.nearest(Point { x: F64(spot.x) * scale, y: F64(spot.y) })),
  })
}

fn side_by_side(letters: [List<Stroke>], gap: F64) -> Writing {
  var writing = Writing {}, left = 5.0
  for strokes in letters {
    box = box_of_strokes(strokes)
    writing.letters.push(List.filled_by(strokes.size, i => writing.strokes.size + i))
    writing.strokes.extend(moved_by(strokes, (left - box.left).round().to_int_clamped()))
    left += box.width() + gap
  }

  writing
}

fn is_read(writing: Writing) -> Bool { groups(writing.strokes) == writing.letters }

test "any two narrow capitals in a long name are told apart, and neither falls to pieces" {
  set_time_limit(120s)
  others = "ANDO".chars.list().filter_map(name => capitals.first_where(it => it.name == name))
  var misread = List<Text>()
  for first in capitals {
    for second in capitals {
      letters = (others + [first, second]).map(glyph => squeezed(glyph, 100.0))
      if not is_read(side_by_side(letters, 25.0)) { misread.push("{first.name}{second.name}") }
    }
  }

  expect misread.join(" ") == ""
}

test "so are those of any name, if they're a quarter of their width apart" (
  choices: [u8; 7],
  width: u8,
) {
  set_time_limit(120s)
  across = between(85.0, 115.0, width)

  // It ends in an A, since a row of bare stems has no width to go by.
  glyphs = choices.map(capital_for) + [capitals[0]]
  writing = side_by_side(glyphs.map(glyph => squeezed(glyph, across)), across / 4.0)
  expect (glyphs, is_read(writing)) == (glyphs, true)
}

test "a slant doesn't make narrow letters count as wide ones" {
  name = each("ALEXANDRIA", "CHRISTINA", "MADELINE", "WILHELMINA")
  glyphs = name.chars.list().filter_map(letter => capitals.first_where(it => it.name == letter))
  var writing = side_by_side(glyphs.map(glyph => squeezed(glyph, 90.0)), 24.0)
  for edit stroke in writing.strokes {
    stroke.spots =
      stroke.spots.map(spot => Spot.nearest(spot.point() + Point { x: 0.14 * F64(390 - spot.y) }))
  }

  expect is_read(writing)
}

// Each is of ordinary width, and its second stroke stops or turns back `gap` short of the first.
type Hasty = k | r | b | y

fn Hasty.strokes(self, gap: Int, top_gap: Int) -> List<Stroke> {
  (stem, waist, top) = ("M 0 110 L 0 390", "{gap} 252", "M {top_gap} 110 L 100 115 140 178 100 240")
  strokes_of(match self {
    :k => "{stem} M 150 110 L {waist} 160 390"
    :r => "{stem} {top} {waist} 150 390"
    :b => "{stem} {top} {waist} 110 265 155 325 110 385 {top_gap} 390"
    :y => "M 180 110 L 90 250 90 390 M 0 110 L {90 - gap} 250"
  })
}

test "a hasty K, R, B or Y of ordinary width stays whole, alone or among narrow letters" (
  letter: Hasty,
  gaps: (u8, u8),
  neighbors: [u8; 6]?,
) {
  set_time_limit(120s)

  gap = 27 - Int(gaps.0) % 28
  var letters: List<List<Stroke>> = [letter.strokes(gap, 27 - Int(gaps.1) % 28)]
  if neighbors is some(choices) {
    narrow = choices.map(choice => squeezed(capital_for(choice), 100.0))
    letters = narrow[..3] + letters + narrow[3..]
  }

  // The last half of a hundredth is left for rounding.
  writing = side_by_side(letters, 40.0)
  if F64(gap) < 0.095 * typical_height(writing.strokes) { expect is_read(writing) }
}
