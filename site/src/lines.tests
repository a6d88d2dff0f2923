import ./geometry { bounds_of }
import ./helpers/alphabet { between, drifting, glyph_for, written_with }
import ./lettering { strokes_of }
import ./stroke { bounds_of_strokes }

test "one line or two are told apart, however they drift or sag" (
  lines: ([u8; 8], [u8; 8]?),
  gap: u8,
  drift: (u8, u8),
) {
  (slope, sag) = (between(-0.15, 0.15, drift.0), between(-20.0, 20.0, drift.1))
  var boxes = List<Bounds>(), expected = List<List<Int>>()
  for i, line in [some(lines.0), lines.1] {
    glyphs = (line else continue).map(glyph_for)
    top = 110.0 + 150.0 * F64(i) - 500.0 * slope
    word = written_with(glyphs, scale: 0.9, gap: between(14.0, 50.0, gap), top: top)
    strokes = drifting(word.strokes, slope, sag: sag)
    expected.push(List.filled_by(8, place => boxes.size + place))
    for letter in word.letters { boxes.push(bounds_of_strokes(letter, strokes)) }
  }

  expect lines_of(boxes) == expected
}

test "a dot that's a letter of its own is in the line beside it, and ties no two lines together" {
  strokes = strokes_of(
    "M 10 30 M 40 60 L 40 110 M 70 10 L 70 150 M 140 60 L 140 110 M 90 140 M 110 130 L 110 230"
  )
  boxes = strokes.map(stroke => bounds_of(stroke.spots.map(spot => spot.point())))
  expect lines_of(boxes) == [[0, 1, 2, 3], [4, 5]]
}

test "a tail that hangs halfway down the next line stays in its own, wherever that one begins" {
  upper = "M 0 0 L 0 100 M 130 0 L 130 100 M 260 0 L 260 {each(165, 174)}"
  left = each(20, 130, 200, 240)
  lower = [0, 110, 220].map(x => "M {left + x} 125 L {left + x} 225").join(" ")
  boxes = strokes_of("{upper} {lower}").map(it => bounds_of(it.spots.map(spot => spot.point())))
  expect lines_of(boxes) == [[0, 1, 2], [3, 4, 5]]
}
