import ./helpers/alphabet { between, glyph_for, written_with }

fn inks(choices: [u8], scale: F64, top: F64) -> List<Ink> {
  word = written_with(choices.map(glyph_for), scale: scale, gap: 14.0, top: top)
  word.letters.map(letter => Ink {
    points: letter.flat_map(i => word.strokes[i].points(3.0)),
    is_pinned: letter[0] % 3 == 0,
  })
}

test "each number is off the writing, and is nearest its own letter or has a line to it" (
  lines: [[u8; 8]; 2],
  size: u8,
  top: u8,
) {
  set_time_limit(120s)
  (scale, first) = (between(0.4, 1.2, size), between(0.0, 170.0, top))
  letters = inks(lines[0], scale, first) + inks(lines[1], scale, first + 130.0 * scale)
  for own, found in badges_for(letters) {
    badge = found else panic("there's room")
    expect letters.all(letter => distance_to_line(badge.middle, letter.points) > radius)
    if badge.leader is some(end) {
      expect letters[own].points.has(end)
    } else {
      aways = letters.map(letter => bounds_of(letter.points).distance_to(badge.middle))
      expect aways.count(away => away <= aways[own]) == 1
    }
  }
}

test "a hundred letters in one corner all get their numbers" {
  set_time_limit(120s)
  specks = List.filled_by(100, i => Point { x: F64(i % 10 * 8), y: F64(i / 10 * 8) })
  expect not badges_for(specks.map(it => Ink { points: [it], is_pinned: true })).has(none)
}
