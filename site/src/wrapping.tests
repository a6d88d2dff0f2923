import ./alphabet { alphabet }
import ./lettering { strokes_of }

// The pieces and the holes of a letter that's about 100 units high.
fn counts(path: Str) -> (Int, Int) {
  skin =
    wrap(strokes_of(path, origin: Point { x: 50.0, y: 50.0 }, scale: 2.0), 200.0 / cells_high).skin
  (skin.piece_count(), skin.hole_count())
}

test "every letter of the alphabet is wrapped with the holes that it should have" {
  for glyph in alphabet {
    pieces = if glyph.name is 'i' | 'j' { 2 } else { 1 }
    expect (glyph.name, counts(glyph.path)) == (glyph.name, (pieces, glyph.holes))
  }
}

test "an O that's nearly closed has a hole, and a C doesn't" {
  expect counts("M 36 0 L 0 0 0 100 80 100 80 0 46 0") == (1, 1)
  expect counts("M 30 0 L 0 0 0 100 80 100 80 0 50 0") == (1, 0)
}

test "a bar that stops short of its stem is tied on, but a dot that close isn't" {
  expect counts("M 0 0 L 0 100 M 10 50 L 60 50") == (1, 0)
  expect counts("M 0 20 L 0 100 M 0 10") == (2, 0)
}

test "going back over a line leaves no hole" {
  expect counts("M 0 0 L 0 100 L 9 50 L 0 0") == (1, 0)
}
