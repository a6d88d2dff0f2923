import ./geometry { bounds_of }
import ./lettering { strokes_of }
import ./mold { mold_of }
import ./wrapping { wrap }

// Two stems that are 64 cells high, at an x of 50 and of 75, so that the wall is at 62.5.
fn stems(swell: F64) -> List<Figure> {
  molds = strokes_of("M 200 100 L 200 356 M 300 100 L 300 356").map(it => mold_of(wrap([it], 4.0)))
  figures_of(molds, molds.map(_ => Stance { swell, shift: 0.0 }))
}

test "letters that don't touch have a shine on their upper left, but no creases or glints" {
  for figure in stems(6.0) {
    expect figure.creases.is_empty() and figure.glints.is_empty()
  }

  [shine] = stems(6.0)[0].shines else panic("a stem has one shine")
  middle = bounds_of(shine.points).middle()
  expect 42.0 < middle.x < 50.0 and 17.0 < middle.y < 25.0
}

test "letters that press get creases and a glint, each on its own side of the wall" {
  [left, right] = stems(16.0) else panic("there are two stems")
  expect [left, right].all(figure => figure.creases.size == 2 and figure.glints.size == 1)
  expect (left.creases + left.glints).all(mark => mark.points.all(point => 52.0 < point.x < 62.5))
  expect (right.creases + right.glints).all(mark => mark.points.all(point => 62.5 < point.x < 73.0))
}

test "creases lengthen as the letters press harder" {
  (gently, hard) = (stems(13.0)[0].creases[0], stems(16.0)[0].creases[0])
  expect bounds_of(hard.points).width() > 1.4 * bounds_of(gently.points).width()
}
