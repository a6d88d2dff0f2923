// Dots, in writing that has more than one line.
import ./grouping { letters_of }
import ./handling { ring }
import ./lettering { strokes_of }
import ./stroke { Stroke }

fn groups(strokes: [Stroke]) -> List<List<Int>> { letters_of(strokes).map(it => it.strokes) }

const two_stems = "M 100 40 L 100 190 M 180 40 L 180 190"

test "a ! keeps its dot over an i that has one of its own" {
  upper = "{two_stems} M 260 40 L 260 148 M 260 187"
  lower = "M 100 260 L 100 410 M 180 260 L 180 410 M 260 329 L 260 410 M 260 290"
  expect groups(strokes_of("{upper} {lower}")) == [[0], [1], [2, 3], [4], [5], [6, 7]]
}

test "a full stop stays beside its letter, over a ring on the line below" {
  upper = strokes_of("{two_stems} M 210 187")
  lower = strokes_of("M 100 260 L 100 410 M 320 260 L 320 410") + [ring(210.0, 370.0, 40.0)]
  expect groups(upper) == [[0], [1, 2]]
  expect groups(upper + lower) == [[0], [1, 2], [3], [5], [4]]
}

test "an i keeps its dot when the line above is close" {
  upper = "{two_stems} M 260 40 L 260 190"
  lower = "M 100 225 L 100 375 M 180 225 L 180 375 M 260 294 L 260 375 M 260 255"
  expect groups(strokes_of("{upper} {lower}")) == [[0], [1], [2], [3], [4], [5, 6]]
}
