// Letters as people write them, followed from the board to the pump, the files and the printer.
import test_tabs { css }
import ./geometry { Point }
import ./helpers/files { inked_in }
import ./helpers/outlines { counts_of }
import ./helpers/page {
  fill, open_with, printed_outlines, saved_file, saved_outlines, shown_outlines, tally,
}
import ./helpers/strokes { ring, stems }
import ./lettering { strokes_of }
import ./stroke { Stroke }

with test_tabs

const stem = "M 300 110 L 300 390"

fn expect_letters(path: Str, letters: [(Int, Int)]) { expect_strokes(strokes_of(path), letters) }

// `letters` has the pieces and the holes of each, which must be the same with no air and with full.
fn expect_strokes(strokes: [Stroke], letters: [(Int, Int)]) {
  tab = open_with(strokes)
  holes = letters.sum(it => it.1).with_noun("hole", "holes")
  for air in ["0%", "100%"] {
    expect tab.texts(css("output")) == [air]
    expect tally(tab) == "{letters.size.with_noun("letter", "letters")}, {holes}"
    expect shown_outlines(tab, letters.size).map(counts_of) == letters

    tab.click("Save")
    expect saved_outlines(tab).map(counts_of) == letters
    expect inked_in(saved_file(tab, "Save a color guide")).map(counts_of) == letters
    expect printed_outlines(tab).map(counts_of) == letters
    fill(tab)
  }
}

test "an R that turns back just short of its stem has its hole" {
  expect_letters("{stem} M 300 110 L 400 115 440 180 400 245 320 255 450 390", [(1, 1)])
}

test "a B that turns back just short of its stem has two holes" {
  bowls = "M 300 110 L 400 115 440 175 400 235 320 250 410 265 455 325 410 385 300 390"
  expect_letters("{stem} {bowls}", [(1, 2)])
}

test "a K that turns back just short of its stem is in one piece" {
  expect_letters("{stem} M 450 110 L 320 255 460 390", [(1, 0)])
}

test "an R that turns back well short of its stem stays open" {
  expect_letters("{stem} M 300 110 L 400 115 440 180 400 245 360 255 450 390", [(1, 0)])
}

test "a Y is one letter in one piece, whichever arm is short, and if that stops short" {
  expect_letters(
    each(
      "M 300 110 L 390 250 M 480 110 L 390 250 390 390",
      "M 480 110 L 390 250 M 300 110 L 390 250 390 390",
      "M 300 110 L 378 250 M 480 110 L 390 250 390 390",
    ),
    [(1, 0)],
  )
}

test "two round letters that brush sides are still two" {
  rings = [300.0, 450.0].map(x => ring(x, 315.0, 75.0))
  expect_strokes(stems([150], 110, 390) + rings, [(1, 0), (1, 1), (1, 1)])
}

test "a narrow V and M have no holes" {
  expect_letters("M 100 110 L 145 390 190 110 M 300 390 L 310 110 370 300 430 110 440 390", [
    (1, 0), (1, 0),
  ])
}

test "a dot floats, even close over its stem" {
  expect_letters("M 150 110 L 150 390 M 300 240 L 300 390 M 300 214", [(1, 0), (2, 0)])
}

test "an m in three strokes is one letter, and an i keeps the ring that dots it" {
  arches =
    "M 302 290 C 330 210 420 210 420 290 L 420 390 M 420 290 C 450 210 540 210 540 290 L 540 390"
  ring = "M 640 110 C 600 110 600 172 640 172 C 680 172 680 110 640 110"
  expect_letters("M 300 230 L 300 390 {arches} M 640 230 L 640 390 {ring}", [(1, 0), (2, 1)])
}

test "a long name in tall, narrow capitals keeps all its letters" {
  (a, n) = ("M 0 390 L 50 110 100 390 M 18 290 L 82 290", "M 0 390 L 0 110 100 390 100 110")
  letters = [
    (60, "M 0 110 L 50 390 100 110"),
    (185, a),
    (310, "M 0 110 L 0 390 100 390"),
    (435, "M 100 110 L 0 110 0 390 100 390 M 0 250 L 80 250"),
    (560, n),
    (685, "M 50 110 L 50 390 M 0 110 L 100 110"),
    (810, "M 0 110 L 0 390"),
    (835, n),
    (960, a),
  ]

  strokes = letters.flat_map(((left, path)) => strokes_of(path, origin: Point { x: F64(left) }))
  expect_strokes(strokes, [0, 1, 0, 0, 0, 0, 0, 0, 1].map(holes => (1, holes)))
}

test "KIT, with a hasty K, is three letters" {
  k = "M 200 110 L 200 390 M 350 110 L 220 255 360 390"
  expect_letters("{k} M 430 110 L 430 390 M 590 110 L 590 390 M 500 110 L 680 110", [(1, 0); 3])
}
