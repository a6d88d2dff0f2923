import json
import random
import ./geometry { Point, bounds_of }
import ./helpers/alphabet { between, careless, glyph_for, written_with }
import ./layout { layout_of }
import ./lettering { sample_name, strokes_of }
import ./stroke { Spot }

fn shift(strokes: [Int], x: F64, y: F64) -> List<Move> {
  [Move { strokes: strokes.list(), by: Placement { x, y } }]
}

// Resizes about a point.
fn resize(strokes: [Int], steps: Int, x: F64, y: F64) -> List<Move> {
  scale = (1.1).pow(F64(steps))
  by = Placement { scale, x: x * (1.0 - scale), y: y * (1.0 - scale) }
  [Move { strokes: strokes.list(), by, steps }]
}

// Each letter's strokes, pieces and holes, in the order that they were begun.
fn census(banner: Banner) -> List<(List<Int>, Int, Int)> {
  layout = layout_of(writing_of(banner))
  List
    .filled_by(layout.letters.size, i => {
      skin = layout.wrapped[i].skin
      (layout.letters[i].strokes, skin.piece_count(), skin.hole_count())
    })
    .sorted()
}

fn add(edit banner: Banner, path: Str) {
  for stroke in strokes_of(path) { banner.write(stroke.spots) }
}

test "no arranging changes a letter's strokes, pieces or holes, with any writing in between" (
  choices: [u8; 3],
  seed: Int,
  rounds: [(u8, u8, (u8, u8), [(u8, u8); 3]?); 3],
) {
  set_time_limit(120s)
  var rng = random.new(seed)
  var banner = Banner {
    strokes: careless(written_with(choices.map(glyph_for)).strokes, 12.0, edit rng),
  }

  for (which, size, (x, y), scribble) in rounds {
    if scribble is some(turns) {
      banner.write(turns.map(((a, b)) => Spot { x: 2 * Int(a), y: b }))
    }

    before = census(banner)
    picked = before[Int(which) % before.size].0
    steps = Int(size) % 15 - 7
    if picked.all(i => (banner.strokes[i].steps() + steps).abs() <= 7) {
      arrange(edit banner, resize(picked, steps, between(0.0, 500.0, x), between(0.0, 300.0, y)))
    }

    expect census(banner) == before
    expect json.decode<Banner>(json.encode(banner)) == banner
  }
}

test "letters that were moved together stay two, until the pins are taken out" {
  var banner = Banner { strokes: strokes_of("M 400 110 L 400 390 M 600 110 L 600 390") }
  arrange(edit banner, shift([0], 190.0, 0.0))
  add(edit banner, "M 900 20 L 900 480 M 560 250 L 630 250")
  banner.regroup([3], 2)
  banner.rub_out([3])
  expect census(banner).map(it => it.0) == [[0], [1], [2]]
  banner.unpin()
  expect census(banner).map(it => it.0) == [[0, 1], [2]]
  expect banner.strokes[0].path()[0] == Point { x: 590.0, y: 110.0 }
}

test "a correction outlasts arranging, and the dot goes with its new letter" {
  var banner = Banner { strokes: sample_name() }
  banner.regroup([7], 8)
  arrange(edit banner, shift([7, 8], 100.0, 50.0))
  expect census(banner).map(it => it.0) == [[0, 1], [2, 3], [4, 5], [6], [7, 8]]
  expect banner.strokes[7].path() == [Point { x: 893.0, y: 208.0 }]
}

test "a shrunken stem is no dot, so it takes a new dot of its own, and keeps its air" {
  var banner = Banner { strokes: strokes_of("M 300 110 L 300 390 M 400 270 L 400 390") }
  banner.pump(letters_of(banner.strokes)[1], 500)
  arrange(edit banner, resize([1], -7, 400.0, 390.0))
  add(edit banner, "M 400 295")
  expect census(banner) == [([0], 1, 0), ([1, 2], 2, 0)]
  expect banner.strokes.map(it => it.extra_air) == [0, 500, 500]
  banner.unpin()
  expect census(banner).size == 2
}

test "a new stroke closes a letter where it now is, and then they move as one" {
  var banner = Banner {
    strokes: strokes_of("M 100 110 L 100 390 M 400 250 L 300 250 300 390 400 390"),
  }

  arrange(edit banner, resize([1], 4, 300.0, 390.0))
  arrange(edit banner, shift([1], 300.0, 0.0))
  add(edit banner, "M 746 185 L 746 390")
  expect census(banner) == [([0], 1, 0), ([1, 2], 1, 1)]
  arrange(edit banner, resize([1, 2], -7, 600.0, 390.0))
  expect census(banner) == [([0], 1, 0), ([1, 2], 1, 1)]
  expect banner.strokes.map(it => it.steps()) == [0, -3, -7]
  expect bounds_of(banner.strokes[2].path()).left.is_near(674.9, 0.1)
}

test "a skin is drawn round its strokes, wherever they've been put" {
  var banner = Banner { strokes: strokes_of("M 100 110 L 100 390 M 300 250 L 400 250 400 390") }
  arrange(edit banner, resize([1], each(-7, 0, 7), 350.0, 390.0))
  arrange(edit banner, shift([1], 333.0, -7.0))
  layout = layout_of(writing_of(banner))
  drawn = bounds_of(layout.skeletons()[1].points.map(point => point * layout.cell_size))
  put = bounds_of(banner.strokes[1].path())
  expect drawn.left.is_near(put.left, 0.01) and drawn.right.is_near(put.right, 0.01)
  expect drawn.top.is_near(put.top, 0.01) and drawn.bottom.is_near(put.bottom, 0.01)
}
