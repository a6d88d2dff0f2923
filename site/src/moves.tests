import ./arrangement { arrange }
import ./banner { Banner }
import ./helpers/alphabet { between, glyph_for, written_with }
import ./helpers/outlines { Pressure, expect_kept_apart, molds_of, outlines_of }
import ./helpers/strokes { ring }
import ./layout { layout_of, writing_of }
import ./lettering { strokes_of }
import ./swelling { extra_swell, full_swell }

// Presses a button, and says whether it was on.
fn press(edit banner: Banner, moves: [Move]) -> Bool {
  is_on = is_allowed(moves, banner.strokes, holes_of(layout_of(writing_of(banner))))
  if is_on { arrange(edit banner, moves) }
  is_on
}

fn presses_until_off(edit banner: Banner, resizing: Resizing, picked: [Int]) -> Int {
  var count = 0
  while press(edit banner, resized(resizing, picked, banner.strokes)) { count += 1 }
  count
}

fn lines_in(banner: Banner) -> List<List<Letter>> {
  letters_by_line(layout_of(writing_of(banner)).letters, banner.strokes)
}

fn ring_between_stems(radius: F64) -> Banner {
  Banner {
    strokes: strokes_of("M 300 250 L 300 490 M 700 250 L 700 490") + [ring(500.0, 400.0, radius)],
  }
}

test "a ring is never shrunk until its hole can't be seen" (radius: u8) {
  set_time_limit(120s)
  var banner = ring_between_stems(between(16.0, 45.0, radius))
  banner.regroup([2], none)
  presses = presses_until_off(edit banner, :smaller, [2])
  outlines =
    outlines_of(molds_of(banner.strokes), [full_swell, full_swell + extra_swell, full_swell])
  holes = outlines[1].filter(it => it.area() < 0.0)

  // The outline is 1.3 wide. The smallest of these rings has a narrower hole even as it's written.
  expect holes.map(it => presses == 0 or bounds_of(it.points).width() > 2.4) == [true]
}

test "a small hole stops its own letter from shrinking, but not the whole name, or a way back" {
  var banner = ring_between_stems(16.0)
  banner.regroup([2], none)
  expect presses_until_off(edit banner, :smaller, [2]) == 0
  expect presses_until_off(edit banner, :bigger, [2]) == 7
  expect presses_until_off(edit banner, :smaller, [2]) == 7
  expect presses_until_off(edit banner, :smaller, [0, 1, 2]) == 7
}

test "the others can outgrow a small hole, until it would be hidden" {
  var banner = ring_between_stems(16.0)
  banner.regroup([2], none)
  expect presses_until_off(edit banner, :bigger, [0, 1]) == 7

  // A hole that began 0.7 deep would be under 0.65 after a single press.
  strokes = ring_between_stems(16.0).strokes
  expect not is_allowed(resized(:bigger, [0, 1], strokes), strokes, [
    Hole { stroke: 2, depth: 0.7 },
  ])
}

test "picked letters are resized together, and the stroke that's gone furthest stops them" {
  var banner = Banner { strokes: strokes_of("M 500 300 L 500 400 M 700 250 L 700 350") }
  expect press(edit banner, resized(:bigger, [0, 1], banner.strokes))
  path = banner.strokes[1].path()
  expect path[0].distance_to(Point { x: 710.0, y: 235.0 }) < hair and path[1].y.is_near(345.0, hair)
  expect press(edit banner, resized(:bigger, [0], banner.strokes))
  expect presses_until_off(edit banner, :bigger, [0, 1]) == 5
}

test "each line is leveled by itself, and a tail that isn't picked stays" {
  upper = "M 100 50 L 100 200 M 200 70 L 200 220 M 300 110 L 300 250"
  var banner = Banner {
    strokes: strokes_of("{upper} M 100 300 L 100 440 M 200 320 L 200 470 M 300 340 L 300 490"),
  }

  expect press(edit banner, leveled(lines_in(banner), [0, 1, 4, 5], banner.strokes))
  expect banner.strokes.map(it => it.path()[1].y) == [200.0, 200.0, 250.0, 440.0, 470.0, 470.0]
}

test "a letter isn't leveled off the top of the board, and a speck isn't resized" {
  var banner = Banner { strokes: strokes_of("M 100 50 L 100 200 M 200 20 L 200 300") }
  expect not press(edit banner, leveled(lines_in(banner), [0, 1], banner.strokes))
  expect resized(:bigger, [0], strokes_of("M 100 100")) == []
}

type Act = drag(u8, u8) | resize(Resizing, u8) | level | center

test "after any arranging, all is on the board, and swells with its holes and without overlapping" (
  choices: [u8; 4],
  acts: [([Bool; 4], Act); 5],
  pressure: Pressure,
) {
  set_time_limit(120s)
  word = written_with(choices.map(glyph_for), scale: 1.5, top: 200.0)
  var banner = Banner { strokes: word.strokes }
  for (is_chosen, act) in acts {
    picked = List.filled_by(4, i => i).filter(i => is_chosen[i]).flat_map(i => word.letters[i])
    match act {
      :drag(x, y) => {
        wanted = Point { x: 3.0 * F64(x) - 380.0, y: 2.0 * F64(y) - 255.0 }
        arrange(edit banner, shifted(picked, within_board(wanted, picked, banner.strokes)))
      }
      :resize(resizing, times) => for _ in 0..=Int(times) % 7 {
        _ = press(edit banner, resized(resizing, picked, banner.strokes))
      }
      :level => _ = press(edit banner, leveled(lines_in(banner), picked, banner.strokes))
      :center => _ = press(edit banner, centered(lines_in(banner), banner.strokes))
    }

    expect banner.strokes
      .flat_map(it => it.path())
      .all(point => -0.01 < point.x < 1200.01 and -0.01 < point.y < 500.01)
  }

  layout = layout_of(writing_of(banner))
  expect layout.letters.map(it => it.strokes).sorted() == word.letters
  molds = layout.molds()
  expect_kept_apart(molds, pressure.swells(4))
  for i, outline in outlines_of(molds, pressure.swells(4)) {
    written = word.letters.find(layout.letters[i].strokes) else panic("a new letter")
    expect outline.count(it => it.area() < 0.0) == word.holes[written]
  }
}
