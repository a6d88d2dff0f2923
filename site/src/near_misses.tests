// Letters that are dragged up to one another until they all but touch.
import random
import ./arrangement { arrange }
import ./banner { Banner }
import ./geometry { Point, distance_to_line }
import ./helpers/alphabet { all_glyphs, written_with }
import ./helpers/outlines { overlaps }
import ./layout { layout_of, writing_of }
import ./mold { Mold }
import ./moves { resized, shifted }

// Three letters, of which two have snug skins that just meet, or just miss.
fn near_miss(is_resized: Bool, edit rng: random.Rng) -> List<Mold> {
  glyphs = List.filled_by(3, _ => all_glyphs[rng.below(all_glyphs.size)])
  word = written_with(glyphs, scale: 1.5, top: 200.0)
  var banner = Banner { strokes: word.strokes }
  for letter in word.letters {
    steps = if is_resized { rng.below(15) - 7 } else { 0 }
    for _ in 0..steps.abs() {
      arrange(
        edit banner,
        resized(if steps > 0 { :bigger } else { :smaller }, letter, banner.strokes),
      )
    }

    arrange(edit banner, shifted(letter, Point {
      x: 300.0 * rng.float(),
      y: 200.0 * rng.float() - 100.0,
    }))
  }

  gap = 3.8 + 2.0 * rng.float()
  for _ in 0..3 { close_up(edit banner, word.letters[0], word.letters[1], gap) }
  layout_of(writing_of(banner)).molds()
}

// Moves one letter until its nearest point is `gap` cells from the other.
fn close_up(edit banner: Banner, mover: [Int], other: [Int], gap: F64) {
  layout = layout_of(writing_of(banner))
  [a, b] = [mover, other].map(strokes => {
    layout.skeletons()[layout.letters.find_where(it => it.strokes == strokes) else panic("gone")]
  }) else panic("there are two")

  from = a.points.min_by(it => distance_to_line(it, b.points)) else panic("no points")
  to = b.points.min_by(it => it.distance_to(from)) else panic("no points")
  way = to.distance_to(from) - gap * (a.place.scale + b.place.scale) / 2.0
  arrange(edit banner, shifted(mover, (to - from).unit() * (way * layout.cell_size)))
}

fn expect_still_clear(seed: Int, is_resized: Bool) {
  var rng = random.new(seed)
  molds = near_miss(is_resized, edit rng)
  at_first = overlaps(molds, [0.0; 3])
  for air in [0.3, 1.0, 3.0, 8.0, 16.0] {
    swells = List.filled_by(3, _ => air + (if rng.below(4) == 0 { 8.0 * rng.float() } else { 0.0 }))
    expect overlaps(molds, swells).all(((a, b)) => at_first.has((a, b)) or at_first.has((b, a)))
  }
}

test "a tip that's only clear with no air because it's polished stays clear with more" {
  (seed, is_resized) = each((509, false), (544, false), (10972, true), (11016, true), (11082, true))
  expect_still_clear(seed, is_resized)
}

test "outlines that are clear with no air never overlap with more, however near they are" (
  seed: Int,
  is_resized: Bool,
) {
  set_time_limit(120s)
  expect_still_clear(seed, is_resized)
}
