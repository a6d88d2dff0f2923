import random
import test_tabs { BrowserTab, css }
import ./helpers/alphabet { between, glyph_for, written_with }
import ./helpers/outlines { molds_of, outlines_of, presses_on }
import ./helpers/page { hold, open_with, outline_of, saved_file }
import ./helpers/strokes { stems }
import ./stroke { Stroke }

fn line_of_stems(count: Size, top: Int) -> List<Stroke> {
  stems(List.filled_by(count, i => 300 + 100 * i), top, top + 160)
}

fn paints_for(strokes: [Stroke]) -> List<Paint> {
  paints_of(molds_of(strokes).map(mold => mold.skeleton))
}

test "letters take the colors in turn on one line, and on two that never meet" {
  expect paints_for(line_of_stems(8, 60)) == paints + paints[..2]
  expect paints_for(line_of_stems(6, 0) + line_of_stems(6, 340)) == paints + paints
}

test "no letters that press have one color, in any two or three lines" (
  lines: [[u8; 7]; 3],
  lengths: [u8; 3],
  gap: u8,
  drop: u8,
) {
  set_time_limit(120s)
  var strokes = List<Stroke>()
  for i, choices in lines {
    glyphs = choices[..7 - Int(lengths[i]) % (if i == 2 { 8 } else { 3 })].map(glyph_for)
    top = 20.0 + F64(i) * between(120.0, 160.0, drop)
    strokes.extend(
      written_with(glyphs, scale: 1.0, gap: between(14.0, 50.0, gap), top: top).strokes
    )
  }

  molds = molds_of(strokes)
  outlines = outlines_of(molds, molds.map(_ => full_swell))
  chosen = paints_of(molds.map(mold => mold.skeleton))
  for a, paint in chosen {
    for b in 0..a {
      expect paint != chosen[b] or not presses_on(outlines[a], outlines[b])
    }
  }
}

test "six colors are enough for any flat map" (seed: Int) {
  // Each new letter goes into a triangle of three others, which is as crowded as a map can be.
  var rng = random.new(seed), numbers = List.filled_by(30, i => i)
  rng.shuffle(edit numbers)
  var pairs: List<(Int, Int)> = [(0, 1), (1, 2), (0, 2)]
  var triangles: List<(Int, Int, Int)> = [(0, 1, 2)]
  for new in 3..30 {
    (a, b, c) = triangles.swap_remove(rng.below(triangles.size))
    triangles.extend([(a, b, new), (b, c, new), (a, c, new)])
    pairs.extend([(a, new), (b, new), (c, new)])
  }

  var neighbors = numbers.map(_ => List<Int>())
  for (a, b) in pairs {
    neighbors[numbers[a]].push(numbers[b])
    neighbors[numbers[b]].push(numbers[a])
  }

  colors = colors_for(neighbors)
  expect pairs.all(((a, b)) => colors[numbers[a]] != colors[numbers[b]])
}

test "of seven in a heap, the two that are furthest apart share a color" {
  all = List.filled_by(7, i => i)
  neighbors = all.map(i => all.filter(j => j != i).sorted_by(j => (i - j).abs()))
  expect colors_for(neighbors) == [0, 1, 2, 3, 4, 5, 0]
}

// An attribute of one part of each of the twelve letters.
fn each_has(tab: BrowserTab, part: Str, attribute: Str) -> List<Text> {
  List.filled_by(12, i => tab.attribute(css(part.replace("#", "{i + 1}")), attribute) else "")
}

test "six stems over six more press on no stem of their own color, in any step" with test_tabs {
  set_time_limit(120s)
  tab = open_with(line_of_stems(6, 60) + line_of_stems(6, 260))
  fills = each_has(tab, ".letter:nth-of-type(#) > path[fill]", "fill")
  hold(tab, "Hold to pump", 4s)
  expect each_has(tab, ".letter:nth-of-type(#) > path[fill]", "fill") == fills
  outlines = List.filled_by(12, i => outline_of(tab, i + 1))
  expect presses_on(outlines[0], outlines[6])
  for a, fill in fills {
    for b in 0..a {
      expect fill != fills[b] or not presses_on(outlines[a], outlines[b])
    }
  }

  shades =
    fills.filter_map(fill => paints.first_where(it => it.fill == fill)).map(it => "{it.shade}")
  expect each_has(tab, ".favors label:nth-of-type(#) path", "stroke") == shades
  for step in ["Write", "Tidy"] {
    tab.click(step)
    expect each_has(tab, ".letter:nth-of-type(#) .skin", "stroke") == shades
  }

  expect each_has(tab, ".label:nth-child(# of .label) circle", "stroke") == shades
  tab.click("Save")
  groups = saved_file(tab, "Save a color guide").split_text("<g id=").list()[1..].list()
  expect groups.size == 12
  for i, group in groups { expect group.contains(`<path fill="` + fills[i]) }
}
