// The spaces between words, as they are in the finished outlines.
import test_tabs
import ./arrangement { arrange }
import ./banner { Banner }
import ./geometry { distance_to_line }
import ./helpers/alphabet { between, glyph_for, written_with }
import ./helpers/outlines { molds_of, outlines_of, presses_on, words_among, words_in }
import ./helpers/page { fill, open_arranging, pick_by_key, shown_outlines }
import ./helpers/strokes { moved_by, pinned, stems }
import ./moves { Resizing, resized }
import ./stroke { Stroke }
import ./swelling { extra_swell, full_swell }

test "spaces are kept between words of one letter" {
  expect words_in(stems([150, 450, 750, 830], 110, 390)) == [1, 1, 2]
  expect words_in(stems([150, 450, 750, 830, 910], 110, 390)) == [1, 1, 3]
}

test "a word that's written loosely or unevenly presses together" {
  expect words_in(stems([200, 450, 700, 950], 110, 390)) == [4]
  expect words_in(stems([200, 300, 440, 550, 700], 110, 390)) == [5]
}

test "so does one of short letters, which are twice their height apart" {
  expect words_in(spaced([106; 5], [90.0, 45.0, 45.0, 45.0], 1.0, 100.0)) == [5]
}

test "initials that are far apart stay apart" {
  expect words_in(stems([100, 560, 1020], 100, 250)) == [1, 1, 1]
}

test "a gap is a space once it's over 45% of the height, and 2.2 times the usual one" {
  expect words_in(stems([400, 420, 465, 485], 200, 300)) == [4]
  expect words_in(stems([400, 420, 466, 486], 200, 300)) == [2, 2]
}

test "a line's only gap is a space once it's over three heights" {
  expect words_in(stems([400, 700], 200, 300)) == [2]
  expect words_in(stems([400, 701], 200, 300)) == [1, 1]
}

// Any glyphs in a row, pinned so that small ones aren't dots. `gaps` are between their boxes, where
// a capital is 100 high.
fn spaced(choices: [u8], gaps: [F64], scale: F64, top: F64) -> List<Stroke> {
  var strokes = List<Stroke>(), right = 40
  for i, choice in choices {
    letter = written_with([glyph_for(choice)], scale: scale, top: top).strokes
    places = letter.flat_map(it => it.spots.map(spot => spot.x))
    gap = if i == 0 { 0 } else { (gaps[i - 1] * scale).round().to_int_clamped() }
    shift = right + gap - (places.min() else panic("no spots"))
    right = shift + (places.max() else panic("no spots"))
    strokes.extend(pinned(moved_by(letter, shift), i))
  }

  strokes
}

// Six letters, of which some two are in one word. A space is four to five times as wide as a gap.
data Phrase { choices: [u8; 6], is_space: [Bool; 5], widths: [u8; 5] } where is_space.has(false)

fn Phrase.strokes(self, scale: F64, top: F64) -> List<Stroke> {
  gaps =
    List.filled_by(5, i => between(20.0, 24.0, @widths[i]) * (if @is_space[i] { 4.2 } else { 1.0 }))
  spaced(@choices, gaps, scale, top)
}

fn Phrase.word_of(self, letter: Size) -> Int { @is_space[..letter].count(it => it) }

// How many letters are in each word.
fn Phrase.words(self) -> List<Int> { @is_space.split_where(it => it).map(gaps => gaps.size + 1) }

test "no letter presses on another word, however short the words, and whatever its extra air" (
  phrase: Phrase,
  is_favored: [Bool; 6],
) {
  set_time_limit(120s)
  swells = is_favored.map(it => full_swell + (if it { extra_swell } else { 0.0 }))
  outlines = outlines_of(molds_of(phrase.strokes(1.0, 100.0)), swells)
  for b in 1..6 {
    for a in 0..b {
      if phrase.word_of(a) != phrase.word_of(b) { expect not presses_on(outlines[a], outlines[b]) }
    }
  }
}

test "each of those words presses together" (phrase: Phrase) {
  set_time_limit(120s)
  expect words_in(phrase.strokes(1.0, 100.0)) == phrase.words()
}

test "no space opens in a word whose widest gap is at most twice its narrowest" (
  choices: [u8; 5],
  narrowest: u8,
  widths: [u8; 4],
) {
  set_time_limit(120s)
  least = between(16.0, 55.0, narrowest)
  expect words_in(spaced(choices, widths.map(it => between(least, 2.0 * least, it)), 1.0, 100.0))
    == [5]
}

// The banner's strokes, after its first `count` have been picked and resized.
fn after_presses(strokes: [Stroke], count: Size, resizing: Resizing, presses: Int) -> List<Stroke> {
  var banner = Banner { strokes }
  for _ in 0..presses {
    arrange(edit banner, resized(resizing, List.filled_by(count, i => i), banner.strokes))
  }

  banner.strokes
}

test "a line keeps its words as it's made smaller" {
  upper = stems([100, 130, 160, 260, 290, 320, 420, 450, 480], 40, 170)
  lower = stems([100, 200, 300, 400, 500, 600], 230, 470)
  expect words_in(after_presses(upper + lower, 9, :smaller, each(0, 3, 7))) == [3, 3, 3, 6]
}

// It's pinned, or a small letter over one of its stems could be taken for that one's dot.
fn large_line() -> List<Stroke> {
  stems([100, 200, 300, 400], 310, 490).map(it => Stroke { ..it, pin: it.spots[0].x })
}

// Whether there's clear paper after each of the first three letters. Round tips that press can be
// two cells apart, and a space is about fifteen.
fn spaces_in(strokes: [Stroke]) -> List<Bool> {
  molds = molds_of(strokes)
  edges = outlines_of(molds, molds.map(_ => full_swell))
    .map(it => it.flat_map(each_loop => each_loop.points))
  List.filled_by(3, i => edges[i].all(point => distance_to_line(point, edges[i + 1]) > 3.0))
}

test "any line has the same words at every size" (
  choices: [u8; 4],
  widths: [u8; 3],
  resizing: Resizing,
  presses: u8,
) {
  set_time_limit(120s)
  line = spaced(choices, widths.map(it => between(20.0, 120.0, it)), 0.9, 130.0)
  strokes = line + large_line()
  after = after_presses(strokes, line.size, resizing, 1 + Int(presses) % 7)
  expect spaces_in(after) == spaces_in(strokes)
}

test "so does one whose gap is right on a limit" {
  places = each(
    [0, 20, 64, 84].list(),
    [0, 20, 65, 85].list(),
    [0, 60, 120, 140].list(),
    [0, 90, 180, 210].list(),
    [0, 300].list(),
  )
  line = stems(places.map(x => 400 + x), 110, 210)
  (resizing, words) = (each(Resizing.all), words_in(line + large_line()))
  for presses in 1..=7 {
    expect words_in(after_presses(line + large_line(), line.size, resizing, presses)) == words
  }
}

test "a line that's written small beside a large one has the words that it has alone" (
  gaps: [u8; 4],
  height: u8,
) {
  set_time_limit(120s)
  tall = between(90.0, 200.0, height).to_int_clamped()
  var places: List<Int> = [100]
  for gap in gaps { places.push(places[places.size - 1] + 35 + Int(gap) / 2) }
  line = stems(places, 10, 10 + tall)
  expect words_in(line + stems([100, 200, 300, 400], 250, 490)) == words_in(line) + [4]
}

test "a line that was made smaller pumps up with its words, after a reload too" with test_tabs {
  set_time_limit(120s)
  upper = stems([100, 130, 160, 260, 290, 320, 420, 450, 480], 40, 170)
  tab = open_arranging(upper + stems([100, 200, 300, 400, 500, 600], 230, 470))
  pick_by_key(tab, 1)
  tab.click("Pick the line")
  for _ in 0..7 { tab.click("Smaller") }
  tab.reload()
  fill(tab)
  expect words_among(shown_outlines(tab, 15)) == [3, 3, 3, 6]
}
