// Dots, in writing that has more than one line.
import test_tabs { css }
import ./geometry { distance_to_line }
import ./handwriting { shapes_of, typical_height }
import ./helpers/alphabet {
  Glyph, alphabet, between, drifting, glyph_for, glyphs_of, variant_of, written, written_with,
}
import ./helpers/outlines { molds_of }
import ./helpers/page { fill, open_with, saved_outlines }
import ./helpers/strokes { groups, moved_by, ring, stems }
import ./joining { joins_of }
import ./lettering { strokes_of }
import ./stroke { Stroke }

const two_stems = "M 100 40 L 100 190 M 180 40 L 180 190"

test "a ! keeps its dot over an i that has one of its own" {
  upper = "{two_stems} M 260 40 L 260 148 M 260 187"
  lower = "M 100 260 L 100 410 M 180 260 L 180 410 M 260 329 L 260 410 M 260 290"
  expect groups(strokes_of("{upper} {lower}")) == [[0], [1], [2, 3], [4], [5], [6, 7]]
}

test "a full stop stays beside its letter, over a ring on the line below" {
  upper = strokes_of("{two_stems} M 210 187")
  lower = strokes_of("M 100 260 L 100 410 M 320 260 L 320 410") + [ring(210.0, 370.0, 40.0)]
  expect groups(upper) == [[0], [1, 2]]
  expect groups(upper + lower) == [[0], [1, 2], [3], [5], [4]]
}

test "an i keeps its dot when the line above is close" {
  upper = "{two_stems} M 260 40 L 260 190"
  lower = "M 100 225 L 100 375 M 180 225 L 180 375 M 260 294 L 260 375 M 260 255"
  expect groups(strokes_of("{upper} {lower}")) == [[0], [1], [2], [3], [4], [5, 6]]
}

test "both dots of an umlaut stay with their ring, under the stems of the line above" {
  upper = strokes_of("{two_stems} M 260 40 L 260 190")
  umlaut = [ring(220.0, 370.0, 40.0)] + strokes_of("M 205 295 M 235 295")
  strokes = upper + strokes_of("M 100 260 L 100 410") + umlaut + strokes_of("M 340 260 L 340 410")
  expect groups(strokes) == [[0], [1], [2], [3], [4, 5, 6], [7]]
  expect molds_of(strokes).map(it => it.wrapped.skin.hole_count()) == [0, 0, 0, 0, 1, 0]
}

// Things that have a dot, or are one.
table Sign        | path: Str {
  i               | "M 0 46 L 0 100 M 1 20"
  j               | "M 20 46 L 20 116 C 20 136 6 138 0 130 M 20 20"
  dashed_i        | "M 10 46 L 10 100 M 0 21 L 20 19"
  umlaut          | "M 27 45 C -9 45 -9 100 27 100 C 63 100 63 45 27 45 M 17 25 M 37 25"
  exclamation     | "M 0 0 L 0 72 M 0 98"
  low_exclamation | "M 0 0 L 0 84 M 0 104"
  question        | "M 0 16 C 10 -14 74 6 24 46 L 24 72 M 24 98"
  full_stop       | "M 0 98"
  comma           | "M 4 92 L 0 106"
}

fn Sign.glyph(self, name: Char) -> Glyph { Glyph { name, holes: 0, path: @path } }

fn line_of(glyphs: [Glyph], top: F64) -> List<Stroke> {
  written_with(glyphs, scale: 1.2, gap: 22.0, top: top).strokes
}

// A capital, a sign, and three other letters, of which `place` says how many come before the sign.
data SignedLine { choices: [u8; 4], sign: Sign, place: u8, indent: u8 }

fn SignedLine.strokes(self, top: F64) -> List<Stroke> {
  var glyphs = [alphabet[Int(@choices[0]) % 26]] + @choices[1..].map(glyph_for)
  glyphs.insert(1 + Int(@place) % 4, @sign.glyph('!'))
  moved_by(line_of(glyphs, top), Int(@indent) / 2)
}

// Lines that all but touch may be joined up.
fn are_clear(upper: [Stroke], lower: [Stroke]) -> Bool {
  (above, clear) = (upper.flat_map(it => it.points(3.0)), typical_height(upper + lower) / 8.0)
  lower.all(it => it.points(3.0).all(point => distance_to_line(point, above) >= clear))
}

// A tail that's further off can still join a letter under it, which no dot has any part in.
fn are_joined_up(upper: [Stroke], lower: [Stroke]) -> Bool {
  joins_of(shapes_of(upper + lower)).any(((a, b)) => (a < upper.size) != (b < upper.size))
}

fn expect_lines_kept(upper: [Stroke], lower: [Stroke]) {
  for letter in groups(upper + lower) {
    expect letter.all(i => i < upper.size) or letter.all(i => i >= upper.size)
  }
}

test "no dot leaves its line, whatever is written over or under it" (
  lines: [SignedLine; 2],
  drop: u8,
  slope: u8,
) {
  set_time_limit(120s)
  drift = between(-0.08, 0.08, slope)
  upper = drifting(lines[0].strokes(70.0), drift)
  lower = drifting(lines[1].strokes(between(215.0, 270.0, drop)), drift)
  if are_clear(upper, lower) and not are_joined_up(upper, lower) { expect_lines_kept(upper, lower) }
}

const marks: List<Glyph> = [Sign.exclamation.glyph('!'), Sign.full_stop.glyph('.')]
const low_exclamation = Sign.low_exclamation.glyph('!')
const long_f = variant_of('f', 0)
const hooked_g = variant_of('g', 0)
const looped_g = variant_of('g', 1)

// Any `forms` take the place of the usual ones.
fn spelled(text: Str, top: F64, forms: [Glyph] = []) -> List<Stroke> {
  line_of(glyphs_of(text, forms + marks + alphabet), top)
}

test "a low ! keeps its dot after a long f, on a line that runs downhill" {
  upper = spelled("Df!AA", 70.0, forms: [long_f, low_exclamation])
  lower = spelled("AA!AA", 215.0, forms: [low_exclamation])
  expect_lines_kept(drifting(upper, 0.064), drifting(lower, 0.064))
}

test "so does one after three tails of different lengths" {
  upper = spelled("Sggf!", 70.0, forms: [hooked_g, long_f, low_exclamation])
  lower = spelled("Amm!A", 215.0, forms: [low_exclamation])
  expect_lines_kept(drifting(upper, 0.035), drifting(lower, 0.035))
}

test "a ! after a g is on its own line, under the long tail of another" {
  upper = spelled("AAAg!", 70.0, forms: [looped_g])
  lower = spelled("AAAg!", 215.0, forms: [hooked_g])
  found = groups(drifting(upper + lower, -0.08))
  expect found.has([10, 11]) and found.has([22, 23])
}

test "a ! keeps its dot among letters whose strokes are all short" {
  (upper, lower) = (spelled("Y!YYY", 70.0), spelled("Y!YYY", 215.0))
  expect_lines_kept(drifting(upper, -0.047), drifting(lower, -0.047))
}

test "an A over the top bar of an I isn't taken for a !" {
  (upper, lower) = (moved_by(spelled("A.AAA", 70.0), 9), spelled("I!AAA", 215.0))
  expect_lines_kept(drifting(upper, -0.074), drifting(lower, -0.074))
}

test "a full stop stays with a wide E, though it's far from the stem" {
  e = "M 100 40 L 100 190 M 100 40 L 230 40 M 100 115 L 220 115 M 100 190 L 230 190 M 265 187"
  expect_lines_kept(strokes_of(e), strokes_of("M 180 260 L 180 410 M 265 260 L 265 410"))
}

test "an i or a j keeps its dot among the tails of the line above" {
  upper = written(each("Amy", "Peggy", "Iggy", "Ty", "Happy"), scale: 1.5, top: 40.0)
  lower = written(each("mia", "iris", "jo"), scale: 1.5, top: 200.0)
  for across in 0..200 by 20 {
    strokes = moved_by(lower.strokes, across)
    if are_clear(upper.strokes, strokes) {
      expect groups(strokes + upper.strokes).filter(it => it[0] < strokes.size).sorted()
        == lower.letters
    }
  }
}

test "a ! and the i under it are saved with a dot each, until one is moved by hand" with test_tabs {
  set_time_limit(120s)
  upper = stems([100, 180], 40, 190) + strokes_of("M 260 40 L 260 148 M 260 187")
  tab = open_with(upper + stems([100, 180], 260, 410) + strokes_of("M 260 329 L 260 410 M 260 290"))
  fill(tab)
  tab.click("Save")
  expect saved_outlines(tab).map(it => it.size) == [1, 1, 2, 1, 1, 2]

  tab.click("Tidy")
  tab.press_in(css(".handle:nth-of-type(4)"), "enter")
  tab.press_in(css(".handle:nth-of-type(7)"), "enter")
  tab.reload()
  tab.click("Save")
  expect saved_outlines(tab).map(it => it.size) == [1, 1, 1, 1, 1, 3]
}
