// Print letters for the tests to write with, stroke by stroke as a person would. A capital runs
// from 0 down to 100, and each letter starts at an x of 0. The holes were counted by eye.
import random
import ../geometry { Point }
import ../lettering { strokes_of }
import ../stroke { Spot, Stroke }

pub data Glyph { name: Char, holes: Int, path: Text }

fn glyph(name: Char, holes: Int, path: Str) -> Glyph { Glyph { name, holes, path } }

pub fn Glyph.pieces(self) -> Int {
  if @name is 'i' | 'j' { 2 } else { 1 }
}

pub const alphabet: List<Glyph> = [
  glyph('A', 1, "M 35 0 L 0 100 M 36 1 L 70 100 M 13 66 L 58 65"),
  glyph('B', 2, "M 0 0 L 0 100 M 1 1 C 65 -4 65 46 2 47 C 78 46 78 102 1 99"),
  glyph('C', 0, "M 66 14 C 40 -18 0 10 0 52 C 0 100 45 112 68 84"),
  glyph('D', 1, "M 0 0 L 0 100 M 2 0 C 85 0 85 100 1 99"),
  glyph('E', 0, "M 0 0 L 0 100 M 1 1 L 55 0 M 3 49 L 46 48 M 0 99 L 57 100"),
  glyph('F', 0, "M 0 0 L 0 100 M 1 1 L 55 0 M 2 49 L 44 48"),
  glyph('G', 0, "M 66 14 C 40 -18 0 10 0 52 C 0 112 72 116 72 60 M 42 58 L 76 58"),
  glyph('H', 0, "M 1 0 L 1 100 M 60 0 L 61 100 M 0 52 L 60 50"),
  glyph('I', 0, "M 20 0 L 20 100 M 0 0 L 40 0 M 0 100 L 40 100"),
  glyph('J', 0, "M 45 0 L 45 70 C 45 110 0 108 0 74"),
  glyph('K', 0, "M 0 0 L 0 100 M 55 0 L 3 54 L 60 100"),
  glyph('L', 0, "M 0 0 L 0 100 L 52 99"),
  glyph('M', 0, "M 0 0 L 0 100 M 1 1 L 42 70 L 84 0 L 85 100"),
  glyph('N', 0, "M 0 0 L 0 100 M 1 1 L 62 99 M 63 100 L 63 0"),
  glyph('O', 1, "M 40 0 C -13 0 -13 100 40 100 C 93 100 93 2 44 1"),
  glyph('P', 1, "M 0 0 L 0 100 M 1 1 C 72 -4 72 58 2 56"),
  glyph('Q', 1, "M 40 0 C -13 0 -13 100 40 100 C 93 100 93 0 40 0 M 54 78 L 82 106"),
  glyph('R', 1, "M 0 0 L 0 100 M 1 1 C 70 -4 70 54 2 52 M 18 52 L 58 100"),
  glyph('S', 0, "M 55 12 C 25 -18 -25 25 26 47 C 90 72 35 122 0 86"),
  glyph('T', 0, "M 35 2 L 35 100 M 0 1 L 70 0"),
  glyph('U', 0, "M 0 0 L 0 62 C 0 112 62 112 62 62 L 62 0"),
  glyph('V', 0, "M 0 0 L 34 100 M 68 0 L 35 99"),
  glyph('W', 0, "M 0 0 L 24 100 L 50 30 L 76 100 L 100 0"),
  glyph('X', 0, "M 0 0 L 62 100 M 62 0 L 0 100"),
  glyph('Y', 0, "M 0 0 L 32 50 L 64 0 M 32 52 L 32 100"),
  glyph('Z', 0, "M 0 0 L 60 0 L 0 100 L 62 100"),
  glyph('a', 1, "M 48 54 C 25 32 0 52 0 76 C 0 106 40 108 49 76 M 50 45 L 52 100"),
  glyph('b', 1, "M 0 0 L 0 100 M 1 62 C 25 30 52 50 52 72 C 52 102 20 108 1 88"),
  glyph('c', 0, "M 44 54 C 25 34 0 50 0 73 C 0 102 30 106 46 90"),
  glyph('d', 1, "M 49 58 C 25 32 0 52 0 74 C 0 106 35 106 49 86 M 50 0 L 51 100"),
  glyph('e', 1, "M 1 73 L 49 71 C 48 36 0 36 0 73 C 0 102 30 106 48 91"),
  glyph('f', 0, "M 42 6 C 25 -8 14 4 14 25 L 14 100 M 0 46 L 36 45"),
  glyph(
    'g',
    1,
    "M 48 56 C 25 32 0 52 0 72 C 0 102 35 104 48 82 M 50 45 L 50 112 C 50 142 12 140 4 124",
  ),
  glyph('h', 0, "M 0 0 L 0 100 M 1 68 C 15 36 48 38 48 68 L 48 100"),
  glyph('i', 0, "M 0 46 L 0 100 M 1 20"),
  glyph('j', 0, "M 20 46 L 20 116 C 20 136 6 138 0 130 M 20 20 L 21 21"),
  glyph('k', 0, "M 0 0 L 0 100 M 40 45 L 2 76 M 14 68 L 44 100"),
  glyph('l', 0, "M 0 0 L 1 100"),
  glyph(
    'm',
    0,
    "M 0 45 L 0 100 M 1 66 C 10 38 40 38 40 66 L 40 100 L 40 66 C 50 38 80 38 80 66 L 80 100",
  ),
  glyph('n', 0, "M 0 45 L 0 100 L 2 68 C 15 36 48 38 48 68 L 48 100"),
  glyph('o', 1, "M 27 45 C -9 45 -9 100 27 100 C 63 100 63 45 27 45"),
  glyph('p', 1, "M 0 45 L 0 135 M 1 62 C 25 30 52 50 52 72 C 52 102 20 108 1 88"),
  glyph('q', 1, "M 49 58 C 25 32 0 52 0 74 C 0 106 35 106 49 86 M 50 45 L 51 135"),
  glyph('r', 0, "M 0 45 L 0 100 M 1 68 C 8 46 24 42 36 48"),
  glyph('s', 0, "M 40 51 C 15 34 -14 60 19 71 C 62 84 28 112 0 93"),
  glyph('t', 0, "M 16 10 L 16 82 C 16 102 30 102 38 96 M 0 46 L 38 45"),
  glyph('u', 0, "M 0 45 L 0 78 C 0 108 36 106 46 78 M 47 45 L 48 100"),
  glyph('v', 0, "M 0 45 L 24 100 L 48 45"),
  glyph('w', 0, "M 0 45 L 18 100 L 38 56 L 58 100 L 76 45"),
  glyph('x', 0, "M 0 45 L 46 100 M 46 45 L 0 100"),
  glyph('y', 0, "M 0 45 L 26 98 M 50 45 L 12 135"),
  glyph('z', 0, "M 0 45 L 44 45 L 0 100 L 46 100"),
]

// Other ways that people write them: without lifting the pen, in more strokes, or in another shape.
pub const variants: List<Glyph> = [
  glyph('A', 1, "M 0 100 L 35 0 70 100 M 8 64 L 64 64"),
  glyph('A', 1, "M 0 100 L 0 40 C 0 -13 60 -13 60 40 L 60 100 M 1 58 L 59 58"),
  glyph('A', 1, "M 0 100 L 35 0 70 100 58 66 12 66"),
  glyph('B', 2, "M 0 100 L 0 0 C 65 -4 65 46 4 47 C 78 46 78 102 2 99"),
  glyph('B', 2, "M 0 0 L 0 100 M 0 0 C 65 -4 65 48 1 48 M 1 48 C 78 46 78 102 0 100"),
  glyph('C', 0, "M 58 0 L 0 0 0 100 58 100"),
  glyph('D', 1, "M 0 100 L 0 0 C 85 0 85 100 3 100"),
  glyph('D', 1, "M 10 0 L 10 100 M 0 0 C 98 0 98 100 0 100"),
  glyph('E', 0, "M 55 0 L 0 0 0 100 57 100 M 1 50 L 44 50"),
  glyph('E', 0, "M 0 0 L 0 100 57 100 M 0 0 L 55 0 M 1 50 L 44 50"),
  glyph('E', 0, "M 56 8 C 0 -20 -14 46 38 47 C -22 48 -8 122 60 92"),
  glyph('F', 0, "M 55 0 L 0 0 0 100 M 1 48 L 42 48"),
  glyph('G', 0, "M 66 14 C 40 -18 0 10 0 52 C 0 112 72 116 72 58 L 40 58"),
  glyph('G', 0, "M 66 14 C 40 -18 0 10 0 52 C 0 112 62 112 72 60 M 40 58 L 73 58 73 100"),
  glyph('H', 0, "M 6 0 L 6 100 M 0 50 L 72 50 M 66 0 L 66 100"),
  glyph('H', 0, "M 0 0 L 0 100 0 52 60 50 M 60 0 L 60 100"),
  glyph('I', 0, "M 0 100 L 0 0"),
  glyph('J', 0, "M 42 0 L 42 70 C 42 110 0 108 0 74 M 14 0 L 70 0"),
  glyph('K', 0, "M 0 0 L 0 100 M 55 0 L 2 54 M 2 54 L 60 100"),
  glyph('K', 0, "M 0 0 L 0 100 M 55 0 L 1 62 M 18 43 L 60 100"),
  glyph('L', 0, "M 0 0 L 0 100 M 0 100 L 52 100"),
  glyph('M', 0, "M 0 100 L 6 0 44 70 82 0 88 100"),
  glyph('M', 0, "M 0 0 L 0 100 M 0 0 L 42 80 M 84 0 L 42 80 M 84 0 L 84 100"),
  glyph('N', 0, "M 0 100 L 0 0 62 100 62 0"),
  glyph('N', 0, "M 0 0 L 0 100 M 0 0 L 62 100 62 0"),
  glyph('O', 1, "M 40 0 C -13 0 -13 100 40 100 M 40 0 C 93 0 93 100 40 100"),
  glyph('O', 1, "M 40 0 C -13 0 -13 100 40 100 C 93 100 93 0 40 0 L 24 5"),
  glyph('P', 1, "M 0 100 L 0 0 C 72 -4 72 58 3 56"),
  glyph('Q', 1, "M 40 0 C -13 0 -13 100 40 100 C 93 100 93 0 40 0 M 42 100 L 84 112"),
  glyph('R', 1, "M 0 100 L 0 0 C 70 -4 70 54 4 52 L 58 100"),
  glyph('R', 1, "M 0 0 L 0 100 M 0 0 C 70 -4 70 54 2 52 L 58 100"),
  glyph('S', 0, "M 54 0 L 0 0 0 48 54 48 54 100 0 100"),
  glyph('T', 0, "M 80 0 L 0 4 M 40 2 L 40 100"),
  glyph('U', 0, "M 0 0 L 0 62 C 0 112 54 112 61 66 M 62 0 L 62 100"),
  glyph('V', 0, "M 0 0 L 34 100 68 0"),
  glyph('W', 0, "M 0 0 L 25 100 50 10 M 50 10 L 75 100 100 0"),
  glyph('W', 0, "M 0 0 L 25 100 M 50 10 L 25 100 M 50 10 L 75 100 M 100 0 L 75 100"),
  glyph('X', 0, "M 0 100 L 70 0 M 8 0 L 66 100"),
  glyph('Y', 0, "M 0 0 L 32 50 M 64 0 L 32 50 M 32 50 L 32 100"),
  glyph('Y', 0, "M 0 0 L 36 52 M 66 0 L 10 100"),
  glyph('Z', 0, "M 0 0 L 60 0 0 100 62 100 M 12 50 L 50 50"),
  glyph('Z', 0, "M 0 0 L 60 0 M 60 0 L 0 100 M 0 100 L 62 100"),
  glyph('a', 1, "M 48 54 C 25 32 0 52 0 76 C 0 106 40 108 49 76 L 50 45 52 100"),
  glyph('a', 1, "M 4 50 C 20 38 46 40 46 62 L 47 100 M 46 68 C -14 58 -14 118 46 90"),
  glyph('b', 1, "M 0 0 L 0 100 1 62 C 25 30 52 50 52 72 C 52 102 20 108 2 88"),
  glyph('b', 1, "M 0 0 L 0 100 C 66 104 66 42 2 52"),
  glyph('c', 0, "M 44 94 C -14 122 -14 22 44 51"),
  glyph('d', 1, "M 48 58 C 25 32 0 52 0 74 C 0 106 35 106 49 86 L 50 0 51 100"),
  glyph('e', 1, "M 49 71 C 48 36 0 36 0 73 C 0 102 30 106 48 93 M 1 72 L 49 71"),
  glyph('f', 0, "M 48 6 C 31 -8 20 4 20 25 L 20 116 C 20 134 8 136 0 130 M 4 46 L 42 45"),
  glyph(
    'g',
    1,
    "M 48 56 C 25 32 0 52 0 72 C 0 102 35 104 49 82 L 50 45 50 112 C 50 142 12 140 4 124",
  ),
  glyph(
    'g',
    2,
    "M 48 56 C 25 32 0 52 0 70 C 0 98 35 100 49 78 L 50 45 50 120 C 50 165 -24 140 60 102",
  ),
  glyph('h', 0, "M 0 0 L 0 100 1 68 C 15 36 48 38 48 68 L 48 100"),
  glyph('i', 0, "M 0 46 L 0 88 C 0 102 12 102 18 94 M 0 20 L 3 17"),
  glyph('i', 1, "M 10 46 L 10 100 M 10 4 C -3 4 -3 24 10 24 C 23 24 23 4 10 4"),
  glyph('j', 0, "M 24 20 M 8 46 L 24 46 24 116 C 24 136 6 138 0 126"),
  glyph('k', 0, "M 0 0 L 0 100 M 40 45 L 2 74 44 100"),
  glyph('k', 1, "M 0 0 L 0 100 1 62 C 40 20 70 76 3 77 L 44 100"),
  glyph('l', 0, "M 0 0 L 0 86 C 0 102 12 102 20 95"),
  glyph(
    'm',
    0,
    "M 0 45 L 0 100 1 66 C 10 38 40 38 40 66 L 40 100 40 66 C 50 38 80 38 80 66 L 80 100",
  ),
  glyph(
    'm',
    0,
    "M 0 45 L 0 100 M 1 66 C 10 38 40 38 40 66 L 40 100 M 40 66 C 50 38 80 38 80 66 L 80 100",
  ),
  glyph(
    'm',
    0,
    "M 0 45 L 0 100 1 66 C 10 38 40 38 40 66 L 40 100 M 40 66 C 50 38 80 38 80 66 L 80 100",
  ),
  glyph('n', 0, "M 0 45 L 0 100 M 1 68 C 15 36 48 38 48 68 L 48 100"),
  glyph('o', 1, "M 0 72 C 0 36 54 36 54 72 C 54 109 2 109 0 76"),
  glyph('p', 1, "M 0 45 L 0 135 1 62 C 25 30 52 50 52 72 C 52 102 20 108 2 88"),
  glyph('q', 1, "M 48 58 C 25 32 0 52 0 74 C 0 106 35 106 49 86 L 50 45 51 135 66 120"),
  glyph('r', 0, "M 0 45 L 0 100 1 68 C 8 46 24 42 36 48"),
  glyph('s', 0, "M 40 45 L 2 52 0 68 40 78 38 96 0 100"),
  glyph('t', 0, "M 0 46 L 40 46 M 20 10 L 20 100"),
  glyph('u', 0, "M 0 45 L 0 78 C 0 108 36 106 46 78 L 47 45 48 100"),
  glyph('v', 0, "M 0 45 L 24 100 M 48 45 L 24 100"),
  glyph('w', 0, "M 0 45 C 0 116 38 116 38 58 C 38 116 76 116 76 45"),
  glyph('x', 0, "M 0 100 L 50 45 M 46 100 L 4 45"),
  glyph('y', 0, "M 0 45 L 0 76 C 0 106 36 104 46 76 L 47 45 47 114 C 47 142 12 142 4 126"),
  glyph('y', 0, "M 0 45 L 0 76 C 0 106 36 104 46 76 M 47 45 L 47 114 C 47 142 12 142 4 126"),
  glyph('z', 0, "M 0 45 L 44 45 0 100 46 100 M 8 72 L 38 72"),
]

pub const all_glyphs: List<Glyph> = alphabet + variants

// A word's strokes, with the positions of those that were written for each letter.
pub data Writing {
  strokes: List<Stroke> = [],
  letters: List<List<Int>> = [],
  pieces: List<Int> = [],
  holes: List<Int> = [],
}

pub fn Writing.strokes_of(self, letter: Int) -> List<Stroke> {
  @letters[letter].map(i => @strokes[i])
}

// The first of the `forms` for each character, or a space if there's none.
pub fn glyphs_of(word: Str, forms: [Glyph]) -> List<Glyph> {
  word.chars.list().map(name => forms.first_where(it => it.name == name) else glyph(name, 0, ""))
}

pub fn written(word: Str, scale: F64 = 2.0, gap: F64 = 18.0, top: F64 = 60.0) -> Writing {
  written_with(glyphs_of(word, alphabet), scale: scale, gap: gap, top: top)
}

// A glyph with no path is a space.
pub fn written_with(
  glyphs: [Glyph],
  scale: F64 = 2.0,
  gap: F64 = 18.0,
  top: F64 = 60.0,
) -> Writing {
  var writing = Writing {}, x = 40.0
  for found in glyphs {
    if found.path.is_empty() {
      x += 60.0 * scale
      continue
    }

    strokes = strokes_of(found.path, origin: Point { x, y: top }, scale: scale)
    writing.letters.push(List.filled_by(strokes.size, i => writing.strokes.size + i))
    writing.pieces.push(found.pieces())
    writing.holes.push(found.holes)
    writing.strokes.extend(strokes)
    x = F64(strokes.flat_map(it => it.spots.map(spot => spot.x)).max() else 0) + gap * scale
  }

  writing
}

// The writing slants, and each stroke misses its place by up to `miss` each way.
pub fn careless(strokes: [Stroke], miss: F64, edit rng: random.Rng) -> List<Stroke> {
  slant = 0.2 * rng.float()
  strokes.map(stroke => {
    shift = Point { x: rng.float() - 0.5, y: rng.float() - 0.5 } * (2.0 * miss)
    Stroke {
      spots: stroke.spots.map(
        spot => Spot.nearest(spot.point() + shift + Point { x: slant * F64(400 - spot.y) })
      ),
    }
  })
}

// The writing drifts off its line, by `slope` from the left edge, and sags by `sag` in the middle.
pub fn drifting(strokes: [Stroke], slope: F64, sag: F64 = 0.0) -> List<Stroke> {
  strokes.map(stroke => Stroke {
    spots: stroke.spots.map(spot => {
      x = F64(spot.x)
      Spot.nearest(spot.point() + Point { y: slope * x + sag * x * (1000.0 - x) / 250000.0 })
    }),
  })
}

// One of a letter's variants, counting from 0.
pub fn variant_of(name: Char, which: Int) -> Glyph { variants.filter(it => it.name == name)[which] }

// Any glyph, from a generated byte.
pub fn glyph_for(choice: u8) -> Glyph { all_glyphs[Int(choice) % all_glyphs.size] }

// Turns a generated byte into a measure, for tests that vary how a letter is written.
pub fn between(low: F64, high: F64, share: u8) -> F64 { low + (high - low) * F64(share) / 255.0 }
