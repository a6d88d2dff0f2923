import random
import ./geometry { Point, distance_to_line }
import ./handwriting { typical_height }
import ./helpers/alphabet {
  Glyph, all_glyphs, alphabet, between, careless, drifting, glyph_for, written, written_with,
}
import ./helpers/strokes { groups, moved_by }
import ./lettering { sample_name, strokes_of }
import ./stroke { Spot }
import ./wrapping { cells_high, wrap }

fn groups_in(path: Str) -> List<List<Int>> {
  groups(strokes_of(path, origin: Point { x: 50.0, y: 50.0 }, scale: 2.0))
}

expect groups([]).is_empty()
expect groups(sample_name()) == [[0, 1], [2, 3], [4, 5], [6, 7], [8]]

test "any two letters side by side are told apart, and neither falls to pieces" {
  set_time_limit(120s)
  var misread = List<Text>()
  for first in all_glyphs {
    for second in all_glyphs {
      writing = written_with([first, second], gap: 14.0)
      if groups(writing.strokes) != writing.letters { misread.push("{first.name}{second.name}") }
    }
  }

  expect misread.join(" ") == ""
}

test "names are read alike in small writing and in large" {
  writing = written(each("Lillie", "HATTIE", "Fiji", "Emily"), scale: each(0.8, 1.5, 2.4))
  expect groups(writing.strokes) == writing.letters
}

test "a dot goes to its i, though the l beside it is nearer" {
  expect groups_in("M 0 0 L 0 100 M 24 46 L 24 100 M 11 20") == [[0], [1, 2]]
}

test "a dot that has drifted over the next letter goes back to its i" {
  expect groups_in("M 0 46 L 0 100 M 42 45 C 6 45 6 100 42 100 C 78 100 78 45 42 45 M 17 22")
    == [[0, 2], [1]]
}

test "a dot stays with its j, though the hook of the next one slants in under it" {
  first = "M 52 20 M 30 46 L 46 46 32 116 C 28 136 10 138 6 126"
  second = "M 98 20 M 76 46 L 92 46 78 116 C 74 136 56 138 52 126"
  expect groups_in("{first} {second}") == [[0, 1], [2, 3]]
}

test "a dot that's put in last, or first, finds its letter" {
  expect groups_in("M 1 20 M 0 46 L 0 100 M 30 46 L 30 100 M 32 21") == [[0, 1], [2, 3]]
}

test "both dots of an umlaut go to the letter under them" {
  ring = "M 57 45 C 21 45 21 100 57 100 C 93 100 93 45 57 45"
  expect groups_in("M 0 0 L 0 100 {ring} M 45 24 M 69 24 M 112 0 L 112 100")
    == [[0], [1, 2, 3], [4]]
}

test "the bar of a t that runs into an l stays with the t, on either side" {
  expect groups_in("M 20 10 L 20 100 M 50 0 L 50 100 M 0 45 L 50 45") == [[0, 2], [1]]
  expect groups_in("M 0 0 L 0 100 M 30 10 L 30 100 M 0 45 L 50 45") == [[0], [1, 2]]
}

test "the bars of an E that reach the next stem stay with the E" {
  expect groups_in("M 0 0 L 0 100 M 2 0 L 50 0 M 2 50 L 50 50 M 2 100 L 50 100 M 51 0 L 51 100")
    == [[0, 1, 2, 3], [4]]
}

test "two rings that brush are two letters" {
  first = "M 27 45 C -9 45 -9 100 27 100 C 63 100 63 45 27 45"
  expect groups_in("{first} M 81 45 C 45 45 45 100 81 100 C 117 100 117 45 81 45") == [[0], [1]]
}

test "dots with nothing to belong to stand alone" { expect groups_in("M 80 0 M 0 0") == [[1], [0]] }

test "a new stroke can join a pinned letter, but can't tie two together" {
  var strokes = strokes_of("M 100 100 L 100 300 M 220 100 L 220 300 M 100 100 L 220 300")
  expect groups(strokes) == [[0, 1, 2]]
  strokes[0].pin = 7
  strokes[1].pin = 8
  expect groups(strokes) == [[0, 2], [1]]
}

test "two lines of writing are read one after the other" {
  expect groups_in("M 20 110 L 20 190 M 60 110 L 60 190 M 0 0 L 0 80 M 40 0 L 40 80")
    == [[2], [3], [0], [1]]
}

test "a slanting, careless hand is read too" {
  set_time_limit(120s)
  var rng = random.new(1), misread = List<Text>()
  for _ in 0..300 {
    word = List.filled_by(4, _ => "{alphabet[rng.below(alphabet.size)].name}").join("")
    writing = written(word, gap: 22.0)

    // Each stroke misses its place by up to 3% of a capital's height.
    strokes = careless(writing.strokes, 6.0, edit rng)
    if groups(strokes) != writing.letters { misread.push(word) }

    cell_size = typical_height(strokes) / cells_high
    skins = writing.letters.map(letter => wrap(letter.map(i => strokes[i].path()), cell_size).skin)
    if skins.map(skin => skin.hole_count()) != writing.holes { misread.push("{word} (holes)") }
    if skins.map(skin => skin.piece_count()) != writing.pieces { misread.push("{word} (pieces)") }
  }

  expect misread.join(" ") == ""
}

// Which two of a Y's three branches are written without lifting the pen.
type Pairing = left_and_stem | right_and_stem | both_arms

data Fork {
  pairing: Pairing,
  size: u8,
  depth: u8,
  widths: (u8, u8),
  is_cupped: Bool,
  slant: u8,
  // How far the lone branch stops short of the fork, or runs past it.
  miss: u8,
  is_backward: (Bool, Bool),
  is_lone_branch_first: Bool,
}

// From the tip of an arm to the fork, which is at (0, 0) in a letter that's 100 high.
fn Fork.arm(self, width: F64) -> List<Point> {
  List.filled_by(9, i => {
    out = 1.0 - F64(i) / 8.0
    Point {
      x: width * out,
      y: -between(35.0, 60.0, @depth) * (if @is_cupped { out * out } else { out }),
    }
  })
}

fn Fork.stroke(self, line: [Point], is_backward: Bool) -> Stroke {
  spots = line.map(point => {
    slanted = point - Point { x: between(-0.2, 0.2, @slant) * point.y }
    Spot.nearest(Point { x: 600.0, y: 250.0 } + slanted * between(1.2, 3.5, @size))
  })

  Stroke { spots: if is_backward { spots.reversed() } else { spots } }
}

fn Fork.strokes(self) -> List<Stroke> {
  (left, right) = (@arm(-between(15.0, 50.0, @widths.0)), @arm(between(15.0, 50.0, @widths.1)))
  stem: List<Point> = [Point { y: 100.0 - between(35.0, 60.0, @depth) }, Point {}]
  (lone, long) = match @pairing {
    :left_and_stem => (right, left + stem.reversed())
    :right_and_stem => (left, right + stem.reversed())
    :both_arms => (stem, left + right.reversed())
  }

  shift = lone[0].unit() * between(4.0, -4.0, @miss)
  strokes: List<Stroke> = [
    @stroke(lone.map(point => point + shift), @is_backward.0),
    @stroke(long, @is_backward.1),
  ]
  if @is_lone_branch_first { strokes } else { strokes.reversed() }
}

test "a Y is one letter in one piece, however it's shaped and however it's written" (fork: Fork) {
  set_time_limit(120s)
  strokes = fork.strokes()
  expect groups(strokes) == [[0, 1]]
  skin = wrap(strokes.map(it => it.path()), typical_height(strokes) / cells_high).skin
  expect (skin.piece_count(), skin.hole_count()) == (1, 0)
}

test "round letters that brush are two, wherever the hand begins them and if it leaves them open" (
  start: u8,
  radii: (u8, u8),
  opening: u8,
) {
  round = [(-1.0, radii.0), (1.0, radii.1)].map(((side, share)) => {
    radius = between(60.0, 100.0, share)
    Stroke {
      spots: List.filled_by(33, i => {
        angle = between(0.0, 6.3, start) - between(6.3, 5.0, opening) * F64(i) / 32.0
        Spot.nearest(Point {
          x: 600.0 + radius * (side + angle.cos()),
          y: 250.0 + radius * angle.sin(),
        })
      }),
    }
  })

  expect groups(round) == [[0], [1]]
}

test "a stroke that only runs into the next letter doesn't make a Y of it" {
  // The arm of an r reaches a y, the foot of an L reaches a Y, and the leg of an A reaches a g.
  expect groups_in("M 0 55 L 0 110 M 1 85 L 36 55 M 32 35 L 62 110 M 92 35 L 46 150")
    == [[0, 1], [2, 3]]
  expect groups_in("M 0 0 L 0 100 35 100 M 80 0 L 42 50 42 114") == [[0], [1]]
  expect groups_in("M 35 0 L 0 100 M 35 0 L 70 100 M 120 80 C 55 60 55 140 120 115 L 120 160")
    == [[0, 1], [2]]
}

test "an m is one letter, however wide its arches, and wherever the second one springs from" (
  width: u8,
  spring: u8,
  is_backward: Bool,
  seed: Int,
) {
  (across, low) = (between(28.0, 48.0, width), between(60.0, 78.0, spring))
  arches = [0.0, across].map(
    x => "M {x} {low} C {x + 10.0} 36 {x + across} 36 {x + across} 66 L {x + across} 100"
  )
  var strokes =
    strokes_of("M 0 45 L 0 100 {arches.join(" ")}", origin: Point { x: 50.0 }, scale: 3.0)
  if is_backward { strokes[2] = Stroke { spots: strokes[2].spots.reversed() } }
  var rng = random.new(seed)
  expect groups(careless(strokes, 4.0, edit rng)) == [[0, 1, 2]]
}

test "a letter that only touches the leg of an n doesn't make an m of it" {
  writing = written("n{each("a", "c", "e", "o", "v", "w")}", gap: 0.0)
  expect groups(writing.strokes) == writing.letters
}

test "a ring over an i is its dot, but an o on the line above an l isn't" {
  expect groups_in("M 10 46 L 10 100 M 10 4 C -3 4 -3 24 10 24 C 23 24 23 4 10 4") == [[0, 1]]
  expect groups_in("M 27 0 C -5 0 -5 48 27 48 C 59 48 59 0 27 0 M 27 75 L 27 175") == [[0], [1]]
}

test "a ring doesn't also take the next letter's stem, which slants in under it" {
  ring = "M 36 1 C 23 1 21 24 34 24 C 47 24 49 1 36 1"
  expect groups_in("M 28 46 L 17 100 {ring} M 60 45 L 42 135") == [[0, 1], [2]]
}

test "a dot that's right over its i goes to it, though it's close to a tall neighbor" {
  expect groups_in("M 0 0 L 0 100 M 14 46 L 14 100 M 9 20") == [[0], [1, 2]]
}

test "so does a dot that's made as a dash, and a tilde goes to its n" {
  expect groups_in("M 0 0 L 0 100 M 24 46 L 24 100 M 14 20 L 34 18") == [[0], [1, 2]]
  n = "M 18 45 L 18 100 20 68 C 33 36 66 38 66 68 L 66 100"
  expect groups_in("M 0 0 L 0 100 {n} M 16 24 C 33 8 48 34 66 18") == [[0], [1, 2]]
}

test "the bar of a G isn't the dot of a letter on the line below" {
  g = "M 66 14 C 40 -18 0 10 0 52 C 0 112 72 116 72 60 M 42 56 L 76 56"
  expect groups_in("{g} M 20 215 L 55 116 90 215") == [[0, 1], [2]]
}

test "nor is a hyphen" {
  upper = "M 0 0 L 0 100 M 20 72 L 50 72 M 75 0 L 75 100"
  expect groups_in("{upper} M 35 120 L 35 215") == [[0, 1], [2], [3]]
}

// The ways to dot an i, round the point (0, 0).
table Dot | path: Str {
  tap     | "M 0 0"
  flick   | "M -2 2 L 2 -2"
  ring    | "M 0 -6 C -8 -6 -8 6 0 6 C 8 6 8 -6 0 -6"
  dash    | "M -10 1 L 10 -1"
}

test "a dot over an i goes to it, between any neighbors that it's clear of" (
  neighbors: (u8, u8),
  dot: Dot,
  gap: u8,
  drift: (u8, u8),
) {
  set_time_limit(120s)
  stem = Glyph { name: 'i', holes: 0, path: "M 0 46 L 0 100" }
  glyphs = [glyph_for(neighbors.0), stem, glyph_for(neighbors.1)]
  var word = written_with(glyphs, gap: between(14.0, 26.0, gap))
  top = word.strokes[word.letters[1][0]].spots[0].point()
  place = top + Point { x: between(-12.0, 12.0, drift.0), y: -between(36.0, 60.0, drift.1) }
  mark = strokes_of(dot.path, origin: place, scale: 2.0)[0]

  // One that touches a neighbor's skin could be part of it, and a dash could be a bar that falls
  // short.
  clear = typical_height(word.strokes) * (if dot == :dash { 0.13 } else { 0.08 })
  lines = word.strokes.flat_map(stroke => stroke.points(2.0))
  if mark.points(2.0).any(point => distance_to_line(point, lines) < clear) { return }

  word.letters[1].push(word.strokes.size)
  expect (glyphs, groups(word.strokes + [mark])) == (glyphs, word.letters)
}

test "a small o on the first line isn't the dot of an l on the second" {
  upper = "M 0 0 L 0 100 M 67 60 C 41 60 41 100 67 100 C 93 100 93 60 67 60"
  expect groups_in("{upper} M 0 125 L 0 220 M 67 125 L 67 220") == [[0], [1], [2], [3]]
}

test "nor is a capital joined to the one below, with clear paper between them" {
  upper = "M 0 0 L 0 100 52 100 M 80 0 L 80 100"
  lower = "M 0 115 L 52 115 0 215 52 215 M 110 115 L 110 215"
  expect groups_in("{upper} {lower}") == [[0], [1], [2], [3]]
}

test "the top bar of a Z stays with it, under the foot of a letter on the line above" {
  z = "M 0 113 L 60 113 M 60 113 L 0 213 M 0 213 L 62 213"
  expect groups_in("M 30 0 L 30 100 {z}") == [[0], [1, 2, 3]]
}

test "an H stays whole under the bottom bar of an I" {
  h = "M 0 114 L 0 214 M 60 114 L 60 214 M 0 164 L 60 164"
  expect groups_in("M 20 0 L 20 100 M 0 0 L 40 0 M 0 100 L 40 100 {h}") == [[0, 1, 2], [3, 4, 5]]
}

test "a tail that hangs between the arms of a Y isn't part of it" {
  y = "M 40 108 L 72 158 104 108 M 72 160 L 72 208"
  expect groups_in("M 0 0 L 0 100 M 72 45 L 72 135 {y} M 140 108 L 140 208")
    == [[0], [1], [2, 3], [4]]
}

// A capital, and then any three letters. The short ones are shrunk toward the line that they're on.
fn line_of(choices: [u8; 4], shrink: F64, left: F64, top: F64) -> List<Stroke> {
  var strokes = List<Stroke>(), x = left
  for glyph in [alphabet[Int(choices[0]) % 26]] + choices[1..].map(glyph_for) {
    scale = if "acemnorsuvwxz".contains("{glyph.name}") { 1.4 * shrink } else { 1.4 }
    origin = Point { x, y: top + 100.0 * (1.4 - scale) }
    strokes.extend(strokes_of(glyph.path, origin: origin, scale: scale))
    x = F64(strokes.flat_map(it => it.spots.map(spot => spot.x)).max() else 0) + 30.0
  }

  strokes
}

test "two lines that are clear of each other are read as if they were far apart" (
  choices: [[u8; 4]; 2],
  shrink: u8,
  indent: u8,
  drop: u8,
) {
  set_time_limit(120s)
  (short, left) = (between(0.7, 1.0, shrink), between(20.0, 200.0, indent))
  upper = line_of(choices[0], short, 100.0, 10.0)
  far = line_of(choices[1], short, left, 280.0)
  rise = 90 + Int(drop) / 10
  near = moved_by(far, 0, down: -rise)

  (above, clear) = (upper.flat_map(it => it.points(3.0)), typical_height(upper + far) / 8.0)
  if near.any(it => it.points(3.0).any(point => distance_to_line(point, above) < clear)) { return }
  expect groups(upper + near) == groups(upper + far)
}

test "a Y whose stem falls short, and two rings, aren't taken for a second line" {
  y = "M 0 0 L 32 46 64 0 M 32 54 L 32 100"
  expect groups_in("{y} M 90 45 L 90 100 M 90 20 M 120 {each(0, 45)} L 120 100")
    == [[0, 1], [2, 3], [4]]
  first = "M 10 46 L 10 100 M 10 4 C -3 4 -3 24 10 24 C 23 24 23 4 10 4"
  second = "M 60 46 L 60 100 M 60 4 C 47 4 47 24 60 24 C 73 24 73 4 60 4"
  expect groups_in("{first} {second}") == [[0, 1], [2, 3]]
}

test "a name that drifts uphill is still read from left to right" {
  name = written("Hannah Lee", scale: 1.4, gap: 30.0, top: 300.0)
  expect groups(drifting(name.strokes, -0.13)) == name.letters
}

test "a tail that hangs into the next line doesn't make one line of the two" {
  upper = "M 0 0 L 0 100 M 30 45 L 30 135 M 90 45 L 90 100"
  expect groups_in("{upper} M 60 103 L 60 203 M 120 148 L 120 203") == [[0], [1], [2], [3], [4]]
}

test "an H stays one letter when a stem is gone over again" {
  expect groups_in("M 0 0 L 0 100 M 60 0 L 60 100 M 0 50 L 60 50 M 2 0 L 2 100") == [[0, 1, 2, 3]]
}

test "going over any stroke of any glyph changes no letter" {
  set_time_limit(120s)
  var misread = List<Text>()
  for glyph in all_glyphs {
    word = written_with([alphabet[37], glyph, alphabet[40]], gap: 25.0)
    var expected = copy word.letters
    expected[1].push(word.strokes.size)
    for i in word.letters[1] {
      for miss in [-3, 3] {
        again = moved_by([word.strokes[i]], miss)
        if groups(word.strokes + again) != expected { misread.push("{glyph.name}") }
      }
    }
  }

  expect misread.join(" ") == ""
}
