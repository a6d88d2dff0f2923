import random
import ./alphabet { alphabet, written }
import ./geometry { Point }
import ./lettering { sample_name, strokes_of }
import ./stroke { Spot }

fn groups(strokes: [Stroke]) -> List<List<Int>> {
  letters_of(strokes).map(letter => letter.strokes)
}

fn groups_in(path: Str) -> List<List<Int>> {
  groups(strokes_of(path, origin: Point { x: 50.0, y: 50.0 }, scale: 2.0))
}

expect groups([]).is_empty()
expect groups(sample_name()) == [[0, 1], [2, 3], [4, 5], [6, 7], [8]]

test "any two letters side by side are told apart, and neither falls to pieces" {
  set_time_limit(120s)
  var misread = List<Text>()
  for first in alphabet {
    for second in alphabet {
      writing = written("{first.name}{second.name}", gap: 14.0)
      if groups(writing.strokes) != writing.letters { misread.push("{first.name}{second.name}") }
    }
  }

  expect misread.join(" ") == ""
}

test "names are read alike in small writing and in large" {
  writing = written(each("Lillie", "HATTIE", "Fiji", "Emily"), scale: each(0.8, 1.5, 2.4))
  expect groups(writing.strokes) == writing.letters
}

test "a dot goes to its i, though the l beside it is nearer" {
  expect groups_in("M 0 0 L 0 100 M 24 46 L 24 100 M 11 20") == [[0], [1, 2]]
}

test "a dot that has drifted over the next letter goes back to its i" {
  expect groups_in("M 0 46 L 0 100 M 42 45 C 6 45 6 100 42 100 C 78 100 78 45 42 45 M 17 22")
    == [[0, 2], [1]]
}

test "a dot that's put in last, or first, finds its letter" {
  expect groups_in("M 1 20 M 0 46 L 0 100 M 30 46 L 30 100 M 32 21") == [[0, 1], [2, 3]]
}

test "both dots of an umlaut go to the letter under them" {
  ring = "M 57 45 C 21 45 21 100 57 100 C 93 100 93 45 57 45"
  expect groups_in("M 0 0 L 0 100 {ring} M 45 24 M 69 24 M 112 0 L 112 100")
    == [[0], [1, 2, 3], [4]]
}

test "the bar of a t that runs into an l stays with the t, on either side" {
  expect groups_in("M 20 10 L 20 100 M 50 0 L 50 100 M 0 45 L 50 45") == [[0, 2], [1]]
  expect groups_in("M 0 0 L 0 100 M 30 10 L 30 100 M 0 45 L 50 45") == [[0], [1, 2]]
}

test "the bars of an E that reach the next stem stay with the E" {
  expect groups_in("M 0 0 L 0 100 M 2 0 L 50 0 M 2 50 L 50 50 M 2 100 L 50 100 M 51 0 L 51 100")
    == [[0, 1, 2, 3], [4]]
}

test "two rings that brush are two letters" {
  first = "M 27 45 C -9 45 -9 100 27 100 C 63 100 63 45 27 45"
  expect groups_in("{first} M 81 45 C 45 45 45 100 81 100 C 117 100 117 45 81 45") == [[0], [1]]
}

test "dots with nothing to belong to stand alone" { expect groups_in("M 80 0 M 0 0") == [[1], [0]] }

test "a new stroke can join a pinned letter, but can't tie two together" {
  var strokes = strokes_of("M 100 100 L 100 300 M 220 100 L 220 300 M 100 100 L 220 300")
  expect groups(strokes) == [[0, 1, 2]]
  strokes[0].pin = 7
  strokes[1].pin = 8
  expect groups(strokes) == [[0, 2], [1]]
}

test "two lines of writing are read one after the other" {
  expect groups_in("M 20 110 L 20 190 M 60 110 L 60 190 M 0 0 L 0 80 M 40 0 L 40 80")
    == [[2], [3], [0], [1]]
}

test "a slanting, careless hand is read too" {
  set_time_limit(120s)
  var rng = random.new(1), misread = List<Text>()
  for _ in 0..300 {
    word = List.filled_by(4, _ => "{alphabet[rng.below(alphabet.size)].name}").join("")
    writing = written(word, gap: 22.0)
    slant = 0.2 * rng.float()

    // Each stroke misses its place by up to 3% of a capital's height.
    strokes = writing.strokes.map(stroke => {
      miss = Point { x: rng.float() - 0.5, y: rng.float() - 0.5 } * 12.0
      Stroke {
        spots: stroke.spots.map(
          spot => Spot.nearest(spot.point() + miss + Point { x: slant * F64(400 - spot.y) })
        ),
      }
    })

    if groups(strokes) != writing.letters { misread.push(word) }
  }

  expect misread.join(" ") == ""
}
