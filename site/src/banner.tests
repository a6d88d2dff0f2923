import ./helpers/alphabet { glyph_for, written, written_with }
import ./helpers/strokes { groups }
import ./lettering { sample_name, strokes_of }

fn katie() -> Banner { Banner { strokes: sample_name() } }

test "a dot can be given to another letter, and only those two letters are pinned" {
  var banner = katie()
  banner.regroup([7], 8)
  expect groups(banner.strokes) == [[0, 1], [2, 3], [4, 5], [6], [7, 8]]
  expect letters_of(banner.strokes).map(letter => letter.is_pinned)
    == [false, false, false, true, true]
  banner.unpin()
  expect banner == katie()
}

test "a stroke that's split off stays apart, even when a new stroke ties it to its old letter" {
  var banner = katie()
  banner.regroup([1], none)
  banner.strokes.extend(strokes_of("M 205 105 L 338 112 L 300 20"))
  expect groups(banner.strokes)[..2] == [[0, 9], [1]]
}

test "a dot that was moved by hand ignores a better stem that's written later" {
  var banner = katie()
  banner.regroup([7], 8)
  banner.rub_out([6])
  banner.strokes.extend(strokes_of("M 793 200 L 793 392"))
  expect groups(banner.strokes)[3..] == [[8], [6, 7]]
}

type Place = Int where 0 <= it < 12

fn are_together(banner: Banner, a: Int, b: Int) -> Bool {
  groups(banner.strokes).any(group => group.has(a) and group.has(b))
}

test "a correction moves the stroke that was picked, and no other" (moves: [(Place, Place?); 3]) {
  var banner = Banner { strokes: written("HAtik").strokes[..12].list() }
  for (picked, target) in moves {
    before = owners_of(banner.strokes)
    banner.regroup([picked], target)
    after = owners_of(banner.strokes)
    for a in 0..12 {
      for b in 0..12 {
        if a != picked and b != picked { expect (after[a] == after[b]) == (before[a] == before[b]) }
      }
    }

    if target is some(other) {
      expect are_together(banner, picked, other)
    } else {
      expect groups(banner.strokes).has([picked])
    }
  }
}

test "air stops at empty and at full" {
  var banner = katie()
  banner.pump(none, 1500)
  expect banner.air == 1000
  banner.pump(none, -1500)
  expect banner.air == 0
}

test "extra air goes to one letter, and stays there when its dot is moved" {
  var banner = katie()
  banner.pump(letters_of(banner.strokes)[3], 400)
  banner.regroup([7], 8)
  expect letters_of(banner.strokes).map(letter => banner.extra_air_of(letter)) == [0, 0, 0, 400, 0]
  expect banner.air == 0
}

// Three letters, each with a different amount of extra air.
fn favored(choices: [u8; 3]) -> Banner {
  var banner = Banner { strokes: written_with(choices.map(glyph_for), gap: 30.0).strokes }
  for i, letter in letters_of(banner.strokes) { banner.pump(letter, 400 * i) }
  banner
}

// For each stroke, the extra air that its letter shows.
fn airs_shown(banner: Banner) -> List<Int> {
  var airs = List.filled(banner.strokes.size, 0)
  for letter in letters_of(banner.strokes) {
    for i in letter.strokes { airs[i] = banner.extra_air_of(letter) }
  }

  airs
}

test "going over any stroke changes no letter's extra air" (choices: [u8; 3], which: u8) {
  var banner = favored(choices)
  before = airs_shown(banner)
  index = Int(which) % before.size
  spots = copy banner.strokes[index].spots
  banner.write(spots + spots.reversed())
  expect airs_shown(banner) == before + [before[index]]
}

test "a new letter starts with no extra air" (choices: [u8; 3], next: u8, is_backward: Bool) {
  var banner = favored(choices)
  before = airs_shown(banner)
  added = written_with(choices.map(glyph_for) + [glyph_for(next)], gap: 30.0).strokes[before.size..]
    .list()
  for stroke in if is_backward { added.reversed() } else { added } { banner.write(stroke.spots) }
  expect airs_shown(banner) == before + added.map(_ => 0)
}

test "a letter keeps its extra air, whatever strokes are moved into it or out of it" (
  choices: [u8; 3],
  moves: [(u8, u8?); 3],
) {
  var banner = favored(choices)
  var expected = airs_shown(banner)
  for (from, to) in moves {
    (picked, target) = (Int(from) % expected.size, to.map(it => Int(it) % expected.size))
    banner.regroup([picked], target)
    expected[picked] = expected[target else picked]
    expect airs_shown(banner) == expected
  }
}

test "a third stem has no extra air, until it's moved to a letter that has" {
  var banner = Banner {}
  stems = strokes_of("M 200 110 L 200 390 M 400 110 L 400 390 M 600 110 L 600 390")
  for stem in stems[..2] { banner.write(stem.spots) }
  banner.pump(letters_of(banner.strokes)[0], 1000)
  banner.write(stems[2].spots)
  expect banner.strokes.map(stroke => stroke.extra_air) == [1000, 0, 0]
  banner.regroup([2], 0)
  expect banner.strokes.map(stroke => stroke.extra_air) == [1000, 0, 1000]
  expect groups(banner.strokes).has([0, 2]) and airs_shown(banner) == [1000, 0, 1000]
}
