import random
import test_tabs { BrowserTab, css, wait }
import ./geometry { Point, distance_to_line }
import ./helpers/alphabet { all_glyphs, written, written_with }
import ./helpers/page { draw, hold, open_sample, open_with, outline_of, tally, tap_at }
import ./lettering { strokes_of }
import ./stroke { Spot, Stroke }

with test_tabs

fn open_tidying() -> BrowserTab {
  tab = open_sample()
  tab.click("Tidy")
  tab
}

fn tap_stroke(tab: BrowserTab, number: Int) {
  tab.press_in(css(".handle:nth-of-type({number})"), "enter")
}

// The number of the letter that each stroke is in, as a screen reader is told.
fn owners(tab: BrowserTab) -> Text {
  List
    .filled_by(tab.count(css(".handle")), i => {
      (tab.name_of(css(".handle:nth-of-type({i + 1})")).cut_last(' ').1 else "").trim() + ""
    })
    .join("")
}

test "a dot is given to another letter by two taps, and stays there through all that follows" {
  tab = open_tidying()
  expect owners(tab) == "112233445" and tab.count(css(".pinned")) == 0
  tap_at(tab, 793.0, 158.0)
  tap_at(tab, 872.0, 318.0)
  expect owners(tab) == "112233455" and tab.texts(css(".pinned text")) == ["4", "5"]

  tab.click("Write")
  draw(tab, [(1100.0, 120.0), (1100.0, 390.0)])
  tab.reload()
  wait(2s)
  expect outline_of(tab, 4).size == 1 and outline_of(tab, 5).size == 3
  tab.click("Tidy")
  expect owners(tab) == "1122334556"

  tab.click("Take out the pins")
  expect owners(tab) == "1122334456"
}

test "a letter can be split in two, and two joined into one" {
  tab = open_tidying()
  tap_stroke(tab, 2)
  tab.click("Make a new letter")
  expect owners(tab) == "123344556" and tally(tab) == "6 letters, 2 holes"
  tap_stroke(tab, 5)
  tab.click("Pick its whole letter")
  expect tab.has_text(css(".hint"), "2 strokes picked") and tab.is_disabled("Make a new letter")
  tap_stroke(tab, 7)
  expect owners(tab) == "123344445"
}

test "a second tap, or Escape, lets go of a stroke and changes nothing" {
  tab = open_tidying()
  tap_stroke(tab, 8)
  expect tab.is_visible("Rub out")
  tap_stroke(tab, 8)
  expect not tab.is_visible("Rub out")
  tap_stroke(tab, 8)
  tab.press("escape")
  tap_stroke(tab, 1)
  expect owners(tab) == "112233445" and tab.is_disabled("Undo")
}

test "undoing lets go of what was picked, since it may be gone" {
  tab = open_tidying()
  tap_stroke(tab, 1)
  tab.click("Rub out")
  expect owners(tab) == "12233445"
  tap_stroke(tab, 8)
  tab.press("ctrl+z")
  expect owners(tab) == "112233445" and tab.count(css("[aria-pressed=true]")) == 0
  tab.press("ctrl+shift+z")
  expect owners(tab) == "12233445"
}

test "rubbing out the last stroke goes back to the writing board" {
  tab = open_tidying()
  for _ in 0..9 {
    tap_stroke(tab, 1)
    tab.click("Rub out")
  }

  expect tab.is_visible("Write a name here") and tab.is_disabled("Pump it up")
}

test "a correction outlasts pumping, extra air and rubbing out" {
  tab = open_tidying()
  tap_stroke(tab, 8)
  tap_stroke(tab, 9)
  tab.click("Pump")
  hold(tab, "Hold to pump", 2s)
  tab.type("Extra air for letter 5", "100")
  expect outline_of(tab, 4).size == 1 and outline_of(tab, 5).size == 3
  tab.click("Tidy")
  expect owners(tab) == "112233455" and tally(tab) == "5 letters, 2 holes"
  tap_stroke(tab, 1)
  tab.click("Rub out")
  expect owners(tab) == "12233455" and tab.texts(css(".pinned text")) == ["4", "5"]
}

test "a tap on a stroke picks that one, though a later stroke is close beside it" {
  tab = open_sample()
  tab.click("Write your own name")
  draw(tab, [(100.0, 100.0), (100.0, 200.0)])
  draw(tab, [(114.0, 100.0), (114.0, 200.0)])
  tab.click("Tidy")
  tap_at(tab, 100.0, 150.0)
  expect tab.name_of(css("[aria-pressed=true]")) == "Stroke 1, in letter 1"
}

// Where a stroke is furthest from all the others.
fn clearest_point(index: Int, strokes: [Stroke]) -> Point {
  others = (strokes[..index] + strokes[index + 1..]).flat_map(stroke => stroke.points(1.0))
  strokes[index].points(1.0).max_by(point => distance_to_line(point, others))
    else panic("no points")
}

test "every stroke can be picked by a tap, in small writing and in any order" {
  set_time_limit(120s)
  var rng = random.new(each(1, 2))
  glyphs = List.filled_by(6, _ => all_glyphs[rng.below(all_glyphs.size)])
  var strokes = written("ili", scale: 0.8, gap: 14.0).strokes
    + written_with(glyphs, scale: 0.8, gap: 14.0, top: 200.0).strokes
  rng.shuffle(edit strokes)
  tab = open_with(strokes)
  tab.click("Tidy")
  for index in 0..strokes.size {
    point = clearest_point(index, strokes)
    tap_at(tab, point.x, point.y)
    expect tab.name_of(css("[aria-pressed=true]")).cut(',').0 == "Stroke {index + 1}"
    tab.press("escape")
  }
}

test "a speck on a line can be picked, by a finger too, and a tap on bare paper picks nothing" {
  tab = open_with(strokes_of("M 101 150 M 100 100 L 100 300"))
  tab.click("Tidy")
  tap_at(tab, 125.0, 250.0)
  expect tab.count(css("[aria-pressed=true]")) == 0
  tab.finger_down(css(".board"), 100.0, 151.0)
  tab.finger_up()
  expect tab.name_of(css("[aria-pressed=true]")) == "Stroke 1, in letter 1"
}

test "a screen reader's click picks the stroke that it names" {
  tab = open_tidying()
  tab.fire_event(css(".handle:nth-of-type(6)"), "click")
  expect tab.name_of(css("[aria-pressed=true]")) == "Stroke 6, in letter 3"
}

// Where the letters' numbers are on the board, in order.
fn numbers(tab: BrowserTab) -> List<Point> {
  List.filled_by(tab.count(css(".label")), i => {
    moved = tab.attribute(css(".label:nth-child({i + 1} of .label)"), "transform") else ""
    [x, y] = moved
        .replace("translate(", "")
        .replace(")", "")
        .words()
        .list()
        .filter_map(it => it.to_float())
      else panic("not a place")
    Point { x, y }
  })
}

// A number's ring is 32.5 across, with its line.
fn expect_whole(places: [Point]) {
  for i, place in places {
    expect 16.25 <= place.x <= 1183.75 and 16.25 <= place.y <= 483.75
    expect distance_to_line(place, places[..i]) >= 32.5
  }
}

test "the numbers of small, close letters don't cover one another" {
  tab = open_with(strokes_of([300, 320, 340, 360].map(x => "M {x} 200 L {x} 280").join(" ")))
  tab.click("Tidy")
  expect tab.texts(css(".label text")) == ["1", "2", "3", "4"]
  expect_whole(numbers(tab))

  // Each is straight under its own stem, and has a line to it.
  expect numbers(tab).map(place => place.x.round()) == [300.0, 320.0, 340.0, 360.0]
  expect tab.count(css(".leader")) == 4
}

test "the numbers of a roomy name are just under its letters, and need no leaders" {
  tab = open_tidying()
  expect numbers(tab).all(place => 425.0 < place.y < 440.0) and tab.count(css(".leader")) == 0
}

test "every number is whole, wherever the letters are, and even at the board's edge" (
  stems: [(u8, u8); 6],
  spread: u8,
  corner: (Bool, Bool),
) {
  set_time_limit(120s)
  strokes = List.filled_by(stems.size, i => {
    (across, down) = (Int(stems[i].0) * spread / 255, Int(stems[i].1) * spread / 255)
    x = if corner.0 { across } else { 1200 - across }
    y = if corner.1 { down } else { 440 - down }
    Stroke { spots: [Spot { x, y }, Spot { x, y: y + 60 }], pin: i }
  })

  tab = open_with(strokes)
  tab.click("Tidy")
  expect numbers(tab).size == 6
  expect_whole(numbers(tab))
}
