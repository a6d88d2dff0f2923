// Choosing a brush in Save, which leaves out the shapes that are too small for it.
import json
import test_tabs { BrowserTab, css, open_blank_tab, open_tab, wait }
import ./banner { Banner }
import ./geometry { bounds_of }
import ./helpers/files { paths_in }
import ./helpers/page { drawn, open_sample, saved_file }
import ./lettering { strokes_of }
import ./outline { Loop }
import ./stroke { full_air }

with test_tabs

// Three full stems, 27 cm wide, in a browser that kept that width before there were brushes.
fn open_stems() -> BrowserTab {
  strokes = strokes_of("M 400 110 L 400 390 M 500 110 L 500 390 M 600 110 L 600 390")
  tab = open_blank_tab()
  tab.set_frame_rate(5)
  tab.store(:local, "banner", json.encode(Banner { strokes, air: full_air }))
  tab.store(:local, "plan", `{"width":27,"unit":"centimeters","has_details":true}`)
  tab.visit("/")
  tab.click("Save")
  tab
}

fn line(tab: BrowserTab) -> Text { tab.texts(css("#left-out")).join("") }

// Each letter's shapes in the saved outlines. The picture, the color guide and the printed pages
// have to have the very same ones.
fn shapes(tab: BrowserTab) -> List<List<Loop>> {
  file = saved_file(tab, "Save the outlines")
  (outlines, details) = (paths_in(file, "outline"), paths_in(file, "details"))
  for inside in [".plan", "#stencil"] {
    expect drawn(tab, inside, "outline") == outlines and drawn(tab, inside, "details") == details
  }

  letters = List.filled_by(outlines.size, i => outlines[i] + details[i])
  guide = saved_file(tab, "Save a color guide")
    .replace(`fill="#`, `class="paint`)
    .replace(`fill="white`, `class="paint`)
  expect paths_in(guide, "paint").chunks(4).map(it => it.flatten()) == letters
  letters
}

fn shape_count(tab: BrowserTab) -> Int { shapes(tab).flatten().size }

test "a width that was kept earlier opens with Any, and a fine brush leaves nothing out" {
  tab = open_stems()
  expect tab.texts(css(".brush option")) == ["Any", "10 mm", "20 mm", "30 mm", "40 mm"]
  expect tab.value("Width of the name") == "27" and tab.value("Brush") == "any_size"
  expect shape_count(tab) == 17 and line(tab) == ""
  tab.type("Brush", "10 mm")
  expect shape_count(tab) == 17 and line(tab) == ""
}

test "a 20 mm brush loses the third letter's small highlight" {
  tab = open_stems()
  before = shapes(tab)
  tab.type("Brush", "20 mm")
  after = shapes(tab)
  expect after.flatten().size == 16 and tab.is_visible("1 small shape left out")
  expect after[..2] == before[..2]
  gone = before[2].filter(it => not after[2].has(it)).map(it => bounds_of(it.points))
  expect gone.map(it => (it.width().round(), it.height().round())) == [(19.0, 12.0)]
}

test "a 30 mm brush loses the creases too, though Pump still shows them" {
  tab = open_stems()
  tab.type("Brush", "30 mm")
  expect shape_count(tab) == 8 and line(tab) == "9 small shapes left out"
  expect saved_file(tab, "Save a color guide")
      .lines()
      .count(it => it == `<path fill="#351431" d=""/>`)
    == 3
  tab.click("Pump")
  wait(2s)
  expect drawn(tab, ".pumping", "creases").flatten().size == 8
}

test "a 40 mm brush keeps the long, thin highlights as they were, and Any brings the rest back" {
  tab = open_stems()
  (file, before) = (saved_file(tab, "Save the outlines"), shapes(tab).flatten())
  tab.type("Brush", "40 mm")
  after = shapes(tab).flatten()
  expect after.size == 7 and after == before.filter(it => bounds_of(it.points).height() > 100.0)
  tab.type("Brush", "Any")
  expect saved_file(tab, "Save the outlines") == file and line(tab) == ""
}

test "what's left out follows the width as it's typed" {
  tab = open_stems()
  tab.type("Brush", "40 mm")
  expect line(tab) == "10 small shapes left out"
  tab.type("Width of the name", "54")
  expect line(tab) == "1 small shape left out"
    and drawn(tab, ".plan", "details").flatten().size == 13
  expect shape_count(tab) == 16
}

test "the brush is in millimeters though the width is in inches" {
  tab = open_stems()
  tab.type("Brush", "20 mm")
  tab.type("Unit", "inches")
  expect tab.value("Width of the name") == "11" and tab.value("Brush") == "mm_20"
  expect line(tab) == "1 small shape left out" and shape_count(tab) == 16
  tab.type("Width of the name", "12")
  expect line(tab) == "" and shape_count(tab) == 17
}

test "shapes that are turned off aren't counted, and the brush outlasts a reload" {
  tab = open_stems()
  tab.type("Brush", "30 mm")
  tab.click("Creases and highlights")
  expect shape_count(tab) == 3 and line(tab) == ""
  tab.click("Creases and highlights")
  tab.reload()
  tab.click("Save")
  expect tab.value("Brush") == "mm_30" and line(tab) == "9 small shapes left out"
}

test "the brush is no step of Undo, and another tab follows it" {
  tab = open_stems()
  other = open_tab("/")
  other.click("Save")
  tab.type("Brush", "30 mm")
  expect tab.is_disabled("Undo") and line(other) == "9 small shapes left out"
}

test "choosing a brush leaves a refused width in its box, and goes by the last good one" {
  tab = open_stems()
  tab.type("Width of the name", "54.5")
  tab.type("Brush", "40 mm")
  tab.click("Save the outlines")
  expect tab.downloads().is_empty() and tab.value("Width of the name") == "54.5"
  expect line(tab) == "10 small shapes left out"
}

test "letters, holes and dots stay and aren't counted, though the brush is wider than they are" {
  tab = open_sample()
  tab.click("Save")
  tab.type("Width of the name", each("1", "27"))
  (outlines, before) = (drawn(tab, ".plan", "outline"), shape_count(tab))
  expect outlines.flatten()
      .map(it => bounds_of(it.points))
      .count(it => max(it.width(), it.height()) < 40.0)
    >= 3
  tab.type("Brush", "40 mm")
  expect outlines.map(it => it.size) == [1, 2, 1, 2, 2]
    and drawn(tab, ".plan", "outline") == outlines
  expect line(tab) == "{before - shape_count(tab)} small shapes left out"
}

test "a brush can be chosen from a keyboard, and its line fits without moving the buttons" {
  tab = open_stems()
  tab.resize(each(360, 700, 1280), 800)
  button = tab.bounding_box("Save the outlines")
  tab.focus("Creases and highlights")
  for key in ["tab", "down", "down", "down", "down"] { tab.press(key) }
  expect tab.is_focused("Brush") and tab.is_visible("10 small shapes left out")
  expect tab.bounding_box("Save the outlines") == button
  expect not tab.overflows_horizontally(css("html"))
    and not tab.overflows_horizontally(css(".controls"))
}
