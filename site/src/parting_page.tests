// Two close lines, followed from the board to the pump, the files and the printer.
import test_tabs { BrowserTab, css }
import ./helpers/files { dark_lines_in }
import ./helpers/outlines { box_of, overlaps_among, presses_on }
import ./helpers/page {
  fill, open_with, printed_outlines, saved_file, saved_outlines, shown_outlines, tally,
}
import ./helpers/strokes { ring }
import ./lettering { strokes_of }
import ./outline { Loop }

with test_tabs

// The second of three stems runs into a ring on the line below, and is split from it in Tidy.
fn open_split() -> BrowserTab {
  upper = strokes_of("M 300 50 L 300 200 M 400 50 L 400 270 M 500 50 L 500 200")
  tab = open_with(upper + [240.0, 400.0, 560.0].map(x => ring(x, 330.0, 70.0)))
  tab.click("Tidy")
  tab.press_in(css(".handle:nth-of-type(2)"), "enter")
  tab.click("Make a new letter")
  tab
}

// Where each letter is, as a share of the name's width, so that sizes can be compared.
fn places(outlines: [List<Loop>]) -> List<F64> {
  name = box_of(outlines.flatten())
  outlines.map(box_of)
    .flat_map(box => [box.left - name.left, box.top - name.top].map(it => it / name.width()))
}

test "a tail that crossed a ring presses on it at full air, on the page, in files and on paper" {
  tab = open_split()
  fill(tab)
  shown = shown_outlines(tab, 6)
  expect tally(tab) == "6 letters, 3 holes" and shown.map(it => it.size) == [1, 1, 1, 2, 2, 2]
  expect overlaps_among(shown) == [] and presses_on(shown[1], shown[4])

  tab.click("Save")
  saved = saved_outlines(tab)
  inked = dark_lines_in(saved_file(tab, "Save a color guide")).flatten().map(it => it.loops)
  expect inked == saved and printed_outlines(tab) == saved and overlaps_among(saved) == []
  for i, place in places(saved) { expect place.is_near(places(shown)[i], 0.001) }
}

fn skins(tab: BrowserTab) -> List<Text?> {
  [1, 2, 3, 4, 5, 6].map(number => tab.attribute(css(".letter:nth-of-type({number}) .skin"), "d"))
}

test "Write and Tidy still show parted lines where they were written" {
  tab = open_split()
  written = skins(tab)
  fill(tab)
  tab.click(each("Write", "Tidy"))
  expect skins(tab) == written and not written.has(none)
}

test "parted lines are still all on the paper" {
  tab = open_split()
  fill(tab)
  view_box = (tab.attribute(css(".board"), "viewBox") else "").words().list()
  [_, top, _, height] = view_box.filter_map(it => it.to_float()) else panic("no viewBox")
  name = box_of(shown_outlines(tab, 6).flatten())
  expect top + 5.0 < name.top and name.bottom < top + height - 5.0
}
