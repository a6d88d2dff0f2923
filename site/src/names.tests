// Dots, spaces and borders, followed from the board to the pump and the saved outlines.
import test_tabs { css }
import ./helpers/outlines { overlaps_among, words_among }
import ./helpers/page {
  fill, open_arranging, open_with, pick_by_key, picked, saved_outlines, shown_outlines, tally,
}
import ./helpers/strokes { stems }
import ./lettering { strokes_of }

with test_tabs

test "a ! and the i under it are saved with a dot each, until one is moved by hand" {
  set_time_limit(120s)
  upper = stems([100, 180], 40, 190) + strokes_of("M 260 40 L 260 148 M 260 187")
  tab = open_with(upper + stems([100, 180], 260, 410) + strokes_of("M 260 329 L 260 410 M 260 290"))
  fill(tab)
  tab.click("Save")
  expect saved_outlines(tab).map(it => it.size) == [1, 1, 2, 1, 1, 2]

  tab.click("Tidy")
  tab.press_in(css(".handle:nth-of-type(4)"), "enter")
  tab.press_in(css(".handle:nth-of-type(7)"), "enter")
  tab.reload()
  tab.click("Save")
  expect saved_outlines(tab).map(it => it.size) == [1, 1, 1, 1, 1, 3]
}

test "a line that was made smaller pumps up with its words, after a reload too" {
  set_time_limit(120s)
  upper = stems([100, 130, 160, 260, 290, 320, 420, 450, 480], 40, 170)
  tab = open_arranging(upper + stems([100, 200, 300, 400, 500, 600], 230, 470))
  pick_by_key(tab, 1)
  tab.click("Pick the line")
  for _ in 0..7 { tab.click("Smaller") }
  tab.reload()
  fill(tab)
  expect words_among(shown_outlines(tab, 15)) == [3, 3, 3, 6]
}

test "a box is a letter of its own, and isn't in the line that it's round" {
  set_time_limit(120s)
  box = strokes_of("M 150 50 L 1050 50 1050 450 150 450 150 52")
  tab = open_arranging(stems([450, 510, 570, 630, 690, 750], 170, 330) + box)
  pick_by_key(tab, 2)
  tab.click("Pick the line")
  expect tally(tab) == "7 letters, 1 hole" and picked(tab) == [2, 3, 4, 5, 6, 7]
  fill(tab)
  expect words_among(shown_outlines(tab, 7)[1..]) == [6]
  tab.click("Save")
  outlines = saved_outlines(tab)
  expect outlines.map(it => it.size) == [2, 1, 1, 1, 1, 1, 1] and overlaps_among(outlines) == []
}
