// Arrange's buttons, followed from the board to the pump, the files and the printer.
import test_tabs { BrowserTab, css, wait }
import ./helpers/files { inked_in }
import ./helpers/outlines { box_of, holes_in }
import ./helpers/page {
  boxes, draw, fill, open_arranging, outline_of, pick_by_key, picked, printed_outlines, saved_file,
  saved_outlines, shown_outlines, stem, tally, tap_at,
}
import ./helpers/strokes { ring }
import ./lettering { strokes_of }

with test_tabs

fn press(tab: BrowserTab, button: Str, times: Int) {
  for _ in 0..times { tab.click(button) }
}

test "a ring goes seven steps each way from its foot, and comes back as it was written" {
  set_time_limit(120s)
  tab = open_arranging([ring(600.0, 310.0, 80.0)])
  written = tab.attribute("Letter 1", "d")
  expect tab.is_disabled("Bigger") and tab.is_disabled("Smaller")
  pick_by_key(tab, 1)
  press(tab, "Bigger", 1)
  expect boxes(tab) == [(512.0, 214.0, 688.0, 390.0)]
  press(tab, "Bigger", 6)
  expect boxes(tab) == [(444.0, 78.0, 756.0, 390.0)] and tab.is_disabled("Bigger")
  press(tab, "Smaller", 14)
  expect boxes(tab) == [(559.0, 308.0, 641.0, 390.0)] and tab.is_disabled("Smaller")
  tab.reload()
  tab.click("Arrange")
  pick_by_key(tab, 1)
  expect tab.is_disabled("Smaller")
  press(tab, "Bigger", 7)
  expect tab.attribute("Letter 1", "d") == written
  tab.click("Undo")
  expect boxes(tab) == [(527.0, 245.0, 673.0, 390.0)]
}

test "a stem that would leave the board can't be made bigger" {
  tab = open_arranging(strokes_of("M 600 20 L 600 390"))
  tab.click("Pick all")
  expect tab.is_disabled("Bigger") and not tab.is_disabled("Smaller")
}

test "an open gap stays open and a closed one closed, whichever letters are resized" {
  set_time_limit(120s)
  (end, button, numbers, holes) = each(
    (570, "Smaller", [2].list(), 0),
    (570, "Bigger", [1, 3].list(), 0),
    (556, "Bigger", [2].list(), 1),
  )
  box = "M 540 250 L 450 250 450 450 650 450 650 250 {end} 250"
  tab = open_arranging(strokes_of("M 200 250 L 200 450 {box} M 900 250 L 900 450"))
  counted = "3 letters, {holes.with_noun("hole", "holes")}"
  expect tally(tab) == counted
  for number in numbers {
    pick_by_key(tab, number)
    press(tab, button, 7)
    tab.press("escape")
  }

  tab.click("Pump")
  wait(2s)
  for _ in ["no air", "full air"] {
    expect tally(tab) == counted and holes_in(outline_of(tab, 2)).size == holes
    fill(tab)
  }
}

test "a shrunken ring is still a letter, with a hole that shows on the page and in the files" {
  set_time_limit(120s)
  tab = open_arranging(
    strokes_of("M 400 110 L 400 390 M 640 110 L 640 390") + [ring(520.0, 340.0, 50.0)]
  )
  pick_by_key(tab, 2)
  press(tab, "Smaller", 7)
  expect tally(tab) == "3 letters, 1 hole"
  fill(tab)

  // The outline is 1.3 wide, so this leaves some paper to see.
  shown = shown_outlines(tab, 3)
  expect holes_in(shown[1]).map(hole => box_of([hole]).width() > 2.6) == [true]

  tab.click("Save")
  guide = saved_file(tab, "Save a color guide")
  saved = saved_outlines(tab)
  expect inked_in(guide) == saved and printed_outlines(tab) == saved
  scale = 1200.0 / box_of(shown.flatten()).width()
  for i, loops in saved {
    expect loops.size == shown[i].size
    for j, it in loops {
      expect (it.area() / shown[i][j].area() / scale / scale).is_near(1.0, 0.01)
    }
  }
}

test "a line is leveled with its first letter, and a new dot finds its stem where that now is" {
  tab = open_arranging(strokes_of("M 300 110 L 300 390 M 500 150 L 500 420 M 700 260 L 700 460"))
  expect tab.has_text(css(".hint"), "leave a g or a y unpicked")
    and tab.is_disabled("Pick the line")
  pick_by_key(tab, 2)
  expect tab.is_disabled("Level")
  tab.click("Pick the line")
  tab.click("Level")
  expect boxes(tab)
    == [stem(300.0, 110.0, 390.0), stem(500.0, 120.0, 390.0), stem(700.0, 190.0, 390.0)]
  expect ["Level", "Pick the line", "Pick all"].all(button => tab.is_disabled(button))
  tab.click("Write")
  tap_at(tab, 700.0, 130.0)
  tab.click("Arrange")
  expect tally(tab) == "3 letters, 0 holes" and boxes(tab)[2] == stem(700.0, 130.0, 390.0)
}

fn two_lines() -> BrowserTab {
  upper = [100, 200, 300].map(x => "M {x} 40 L {x} 200").join(" ")
  lower = List.filled_by(7, i => "M {100 + 100 * i} 300 L {100 + 100 * i} 460").join(" ")
  open_arranging(strokes_of("{upper} {lower}"))
}

test "lines are centered on the board, and still are at full air" {
  set_time_limit(120s)
  tab = two_lines()
  tab.click("Center the lines")
  expect boxes(tab)[..3] == [500.0, 600.0, 700.0].map(x => stem(x, 40.0, 200.0))
  expect boxes(tab)[3..] == List.filled_by(7, i => stem(300.0 + 100.0 * F64(i), 300.0, 460.0))
  expect tab.is_disabled("Center the lines")
  fill(tab)
  tab.click("Save")
  saved = saved_outlines(tab)
  expect box_of(saved[..3].flatten())
    .middle().x
    .is_near(box_of(saved[3..].flatten()).middle().x, 12.0)
}

test "a letter that's dragged to another line belongs to that one" {
  tab = two_lines()
  draw(tab, [(200.0, 100.0), (800.0, 350.0)])
  expect picked(tab) == [10]
  tab.click("Pick the line")
  expect picked(tab) == [3, 4, 5, 6, 7, 8, 9, 10]
  tab.click("Level")
  expect boxes(tab)[9] == stem(800.0, 300.0, 460.0)
  tab.click("Let go")
  expect picked(tab) == []
}

test "the keyboard goes on working when the button that it pressed turns off" {
  tab = two_lines()
  tab.resize(1200, 800)
  tab.press_in("Pick all", "enter")
  tab.press("down")
  expect boxes(tab)[0] == stem(100.0, 45.0, 205.0)
  tab.press("tab")
  expect tab.is_focused("Let go")
}
