import test_tabs { BrowserTab, css, wait }
import ./helpers/outlines { overlaps_among }
import ./helpers/page {
  boxes, draw, hold, open_arranging, open_with, outline_of, pick_by_key, picked, stem, tally,
  tap_at,
}
import ./lettering { sample_name, strokes_of }

with test_tabs

const three_stems = "M 300 110 L 300 390 M 500 110 L 500 390 M 700 110 L 700 390"

fn lefts(tab: BrowserTab) -> List<F64> { boxes(tab).map(box => box.0) }

test "a dragged letter takes its air along, stops at the edge, and is one step to undo" {
  set_time_limit(120s)
  tab = open_with(strokes_of(three_stems))
  tab.type("Extra air for letter 1", "100")
  tab.click("Arrange")
  draw(tab, [(300.0, 200.0), (600.0, 100.0), (900.0, 240.0)])
  expect boxes(tab)[2] == stem(900.0, 150.0, 430.0) and picked(tab) == [3]
  tab.click("Undo")
  expect boxes(tab)[0] == stem(300.0, 110.0, 390.0)
  tab.click("Redo")
  tab.reload()
  expect [1, 2, 3].map(number => tab.value("Extra air for letter {number}")) == ["0", "0", "100"]
  tab.click("Arrange")
  expect boxes(tab)[2] == stem(900.0, 150.0, 430.0)
  draw(tab, [(910.0, 400.0), (1225.0, 530.0)])
  expect boxes(tab)[2] == stem(1200.0, 220.0, 500.0)
  tab.press("left")
  expect boxes(tab)[2] == stem(1195.0, 220.0, 500.0)
}

test "an i takes its dot along, and stays a letter of its own beside another" {
  set_time_limit(120s)
  tab = open_arranging(strokes_of("M 400 230 L 400 390 M 400 160 M 600 110 L 600 390"))
  draw(tab, [(400.0, 300.0), (580.0, 300.0)])
  expect boxes(tab) == [stem(580.0, 160.0, 390.0), stem(600.0, 110.0, 390.0)]
  tab.click("Pump it up")
  hold(tab, "Hold to pump", 4s)
  outlines = [1, 2].map(number => outline_of(tab, number))
  expect outlines.map(it => it.size) == [2, 1] and overlaps_among(outlines) == []
  tab.click("Write")
  draw(tab, [(900.0, 110.0), (900.0, 390.0)])
  expect tally(tab) == "3 letters, 0 holes"
  tab.click("Tidy")
  tap_at(tab, 580.0, 160.0)
  expect tab.name_of(css("[aria-pressed=true]")) == "Stroke 2, in letter 1"
  tab.press("escape")
  tab.click("Take out the pins")
  expect tally(tab) == "2 letters, 0 holes"
}

test "a tap picks a whole letter or lets it go, and changes nothing" {
  tab = open_arranging(sample_name())
  tap_at(tab, 793.0, 158.0)
  tap_at(tab, 470.0, 320.0)
  tap_at(tab, 1100.0, 50.0)
  expect picked(tab) == [2, 4]
  tap_at(tab, 790.0, 350.0)
  wait(1s)
  tab.fire_event("Letter 1", "click")
  expect picked(tab) == [1, 2]
  tab.press("escape")
  expect picked(tab) == [] and tab.is_disabled("Undo")
}

test "dragging a picked letter moves them all, and dragging another moves it alone" {
  tab = open_arranging(strokes_of(three_stems))
  for number in [1, 3] { pick_by_key(tab, number) }
  draw(tab, [(700.0, 200.0), (100.0, 200.0)])
  expect lefts(tab) == [0.0, 400.0, 500.0] and picked(tab) == [1, 2]
  draw(tab, [(500.0, 200.0), (550.0, 200.0)])
  expect lefts(tab) == [0.0, 400.0, 550.0] and picked(tab) == [3]
}

test "a letter follows a finger, which a second can't disturb, and goes back if it's interrupted" {
  tab = open_arranging(strokes_of(three_stems))
  before = tab.bounding_box(css(".letter:nth-of-type(1)")).x
  tab.finger_down(css(".board"), 300.0, 200.0)
  tab.finger_down(css(".board"), 700.0, 200.0, finger: 2)
  tab.finger_move(css(".board"), 400.0, 200.0)
  tab.finger_move(css(".board"), 900.0, 200.0, finger: 2)
  tab.finger_up(finger: 2)
  moved = tab.bounding_box(css(".letter:nth-of-type(1)")).x - before
  expect (moved * 1200.0 / tab.bounding_box(css(".board")).width).is_near(100.0, 1.0)
  is_finished = each(true, false)
  if is_finished { tab.finger_up() } else { tab.cancel_touch() }
  expect lefts(tab) == [if is_finished { 400.0 } else { 300.0 }, 500.0, 700.0]
}

test "the mouse takes over from a palm that's resting on another letter" {
  tab = open_arranging(strokes_of(three_stems))
  tab.finger_down(css(".board"), 700.0, 200.0)
  draw(tab, [(300.0, 200.0), (400.0, 200.0)])
  tab.finger_move(css(".board"), 900.0, 200.0)
  tab.finger_up()
  expect lefts(tab) == [400.0, 500.0, 700.0]
}

test "Escape or Undo in the middle of a drag calls it off" {
  tab = open_arranging(strokes_of(three_stems))
  draw(tab, [(700.0, 200.0), (800.0, 200.0)])
  tab.point_at(css(".board"), 300.0, 200.0)
  tab.pointer_down()
  tab.point_at(css(".board"), 400.0, 200.0)
  (keys, last) = each(("escape", 800.0), ("ctrl+z", 700.0))
  tab.press(keys)
  tab.point_at(css(".board"), 420.0, 200.0)
  tab.pointer_up()
  expect lefts(tab) == [300.0, 500.0, last]
}

test "from the keyboard, a letter goes past another and keeps the focus" {
  tab = open_arranging(strokes_of("M 300 3 L 300 283 M 340 110 L 340 390"))
  tab.press_in("Letter 1", "space")
  for _ in 0..9 { tab.press("right") }
  for _ in 0..2 { tab.press("up") }
  expect boxes(tab)[1] == stem(345.0, 0.0, 280.0) and tab.is_focused("Letter 2")
  tab.press("down")
  expect boxes(tab)[1] == stem(345.0, 5.0, 285.0)

  // The press that went nowhere is no step.
  for _ in 0..2 { tab.click("Undo") }
  expect boxes(tab)[1] == stem(345.0, 3.0, 283.0)
}

test "an arrow key that's held is one step to undo" {
  tab = open_arranging(strokes_of(three_stems))
  pick_by_key(tab, 1)
  tab.key_down("right")
  for _ in 0..3 { tab.key_repeat("right") }
  tab.key_up("right")
  expect lefts(tab)[0] == 320.0
  tab.click("Undo")
  expect lefts(tab)[0] == 300.0 and tab.is_disabled("Undo")
}
