import json
import test_tabs { BrowserTab, css, open_blank_tab, open_tab }
import ./banner { Banner }
import ./helpers/outlines { box_of, counts_of }
import ./helpers/page { draw, hold, open_sample, saved_outlines, tally, tap_at }
import ./lettering { strokes_of }

with test_tabs

fn empty_board() -> BrowserTab {
  tab = open_tab("/")
  tab.click("Write your own name")
  tab
}

test "the README's example goes from a written name to saved outlines" {
  set_time_limit(120s)
  tab = empty_board()
  draw(tab, [(400.0, 110.0), (400.0, 390.0)])
  draw(tab, [(400.0, 110.0), (560.0, 180.0), (560.0, 320.0), (400.0, 390.0)])
  draw(tab, [(660.0, 240.0), (660.0, 390.0)])
  tap_at(tab, 660.0, 160.0)
  expect tally(tab) == "2 letters, 1 hole"

  tab.click("Pump it up")
  hold(tab, "Hold to pump", 4s)
  expect tab.texts(css("output")) == ["100%"] and tally(tab) == "2 letters, 1 hole"

  tab.click("Get the outlines")
  tab.type("Width of the name", "90")
  outlines = saved_outlines(tab)
  expect tab.downloads().map(it => it.name) == ["name-outlines.svg"]
  expect outlines.map(counts_of) == [(1, 1), (2, 0)] and box_of(outlines.flatten()).width() == 900.0
}

test "strokes become letters as they're written" {
  tab = empty_board()
  expect tally(tab) == "No letters yet"
  draw(tab, [(200.0, 120.0), (200.0, 390.0)])
  draw(tab, [(203.0, 120.0), (330.0, 190.0), (203.0, 260.0)])
  expect tally(tab) == "1 letter, 1 hole"
  draw(tab, [(420.0, 250.0), (420.0, 390.0)])
  draw(tab, [(422.0, 170.0)])
  expect tally(tab) == "2 letters, 1 hole"
  expect tab.count(css(".letter")) == 2 and tab.count(css(".line")) == 4
}

test "writing can be undone and redone, and outlasts a reload" {
  tab = empty_board()
  draw(tab, [(200.0, 120.0), (200.0, 390.0)])
  tab.click("Undo")
  tab.click("Undo")
  expect tally(tab) == "5 letters, 2 holes" and tab.is_disabled("Undo")
  tab.click("Redo")
  tab.click("Redo")
  tab.reload()
  expect tally(tab) == "1 letter, 0 holes"
}

test "a second finger adds nothing to a stroke, and an interrupted one is dropped" {
  tab = empty_board()
  tab.finger_down(css(".board"), 200.0, 120.0)
  tab.finger_down(css(".board"), 900.0, 400.0, finger: 2)
  tab.finger_move(css(".board"), 950.0, 100.0, finger: 2)
  tab.finger_up(finger: 2)
  expect tab.count(css(".line")) == 0 and tab.count(css(".wet-ink")) == 1
  tab.cancel_touch()
  expect tally(tab) == "No letters yet" and tab.count(css(".wet-ink")) == 0
}

// A test has no pen, so the mouse stands in for one.
test "a pen writes though a palm was resting on the board first" {
  tab = empty_board()
  tab.finger_down(css(".board"), 900.0, 400.0)
  draw(tab, [(200.0, 120.0), (200.0, 390.0)])
  tab.finger_up()
  expect tab.count(css(".line")) == 1 and tab.bounding_box(css(".line")).height > 200.0
}

test "only the pen writes, whenever the palm comes down, slips and lifts" {
  (is_first_down, is_first_up) = (each(true, false), each(true, false))
  tab = empty_board()
  if is_first_down { tab.finger_down(css(".board"), 900.0, 400.0) }
  tab.point_at(css(".board"), 200.0, 120.0)
  tab.pointer_down()
  if not is_first_down { tab.finger_down(css(".board"), 900.0, 400.0) }
  tab.finger_move(css(".board"), 950.0, 420.0)
  if is_first_up { tab.finger_up() }
  tab.point_at(css(".board"), 200.0, 390.0)
  tab.pointer_up()
  if not is_first_up { tab.finger_up() }
  line = tab.bounding_box(css(".line"))
  expect line.width < 10.0 and line.height > 200.0
}

test "a change in another tab shows here, and can't be undone from here" {
  tab = empty_board()
  other = open_tab("/")
  draw(other, [(200.0, 120.0), (200.0, 390.0)])
  expect tally(tab) == "1 letter, 0 holes" and tab.is_disabled("Undo")
}

test "a saved banner that can't be read gives way to the sample" {
  tab = open_blank_tab()
  tab.store(:local, "banner", `{"strokes":[{"spots":[]}]}`)
  tab.visit("/")
  expect tally(tab) == "5 letters, 2 holes"
}

test "a banner that a browser kept still opens with its pins, though its letters are narrow" {
  tab = open_blank_tab()
  tab.store(
    :local,
    "banner",
    `{"air":1000,"strokes":[`
      + `{"spots":[{"x":810,"y":110},{"x":810,"y":390}],"pin":0,"extra_air":500},`
      + `{"spots":[{"x":835,"y":390},{"x":835,"y":110},{"x":935,"y":390},{"x":935,"y":110}],`
      + `"pin":0,"extra_air":500}]}`,
  )
  tab.visit("/")
  expect tally(tab) == "1 letter, 0 holes" and tab.value("Extra air for letter 1") == "50"
  tab.click("Tidy")
  expect tab.texts(css(".pinned text")) == ["1"]
}

test "every step fits a phone" {
  tab = open_tab("/")
  tab.resize(360, 740)
  for step in ["Write", "Tidy", "Arrange", "Pump", "Save"] {
    tab.click(step)
    expect not tab.overflows_horizontally(css("html"))
    expect not tab.overflows_horizontally(css("[role=tablist]"))
  }

  // On its side, the whole board is in view.
  tab.resize(740, 360)
  tab.click("Arrange")
  board = tab.bounding_box(css(".board"))
  expect board.y + board.height <= 360.0
}

test "writing goes on when the browser has no room to keep it" {
  tab = empty_board()
  tab.set_storage_full(true)
  draw(tab, [(200.0, 120.0), (200.0, 390.0)])
  draw(tab, [(400.0, 120.0), (400.0, 390.0)])
  expect tally(tab) == "2 letters, 0 holes"
}

test "a lone dot, or a stroke that runs off the board, goes through every step" {
  tab = empty_board()
  draw(tab, each([(600.0, 250.0), (600.0, 250.0)], [(1100.0, 400.0), (1220.0, 540.0)]))
  tab.click("Pump it up")
  tab.click("Hold to pump")
  tab.click("Get the outlines")
  tab.click("Save the outlines")
  expect tally(tab) == "1 letter, 0 holes" and not tab.downloads()[0].text().contains("NaN")
}

test "a stroke that runs off the board ends at its edge" {
  tab = empty_board()
  draw(tab, [(1100.0, 300.0), (1150.0, 400.0), (1230.0, 530.0)])
  kept = json.decode<Banner>(tab.stored(:local, "banner") else panic("nothing was kept"))
  expect kept.strokes == strokes_of("M 1100 300 L 1150 400 1200 500")
}

test "random use breaks nothing" {
  set_time_limit(120s)
  tab = open_sample()
  tab.run_random_steps(80)
}

test "a line shows just where the pen went" {
  tab = empty_board()
  draw(tab, [(300.0, 100.0), (600.0, 400.0)])
  (board, line) = (tab.bounding_box(css(".board")), tab.bounding_box(css(".line")))
  scale = 1200.0 / board.width
  expect ((line.x - board.x) * scale).is_near(300.0, 5.0)
    and ((line.y - board.y) * scale).is_near(100.0, 5.0)
  expect (line.width * scale).is_near(300.0, 10.0) and (line.height * scale).is_near(300.0, 10.0)
}
