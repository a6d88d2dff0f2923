import test_tabs { BrowserTab, css, wait }
import ./geometry { bounds_of }
import ./helpers/files { loops_in }
import ./helpers/outlines { box_of, counts_of }
import ./helpers/page { draw, hold, open_sample, outline_of, shown_outlines, tally }

with test_tabs

fn air(tab: BrowserTab) -> Int {
  tab.texts(css("output")).join("").replace("%", "").to_int() else panic("no percentage")
}

fn area(tab: BrowserTab, number: Int) -> F64 { outline_of(tab, number).sum(it => it.area()) }

// The pieces and the holes of each letter of "Katie", as they're drawn.
fn drawn_counts(tab: BrowserTab) -> List<(Int, Int)> { shown_outlines(tab, 5).map(counts_of) }

const katie: List<(Int, Int)> = [(1, 0), (1, 1), (1, 0), (2, 0), (1, 1)]

test "the name swells and shrinks while a button is held, and keeps its letters and holes" {
  tab = open_sample()
  expect air(tab) == 75
  before = area(tab, 2)
  hold(tab, "Hold to pump", 2s)
  expect air(tab) == 100 and area(tab, 2) > 1.15 * before
  expect drawn_counts(tab) == katie and tally(tab) == "5 letters, 2 holes"
  hold(tab, "Let air out", 4s)
  expect air(tab) == 0 and area(tab, 2) < 0.4 * before and drawn_counts(tab) == katie
}

test "a tap gives a puff, and air stops when the pump is let go" {
  tab = open_sample()
  tab.click("Hold to pump")
  wait(2s)
  expect air(tab) == 78
}

test "one hold is one step to undo, and outlasts a reload" {
  tab = open_sample()
  hold(tab, "Let air out", 1s)
  after = air(tab)
  expect 42 <= after <= 48
  tab.click("Undo")
  expect air(tab) == 75 and tab.is_disabled("Undo")
  tab.click("Redo")
  tab.reload()
  expect air(tab) == after
}

test "the space bar works the pump, until it's let go or the focus leaves" {
  tab = open_sample()
  tab.press_in("Let air out", "space")
  wait(1s)
  expect air(tab) == 72
  tab.key_down("space")
  wait(1s)
  tab.focus("Hold to pump")
  after = air(tab)
  wait(1s)
  expect 39 <= after <= 45 and air(tab) == after
}

test "an interrupted touch stops the pump" {
  tab = open_sample()
  tab.finger_down("Let air out", 20.0, 10.0)
  tab.cancel_touch()
  wait(2s)
  expect air(tab) == 72
}

test "holding a letter gives extra air to that one alone" {
  tab = open_sample()
  (stem, neighbor) = (area(tab, 4), area(tab, 3))
  hold(tab, css(".letter:nth-of-type(4)"), 4s)
  expect [1, 2, 3, 4, 5].map(n => tab.value("Extra air for letter {n}"))
    == ["0", "0", "0", "100", "0"]
  expect air(tab) == 75 and area(tab, 4) > 1.5 * stem and area(tab, 3) < 1.05 * neighbor
  expect drawn_counts(tab) == katie
}

test "a slider sets a letter's extra air, and takes it back" {
  tab = open_sample()
  before = outline_of(tab, 5)
  tab.type("Extra air for letter 5", "100")
  expect outline_of(tab, 5) != before and drawn_counts(tab) == katie
  tab.type("Extra air for letter 5", "40")
  tab.reload()
  expect tab.value("Extra air for letter 5") == "40"
  tab.type("Extra air for letter 5", "0")
  wait(2s)
  expect outline_of(tab, 5) == before
}

fn marks(tab: BrowserTab, number: Int, kind: Str) -> Int {
  loops_in(tab.attribute(css(".letter:nth-of-type({number}) .{kind}"), "d") else "").size
}

test "creases and glints show where letters press, and go when the air does" {
  tab = open_sample()

  // The K has one neighbor to press on, and so has the e.
  for number in [1, 5] {
    expect (marks(tab, number, "creases"), marks(tab, number, "glints")) == (2, 1)
  }

  hold(tab, "Let air out", 4s)
  expect [1, 2, 3, 4, 5].all(
    number => marks(tab, number, "creases") + marks(tab, number, "glints") == 0
  )
}

test "the fullest name is still all on the paper" {
  tab = open_sample()
  hold(tab, "Hold to pump", 2s)
  for number in 1..=5 { tab.type("Extra air for letter {number}", "100") }
  view_box = (tab.attribute(css(".board"), "viewBox") else "").words().list()
  [left, top, width, height] = view_box.filter_map(it => it.to_float()) else panic("no viewBox")
  name = box_of(shown_outlines(tab, 5).flatten())
  expect left < name.left and name.right < left + width
  expect top < name.top and name.bottom < top + height and name.height() > 0.8 * height
}

test "an interrupted touch on a letter stops its extra air" {
  tab = open_sample()
  middle = bounds_of(outline_of(tab, 3)[0].points).middle()
  tab.finger_down(css(".board"), middle.x, middle.y)
  tab.cancel_touch()
  wait(2s)
  expect tab.value("Extra air for letter 3") == "3"
}

test "a letter keeps its extra air when a longer stroke is added to it" {
  tab = open_sample()
  tab.type("Extra air for letter 3", "100")
  tab.click("Write")
  draw(tab, [(660.0, 60.0), (650.0, 400.0)])
  tab.click("Pump")
  expect [1, 2, 3, 4, 5].map(n => tab.value("Extra air for letter {n}"))
    == ["0", "0", "100", "0", "0"]
}

test "Undo, while the pump is held, takes back that air and not the stroke before it" {
  tab = open_sample()
  tab.click("Write")
  draw(tab, [(1100.0, 100.0), (1100.0, 400.0)])
  tab.click("Pump")
  tab.focus("Hold to pump")
  tab.key_down("space")
  wait(500ms)
  tab.press("ctrl+z")
  tab.key_up("space")
  expect (tally(tab), air(tab)) == ("6 letters, 2 holes", 75)
}

test "Undo and Redo do the same during any hold as just after it" {
  set_time_limit(120s)
  target = each("Hold to pump", "Let air out", css(".letter:nth-of-type(4)"))
  keys = each("ctrl+z", "ctrl+shift+z")
  [during, after] = [true, false].map(is_held => {
    tab = open_sample(browser: "{is_held}")
    for number in 1..=2 { tab.type("Extra air for letter {number}", "50") }
    tab.click("Undo")
    tab.hover(target)
    tab.pointer_down()
    if not is_held { tab.pointer_up() }
    tab.press(keys)
    if is_held { tab.pointer_up() }
    shown = tab.screen()
    tab.press("ctrl+shift+z")
    (shown, tab.screen())
  }) else panic("there are two ways")

  expect during == after
}
