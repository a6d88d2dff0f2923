// How the page tests open the page, work it, and read back what it shows.
import json
import test_tabs { BrowserTab, css, open_blank_tab, wait }
import ../banner { Banner }
import ../geometry { bounds_of }
import ../outline { Loop }
import ../stroke { Stroke }
import ./files { loops_in, paths_in }

// Draws through these points of the board.
pub fn draw(tab: BrowserTab, points: [(F64, F64)]) {
  for i, (x, y) in points {
    tab.point_at(css(".board"), x, y)
    if i == 0 { tab.pointer_down() }
  }

  tab.pointer_up()
}

pub fn tap_at(tab: BrowserTab, x: F64, y: F64) { draw(tab, [(x, y)]) }

pub fn tally(tab: BrowserTab) -> Text { tab.texts(css(".tally")).join("") }

// Opens the page on the sample name, once that has filled up. Few frames make for quick tests.
pub fn open_sample(browser: Str = "tab") -> BrowserTab {
  tab = open_blank_tab(browser: browser)
  tab.set_frame_rate(5)
  tab.visit("/")
  wait(2s)
  tab
}

// Opens the page on this writing, with no air in it.
pub fn open_with(strokes: [Stroke]) -> BrowserTab {
  tab = open_blank_tab()
  tab.set_frame_rate(5)
  tab.store(:local, "banner", json.encode(Banner { strokes }))
  tab.visit("/")
  wait(2s)
  tab
}

pub fn hold(tab: BrowserTab, target: Str, time: Duration) {
  tab.hover(target)
  tab.pointer_down()
  wait(time)
  tab.pointer_up()
}

// Goes to Pump, and holds it until the name is full.
pub fn fill(tab: BrowserTab) {
  tab.click("Pump")
  hold(tab, "Hold to pump", 4s)
}

// The outline of the nth swollen letter, counting from 1.
pub fn outline_of(tab: BrowserTab, number: Int) -> List<Loop> {
  loops_in(
    tab.attribute(css(".letter:nth-of-type({number}) .outline"), "d") else panic("no outline")
  )
}

pub fn shown_outlines(tab: BrowserTab, count: Size) -> List<List<Loop>> {
  List.filled_by(count, i => outline_of(tab, i + 1))
}

// Each letter's path of this class, in the part of the page that `inside` selects.
pub fn drawn(tab: BrowserTab, inside: Str, class: Str) -> List<List<Loop>> {
  List.filled_by(tab.count(css("{inside} .letter")), i => {
    loops_in(
      tab.attribute(css("{inside} .letter:nth-of-type({i + 1}) .{class}"), "d")
        else panic("no path")
    )
  })
}

pub fn printed_outlines(tab: BrowserTab) -> List<List<Loop>> { drawn(tab, "#stencil", "outline") }

pub fn saved_outlines(tab: BrowserTab) -> List<List<Loop>> {
  paths_in(saved_file(tab, "Save the outlines"), "outline")
}

pub fn saved_file(tab: BrowserTab, button: Str) -> Text {
  tab.click(button)
  tab.downloads().last()?.text() else panic("nothing was saved")
}

// The rest are for Arrange.

pub fn open_arranging(strokes: [Stroke]) -> BrowserTab {
  tab = open_with(strokes)
  tab.click("Arrange")
  tab
}

// Picks a letter or lets it go, from the keyboard.
pub fn pick_by_key(tab: BrowserTab, number: Int) { tab.press_in("Letter {number}", "enter") }

// The numbers of the picked letters.
pub fn picked(tab: BrowserTab) -> List<Int> {
  numbers = List.filled_by(tab.count(css(".handle")), i => i + 1)
  numbers.filter(number => tab.attribute("Letter {number}", "aria-pressed") == "true")
}

// The box round each handle, to the nearest unit: its left, top, right and bottom.
pub fn boxes(tab: BrowserTab) -> List<(F64, F64, F64, F64)> {
  List.filled_by(tab.count(css(".handle")), i => {
    path = tab.attribute(css(".handle:nth-of-type({i + 1})"), "d") else panic("no handle")
    box = bounds_of(loops_in(path.replace("h0.01", "Z")).flat_map(it => it.points))
    (box.left.round(), box.top.round(), box.right.round(), box.bottom.round())
  })
}

pub fn stem(x: F64, top: F64, bottom: F64) -> (F64, F64, F64, F64) { (x, top, x, bottom) }
