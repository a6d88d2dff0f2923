// What the page tests do with a pointer, and read back from the page.
import json
import test_tabs { BrowserTab, css, open_blank_tab, wait }
import ./banner { Banner }
import ./geometry { Point }
import ./outline { Loop }
import ./stroke { Stroke }

// Draws through these points of the board.
pub fn draw(tab: BrowserTab, points: [(F64, F64)]) {
  for i, (x, y) in points {
    tab.point_at(css(".board"), x, y)
    if i == 0 { tab.pointer_down() }
  }

  tab.pointer_up()
}

pub fn tally(tab: BrowserTab) -> Text { tab.texts(css(".tally")).join("") }

// Opens the page on the sample name, once that has filled up. Few frames make for quick tests.
pub fn open_sample(browser: Str = "tab") -> BrowserTab {
  tab = open_blank_tab(browser: browser)
  tab.set_frame_rate(5)
  tab.visit("/")
  wait(2s)
  tab
}

// Opens the page on this writing, with no air in it.
pub fn open_with(strokes: [Stroke]) -> BrowserTab {
  tab = open_blank_tab()
  tab.set_frame_rate(5)
  tab.store(:local, "banner", json.encode(Banner { strokes }))
  tab.visit("/")
  wait(2s)
  tab
}

pub fn hold(tab: BrowserTab, target: Str, time: Duration) {
  tab.hover(target)
  tab.pointer_down()
  wait(time)
  tab.pointer_up()
}

// Reads the `d` of a path that's made of closed loops of straight lines.
pub fn loops_in(path: Str) -> List<Loop> {
  path.split('Z').list().filter(it => not it.is_empty()).map(it => {
    Loop { points: it.replace("M", "").split('L').list().map(point_in) }
  })
}

fn point_in(pair: Str) -> Point {
  [x, y] = pair.words().list().filter_map(word => word.to_float()) else panic("not a point")
  Point { x, y }
}

// The outline of the nth swollen letter, counting from 1.
pub fn outline_of(tab: BrowserTab, number: Int) -> List<Loop> {
  loops_in(
    tab.attribute(css(".letter:nth-of-type({number}) .outline"), "d") else panic("no outline")
  )
}

pub fn saved_file(tab: BrowserTab, button: Str) -> Text {
  tab.click(button)
  tab.downloads().last()?.text() else panic("nothing was saved")
}

// The loops of each path in a file that has this class.
pub fn paths_in(file: Str, class: Str) -> List<List<Loop>> {
  file.lines().filter(line => line.contains(`class="` + class)).map(line => {
    (_, rest) = line.cut_text(` d="`)
    loops_in((rest else "").cut('"').0)
  })
}

// The loops that have a dark line in a color guide, for each letter.
pub fn inked_in(guide: Str) -> List<List<Loop>> {
  groups = guide.replace(`fill="none"`, `class="edge"`).split_text("<g id=").list()[1..].list()
  groups.map(group => paths_in(group, "edge").flatten())
}
