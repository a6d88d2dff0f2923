// How the page tests of Arrange begin, and read the letters back.
import test_tabs { BrowserTab, css }
import ./geometry { Point, bounds_of }
import ./gestures { draw, loops_in, open_with }
import ./stroke { Spot, Stroke }

pub fn open_arranging(strokes: [Stroke]) -> BrowserTab {
  tab = open_with(strokes)
  tab.click("Arrange")
  tab
}

pub fn tap_at(tab: BrowserTab, x: F64, y: F64) { draw(tab, [(x, y)]) }

// Picks a letter or lets it go, from the keyboard.
pub fn pick_by_key(tab: BrowserTab, number: Int) { tab.press_in("Letter {number}", "enter") }

// The numbers of the picked letters.
pub fn picked(tab: BrowserTab) -> List<Int> {
  numbers = List.filled_by(tab.count(css(".handle")), i => i + 1)
  numbers.filter(number => tab.attribute("Letter {number}", "aria-pressed") == "true")
}

// The box round each handle, to the nearest unit: its left, top, right and bottom.
pub fn boxes(tab: BrowserTab) -> List<(F64, F64, F64, F64)> {
  List.filled_by(tab.count(css(".handle")), i => {
    path = tab.attribute(css(".handle:nth-of-type({i + 1})"), "d") else panic("no handle")
    box = bounds_of(loops_in(path.replace("h0.01", "Z")).flat_map(it => it.points))
    (box.left.round(), box.top.round(), box.right.round(), box.bottom.round())
  })
}

pub fn stem(x: F64, top: F64, bottom: F64) -> (F64, F64, F64, F64) { (x, top, x, bottom) }

pub fn ring(x: F64, y: F64, radius: F64) -> Stroke {
  Stroke {
    spots: List.filled_by(49, i => {
      angle = (7.5 * F64(i)).to_radians()
      Spot.nearest(Point { x: x + radius * angle.sin(), y: y - radius * angle.cos() })
    }),
  }
}
