// What the page tests do with a pointer, and read back from the page.
import test_tabs { BrowserTab, css }

// Draws through these points of the board.
pub fn draw(tab: BrowserTab, points: [(F64, F64)]) {
  for i, (x, y) in points {
    tab.point_at(css(".board"), x, y)
    if i == 0 { tab.pointer_down() }
  }

  tab.pointer_up()
}

pub fn tally(tab: BrowserTab) -> Text { tab.texts(css(".tally")).join("") }
