// The dial has to hold still while it's drawn on, whatever the window.
import test_tabs { BrowserTab, css, wait }
import ./drawing/geometry
import ./playing { open_pocket_watch }

with test_tabs

fn scroll_down(tab: BrowserTab, pixels: F64) {
  tab.scroll_by(css("h1"), 0.0, pixels)
  wait(1s)
}

test "the dial stays under a finger, on a phone that's scrolled down to the sums" {
  tab = open_pocket_watch()
  tab.resize(390, 700)
  scroll_down(tab, 330.0)
  before = tab.bounding_box(css(".clock"))
  point = geometry.at(1800.0, 420.0)
  tab.finger_down(css(".clock"), point.x, point.y)
  expect tab.count(css(".aiming")) == 1
  expect tab.bounding_box(css(".clock")) == before
}
