// Whatever the window, the dial has to fit in it, and hold still while it's drawn on.
import test_tabs { BrowserTab, css, wait }
import ./drawing/geometry
import ./playing { open_pocket_watch, point_at, press_at }

with test_tabs

// Phones both ways up, a split screen, a tablet and a laptop.
const windows = [
  (320, 568), (390, 700), (568, 320), (390, 400), (844, 390), (768, 1024), (1280, 670),
]

// A test's pointer scrolls its target into view, so these tests keep the dial's top in the window.
fn scroll_down(tab: BrowserTab, pixels: F64) {
  tab.scroll_by(css("h1"), 0.0, pixels)
  wait(1s)
}

test "the dial stays under a finger, on a phone that's scrolled down to the sums" {
  tab = open_pocket_watch()
  tab.resize(390, 844)
  scroll_down(tab, 190.0)
  before = tab.bounding_box(css(".clock"))
  point = geometry.at(1800.0, 420.0)
  tab.finger_down(css(".clock"), point.x, point.y)
  expect tab.count(css(".aiming")) == 1
  expect tab.bounding_box(css(".clock")) == before
}

// In whole pixels, since a page scrolls by those, and leaves a sticky dial off by a fraction of
// one.
fn dial_place(tab: BrowserTab) -> List<F64> {
  box = tab.bounding_box(css(".clock"))
  [box.x, box.y, box.width].map(length => length.round())
}

test "in any window, the dial holds still as a crack is drawn, moved and mended" {
  set_time_limit(120s)
  tab = open_pocket_watch()
  (width, height) = windows[each(0..windows.size)]
  tab.resize(width, height)

  // The second drag takes the first crack's pin to its other end, which mends it.
  for (from, radius, to) in [(1800, 420.0, 2100), (2100, 548.0, 1800)] {
    scroll_down(tab, -2000.0)
    scroll_down(tab, tab.bounding_box(css(".clock")).y)
    point_at(tab, from, radius: radius)
    before = dial_place(tab)
    press_at(tab, from, radius: radius)
    expect tab.count(css(".aiming")) == 1 and dial_place(tab) == before
    point_at(tab, to)
    expect dial_place(tab) == before
    tab.pointer_up()
    expect dial_place(tab) == before
  }
}

test "the whole dial can be seen on a small phone that's held sideways" {
  tab = open_pocket_watch()
  tab.resize(568, 320)
  expect tab.bounding_box(css(".clock")).height <= 320.0
}

// A swipe on the dial draws a crack, so there has to be somewhere else to scroll by.
test "in any window, the dial fits and is round, and leaves room for a finger beside or below it" {
  set_time_limit(120s)
  tab = open_pocket_watch()
  for width in [320, 390, 480, 568, 639, 640, 768, 1280] {
    for height in [280, 320, 400, 480, 640, 700, 1024] {
      tab.resize(width, height)
      dial = tab.bounding_box(css(".clock"))
      (room_beside, room_below) = (F64(width) - dial.width, F64(height) - dial.height)
      expect dial.width.is_near(dial.height, 0.5) and dial.width >= 200.0
      expect min(room_beside, room_below) >= 0.0 and max(room_beside, room_below) >= 48.0
      expect not tab.overflows_horizontally(css("html"))
    }
  }
}
