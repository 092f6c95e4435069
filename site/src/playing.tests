// Steps for the page tests.
import test_tabs { BrowserTab, css, open_tab }
import ./drawing/geometry

// From twelve o'clock, this dial has IX V VII III X I XI XII IV XIII VIII II. Ticks that are
// multiples of 300 fall between numerals. It's solved by a crack from 742, in VII, to 3000, and one
// from 1500 to 2566, in IV.
pub fn open_pocket_watch() -> BrowserTab { open_tab("/?dial=pocket-3") }

pub fn point_at(tab: BrowserTab, tick: Int, radius: F64 = 420.0) {
  point = geometry.at(F64(tick), radius)
  tab.point_at(css(".clock"), point.x, point.y)
}

pub fn press_at(tab: BrowserTab, tick: Int, radius: F64 = 420.0) {
  point_at(tab, tick, radius)
  tab.pointer_down()
}

pub fn tap_at(tab: BrowserTab, tick: Int, radius: F64 = 420.0) {
  press_at(tab, tick, radius)
  tab.pointer_up()
}

pub fn draw(tab: BrowserTab, from: Int, to: Int) {
  press_at(tab, from)
  point_at(tab, to)
  tab.pointer_up()
}

pub fn solve_pocket_watch(tab: BrowserTab) {
  draw(tab, 742, 3000)
  draw(tab, 1500, 2566)
}

pub fn totals(tab: BrowserTab) -> Text { tab.texts(css(".ledger .amount")).join(" ") }

pub fn status(tab: BrowserTab) -> Text { tab.texts(css(".advice")).join("") }

pub fn cracks_left(tab: BrowserTab) -> Text { tab.texts(css(".cracks-left")).join("") }
