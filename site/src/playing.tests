// The page tests' steps, and their ways to read the page.
import test_tabs { BrowserTab, css, open_tab, role }
import ./drawing/geometry

// From twelve o'clock, this dial has IX V VI I XII II XIII XIV IV XV III X. Ticks that are
// multiples of 300 fall between numerals. It's solved by a crack from 600 to 2850, in XV, and one
// from 1200 to 2226, in XIV.
pub fn open_pocket_watch() -> BrowserTab { open_tab("/?dial=pocket-1") }

pub fn point_at(tab: BrowserTab, tick: Int, radius: F64 = 420.0) {
  point = geometry.at(F64(tick), radius)
  tab.point_at(css(".clock"), point.x, point.y)
}

pub fn press_at(tab: BrowserTab, tick: Int, radius: F64 = 420.0) {
  point_at(tab, tick, radius)
  tab.pointer_down()
}

pub fn tap_at(tab: BrowserTab, tick: Int, radius: F64 = 420.0) {
  press_at(tab, tick, radius)
  tab.pointer_up()
}

pub fn draw(tab: BrowserTab, from: Int, to: Int) {
  press_at(tab, from)
  point_at(tab, to)
  tab.pointer_up()
}

pub fn draw_all(tab: BrowserTab, cracks: [(Int, Int)]) {
  for (from, to) in cracks { draw(tab, from, to) }
}

// Opens a dial by a code such as "tower-1", and draws on it. With `is_still`, the shards jump to
// their places, so they can be measured at once.
pub fn open_cracked(code: Str, cracks: [(Int, Int)], is_still: Bool = false) -> BrowserTab {
  tab = open_tab("/?dial={code}")
  if is_still { tab.set_reduced_motion(true) }
  draw_all(tab, cracks)
  tab
}

pub fn solve_pocket_watch(tab: BrowserTab) { draw_all(tab, [(600, 2850), (1200, 2226)]) }

pub fn totals(tab: BrowserTab) -> Text { tab.texts(css(".ledger .amount")).join(" ") }

pub fn status(tab: BrowserTab) -> Text { tab.texts(css(".advice")).join("") }

pub fn cracks_left(tab: BrowserTab) -> Text { tab.texts(css(".cracks-left")).join("") }

pub fn dial_name(tab: BrowserTab) -> Text { tab.texts(css(".dial-name")).join("") }

pub fn solved_count(tab: BrowserTab) -> Text { tab.texts(css(".solved-count")).join("") }

// The first hint shows stars, and each later one a dotted line.
pub fn stars(tab: BrowserTab) -> Int { tab.count(css(".split")) }

pub fn dotted_lines(tab: BrowserTab) -> Int { tab.count(css(".traced")) }

// The mark beside the dial's name, which is "" if it has no entry.
pub fn mark(tab: BrowserTab) -> Text { tab.texts(css("footer .mark")).join("") }

const entry_row = "tbody tr:has(.mark)"

// The entries of a logbook that's open.
pub fn entries_shown(tab: BrowserTab) -> List<Text> { tab.texts(css("dialog {entry_row}")) }

// These three open the logbook, read it and close it.
pub fn entries(tab: BrowserTab) -> List<Text> { read_logbook(tab, entry_row) }

pub fn level_counts(tab: BrowserTab) -> List<Text> { read_logbook(tab, ".counts > div") }

pub fn streak(tab: BrowserTab) -> Text { read_logbook(tab, ".streak b").join("") }

fn read_logbook(tab: BrowserTab, selector: Str) -> List<Text> {
  tab.click("Logbook")
  texts = tab.texts(css("dialog {selector}"))
  tab.click("Close")
  texts
}

pub fn choose_entry(tab: BrowserTab, name: Str) {
  tab.click("Logbook")
  tab.click(role(:button, name))
}

pub fn remove_entry(tab: BrowserTab, name: Str) {
  for button in ["Logbook", "Remove {name}", "Close"] { tab.click(button) }
}

pub fn ask_for(tab: BrowserTab, level: Str, number: Str) {
  tab.click("Logbook")
  tab.type("Level", level)
  tab.type("Number", number)
  tab.click("Open")
}
