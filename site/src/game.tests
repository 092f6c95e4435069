import test_tabs { BrowserTab, css }
import ./playing { draw, open_pocket_watch, totals }

with test_tabs

fn dial_name(tab: BrowserTab) -> Text { tab.texts(css(".dial-name")).join("") }

test "Undo brings back a dial that was left by mistake, with its cracks and hints" {
  tab = open_pocket_watch()
  draw(tab, 600, 2850)
  for key in ["h", "n", "ctrl+z"] { tab.press(key) }
  expect dial_name(tab) == "Pocket watch no. 1"
  expect totals(tab) == "32 62" and tab.count(css(".split")) == 1
}
