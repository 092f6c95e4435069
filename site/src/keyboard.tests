import test_tabs { BrowserTab, css }
import ./playing { cracks_left, open_pocket_watch, status, totals }

with test_tabs

fn whereabouts(tab: BrowserTab) -> Text { tab.texts(css(".whereabouts")).join("") }

fn strike_at(tab: BrowserTab, place: Str) {
  for _ in 0..30 {
    if whereabouts(tab) == place { break }
    tab.press_in(css(".clock"), "right")
  }

  expect whereabouts(tab) == place
  tab.press("enter")
}

test "the arrow keys go round the gaps, both ways" {
  tab = open_pocket_watch()
  tab.press_in(css(".clock"), "right")
  expect whereabouts(tab) == "Between X and IX"
  tab.press("right")
  expect whereabouts(tab) == "Splitting IX into I and X"
  for _ in 0..2 { tab.press("left") }
  expect whereabouts(tab) == "Between III and X"
}

test "a dial can be solved with keys alone, even after a wrong crack" {
  tab = open_pocket_watch()
  strike_at(tab, "Between V and VI")
  strike_at(tab, "Splitting XV into X and V")
  strike_at(tab, "Between I and XII")
  strike_at(tab, "Between XIII and XIV")
  expect cracks_left(tab) == "0 cracks left" and totals(tab) == "32 35 27"
  tab.press("enter")
  strike_at(tab, "Splitting XIV into XI and V")
  expect status(tab) == "A clean break! All 3 shards make 32."
}

test "Escape drops a crack, Delete mends one, and the shortcuts undo and redo that" {
  tab = open_pocket_watch()
  strike_at(tab, "Between X and IX")
  tab.press("right")
  expect totals(tab) == "1 95"
  tab.press("escape")
  expect totals(tab) == "94"
  tab.press("enter")
  strike_at(tab, "Between V and VI")
  tab.press("delete")
  expect totals(tab) == "94"
  tab.press("ctrl+z")
  expect totals(tab) == "81 15"
  tab.press("ctrl+shift+z")
  expect totals(tab) == "94"
}

test "the hint key stops when the hints run out" {
  tab = open_pocket_watch()
  for _ in 0..4 { tab.press("h") }
  expect tab.count(css(".traced")) == 1
}

test "the help opens and closes, and shortcuts don't reach the dial behind it" {
  tab = open_pocket_watch()
  tab.press("?")
  tab.press("n")
  tab.click("Get cracking")
  expect tab.count(css("dialog")) == 0
  expect tab.texts(css(".dial-name")) == ["Pocket watch no. 1"]
  tab.press("n")
  expect tab.texts(css(".dial-name")) != ["Pocket watch no. 1"]
}
