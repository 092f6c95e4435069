import test_tabs { css, open_tab }
import ../playing { draw, draw_all, entries, level_counts, open_pocket_watch, solve_pocket_watch }
import ../stored { entry_json, open_with_earlier, store_entry }

with test_tabs

test "an empty logbook says how a dial gets into it" {
  tab = open_pocket_watch()
  expect entries(tab).is_empty()
  expect level_counts(tab) == Level.all.map(level => "{level.title} 0 solved 0 unaided")
  tab.click("Logbook")
  expect tab.has_text(css("dialog"), "Nothing yet.")
}

test "a logbook of finished dials says that none is unfinished" {
  tab = open_pocket_watch()
  for button in ["Answer", "Logbook", "Just the unfinished"] { tab.click(button) }
  expect tab.count(css("dialog .mark")) == 0 and tab.is_visible("No dial is unfinished.")
}

test "each level counts its solved dials, and those that were unaided" {
  tab = open_pocket_watch()
  solve_pocket_watch(tab)
  tab.visit("/?dial=mantel-29")
  tab.click("Hint")
  draw_all(tab, [(1034, 2566), (1926, 3300)])
  for (code, button) in [("pocket-2", "Answer"), ("pocket-3", "Hint")] {
    tab.visit("/?dial={code}")
    tab.click(button)
  }

  expect level_counts(tab) == [
    "Pocket watch 1 solved 1 unaided",
    "Mantel clock 1 solved 0 unaided",
    "Station clock 0 solved 0 unaided",
    "Tower clock 0 solved 0 unaided",
  ]
  expect entries(tab) == [
    "Pocket watch no. 3 Unfinished",
    "Pocket watch no. 2 Answer seen",
    "Mantel clock no. 29 1 hint",
    "Pocket watch no. 1 Unaided",
  ]
  tab.click("Logbook")
  tab.click("Just the unfinished")
  expect tab.texts(css("tbody tr")) == ["Pocket watch no. 3 Unfinished"]
}

test "each kind of move puts its dial first, even one that's finished" {
  set_time_limit(120s)
  watch = open_pocket_watch()
  if each(false, true) {
    for button in ["Answer", "Mend all"] { watch.click(button) }
  }

  draw(watch, 600, 2850)
  open_tab("/?dial=tower-1").click("Hint")
  expect entries(watch)[0].starts_with("Tower")
  button = each("", "Mend all", "Undo", "Hint", "Answer")
  if button == "" { draw(watch, 0, 300) } else { watch.click(button) }
  expect entries(watch).map(line => line.cut(' ').0) == ["Pocket", "Tower"]
}

test "the latest move is first, though the clock has been put back" {
  tab = open_pocket_watch()
  store_entry(tab, "tower-1", entry_json(:answer_seen, stamp: 4_000_000_000_000))
  tab.click("Hint")
  expect entries(tab) == ["Pocket watch no. 1 Unfinished", "Tower clock no. 1 Answer seen"]
}

test "dials from before the logbook are solved or answered, and come last" {
  tab = open_with_earlier(["pocket-1", "pocket-2"], ["pocket-2", "mantel-7"])
  tab.click("Hint")
  expect entries(tab) == [
    "Tower clock no. 1 Unfinished",
    "Pocket watch no. 1 Solved",
    "Pocket watch no. 2 Solved",
    "Mantel clock no. 7 Answer seen",
  ]
  expect level_counts(tab)[..2]
    == ["Pocket watch 2 solved 0 unaided", "Mantel clock 0 solved 0 unaided"]
}

test "thousands of entries come a page at a time, and fit a phone" {
  set_time_limit(120s)
  tab = open_with_earlier(List.filled_by(3000, i => "station-{7000 + i}"), [])
  tab.resize(320, 568)
  tab.click("Hint")
  tab.click("Logbook")
  expect tab.count(css("tbody tr")) == 25 and tab.has_text(css(".counts"), "3,000 solved")
  expect not tab.overflows_horizontally(css("html, dialog, dialog :has(> table)"))
  tab.click("Next page")
  expect tab.texts(css("tbody tr"))[0] == "Station clock no. 7024 Solved"
  tab.click("Just the unfinished")
  expect tab.texts(css("tbody tr")) == ["Tower clock no. 1 Unfinished"]
}
